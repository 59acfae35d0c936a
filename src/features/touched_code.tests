// Tests that a place with the old form is listed however it was touched, and that finished work
// isn't.
import server/scenarios { CommandResult }
import ../main { run_on }
import ../samples { Texts, filled, reviewed }

// X and Y are a site's own code. A rule `is_evident` if its finished form can be told by sight.
table Rule      | before: Str            | after: Str                | is_evident: Bool {
  rename        | "convert(X, Y)"        | "exchange(X, Y)"          | true
  add_argument  | "convert(X, Y)"        | "convert(X, Y, on=day)"   | true
  drop_argument | "convert(X, Y, True)"  | "convert(X, Y)"           | true
  swap          | "convert(X, Y)"        | "convert(Y, X)"           | false
  wrap          | "convert(X, Y)"        | "round(convert(X, Y), 2)" | true
  unwrap        | "float(convert(X, Y))" | "convert(X, Y)"           | true
  wrap_argument | "convert(X, Y)"        | "convert(Decimal(X), Y)"  | true
  key           | "rates[X, Y]"          | "rates[(X).upper(), Y]"   | true
  property      | "(X).rate"             | "(X).rate()"              | true
  comparison    | "(X) == null"          | "(X) is null"             | true
}

type Listing = nothing | omission | near_miss

// What became of a site. OLD and NEW are the rule's two forms, with their X in angle brackets. N is
// the site's number, and `;` is a new line.
table Fate      | before: Str         | after: Str               | listing: Listing {
  edited        | "vN = OLD<aN>"      | "vN = NEW<aN>"           | :nothing
  forgotten     | "vN = OLD<aN>"      | "vN = OLD<aN>;addedN()"  | :omission
  written       | "keptN()"           | "keptN();vN = OLD<aN>"   | :near_miss
  in_new_file   | ""                  | "vN = OLD<aN>"           | :near_miss
  altered       | "vN = OLD<aN>"      | "vN = OLD<aN - feeN>"    | :near_miss
  wrapped       | "vN = OLD<aN>"      | "vN = (OLD<aN>) + feeN"  | :near_miss
  pulled_out    | "postN(OLD<aN>)"    | "vN = OLD<aN>;postN(vN)" | :near_miss
  around_edit   | "vN = OLD<OLD<aN>>" | "vN = OLD<NEW<aN>>"      | :near_miss
  written_right | "keptN()"           | "keptN();vN = NEW<aN>"   | :nothing
  mended        | "vN = OLD<aN>"      | "vN = NEW<aN - feeN>"    | :nothing
  deleted       | "vN = OLD<aN>"      | "keptN()"                | :nothing
}

fn Rule.text(self, site: Str, number: Int) -> Text {
  var text = copy site
  while text.cut_last('<') is (head, some(rest)) {
    (argument, tail) = rest.cut('>')
    form = if head.ends_with("OLD") { @before } else { @after }
    code = filled(form, number, x: argument, y: "cN")
    text = "{head[..head.size - 3]}{code}{tail else panic("it's closed")}"
  }

  filled(text, number)
}

fn Rule.listing(self, fate: Fate) -> Listing {
  match fate {
    // That pattern is just the name, and what's inside a wrapped call is untouched.
    :wrapped | :pulled_out if self is :rename => :omission
    :written_right | :mended if not @is_evident => :near_miss
    else => fate.listing
  }
}

type Fates = List<Fate> where it.size <= 6

test "a place with the old form is listed once however it was touched, and finished work isn't" (
  rule: Rule,
  fates: Fates,
) {
  // Two edits that have nothing else in common, so that the pattern is as wide as the rule.
  var files: List<Texts> = [
    (rule.text("vN = OLD<aN>", 0), rule.text("vN = NEW<aN>", 0)),
    (rule.text("show(OLD<aN * 2>)", 1), rule.text("show(NEW<aN * 2>)", 1)),
  ]
  var omissions = List<Text>(), near_misses = List<Text>(), added = List<Int>()
  for fate in fates {
    if fate is :in_new_file { added.push(files.size) }
    match rule.listing(fate) {
      :nothing => {}
      :omission => omissions.push("{files.size}.py")
      :near_miss => near_misses.push("{files.size}.py")
    }

    files.push((rule.text(fate.before, files.size), rule.text(fate.after, files.size)))
  }

  found = reviewed(files, added: added)
  [change] = found.changes.filter(it => it.lesson.examples[0].after.source.name == "0.py") else {
    panic("the rule should be one change")
  }

  expect change.omissions.map(omission => copy omission.place.source.name) == omissions
  expect change.near_misses.map(miss => copy miss.place.source.name) == near_misses
  expect change.near_misses.all(miss => miss.doubt is :touched)
}

fn near_misses(files: [Texts]) -> List<Text> {
  reviewed(files).changes.flat_map(change => change.near_misses.map(miss => {
    "{miss.place.source.name}:{miss.place.line()} {miss.doubt}"
  }))
}

test "touched code outside the surroundings isn't listed, and the rest is in order" {
  expect near_misses([
    ("x = tax(f(a))\nprint(tax(f(b)))", "x = tax(f(a, day))\nprint(tax(f(b, day)))"),
    ("fee(f(c))", "y = tax(f(d))\nfee(f(c))\nz = fee(f(e))\nreturn tax(f(g))"),
  ]) == ["1.py:1 touched", "1.py:2 other_surroundings", "1.py:4 touched"]
}

test "new code that the change wouldn't alter isn't listed" {
  expect near_misses([("f(a, b)\nf(c, d)", "f(b, a)\nf(d, c)"), ("", "f(e, e)")]).is_empty()
}

test "a new call inside an edit's result is still listed" {
  expect near_misses([("f(a)\nf(b)", "f(D(a))\nf(D(b))"), ("", "f(D(\nf(c)))")])
    == ["1.py:2 touched"]
}

test "an edited statement is listed though it starts where a removed one did" {
  expect near_misses([
    ("if debug: a()\nx = 1", "x = 1"),
    ("x = 1\nif debug:\n  b = 1\n  del c", "x = 1"),
    ("if debug: del d\nif debug: show(e, f, 1)", "if debug: show(e, f, 2)"),
  ]) == ["2.py:1 touched"]
}

test "a place where something else was inserted is listed" {
  expect near_misses([
    ("run(a)", "run(a)\ncommit()"),
    ("run(b)", "run(b)\ncommit()"),
    ("run(c)", "run(c)\nfinish()"),
  ]) == ["2.py:1 touched"]
}

test "the result of one change is listed under another that it still needs" {
  expect near_misses([
    ("f(a)\nf(b)", "f(D(a))\nf(D(b))"),
    ("f(c)\nf(d)", "round(f(c))\nround(f(d))"),
  ]).sorted() == ["0.py:1 touched", "0.py:2 touched", "1.py:1 touched", "1.py:2 touched"]
}

test "a forgotten call is a near miss if it's new, edited, wrapped or pulled out" with scenarios {
  files = [
    (
      "old/refunds.py",
      """
        def refund(paid, fee, code):
            return convert(paid, code)
        def rebate(due, unit):
            owed = convert(due, unit)
        def credit(note):
            post(convert(note.gross, 'GBP'))
        """,
    ),
    (
      "old/vat.py",
      """
        def sale(s):
            return convert(s.net, s.currency)
        def duty(value, code):
            print(convert(value, code))
        """,
    ),
    (
      "new/levy.py",
      """
        def levy(base, unit):
            return convert(base, unit)
        """,
    ),
    (
      "new/refunds.py",
      """
        def refund(paid, fee, code):
            return convert(paid - fee, code)
        def rebate(due, unit):
            owed = convert(due, unit) + charge
        def credit(note):
            local = convert(note.gross, 'GBP')
            post(local)
        """,
    ),
    (
      "new/vat.py",
      """
        def sale(s):
            return convert(s.net, s.currency, on=day)
        def duty(value, code):
            print(convert(value, code, on=day))
        """,
    ),
  ]
  expect run_on(files, "--near old new") == CommandResult {
    stdout: """
      Change 1
        - convert($1, $2)
        + convert($1, $2, on=day)

        2 supporting edits
          vat.py:2
            - convert(s.net, s.currency)
            + convert(s.net, s.currency, on=day)
          vat.py:4
            - convert(value, code)
            + convert(value, code, on=day)

        0 likely omissions

        4 near misses
          levy.py:2: it's new or was edited, and still has the old form
              return convert(base, unit)
          refunds.py:2: it's new or was edited, and still has the old form
              return convert(paid - fee, code)
          refunds.py:4: it's new or was edited, and still has the old form
              owed = convert(due, unit) + charge
          refunds.py:6: it's new or was edited, and still has the old form
              local = convert(note.gross, 'GBP')

      1 change learned, 0 likely omissions.
      No pattern was found for 6 differences.

      """,
  }
}

test "the call around an edited one is a near miss" with scenarios {
  files = [
    (
      "old/vat.py",
      """
        def sale(s):
            return convert(s.net, s.currency)
        def duty(value, code):
            print(convert(value, code))
        def cross(paid, unit):
            return convert(convert(paid, unit), 'EUR')
        def refund(paid, code):
            return convert(paid, code)
        """,
    ),
    (
      "new/vat.py",
      """
        def sale(s):
            return convert(s.net, s.currency, on=day)
        def duty(value, code):
            print(convert(value, code, on=day))
        def cross(paid, unit):
            return convert(convert(paid, unit, on=day), 'EUR')
        def refund(paid, code):
            return convert(paid, code)
        """,
    ),
  ]
  expect run_on(files, "--near old new") == CommandResult {
    exit_code: 1,
    stdout: """
      Change 1
        - convert($1, $2)
        + convert($1, $2, on=day)

        3 supporting edits
          vat.py:2
            - convert(s.net, s.currency)
            + convert(s.net, s.currency, on=day)
          vat.py:4
            - convert(value, code)
            + convert(value, code, on=day)
          vat.py:6
            - convert(paid, unit)
            + convert(paid, unit, on=day)

        1 likely omission
          vat.py:8
            - return convert(paid, code)
            + return convert(paid, code, on=day)

        1 near miss
          vat.py:6: it's new or was edited, and still has the old form
              return convert(convert(paid, unit, on=day), 'EUR')

      1 change learned, 1 likely omission.

      """,
  }
}

test "a new call isn't listed if its argument is already wrapped" with scenarios {
  files = [
    (
      "old/vat.py",
      """
        def sale(s):
            return convert(s.net, s.currency)
        def duty(value, code):
            print(convert(value, code))
        """,
    ),
    (
      "new/vat.py",
      """
        def sale(s):
            return convert(Decimal(s.net), s.currency)
        def duty(value, code):
            print(convert(Decimal(value), code))
        def levy(base, fee, unit):
            owed = convert(Decimal(base), unit)
            return owed + convert(fee, unit)
        """,
    ),
  ]
  expect run_on(files) == CommandResult {
    stdout: """
      Change 1
        - convert($1, $2)
        + convert(Decimal($1), $2)

        2 supporting edits
          vat.py:2
            - convert(s.net, s.currency)
            + convert(Decimal(s.net), s.currency)
          vat.py:4
            - convert(value, code)
            + convert(Decimal(value), code)

        0 likely omissions

      1 change learned, 0 likely omissions.
      Add --near to see 1 near miss.
      No pattern was found for 1 difference.

      """,
  }
}

test "a new call isn't listed if it's already wrapped itself" with scenarios {
  files = [
    (
      "old/vat.py",
      """
        def sale(s):
            return convert(s.net, s.currency)
        def duty(value, code):
            print(convert(value, code))
        """,
    ),
    (
      "new/vat.py",
      """
        def sale(s):
            return round(convert(s.net, s.currency), 2)
        def duty(value, code):
            print(round(convert(value, code), 2))
        def levy(base, fee, unit):
            owed = round(convert(base, unit), 2)
            return owed + convert(fee, unit)
        """,
    ),
  ]
  expect run_on(files, "--near old new") == CommandResult {
    stdout: """
      Change 1
        - convert($1, $2)
        + round(convert($1, $2), 2)

        2 supporting edits
          vat.py:2
            - convert(s.net, s.currency)
            + round(convert(s.net, s.currency), 2)
          vat.py:4
            - convert(value, code)
            + round(convert(value, code), 2)

        0 likely omissions

        1 near miss
          vat.py:7: it's new or was edited, and still has the old form
              return owed + convert(fee, unit)

      1 change learned, 0 likely omissions.
      No pattern was found for 1 difference.

      """,
  }
}
