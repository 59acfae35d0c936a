// Tests of starred arguments and items, under each kind of change to a call or a list.
import server/scenarios { CommandResult }
import ../main { run_on }
import ../samples { Texts, filled, reviewed, statement_after, statements }

// X, Y and Z are a site's own arguments. `steady` has those that may be starred without harm, since
// neither they nor the unnamed ones after them are altered, reordered or followed by another.
table Rule       | before: Str               | after: Str                    | steady: Str {
  add_named      | "convert(X, Y, Z)"        | "convert(X, Y, Z, on=day)"    | "XYZ"
  add_first      | "convert(X, Y, Z)"        | "convert(day, X, Y, Z)"       | "XYZ"
  add_second     | "convert(X, Y, Z)"        | "convert(X, day, Y, Z)"       | "YZ"
  add_last       | "convert(X, Y, Z)"        | "convert(X, Y, Z, day)"       | ""
  drop_first     | "convert(X, Y, Z)"        | "convert(Y, Z)"               | "YZ"
  drop_last      | "convert(X, Y, Z, True)"  | "convert(X, Y, Z)"            | ""
  name_last      | "convert(X, Y, Z)"        | "convert(X, Y, to=Z)"         | ""
  swap           | "convert(X, Y, Z)"        | "convert(Y, X, Z)"            | "Z"
  wrap_first     | "convert(X, Y, Z)"        | "convert(D(X), Y, Z)"         | "YZ"
  wrap_last      | "convert(X, Y, Z)"        | "convert(X, Y, D(Z))"         | ""
  wrap_only      | "convert(X)"              | "convert(D(X))"               | ""
  wrap_together  | "convert(X, Y, Z)"        | "convert(D(X, Y, Z))"         | ""
  wrap_call      | "convert(X)"              | "round(convert(X), 2)"        | "X"
  unwrap_last    | "convert(X, Y, float(Z))" | "convert(X, Y, Z)"            | ""
  unwrap_call    | "float(convert(X, Y, Z))" | "convert(X, Y, Z)"            | "XYZ"
  rename         | "convert(X, Y, Z)"        | "exchange(X, Y, Z, on=day)"   | "XYZ"
  rename_wrap    | "convert(X, Y, Z)"        | "exchange(X, Y, D(Z))"        | ""
  rename_only    | "convert(X)"              | "exchange(D(X))"              | ""
  rename_inside  | "convert(X, Y, Z)"        | "round(exchange(X, Y, Z), 2)" | "XYZ"
  method         | "convert(X, Y, Z)"        | "Money(X).to(Y, Z)"           | "YZ"
  operator       | "convert(X, Y)"           | "X * rates[Y]"                | ""
  // Here the pattern is about `amount` alone, and the blanks are in its surroundings.
  in_surrounding | "convert(X, amount, Z)"   | "convert(X, D(amount), Z)"    | "Z"
}

const letters: List<Text> = ["X", "Y", "Z"]

// Which of X, Y and Z are starred.
type Stars = [Bool; 3]
type Sites = List<Stars> where it.size <= 6

fn line(call: Str, stars: Stars, number: Int) -> Text {
  var text = "vN = {call}"
  for at, letter in letters {
    text = text.replace(letter, "{if stars[at] { "*" } else { "" }}{letter.lower_ascii()}N")
  }

  filled(text, number)
}

fn edited(rule: Rule, stars: Stars, number: Int) -> Texts {
  (line(rule.before, stars, number), line(rule.after, stars, number))
}

// Makes the edit twice with no star, and forgets it at each site.
fn check_sites(before: Str, after: Str, steady: Str, sites: [Stars]) {
  var files = List.filled_by(2, at => (line(before, [false; 3], at), line(after, [false; 3], at)))
  var suggested = List<Text>(), doubted = List<Text>()
  for stars in sites {
    (was, meant) = (line(before, stars, files.size), line(after, stars, files.size))
    is_safe = every at in 0..3 {
      not (stars[at] and before.contains(letters[at])) or steady.contains(letters[at])
    }

    if is_safe { suggested.push(meant) } else { doubted.push("{files.size}.py") }
    files.push((was, was))
  }

  [change] = reviewed(files).changes else panic("there should be one change")
  expect change.omissions.map(it => statement_after(it)) == suggested.map(it => statements(it))
  expect change.near_misses.map(miss => copy miss.place.source.name) == doubted
  expect change.near_misses.all(miss => miss.doubt is :other_call)
}

test "a forgotten call is suggested just if its starred arguments are steady, or is a near miss" (
  rule: Rule,
  sites: Sites,
) {
  check_sites(rule.before, rule.after, rule.steady, sites)
}

// The same for the items between `<` and `>`, which stand for any kind of brackets.
table ItemRule   | before: Str              | after: Str                  | steady: Str {
  add_first      | "f(<X, Y, Z>)"           | "f(<day, X, Y, Z>)"         | "XYZ"
  add_second     | "f(<X, Y, Z>)"           | "f(<X, day, Y, Z>)"         | "YZ"
  add_last       | "f(<X, Y, Z>)"           | "f(<X, Y, Z, day>)"         | ""
  drop_first     | "f(<X, Y, Z>)"           | "f(<Y, Z>)"                 | "YZ"
  swap           | "f(<X, Y, Z>)"           | "f(<Y, X, Z>)"              | "Z"
  wrap_first     | "f(<X, Y, Z>)"           | "f(<D(X), Y, Z>)"           | "YZ"
  wrap_last      | "f(<X, Y, Z>)"           | "f(<X, Y, D(Z)>)"           | ""
  nest_last      | "f(<X, Y, Z>)"           | "f(<X, Y, <Z,>>)"           | ""
  wrap_whole     | "f(<X, Y, Z>)"           | "f(sorted(<X, Y, Z>))"      | "XYZ"
  add_argument   | "f(<X, Y, Z>)"           | "f(<X, Y, Z>, day)"         | "XYZ"
  regroup        | "f(<X, Y>, <Z,>)"        | "f(<X,>, <Z, Y>)"           | ""
  to_call        | "f(<X, Y, Z>)"           | "f(Row(X, Y, Z))"           | "XYZ"
  in_surrounding | "f(<key, X, amount, Z>)" | "f(<key, X, D(amount), Z>)" | "Z"
}

table Brackets | open: Str | close: Str {
  list         | "["       | "]"
  tuple        | "("       | ")"
  set          | "\{"      | "}"
}

fn Brackets.put_in(self, code: Str) -> Text { code.replace("<", @open).replace(">", @close) }

test "a forgotten list, tuple or set is suggested just if its starred items are steady" (
  rule: ItemRule,
  brackets: Brackets,
  sites: Sites,
) {
  check_sites(brackets.put_in(rule.before), brackets.put_in(rule.after), rule.steady, sites)
}

test "a list may become a tuple, if its starred items stay as they are" {
  sites = [[true, false, false], [false, true, false]]
  check_sites("f([X, Y])", "f((X, Y), day)", "XY", sites)
  check_sites("f([X, Y])", "f((X, D(Y)))", "", sites)
}

test "an edit to a call with a starred argument supports its change" {
  rule = each(Rule.add_named, :add_last, :swap, :wrap_first)
  found = reviewed([edited(rule, [false; 3], 0), edited(rule, [true, false, false], 1)])
  expect found.changes.map(change => change.lesson.examples.size) == [2]
}

test "a starred argument in a blank for many, or deeper in a blank, doesn't stop a suggestion" {
  // This is learned as `f($1..., $2)`.
  runs: Texts = ("f(a)\nf(b, c)", "f(a, day)\nf(b, c, day)")
  forgotten: Text = each("f(*d, e)", "f(g(*d))")
  expect reviewed([runs, (forgotten, forgotten)]).changes.map(it => it.omissions.size) == [1]
}

// Two calls that were edited to read as these do, and two with a starred argument that weren't.
fn run_with_starred_calls(sale: Str, duty: Str) -> CommandResult {
  text = """
    def sale(s):
        return convert(SALE)
    def duty(value, code):
        print(convert(DUTY))
    def refund(pair, unit):
        return convert(*pair, unit)
    def rebate(paid, rest):
        return convert(paid, *rest)
    """
  before = text.replace("SALE", "s.net, s.currency").replace("DUTY", "value, code")
  after = text.replace("SALE", sale).replace("DUTY", duty)
  run_on([("old/vat.py", before), ("new/vat.py", after)], "--near old new")
}

test "a swap isn't suggested for a call with a starred argument" with scenarios {
  expect run_with_starred_calls("s.currency, s.net", "code, value") == CommandResult {
    stdout: """
      Change 1
        - convert($1, $2)
        + convert($2, $1)

        2 supporting edits
          vat.py:2
            - convert(s.net, s.currency)
            + convert(s.currency, s.net)
          vat.py:4
            - convert(value, code)
            + convert(code, value)

        0 likely omissions

        2 near misses
          vat.py:6: it's called in another way
              return convert(*pair, unit)
          vat.py:8: it's called in another way
              return convert(paid, *rest)

      1 change learned, 0 likely omissions.

      """,
  }
}

test "a starred argument isn't wrapped, but the one before it is" with scenarios {
  outcome = run_with_starred_calls("Decimal(s.net), s.currency", "Decimal(value), code")
  expect outcome == CommandResult {
    exit_code: 1,
    stdout: """
      Change 1
        - convert($1, $2)
        + convert(Decimal($1), $2)

        2 supporting edits
          vat.py:2
            - convert(s.net, s.currency)
            + convert(Decimal(s.net), s.currency)
          vat.py:4
            - convert(value, code)
            + convert(Decimal(value), code)

        1 likely omission
          vat.py:8
            - return convert(paid, *rest)
            + return convert(Decimal(paid), *rest)

        1 near miss
          vat.py:6: it's called in another way
              return convert(*pair, unit)

      1 change learned, 1 likely omission.

      """,
  }
}

test "a starred item of a list isn't wrapped, but the one before it is" with scenarios {
  files = [
    (
      "old/a.py",
      """
        def sale(net, cur):
            register([net, cur])
        def duty(d):
            return register([d.value, 'USD'])
        def refund(pair, unit):
            register([*pair, unit])
        def levy(paid, rest):
            register([paid, *rest])
        """,
    ),
    (
      "new/a.py",
      """
        def sale(net, cur):
            register([Decimal(net), cur])
        def duty(d):
            return register([Decimal(d.value), 'USD'])
        def refund(pair, unit):
            register([*pair, unit])
        def levy(paid, rest):
            register([paid, *rest])
        """,
    ),
  ]
  expect run_on(files, "old new") == CommandResult {
    exit_code: 1,
    stdout: """
      Change 1
        - register([$1, $2])
        + register([Decimal($1), $2])

        2 supporting edits
          a.py:2
            - register([net, cur])
            + register([Decimal(net), cur])
          a.py:4
            - register([d.value, 'USD'])
            + register([Decimal(d.value), 'USD'])

        1 likely omission
          a.py:8
            - register([paid, *rest])
            + register([Decimal(paid), *rest])

      1 change learned, 1 likely omission.
      Add --near to see 1 near miss.

      """,
  }
}
