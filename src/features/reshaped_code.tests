// Tests that a call is followed when the code around it changes shape.
import server/scenarios { CommandResult }
import ../main { run_on }
import ../review { Review }
import ../samples { Texts, filled, reviewed, suggested, taught, two_edits }

// Each is tried in both directions. X is the call, N is the site's number, and `;` is a new line.
table Shape    | one: Str                           | other: Str {
  annotated    | "vN = X"                           | "vN: Money = X"
  returned     | "vN = X"                           | "return X"
  added_to     | "vN = vN + X"                      | "vN += X"
  checked      | "X"                                | "if X: goN()"
  joined       | "vN = X;return vN"                 | "return X"
  in_product   | "vN = X;return vN * qtyN"          | "return X * qtyN"
  in_call      | "vN = X;return round(vN, 2)"       | "return round(X, 2)"
  in_heading   | "vN = X;if vN > capN: goN()"       | "if X > capN: goN()"
  in_sum       | "vN = X;wN = vN + feeN"            | "wN = X + feeN"
  in_value     | "vN = X;wN = payN(vN)"             | "wN = payN(X)"
  rebound      | "aN = X;payN(aN, toN, whenN, byN)" | "payN(X, toN, whenN, byN)"
  also_rebound | "aN = X;wN = aN + feeN"            | "wN = X + feeN"
  from_afar    | "vN = X;checkN();return vN"        | "checkN();return X"
  named        | "payN(X)"                          | "payN(amount=X)"
  reordered    | "payN(X, toN)"                     | "payN(toN, X)"
  bracketed    | "vN = sum([X for iN in rN])"       | "vN = sum(X for iN in rN)"
  looped       | "for iN in rN: vN.append(X)"       | "vN = [X for iN in rN]"
  yielded      | "vN = X"                           | "yield X"
  formatted    | "vN = 'due %s' % X"                | "vN = f'due \{X}'"
  tupled       | "vN = [X, feeN]"                   | "vN = (X, feeN)"
  condition    | "if X > capN: goN()"               | "if X > capN and liveN: goN()"
  elif         | "if X > capN: goN()"               | "if shutN: skipN();elif X > capN: goN()"
  after_call   | "if X: goN()"                      | "if known(aN, cN): skipN();elif X: goN()"
  summed       | "vN = X + feeN"                    | "vN = X + feeN + taxN"
  beside       | "vN = X + convert(pN, qN)"         | "return X + convert(pN, qN)"
  in_edited    | "vN = payN(X)"                     | "return payN(X)"
}

// What the arguments `aN, cN` become.
table Arguments | text: Str {
  extended      | "aN, cN, day"
  dated         | "aN, cN, on=day"
  dropped       | "aN"
  emptied       | ""
  named         | "aN, to=cN"
  swapped       | "cN, aN"
  wrapped       | "Decimal(aN), cN"
}

data Site { shape: Shape, is_reversed: Bool }
type Sites = List<Site> where it.size <= 4

// Returns a function's old text and its new text, in which the call has these arguments.
fn Site.texts(self, arguments: Str, number: Int) -> Texts {
  (was, now) = if @is_reversed { (@shape.other, @shape.one) } else { (@shape.one, @shape.other) }
  (in_function(was, "aN, cN", number), in_function(now, arguments, number))
}

fn in_function(shape: Str, arguments: Str, number: Int) -> Text {
  filled("def fN():;{shape}", number, x: "convert({arguments})").replace("\n", "\n  ")
}

// Reviews the sites, then two edits with no reshaping, and then a forgotten call, a file for each.
fn reviewed_with(sites: [Site], arguments: Str) -> Review {
  var files = List.filled_by(sites.size, at => sites[at].texts(arguments, at))
  for plain in ["wN = convert(X)", "showN(convert(X))"] {
    files.push((filled(plain, files.size, x: "aN, cN"), filled(plain, files.size, x: arguments)))
  }

  reviewed(files + [("convert(paid, code)", "convert(paid, code)")])
}

fn file_names(count: Int) -> List<Text> { List.filled_by(count, at => "{at}.py") }

test "every edit supports the change, in order, however the code around it was reshaped" (
  arguments: Arguments,
  sites: Sites,
) {
  // Two reshapings may be a change of their own.
  [change] = reviewed_with(sites, arguments.text).changes
      .filter(it => it.lesson.callee() == "convert") else {
    panic("the edits should be one change")
  }

  expect change.lesson.examples.map(it => copy it.after.source.name) == file_names(sites.size + 2)
  expect change.omissions.any(it => it.place.source.name == "{sites.size + 2}.py")
}

test "every edit supports the new argument, in order, however the code around it was reshaped" (
  is_named: Bool,
  sites: Sites,
) {
  arguments = if is_named { "aN, cN, on=dN" } else { "aN, cN, dN" }
  [argument] = reviewed_with(sites, arguments).new_arguments else panic("there should be one")
  expect argument.edits().map(it => copy it.after.source.name) == file_names(sites.size + 2)
  expect argument.omissions().any(it => it.source.name == "{sites.size + 2}.py")
}

test "the reshaping counts as the differences that it would be alone" {
  site = Site { shape: each(Shape.all), is_reversed: each(false, true) }
  arguments = each(Arguments.all.map(it => it.text) + ["aN, cN, on=dN"])
  expect reviewed_with([site], arguments).unexplained
    == reviewed([site.texts("aN, cN", 0)]).unexplained
}

test "two edits are enough, though both were reshaped, and even in the same way" {
  site = Site { shape: each(Shape.all), is_reversed: each(false, true) }
  found = reviewed(List.filled_by(2, at => site.texts("aN, cN, day", at)))
  expect found.changes.any(it => samples.shown(it.lesson.pattern.after) == "convert($1, $2, day)")
}

test "a call is followed inside one that was edited, or out of it" {
  after = each("return pay(amount=f(aN, day), by=N)", "v = f(aN, day);return pay(v, nowN)")
  expect taught("pay(f(aN))", after).has("f($1) => f($1, day)")
}

test "reshaped statements side by side each have their own call" {
  expect taught(
    "v = f(aN, b);w = f(cN, d)",
    "v: T = f(aN, b, day);w: T = f(cN, d, day){each("", ";addedN()")}",
  ).has("f($1, $2) => f($1, $2, day)")
}

test "nothing says which is which, if one reshaped statement has several edited calls" {
  expect taught("vN = f(aN) + f(bN)", "wN: TN = f(aN, day) + f(bN, day)").is_empty()
}

test "a call that was wrapped as well supports a change only with its wrapper" {
  expect taught("vN = f(aN)", "wN: TN = round(f(aN, day))") == ["f($1) => round(f($1, day))"]
}

test "a call isn't taken for one that's spelled another way, or for an unlike one further off" {
  expect taught("vN = f(aN)", "wN: TN = fx.f(aN, day)").is_empty()
  expect taught("vN = f(aN, bN);keptN()", "keptN();return f(cN, dN, day)")
    .all(it => not it.contains("day"))
}

test "a forgotten call inside a followed one is suggested once" {
  found = reviewed([
    ("g(a)\nx = g(b)", "g(a, day)\nx = g(b, day)"),
    ("v = f(g(c), d)", "return f(g(c), e)"),
  ])

  expect found.changes.map(it => it.omissions.size) == [1]
}

test "a call that went into a variable of its argument's name wasn't unwrapped" {
  expect taught("payN(f(aN, cN), toN, whenN, byN)", "aN = f(aN, to=cN);payN(aN, toN, whenN, byN)")
      .filter(it => it.starts_with("f("))
    == ["f($1, $2) => f($1, to=$2)"]
}

test "an edited call supports its change, though its statement was annotated" with scenarios {
  files = [
    (
      "old/a.py",
      """
        def sale(s):
            return convert(s.net, s.currency)
        def duty(value, code):
            due = convert(value, code)
        def refund(c):
            print(convert(c.paid, c.code))
        """,
    ),
    (
      "new/a.py",
      """
        def sale(s):
            return convert(s.net, s.currency, day)
        def duty(value, code):
            due: Money = convert(value, code, day)
        def refund(c):
            print(convert(c.paid, c.code))
        """,
    ),
  ]
  expect run_on(files, "old new") == CommandResult {
    exit_code: 1,
    stdout: """
      Change 1
        - convert($1, $2)
        + convert($1, $2, day)

        2 supporting edits
          a.py:2
            - convert(s.net, s.currency)
            + convert(s.net, s.currency, day)
          a.py:4
            - convert(value, code)
            + convert(value, code, day)

        1 likely omission
          a.py:6
            - print(convert(c.paid, c.code))
            + print(convert(c.paid, c.code, day))

      1 change learned, 1 likely omission.
      No pattern was found for 1 difference.

      """,
  }
}

test "an edited call supports a new argument, though its statement or its condition changed shape"
    with scenarios {
  files = [
    (
      "old/a.py",
      """
        def sale(s):
            net = convert(s.net, s.currency)
        def duty(value, code):
            if convert(value, code) > cap:
                stop()
        def refund(c):
            print(convert(c.paid, c.code))
        """,
    ),
    (
      "new/a.py",
      """
        def sale(s):
            return convert(s.net, s.currency, on=s.date)
        def duty(value, code):
            if convert(value, code, on=when) > cap and live:
                stop()
        def refund(c):
            print(convert(c.paid, c.code))
        """,
    ),
  ]
  expect run_on(files, "--near old new") == CommandResult {
    exit_code: 1,
    stdout: """
      New argument 1
        convert is now given on=

        2 supporting edits
          a.py:2
            - convert(s.net, s.currency)
            + convert(s.net, s.currency, on=s.date)
          a.py:4
            - convert(value, code)
            + convert(value, code, on=when)

        1 likely omission
          a.py:7
              print(convert(c.paid, c.code))

      0 changes learned, 1 new argument, 1 likely omission.
      No pattern was found for 2 differences.

      """,
  }
}

test "a forgotten call is found though its statement became a return" {
  expect suggested([two_edits, ("def g():\n  x = f(c)\n  return x", "def g():\n  return f(c)")])
    == ["1.py:2 f(c, day)"]
}

test "a reworked statement isn't taken for an edit of its neighbor" {
  expect suggested([two_edits, ("return f(c)\ny += f(d)", "if f(c): go()\nreturn f(d)")])
    == ["1.py:1 f(c, day)", "1.py:2 f(d, day)"]
}

test "a call that's wrapped as its statement is reworked isn't suggested, but one inside it is" {
  expect suggested([two_edits, ("x = f(f(c))", "return fixed(f(f(c)))")]) == ["1.py:1 f(c, day)"]
}

test "two edits that were reshaped alike are a change with the reshaping, and another without it"
    with scenarios {
  files = [
    (
      "old/a.py",
      """
        def sale(s):
            due = convert(s.net, s.code)
        def duty(value, code):
            tax = convert(value, code)
        def refund(c):
            back = convert(c.paid, c.code)
            show(convert(c.fee, c.code))
        """,
    ),
    (
      "new/a.py",
      """
        def sale(s):
            due: Money = convert(s.net, s.code, day)
        def duty(value, code):
            tax: Money = convert(value, code, day)
        def refund(c):
            back = convert(c.paid, c.code)
            show(convert(c.fee, c.code))
        """,
    ),
  ]
  expect run_on(files) == CommandResult {
    exit_code: 1,
    stdout: """
      Change 1
        - $1 = convert($2, $3)
        + $1: Money = convert($2, $3, day)

        2 supporting edits
          a.py:2
            - due = convert(s.net, s.code)
            + due: Money = convert(s.net, s.code, day)
          a.py:4
            - tax = convert(value, code)
            + tax: Money = convert(value, code, day)

        1 likely omission
          a.py:6
            - back = convert(c.paid, c.code)
            + back: Money = convert(c.paid, c.code, day)

      Change 2
        - convert($1, $2)
        + convert($1, $2, day)

        2 supporting edits
          a.py:2
            - convert(s.net, s.code)
            + convert(s.net, s.code, day)
          a.py:4
            - convert(value, code)
            + convert(value, code, day)

        2 likely omissions
          a.py:6
            - back = convert(c.paid, c.code)
            + back = convert(c.paid, c.code, day)
          a.py:7
            - show(convert(c.fee, c.code))
            + show(convert(c.fee, c.code, day))

      2 changes learned, 3 likely omissions.

      """,
  }
}
