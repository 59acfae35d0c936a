// Tests of calls, statements and definitions that trade places with others.
import server/scenarios { CommandResult }
import ../main { run_on }
import ../review { Review }
import ../samples { Texts, filled_edit, reviewed, suggested, taught, unchanged }

// The code at A and B trades places, if it's of the right `kind`. N is the site's number, and `;`
// is a new line.
type Kind = expression | statement | definition

table Frame  | kind: Kind  | text: Str {
  operands   | :expression | "vN = A > B"
  terms      | :expression | "vN = A + feeN + B"
  products   | :expression | "vN = A * qtyN > B * qtyN"
  branches   | :expression | "vN = A if okN else B"
  items      | :expression | "vN = [A, idN, B]"
  neighbors  | :expression | "vN = (A, B)"
  arguments  | :expression | "showN(A, idN, B)"
  values     | :expression | "showN(netN=A, idN=1, feeN=B)"
  homes      | :expression | "def gN(): vN = A;def hN(): return B"
  conditions | :expression | "if A: goN();elif B: stopN()"
  around     | :statement  | "A;checkN();B"
  adjacent   | :statement  | "A;B"
  past_two   | :statement  | "A;checkN();logN();B;closeN()"
  if_else    | :statement  | "if okN:; A;else:; B"
  functions  | :statement  | "def gN():; A;def hN():; B"
  beside     | :definition | "A;B"
  apart      | :definition | "A;def checkN(): pass;B"
  methods    | :definition | "class CN:; A; def checkN(): pass; B"
  classes    | :definition | "class CN:; A;class DN:; B"
}

// The other call, beside `convert(aN, cN)`.
table Other | text: Str {
  unlike    | "limit(kN, yN)"
  alike     | "limit(aN, cN)"
  constant  | "limit(k, y)"
  bare      | "limit()"
  namesake  | "units.convert(aN, cN)"
  nested    | "limit(rate(kN), yN)"
}

// What holds the call, X, in a statement. V is a name of its own.
table Holder | text: Str {
  alone      | "X"
  assigned   | "VN = X"
  shown      | "print(X)"
  condition  | "if X: VN()"
}

data Site { frame: Frame, other: Other, holder: Holder }
type Sites = List<Site> where it.size <= 3

// Returns the old text and the new, in which the call of `convert` has these arguments.
fn Site.texts(self, arguments: Str, number: Int) -> Texts {
  (was, now) = (@holding("convert(aN, cN)", "due"), @holding("convert({arguments})", "due"))
  other = @holding(@other.text, "fee")
  filled_edit(@frame.holding(was, other), @frame.holding(other, now), number)
}

fn Site.holding(self, call: Str, name: Str) -> Text {
  match @frame.kind {
    :expression => copy call
    :statement => @holder.text.replace("X", call).replace("V", name)
    :definition => "def {name}N(s): return {call}"
  }
}

fn Frame.holding(self, first: Str, second: Str) -> Text {
  @text.replace("A", first).replace("B", second)
}

const two_edits: Texts =
  ("x = convert(p, q)\nshow(convert(r, s))", "x = convert(p, q, day)\nshow(convert(r, s, day))")

fn omission_files(found: Review) -> List<Text> {
  found.changes.flat_map(change => change.omissions.map(it => copy it.place.source.name))
}

// Each is done twice, so that anything in it could be learned.
test "trading places teaches nothing about the calls themselves" (sites: Sites) {
  files = List.filled_by(2 * sites.size, at => sites[at / 2].texts("aN, cN", at))
  others: Text = "v = convert(e, f)\nlimit(k, y)\nlimit(e, f)\nprint(limit())\nunits.convert(e, f)"
  expect omission_files(reviewed(files + [(others, others)])).all(it => it != "{files.size}.py")
}

test "a forgotten call is suggested once, whatever it traded places with" {
  site = Site { frame: each(Frame.all), other: each(Other.all), holder: each(Holder.all) }
  found = reviewed([two_edits, site.texts("aN, cN", 0)])
  expect found.changes.size == 1 and omission_files(found) == ["1.py"]
  expect (found.unexplained == 0) == (site.frame.kind is not :expression)
}

test "an edited call supports its change, whatever it traded places with" {
  site = Site { frame: each(Frame.all), other: each(Other.all), holder: each(Holder.all) }
  found = reviewed([two_edits, site.texts("aN, cN, day", 0)])

  // A call that's edited as it goes to another function is followed only with its statement.
  count = if site.frame is :homes { 2 } else { 3 }
  expect found.changes.map(it => (it.lesson.examples.size, it.omissions.size)) == [(count, 0)]
}

test "swapping the same arguments is still a swap, though they're calls" {
  expect taught("vN = f(g(aN), xN, h(bN))", "vN = f(h(bN), xN, g(aN))")
    == ["f(g($1), $2, h($3)) => f(h($3), $2, g($1))"]
}

test "calls are followed around a ring, or if both were edited, or a new one takes the place" {
  (before, after) = each(
    ("vN = f(aN) + g(aN) + h(aN)", "wN = g(aN) + h(aN) + f(aN, day)"),
    ("v = f(aN);k();w = g(bN)", "w = g(bN, nowN);k();v = f(aN, day)"),
    ("v = [f(aN), x]", "v = [gN(b), x, f(aN, day)]"),
  )

  expect taught(before, after).has("f($1) => f($1, day)")
}

test "a renaming is still learned beside a new call in the old form, or beside another renaming" {
  expect taught("v = f(aN);k()", "v = g(aN);k();w = f(aN)") == ["f => g"]
  expect taught("v = f(aN);k();w = g(aN)", "v = g(aN);k();w = h(aN)") == ["f => g", "g => h"]
  expect taught("v = f(aN, b);k();w = g(aN, c)", "v = g(aN, b);k();w = f(aN, c)")
    == ["f => g", "g => f"]
}

test "a forgotten call is found in a statement that moved, whatever is new in its old place" {
  found =
    reviewed([two_edits, ("v = convert(a, b)\nk()", "w = limit(c, d)\nk()\nv = convert(a, b)")])
  expect omission_files(found) == ["1.py"] and found.unexplained == 1
}

test "functions may trade files" {
  (due, fee) = ("def due(s): return convert(s.net, c)", "def fee(s): return limit(s.vat, k)")
  found = reviewed([two_edits, (due, fee), (fee, due)])
  expect omission_files(found) == ["2.py"] and found.unexplained == 0
}

// Statements of one function's calls, or of none.
table Line | text: Str {
  net      | "net = convert(s.net, c)"
  vat      | "vat = convert(s.vat, c)"
  alone    | "convert(paid, code)"
  plain    | "total = s.net"
  getter   | "@property\ndef due(s): return convert(s.due, c)"
  setter   | "@due.setter\ndef due(s, v): s.due = convert(v, c)"
}

test "any two statements of a block may trade places, and that's no difference" {
  (one, other, between) = (each(Line.all), each(Line.all), each("", "check()"))
  found = reviewed([
    two_edits,
    ("{one.text}\n{between}\n{other.text}", "{other.text}\n{between}\n{one.text}"),
  ])

  expect found.changes.map(it => it.omissions.size) == [[one, other].count(it => it is not :plain)]
  expect found.unexplained == 0
}

test "statements with the same words haven't traded places, but had their arguments swapped" {
  expect taught("f(aN, bN);k();f(bN, aN)", "f(bN, aN);k();f(aN, bN)") == ["f($1, $2) => f($2, $1)"]
}

test "a forgotten change to a whole statement is found in any order of its block" {
  lines: List<Text> = ["log(c)", "k()", "w = limit(d)"]
  order = each([0, 2, 1], [1, 0, 2], [1, 2, 0], [2, 0, 1], [2, 1, 0])
  found = reviewed([
    ("log(a)\nk()\nlog(b)", "k()"),
    (lines.join("\n"), order.map(at => copy lines[at]).join("\n")),
  ])

  expect omission_files(found) == ["1.py"]
}

test "sorting a long block is no difference, though its statements are all alike" (
  stride: u8,
  has_numbers: Bool,
) {
  lines =
    List.filled_by(101, at => "register('c{at}'{if has_numbers { ", {at % 7}" } else { "" }})")
  shuffled = List.filled_by(101, at => copy lines[at * (Int(stride) % 100 + 1) % 101])
  found = reviewed([(shuffled.join("\n"), lines.join("\n"))])
  expect found.changes.is_empty() and found.unexplained == 0
}

test "rolling years over is an edit of each, though they then read as their neighbors did" {
  expect taught("f(2023);kN();f(2024);jN();f(2025)", "f(2024);kN();f(2025);jN();f(2026)")
    == ["2023 => 2024", "2024 => 2025", "2025 => 2026"]
}

test "functions that trade places teach nothing, and are searched" with scenarios {
  files = [
    (
      "old/refunds.py",
      """
        def refund(c):
            return convert(c.paid, c.code)
        def check():
            pass
        def fee(c):
            return lookup(c.kind, c.year)
        """,
    ),
    (
      "old/totals.py",
      """
        def net(s):
            audit(s.net)
            return s.net
        def check():
            pass
        def vat(s):
            audit(s.vat)
            return s.vat
        print(s.net)
        """,
    ),
    (
      "old/vat.py",
      """
        def sale(s):
            return convert(s.net, s.currency)
        def duty(value, code):
            print(convert(value, code))
        """,
    ),
    (
      "new/refunds.py",
      """
        def fee(c):
            return lookup(c.kind, c.year)
        def check():
            pass
        def refund(c):
            return convert(c.paid, c.code)
        """,
    ),
    (
      "new/totals.py",
      """
        def vat(s):
            audit(s.vat)
            return s.vat
        def check():
            pass
        def net(s):
            audit(s.net)
            return s.net
        print(s.net)
        """,
    ),
    (
      "new/vat.py",
      """
        def sale(s):
            return convert(s.net, s.currency, day)
        def duty(value, code):
            print(convert(value, code, day))
        """,
    ),
  ]
  expect run_on(files, "--near old new") == CommandResult {
    exit_code: 1,
    stdout: """
      Change 1
        - convert($1, $2)
        + convert($1, $2, day)

        2 supporting edits
          vat.py:2
            - convert(s.net, s.currency)
            + convert(s.net, s.currency, day)
          vat.py:4
            - convert(value, code)
            + convert(value, code, day)

        1 likely omission
          refunds.py:6
            - return convert(c.paid, c.code)
            + return convert(c.paid, c.code, day)

      1 change learned, 1 likely omission.

      """,
  }
}

test "a function that's replaced by an unrelated one was removed, and the other added"
    with scenarios {
  files = [
    (
      "old/a.py",
      """
        def sale(amount, code):
            return amount * rate(code)
        def check():
            pass
        def credit(amount, code):
            post(-amount, code)
        def refund(amount, code):
            pay(amount)
        """,
    ),
    (
      "new/a.py",
      """
        def version():
            return VERSION
        def check():
            pass
        def today():
            return clock.now()
        def refund(amount, code):
            pay(amount)
        """,
    ),
  ]
  expect run_on(files, "--near old new") == CommandResult {
    stdout: """
      0 changes learned, 0 likely omissions.
      No pattern was found for 4 differences.

      """,
  }
}

test "statements that trade places are searched, and are no difference" with scenarios {
  files = [
    (
      "old/a.py",
      """
        def sale(s):
            return convert(s.net, s.currency)
        def duty(value, code):
            print(convert(value, code))
        def refund(paid, code):
            due = convert(paid, code)
            check()
            fee = lookup(kind, year)
        """,
    ),
    (
      "new/a.py",
      """
        def sale(s):
            return convert(s.net, s.currency, day)
        def duty(value, code):
            print(convert(value, code, day))
        def refund(paid, code):
            fee = lookup(kind, year)
            check()
            due = convert(paid, code)
        """,
    ),
  ]
  expect run_on(files, "--near old new") == CommandResult {
    exit_code: 1,
    stdout: """
      Change 1
        - convert($1, $2)
        + convert($1, $2, day)

        2 supporting edits
          a.py:2
            - convert(s.net, s.currency)
            + convert(s.net, s.currency, day)
          a.py:4
            - convert(value, code)
            + convert(value, code, day)

        1 likely omission
          a.py:8
            - due = convert(paid, code)
            + due = convert(paid, code, day)

      1 change learned, 1 likely omission.

      """,
  }
}

test "turning two comparisons around doesn't teach renaming their calls" {
  expect suggested([
    (
      "x = convert(a, b) > limit(k, y)\nz = convert(c, d) + limit(j, y)",
      "x = limit(k, y) < convert(a, b)\nz = limit(j, y) + convert(c, d)",
    ),
    unchanged("print(convert(e, f))"),
  ]).is_empty()
}

test "two calls of one function that trade places are only near misses" with scenarios {
  files = [
    (
      "old/a.py",
      """
        due = convert(s.net, s.code)
        print(convert(value, code))
        is_over = convert(paid, cur) > convert(cap, unit)
        """,
    ),
    (
      "new/a.py",
      """
        due = convert(s.net, s.code, day)
        print(convert(value, code, day))
        is_over = convert(cap, unit) < convert(paid, cur)
        """,
    ),
  ]
  expect run_on(files, "--near old new") == CommandResult {
    stdout: """
      Change 1
        - convert($1, $2)
        + convert($1, $2, day)

        2 supporting edits
          a.py:1
            - convert(s.net, s.code)
            + convert(s.net, s.code, day)
          a.py:2
            - convert(value, code)
            + convert(value, code, day)

        0 likely omissions

        2 near misses
          a.py:3: it's new or was edited, and still has the old form
              is_over = convert(cap, unit) < convert(paid, cur)
          a.py:3: it's new or was edited, and still has the old form
              is_over = convert(cap, unit) < convert(paid, cur)

      1 change learned, 0 likely omissions.
      No pattern was found for 5 differences.

      """,
  }
}
