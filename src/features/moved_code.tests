// Tests of code that was moved, indented or deleted. moved_code_drawn.tests has more.
import server/scenarios { CommandResult }
import ../main { run_on }
import ../samples { Texts, reviewed, suggested, two_edits, unchanged }

test "code that was only indented is still searched" {
  expect suggested([two_edits, ("x = f(c)\ny = 1", "if ready:\n  x = f(c)\n  y = 1")])
    == ["1.py:2 f(c, day)"]
  expect suggested([two_edits, ("if a:\n  x = f(c)", "while b:\n  x = f(c)")])
    == ["1.py:2 f(c, day)"]
}

test "a function that moved to another file has its edits and its omissions" {
  found = suggested([
    ("def total():\n  x = f(a)\n  y = f(b)\n  z = f(c)", ""),
    ("", "def total():\n  x = f(a, day)\n  y = f(b, day)\n  z = f(c)"),
  ])
  expect found == ["1.py:4 f(c, day)"]
}

test "moving statements doesn't teach removing them" {
  found = reviewed([("log(a)\nx = 1\nlog(b)\nlog(c)", "x = 1\nlog(c)"), ("", "log(a)\nlog(b)")])
  expect found.changes.is_empty() and found.unexplained == 0
}

test "an edit isn't lost because its statement is repeated and an import was added" {
  expect suggested([
    (
      "show(f(a))\nx = f(b)\nshow(f(a))\ny = f(c)",
      "import D\nshow(f(D(a)))\nx = f(D(b))\nshow(f(a))\ny = f(D(c))",
    ),
  ]) == ["0.py:4 f(D(a))"]
}

test "removing a statement once doesn't make moves of all its insertions" {
  inserted: Texts = ("run(a)", "run(a)\ncommit()")
  found =
    reviewed([("x = 1\ncommit()", "x = 1"), inserted, inserted, inserted, unchanged("run(a)")])
  expect found.changes.map(change => (change.lesson.examples.size, change.omissions.size))
    == [(3, 1)]
}

test "adding a statement once doesn't make moves of all its removals" {
  removed: Texts = ("x = 1\nlog(a)", "x = 1")
  expect suggested([("y = 2", "y = 2\nlog(a)"), removed, removed, removed, unchanged("log(a)")])
    == ["4.py:1 "]
}

test "a removal and an unrelated insertion further down aren't one edit" {
  expect suggested([
    ("print(a)\nx = 1\npay(a)", "x = 1\ncheck(a)\npay(a)"),
    ("print(b)\ny = 2\npay(b)", "y = 2\ncheck(b)\npay(b)"),
    unchanged("print(c)\nz = 3\npay(c)"),
  ]).sorted() == ["2.py:1 ", "2.py:3 check(c)\npay(c)"]
}

test "deleting a script doesn't teach deleting the calls that it made" {
  expect suggested([unchanged("print(invoice)")], deleted: ["print(rates)\nprint(total)"])
    .is_empty()
}

test "calls that were edited as they moved to another function don't teach deleting the rest" {
  before = "def old():\n  start()\n  f(a)\n  f(b)\ndef new():\n  finish()"
  after = "def old():\n  start()\ndef new():\n  finish()\n  f(a, day)\n  f(b, day)"
  expect suggested([(before, after), unchanged("f(c)")]) == ["1.py:1 f(c, day)"]
}

test "calls that were edited as they were indented still teach their change" {
  expect suggested([
    ("x = f(a)\ny = f(b)", "with lock:\n  x = f(a, day)\n  y = f(b, day)"),
    unchanged("f(c)"),
  ]) == ["1.py:1 f(c, day)"]
}

test "deleted code and new code in another file aren't edits for sharing a name and a digit" {
  expect suggested(
    [("", "check.equal(out, 0)\ncheck.equal(out, 1)"), unchanged("out.flush()")],
    deleted: ["out.indent(0)\nout.finish(1)"],
  ).is_empty()
}

test "a file that was renamed has its edits and its omissions" with scenarios {
  files = [
    (
      "old/vat.py",
      """
        def totals(s, c):
            net = convert(s.net, s.code)
            print(convert(vat, unit))
            return convert(c.paid, c.code)
        """,
    ),
    (
      "new/tax/totals.py",
      """
        def totals(s, c):
            net = convert(s.net, s.code, day)
            print(convert(vat, unit, day))
            return convert(c.paid, c.code)
        """,
    ),
  ]
  expect run_on(files) == CommandResult {
    exit_code: 1,
    stdout: """
      Change 1
        - convert($1, $2)
        + convert($1, $2, day)

        2 supporting edits
          tax/totals.py:2
            - convert(s.net, s.code)
            + convert(s.net, s.code, day)
          tax/totals.py:3
            - convert(vat, unit)
            + convert(vat, unit, day)

        1 likely omission
          tax/totals.py:4
            - return convert(c.paid, c.code)
            + return convert(c.paid, c.code, day)

      1 change learned, 1 likely omission.

      """,
  }
}

test "a forgotten call is found in a function that moved, and a finished change comes last"
    with scenarios {
  files = [
    (
      "old/a.py",
      """
        if rate == None:
            stop()
        missing = s.code == None
        due = convert(net, code)
        print(convert(s.vat, unit))
        def refund(c):
            return convert(c.paid, c.code)
        """,
    ),
    (
      "new/a.py",
      """
        if rate is None:
            stop()
        missing = s.code is None
        due = convert(net, to=code)
        print(convert(s.vat, to=unit))
        """,
    ),
    (
      "old/b.py",
      """
        LIMIT = 10
        """,
    ),
    (
      "new/b.py",
      """
        LIMIT = 10
        def refund(c):
            return convert(c.paid, c.code)
        """,
    ),
  ]
  expect run_on(files) == CommandResult {
    exit_code: 1,
    stdout: """
      Change 1
        - convert($1, $2)
        + convert($1, to=$2)

        2 supporting edits
          a.py:4
            - convert(net, code)
            + convert(net, to=code)
          a.py:5
            - convert(s.vat, unit)
            + convert(s.vat, to=unit)

        1 likely omission
          b.py:3
            - return convert(c.paid, c.code)
            + return convert(c.paid, to=c.code)

      Change 2
        - $1 == None
        + $1 is None

        2 supporting edits
          a.py:1
            - rate == None
            + rate is None
          a.py:3
            - s.code == None
            + s.code is None

        0 likely omissions

      2 changes learned, 1 likely omission.

      """,
  }
}
