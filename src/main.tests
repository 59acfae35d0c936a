// These run the real main, and the real Python, on a simulated disk.
import server/scenarios { CommandResult, run_command }

pub fn run_on(files: [(Str, Str)], arguments: Str = "old new") -> CommandResult {
  var outcome = CommandResult {}
  scenarios.run(
    main,
    autostart: false,
    files: files.map(((name, text)) => (name, text.bytes)),
    () => { outcome = run_command(arguments) },
  )

  outcome
}

test "the report has the change, its edits and what was missed" with scenarios {
  untouched = "def refund(order):\n    return -convert(order.total, 'GBP')\n"
  outcome = run_on([
    ("old/vat.py", "net = convert(price, 'EUR')\nprint(convert(a + b, code))\n"),
    ("new/vat.py", "net = convert(price, to='EUR')\n\nprint(convert(a + b, to=code))\n"),
    ("old/shop/refunds.py", untouched),
    ("new/shop/refunds.py", untouched),
  ])
  expect outcome == CommandResult {
    exit_code: 1,
    stdout: """
      Change 1
        - convert($1, $2)
        + convert($1, to=$2)

        2 supporting edits
          vat.py:1
            - convert(price, 'EUR')
            + convert(price, to='EUR')
          vat.py:3
            - convert(a + b, code)
            + convert(a + b, to=code)

        1 likely omission
          shop/refunds.py:2
            - return -convert(order.total, 'GBP')
            + return -convert(order.total, to='GBP')

      1 change learned, 1 likely omission.

      """,
  }
}

test "a finished edit exits with 0, and hidden folders and other files aren't read" with scenarios {
  outcome = run_on([
    ("old/a.py", "f(a)\nf(b)"),
    ("new/a.py", "f(a, day)\nf(b, day)"),
    ("old/lib/.venv/b.py", "f(c)"),
    ("new/lib/.venv/b.py", "f(c)"),
    ("new/notes.txt", "("),
  ])
  expect outcome.exit_code == 0
    and outcome.stdout.ends_with("1 change learned, 0 likely omissions.\n")
}

test "one edit is only counted" with scenarios {
  expect run_on([("old/a.py", "f(a)\nf(b)"), ("new/a.py", "f(a, day)\nf(b)")]) == CommandResult {
    stdout: "0 changes learned, 0 likely omissions.\nNo pattern was found for 1 difference.\n",
  }
}

test "a file that isn't Python is reported, and the rest are still reviewed" with scenarios {
  (before, after, folder) = each(("(", "f(c)", "old"), ("f(c)", "(", "new"), ("(", "(", "new"))
  outcome = run_on([
    ("old/a.py", "f(a)\nf(b)\nf(c)"),
    ("new/a.py", "f(a, day)\nf(b, day)\nf(c)"),
    ("old/b.py", before),
    ("new/b.py", after),
  ])
  expect outcome.exit_code == 2
  expect outcome.stderr == "unfinished: skipped {folder}/b.py: line 1: '(' was never closed\n"
  expect outcome.stdout.ends_with(
    "1 likely omission.\nThis is incomplete: 1 file had to be skipped.\n"
  )
}

test "the folders have to exist, and be apart" with scenarios {
  files = [("old/a.py", ""), ("old/copy/a.py", "")]
  expect run_on(files)
    == CommandResult { exit_code: 2, stderr: "unfinished: new: no such file or folder\n" }
  expect run_on(files, each("old old", "old old/copy", "old/copy old")) == CommandResult {
    exit_code: 2,
    stderr: "unfinished: OLD and NEW have to be separate folders, with neither inside the other\n",
  }
}

test "near misses are counted, and listed on request" with scenarios {
  untouched = "fee(f(d))\ntax(f(d, e))\ntax(f(d, on=then))\ntax(f(d, on=day))"
  files = [
    ("old/a.py", "tax(f(a))\ntax(f(b, exact=1))"),
    ("new/a.py", "tax(f(a, on=day))\ntax(f(b, exact=1, on=day))"),
    ("old/b.py", untouched),
    ("new/b.py", untouched),
  ]
  outcome = run_on(files, "--near old new")
  expect outcome.exit_code == 0
  expect outcome.stdout.starts_with(
    "Change 1\n  - f($1, $2...)\n  + f($1, $2..., on=day)\n  within\n    tax(<here>)\n"
  )
  expect outcome.stdout.ends_with("""
      3 near misses
        b.py:1: its surroundings differ
            fee(f(d))
        b.py:2: it's called in another way
            tax(f(d, e))
        b.py:3: the replacement wouldn't be valid here
            tax(f(d, on=then))

    1 change learned, 0 likely omissions.

    """)
}

test "without --near, the report says that there are near misses" with scenarios {
  outcome =
    run_on([("old/a.py", "f(a)\nf(b)\nf(x=c)"), ("new/a.py", "f(a, day)\nf(b, day)\nf(x=c)")])
  expect outcome.stdout.ends_with("0 likely omissions.\nAdd --near to see 1 near miss.\n")
}

test "the likeliest oversight comes first, and a change that's mostly unmade has a caution"
    with scenarios {
  outcome = run_on([
    ("old/a.py", "e(a)\ne(b)\nf(a)\nf(b)\ng(a)\ng(b)\nf(c)\nf(d)\nf(e)\ng(c)"),
    ("new/a.py", "e(a, x)\ne(b, x)\nf(a, y)\nf(b, y)\ng(a, z)\ng(b, z)\nf(c)\nf(d)\nf(e)\ng(c)"),
  ])
  expect outcome.stdout.lines()
      .filter(line => line.starts_with("  - ") or line.contains("Most places"))
    == [
      "  - g($1)",
      "  - f($1)",
      "  Most places still have the old form, so check that this was meant for them.",
      "  - e($1)",
    ]
}

test "one change to an argument is learned whole, though two of the arguments look alike"
    with scenarios {
  files = [
    (
      "old/vat.py",
      """
        def sale(s):
            return convert(s.net, s.currency)
        def credit(c):
            total = convert(c.net, 'USD')
        def duty(value, code):
            print(convert(value, code))
        def refund(paid, code):
            return convert(paid, code)
        """,
    ),
    (
      "new/vat.py",
      """
        def sale(s):
            return convert(Decimal(s.net), s.currency)
        def credit(c):
            total = convert(Decimal(c.net), 'USD')
        def duty(value, code):
            print(convert(Decimal(value), code))
        def refund(paid, code):
            return convert(paid, code)
        """,
    ),
  ]
  expect run_on(files) == CommandResult {
    exit_code: 1,
    stdout: """
      Change 1
        - convert($1, $2)
        + convert(Decimal($1), $2)

        3 supporting edits
          vat.py:2
            - convert(s.net, s.currency)
            + convert(Decimal(s.net), s.currency)
          vat.py:4
            - convert(c.net, 'USD')
            + convert(Decimal(c.net), 'USD')
          vat.py:6
            - convert(value, code)
            + convert(Decimal(value), code)

        1 likely omission
          vat.py:8
            - return convert(paid, code)
            + return convert(Decimal(paid), code)

      1 change learned, 1 likely omission.

      """,
  }
}

test "one change is learned whole where each argument looks like another, across files"
    with scenarios {
  files = [
    (
      "old/duty.py",
      """
        def duty(value, code):
            print(convert(value, code))
        def sale(amount, currency):
            return convert(amount, currency)
        """,
    ),
    (
      "old/refunds.py",
      """
        def refund(paid, code):
            return convert(paid, code)
        def rebate(amount):
            due = convert(amount, 'GBP')
        """,
    ),
    (
      "old/vat.py",
      """
        def credit(amount):
            total = convert(amount, 'USD')
        def levy(value, unit):
            owed = convert(value, unit)
        """,
    ),
    (
      "new/duty.py",
      """
        def duty(value, code):
            print(convert(Decimal(value), code))
        def sale(amount, currency):
            return convert(Decimal(amount), currency)
        """,
    ),
    (
      "new/refunds.py",
      """
        def refund(paid, code):
            return convert(paid, code)
        def rebate(amount):
            due = convert(amount, 'GBP')
        """,
    ),
    (
      "new/vat.py",
      """
        def credit(amount):
            total = convert(Decimal(amount), 'USD')
        def levy(value, unit):
            owed = convert(Decimal(value), unit)
        """,
    ),
  ]
  expect run_on(files) == CommandResult {
    exit_code: 1,
    stdout: """
      Change 1
        - convert($1, $2)
        + convert(Decimal($1), $2)

        4 supporting edits
          duty.py:2
            - convert(value, code)
            + convert(Decimal(value), code)
          duty.py:4
            - convert(amount, currency)
            + convert(Decimal(amount), currency)
          vat.py:2
            - convert(amount, 'USD')
            + convert(Decimal(amount), 'USD')
          vat.py:4
            - convert(value, unit)
            + convert(Decimal(value), unit)

        2 likely omissions
          refunds.py:2
            - return convert(paid, code)
            + return convert(Decimal(paid), code)
          refunds.py:4
            - due = convert(amount, 'GBP')
            + due = convert(Decimal(amount), 'GBP')

      1 change learned, 2 likely omissions.

      """,
  }
}

test "a literal that two of the edits share doesn't make near misses" with scenarios {
  files = [
    (
      "old/vat.py",
      """
        LABEL = 'USD'
        net = fx.convert(price, 'USD')
        print(fx.convert(fee, 'USD'))
        duty = fx.convert(a + b, 'GBP')
        back = fx.convert(paid, 'JPY')
        """,
    ),
    (
      "new/vat.py",
      """
        LABEL = 'USD'
        net = fx.convert(price, Currency('USD'))
        print(fx.convert(fee, Currency('USD')))
        duty = fx.convert(a + b, Currency('GBP'))
        back = fx.convert(paid, 'JPY')
        """,
    ),
  ]
  expect run_on(files, "--near old new") == CommandResult {
    exit_code: 1,
    stdout: """
      Change 1
        - fx.convert($1, $2)
        + fx.convert($1, Currency($2))

        3 supporting edits
          vat.py:2
            - fx.convert(price, 'USD')
            + fx.convert(price, Currency('USD'))
          vat.py:3
            - fx.convert(fee, 'USD')
            + fx.convert(fee, Currency('USD'))
          vat.py:4
            - fx.convert(a + b, 'GBP')
            + fx.convert(a + b, Currency('GBP'))

        1 likely omission
          vat.py:5
            - back = fx.convert(paid, 'JPY')
            + back = fx.convert(paid, Currency('JPY'))

      1 change learned, 1 likely omission.

      """,
  }
}

test "a finished call isn't suggested because its argument mentions another" with scenarios {
  files = [
    (
      "old/vat.py",
      """
        net = convert(amount, currency)
        print(convert(amount, 'USD'))
        gross = convert(amount * qty, code)
        """,
    ),
    (
      "new/vat.py",
      """
        net = convert(Decimal(amount), currency)
        print(convert(Decimal(amount), 'USD'))
        gross = convert(Decimal(amount * qty), code)
        """,
    ),
  ]
  expect run_on(files) == CommandResult {
    exit_code: 0,
    stdout: """
      Change 1
        - convert($1, $2)
        + convert(Decimal($1), $2)

        3 supporting edits
          vat.py:1
            - convert(amount, currency)
            + convert(Decimal(amount), currency)
          vat.py:2
            - convert(amount, 'USD')
            + convert(Decimal(amount), 'USD')
          vat.py:3
            - convert(amount * qty, code)
            + convert(Decimal(amount * qty), code)

        0 likely omissions

      1 change learned, 0 likely omissions.

      """,
  }
}

test "one change to a key is learned whole" with scenarios {
  files = [
    (
      "old/vat.py",
      """
        rate = rates[code]
        print(rates[code])
        duty = value * rates[sale.currency]
        back = rates[unit]
        """,
    ),
    (
      "new/vat.py",
      """
        rate = rates[code.upper()]
        print(rates[code.upper()])
        duty = value * rates[sale.currency.upper()]
        back = rates[unit]
        """,
    ),
  ]
  expect run_on(files) == CommandResult {
    exit_code: 1,
    stdout: """
      Change 1
        - rates[$1]
        + rates[$1.upper()]

        3 supporting edits
          vat.py:1
            - rates[code]
            + rates[code.upper()]
          vat.py:2
            - rates[code]
            + rates[code.upper()]
          vat.py:3
            - rates[sale.currency]
            + rates[sale.currency.upper()]

        1 likely omission
          vat.py:4
            - back = rates[unit]
            + back = rates[unit.upper()]

      1 change learned, 1 likely omission.

      """,
  }
}

test "where all the arguments look alike the narrow pattern stays, whatever a different edit does"
    with scenarios {
  files = [
    (
      "old/vat.py",
      """
        net = convert(s.net, s.currency)
        print(convert(c.net, 'USD'))
        duty = convert(value, code)
        back = convert(r.net, unit)
        """,
    ),
    (
      "new/vat.py",
      """
        net = convert(Decimal(s.net), s.currency)
        print(convert(Decimal(c.net), 'USD'))
        duty = convert(Decimal(str(value)), code)
        back = convert(r.net, unit)
        """,
    ),
  ]
  expect run_on(files) == CommandResult {
    exit_code: 1,
    stdout: """
      Change 1
        - $1.net
        + Decimal($1.net)
        within
          convert(<here>, $1)

        2 supporting edits
          vat.py:1
            - s.net
            + Decimal(s.net)
          vat.py:2
            - c.net
            + Decimal(c.net)

        1 likely omission
          vat.py:4
            - back = convert(r.net, unit)
            + back = convert(Decimal(r.net), unit)

      1 change learned, 1 likely omission.
      No pattern was found for 1 difference.

      """,
  }
}

// What a folder has under one name.
type Version = missing | fine | not_python | other_not_python

table Version.text(self) -> Str? {
  :missing          => none
  :fine             => "import os"
  :not_python       => "("
  :other_not_python => "x = ("
}

type Versions = List<(Version, Version)> where it.size <= 6

test "each file that isn't Python is named once, and decides the exit code" (
  versions: Versions,
  is_missed: Bool,
) with scenarios {
  names = List.filled_by(versions.size, at => ("old/lib/{at}.py", "new/lib/{at}.py"))
  var files: List<(Str, Str)> = [("old/a.py", "f(a)\nf(b)"), ("new/a.py", "f(a, day)\nf(b, day)")]
  if is_missed { files.extend([("old/z.py", "f(c)"), ("new/z.py", "f(c)")]) }

  var skipped = List<Text>()
  for at, (before, after) in versions {
    if before.text() is some(text) { files.push((names[at].0, text)) }
    if after.text() is some(text) { files.push((names[at].1, text)) }
    if [before, after].any(version => version is :not_python | :other_not_python) {
      skipped.push("/lib/{at}.py: line 1: '(' was never closed")
    }
  }

  outcome = run_on(files)
  complaints = outcome.stderr.lines().map(line => line["unfinished: skipped old".size..])
  expect complaints.map(line => copy line).sorted() == skipped
  expect outcome.stdout.contains("This is incomplete: {skipped.size} file") == (skipped.size > 0)

  expect outcome.exit_code == if skipped.size > 0 { 2 } else if is_missed { 1 } else { 0 }
}

test "whichever read fails, the run either finds the omission or says that it had trouble"
    with scenarios {
  files: List<(Str, [u8])> = [
    ("old/a.py", "f(a)\nf(b)"),
    ("new/a.py", "f(a, day)\nf(b, day)"),
    ("old/lib/b.py", "f(c)"),
    ("new/lib/b.py", "f(c)"),
  ]
  scenarios.run(main, autostart: false, files: files, () => {
    // A program that's killed has no exit code of its own.
    outcome = simulate(except: [:crash, :power_loss], () => run_command("old new"))
    is_complete = outcome.stdout.ends_with("1 change learned, 1 likely omission.\n")
    if outcome.stderr.is_empty() {
      expect outcome.exit_code == 1 and is_complete
    } else {
      expect outcome.exit_code == 2 and not is_complete
    }
  })
}

test "a folder with no Python in it is named, and there's no report" with scenarios {
  expect run_on([("old/vat.txt", "convert(paid, code)\n"), ("new/vat.py", "convert(paid, code)\n")])
    == CommandResult { exit_code: 2, stderr: "unfinished: old: no Python files\n" }
}

// What a folder may hold. Only the first two are read.
table Item | name: Str              | is_read: Bool {
  module   | "a.py"                 | true
  nested   | "lib/deep/b.py"        | true
  text     | "notes.txt"            | false
  compiled | "lib/a.pyc"            | false
  hidden   | "lib/.venv/c.py"       | false
  folder   | "package.py/notes.txt" | false
}

test "there's a report just if both folders have Python to read, and each that hasn't is named" (
  olds: Set<Item>,
  news: Set<Item>,
) with scenarios {
  var files = List<(Text, Text)>(), complaints = ""
  for (folder, items) in [("old", olds), ("new", news)] {
    files.push(("{folder}/README", ""))
    for item in items { files.push(("{folder}/{item.name}", "import os")) }
    if not items.any(item => item.is_read) {
      complaints.add("unfinished: {folder}: no Python files\n")
    }
  }

  outcome = run_on(files.map(file => (file.0[..], file.1[..])))
  if complaints.is_empty() {
    expect outcome.exit_code == 0 and outcome.stdout.starts_with("0 changes learned")
  } else {
    expect outcome == CommandResult { exit_code: 2, stderr: complaints }
  }
}
