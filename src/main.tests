// Tests of the report's layout, the files that are read and the exit codes. Each feature has its
// own in features/.
import server/scenarios { CommandResult, run_command }

// Runs the real main, and the real Python, on a simulated disk.
pub fn run_on(files: [(Str, Str)], arguments: Str = "old new") -> CommandResult {
  var outcome = CommandResult {}
  scenarios.run(
    main,
    autostart: false,
    files: files.map(((name, text)) => (name, text.bytes)),
    () => { outcome = run_command(arguments) },
  )

  outcome
}

test "the report has the change, its edits and what was missed" with scenarios {
  untouched = "def refund(order):\n    return -convert(order.total, 'GBP')\n"
  outcome = run_on([
    ("old/vat.py", "net = convert(price, 'EUR')\nprint(convert(a + b, code))\n"),
    ("new/vat.py", "net = convert(price, to='EUR')\n\nprint(convert(a + b, to=code))\n"),
    ("old/shop/refunds.py", untouched),
    ("new/shop/refunds.py", untouched),
  ])
  expect outcome == CommandResult {
    exit_code: 1,
    stdout: """
      Change 1
        - convert($1, $2)
        + convert($1, to=$2)

        2 supporting edits
          vat.py:1
            - convert(price, 'EUR')
            + convert(price, to='EUR')
          vat.py:3
            - convert(a + b, code)
            + convert(a + b, to=code)

        1 likely omission
          shop/refunds.py:2
            - return -convert(order.total, 'GBP')
            + return -convert(order.total, to='GBP')

      1 change learned, 1 likely omission.

      """,
  }
}

test "a finished edit exits with 0, and hidden folders and other files aren't read" with scenarios {
  outcome = run_on([
    ("old/a.py", "f(a)\nf(b)"),
    ("new/a.py", "f(a, day)\nf(b, day)"),
    ("old/lib/.venv/b.py", "f(c)"),
    ("new/lib/.venv/b.py", "f(c)"),
    ("new/notes.txt", "("),
  ])
  expect outcome.exit_code == 0
    and outcome.stdout.ends_with("1 change learned, 0 likely omissions.\n")
}

test "one edit is only counted" with scenarios {
  expect run_on([("old/a.py", "f(a)\nf(b)"), ("new/a.py", "f(a, day)\nf(b)")]) == CommandResult {
    stdout: "0 changes learned, 0 likely omissions.\nNo pattern was found for 1 difference.\n",
  }
}

test "a file that isn't Python is reported, and the rest are still reviewed" with scenarios {
  (before, after, folder) = each(("(", "f(c)", "old"), ("f(c)", "(", "new"), ("(", "(", "new"))
  outcome = run_on([
    ("old/a.py", "f(a)\nf(b)\nf(c)"),
    ("new/a.py", "f(a, day)\nf(b, day)\nf(c)"),
    ("old/b.py", before),
    ("new/b.py", after),
  ])
  expect outcome.exit_code == 2
  expect outcome.stderr == "unfinished: skipped {folder}/b.py: line 1: '(' was never closed\n"
  expect outcome.stdout.ends_with(
    "1 likely omission.\nThis is incomplete: 1 file had to be skipped.\n"
  )
}

test "the folders have to exist, and be apart" with scenarios {
  files = [("old/a.py", ""), ("old/copy/a.py", "")]
  expect run_on(files)
    == CommandResult { exit_code: 2, stderr: "unfinished: new: no such file or folder\n" }
  expect run_on(files, each("old old", "old old/copy", "old/copy old")) == CommandResult {
    exit_code: 2,
    stderr: "unfinished: OLD and NEW have to be separate folders, with neither inside the other\n",
  }
}

test "near misses are counted, and listed on request" with scenarios {
  untouched = "fee(f(d))\ntax(f(d, e))\ntax(f(d, on=then))\ntax(f(d, on=day))"
  files = [
    ("old/a.py", "tax(f(a))\ntax(f(b, exact=1))"),
    ("new/a.py", "tax(f(a, on=day))\ntax(f(b, exact=1, on=day))"),
    ("old/b.py", untouched),
    ("new/b.py", untouched),
  ]
  outcome = run_on(files, "--near old new")
  expect outcome.exit_code == 0
  expect outcome.stdout.starts_with(
    "Change 1\n  - f($1, $2...)\n  + f($1, $2..., on=day)\n  within\n    tax(<here>)\n"
  )
  expect outcome.stdout.ends_with("""
      3 near misses
        b.py:1: its surroundings differ
            fee(f(d))
        b.py:2: it's called in another way
            tax(f(d, e))
        b.py:3: the replacement wouldn't be valid here
            tax(f(d, on=then))

    1 change learned, 0 likely omissions.

    """)
}

test "without --near, the report says that there are near misses" with scenarios {
  outcome =
    run_on([("old/a.py", "f(a)\nf(b)\nf(x=c)"), ("new/a.py", "f(a, day)\nf(b, day)\nf(x=c)")])
  expect outcome.stdout.ends_with("0 likely omissions.\nAdd --near to see 1 near miss.\n")
}

test "the likeliest oversight comes first, and a change that's mostly unmade has a caution"
    with scenarios {
  outcome = run_on([
    ("old/a.py", "e(a)\ne(b)\nf(a)\nf(b)\ng(a)\ng(b)\nf(c)\nf(d)\nf(e)\ng(c)"),
    ("new/a.py", "e(a, x)\ne(b, x)\nf(a, y)\nf(b, y)\ng(a, z)\ng(b, z)\nf(c)\nf(d)\nf(e)\ng(c)"),
  ])
  expect outcome.stdout.lines()
      .filter(line => line.starts_with("  - ") or line.contains("Most places"))
    == [
      "  - g($1)",
      "  - f($1)",
      "  Most places still have the old form, so check that this was meant for them.",
      "  - e($1)",
    ]
}

// What a folder has under one name.
type Version = missing | fine | not_python | other_not_python

table Version.text(self) -> Str? {
  :missing          => none
  :fine             => "import os"
  :not_python       => "("
  :other_not_python => "x = ("
}

type Versions = List<(Version, Version)> where it.size <= 6

test "each file that isn't Python is named once, and decides the exit code" (
  versions: Versions,
  is_missed: Bool,
) with scenarios {
  names = List.filled_by(versions.size, at => ("old/lib/{at}.py", "new/lib/{at}.py"))
  var files: List<(Str, Str)> = [("old/a.py", "f(a)\nf(b)"), ("new/a.py", "f(a, day)\nf(b, day)")]
  if is_missed { files.extend([("old/z.py", "f(c)"), ("new/z.py", "f(c)")]) }

  var skipped = List<Text>()
  for at, (before, after) in versions {
    if before.text() is some(text) { files.push((names[at].0, text)) }
    if after.text() is some(text) { files.push((names[at].1, text)) }
    if [before, after].any(version => version is :not_python | :other_not_python) {
      skipped.push("/lib/{at}.py: line 1: '(' was never closed")
    }
  }

  outcome = run_on(files)
  complaints = outcome.stderr.lines().map(line => line["unfinished: skipped old".size..])
  expect complaints.map(line => copy line).sorted() == skipped
  expect outcome.stdout.contains("This is incomplete: {skipped.size} file") == (skipped.size > 0)

  expect outcome.exit_code == if skipped.size > 0 { 2 } else if is_missed { 1 } else { 0 }
}

test "whichever read fails, the run either finds the omission or says that it had trouble"
    with scenarios {
  files: List<(Str, [u8])> = [
    ("old/a.py", "f(a)\nf(b)"),
    ("new/a.py", "f(a, day)\nf(b, day)"),
    ("old/lib/b.py", "f(c)"),
    ("new/lib/b.py", "f(c)"),
  ]
  scenarios.run(main, autostart: false, files: files, () => {
    // A program that's killed has no exit code of its own.
    outcome = simulate(except: [:crash, :power_loss], () => run_command("old new"))
    is_complete = outcome.stdout.ends_with("1 change learned, 1 likely omission.\n")
    if outcome.stderr.is_empty() {
      expect outcome.exit_code == 1 and is_complete
    } else {
      expect outcome.exit_code == 2 and not is_complete
    }
  })
}

test "a folder with no Python in it is named, and there's no report" with scenarios {
  expect run_on([("old/vat.txt", "convert(paid, code)\n"), ("new/vat.py", "convert(paid, code)\n")])
    == CommandResult { exit_code: 2, stderr: "unfinished: old: no Python files\n" }
}

// What a folder may hold. Only the first two are read.
table Item | name: Str              | is_read: Bool {
  module   | "a.py"                 | true
  nested   | "lib/deep/b.py"        | true
  text     | "notes.txt"            | false
  compiled | "lib/a.pyc"            | false
  hidden   | "lib/.venv/c.py"       | false
  folder   | "package.py/notes.txt" | false
}

test "there's a report just if both folders have Python to read, and each that hasn't is named" (
  olds: Set<Item>,
  news: Set<Item>,
) with scenarios {
  var files = List<(Text, Text)>(), complaints = ""
  for (folder, items) in [("old", olds), ("new", news)] {
    files.push(("{folder}/README", ""))
    for item in items { files.push(("{folder}/{item.name}", "import os")) }
    if not items.any(item => item.is_read) {
      complaints.add("unfinished: {folder}: no Python files\n")
    }
  }

  outcome = run_on(files.map(file => (file.0[..], file.1[..])))
  if complaints.is_empty() {
    expect outcome.exit_code == 0 and outcome.stdout.starts_with("0 changes learned")
  } else {
    expect outcome == CommandResult { exit_code: 2, stderr: complaints }
  }
}
