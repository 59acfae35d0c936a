// Tests of --exclude. How a NAME is matched is tested in exclusions.tests.
import server/scenarios { CommandResult }
import ../main { run_on }
import ../samples

const old_vat = """
  def sale(s):
      return convert(s.net, s.currency)
  def duty(value, code):
      print(convert(value, code))

  """

const new_vat = """
  def sale(s):
      return convert(s.net, to=s.currency)
  def duty(value, code):
      print(convert(value, to=code))

  """

const refund = "def refund(paid, code):\n    return -convert(paid, code)\n"
const python_2 = "print \"total\"\n"

// Runs on two edits in vat.py, beside files that are the same in both folders.
fn run_beside(untouched: [(Str, Str)], arguments: Str) -> CommandResult {
  var files: List<(Text, Str)> = [("old/vat.py", old_vat), ("new/vat.py", new_vat)]
  for (name, text) in untouched { files.extend([("old/{name}", text), ("new/{name}", text)]) }
  run_on(files.map(file => (file.0[..], file.1)), arguments)
}

// How the report on those edits begins.
const vat_change = """
  Change 1
    - convert($1, $2)
    + convert($1, to=$2)

    2 supporting edits
      vat.py:2
        - convert(s.net, s.currency)
        + convert(s.net, to=s.currency)
      vat.py:4
        - convert(value, code)
        + convert(value, to=code)


  """

test "a name is left out at any depth, and only if it's the whole name" with scenarios {
  files = [
    ("build/lib/vat.py", old_vat),
    ("tools/build/refunds.py", refund),
    ("build.py", refund),
    ("rebuild/refunds.py", refund),
  ]
  expect run_beside(files, "--exclude build old new") == CommandResult {
    exit_code: 1,
    stdout: vat_change + """
        2 likely omissions
          build.py:2
            - return -convert(paid, code)
            + return -convert(paid, to=code)
          rebuild/refunds.py:2
            - return -convert(paid, code)
            + return -convert(paid, to=code)

      1 change learned, 2 likely omissions.

      """,
  }
}

test "a star stands for any characters, and what's left out needn't parse" with scenarios {
  files = [("api/fx_pb2.py", refund), ("_pb2.py", refund), ("attic/totals.py", python_2)]
  expect run_beside(files, "--exclude '*_pb2.py' --exclude attic old new") == CommandResult {
    stdout: vat_change + "  0 likely omissions\n\n1 change learned, 0 likely omissions.\n",
  }
}

test "an edit that's left out supports no change" with scenarios {
  files = [
    ("old/vat.py", "def sale(s):\n    return convert(s.net, s.currency)\n"),
    ("old/tests/duty.py", "def duty(value, code):\n    print(convert(value, code))\n"),
    ("old/refunds.py", refund),
    ("new/vat.py", "def sale(s):\n    return convert(s.net, to=s.currency)\n"),
    ("new/tests/duty.py", "def duty(value, code):\n    print(convert(value, to=code))\n"),
    ("new/refunds.py", refund),
  ]
  expect run_on(files, "--exclude 'test*' old new") == CommandResult {
    stdout: "0 changes learned, 0 likely omissions.\nNo pattern was found for 2 differences.\n",
  }
}

test "a new folder that's left out has no near misses and no differences" with scenarios {
  refunds =
    refund + "def credit(note, **options):\n    return convert(note.gross, 'GBP', **options)\n"
  files = [
    (
      "old/vat.py",
      """
        def sale(s):
            return convert(s.net, s.currency)
        def duty(value, code, when):
            print(convert(value, code))

        """,
    ),
    ("old/refunds.py", refunds[..]),
    (
      "new/vat.py",
      """
        def sale(s):
            return convert(s.net, s.currency, on=s.date)
        def duty(value, code, when):
            print(convert(value, code, on=when))

        """,
    ),
    ("new/refunds.py", refunds[..]),
    (
      "new/venv/lib/units.py",
      """
        SIZE = 3
        def scale(n, unit):
            return convert(n, unit)

        """,
    ),
  ]
  expect run_on(files, "--exclude venv --near old new") == CommandResult {
    exit_code: 1,
    stdout: """
      New argument 1
        convert is now given on=

        2 supporting edits
          vat.py:2
            - convert(s.net, s.currency)
            + convert(s.net, s.currency, on=s.date)
          vat.py:4
            - convert(value, code)
            + convert(value, code, on=when)

        1 likely omission
          refunds.py:2
              return -convert(paid, code)

        1 near miss
          refunds.py:4: it's called in another way
              return convert(note.gross, 'GBP', **options)

      0 changes learned, 1 new argument, 1 likely omission.

      """,
  }
}

test "NEW's own name isn't compared, case matters, and only a star is special" with scenarios {
  files = [("refunds.py", refund), ("new/refunds.py", refund)]
  options = "--exclude new --exclude Refunds.py --exclude 'v?t.py' --exclude '[rv]*'"
  expect run_beside(files, "{options} old new") == CommandResult {
    exit_code: 1,
    stdout: vat_change + """
        1 likely omission
          refunds.py:2
            - return -convert(paid, code)
            + return -convert(paid, to=code)

      1 change learned, 1 likely omission.

      """,
  }
}

test "a file that isn't left out is still skipped if it isn't Python" with scenarios {
  files = [("refunds.py", refund), ("attic/totals.py", python_2), ("yearly.py", python_2)]
  outcome = run_beside(files, "--exclude attic old new")
  expect outcome.exit_code == 2
  expect outcome.stderr.starts_with("unfinished: skipped new/yearly.py: line 1: ")
  expect outcome.stderr.lines().size == 1
  expect outcome.stdout == vat_change + """
        1 likely omission
          refunds.py:2
            - return -convert(paid, code)
            + return -convert(paid, to=code)

      1 change learned, 1 likely omission.
      This is incomplete: 1 file had to be skipped.

      """
}

test "a NAME that's empty or has a slash is refused" with scenarios {
  names = each("build/lib", "build --exclude ''", "build/", "/build")
  expect run_beside([("build/lib/vat.py", old_vat)], "--exclude {names} old new") == CommandResult {
    exit_code: 2,
    stderr: "unfinished: --exclude: a name can't be empty or have a / (see --help)\n",
  }
}

test "a NAME may begin with a dash" with scenarios {
  option = each("--exclude -copy", "--exclude=-copy")
  expect run_beside([("-copy/refunds.py", refund)], "{option} old new").exit_code == 0
}

test "there's no report if all of a folder's Python is left out" with scenarios {
  expect run_beside([], "--exclude '*' old new") == CommandResult {
    exit_code: 2,
    stderr: "unfinished: old: no Python files\nunfinished: new: no Python files\n",
  }

  expect run_on([("old/attic/vat.py", old_vat), ("new/vat.py", new_vat)], "--exclude attic old new")
    == CommandResult { exit_code: 2, stderr: "unfinished: old: no Python files\n" }
}

test "the folders above OLD and NEW aren't compared" with scenarios {
  files = [("build/old/vat.py", old_vat), ("build/new/vat.py", new_vat)]
  outcome = run_on(files, "--exclude build --exclude old build/old build/new/")
  expect outcome.exit_code == 0 and outcome.stdout.starts_with(vat_change)
}

table Spot  | path: Str {
  top       | "vat.py"
  alike     | "build.py"
  built     | "build/vat.py"
  deep      | "tools/build/lib/duty.py"
  rebuilt   | "rebuild/duty.py"
  generated | "tools/fx_pb2.py"
  in_new    | "new/Build/duty.py"
}

// Each NAME has the spots that it leaves out, worked out by hand.
table Exclusion | word: Str   | spots: List<Spot> {
  build         | "build"     | [:built, :deep]
  ending        | "*build"    | [:built, :deep, :rebuilt]
  beginning     | "build*"    | [:alike, :built, :deep]
  file          | "vat.py"    | [:top, :built]
  generated     | "*_pb2.py"  | [:generated]
  tools         | "tools"     | [:deep, :generated]
  new           | "new"       | [:in_new]
  old           | "old"       | []
  across        | "tools*.py" | []
  question      | "?uild"     | []
}

// What became of a file, which has N in its names to tell it from the others.
table Fate  | before: Str?          | after: Str? {
  edited    | "xN = convert(aN, b)" | "xN = convert(aN, to=b)"
  dated     | "xN = convert(aN, b)" | "xN = convert(aN, b, on=dN)"
  forgotten | "xN = convert(aN, b)" | "xN = convert(aN, b)"
  added     | none                  | "xN = convert(aN, b)"
  deleted   | "xN = convert(aN, b)" | none
  broken    | "xN = ("              | "xN = ("
}

type FewExclusions = List<Exclusion> where it.size <= 3

test "leaving things out gives just what pruning both folders by hand does" (
  fates: [Fate?; 7],
  names: FewExclusions,
  is_near: Bool,
) with scenarios {
  var whole = List<(Text, Text)>(), pruned = List<(Text, Text)>()
  for spot in Spot.all {
    fate = fates[Int(spot)] else continue
    for (folder, version) in [("old", fate.before), ("new", fate.after)] {
      text = version else continue
      file = ("{folder}/{spot.path}", samples.filled(text, Int(spot)))
      whole.push(file)
      if not names.any(name => name.spots.has(spot)) { pruned.push(file) }
    }
  }

  // These keep the folders there, whatever is pruned.
  notes: List<(Str, Str)> = [("old/README", ""), ("new/README", "")]
  options = names.map(name => "--exclude '{name.word}'").join(" ")
  rest = if is_near { "--near old new" } else { "old new" }
  expect run_on(notes + whole.map(file => (file.0[..], file.1[..])), "{options} {rest}")
    == run_on(notes + pruned.map(file => (file.0[..], file.1[..])), rest)
}
