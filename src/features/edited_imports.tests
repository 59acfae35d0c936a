// Tests that an edited import teaches its change.
import server/scenarios { CommandResult }
import ../main { run_on }
import ../samples { Texts, filled, reviewed }

// Ways to edit an import.
table Rule   | before: Str              | after: Str {
  renamed    | "import fx"              | "import money"
  moved      | "import fx"              | "import tax.fx"
  aliased    | "import fx"              | "import money as fx"
  taken_from | "from fx import convert" | "from money import convert"
  reworded   | "from fx import convert" | "from money import exchange"
  other_kind | "import fx"              | "from tax import fx"
}

// What happens beside it. N is the statement's number.
table Neighbor  | before: Str            | after: Str {
  untouched     | "keptN = 1"            | "keptN = 1"
  edited        | "vN = rateN(aN)"       | "vN = rateN(aN, bN)"
  rewritten     | "vN = rateN(aN)"       | "wN = feeN"
  docstring     | "'oldN'"               | "'newN'"
  function      | "def fN(): goN()"      | "def fN(): stopN()"
  removed       | "removedN()"           | ""
  added         | ""                     | "addedN()"
  new_function  | ""                     | "def gN(): pass"
  other_renamed | "import oldN"          | "import newN"
  other_edited  | "from mN import aN"    | "from mN import aN, bN"
  other_added   | ""                     | "import extraN"
  other_removed | "from goneN import aN" | ""
}

type Neighbors = List<Neighbor> where it.size <= 3
data Module { above: Neighbors, below: Neighbors }

fn Module.texts(self, rule: Rule, number: Int) -> Texts {
  (@text(rule.before, number, it => copy it.before), @text(rule.after, number, it => copy it.after))
}

// The module goes on to use what it imported.
fn Module.text(self, edited: Str, number: Int, version: fn(Neighbor) -> Text) -> Text {
  var lines = List<Text>()
  for at, neighbor in @above + @below { lines.push(filled(version(neighbor), 10 * number + at)) }
  lines.insert(@above.size, edited)

  name = edited.split(' ').last()?.cut('.').0 else panic("an import ends with a name")
  lines.push("use{number}({name})")
  lines.join("\n")
}

test "an edited import supports its change, whatever was edited beside it" (
  rule: Rule,
  modules: [Module; 2],
) {
  files = List.filled_by(2, at => modules[at].texts(rule, at))
  found = reviewed(files + [(rule.before, rule.before)])
  suggestions = found.changes
    .flat_map(change => change.omissions.filter(it => it.place.source.name == "2.py"))
    .map(omission => samples.statement_after(omission))
  expect suggestions == [samples.statements(rule.after)]
}

test "an edited import is found, though the statement after it was edited too" with scenarios {
  files = [
    (
      "old/a.py",
      """
        import fx
        def sale(s):
            return fx.convert(s.net)
        """,
    ),
    (
      "old/b.py",
      """
        import fx
        def duty(code):
            print(fx.rate(code))
        """,
    ),
    (
      "old/c.py",
      """
        import fx
        def refund(c):
            return fx.convert(c.paid)
        """,
    ),
    (
      "new/a.py",
      """
        import money
        def sale(s):
            return money.convert(s.net)
        """,
    ),
    (
      "new/b.py",
      """
        import money
        def duty(code):
            print(money.rate(code))
        """,
    ),
    (
      "new/c.py",
      """
        import fx
        def refund(c):
            return money.convert(c.paid)
        """,
    ),
  ]
  expect run_on(files, "old new") == CommandResult {
    exit_code: 1,
    stdout: """
      Change 1
        - fx
        + money

        2 supporting edits
          a.py:1
            - fx
            + money
          b.py:1
            - fx
            + money

        1 likely omission
          c.py:1
            - import fx
            + import money

      Change 2
        - fx
        + money

        3 supporting edits
          a.py:3
            - fx
            + money
          b.py:3
            - fx
            + money
          c.py:3
            - fx
            + money

        0 likely omissions

      2 changes learned, 1 likely omission.

      """,
  }
}
