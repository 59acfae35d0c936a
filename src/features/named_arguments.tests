// Tests that a change leaves alone the named arguments that its edits did, on drawn calls that have
// them in any order.
import server/scenarios { CommandResult }
import ../calls { Call }
import ../main { run_on }
import ../samples { Texts, file_number, filled_edit, reviewed, shown_lesson }
import ../syntax { Token }

// No edit alters or drops these, though it may move them. N is the call's number.
table Kept | text: Str {
  on       | "on=day"
  to       | "to=unitN"
  by       | "by=me"
}

type Position = Int where 0 <= it <= 3
type Kepts = List<Kept> where it.size <= 3

// A call has the `kept` ones, and one that an edit drops.
data Site { kept: Kepts, dropped_at: Position, is_other_dropped: Bool, is_reversed: Bool }
type Sites = List<Site> where it.size <= 4

// What else each edit does.
table Extra | function: Str | added: List<Text> {
  nothing   | "convert"     | []
  renamed   | "exchange"    | []
  extended  | "convert"     | ["fresh=True"]
}

fn Site.texts(self, extra: Extra, number: Int) -> Texts {
  kept = Set.of(@kept).keys().map(it => copy it.text)
  var before = copy kept, after = kept + extra.added
  before.insert(
    min(@dropped_at, kept.size),
    if @is_other_dropped { "fast=1" } else { "legacy=True" },
  )
  if @is_reversed { after.reverse() }
  filled_edit(
    "vN = convert(aN, {before.join(", ")})",
    "vN = {extra.function}(aN, {after.join(", ")})",
    number,
  )
}

// Returns the named arguments of an assignment's call, by their names.
fn named(statement: [Token]) -> Map<Text, List<Token>> {
  file = samples.file(syntax.unparse(statement))
  call = Call.of(file.children()[0].children()[1]) else panic("it assigns a call")
  Map.of(call.keywords, it => (copy it.name else "**", copy it.place.code()))
}

test "no suggestion drops or overwrites a named argument that the edits left as it was" (
  extra: Extra,
  first_two: (Site, Site),
  others: Sites,
  forgotten: Sites,
) {
  edits = [first_two.0, first_two.1] + others
  var files = List.filled_by(edits.size, at => edits[at].texts(extra, at))
  for site in forgotten + edits {
    text = site.texts(extra, files.size).0
    files.push((text, text))
  }

  for change in reviewed(files).changes {
    supports = change.lesson.examples.map(it => file_number(it.after))
    for omission in change.omissions {
      before = named(omission.place.node_at(1).code())
      after = named(samples.statement_after(omission))
      for kept in supports.flat_map(at => copy edits[at].kept) {
        expect after.get(kept.name) == before.get(kept.name) or not before.has(kept.name)
      }
    }
  }
}

// Returns each change with its count of edits.
fn learned(files: [Texts]) -> List<Text> {
  reviewed(files).changes.map(it => shown_lesson(it.lesson))
}

test "an edit that kept an argument doesn't support overwriting it, wherever it comes" {
  var edits: List<Texts> = [("f(a, on=x)", "g(a, 1, on=z)"), ("f(b, on=y)", "g(b, 1, on=z)")]
  edits.insert(each(0..=2), ("f(c, on=z)", "g(c, 1, on=z)"))
  expect not learned(edits).has("3: f($1, on=$2) => g($1, 1, on=z)")
}

test "a named argument that only moved isn't overwritten by the one in its place" {
  expect learned([
    ("f(w=0, on=day, x=1, to=unit)", "f(w=0, to=unit, x=1, on=day)"),
    ("g(a, on=day, y=2, to=unit, z=3)", "g(a, to=unit, y=2, on=day, z=3)"),
  ]).is_empty()
}

test "a change that drops the last named argument spares one that its edits kept" {
  forgotten: Text = "f(c, legacy=True, on=day)\nf(d, on=day, legacy=True)"
  [change] = reviewed([
    ("f(a, on=day, legacy=True)\nf(b, to=unit, fast=1)", "f(a, on=day)\nf(b, to=unit)"),
    (forgotten, forgotten),
  ]).changes else panic("there should be one change")

  expect change.omissions.map(it => it.place.line()) == [2]
  expect change.near_misses.map(it => (it.place.line(), it.doubt)) == [(1, :other_call)]
}

test "dropping a named argument from different positions doesn't teach overwriting any two"
    with scenarios {
  files = [
    (
      "old/a.py",
      """
        x = convert(a, on=day, legacy=True)
        print(convert(b, legacy=True, on=day))
        y = convert(c, to='EUR', rounding=UP)
        """,
    ),
    (
      "new/a.py",
      """
        x = convert(a, on=day)
        print(convert(b, on=day))
        y = convert(c, to='EUR', rounding=UP)
        """,
    ),
  ]
  expect run_on(files, "--near old new") == CommandResult {
    stdout: """
      0 changes learned, 0 likely omissions.
      No pattern was found for 2 differences.

      """,
  }
}
