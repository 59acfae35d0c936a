// Tests that a change leaves alone the named arguments that its edits did, on drawn calls that have
// them in any order.
import ./calls { Call }
import ./samples { reviewed }
import ./syntax { Token }

// No edit alters or drops these, though it may move them. N is the call's number.
table Kept | text: Str {
  on       | "on=day"
  to       | "to=unitN"
  by       | "by=me"
}

type Position = Int where 0 <= it <= 3
type Kepts = List<Kept> where it.size <= 3

// A call has the `kept` ones, and one that an edit drops.
data Site { kept: Kepts, dropped_at: Position, is_other_dropped: Bool, is_reversed: Bool }
type Sites = List<Site> where it.size <= 4

// What else each edit does.
table Extra | function: Str | added: List<Text> {
  nothing   | "convert"     | []
  renamed   | "exchange"    | []
  extended  | "convert"     | ["fresh=True"]
}

fn Site.texts(self, extra: Extra, number: Int) -> (Text, Text) {
  kept = Set.of(@kept).keys().map(it => copy it.text)
  var before = copy kept, after = kept + extra.added
  before.insert(
    min(@dropped_at, kept.size),
    if @is_other_dropped { "fast=1" } else { "legacy=True" },
  )
  if @is_reversed { after.reverse() }
  (
    "vN = convert(aN, {before.join(", ")})".replace("N", "{number}"),
    "vN = {extra.function}(aN, {after.join(", ")})".replace("N", "{number}"),
  )
}

// Returns the named arguments of an assignment's call, by their names.
fn named(statement: [Token]) -> Map<Text, List<Token>> {
  file = samples.file(syntax.unparse(statement))
  call = Call.of(file.children()[0].children()[1]) else panic("it assigns a call")
  Map.of(call.keywords, it => (copy it.name else "**", copy it.place.code()))
}

test "no suggestion drops or overwrites a named argument that the edits left as it was" (
  extra: Extra,
  first_two: (Site, Site),
  others: Sites,
  forgotten: Sites,
) {
  edits = [first_two.0, first_two.1] + others
  var files = List.filled_by(edits.size, at => edits[at].texts(extra, at))
  for site in forgotten + edits {
    text = site.texts(extra, files.size).0
    files.push((text, text))
  }

  for change in reviewed(files).changes {
    supports = change.lesson.examples.map(it => file_number(it.after.source.name))
    for omission in change.omissions {
      before = named(omission.place.node_at(1).code())
      after = named(samples.statement_after(omission))
      for kept in supports.flat_map(at => copy edits[at].kept) {
        expect after.get(kept.name) == before.get(kept.name) or not before.has(kept.name)
      }
    }
  }
}

fn file_number(name: Str) -> Int { name.trim_suffix(".py").to_int() else panic("it's numbered") }
