// Tests of how old code is paired with new, on drawn programs whose history is known. Their
// statements are repeated, moved, added and removed around the edits.
import ./review { Review }
import ./samples { Rewriting, reviewed }

// In these, N is the line's number, so only the first two are ever repeated.
table Form   | text: Str {
  repeated   | "CALL"
  also_twice | "total = CALL"
  assigned   | "vN = CALL"
  argument   | "showN(1, CALL)"
  two_calls  | "wN = [CALL, CALL]"
}

type Fate = edited | forgotten
data Site { form: Form, fate: Fate }

// These happen to statements that have nothing to do with the change.
type Bystander = kept | repeated | added | removed

type Line = site(Site) | bystander(Bystander)
type Lines = List<Line> where it.size <= 14

fn Site.text(self, call: Str, number: Int) -> Text {
  arguments = if @form is :repeated | :also_twice { ("a", "c") } else { ("aN", "cN") }
  @form.text
    .replace("CALL", call.replace("X", arguments.0).replace("Y", arguments.1))
    .replace("N", "{number}")
}

fn Site.call_count(self) -> Int {
  if @form is :two_calls { 2 } else { 1 }
}

// A statement of the new version. `meant` is how it would read if it hadn't been forgotten.
data Statement { text: Text, meant: Text? = none, call_count: Int = 0 }

data History { before: List<Text> = [], after: List<Statement> = [], edit_count: Int = 0 }

fn History.add(edit self, rule: Rewriting, line: Line, number: Int) {
  match line {
    :site(site) => {
      (was, meant) = (site.text(rule.before, number), site.text(rule.after, number))
      @before.push(was)
      if site.fate is :edited {
        @after.push(Statement { text: meant })
        @edit_count += site.call_count()
      } else {
        @after.push(Statement { text: was, meant, call_count: site.call_count() })
      }
    }
    :bystander(bystander) => {
      text = match bystander {
        :kept => "kept{number}()"
        :repeated => "flush()"
        :added => "added{number}()"
        :removed => "removed{number}()"
      }

      if bystander is not :added { @before.push(text) }
      if bystander is not :removed { @after.push(Statement { text }) }
    }
  }
}

fn history_of(rule: Rewriting, lines: [Line]) -> History {
  var history = History {}
  for at, line in lines { history.add(rule, line, at) }
  history
}

// Two edits that have nothing else in common, so that the pattern is as wide as the rule.
fn first_edits(rule: Rewriting) -> (Text, Text) {
  [before, after] = [rule.before, rule.after].map(call => {
    first = call.replace("X", "p").replace("Y", "'EUR'")
    "first = {first}\nsecond({call.replace("X", "q * 2").replace("Y", "r")})"
  }) else panic("there are two")

  (before, after)
}

fn History.review(self, rule: Rewriting) -> Review {
  reviewed([first_edits(rule), (@before.join("\n"), @after.map(it => it.text).join("\n"))])
}

// Returns the file and the line of each suggestion.
fn suggested_lines(found: Review) -> List<(Text, Int)> {
  found.changes.flat_map(change => {
    change.omissions.map(omission => (copy omission.place.source.name, omission.place.line()))
  })
}

// Returns the same for each forgotten call.
fn History.forgotten_lines(self) -> List<(Text, Int)> {
  var lines = List<(Text, Int)>()
  for at, statement in @after { lines.grow_by(statement.call_count, ("1.py", at + 1)) }
  lines
}

test "every edit supports the one change, whatever is repeated, added or removed around it" (
  rule: Rewriting,
  lines: Lines,
) {
  history = history_of(rule, lines)
  found = history.review(rule)
  expect found.changes.map(change => change.lesson.examples.size) == [2 + history.edit_count]
  expect suggested_lines(found) == history.forgotten_lines()
  for omission in found.changes[0].omissions {
    statement = history.after[omission.place.line() - 1]
    if statement.call_count == 1 and statement.meant is some(meant) {
      expect samples.statement_after(omission) == samples.statements(meant)
    }
  }
}
