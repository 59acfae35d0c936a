// Writes a review for a person to read.
import printf
import ./excerpt
import ./review { Change, Review }
import ./syntax { Place, Token }
import ./template

pub fn report(found: Review) -> Text {
  var text = ""
  for at, change in found.changes { text.add("{describe(change, at + 1)}\n") }

  omissions = found.changes.sum(change => change.omissions.size)
  text.add(
    "{count(found.changes.size, "change")} learned, {count(omissions, "likely omission")}.\n"
  )
  if found.unexplained > 0 {
    text.add("No pattern was found for {count(found.unexplained, "difference")}.\n")
  }

  if not found.skipped.is_empty() {
    text.add("This is incomplete: {count(found.skipped.size, "file")} had to be skipped.\n")
  }

  text
}

fn describe(change: Change, number: Int) -> Text {
  pattern = change.lesson.pattern
  var text = "Change {number}\n"
  text.add(marked("  - ", template.with_placeholders(pattern.before)))
  text.add(marked("  + ", template.with_placeholders(pattern.after)))
  for frame in change.context.frames {
    text.add("  within\n{marked("    ", template.with_placeholders(frame))}")
  }

  text.add("\n  {count(change.lesson.examples.size, "supporting edit")}\n")
  for example in change.lesson.examples {
    text.add(entry(example.after, example.before.code(), example.after.code()))
  }

  text.add("\n  {count(change.omissions.size, "likely omission")}\n")
  for omission in change.omissions {
    shown = excerpt.around(omission)
    text.add(entry(omission.place, shown.before, shown.after))
  }

  text
}

fn entry(place: Place, before: [Token], after: [Token]) -> Text {
  location(place) + marked("      - ", before) + marked("      + ", after)
}

fn location(place: Place) -> Text {
  "    {printf.replace_control_chars(place.source.name)}:{place.line()}\n"
}

// Writes code with a mark before each of its lines.
fn marked(mark: Str, code: [Token]) -> Text {
  if code.is_empty() { return "{mark}(nothing)\n" }

  text = syntax.unparse(code) catch e { "(this can't be shown: {e.message})" }
  text.lines().filter(line => not line.is_empty()).map(line => "{mark}{line}\n").join("")
}

fn count(number: Int, noun: Str) -> Text { number.with_noun(noun, "{noun}s") }
