// Writes a review for a person to read.
import printf
import ./context
import ./excerpt
import ./review { Change, Review }
import ./syntax { Place, Token }
import ./template

pub fn report(found: Review, lists_near_misses: Bool) -> Text {
  var text = ""
  for at, change in found.changes {
    text.add("{describe(change, at + 1)}\n")
    if lists_near_misses and not change.near_misses.is_empty() {
      text.add("{describe_near_misses(change)}\n")
    }
  }

  omissions = found.changes.sum(change => change.omissions.size)
  text.add(
    "{count(found.changes.size, "change")} learned, {count(omissions, "likely omission")}.\n"
  )
  near_misses = found.changes.sum(change => change.near_misses.size)
  if near_misses > 0 and not lists_near_misses {
    text.add("Add --near to see {near_misses.with_noun("near miss", "near misses")}.\n")
  }

  if found.unexplained > 0 {
    text.add("No pattern was found for {count(found.unexplained, "difference")}.\n")
  }

  if not found.skipped.is_empty() {
    text.add("This is incomplete: {count(found.skipped.size, "file")} had to be skipped.\n")
  }

  text
}

fn describe(change: Change, number: Int) -> Text {
  pattern = change.lesson.pattern
  var text = "Change {number}\n"
  text.add(marked("  - ", template.with_placeholders(pattern.before)))
  text.add(marked("  + ", template.with_placeholders(pattern.after)))
  for frame in change.context.frames {
    heading = if context.has_marker(frame) { "within" } else { "somewhere within" }
    text.add("  {heading}\n{marked("    ", template.with_placeholders(frame))}")
  }

  text.add("\n  {count(change.lesson.examples.size, "supporting edit")}\n")
  for example in change.lesson.examples {
    text.add(entry(example.after, example.before.code(), example.after.code()))
  }

  text.add("\n  {count(change.omissions.size, "likely omission")}\n")
  if change.omissions.size > change.lesson.examples.size {
    text.add("  Most places still have the old form, so check that this was meant for them.\n")
  }

  for omission in change.omissions {
    shown = excerpt.around(omission.place, omission.replacement)
    text.add(entry(omission.place, shown.before, shown.after))
  }

  text
}

fn describe_near_misses(change: Change) -> Text {
  var text = "  {change.near_misses.size.with_noun("near miss", "near misses")}\n"
  for miss in change.near_misses {
    text.add("    {location(miss.place)}: {miss.doubt.text}\n")
    text.add(marked("        ", excerpt.widest_around(miss.place).code()))
  }

  text
}

fn entry(place: Place, before: [Token], after: [Token]) -> Text {
  "    {location(place)}\n" + marked("      - ", before) + marked("      + ", after)
}

fn location(place: Place) -> Text {
  "{printf.replace_control_chars(place.source.name)}:{place.line()}"
}

// Writes code with a mark before each of its lines.
fn marked(mark: Str, code: [Token]) -> Text {
  if code.is_empty() { return "{mark}(nothing)\n" }

  text = syntax.unparse(code) catch e { "(this can't be shown: {e.message})" }

  // ast puts a blank line before each definition, but those in a docstring are part of the code.
  has_docstring = text.contains(`"""`) or text.contains("'''")
  text.lines()
    .filter(line => has_docstring or not line.is_empty())
    .map(line => "{mark}{line}\n")
    .join("")
}

fn count(number: Int, noun: Str) -> Text { number.with_noun(noun, "{noun}s") }
