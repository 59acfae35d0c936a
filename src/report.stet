// Writes a review for a person to read.
import printf
import ./arguments { NewArgument }
import ./compare { Edit }
import ./context { Context }
import ./doubts { NearMiss }
import ./excerpt
import ./review { Change, Review }
import ./syntax { Place, Token }
import ./template

pub fn report(found: Review, lists_near_misses: Bool) -> Text {
  var text = ""
  for at, change in found.changes {
    text.add("{describe(change, at + 1)}\n")
    if lists_near_misses { text.add(describe_near_misses(change.near_misses)) }
  }

  for at, argument in found.new_arguments {
    text.add("{describe_argument(argument, at + 1)}\n")
    if lists_near_misses { text.add(describe_near_misses(argument.near_misses())) }
  }

  text.add("{count(found.changes.size, "change")} learned, ")
  if not found.new_arguments.is_empty() {
    text.add("{count(found.new_arguments.size, "new argument")}, ")
  }

  omissions = found.changes.sum(change => change.omissions.size)
    + found.new_arguments.sum(argument => argument.omissions().size)
  text.add("{count(omissions, "likely omission")}.\n")
  near_misses = found.changes.sum(change => change.near_misses.size)
    + found.new_arguments.sum(argument => argument.near_misses().size)
  if near_misses > 0 and not lists_near_misses {
    text.add("Add --near to see {near_misses.with_noun("near miss", "near misses")}.\n")
  }

  if found.unexplained > 0 {
    text.add("No pattern was found for {count(found.unexplained, "difference")}.\n")
  }

  if not found.skipped.is_empty() {
    text.add("This is incomplete: {count(found.skipped.size, "file")} had to be skipped.\n")
  }

  text
}

fn describe(change: Change, number: Int) -> Text {
  pattern = change.lesson.pattern
  var text = "Change {number}\n"
  text.add(marked("  - ", template.with_placeholders(pattern.before)))
  text.add(marked("  + ", template.with_placeholders(pattern.after)))
  text.add(describe_evidence(change.context, change.lesson.examples, change.omissions.size))
  for omission in change.omissions {
    shown = excerpt.around(omission.place, omission.replacement)
    text.add(entry(omission.place, shown.before, shown.after))
  }

  text
}

fn describe_argument(argument: NewArgument, number: Int) -> Text {
  function = if argument.callee() is some(callee) {
    written(callee.code())
  } else {
    argument.function
  }

  parameter = match argument.parameter {
    :named(name) => "{name}="
    :unnamed(position) => "argument {position}"
  }

  omissions = argument.omissions()
  var text = "New argument {number}\n  {function} is now given {parameter}\n"
  text.add(describe_evidence(argument.context, argument.edits(), omissions.size))
  for place in omissions { text.add("    {location(place)}\n{statement(place)}") }
  text
}

// Writes the surroundings, the supporting edits and the heading of the omissions.
fn describe_evidence(surroundings: Context, examples: [Edit], omissions: Int) -> Text {
  var text = ""
  for frame in surroundings.frames {
    heading = if context.has_marker(frame) { "within" } else { "somewhere within" }
    text.add("  {heading}\n{marked("    ", template.with_placeholders(frame))}")
  }

  text.add("\n  {count(examples.size, "supporting edit")}\n")
  for example in examples {
    text.add(entry(example.after, example.before.code(), example.after.code()))
  }

  text.add("\n  {count(omissions, "likely omission")}\n")
  if omissions > examples.size {
    text.add("  Most places still have the old form, so check that this was meant for them.\n")
  }

  text
}

fn describe_near_misses(misses: [NearMiss]) -> Text {
  if misses.is_empty() { return "" }

  var text = "  {misses.size.with_noun("near miss", "near misses")}\n"
  for miss in misses {
    text.add("    {location(miss.place)}: {miss.doubt.text}\n{statement(miss.place)}")
  }

  text + "\n"
}

fn statement(place: Place) -> Text { marked("        ", excerpt.widest_around(place).code()) }

fn entry(place: Place, before: [Token], after: [Token]) -> Text {
  "    {location(place)}\n" + marked("      - ", before) + marked("      + ", after)
}

fn location(place: Place) -> Text {
  "{printf.replace_control_chars(place.source.name)}:{place.line()}"
}

// Writes code with a mark before each of its lines.
fn marked(mark: Str, code: [Token]) -> Text {
  if code.is_empty() { return "{mark}(nothing)\n" }

  text = written(code)

  // ast puts a blank line before each definition, but those in a docstring are part of the code.
  has_docstring = text.contains(`"""`) or text.contains("'''")
  text.lines()
    .filter(line => has_docstring or not line.is_empty())
    .map(line => "{mark}{line}\n")
    .join("")
}

fn written(code: [Token]) -> Text {
  syntax.unparse(code) catch e { "(this can't be shown: {e.message})" }
}

fn count(number: Int, noun: Str) -> Text { number.with_noun(noun, "{noun}s") }
