// Tests what's learned from calls that were wrapped or unwrapped and edited too, on drawn programs
// whose history is known.
import ./samples { Texts, filled, reviewed }

// X is the call.
table Wrapper | text: Str {
  rounded     | "round(X, 2)"
  only        | "float(X)"
  last        | "max(ZERO, X)"
  by_name     | "Money(amount=X)"
  twice       | "str(abs(X))"
  namesake    | "other.convert(X)"
  method      | "X.quantize(CENT)"
  awaited     | "await X"
  negated     | "-X"
  choice      | "X if live else convert(ZERO)"
}

// What the arguments `aN, net(cN), by=me` become. N is the site's number.
table Arguments | text: Str {
  replaced      | "bN, net(cN), by=me"
  reduced       | "aN - fee, net(cN), by=me"
  wrapped       | "Decimal(aN), net(cN), by=me"
  swapped       | "net(cN), aN, by=me"
  dropped       | "aN"
  extended      | "aN, net(cN), by=me, on=day"
  renamed       | "aN, gross(cN), user=me"
  rewritten     | "pN, qN"
}

table Setting | text: Str {
  assigned    | "vN = X"
  alone       | "X"
  argument    | "showN(1, X)"
  by_name     | "showN(keyN=X)"
  condition   | "if (X) > limitN: pass"
  receiver    | "return (X).textN()"
}

data Job { wrapper: Wrapper, arguments: Arguments, is_qualified: Bool, is_unwrapping: Bool }

// Returns the old expression and the new one.
fn Job.texts(self) -> Texts {
  function = if @is_qualified { "fx.convert" } else { "convert" }
  (was, now) = ("{function}(aN, net(cN), by=me)", "{function}({@arguments.text})")
  if @is_unwrapping {
    (@wrapper.text.replace("X", was), now)
  } else {
    (was, @wrapper.text.replace("X", now))
  }
}

fn Setting.file(self, texts: Texts, number: Int) -> Texts {
  (filled(@text, number, x: texts.0), filled(@text, number, x: texts.1))
}

type Jobs = List<(Job, Setting, Setting)> where 1 <= it.size <= 3

// Each job is done twice, so that any part of it could be learned.
test "a wrapped and edited call supports a change whole, or is one difference" (jobs: Jobs) {
  var files = List<Texts>(), wholes = Map<Text, Texts>()
  for (job, one, other) in jobs {
    for setting in [one, other] {
      wholes["{files.size}.py"] = Setting.alone.file(job.texts(), files.size)
      files.push(setting.file(job.texts(), files.size))
    }
  }

  found = reviewed(files)
  var explained = Set<Text>()
  for example in found.changes.flat_map(change => copy change.lesson.examples) {
    (before, after) = wholes[example.after.source.name]
    expect example.before.code() == samples.expression(before)
    expect example.after.code() == samples.expression(after)
    explained.add(example.after.source.name)
  }

  expect found.unexplained == files.size - explained.size
}

// Ways to rename `convert` to `exchange` that look a little like wrapping or unwrapping.
table Renaming | before: Str                 | after: Str {
  plain        | "convert(aN, cN)"           | "exchange(aN, cN)"
  old_inside   | "convert(convert(aN), cN)"  | "exchange(convert(aN), cN)"
  old_by_name  | "convert(by=-convert(aN))"  | "exchange(by=-convert(aN))"
  new_inside   | "convert(exchange(aN), cN)" | "exchange(exchange(aN), cN)"
  namesake     | "convert(aN)"               | "exchange(other.convert(bN))"
}

test "a real renaming has just its own edits, beside calls that were wrapped and edited" (
  renamings: (Renaming, Renaming),
  jobs: Jobs,
) {
  var files = List<Texts>()
  for renaming in [Renaming.plain, renamings.0, renamings.1] {
    files.push(Setting.assigned.file((renaming.before, renaming.after), files.size))
  }

  for (job, one, other) in jobs {
    for setting in [one, other] { files.push(setting.file(job.texts(), files.size)) }
  }

  renamed = reviewed(files).changes
    .flat_map(change => copy change.lesson.examples)
    .filter(example => example.before.label().kind == "Name")
  expect renamed.map(example => copy example.after.source.name) == ["0.py", "1.py", "2.py"]
}

test "a wrapped and edited call isn't taken for a renaming of a call that came or went beside it" (
  wrapper: Wrapper,
  is_unwrapping: Bool,
  is_first: Bool,
) {
  wrapped = wrapper.text.replace("X", "convert(aN, cN)")
  longer = if is_first { "show({wrapped}, log(aN, bN))" } else { "show(log(aN, pN), {wrapped})" }
  shorter = "show(convert(aN, bN))"
  texts: Texts = if is_unwrapping { (longer, shorter) } else { (shorter, longer) }
  found = reviewed(List.filled_by(2, at => Setting.assigned.file(texts, at)))
  for example in found.changes.flat_map(change => copy change.lesson.examples) {
    expect example.before.label().kind == "Call"
  }

  // If it has no pattern, each file has the wrapping and the other call.
  expect found.unexplained == if found.changes.is_empty() { 4 } else { 0 }
}
