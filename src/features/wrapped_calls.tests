// Tests of what's learned from calls that were wrapped or unwrapped, and may have been edited too.
import server/scenarios { CommandResult }
import ../calls { Call }
import ../main { run_on }
import ../samples { Texts, filled, listings, reviewed, suggested, two_edits, unchanged }

// X is the call.
table Wrapper | text: Str {
  rounded     | "round(X, 2)"
  only        | "float(X)"
  last        | "max(ZERO, X)"
  by_name     | "Money(amount=X)"
  twice       | "str(abs(X))"
  namesake    | "other.convert(X)"
  method      | "X.quantize(CENT)"
  awaited     | "await X"
  negated     | "-X"
  choice      | "X if live else convert(ZERO)"
}

// What the arguments `aN, net(cN), by=me` become. N is the site's number.
table Arguments | text: Str {
  replaced      | "bN, net(cN), by=me"
  reduced       | "aN - fee, net(cN), by=me"
  wrapped       | "Decimal(aN), net(cN), by=me"
  swapped       | "net(cN), aN, by=me"
  dropped       | "aN"
  extended      | "aN, net(cN), by=me, on=day"
  renamed       | "aN, gross(cN), user=me"
  rewritten     | "pN, qN"
}

table Setting | text: Str {
  assigned    | "vN = X"
  alone       | "X"
  argument    | "showN(1, X)"
  by_name     | "showN(keyN=X)"
  condition   | "if (X) > limitN: pass"
  receiver    | "return (X).textN()"
}

data Job { wrapper: Wrapper, arguments: Arguments, is_qualified: Bool, is_unwrapping: Bool }

// Returns the old expression and the new one.
fn Job.texts(self) -> Texts {
  function = if @is_qualified { "fx.convert" } else { "convert" }
  (was, now) = ("{function}(aN, net(cN), by=me)", "{function}({@arguments.text})")
  if @is_unwrapping {
    (@wrapper.text.replace("X", was), now)
  } else {
    (was, @wrapper.text.replace("X", now))
  }
}

fn Setting.file(self, texts: Texts, number: Int) -> Texts {
  (filled(@text, number, x: texts.0), filled(@text, number, x: texts.1))
}

type Jobs = List<(Job, Setting, Setting)> where 1 <= it.size <= 3

// Each job is done twice, so that any part of it could be learned.
test "a wrapped and edited call supports a change whole, or is one difference" (jobs: Jobs) {
  var files = List<Texts>(), wholes = Map<Text, Texts>()
  for (job, one, other) in jobs {
    for setting in [one, other] {
      wholes["{files.size}.py"] = Setting.alone.file(job.texts(), files.size)
      files.push(setting.file(job.texts(), files.size))
    }
  }

  found = reviewed(files)
  var explained = Set<Text>()
  for example in found.changes.flat_map(change => copy change.lesson.examples) {
    (before, after) = wholes[example.after.source.name]
    expect example.before.code() == samples.expression(before)
    expect example.after.code() == samples.expression(after)
    explained.add(example.after.source.name)
  }

  expect found.unexplained == files.size - explained.size
}

// Ways to rename `convert` to `exchange` that look a little like wrapping or unwrapping.
table Renaming | before: Str                 | after: Str {
  plain        | "convert(aN, cN)"           | "exchange(aN, cN)"
  old_inside   | "convert(convert(aN), cN)"  | "exchange(convert(aN), cN)"
  old_by_name  | "convert(by=-convert(aN))"  | "exchange(by=-convert(aN))"
  new_inside   | "convert(exchange(aN), cN)" | "exchange(exchange(aN), cN)"
  namesake     | "convert(aN)"               | "exchange(other.convert(bN))"
}

test "a real renaming has just its own edits, beside calls that were wrapped and edited" (
  renamings: (Renaming, Renaming),
  jobs: Jobs,
) {
  var files = List<Texts>()
  for renaming in [Renaming.plain, renamings.0, renamings.1] {
    files.push(Setting.assigned.file((renaming.before, renaming.after), files.size))
  }

  for (job, one, other) in jobs {
    for setting in [one, other] { files.push(setting.file(job.texts(), files.size)) }
  }

  renamed = reviewed(files).changes
    .flat_map(change => copy change.lesson.examples)
    .filter(example => example.before.label().kind == "Name")
  expect renamed.map(example => copy example.after.source.name) == ["0.py", "1.py", "2.py"]
}

test "a wrapped and edited call isn't taken for a renaming of a call that came or went beside it" (
  wrapper: Wrapper,
  is_unwrapping: Bool,
  is_first: Bool,
) {
  wrapped = wrapper.text.replace("X", "convert(aN, cN)")
  longer = if is_first { "show({wrapped}, log(aN, bN))" } else { "show(log(aN, pN), {wrapped})" }
  shorter = "show(convert(aN, bN))"
  texts: Texts = if is_unwrapping { (longer, shorter) } else { (shorter, longer) }
  found = reviewed(List.filled_by(2, at => Setting.assigned.file(texts, at)))
  for example in found.changes.flat_map(change => copy change.lesson.examples) {
    expect example.before.label().kind == "Call"
  }

  // If it has no pattern, each file has the wrapping and the other call.
  expect found.unexplained == if found.changes.is_empty() { 4 } else { 0 }
}

test "calls that were wrapped and edited teach no renaming" with scenarios {
  files = [
    (
      "old/vat.py",
      """
        def sale(s):
            return convert(s.net, s.currency)
        def duty(value, code):
            print(convert(value, code))
        def levy(base, fee, unit):
            owed = convert(base, unit)
        def credit(note):
            yield convert(note.gross, 'GBP')
        def refund(paid, code):
            return -convert(paid, code)
        """,
    ),
    (
      "new/vat.py",
      """
        def sale(s):
            return round(convert(s.net, s.currency), 2)
        def duty(value, code):
            print(round(convert(value, code), 2))
        def levy(base, fee, unit):
            owed = round(convert(base - fee, unit), 2)
        def credit(note):
            yield round(convert(note.gross, note.unit), 2)
        def refund(paid, code):
            return -convert(paid, code)
        """,
    ),
  ]
  expect run_on(files, "--near old new") == CommandResult {
    exit_code: 1,
    stdout: """
      Change 1
        - convert($1, $2)
        + round(convert($1, $2), 2)

        2 supporting edits
          vat.py:2
            - convert(s.net, s.currency)
            + round(convert(s.net, s.currency), 2)
          vat.py:4
            - convert(value, code)
            + round(convert(value, code), 2)

        1 likely omission
          vat.py:10
            - return -convert(paid, code)
            + return -round(convert(paid, code), 2)

      1 change learned, 1 likely omission.
      No pattern was found for 2 differences.

      """,
  }
}

test "wrapped and edited calls are one difference each, if no pattern gives them whole"
    with scenarios {
  files = [
    (
      "old/books.py",
      """
        def sales(folder, name):
            return load(folder)
        def duties(path, backup):
            rows = load(path)
        def refunds(source):
            print(load(source))
        """,
    ),
    (
      "new/books.py",
      """
        def sales(folder, name):
            return list(load(folder / name))
        def duties(path, backup):
            rows = list(load(backup))
        def refunds(source):
            print(load(source))
        """,
    ),
  ]
  expect run_on(files, "--near old new") == CommandResult {
    stdout: """
      0 changes learned, 0 likely omissions.
      No pattern was found for 2 differences.

      """,
  }
}

test "wrapped and edited calls are a change if one pattern gives them whole" with scenarios {
  files = [
    (
      "old/vat.py",
      """
        def sale(s, day):
            return convert(s.net, s.currency)
        def duty(value, code, day):
            owed = convert(value, code)
        def refund(paid, code):
            return -convert(paid, code)
        """,
    ),
    (
      "new/vat.py",
      """
        def sale(s, day):
            return round(convert(s.net, s.currency, on=day), 2)
        def duty(value, code, day):
            owed = round(convert(value, code, on=day), 2)
        def refund(paid, code):
            return -convert(paid, code)
        """,
    ),
  ]
  expect run_on(files, "--near old new") == CommandResult {
    exit_code: 1,
    stdout: """
      Change 1
        - convert($1, $2)
        + round(convert($1, $2, on=day), 2)

        2 supporting edits
          vat.py:2
            - convert(s.net, s.currency)
            + round(convert(s.net, s.currency, on=day), 2)
          vat.py:4
            - convert(value, code)
            + round(convert(value, code, on=day), 2)

        1 likely omission
          vat.py:6
            - return -convert(paid, code)
            + return -round(convert(paid, code, on=day), 2)

      1 change learned, 1 likely omission.

      """,
  }
}

test "a real renaming is learned, though the old name is still called in the arguments"
    with scenarios {
  files = [
    (
      "old/vat.py",
      """
        def sale(net, via, code):
            return convert(convert(net, via), code)
        def duty(value, unit):
            owed = convert(value, unit)
        def refund(paid, code):
            return -convert(paid, code)
        """,
    ),
    (
      "new/vat.py",
      """
        def sale(net, via, code):
            return exchange(convert(net, via), code)
        def duty(value, unit):
            owed = exchange(value, unit)
        def refund(paid, code):
            return -convert(paid, code)
        """,
    ),
  ]
  expect run_on(files, "--near old new") == CommandResult {
    exit_code: 1,
    stdout: """
      Change 1
        - convert
        + exchange

        2 supporting edits
          vat.py:2
            - convert
            + exchange
          vat.py:4
            - convert
            + exchange

        2 likely omissions
          vat.py:2
            - return exchange(convert(net, via), code)
            + return exchange(exchange(net, via), code)
          vat.py:6
            - return -convert(paid, code)
            + return -exchange(paid, code)

      1 change learned, 2 likely omissions.

      """,
  }
}

test "a call that was wrapped supports a new argument, and is shown alone" with scenarios {
  files = [
    (
      "old/vat.py",
      """
        def sale(s):
            return fx.convert(s.net, s.currency)
        def duty(value, code, when):
            owed = fx.convert(value, code)
        def refund(paid, code):
            return -fx.convert(paid, code)
        """,
    ),
    (
      "new/vat.py",
      """
        def sale(s):
            return round(fx.convert(s.net, s.currency, on=s.date), 2)
        def duty(value, code, when):
            owed = round(fx.convert(value, code, on=when), 2)
        def refund(paid, code):
            return -fx.convert(paid, code)
        """,
    ),
  ]
  expect run_on(files, "--near old new") == CommandResult {
    exit_code: 1,
    stdout: """
      New argument 1
        fx.convert is now given on=

        2 supporting edits
          vat.py:2
            - fx.convert(s.net, s.currency)
            + fx.convert(s.net, s.currency, on=s.date)
          vat.py:4
            - fx.convert(value, code)
            + fx.convert(value, code, on=when)

        1 likely omission
          vat.py:6
              return -fx.convert(paid, code)

      0 changes learned, 1 new argument, 1 likely omission.
      No pattern was found for 2 differences.

      """,
  }
}

test "a call that was unwrapped supports a new argument" with scenarios {
  files = [
    (
      "old/vat.py",
      """
        def sale(s):
            return round(convert(s.net, s.currency), 2)
        def duty(value, code, when):
            owed = round(convert(value, code), 2)
        def refund(paid, code):
            return -round(convert(paid, code), 2)
        def share(ratio):
            return round(ratio, 3)
        def label(price, unit):
            print(convert(price, unit))
        """,
    ),
    (
      "new/vat.py",
      """
        def sale(s):
            return convert(s.net, s.currency, on=s.date)
        def duty(value, code, when):
            owed = convert(value, code, on=when)
        def refund(paid, code):
            return -round(convert(paid, code), 2)
        def share(ratio):
            return round(ratio, 3)
        def label(price, unit):
            print(convert(price, unit))
        """,
    ),
  ]
  expect run_on(files, "--near old new") == CommandResult {
    exit_code: 1,
    stdout: """
      New argument 1
        convert is now given on=

        2 supporting edits
          vat.py:2
            - convert(s.net, s.currency)
            + convert(s.net, s.currency, on=s.date)
          vat.py:4
            - convert(value, code)
            + convert(value, code, on=when)

        2 likely omissions
          vat.py:6
              return -round(convert(paid, code), 2)
          vat.py:10
              print(convert(price, unit))

      0 changes learned, 1 new argument, 2 likely omissions.
      No pattern was found for 2 differences.

      """,
  }
}

test "a call in any kind of wrapper supports a new argument, or is a near miss if it lacks it"
    with scenarios {
  files = [
    (
      "old/vat.py",
      """
        async def sale(s):
            return convert(s.net, s.currency)
        def duty(value, code, when):
            owed = convert(value, code)
        def levy(base, unit, period):
            print(convert(base, unit))
        def credit(gross, fee, rate):
            yield convert(gross, rate)
        def refund(paid, code):
            return -convert(paid, code)
        """,
    ),
    (
      "new/vat.py",
      """
        async def sale(s):
            return await convert(s.net, s.currency, on=s.date)
        def duty(value, code, when):
            owed = convert(value, code, on=when).quantize(CENT)
        def levy(base, unit, period):
            print(convert(base, unit, on=period.end))
        def credit(gross, fee, rate):
            yield float(convert(gross - fee, rate))
        def refund(paid, code):
            return -convert(paid, code)
        """,
    ),
  ]
  expect run_on(files, "--near old new") == CommandResult {
    exit_code: 1,
    stdout: """
      New argument 1
        convert is now given on=

        3 supporting edits
          vat.py:2
            - convert(s.net, s.currency)
            + convert(s.net, s.currency, on=s.date)
          vat.py:4
            - convert(value, code)
            + convert(value, code, on=when)
          vat.py:6
            - convert(base, unit)
            + convert(base, unit, on=period.end)

        1 likely omission
          vat.py:10
              return -convert(paid, code)

        1 near miss
          vat.py:8: it's new or was edited, and still has the old form
              yield float(convert(gross - fee, rate))

      0 changes learned, 1 new argument, 1 likely omission.
      No pattern was found for 3 differences.

      """,
  }
}

test "unwrapping and editing calls doesn't teach renaming the wrapper" {
  expect suggested([
    ("x = round(f(a), 2)\nshow(round(f(b), 2))", "x = f(a - fee)\nshow(f(c))"),
    unchanged("round(ratio, 3)"),
  ]).is_empty()
}

test "a forgotten place inside a call that was wrapped and edited is still listed" {
  expect listings([two_edits, ("x = g(h(f(c)), f(d), p)", "x = round(g(h(f(c)), f(d), q), 2)")])
    == ["omission: f(c)", "touched: f(d)"]
}

test "a call inside one that was just wrapped is a place of its own" {
  expect suggested([("x = f(a)\ny = f(f(b))", "x = round(f(a))\ny = round(f(f(b)))")])
    == ["0.py:2 round(f(b))"]
}
