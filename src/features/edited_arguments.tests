// Tests that edits which do the same thing to one argument are one change, whichever of the
// arguments look alike.
import server/scenarios { CommandResult }
import ../main { run_on }
import ../samples { Texts, file_number, reviewed, statement_after, suggested }
import ./sites { Fate, Job, Use, positions, suggested_files, unlike_edits }

test "the same edit in the same host is one change, whichever arguments look alike" (
  job: Job,
  converts: List<Use>,
  fees: List<Use>?,
) {
  var uses: List<(Str, Use)> = (unlike_edits + converts).map(use => ("convert", use))
  if fees is some(more) { uses.append((unlike_edits + more).map(use => ("fee", use))) }
  uses.sort_by(((_, use)) => not use.is_first)

  found = job.review(uses)
  supports =
    found.changes.map(change => change.lesson.examples.map(it => file_number(it.after)).sorted())
  expected = ["convert", "fee"]
    .map(host => positions(uses, (name, fate) => name == host and fate is :edited))
    .filter(edited => not edited.is_empty())

  // `fx.convert` and `fx.fee` are found as `fx.$1`.
  if job.host is :last {
    expect supports == [positions(uses, (_, fate) => fate is :edited)]
  } else {
    expect supports.sorted() == expected.sorted()
  }

  expect suggested_files(found) == positions(uses, (_, fate) => fate is :forgotten)
  for omission in found.changes.flat_map(change => copy change.omissions) {
    at = file_number(omission.place)
    (_, meant) = job.texts(uses[at].0, Use { ..uses[at].1, fate: :edited }, at)
    expect statement_after(omission) == samples.statements(meant)
  }
}

test "every edit supports the one change, and one more edit hides no other place" (
  job: Job,
  first_two: (Use, Use),
  others: List<(Use, Bool)>,
) {
  var uses: List<(Str, Use)> =
    [first_two.0, first_two.1].map(use => ("convert", Use { ..use, fate: :edited }))
  for (use, is_edited) in others {
    uses.push(("convert", Use { ..use, fate: if is_edited { :edited } else { :forgotten } }))
  }

  uses.sort_by(((_, use)) => not use.is_first)
  earlier = suggested_files(job.review(uses))
  if uses.find_where(((_, use)) => use.fate is :forgotten) is some(at) { uses[at].1.fate = :edited }

  found = job.review(uses)
  forgotten = positions(uses, (_, fate) => fate is :forgotten)
  expect found.changes.map(change => change.lesson.examples.size) == [uses.size - forgotten.size]
  expect earlier.all(at => suggested_files(found).has(at) or not forgotten.has(at))
  expect suggested_files(found).all(at => forgotten.has(at))
}

test "wrapping a call's argument doesn't hide a forgotten call that is that argument" {
  edits: Texts = ("convert(a, b)\nconvert(c, d)", "convert(D(a), b)\nconvert(D(c), d)")
  expect suggested([edits, ("convert(convert(e, f), g)", "convert(D(convert(e, f)), g)")])
    == ["1.py:1 convert(D(e), f)"]
}

test "a host inside an argument is suggested whether or not the outer one was edited" (
  job: Job,
  outer: Use,
  inner: Use,
  is_edited: Bool,
) {
  var files = List.filled_by(2, at => job.texts("convert", unlike_edits[at], at))
  nested = job.texts("convert", Use { ..inner, setting: :alone, fate: :forgotten }, 3).0
  fate: Fate = if is_edited { :edited } else { :forgotten }
  (before, after) = job.texts("convert", Use { ..outer, argument: :value, fate }, 2)
  files.push((before.replace("value", nested), after.replace("value", nested)))

  found = reviewed(files)
  expect suggested_files(found) == if is_edited { [2] } else { [2, 2] }
}

test "one change to an argument is learned whole, though two of the arguments look alike"
    with scenarios {
  files = [
    (
      "old/vat.py",
      """
        def sale(s):
            return convert(s.net, s.currency)
        def credit(c):
            total = convert(c.net, 'USD')
        def duty(value, code):
            print(convert(value, code))
        def refund(paid, code):
            return convert(paid, code)
        """,
    ),
    (
      "new/vat.py",
      """
        def sale(s):
            return convert(Decimal(s.net), s.currency)
        def credit(c):
            total = convert(Decimal(c.net), 'USD')
        def duty(value, code):
            print(convert(Decimal(value), code))
        def refund(paid, code):
            return convert(paid, code)
        """,
    ),
  ]
  expect run_on(files) == CommandResult {
    exit_code: 1,
    stdout: """
      Change 1
        - convert($1, $2)
        + convert(Decimal($1), $2)

        3 supporting edits
          vat.py:2
            - convert(s.net, s.currency)
            + convert(Decimal(s.net), s.currency)
          vat.py:4
            - convert(c.net, 'USD')
            + convert(Decimal(c.net), 'USD')
          vat.py:6
            - convert(value, code)
            + convert(Decimal(value), code)

        1 likely omission
          vat.py:8
            - return convert(paid, code)
            + return convert(Decimal(paid), code)

      1 change learned, 1 likely omission.

      """,
  }
}

test "one change is learned whole where each argument looks like another, across files"
    with scenarios {
  files = [
    (
      "old/duty.py",
      """
        def duty(value, code):
            print(convert(value, code))
        def sale(amount, currency):
            return convert(amount, currency)
        """,
    ),
    (
      "old/refunds.py",
      """
        def refund(paid, code):
            return convert(paid, code)
        def rebate(amount):
            due = convert(amount, 'GBP')
        """,
    ),
    (
      "old/vat.py",
      """
        def credit(amount):
            total = convert(amount, 'USD')
        def levy(value, unit):
            owed = convert(value, unit)
        """,
    ),
    (
      "new/duty.py",
      """
        def duty(value, code):
            print(convert(Decimal(value), code))
        def sale(amount, currency):
            return convert(Decimal(amount), currency)
        """,
    ),
    (
      "new/refunds.py",
      """
        def refund(paid, code):
            return convert(paid, code)
        def rebate(amount):
            due = convert(amount, 'GBP')
        """,
    ),
    (
      "new/vat.py",
      """
        def credit(amount):
            total = convert(Decimal(amount), 'USD')
        def levy(value, unit):
            owed = convert(Decimal(value), unit)
        """,
    ),
  ]
  expect run_on(files) == CommandResult {
    exit_code: 1,
    stdout: """
      Change 1
        - convert($1, $2)
        + convert(Decimal($1), $2)

        4 supporting edits
          duty.py:2
            - convert(value, code)
            + convert(Decimal(value), code)
          duty.py:4
            - convert(amount, currency)
            + convert(Decimal(amount), currency)
          vat.py:2
            - convert(amount, 'USD')
            + convert(Decimal(amount), 'USD')
          vat.py:4
            - convert(value, unit)
            + convert(Decimal(value), unit)

        2 likely omissions
          refunds.py:2
            - return convert(paid, code)
            + return convert(Decimal(paid), code)
          refunds.py:4
            - due = convert(amount, 'GBP')
            + due = convert(Decimal(amount), 'GBP')

      1 change learned, 2 likely omissions.

      """,
  }
}

test "a literal that two of the edits share doesn't make near misses" with scenarios {
  files = [
    (
      "old/vat.py",
      """
        LABEL = 'USD'
        net = fx.convert(price, 'USD')
        print(fx.convert(fee, 'USD'))
        duty = fx.convert(a + b, 'GBP')
        back = fx.convert(paid, 'JPY')
        """,
    ),
    (
      "new/vat.py",
      """
        LABEL = 'USD'
        net = fx.convert(price, Currency('USD'))
        print(fx.convert(fee, Currency('USD')))
        duty = fx.convert(a + b, Currency('GBP'))
        back = fx.convert(paid, 'JPY')
        """,
    ),
  ]
  expect run_on(files, "--near old new") == CommandResult {
    exit_code: 1,
    stdout: """
      Change 1
        - fx.convert($1, $2)
        + fx.convert($1, Currency($2))

        3 supporting edits
          vat.py:2
            - fx.convert(price, 'USD')
            + fx.convert(price, Currency('USD'))
          vat.py:3
            - fx.convert(fee, 'USD')
            + fx.convert(fee, Currency('USD'))
          vat.py:4
            - fx.convert(a + b, 'GBP')
            + fx.convert(a + b, Currency('GBP'))

        1 likely omission
          vat.py:5
            - back = fx.convert(paid, 'JPY')
            + back = fx.convert(paid, Currency('JPY'))

      1 change learned, 1 likely omission.

      """,
  }
}

test "a finished call isn't suggested because its argument mentions another" with scenarios {
  files = [
    (
      "old/vat.py",
      """
        net = convert(amount, currency)
        print(convert(amount, 'USD'))
        gross = convert(amount * qty, code)
        """,
    ),
    (
      "new/vat.py",
      """
        net = convert(Decimal(amount), currency)
        print(convert(Decimal(amount), 'USD'))
        gross = convert(Decimal(amount * qty), code)
        """,
    ),
  ]
  expect run_on(files) == CommandResult {
    exit_code: 0,
    stdout: """
      Change 1
        - convert($1, $2)
        + convert(Decimal($1), $2)

        3 supporting edits
          vat.py:1
            - convert(amount, currency)
            + convert(Decimal(amount), currency)
          vat.py:2
            - convert(amount, 'USD')
            + convert(Decimal(amount), 'USD')
          vat.py:3
            - convert(amount * qty, code)
            + convert(Decimal(amount * qty), code)

        0 likely omissions

      1 change learned, 0 likely omissions.

      """,
  }
}

test "one change to a key is learned whole" with scenarios {
  files = [
    (
      "old/vat.py",
      """
        rate = rates[code]
        print(rates[code])
        duty = value * rates[sale.currency]
        back = rates[unit]
        """,
    ),
    (
      "new/vat.py",
      """
        rate = rates[code.upper()]
        print(rates[code.upper()])
        duty = value * rates[sale.currency.upper()]
        back = rates[unit]
        """,
    ),
  ]
  expect run_on(files) == CommandResult {
    exit_code: 1,
    stdout: """
      Change 1
        - rates[$1]
        + rates[$1.upper()]

        3 supporting edits
          vat.py:1
            - rates[code]
            + rates[code.upper()]
          vat.py:2
            - rates[code]
            + rates[code.upper()]
          vat.py:3
            - rates[sale.currency]
            + rates[sale.currency.upper()]

        1 likely omission
          vat.py:4
            - back = rates[unit]
            + back = rates[unit.upper()]

      1 change learned, 1 likely omission.

      """,
  }
}

test "where all the arguments look alike the narrow pattern stays, whatever a different edit does"
    with scenarios {
  files = [
    (
      "old/vat.py",
      """
        net = convert(s.net, s.currency)
        print(convert(c.net, 'USD'))
        duty = convert(value, code)
        back = convert(r.net, unit)
        """,
    ),
    (
      "new/vat.py",
      """
        net = convert(Decimal(s.net), s.currency)
        print(convert(Decimal(c.net), 'USD'))
        duty = convert(Decimal(str(value)), code)
        back = convert(r.net, unit)
        """,
    ),
  ]
  expect run_on(files) == CommandResult {
    exit_code: 1,
    stdout: """
      Change 1
        - $1.net
        + Decimal($1.net)
        within
          convert(<here>, $1)

        2 supporting edits
          vat.py:1
            - s.net
            + Decimal(s.net)
          vat.py:2
            - c.net
            + Decimal(c.net)

        1 likely omission
          vat.py:4
            - back = convert(r.net, unit)
            + back = convert(Decimal(r.net), unit)

      1 change learned, 1 likely omission.
      No pattern was found for 1 difference.

      """,
  }
}
