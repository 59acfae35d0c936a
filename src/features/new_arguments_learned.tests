// Tests of which edits make a new argument, and which stay a change.
import server/scenarios { CommandResult }
import ../main { run_on }

test "repeated values don't each become a change, and new arguments come after the changes"
    with scenarios {
  files = [
    (
      "old/vat.py",
      """
        def sale(s, day):
            return convert(s.net, s.currency)
        def duty(value, code, day):
            print(convert(value, code))
        def levy(base, when):
            owed = convert(base, 'USD')
        def credit(note, unit, when):
            yield convert(note.gross, unit)
        def refund(paid, code):
            return convert(paid, code)
        """,
    ),
    (
      "old/rates.py",
      """
        rate = rates[code]
        print(rates[sale.currency])
        back = rates[unit]
        """,
    ),
    (
      "new/vat.py",
      """
        def sale(s, day):
            return convert(s.net, s.currency, on=day)
        def duty(value, code, day):
            print(convert(value, code, on=day))
        def levy(base, when):
            owed = convert(base, 'USD', on=when)
        def credit(note, unit, when):
            yield convert(note.gross, unit, on=when)
        def refund(paid, code):
            return convert(paid, code)
        """,
    ),
    (
      "new/rates.py",
      """
        rate = rates[code.upper()]
        print(rates[sale.currency.upper()])
        back = rates[unit]
        """,
    ),
  ]
  expect run_on(files) == CommandResult {
    exit_code: 1,
    stdout: """
      Change 1
        - rates[$1]
        + rates[$1.upper()]

        2 supporting edits
          rates.py:1
            - rates[code]
            + rates[code.upper()]
          rates.py:2
            - rates[sale.currency]
            + rates[sale.currency.upper()]

        1 likely omission
          rates.py:3
            - back = rates[unit]
            + back = rates[unit.upper()]

      New argument 1
        convert is now given on=

        4 supporting edits
          vat.py:2
            - convert(s.net, s.currency)
            + convert(s.net, s.currency, on=day)
          vat.py:4
            - convert(value, code)
            + convert(value, code, on=day)
          vat.py:6
            - convert(base, 'USD')
            + convert(base, 'USD', on=when)
          vat.py:8
            - convert(note.gross, unit)
            + convert(note.gross, unit, on=when)

        1 likely omission
          vat.py:10
              return convert(paid, code)

      1 change learned, 1 new argument, 2 likely omissions.

      """,
  }
}

test "each name that's added is a new argument of its own" with scenarios {
  files = [
    (
      "old/vat.py",
      """
        def sale(s):
            return convert(s.net, s.currency)
        def duty(value, code, when):
            print(convert(value, code))
        def credit(note):
            local = convert(note.gross, 'GBP')
        def refund(paid, code):
            return convert(paid, code)
        """,
    ),
    (
      "new/vat.py",
      """
        def sale(s):
            return convert(s.net, s.currency, rounding=UP, on=s.date)
        def duty(value, code, when):
            print(convert(value, code, on=when, rounding=UP))
        def credit(note):
            local = convert(note.gross, 'GBP', on=note.issued)
        def refund(paid, code):
            return convert(paid, code)
        """,
    ),
  ]
  expect run_on(files, "--near old new") == CommandResult {
    exit_code: 1,
    stdout: """
      New argument 1
        convert is now given rounding=

        2 supporting edits
          vat.py:2
            - convert(s.net, s.currency)
            + convert(s.net, s.currency, rounding=UP, on=s.date)
          vat.py:4
            - convert(value, code)
            + convert(value, code, on=when, rounding=UP)

        1 likely omission
          vat.py:8
              return convert(paid, code)

        1 near miss
          vat.py:6: it's new or was edited, and still has the old form
              local = convert(note.gross, 'GBP', on=note.issued)

      New argument 2
        convert is now given on=

        3 supporting edits
          vat.py:2
            - convert(s.net, s.currency)
            + convert(s.net, s.currency, rounding=UP, on=s.date)
          vat.py:4
            - convert(value, code)
            + convert(value, code, on=when, rounding=UP)
          vat.py:6
            - convert(note.gross, 'GBP')
            + convert(note.gross, 'GBP', on=note.issued)

        1 likely omission
          vat.py:8
              return convert(paid, code)

      0 changes learned, 2 new arguments, 2 likely omissions.

      """,
  }
}

test "a new argument has shared surroundings, and its function may be spelled in several ways"
    with scenarios {
  files = [
    (
      "old/vat.py",
      """
        def sale(s):
            return tax(fx.convert(s.net, s.currency))
        def duty(self, value, code, when):
            print(tax(self.fx.convert(value, code)))
        def levy(base, unit):
            owed = tax(convert(base, unit))
        def label(price, code):
            return fx.convert(price, code)
        """,
    ),
    (
      "new/vat.py",
      """
        def sale(s):
            return tax(fx.convert(s.net, s.currency, on=s.date))
        def duty(self, value, code, when):
            print(tax(self.fx.convert(value, code, on=when)))
        def levy(base, unit):
            owed = tax(convert(base, unit))
        def label(price, code):
            return fx.convert(price, code)
        """,
    ),
  ]
  expect run_on(files) == CommandResult {
    exit_code: 1,
    stdout: """
      New argument 1
        convert is now given on=
        within
          tax(<here>)

        2 supporting edits
          vat.py:2
            - fx.convert(s.net, s.currency)
            + fx.convert(s.net, s.currency, on=s.date)
          vat.py:4
            - self.fx.convert(value, code)
            + self.fx.convert(value, code, on=when)

        1 likely omission
          vat.py:6
              owed = tax(convert(base, unit))

      0 changes learned, 1 new argument, 1 likely omission.
      Add --near to see 1 near miss.

      """,
  }
}

test "an argument that one change adds, or whose values are all alike, stays a change"
    with scenarios {
  files = [
    (
      "old/vat.py",
      """
        def sale(s, day):
            return convert(s.net, s.currency)
        def duty(value, code, day):
            print(convert(value, code))
        def levy(base, fee, unit, day):
            owed = convert(base, unit)
        def refund(paid, code):
            return convert(paid, code)
        """,
    ),
    (
      "old/ledger.py",
      """
        def book(entry):
            post(entry.total)
        def settle(bill):
            return post(bill.total)
        def reverse(claim):
            done = post(claim.total)
        """,
    ),
    (
      "new/vat.py",
      """
        def sale(s, day):
            return convert(s.net, s.currency, on=day)
        def duty(value, code, day):
            print(convert(value, code, on=day))
        def levy(base, fee, unit, day):
            owed = convert(base - fee, unit, on=day)
        def refund(paid, code):
            return convert(paid, code)
        """,
    ),
    (
      "new/ledger.py",
      """
        def book(entry):
            post(entry.total, on=entry.date)
        def settle(bill):
            return post(bill.total, on=bill.date)
        def reverse(claim):
            done = post(claim.total)
        """,
    ),
  ]
  expect run_on(files) == CommandResult {
    exit_code: 1,
    stdout: """
      Change 1
        - post($1.total)
        + post($1.total, on=$1.date)

        2 supporting edits
          ledger.py:2
            - post(entry.total)
            + post(entry.total, on=entry.date)
          ledger.py:4
            - post(bill.total)
            + post(bill.total, on=bill.date)

        1 likely omission
          ledger.py:6
            - done = post(claim.total)
            + done = post(claim.total, on=claim.date)

      Change 2
        - convert($1, $2)
        + convert($1, $2, on=day)

        2 supporting edits
          vat.py:2
            - convert(s.net, s.currency)
            + convert(s.net, s.currency, on=day)
          vat.py:4
            - convert(value, code)
            + convert(value, code, on=day)

        1 likely omission
          vat.py:8
            - return convert(paid, code)
            + return convert(paid, code, on=day)

      2 changes learned, 2 likely omissions.
      No pattern was found for 2 differences.

      """,
  }
}

test "naming an argument adds nothing, and nor does one edit" with scenarios {
  files = [
    (
      "old/vat.py",
      """
        def sale(s):
            return convert(s.net, s.currency)
        def duty(value, code, when):
            print(convert(value, code))
        def refund(paid, code, day):
            return convert(paid, code, on=day)
        def book(entry, day):
            post(entry)
        def reverse(claim):
            post(claim)
        """,
    ),
    (
      "new/vat.py",
      """
        def sale(s):
            return convert(s.net, source=s.currency, on=s.date)
        def duty(value, code, when):
            print(convert(value, source=code, on=when))
        def refund(paid, code, day):
            return convert(paid, code, on=day)
        def book(entry, day):
            post(entry, on=day)
        def reverse(claim):
            post(claim)
        """,
    ),
  ]
  expect run_on(files, "--near old new") == CommandResult {
    stdout: """
      New argument 1
        convert is now given on=

        2 supporting edits
          vat.py:2
            - convert(s.net, s.currency)
            + convert(s.net, source=s.currency, on=s.date)
          vat.py:4
            - convert(value, code)
            + convert(value, source=code, on=when)

        0 likely omissions

      0 changes learned, 1 new argument, 0 likely omissions.
      No pattern was found for 5 differences.

      """,
  }
}
