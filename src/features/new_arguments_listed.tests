// Tests of which calls are listed for lacking a new argument.
import server/scenarios { CommandResult }
import ../main { run_on }

test "a call that lacks a new argument is listed, whatever values the edits give" with scenarios {
  untouched = """
    def refund(claim):
        return -fx.convert(claim.paid, claim.currency)
    def rebate(due, unit, day):
        return fx.convert(due, unit, on=day)
    """
  files = [
    (
      "old/vat.py",
      """
        def sale(s):
            return fx.convert(s.net, s.currency)
        def duty(value, fee, code, when):
            print(fx.convert(value, code))
        def levy(base, unit, period):
            owed = fx.convert(base, unit, exact=True)
        """,
    ),
    ("old/refunds.py", untouched),
    (
      "new/vat.py",
      """
        def sale(s):
            return fx.convert(s.net, s.currency, on=s.date)
        def duty(value, fee, code, when):
            print(fx.convert(value - fee, code, on=when))
        def levy(base, unit, period):
            owed = fx.convert(base, unit, on=period.end, exact=True)
        """,
    ),
    ("new/refunds.py", untouched),
  ]
  expect run_on(files, "--near old new") == CommandResult {
    exit_code: 1,
    stdout: """
      New argument 1
        fx.convert is now given on=

        3 supporting edits
          vat.py:2
            - fx.convert(s.net, s.currency)
            + fx.convert(s.net, s.currency, on=s.date)
          vat.py:4
            - fx.convert(value, code)
            + fx.convert(value - fee, code, on=when)
          vat.py:6
            - fx.convert(base, unit, exact=True)
            + fx.convert(base, unit, on=period.end, exact=True)

        1 likely omission
          refunds.py:2
              return -fx.convert(claim.paid, claim.currency)

      0 changes learned, 1 new argument, 1 likely omission.
      No pattern was found for 1 difference.

      """,
  }
}

test "a call that may pass the argument unseen, or was touched, is a near miss" with scenarios {
  files = [
    (
      "old/vat.py",
      """
        def sale(s):
            return convert(s.net, s.currency)
        def duty(value, code, when):
            print(convert(value, code))
        """,
    ),
    (
      "old/refunds.py",
      """
        def refund(paid, fee, code):
            return convert(paid, code)
        def rebate(due, unit, options):
            return convert(due, unit, **options)
        def credit(note):
            return convert(note.gross, 'GBP', note.issued)
        def offset(debt, unit):
            return fx.convert(debt, unit)
        def waiver(pair):
            return convert(*pair)
        """,
    ),
    (
      "new/vat.py",
      """
        def sale(s):
            return convert(s.net, s.currency, on=s.date)
        def duty(value, code, when):
            print(convert(value, code, on=when))
        """,
    ),
    (
      "new/refunds.py",
      """
        def refund(paid, fee, code):
            return convert(paid - fee, code)
        def rebate(due, unit, options):
            return convert(due, unit, **options)
        def credit(note):
            return convert(note.gross, 'GBP', note.issued)
        def offset(debt, unit):
            return fx.convert(debt, unit)
        def waiver(pair):
            return convert(*pair)
        """,
    ),
    (
      "new/levy.py",
      """
        def levy(base, unit):
            return convert(base, unit)
        """,
    ),
  ]
  expect run_on(files, "--near old new") == CommandResult {
    exit_code: 1,
    stdout: """
      New argument 1
        convert is now given on=

        2 supporting edits
          vat.py:2
            - convert(s.net, s.currency)
            + convert(s.net, s.currency, on=s.date)
          vat.py:4
            - convert(value, code)
            + convert(value, code, on=when)

        1 likely omission
          refunds.py:10
              return convert(*pair)

        5 near misses
          levy.py:2: it's new or was edited, and still has the old form
              return convert(base, unit)
          refunds.py:2: it's new or was edited, and still has the old form
              return convert(paid - fee, code)
          refunds.py:4: it's called in another way
              return convert(due, unit, **options)
          refunds.py:6: it's called in another way
              return convert(note.gross, 'GBP', note.issued)
          refunds.py:8: it's called in another way
              return fx.convert(debt, unit)

      0 changes learned, 1 new argument, 1 likely omission.
      No pattern was found for 2 differences.

      """,
  }
}

test "an unnamed new argument is known by its position" with scenarios {
  files = [
    (
      "old/ledger.py",
      """
        def sale(s, session):
            post(s.account, s.net)
        def duty(request, value):
            return post('duty', value)
        def refund(claim):
            entry = post(claim.account, -claim.paid)
        def rebate(db, due):
            post(db, 'rebate', due)
        def credit(row):
            post(*row)
        def levy(base, store):
            post('levy', base, db=store)
        """,
    ),
    (
      "new/ledger.py",
      """
        def sale(s, session):
            post(session, s.account, s.net)
        def duty(request, value):
            return post(request.db, 'duty', value)
        def refund(claim):
            entry = post(claim.account, -claim.paid)
        def rebate(db, due):
            post(db, 'rebate', due)
        def credit(row):
            post(*row)
        def levy(base, store):
            post('levy', base, db=store)
        """,
    ),
  ]
  expect run_on(files, "--near old new") == CommandResult {
    exit_code: 1,
    stdout: """
      New argument 1
        post is now given argument 1

        2 supporting edits
          ledger.py:2
            - post(s.account, s.net)
            + post(session, s.account, s.net)
          ledger.py:4
            - post('duty', value)
            + post(request.db, 'duty', value)

        1 likely omission
          ledger.py:6
              entry = post(claim.account, -claim.paid)

        2 near misses
          ledger.py:10: it's called in another way
              post(*row)
          ledger.py:12: it's called in another way
              post('levy', base, db=store)

      0 changes learned, 1 new argument, 1 likely omission.

      """,
  }
}

test "a starred argument may be empty, so it doesn't give a call an unnamed new argument"
    with scenarios {
  files = [
    (
      "old/ledger.py",
      """
        def sale(s):
            post(s.account, s.net)
        def duty(value, when):
            return post('duty', value)
        def refund(account, paid, rest):
            entry = post(account, paid, *rest)
        def rebate(account, due, day, rest):
            post(account, due, day, *rest)
        """,
    ),
    (
      "new/ledger.py",
      """
        def sale(s):
            post(s.account, s.net, s.date)
        def duty(value, when):
            return post('duty', value, when)
        def refund(account, paid, rest):
            entry = post(account, paid, *rest)
        def rebate(account, due, day, rest):
            post(account, due, day, *rest)
        """,
    ),
  ]
  expect run_on(files, "--near old new") == CommandResult {
    stdout: """
      New argument 1
        post is now given argument 3

        2 supporting edits
          ledger.py:2
            - post(s.account, s.net)
            + post(s.account, s.net, s.date)
          ledger.py:4
            - post('duty', value)
            + post('duty', value, when)

        0 likely omissions

        1 near miss
          ledger.py:6: it's called in another way
              entry = post(account, paid, *rest)

      0 changes learned, 1 new argument, 0 likely omissions.

      """,
  }
}
