// Tests of how the surroundings that edits share limit a change. Finding them is tested in
// context.tests.
import server/scenarios { CommandResult }
import ../main { run_on }
import ../samples { suggested, unchanged }

test "only a place in the examples' surroundings is suggested" {
  expect suggested([
    ("x = tax(f(a))\nprint(tax(f(b)))", "x = tax(f(a, day))\nprint(tax(f(b, day)))"),
    unchanged("fee(f(c))\ny = 2 * tax(f(d))"),
  ]) == ["1.py:2 f(d, day)"]
}

test "surroundings that have no <here> are headed with somewhere within" with scenarios {
  text = """
    def sale(s, fee):
        if s.foreign:
            total = convert(s.net, s.currency@)
        else:
            print(convert(fee, 'USD'@))
    def refund(paid, code):
        return convert(paid, code)
    """
  (before, after) = (text.replace("@", ""), text.replace("@", ", on=day"))
  expect run_on([("old/vat.py", before), ("new/vat.py", after)]) == CommandResult {
    stdout: """
      Change 1
        - convert($1, $2)
        + convert($1, $2, on=day)
        somewhere within
          if s.foreign:
              $1...
          else:
              $2...

        2 supporting edits
          vat.py:3
            - convert(s.net, s.currency)
            + convert(s.net, s.currency, on=day)
          vat.py:5
            - convert(fee, 'USD')
            + convert(fee, 'USD', on=day)

        0 likely omissions

      1 change learned, 0 likely omissions.
      Add --near to see 1 near miss.

      """,
  }
}

test "in the shared surroundings, a run takes any named arguments but one that would be repeated"
    with scenarios {
  files = [
    (
      "old/a.py",
      """
        due = tax(convert(net))
        print(tax(convert(s.vat, exact=True)))
        """,
    ),
    (
      "new/a.py",
      """
        due = tax(convert(net, on=day))
        print(tax(convert(s.vat, exact=True, on=day)))
        """,
    ),
    (
      "old/b.py",
      """
        a = fee(convert(paid))
        b = tax(convert(paid, on=then))
        c = tax(convert(paid, to=code, exact=False))
        """,
    ),
    (
      "new/b.py",
      """
        a = fee(convert(paid))
        b = tax(convert(paid, on=then))
        c = tax(convert(paid, to=code, exact=False))
        """,
    ),
  ]
  expect run_on(files, "--near old new") == CommandResult {
    exit_code: 1,
    stdout: """
      Change 1
        - convert($1, $2...)
        + convert($1, $2..., on=day)
        within
          tax(<here>)

        2 supporting edits
          a.py:1
            - convert(net)
            + convert(net, on=day)
          a.py:2
            - convert(s.vat, exact=True)
            + convert(s.vat, exact=True, on=day)

        1 likely omission
          b.py:3
            - c = tax(convert(paid, to=code, exact=False))
            + c = tax(convert(paid, to=code, exact=False, on=day))

        2 near misses
          b.py:1: its surroundings differ
              a = fee(convert(paid))
          b.py:2: the replacement wouldn't be valid here
              b = tax(convert(paid, on=then))

      1 change learned, 1 likely omission.

      """,
  }
}
