// Tests of how the surroundings that edits share limit a change. Finding them is tested in
// context.tests.
import server/scenarios { CommandResult }
import ../main { run_on }
import ../samples { suggested, unchanged }

test "only a place in the examples' surroundings is suggested" {
  expect suggested([
    ("x = tax(f(a))\nprint(tax(f(b)))", "x = tax(f(a, day))\nprint(tax(f(b, day)))"),
    unchanged("fee(f(c))\ny = 2 * tax(f(d))"),
  ]) == ["1.py:2 f(d, day)"]
}

test "surroundings that have no <here> are headed with somewhere within" with scenarios {
  text = """
    def sale(s, fee):
        if s.foreign:
            total = convert(s.net, s.currency@)
        else:
            print(convert(fee, 'USD'@))
    def refund(paid, code):
        return convert(paid, code)
    """
  (before, after) = (text.replace("@", ""), text.replace("@", ", on=day"))
  expect run_on([("old/vat.py", before), ("new/vat.py", after)]) == CommandResult {
    stdout: """
      Change 1
        - convert($1, $2)
        + convert($1, $2, on=day)
        somewhere within
          if s.foreign:
              $1...
          else:
              $2...

        2 supporting edits
          vat.py:3
            - convert(s.net, s.currency)
            + convert(s.net, s.currency, on=day)
          vat.py:5
            - convert(fee, 'USD')
            + convert(fee, 'USD', on=day)

        0 likely omissions

      1 change learned, 0 likely omissions.
      Add --near to see 1 near miss.

      """,
  }
}
