import ./samples { compared, template_of }
import ./syntax

fn suggested(from: Str, to: Str, before: Str, after: Str) -> List<Text> {
  pattern = Pattern.of(template_of(from), template_of(to)) else panic("it's valid")
  comparison = compared(before, after)
  omissions(pattern, comparison.untouched, comparison.additions()).map(omission => {
    "{omission.place.line()}: {syntax.unparse(omission.replacement)}"
  })
}

test "an untouched match is found, even beside or inside an edit" {
  expect suggested("f(_1)", "f(_1, day)", "f(a) + f(b)\nf(f(c))", "f(a, day) + f(b)\nf(f(c), day)")
    == ["1: f(b, day)", "2: f(c, day)"]
}

test "a swap isn't suggested where it was made, or where it would change nothing" {
  expect suggested(
    "f(_1, _2)",
    "f(_2, _1)",
    "f(a, b)\nf(c, d)\nf(e, e)",
    "f(b, a)\nf(c, d)\nf(e, e)",
  ) == ["2: f(d, c)"]
}

test "a place that was changed in another way, or is new, isn't suggested" {
  after = each("x = f(b)", "x = round(f(a), 4)", "x = 1 + f(a)", "x = f(a, 1)\ny = f(c)")
  expect suggested("f(_1)", "round(f(_1), 2)", "x = f(a)", after).is_empty()
}

test "a place that was in the new form all along isn't suggested" {
  code = "round(f(a))\nround(f(f(b)))"
  expect suggested("f(_1)", "round(f(_1))", code, code) == ["2: round(f(b))"]
}

test "a pattern that removes code is suggested though its replacement matches too" {
  expect suggested("f(float(_1))", "f(_1)", "f(float(a))", "f(float(a))") == ["1: f(a)"]
}
