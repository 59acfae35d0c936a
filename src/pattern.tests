import ./samples { expression, template_of }

fn pattern(before: Str, after: Str) -> Pattern? {
  Pattern.of(template_of(before), template_of(after))
}

fn applied(before: Str, after: Str, code: Str) -> Text? {
  change = pattern(before, after) else panic("the test's pattern is valid")
  syntax.unparse((try change.apply(expression(code))).replacement)
}

test "a blank carries its code into the replacement" {
  expect applied("f(_1, _2)", "_2.g(_1)", "f(a[0], b + c)") == "(b + c).g(a[0])"
}

test "a pattern applies only where its fixed parts are there" {
  expect applied("f(_1, 2)", "_1", each("g(a, 2)", "f(a, 3)", "f(a)", "f(a, 2, b)", "f")) is none
}

test "a blank that's repeated stands for the same code" {
  expect applied("_1 + _1", "2 * _1", "f(a) + f(a)") == "2 * f(a)"
  expect applied("_1 + _1", "2 * _1", "f(a) + f(b)") is none
}

test "a replacement can't use a blank that the match doesn't fill" {
  expect pattern("f(_1)", "f(_1, _2)") is none
  expect pattern("f(_1, _2)", "f(_1)") is not none
}

test "a pattern reproduces only the whole of an edit" {
  change = pattern("f(_1)", "g(_1)") else panic("it's valid")
  expect change.reproduces(expression("f(a)"), expression("g(a)"))
  expect not change.reproduces(expression("f(a)"), expression("g(b)"))
  expect not change.reproduces(expression("f(a)") + expression("b"), expression("g(a)"))
}
