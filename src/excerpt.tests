import ./samples { expression, file }

fn excerpt_of(code: Str, found: Str, replacement: Str) -> Excerpt {
  place = file(code).find_inside(expression(found)) else panic("it's there")
  around(place, expression(replacement))
}

test "a replacement is shown in its statement, with the parentheses that it needs" {
  expect syntax.unparse(excerpt_of("x = 2 * f(a)", "f(a)", "a + b").after) == "x = 2 * (a + b)"
}

test "a block or a long statement is left out" {
  expect syntax.unparse(excerpt_of("if f(a) > 1: g()", "f(a)", "b").after) == "b > 1"
  long = "x = [-f(a){", 1".repeat(100)}]"
  expect syntax.unparse(excerpt_of(long, "f(a)", "b").after) == "-b"
}

test "a replacement that can't stand there is broken" {
  expect excerpt_of("a.rate = 1", "a.rate", "a.rate()").is_broken()
  expect excerpt_of("return f(a, on=x)", "f(a, on=x)", "f(a, on=x, on=y)").is_broken()
  expect excerpt_of(`f'{a}EUR'`, "'EUR'", "euro").is_broken()
  expect not excerpt_of("return a.rate", "a.rate", "a.rate()").is_broken()
  expect not excerpt_of("with f(a) as b: g()", "f(a)", "f(a, day)").is_broken()
}
