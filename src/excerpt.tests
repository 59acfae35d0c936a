import ./samples { expression, file }

fn excerpt_of(code: Str, found: Str, replacement: Str) -> Excerpt {
  place = file(code).find_inside(expression(found)) else panic("it's there")
  around(place, expression(replacement))
}

test "a replacement is shown in its statement, with the parentheses that it needs" {
  expect syntax.unparse(excerpt_of("x = 2 * f(a)", "f(a)", "a + b").after) == "x = 2 * (a + b)"
}

test "a block or a long statement is left out of an excerpt" {
  expect syntax.unparse(excerpt_of("if f(a) > 1: g()", "f(a)", "b").after) == "b > 1"
  long = "x = [-f(a){", 1".repeat(100)}]"
  expect syntax.unparse(excerpt_of(long, "f(a)", "b").after) == "-b"
}

fn is_broken_by(code: Str, found: Str, replacement: Str) -> Bool {
  place = file(code).find_inside(expression(found)) else panic("it's there")
  breaks(place, expression(replacement))
}

test "a replacement that can't stand there is broken" {
  expect is_broken_by("a.rate = 1", "a.rate", "a.rate()")
  expect is_broken_by("return f(a, on=x)", "f(a, on=x)", "f(a, on=x, on=y)")
  expect is_broken_by(`f'{a}EUR'`, "'EUR'", "euro")
  expect not is_broken_by("return a.rate", "a.rate", "a.rate()")
  expect not is_broken_by("with f(a) as b: g()", "f(a)", "f(a, day)")
}

test "a replacement is broken though it's only wrong in a heading, or in a statement too long to show" {
  long = "a.rate = [1{", 1".repeat(200)}]"
  code =
    each("for a.rate in b: g()", "with b as a.rate: g()", "match b:\n case a.rate: g()", long[..])
  expect is_broken_by(code, "a.rate", "a.rate()")
  expect is_broken_by("def g(b=f(on=x)): pass", "f(on=x)", "f(on=x, on=y)")
}

test "in a table of data, only the code near the place is checked" {
  table_of_data = "t = [f(on=x){", 1".repeat(2000)}]"
  expect is_broken_by(table_of_data, "f(on=x)", "f(on=x, on=y)")
  expect not is_broken_by(table_of_data, "f(on=x)", "f(on=y)")
}
