import ./samples { expression, template_of }

// Makes blank 1 a run.
fn with_run(text: Str, leaving: Size) -> List<Piece> {
  template_of(text)
    .map(piece => if piece is :blank(1, _) { :blank(1, :run(leaving)) } else { piece })
}

fn run_in(template: [Piece], code: Str) -> Text? {
  syntax.unparse((try fit(template, expression(code))).values[1])
}

test "a run takes what the rest of its list doesn't need" {
  template = with_run("f(a, _1, z)", 1)
  expect run_in(template, "f(a, b, g(c), z)") == "b\ng(c)"
  expect run_in(template, "f(a, z)") == ""
  expect run_in(template, each("f(a)", "f(a, z, b)")) is none
}

test "blanks are printed wherever they stand" {
  text = each("f(_1, k=_2)", "lambda: _1[_2:]", `f'{_1:{_2}}'`, `{_1: _2}`)
  expect samples.shown(template_of(text)) == text.replace("_", "$")
  expect samples.shown(with_run("f(a, _1)", 0)) == "f(a, $1...)"
}
