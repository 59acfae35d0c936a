import ./samples { compared }
import ./syntax

fn edits(before: Str, after: Str) -> List<Text> {
  compared(before, after).edits.map(found => {
    text = "{syntax.unparse(found.before.code())} => {syntax.unparse(found.after.code())}"
    if found.is_tight { text } else { "({text})" }
  })
}

fn is_untouched(before: Str, after: Str, code: Str) -> Bool {
  wanted = samples.expression(code)
  compared(before, after).untouched
    .any(kept => kept.now.find_inside(wanted) is not none or kept.now.code() == wanted)
}

test "a change is an edit at each level up to its statement" {
  expect edits("def h():\n  x = f(a)", "def h():\n  x = g(a)")
    == ["f => g", "(f(a) => g(a))", "(x = f(a) => x = g(a))"]
}

test "an edit is tight where its list changes, or where two changes meet" {
  expect edits("x = f(a)", "x = f(a, b)") == ["f(a) => f(a, b)", "(x = f(a) => x = f(a, b))"]
  expect edits("x = a", "y = b") == ["x => y", "a => b", "x = a => y = b"]
  expect edits("x = a.b", "x = a.c")[0] == "a.b => a.c"
  expect edits("x = a < b", "x = a <= b")[0] == "a < b => a <= b"
}

test "wrapping and unwrapping are single edits" {
  expect edits("x = f(a)", "x = g(f(a))")[0] == "f(a) => g(f(a))"
  expect edits("x = g(f(a))", "x = f(a)")[0] == "g(f(a)) => f(a)"
}

test "a change of layout isn't an edit" {
  expect compared("f(a,b)", "# why\nf(\n  a,\n  b,\n)").differences.is_empty()
}

test "code beside or inside a change is untouched, and what's changed or new isn't" {
  expect is_untouched("f(a) + f(b)", "f(a, c) + f(b)", "f(b)")
  expect is_untouched("f(g(a))", "h(f(g(a)))", "g(a)")
  expect not is_untouched("f(g(a))", "h(f(g(a)))", "f(g(a))")
  expect not is_untouched("f(a)", "f(b)", "f(b)")
  expect not is_untouched("x = 1", "x = 1\nf(a)", "f(a)")
}
