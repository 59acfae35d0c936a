import ./samples { compared }
import ./syntax

fn added(before: Str, after: Str) -> List<Text> {
  var comparison = compared(before, after)
  comparison.follow_moves()
  gains_in(comparison.edited_calls).map(gain => match gain.added.parameter {
    :named(_) => syntax.unparse(gain.added.place.code())
    :unnamed(position) => "{position}: {syntax.unparse(gain.added.place.code())}"
  })
}

test "each name that a call gains counts, wherever it is and whatever else was edited" {
  expect added("f(a, exact=1)", "f(a - fee, on=day, exact=2, by=me)") == ["on=day", "by=me"]
  expect added("f(a, legacy=True)", "f(on=day)") == ["on=day"]
  expect added("f(a)", "f(a, b, on=day)") == ["on=day"]
  expect added("f(a)", "f(a, **options)").is_empty()
}

test "naming or renaming an argument adds nothing" {
  expect added(each("f(a, b)", "f(a, to=b)"), "f(a, source=b)").is_empty()
  expect added("f(a, a)", "f(a, source=a)").is_empty()
  expect added("f(a, b)", "f(db, a, source=b)").is_empty()
  expect added("f(s, s.net)", "f(s.net, sale=s)").is_empty()
  expect added("f(a, b)", "f(a, source=b, on=b)") == ["on=b"]
}

test "a value that's also still passed as it was is a new argument" {
  expect added("f(a, b)", each("f(a, b, on=a)", "f(b, a, on=a)", "f(a - 1, b, on=a)")) == ["on=a"]
  expect added("f(at=a)", each("f(at=a, on=a)", "f(on=a, at=b)")) == ["on=a"]
}

test "an unnamed argument is known by its position, and the last if several fit" {
  expect added("f()", "f(x)") == ["1: x"]
  expect added("f(a, b, to=c)", "f(a, x, b, to=c)") == ["2: x"]
  expect added("f(a, a, b)", "f(a, a, a, b)") == ["3: a"]
}

test "an unnamed argument counts only if it's the only one added, and the rest stay as they were" {
  after = each("f(a, b, x, y, to=c)", "f(b, a, x, to=c)", "f(x, a, d, to=c)", "f(a, b, x, to=d)")
  expect added("f(a, b, to=c)", after).is_empty()
  expect added("f(a, to=c)", "f(a, c)").is_empty()
}

test "a call gains nothing unless its function keeps its last name" {
  expect added("f(a)", "self.fx.f(a, on=day)") == ["on=day"]
  expect added("f(a)", "g(a, on=day)").is_empty()
  expect added("fs[0](a)", "fs[0](a, on=day)").is_empty()
}

test "wrapping or unwrapping a call in another of that function adds nothing" {
  expect added("f(a)", "f(f(a), on=day)").is_empty()
  expect added("f(f(a, on=day))", "f(a, on=day)").is_empty()
}

test "a call that was wrapped or unwrapped too counts, under the same rules" {
  expect added("f(a)", each("g(f(b, on=day))", "await f(a, on=day)")) == ["on=day"]
  expect added(each("g(f(b))", "-f(a)"), "f(a, on=day)") == ["on=day"]
  expect added("f(a)", "g(f(a, day), 2)") == ["2: day"]
  expect added("f(a, b)", each("g(f(a, to=b))", "g(f(c, b, day))", "g(f(a, c), on=day)")).is_empty()
  expect added("f(g(a))", "g(f(a, on=day))") == ["on=day"]
  expect added("x = f(a)", "return g(f(a, on=day))") == ["on=day"]
  expect added("show(f(a))", "show(await f(a, on=day), 2)") == ["on=day"]
}

test "a wrapped call gains nothing if it was respelled, or had a call of its function inside" {
  expect added("f(a)", each("g(h(a, on=day))", "g(m.f(a, on=day))")).is_empty()
  expect added("f(f(a))", "await f(f(a), on=day)").is_empty()
}

test "a wrapped call gains nothing if the larger expression holds several calls of the function" {
  expect added("f(a)", each("f(a, on=x) + f(b, on=y)", "g(f(f(b), on=x))")).is_empty()
  expect added("f(a) + f(b)", "f(a, on=x)").is_empty()
}

test "calls inside one another each count, however deep the other edits are" {
  expect added("f(f(a))", "f(f(a, on=x), on=y)") == ["on=x", "on=y"]
  terms = " + b".repeat(20)
  expect added("f(a{terms})", "f(c{terms}, on=x)") == ["on=x"]
}

test "a call that moved counts once, though another took its place" {
  expect added(
    "def g():\n  x = f(a, b)\ndef h():\n  go()",
    "def g():\n  y = f(c, on=when)\ndef h():\n  go()\n  x = f(a, b, on=day)",
  ) == ["on=day"]
}
