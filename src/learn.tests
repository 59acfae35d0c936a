import ./samples { compared }

// Each edit is a line, written as "before => after". A lesson is written with its examples' count.
fn lessons(edits: [Str]) -> List<Text> {
  halves = edits.map(text => text.split_text(" => ").list())
  learn(
    compared(
      halves.map(pair => pair[0]).join("\nkeep\n"),
      halves.map(pair => pair[1]).join("\nkeep\n"),
    )
  ).lessons
    .map(found => {
      before = samples.shown(found.pattern.before)
      "{found.examples.size}: {before} => {samples.shown(found.pattern.after)}"
    })
}

test "one edit teaches nothing, and two do" {
  expect lessons(["x = f(a) => x = f(a, day)"]).is_empty()
  expect lessons(["x = f(a) => x = f(a, day)", "g(f(b)) => g(f(b, day))"])
    == ["2: f($1) => f($1, day)"]
}

test "two changes that always go together are one lesson" {
  expect lessons(["x = f(a, b) => x = g(b, a)", "y = f(c, d) => y = g(d, c)"])
    == ["2: f($1, $2) => g($2, $1)"]
}

test "two edits in one statement are two examples" {
  expect lessons(["f(a) + f(b) => f(a, day) + f(b, day)"]) == ["2: f($1) => f($1, day)"]
}

test "different changes are different lessons" {
  expect lessons([
    "f(a) => f(a, day)",
    "a == None => a is None",
    "f(b) => f(b, day)",
    "b.c == None => b.c is None",
    "f(c) => f(c, day)",
  ]) == ["3: f($1) => f($1, day)", "2: $1 == None => $1 is None"]
}

test "an odd edit doesn't make a good pattern vague" {
  expect lessons([
    "x = fx.rate(c) => x = fx.rate(c, day)",
    "x = fx.convert(a) => x = fx.convert(a, day)",
    "x = fx.convert(b) => x = fx.convert(b, day)",
  ]) == ["2: fx.convert($1) => fx.convert($1, day)"]
}

test "a blank can be filled from further out in the statement" {
  expect lessons(["a.tax = f(x) => a.tax = f(x, a.day)", "b.tax = f(y) => b.tax = f(y, b.day)"])
    == ["2: $1.tax = f($2) => $1.tax = f($2, $1.day)"]
}

test "edits that each bring in their own code teach nothing" {
  expect lessons(["f(a) => f(a, x)", "f(b) => f(b, y)"]).is_empty()
  expect lessons(["f(a) => round(f(a), x)", "f(b) => round(f(b), y)"]).is_empty()
  expect learn(compared("f(a)\nf(b)", "f(a, x)\nf(b, y)")).unexplained == 2
}

test "a pattern has to name something" {
  expect lessons(["f(a) => f(a, day)", "g(b) => g(b, day)"]).is_empty()
  expect lessons(["a = 0 => a = 1", "b = 0 => b = 1"]).is_empty()
  expect lessons(["f(a, tries=3) => f(a, tries=5)", "g(tries=3) => g(tries=5)"])
    == ["2: tries=3 => tries=5"]
  expect lessons(["a * 0.19 => a * 0.21", "b = 0.19 => b = 0.21"]) == ["2: 0.19 => 0.21"]
}
