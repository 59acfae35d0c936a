import ./python
import ./samples { expression, filled, halves, shown_pattern, statements }

// Each edit is written as "before => after", and so is the result.
fn learned(
  edits: [Str],
  read: fn(Str) -> List<Token> fails python.NotPython = expression,
) -> Text? {
  befores = edits.map(text => read(halves(text).0))
  afters = edits.map(text => read(halves(text).1))
  shown_pattern(try pattern_for(befores.map(code => code[..]), afters.map(code => code[..])))
}

test "what differs is a blank, and what's shared stays" {
  expect learned(["f(a, 'EUR') => f(a, to='EUR')", "f(b + 1, 'EUR') => f(b + 1, to='EUR')"])
    == "f($1, 'EUR') => f($1, to='EUR')"
}

test "a blank may be moved, repeated or dropped" {
  expect learned(["f(a, b) => f(b, a)", "f(c, d) => f(d, c)"]) == "f($1, $2) => f($2, $1)"
  expect learned(["f(a, b) => f(a, a)", "f(c, d) => f(c, c)"]) == "f($1, $2) => f($1, $1)"
}

test "there's no pattern if each edit brings in code of its own" {
  expect learned(["f(a) => f(a, x)", "f(b) => f(b, y)"]) is none
  expect learned(["f(a, b) => g(a)", "f(c, d) => g(d)"]) is none
}

test "a shape alone is kept only if the replacement needs its parts" {
  expect learned(["f(a.b) => g(a.b)", "f(c.d) => g(c.d)"]) == "f($1) => g($1)"
  expect learned(["f(self.b) => g(self.b)", "f(self.d) => g(self.d)"]) == "f($1) => g($1)"
  expect learned(["f(a.b) => f(a.b, a.day)", "f(c.d) => f(c.d, c.day)"])
    == "f($1.$2) => f($1.$2, $1.day)"
}

test "lists of different lengths give a run" {
  expect learned(["f(a) => f(a, on=d)", "f(b, x=1) => f(b, x=1, on=d)"])
    == "f($1, $2...) => f($1, $2..., on=d)"
  expect learned(["f(a) => f(db, a)", "f(b, c) => f(db, b, c)"])
    == "f($1, $2...) => f(db, $1, $2...)"
  expect learned(["f(a) => f(a, db)", "f(b, c) => f(b, c, db)"])
    == "f($1..., $2) => f($1..., $2, db)"
}

test "a block that differs is a run" {
  edits = ["with lock: a() => if ok: a()", "with lock: b(c) => if ok: b(c)"]
  expect learned(edits, statements) == "with lock:\n    $1... => if ok:\n    $1..."
}

table Argument | text: Str {
  name         | "a"
  other_name   | "b"
  number       | "1"
  field        | "a.b"
  other_field  | "b.a"
  call         | "f(a)"
  longer_call  | "f(a, b)"
  sum          | "a + b"
}

table Rewriting | before: Str | after: Str {
  swap          | "f(X, Y)"   | "f(Y, X)"
  wrap          | "f(X, Y)"   | "round(f(X, Y), 1)"
  drop          | "f(X, Y)"   | "f(Y)"
  repeat        | "f(X, Y)"   | "f(X, Y, a=X)"
  method        | "f(X, Y)"   | "(X).f(Y)"
}

test "edits that follow one rule always have a pattern" (
  rule: Rewriting,
  first: (Argument, Argument),
  others: List<(Argument, Argument)>,
) {
  var edits = List<Text>()
  for (x, y) in [first] + others {
    edits.push(filled("{rule.before} => {rule.after}", x: x.text, y: y.text))
  }

  expect learned(edits.map(text => text[..])) is not none
}

test "a run isn't dropped unless every example drops something there, or all of it goes" {
  expect learned(["f(a, 'r') => f(a, text=1)", "f(b) => f(b, text=1)"]) is none
  expect learned(["f(a, 'r') => ", "f(b) => "], statements) == "f($1, $2...) => "
}

test "an argument that's dropped whole is one blank, though its own arguments differ in number" {
  expect learned(["f(g(a), c) => f(c)", "f(g(a, b), c) => f(c)"]) == "f($1, c) => f(c)"
}
