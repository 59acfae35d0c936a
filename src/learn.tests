import ./samples { compared, compared_edits, shown_lesson }

// Each edit is a line, written as "before => after". A lesson is written with its examples' count.
fn lessons(edits: [Str]) -> List<Text> {
  learn(compared_edits(edits)).lessons.map(found => shown_lesson(found))
}

test "one edit teaches nothing, and two do" {
  expect lessons(["x = f(a) => x = f(a, day)"]).is_empty()
  expect lessons(["x = f(a) => x = f(a, day)", "g(f(b)) => g(f(b, day))"])
    == ["2: f($1) => f($1, day)"]
}

test "two changes that always go together are one lesson" {
  expect lessons(["x = f(a, b) => x = g(b, a)", "y = f(c, d) => y = g(d, c)"])
    == ["2: f($1, $2) => g($2, $1)"]
}

test "two edits in one statement are two examples" {
  expect lessons(["f(a) + f(b) => f(a, day) + f(b, day)"]) == ["2: f($1) => f($1, day)"]
}

test "different changes are different lessons" {
  expect lessons([
    "f(a) => f(a, day)",
    "a == None => a is None",
    "f(b) => f(b, day)",
    "b.c == None => b.c is None",
    "f(c) => f(c, day)",
  ]) == ["3: f($1) => f($1, day)", "2: $1 == None => $1 is None"]
}

test "an odd edit doesn't make a good pattern vague" {
  expect lessons([
    "x = fx.rate(c) => x = fx.rate(c, day)",
    "x = fx.convert(a) => x = fx.convert(a, day)",
    "x = fx.convert(b) => x = fx.convert(b, day)",
  ]) == ["2: fx.convert($1) => fx.convert($1, day)"]
}

test "a blank can be filled from further out in the statement" {
  expect lessons(["a.tax = f(x) => a.tax = f(x, a.day)", "b.tax = f(y) => b.tax = f(y, b.day)"])
    == ["2: $1.tax = f($2) => $1.tax = f($2, $1.day)"]
}

test "edits that each bring in their own code teach nothing" {
  expect lessons(["f(a) => f(a, x)", "f(b) => f(b, y)"]).is_empty()
  expect lessons(["f(a) => round(f(a), x)", "f(b) => round(f(b), y)"]).is_empty()
  expect learn(compared("f(a)\nf(b)", "f(a, x)\nf(b, y)")).unexplained.size == 2
}

test "a pattern has to name something" {
  expect lessons(["f(a) => f(a, day)", "g(b) => g(b, day)"]).is_empty()
  expect lessons(["a = 0 => a = 1", "b = 0 => b = 1"]).is_empty()
  expect lessons(["f(a, tries=3) => f(a, tries=5)", "g(tries=3) => g(tries=5)"])
    == ["2: tries=3 => tries=5"]
  expect lessons(["a * 0.19 => a * 0.21", "b = 0.19 => b = 0.21"]) == ["2: 0.19 => 0.21"]
}

// Each line is edited by wrapping what it has in angle brackets.
fn wrapped(lines: [Str]) -> List<Text> {
  edits = lines.map(line => {
    after = line.replace("<", "D(").replace(">", ")")
    "{line.replace("<", "").replace(">", "")} => {after}"
  })

  lessons(edits.map(text => text[..]))
}

test "a narrower change is kept only if it explains an edit that the wider one doesn't" {
  expect wrapped(["f(<a>)", "f(<a>)", "f(<b>)"]) == ["3: f($1) => f(D($1))"]
  expect wrapped(["f(<a>)", "f(<a>)", "f(<b>)", "g(<a>)"])
    == ["3: a => D(a)", "3: f($1) => f(D($1))"]
}

test "arguments that are all alike keep their narrow pattern, in each host" {
  expect wrapped(["f(<a>)", "f(<a>)", "g(<a>)", "g(<a>)"]) == ["4: a => D(a)"]
  expect wrapped(["x = f(<a>)", "x = f(<a>)", "x = g(<b>)"]) == ["2: a => D(a)"]
  expect wrapped(["x = t[<a>]", "x = t[<a>]", "x = u[<b>]"]) == ["2: a => D(a)"]
}

test "a host's edits are one change, whichever calls or assignments they're spread over" {
  expect wrapped(["f(t[<a>])", "f(t[<a>])", "g(t[<b>])", "g(t[<b>])"]) == ["4: t[$1] => t[D($1)]"]
  expect wrapped(["x = <a>", "x = <a>", "x = <b>"]) == ["3: x = $1 => x = D($1)"]
  expect wrapped(["f(<a> * q)", "f(<a> * q)", "f(<b> * r)", "f(<b> * r)"])
    == ["4: f($1 * $2) => f(D($1) * $2)"]
  expect wrapped(["x = <f(a)>", "x = <g(b)>", "y = <f(c)>", "y = <g(d)>"])
    == ["2: f($1) => D(f($1))", "2: g($1) => D(g($1))"]
}

test "an edit that does something else draws none away from its host's change" {
  odd = each("g(<e>, 'USD')", "m.f(<e>, 'USD')", "f(e, <g>)")
  at = each(0..4)
  var lines: List<Str> = ["f(<a>)", "f(<b>, 'USD')", "f(<c>, d)"]
  lines.insert(at, odd)
  expect wrapped(lines) == ["3: f($1, $2...) => f(D($1), $2...)"]
}

test "edits that change one argument or two can be one change" {
  expect lessons(["f(a, x) => f(D(a), z)", "f(b, y) => f(D(b), z)", "f(c, z) => f(D(c), z)"])
    == ["3: f($1, $2) => f(D($1), z)"]
}

test "calls of different functions aren't one change for being passed to the same one" {
  expect lessons([
    "show(f(a)) => show(f(a, day))",
    "show(f(b)) => show(f(b, day))",
    "show(g(c)) => show(g(c, day))",
  ]) == ["2: f($1) => f($1, day)"]
}
