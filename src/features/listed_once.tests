// Tests that a place which several changes fit is listed once if they'd do the same thing to it,
// and otherwise under each.
import ../samples {
  Rewriting, Texts, file_number, filled, listings, reviewed, suggested, unchanged,
}
import ./sites { Job, Neighbor, Use, narrow_and_wide, positions, suggested_arguments, with_strays }

test "an argument that a narrow change and a wide one both fit is listed once, under the wide one" {
  argument = each("amount", "amount * qty", "net(amount)")
  expect suggested([narrow_and_wide, unchanged("convert({argument}, c)")])
    == ["1.py:1 convert(Decimal({argument}), c)"]
}

test "a narrow change still has the rest of a call that a wide one suggests" {
  expect suggested([narrow_and_wide, unchanged("convert(paid, amount)")]).sorted()
    == ["1.py:1 Decimal(amount)", "1.py:1 convert(Decimal(paid), amount)"]
}

test "a forgotten argument is listed just once, whichever changes are learned" (
  job: Job,
  drawn: List<(Use, Bool, Bool)>,
) {
  uses = with_strays(drawn)
  listed = suggested_arguments(job.review(uses))
  for at in positions(uses, (name, fate) => name == "convert" and fate is :forgotten) {
    expect listed.count(other => other == at) == 1
  }
}

test "a forgotten call inside a forgotten argument is listed too" {
  expect suggested([
    ("f(a)\nf(b)\ng(c)\ng(d)", "f(D(a))\nf(D(b))\ng(D(c))\ng(D(d))"),
    unchanged("f(g(e))"),
  ]).sorted() == ["1.py:1 f(D(g(e)))", "1.py:1 g(D(e))"]
}

test "a forgotten swap isn't hidden by another change to the argument that it's in" {
  expect suggested([
    ("show(a)\nshow(b)", "show(-a)\nshow(-b)"),
    ("x = f(p, q)\ny = f(r, s)", "x = f(q, p)\ny = f(s, r)"),
    unchanged("show(f(c, d))"),
  ]).sorted() == ["2.py:1 f(d, c)", "2.py:1 show(-f(c, d))"]
}

// Changes to an argument, X. Most bring in no name, and one brings the same as `add_argument`.
table Touch | before: Str | after: Str {
  negate    | "show(X)"   | "show(-X)"
  spread    | "show(X)"   | "show(*X)"
  listed    | "show(X)"   | "show([X])"
  indexed   | "show(X)"   | "show(X[day])"
  wrapped   | "show(X)"   | "show(D(X))"
}

fn twice(call: Str) -> Text {
  "x = {filled(call, x: "a", y: "b")}\nreturn {filled(call, x: "c.net", y: "d")}"
}

test "a place that two different changes forgot is listed under both" (
  outer: Touch,
  inner: Rewriting,
  is_new: Bool,
) {
  forgotten = filled(outer.before, x: filled(inner.before, x: "e", y: "f"))
  was = if is_new { "" } else { forgotten[..] }
  found = reviewed([
    (twice(outer.before), twice(outer.after)),
    (twice(inner.before), twice(inner.after)),
    (was, forgotten),
  ])
  counts = if is_new { (0, 1) } else { (1, 0) }
  expect found.changes.map(change => (change.omissions.size, change.near_misses.size))
    == [counts, counts]
}

test "an argument in new code that a narrow change and a wide one both fit is listed under the wide one" {
  argument = each("amount", "amount * qty", "net(amount)")
  expect listings([narrow_and_wide, ("", "convert({argument}, c)")])
    == ["touched: convert({argument}, c)"]
}

test "an argument that a narrow change and a wide one both insert is suggested twice, or doubted once" {
  edits: Texts = (
    "tax(g(a))\ntax(h(b))\nx = f(c)\nshow(f(d))",
    "tax(g(a, day))\ntax(h(b, day))\nx = f(c, day)\nshow(f(d, day))",
  )

  expect listings([edits, unchanged("tax(f(e))")]) == ["omission: f(e)", "omission: tax(f(e))"]
  expect listings([edits, ("", "tax(f(e))")]) == ["touched: tax(f(e))"]
}

test "a suggestion that was dropped as a repeat doesn't come back as a near miss" {
  expect listings([narrow_and_wide, ("convert(amount, c)", "convert(amount, c)\nx = 1")])
    == ["omission: convert(amount, c)"]
}

test "an edited call isn't a near miss for the argument that a narrow change suggests" {
  expect listings([narrow_and_wide, ("convert(amount, c)", "convert(amount, d)")])
    == ["omission: amount"]
}

test "a narrow change still has the rest of a new call that a wide one lists" {
  expect listings([narrow_and_wide, ("", "convert(paid, amount)")]).sorted()
    == ["touched: amount", "touched: convert(paid, amount)"]
}

test "a new call inside the argument of another new call is listed too" {
  expect listings([
    ("f(a)\nf(b)\ng(c)\ng(d)", "f(D(a))\nf(D(b))\ng(D(c))\ng(D(d))"),
    ("", "f(g(e))"),
  ]).sorted() == ["touched: f(g(e))", "touched: g(e)"]
}

test "an argument in new code is listed just once, whichever changes are learned" (
  job: Job,
  drawn: List<(Use, Bool, Bool)>,
  new_use: Use,
) {
  uses = with_strays(drawn)
  var texts = List.filled_by(uses.size, at => job.texts(uses[at].0, uses[at].1, at))
  texts.push(("", job.texts("convert", Use { ..new_use, fate: :forgotten }, uses.size).1))

  neighbor = samples.expression(Neighbor.literal.text)
  listed = reviewed(texts).changes.flat_map(change => {
    change.omissions.map(it => it.place) + change.near_misses.map(it => it.place)
  })

  expect listed.count(place => file_number(place) == uses.size and place.code() != neighbor) == 1
}
