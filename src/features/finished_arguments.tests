// Tests that a narrow change, such as `amount` to `Decimal(amount)`, isn't suggested inside an
// argument that has been dealt with.
import ../samples { Texts, listings, suggested }
import ./sites { Job, Use, narrow_and_wide, suggested_arguments, with_strays }

test "a narrow change isn't suggested inside an argument that was just given the same wrapper" {
  all_alike: Texts = (
    "convert(amount, a)\nconvert(amount, b)",
    "convert(Decimal(amount), a)\nconvert(Decimal(amount), b)",
  )
  finished = each("Decimal(amount * qty)", "Decimal(str(amount * qty))")
  expect suggested([
    each(narrow_and_wide, all_alike),
    ("convert(amount * qty, c)", "convert({finished}, c)"),
  ]).is_empty()
}

test "a narrow change isn't suggested inside an argument of its host that was wrapped in another way" {
  expect suggested([
    ("f(amount, a)\nf(amount, b)", "f(Decimal(str(amount)), a)\nf(Decimal(str(amount)), b)"),
    ("f(amount * qty, c)", "f({each("Decimal", "float")}(amount * qty), c)"),
  ]).is_empty()
}

test "a narrow change is suggested beside a finished argument, or inside some other wrapper" {
  expect suggested([
    narrow_and_wide,
    ("convert(paid, fee(amount))", "convert(Decimal(paid), fee(amount))"),
    ("x = amount * qty", "x = abs(amount * qty)"),
  ]) == ["1.py:1 Decimal(amount)", "2.py:1 Decimal(amount)"]
}

test "an edited argument is never suggested, whichever changes are learned" (
  job: Job,
  drawn: List<(Use, Bool, Bool)>,
) {
  uses = with_strays(drawn)
  expect suggested_arguments(job.review(uses)).all(at => uses[at].1.fate is :forgotten)
}

test "an argument that was wrapped in another way isn't suggested, beside edits that are all alike" (
  job: Job,
  alike: Use,
  others: List<Use>,
) {
  uses = [Use { ..alike, fate: :edited }, Use { ..alike, fate: :edited }]
    + others.map(use => Use { ..use, fate: :edited_otherwise })
  expect suggested_arguments(job.review(uses.map(use => ("convert", use)))).is_empty()
}

test "a narrow change lists nothing inside an argument that the wide one's edit finished" {
  finished: Texts = ("convert(amount * qty, c)", "convert(Decimal(amount * qty), c)")
  expect listings([narrow_and_wide, finished]).is_empty()
}

test "a narrow change has a near miss inside an argument that was wrapped in another way" {
  expect listings([
    ("f(amount, a)\nf(amount, b)", "f(Decimal(amount), a)\nf(Decimal(amount), b)"),
    ("f(amount * qty, c)", "f(float(amount * qty), c)"),
  ]) == ["touched: amount"]
}

test "a narrow change that shares no edit with the wide one still has a place in its argument" {
  expect listings([
    ("f(a)\nf(g(amount))", "f(D(a))\nf(D(g(amount)))"),
    ("g(amount)\nx = g(amount)", "g(D(amount))\nx = g(D(amount))"),
  ]) == ["touched: amount"]
}

test "a narrow change isn't suggested in a finished argument of a call that was wrapped too" {
  finished = each("round(net(Decimal(amount * qty), c), 2)", "await net(Decimal(amount * qty), c)")
  expect listings([narrow_and_wide, ("x = net(amount * qty, c)", "x = {finished}")])
    == ["touched: amount"]
}
