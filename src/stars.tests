// Tests of calls with starred arguments, under each kind of change to a call.
import ./samples { reviewed, statement_after, statements }

// X, Y and Z are a site's own arguments. `steady` has those that may be starred without harm, since
// neither they nor the unnamed ones after them are altered, reordered or followed by another.
table Rule       | before: Str               | after: Str                    | steady: Str {
  add_named      | "convert(X, Y, Z)"        | "convert(X, Y, Z, on=day)"    | "XYZ"
  add_first      | "convert(X, Y, Z)"        | "convert(day, X, Y, Z)"       | "XYZ"
  add_second     | "convert(X, Y, Z)"        | "convert(X, day, Y, Z)"       | "YZ"
  add_last       | "convert(X, Y, Z)"        | "convert(X, Y, Z, day)"       | ""
  drop_first     | "convert(X, Y, Z)"        | "convert(Y, Z)"               | "YZ"
  drop_last      | "convert(X, Y, Z, True)"  | "convert(X, Y, Z)"            | ""
  name_last      | "convert(X, Y, Z)"        | "convert(X, Y, to=Z)"         | ""
  swap           | "convert(X, Y, Z)"        | "convert(Y, X, Z)"            | "Z"
  wrap_first     | "convert(X, Y, Z)"        | "convert(D(X), Y, Z)"         | "YZ"
  wrap_last      | "convert(X, Y, Z)"        | "convert(X, Y, D(Z))"         | ""
  wrap_only      | "convert(X)"              | "convert(D(X))"               | ""
  wrap_together  | "convert(X, Y, Z)"        | "convert(D(X, Y, Z))"         | ""
  wrap_call      | "convert(X)"              | "round(convert(X), 2)"        | "X"
  unwrap_last    | "convert(X, Y, float(Z))" | "convert(X, Y, Z)"            | ""
  unwrap_call    | "float(convert(X, Y, Z))" | "convert(X, Y, Z)"            | "XYZ"
  rename         | "convert(X, Y, Z)"        | "exchange(X, Y, Z, on=day)"   | "XYZ"
  rename_wrap    | "convert(X, Y, Z)"        | "exchange(X, Y, D(Z))"        | ""
  rename_only    | "convert(X)"              | "exchange(D(X))"              | ""
  rename_inside  | "convert(X, Y, Z)"        | "round(exchange(X, Y, Z), 2)" | "XYZ"
  method         | "convert(X, Y, Z)"        | "Money(X).to(Y, Z)"           | "YZ"
  operator       | "convert(X, Y)"           | "X * rates[Y]"                | ""
  // Here the pattern is about `amount` alone, and the blanks are in its surroundings.
  in_surrounding | "convert(X, amount, Z)"   | "convert(X, D(amount), Z)"    | "Z"
}

const letters: List<Text> = ["X", "Y", "Z"]

// Which of X, Y and Z are starred.
type Stars = [Bool; 3]
type Sites = List<Stars> where it.size <= 6

fn line(call: Str, stars: Stars, number: Int) -> Text {
  var text = "vN = {call}"
  for at, letter in letters {
    text = text.replace(letter, "{if stars[at] { "*" } else { "" }}{letter.lower_ascii()}N")
  }

  text.replace("N", "{number}")
}

fn edited(rule: Rule, stars: Stars, number: Int) -> (Text, Text) {
  (line(rule.before, stars, number), line(rule.after, stars, number))
}

test "a forgotten call is suggested just if its starred arguments are steady, or is a near miss" (
  rule: Rule,
  sites: Sites,
) {
  var files = List.filled_by(2, at => edited(rule, [false; 3], at))
  var suggested = List<Text>(), doubted = List<Text>()
  for stars in sites {
    (was, meant) = edited(rule, stars, files.size)
    is_safe = every at in 0..3 {
      not (stars[at] and rule.before.contains(letters[at])) or rule.steady.contains(letters[at])
    }

    if is_safe { suggested.push(meant) } else { doubted.push("{files.size}.py") }
    files.push((was, was))
  }

  [change] = reviewed(files).changes else panic("there should be one change")
  expect change.omissions.map(it => statement_after(it)) == suggested.map(it => statements(it))
  expect change.near_misses.map(miss => copy miss.place.source.name) == doubted
  expect change.near_misses.all(miss => miss.doubt is :other_call)
}

test "an edit to a call with a starred argument supports its change" {
  rule = each(Rule.add_named, :add_last, :swap, :wrap_first)
  found = reviewed([edited(rule, [false; 3], 0), edited(rule, [true, false, false], 1)])
  expect found.changes.map(change => change.lesson.examples.size) == [2]
}

test "a starred argument in a blank for many, or deeper in a blank, doesn't stop a suggestion" {
  // This is learned as `f($1..., $2)`.
  runs: (Text, Text) = ("f(a)\nf(b, c)", "f(a, day)\nf(b, c, day)")
  forgotten: Text = each("f(*d, e)", "f(g(*d))")
  expect reviewed([runs, (forgotten, forgotten)]).changes.map(it => it.omissions.size) == [1]
}
