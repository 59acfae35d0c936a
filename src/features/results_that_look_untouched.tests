// Tests that the result of an edit isn't suggested for reading as its neighbor used to, as 2024
// does when `[2023, 2024]` becomes `[2024, 2025]`.
import server/scenarios { CommandResult }
import ../main { run_on }
import ../samples { Texts, filled, filled_edit, reviewed, suggested }
import ../syntax

test "an edited call isn't suggested for reading as its neighbor used to" {
  expect suggested([
    ("x = due(2024)\nshow(2024)", "x = due(2025)\nshow(2025)"),
    ("load(2023)\nload(2024)", "load(2024)\nload(2025)"),
  ]).is_empty()
  expect suggested([
    ("x = rate(a, b)\nshow(rate(c, d))", "x = rate(b, a)\nshow(rate(d, c))"),
    ("both = [rate(eur, usd), rate(usd, eur)]", "both = [rate(usd, eur), rate(eur, usd)]"),
  ]).is_empty()
}

const two_dates: Texts = ("f(a)\nx = f(b)", "f(a, on=day)\nx = f(b, on=when)")

// Returns the calls that are listed under the one new argument.
fn lacking(files: [Texts]) -> List<Text> {
  [argument] = reviewed(files).new_arguments else panic("there should be one new argument")
  argument.omissions().map(place => "omission: {syntax.unparse(place.code())}")
    + argument.near_misses().map(it => "{it.doubt}: {syntax.unparse(it.place.code())}")
}

test "an edited call isn't a likely omission for reading as one that gained the argument used to" {
  expect lacking([two_dates, ("f(c)\nf(d)", "f(d)\nf(d, on=then)")]) == ["touched: f(d)"]
  expect lacking([two_dates, ("t = [-f(c), -f(d)]", "t = [-f(d), -f(d, on=then)]")])
    == ["touched: f(d)"]
}

test "an edited call isn't a likely omission for reading as a wrapped or unwrapped one used to" {
  wrapper = each("await X", "round(X, 2)", "X.total")
  (before, after) = each(("X", wrapper), (wrapper, "X"))
  (first, second) = (filled(before, x: "f(c)"), filled(before, x: "f(d)"))
  dated = filled(after, x: "f(d, on=then)")
  expect lacking([two_dates, ("t = [{first}, {second}]", "t = [{second}, {dated}]")])
    == ["touched: f(d)"]
}

test "a call is a likely omission if it reads as one that gained some other argument used to" {
  expect lacking([two_dates, ("f(c)\nf(d)", "f(d)\nf(d, by=me)")])
    == ["omission: f(d)", "touched: f(d, by=me)"]
}

test "a call isn't a likely omission for a new argument if a change shows that it was edited" {
  expect lacking([
    two_dates,
    ("x = due(2024)\nshow(2024)", "x = due(2025)\nshow(2025)"),
    ("f(2023)\nf(2024)", "f(2024)\nf(2025)"),
  ]) == ["touched: f(2024)", "touched: f(2025)"]
}

test "a change that gives way to a new argument still keeps an edited call from being suggested" {
  expect suggested([
    two_dates,
    ("y = f(g(a))\nshow(f(e))", "y = f(g(a), on=day)\nshow(f(e, on=day))"),
    ("g(a)\nx = g(b)", "g(D(a))\nx = g(D(b))"),
    ("f(g(c))\nf(g(d))", "f(g(d))\nf(g(d), on=day)"),
  ]) == ["1.py:1 g(D(a))"]
}

// Changes whose results can read as other places did before. N and Y are small numbers, and X is
// the one after N.
table Cycle | before: Str          | after: Str {
  rollover  | "load(202N)"         | "load(202X)"
  swap      | "rate(unitN, unitY)" | "rate(unitY, unitN)"
}

// ITEMS are joined by the separator.
table Series | text: Str            | separator: Str {
  statements | "ITEMS"              | "\n"
  block      | "def run():\n ITEMS" | "\n "
  items      | "every = [ITEMS]"    | ", "
  arguments  | "show(ITEMS)"        | ", "
}

type Small = Int where 0 <= it <= 2
type Numbers = List<(Small, Small)> where it.size <= 6
type Addition = nothing | in_front | at_end

test "finished work gets no suggestion, though its results read as their neighbors used to" (
  cycle: Cycle,
  series: Series,
  numbers: Numbers,
  addition: Addition,
) {
  var files = List<Texts>(), olds: List<Text> = ["start()"], news: List<Text> = ["start()"]
  for at, (number, other) in numbers {
    (was, now) = filled_edit(cycle.before, cycle.after, number, x: "{number + 1}", y: "{other}")

    // The same edit is made twice elsewhere, so that it's sure to be learned.
    files.push(("v{at} = {was}\nw{at}({was})", "v{at} = {now}\nw{at}({now})"))
    olds.push(was)
    news.push(now)
  }

  if addition is :in_front { news.insert(0, "added()") }
  if addition is :at_end { news.push("added()") }
  files.push(
    (
      series.text.replace("ITEMS", olds.join(series.separator)),
      series.text.replace("ITEMS", news.join(series.separator)),
    )
  )
  expect suggested(files).is_empty()
}

test "a year that may have been rolled over is a near miss, and one that wasn't is suggested"
    with scenarios {
  files = [
    (
      "old/a.py",
      """
        due = deadline(2024)
        show(2024)
        YEARS = [2023, 2024]
        print(2024)
        """,
    ),
    (
      "new/a.py",
      """
        due = deadline(2025)
        show(2025)
        YEARS = [2024, 2025]
        print(2024)
        """,
    ),
  ]
  expect run_on(files, "--near old new") == CommandResult {
    exit_code: 1,
    stdout: """
      Change 1
        - 2024
        + 2025

        2 supporting edits
          a.py:1
            - 2024
            + 2025
          a.py:2
            - 2024
            + 2025

        1 likely omission
          a.py:4
            - print(2024)
            + print(2025)

        1 near miss
          a.py:3: it may be the result of an edit
              YEARS = [2024, 2025]

      1 change learned, 1 likely omission.
      No pattern was found for 2 differences.

      """,
  }
}
