import ./learn
import ./samples { compared, compared_edits }

// What's learned from some edits: the new arguments, each with its count of edits, the replacements
// of the changes that stay, and how many differences are left.
data Outcome { arguments: List<Text> = [], changes: List<Text> = [], unexplained: Int = 0 }

// Each edit is written as "before => after".
fn outcome(edits: [Str]) -> Outcome {
  comparison = compared_edits(edits)
  learned = learn.learn(comparison)
  found = among(comparison.edited_calls, learned.lessons)
  additions = Additions.of(found)
  Outcome {
    arguments: found.map(it => match it.parameter {
      :named(name) => "{it.gains.size}: {it.function} {name}="
      :unnamed(position) => "{it.gains.size}: {it.function} {position}"
    }),
    changes: learned.lessons
      .filter(it => not additions.supersede(it))
      .map(it => samples.shown(it.pattern.after)),
    unexplained: learned.unexplained.difference(additions.differences(comparison)).size,
  }
}

test "a new argument takes two edits that add it to one function" {
  expect outcome(["f(a) => f(a, on=x)", "m.f(b) => m.f(b, on=y)"])
    == Outcome { arguments: ["2: f on="] }
  other = each("g(b) => g(b, on=y)", "f(b) => f(b, at=y)", "f(b) => f(b, y)")
  expect outcome(["f(a) => f(a, on=x)", other]) == Outcome { unexplained: 2 }
  expect outcome(["f(a) => f(a, x)", "f(b) => f(y, b)"]) == Outcome { unexplained: 2 }
}

test "there's no new argument if one change has all the edits" {
  expect outcome(["f(a) => f(a, on=a.day)", "f(b) => f(b, on=b.day)"])
    == Outcome { changes: ["f($1, on=$1.day)"] }
  expect outcome(["a.t = f(x) => a.t = f(x, a.day)", "b.t = f(y) => b.t = f(y, b.day)"])
    == Outcome { changes: ["$1.t = f($2, $1.day)"] }
  expect outcome(["f(a, old=1) => f(a, on=day)", "f(b, old=1) => f(b, on=day)"])
    == Outcome { changes: ["on=day"] }
}

test "there's no new argument if the values are all alike and some change adds it, but it takes both" {
  alike: List<Str> = ["f(a) => f(a, on=day)", "f(b) => f(b, on=day)"]
  expect outcome(alike + ["f(c) => f(d, on=day)"])
    == Outcome { changes: ["f($1, on=day)"], unexplained: 2 }
  expect outcome(alike + ["f(c) => f(c, on=when)"]) == Outcome { arguments: ["3: f on="] }
  expect outcome(["f(a) => f(b, on=day)", "f(c) => f(d, on=day)"])
    == Outcome { arguments: ["2: f on="], unexplained: 2 }
}

test "a change stays if any of its edits does more than add new arguments" {
  odd = "f(c) => f(c, on=when)"
  expect outcome(["f(a) => f(D(a), on=day)", "f(b) => f(D(b), on=day)", odd])
    == Outcome { arguments: ["3: f on="], changes: ["f(D($1), on=day)"] }
  expect outcome(["f(a) => f(a, on=day, by=me)", "f(b) => f(b, on=day, by=me)", odd])
    == Outcome { arguments: ["3: f on="], changes: ["f($1, on=day, by=me)"] }
}

test "a change that only adds two new arguments isn't shown" {
  expect outcome([
    "f(a) => f(a, on=day, by=me)",
    "f(b) => f(b, on=day, by=me)",
    "f(c) => f(c, by=you, on=when)",
  ]) == Outcome { arguments: ["3: f on=", "3: f by="] }
}

test "only the adding of a new argument stops being a difference" {
  expect outcome(["f(a, b) => f(a, a, b)", "f(c, c) => f(c, d, c)", "f(e, e) => f(e, x, e)"])
    == Outcome { arguments: ["3: f 2"] }
  expect outcome(["f(a, old=1) => f(a, on=x)", "f(b) => f(b, on=y)"])
    == Outcome { arguments: ["2: f on="], unexplained: 1 }
}

test "new arguments are in the order that they first stand in" {
  expect outcome([
    "f(g(a)) => f(g(a, z=p), y=q)",
    "f(b) => f(b, y=r)",
    "g(c) => g(c, z=s)",
  ]).arguments == ["2: g z=", "2: f y="]
  expect outcome([
    "@f(a)\ndef h(): g(b) => @f(a, y=p)\ndef h(): g(b, z=q)",
    "g(c) => g(c, z=r)",
    "f(d) => f(d, y=s)",
  ]).arguments == ["2: f y=", "2: g z="]
}

// Says how the one call of f in the last line is listed, after two edits.
fn listing(edits: (Str, Str), before: Str, after: Str) -> Text {
  comparison = compared("{edits.0}\nkeep\n{before}", "{edits.1}\nkeep\n{after}")
  var found = among(comparison.edited_calls, [])
  file = samples.file("{edits.1}\nkeep\n{after}")
  search_file(edit found, file, comparison.untouched, Set())
  "omission".repeat(found[0].omissions().size)
    + found[0].near_misses().map(miss => miss.doubt.name).join(" ")
}

fn untouched_listing(edits: (Str, Str), call: Str) -> Text { listing(edits, call, call) }

const named: (Str, Str) = ("f(a)\nx = f(b, c)", "f(a, on=p)\nx = f(b, c, on=q)")
const unnamed: (Str, Str) = ("f(a)\nx = f(b, c, by=me)", "f(p, a)\nx = f(q, b, c, by=me)")

test "a call has a named argument if it has the name, however it's called" {
  expect untouched_listing(named, each("f(on=z)", "m.f(d, e, g, on=z, **k)", "g(d)")) == ""
  expect untouched_listing(named, each("f()", "f(d, e, by=me)", "f(*d)")) == "omission"
  expect untouched_listing(named, each("m.f(d)", "f(d, **k)", "f(d, e, g)", "f(d, e, *g)"))
    == "other_call"
}

test "a call has an unnamed argument if it has more than any supporting call had, without its stars" {
  expect untouched_listing(unnamed, each("f(d, e, g)", "m.f(d, e, g, **k)", "f(d, e, g, *h)")) == ""
  expect untouched_listing(unnamed, each("f(d, e, *g)", "f(*d, *e, *g)", "f(*d, e, g)"))
    == "other_call"
  expect untouched_listing(unnamed, each("f()", "f(d, e)", "f(d, by=you)")) == "omission"
  expect untouched_listing(unnamed, each("m.f(d)", "f(d, **k)", "f(*d)", "f(d, db=e)"))
    == "other_call"
}

test "a call that's spelled in any way is an omission if the edits have several spellings" {
  edits: (Str, Str) = ("f(a)\nx = m.f(b)", "f(a, on=p)\nx = m.f(b, on=q)")
  expect untouched_listing(edits, each("f(d)", "n.f(d)", "g().f(d)")) == "omission"
}

test "a near miss has the first reason that applies" {
  edits: (Str, Str) = ("tax(f(a))\nx = tax(f(b))", "tax(f(a, on=p))\nx = tax(f(b, on=q))")
  expect listing(edits, "fee(f(d))", "fee(f(d, **k))") == "other_call"
  expect listing(edits, "fee(f(d))", "fee(f(e))") == "touched"
  expect listing(edits, "fee(f(d))", "fee(f(d))") == "other_surroundings"
  expect listing(edits, "y = tax(f(d))", "z = tax(f(d))") == "omission"
}

test "a function may be called cls, which is too common to be a word" {
  edits: (Str, Str) = ("x = cls(a)\ny = cls(b)", "x = cls(a, on=p)\ny = cls(b, on=q)")
  expect untouched_listing(edits, "cls(d)") == "omission"
}
