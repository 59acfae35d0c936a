// These read a printed report back as its reader would, and check it against the files' text. They
// use Python's parser, but none of the program's matching.
import ./samples { filled, reviewed, statements }
import ./syntax

// Code that's printed with `-` and `+`, under a heading such as `0.py:3`.
data Listing { heading: Text, minus: Text = "", plus: Text = "" }

data Printed { pattern: Listing, supports: List<Listing> = [], suggestions: List<Listing> = [] }

fn read_back(text: Str) -> List<Printed> {
  var changes = List<Printed>(), is_suggesting = false
  for line in text.lines() {
    if line.starts_with("Change ") {
      changes.push(Printed { pattern: Listing { heading: line } })
      is_suggesting = false
    } else if line.starts_with("  ") {
      edit change = changes[changes.size - 1]
      edit entries = if is_suggesting { change.suggestions } else { change.supports }
      if line.starts_with("      ") {
        entries[entries.size - 1].add(line[6..])
      } else if line.starts_with("    ") {
        entries.push(Listing { heading: line[4..] })
      } else if line.contains(" likely omission") {
        is_suggesting = true
      } else {
        change.pattern.add(line[2..])
      }
    }
  }

  changes
}

fn Listing.add(edit self, line: Str) {
  if line.strip_prefix("- ") is some(code) { @minus = "{@minus}\n{code}".trim_start() }
  if line.strip_prefix("+ ") is some(code) { @plus = "{@plus}\n{code}".trim_start() }
}

// In these, X and Y are a site's own code, and R is the named arguments that it has, if any.
table Rule  | before: Str        | after: Str {
  add_named | "convert(X, Y, R)" | "convert(X, Y, R on=day)"
  swap      | "convert(X, Y, R)" | "exchange(Y, X, R)"
  method    | "convert(X, Y)"    | "X.to(Y)"
  operator  | "convert(X, Y)"    | "X * rates[Y]"
  default   | "convert(X, Y)"    | "convert(X, Y) or zero"
  property  | "X.rate"           | "X.rate()"
}

// CODE is where the site's code goes, and N is its number. The last three assign to it.
table Setting | text: Str {
  assigned    | "vN = CODE"
  operand     | "vN = -CODE ** 2"
  spread      | "showN(\n  1,\n\n  # why\n  *CODE,\n)"
  entry       | "tN = \{\n  0: 1,\n  'kN':\n    CODE,\n}"
  filter      | "vN = [i for i in rN\n  if CODE]"
  formatted   | "vN = f'\{CODE!r:>9} of N'"
  condition   | "if aN:\n  pass\nelif CODE:\n  goN()"
  context     | "with lockN, CODE as hN:\n  goN()"
  handler     | "try:\n  goN()\nexcept CODE:\n  pass"
  guard       | "match mN:\n  case [x] if CODE:\n    goN()"
  decorator   | "@CODE\ndef fN():\n  pass"
  parameter   | "def fN(\n  a,\n  b=CODE,\n):\n  pass"
  base        | "class CN(metaclass=CODE):\n  pass"
  stored      | "CODE = N"
  counter     | "for CODE in rN:\n  goN()"
  alias       | "with lockN as CODE:\n  goN()"
}

table Operand | text: Str {
  name        | "aN"
  sum         | "aN + 1"
  choice      | "aN if bN else 0"
  literal     | `"é£N"`
}

table Named | text: Str {
  nothing   | ""
  one       | "exact=N,"
  two       | "exact=N, **moreN,"
  clashing  | "on=thenN,"
}

data Site { setting: Setting, operand: Operand, named: Named, is_edited: Bool }
type Sites = List<Site> where it.size <= 8

// Puts the site's own code in a rule, or in a printed pattern.
fn Site.fill(self, text: Str, number: Int) -> Text {
  sample = text.replace("$3...,", "R").replace("$3...", "R").replace("$1", "X").replace("$2", "Y")
  filled(sample.replace("R", @named.text), number, x: "({@operand.text})", y: "cN")
}

fn Site.text(self, code: Str, number: Int) -> Text {
  filled(@setting.text, number).replace("CODE", "({@fill(code, number)})")
}

// Python's parser lets a repeated keyword through, but its compiler doesn't.
fn Site.allows(self, rule: Rule, code: Str) -> Bool {
  _ = statements(@text(code, 0)) catch _ { return false }
  not (rule is :add_named and code == rule.after and @named is :clashing)
}

// Two edits that have nothing else in common, so that the pattern is as wide as the rule.
const first_sites: List<Site> = [
  Site { setting: :assigned, operand: :name, named: :nothing, is_edited: true },
  Site { setting: :spread, operand: :sum, named: :two, is_edited: true },
]

test "the printed pattern gives each edit, and each suggestion is valid at the line that it names" (
  rule: Rule,
  others: Sites,
) {
  // Nobody can have made an edit that isn't valid, so those are forgotten.
  sites = (first_sites + others)
    .filter(site => site.allows(rule, rule.before))
    .map(site => Site { ..site, is_edited: site.is_edited and site.allows(rule, rule.after) })
  var before = "", after = "\n# This line is new.\n", headings = List<Text>()
  for at, site in sites {
    line = after.count("\n") + site.setting.text.cut_text("CODE").0.count("\n") + 1
    headings.push("0.py:{line}")
    before.add("{site.text(rule.before, at)}\n")
    after.add("{site.text(if site.is_edited { rule.after } else { rule.before }, at)}\n")
  }

  [change] = read_back(report(reviewed([(before, after)]), false)) else panic("there's one change")
  numbers = List.filled_by(sites.size, at => at)
  edited = numbers.filter(at => sites[at].is_edited)
  expect change.supports.map(shown => shown.heading) == edited.map(at => headings[at])
  for position, at in edited {
    (site, shown) = (sites[at], change.supports[position])
    expect statements(shown.minus) == statements(site.fill(rule.before, at))
    expect statements(shown.plus) == statements(site.fill(rule.after, at))
    expect statements(shown.minus) == statements(site.fill(change.pattern.minus, at))
    expect statements(shown.plus) == statements(site.fill(change.pattern.plus, at))
  }

  missed = numbers.filter(at => not sites[at].is_edited and sites[at].allows(rule, rule.after))
  expect change.suggestions.map(shown => shown.heading) == missed.map(at => headings[at])
  for position, at in missed {
    (site, shown) = (sites[at], change.suggestions[position])
    tidied = syntax.unparse(statements(site.text(rule.before, at)))
    expect tidied.count(shown.minus) == 1
    expect statements(tidied.replace(shown.minus, shown.plus))
      == statements(site.text(rule.after, at))
  }
}

// Changes to pieces of syntax that have no line number of their own in Python's ast. Each piece is
// on the line that has X.
table Clause | before: Str                                 | from: Str   | to: Str {
  entry      | "tN = \{\n  N: 1,\n\n  'rate': X,\n}"       | "'rate': X" | "'tax': D(X)"
  item       | "with (\n  bN,\n\n  lock as X,\n):\n  pass" | "lock as X" | "guard as X.held"
  generator  | "vN = [\n  bN\n\n  for row in X\n]"         | "row in X"  | "row in X if row"
  case       | "match mN:\n\n  case Sale(X):\n    pass"    | "Sale(X):"  | "Sale(X) if live:"
  parameters | "def fN(\n\n  db, X\n):\n  pass"            | "db, X"     | "db, X, day"
}

test "a clause of a longer statement is listed at its own line" {
  clause = each(Clause.all)
  var before = "", after = "", headings = List<Text>()
  for at in 0..3 {
    headings.push("0.py:{after.count("\n") + clause.before.cut_text("X").0.count("\n") + 1}")
    now = if at < 2 { clause.before.replace(clause.from, clause.to) } else { clause.before }
    before.add(filled("{clause.before}\n", at, x: "aN"))
    after.add(filled("{now}\n", at, x: "aN"))
  }

  [change] = read_back(report(reviewed([(before, after)]), false)) else panic("there's one change")
  expect (change.supports + change.suggestions).map(shown => shown.heading) == headings
}

test "a docstring is printed with its blank lines" {
  functions = List.filled_by(3, at => "def f{at}(db):\n  'One.\\n\\nTwo.'\n  return db.get({at})\n")
  after = "@cached\n{functions[0]}@cached\n{functions[1]}{functions[2]}"
  printed = report(reviewed([(functions.join(""), after)]), false)
  [change] = read_back(printed) else panic("there's one change")
  expect change.suggestions.map(shown => statements(shown.plus))
    == [statements("@cached\n{functions[2]}")]
}

// Surroundings with two positions for a call, A and B.
table Around | text: Str {
  branches   | "if live:\n  A\nelse:\n  B"
  heading    | "for row in A: B"
  arguments  | "max(A, B)"
  named      | "tax(A, rate=B)"
  choice     | "A if live else B"
  lookalike  | "show('<here>', A, B)"
}

type Levels = List<(Around, Bool, Bool)> where 1 <= it.size <= 3

test "surroundings are headed with within if they have <here>, and otherwise with somewhere within" (
  levels: Levels,
) {
  files = [("a", true), ("b * 2", false)].map(((argument, is_first_edit)) => {
    var text = "convert({argument}@)"
    for (around, first, second) in levels {
      (inner, other) = if (if is_first_edit { first } else { second }) {
        ("A", "B")
      } else {
        ("B", "A")
      }

      text = around.text.replace(other, "0").replace(inner, text)

      // A statement can't go in an expression.
      if around is :branches | :heading { break }
    }

    (text.replace("@", ""), text.replace("@", ", on=day"))
  })

  // The surroundings come before the first blank line.
  printed = report(reviewed(files), false).cut_text("\n\n").0
  var frames = List<(Str, Text)>()
  for line in printed.lines()[3..] {
    if line.starts_with("    ") {
      frames[frames.size - 1].1.add(line)
    } else {
      frames.push((line, ""))
    }
  }

  expect not frames.is_empty()
  for (heading, code) in frames {
    has_here = code.replace("'<here>'", "").contains("<here>")
    expect heading == if has_here { "  within" } else { "  somewhere within" }
  }
}
