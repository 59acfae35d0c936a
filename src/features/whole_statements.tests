// Tests of edits that insert, remove, split, join or replace whole statements.
import server/scenarios { CommandResult }
import ../main { run_on }
import ../review { Review }
import ../samples { Texts, filled, reviewed, suggested, unchanged }
import ../syntax { Token }

// In these, X is the site's own code, Y is its variable, and `;` stands for a new line.
table Rule      | before: Str                           | after: Str {
  insert_after  | "db.run(X)"                           | "db.run(X);db.commit()"
  insert_before | "pay(X)"                              | "check(X);pay(X)"
  insert_two    | "Y = lock(X)"                         | "Y = lock(X);audit(Y);tick()"
  remove        | "log(X)"                              | ""
  split         | "Y = convert(X)"                      | "rate = fetch();Y = convert(X, rate)"
  split_after   | "Y = round(convert(X))"               | "Y = convert(X);settle(Y)"
  join          | "rate = fetch();Y = convert(X, rate)" | "Y = convert(X)"
  replace       | "assert valid(X)"                     | "require(X, strict=True)"
  enclose       | "save(X)"                             | "with lock:;  save(X)"
  enclose_edit  | "save(X)"                             | "with lock:;  save(X, now)"
  release_edit  | "with lock:;  save(X)"                | "save(X, now)"
}

// N is the site's number, so only the first two are ever repeated.
table Operand | text: Str | variable: Str {
  repeated    | "a"       | "v"
  also_twice  | "a.net"   | "v"
  name        | "aN"      | "vN"
  product     | "aN * 2"  | "vN"
}

// What comes before a site: nothing at all, another statement, or the heading of a new block.
// Some are only in the new version.
table Opening | text: Str        | indent: Str? | is_added: Bool {
  adjacent    | ""               | none         | false
  statement   | "keptN = N"      | none         | false
  function    | "def fN():"      | "  "         | false
  loop        | "for iN in rN:"  | "  "         | false
  new_import  | "import mN"      | none         | true
  new_helper  | "def hN(): pass" | none         | true
  new_class   | "class CN: pass" | none         | true
}

type Fate = edited | forgotten | done_earlier
data Site { opening: Opening, operand: Operand, fate: Fate }
type Sites = List<Site> where it.size <= 10

// Writes a program in which each site has the rule's old form or its new one.
fn program(rule: Rule, sites: [Site], is_new: fn(Fate) -> Bool) -> Text {
  var text = "", indent = ""
  for at, site in sites {
    var lines = List<Text>()
    if site.opening.indent is some(inside) {
      // Each block has a statement that stays, so that no removal empties it.
      text.add(filled("{site.opening.text}\n", at))
      indent = inside
      lines.push("beginN()")
    } else if is_new(:edited) or not site.opening.is_added {
      lines.push(site.opening.text)
    }

    form = if is_new(site.fate) { rule.after } else { rule.before }
    lines.push(form)
    code = filled(lines.join(";"), at, site.operand.text, site.operand.variable)
    for line in code.lines() {
      if not line.is_empty() { text.add("{indent}{line}\n") }
    }
  }

  text
}

// Returns the old text and the new.
fn versions(rule: Rule, sites: [Site]) -> Texts {
  (
    program(rule, sites, fate => fate is :done_earlier),
    program(rule, sites, fate => fate is not :forgotten),
  )
}

// Two edits that have nothing else in common, so that the pattern is as wide as the rule.
const first_sites: List<Site> = [
  Site { opening: :statement, operand: :name, fate: :edited },
  Site { opening: :function, operand: :product, fate: :edited },
]

// Returns the syntax of a file once all the suggestions have been taken.
fn with_suggestions(found: Review, text: Str) -> List<Token> {
  var code = copy samples.file(text).code()
  for omission in reverse found.changes[0].omissions {
    code = code[..omission.place.start] + omission.replacement + code[omission.place.end..]
  }

  code
}

test "edits to whole statements are one change, and taking its suggestions finishes the work" (
  rule: Rule,
  others: Sites,
) {
  sites = first_sites + others
  (before, after) = versions(rule, sites)
  found = reviewed([(before, after)])
  expect found.changes.map(change => (change.lesson.examples.size, change.omissions.size))
    == [(sites.count(site => site.fate is :edited), sites.count(site => site.fate is :forgotten))]
  expect with_suggestions(found, after) == samples.file(program(rule, sites, _ => true)).code()
}

test "one edit to whole statements teaches nothing, whatever stands around it" (
  rule: Rule,
  sites: Sites,
  chosen: u8,
) {
  var one_edit = sites.filter(site => site.fate is not :edited)
  one_edit.insert(
    chosen % (one_edit.size + 1),
    sites.first_where(site => site.fate is :edited) else first_sites[0],
  )
  expect reviewed([versions(rule, one_edit)]).changes.is_empty()
}

type Files = List<Sites> where it.size <= 3

test "deleting whole files teaches nothing, whatever is in them" (
  rule: Rule,
  deleted: Files,
  kept: Sites,
) {
  text = versions(rule, first_sites + kept).0
  texts = deleted.map(sites => versions(rule, sites).0)
  expect reviewed([(text, text)], deleted: texts + texts).changes.is_empty()
}

// What any two programs may have in common. W is a name that only one of them has.
table Idiom | text: Str {
  compared  | "check.equal(x, W)"
  counted   | "W(x, 0)"
  method    | "x.W(0)"
  assigned  | "x = W(None)"
  stored    | "x[W] = True"
  passed    | "equal(W(x), x)"
}

type Idioms = List<Idiom> where 1 <= it.size <= 4

test "deleting one long file and adding an unrelated one teaches nothing" (
  deleted: Idioms,
  added: Idioms,
) {
  before = List.filled_by(160, at => deleted[at % deleted.size].text.replace("W", "old{at}"))
  after = List.filled_by(40, at => added[at % added.size].text.replace("W", "new"))
  expect reviewed([("", after.join("\n"))], deleted: [before.join("\n")]).changes.size == 0
}

test "new statements in the old form are near misses, and those in the new form aren't" (
  rule: Rule,
  written: Sites,
) {
  // Statements that read as old ones did would be taken to have moved.
  text = program(rule, written, fate => fate is not :forgotten).replace("(a", "(fresh")
  found = reviewed([versions(rule, first_sites), ("", text)])
  expect found.changes.map(change => (change.omissions.size, change.near_misses.size))
    == [(0, written.count(site => site.fate is :forgotten))]
  expect found.changes[0].near_misses.all(miss => miss.doubt is :touched)
}

test "an inserted statement is suggested after the same kind of statement" {
  expect suggested([
    ("db.run(a)\nx = 1", "db.run(a)\ndb.commit()\nx = 1"),
    ("db.run(b)", "db.run(b)\ndb.commit()"),
    unchanged("db.run(c)\ndb.commit()\ndb.run(d)"),
    ("db.run(e)", "db.run(e)\nfinish(db)"),
  ]) == ["2.py:3 db.run(d)\ndb.commit()"]
}

test "an inserted statement is suggested before the same kind of statement" {
  expect suggested([
    ("pay(a)", "check(a)\npay(a)"),
    ("pay(b)", "check(b)\npay(b)"),
    unchanged("check(c)\npay(c)\ncheck(c)\npay(d)"),
  ]) == ["2.py:4 check(d)\npay(d)"]
}

test "one insertion between two equal statements is one example" {
  expect reviewed([("f()\nf()", "f()\nf()\nf()")]).changes.is_empty()
}

test "removing a statement is suggested where it was forgotten" {
  expect suggested([("x = 1\nprint(a)\nprint(b)", "x = 1"), unchanged("y = 2\nprint(c)")])
    == ["1.py:2 "]
}

test "one statement becomes two, and two become one" {
  (short, long) = ("x = f(A)", "rate = fetch()\nx = f(A, rate)")
  (from, to) = each((short, long), (long, short))
  expect suggested([
    (from.replace("A", "a"), to.replace("A", "a")),
    (from.replace("A", "b"), to.replace("A", "b")),
    ("{from}\ny = 1", "{from}\ny = 2"),
  ]) == ["2.py:1 {to}"]
}

test "the import that came with a change isn't suggested for every file" {
  expect suggested([
    ("import os\nf(a)", "import os\nimport fx\nf(a, fx.day)"),
    ("import os\nf(b)", "import os\nimport fx\nf(b, fx.day)"),
    unchanged("import os\nf(c)"),
  ]) == ["2.py:2 f(c, fx.day)"]
}

test "a statement that was wrapped in another way isn't suggested" {
  expect suggested([
    ("save(a)", "with lock:\n  save(a)"),
    ("save(b)", "with lock:\n  save(b)"),
    ("save(c)\nx = 1", "with other:\n  save(c)\n  x = 1"),
    unchanged("with lock:\n  save(d)\nsave(e)"),
  ]) == ["3.py:3 with lock:\n    save(e)"]
}

test "statements that only happened to go with a removal aren't part of it" {
  expect suggested([
    ("log(a)\nx = 1", ""),
    ("log(b)\nreturn y", ""),
    unchanged("log(c)\npay()\nlog(d)"),
  ]) == ["2.py:1 ", "2.py:3 "]
}

test "one insertion isn't two examples for being after one statement and before the next" {
  inserted = each("f(a)", "f(b)")
  expect reviewed([("f(a)\nf(b)\nx = 1\nf(c)", "f(a)\n{inserted}\nf(b)\nx = 1\nf(c)")]).changes
    .is_empty()
}

test "adding the import doesn't hide the insertion that was forgotten just after it" {
  expect suggested([
    ("pay(a)", "check(a)\npay(a)"),
    ("pay(b)", "check(b)\npay(b)"),
    ("pay(c)", "from rules import check\npay(c)"),
  ]) == ["2.py:2 check(c)\npay(c)"]
}

test "an insertion is reported with the statement before it, and not where it was made all along"
    with scenarios {
  files = [
    (
      "old/a.py",
      """
        def sale(s):
            db.save(s.net)
        def duty(value):
            db.save(value)
        def credit(c):
            db.save(c)
            db.commit()
        def refund(paid):
            db.save(paid)
        """,
    ),
    (
      "new/a.py",
      """
        def sale(s):
            db.save(s.net)
            db.commit()
        def duty(value):
            db.save(value)
            db.commit()
        def credit(c):
            db.save(c)
            db.commit()
        def refund(paid):
            db.save(paid)
        """,
    ),
  ]
  expect run_on(files) == CommandResult {
    exit_code: 1,
    stdout: """
      Change 1
        - db.save($1)
        + db.save($1)
        + db.commit()

        2 supporting edits
          a.py:2
            - db.save(s.net)
            + db.save(s.net)
            + db.commit()
          a.py:5
            - db.save(value)
            + db.save(value)
            + db.commit()

        1 likely omission
          a.py:11
            - db.save(paid)
            + db.save(paid)
            + db.commit()

      1 change learned, 1 likely omission.

      """,
  }
}

test "a removal is reported as nothing, with a caution if most places still have the statement"
    with scenarios {
  files = [
    (
      "old/a.py",
      """
        def sale(s):
            trace(s.net)
            return s.net
        def duty(value):
            trace(value)
            return value
        """,
    ),
    (
      "new/a.py",
      """
        def sale(s):
            return s.net
        def duty(value):
            return value
        """,
    ),
    (
      "old/b.py",
      """
        trace(paid)
        fee = 2
        trace(fee)
        vat = 3
        trace(vat)
        """,
    ),
    (
      "new/b.py",
      """
        trace(paid)
        fee = 2
        trace(fee)
        vat = 3
        trace(vat)
        """,
    ),
  ]
  expect run_on(files) == CommandResult {
    exit_code: 1,
    stdout: """
      Change 1
        - trace($1)
        + (nothing)

        2 supporting edits
          a.py:2
            - trace(s.net)
            + (nothing)
          a.py:4
            - trace(value)
            + (nothing)

        3 likely omissions
        Most places still have the old form, so check that this was meant for them.
          b.py:1
            - trace(paid)
            + (nothing)
          b.py:3
            - trace(fee)
            + (nothing)
          b.py:5
            - trace(vat)
            + (nothing)

      1 change learned, 3 likely omissions.

      """,
  }
}
