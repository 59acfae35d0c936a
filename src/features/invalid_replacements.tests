// Tests that a replacement which can't stand in its statement, function or loop isn't suggested.
import ../samples { filled, reviewed, suggested, unchanged }

// `;` stands for a new line, and the last line opens a block.
table Scope | text: Str {
  function  | "def fN():"
  kind      | "class CN:"
  loop      | "for iN in rN:"
  waiting   | "while wN:"
  loop_end  | "for iN in rN: pass;else:"
  branch    | "if cN:"
  handler   | "try: pass;except EN:"
}

type Scopes = List<Scope> where it.size <= 5

// The rules of Python's language reference, for the scopes around a statement.
fn is_in_function(scopes: [Scope]) -> Bool {
  scopes.last_where(scope => scope is :function | :kind) == :function
}

fn is_in_loop(scopes: [Scope]) -> Bool {
  scopes.last_where(scope => scope is :function | :kind | :loop | :waiting)
    is some(:loop | :waiting)
}

table Rule  | before: Str           | after: Str {
  returned  | "halt(X)"             | "return halt(X)"
  yielded   | "X = halt(X)"         | "X = yield halt(X)"
  skipped   | "halt(X)"             | "halt(X);continue"
  stopped   | "halt(X)"             | "halt(X);break"
  awaited   | "halt(X)"             | "await halt(X)"
  parameter | "X = lambda db, X: 0" | "X = lambda db, X, day: 0"
}

data Site { scopes: Scopes, is_named_day: Bool }
type Sites = List<Site> where it.size <= 5

fn Site.allows(self, rule: Rule) -> Bool {
  match rule {
    :returned | :yielded => is_in_function(@scopes)
    :skipped | :stopped => is_in_loop(@scopes)
    // The function can be made async, and a call that nobody awaits never runs.
    :awaited => true
    :parameter => not @is_named_day
  }
}

fn Site.text(self, code: Str, number: Int) -> Text {
  name = if @is_named_day { "day" } else { "a{number}" }
  blocks = @scopes.map(scope => filled(scope.text, number)) + [filled(code, x: name)]
  var text = ""
  for depth, block in blocks {
    for line in block.split('\n') { text.add("{" ".repeat(depth)}{line}\n") }
  }

  text
}

test "a return, yield, break, continue or parameter is a near miss just where its scopes forbid it" (
  rule: Rule,
  sites: Sites,
) {
  edited = Site { scopes: [:function, :loop], is_named_day: false }
  var files = List.filled_by(2, at => (edited.text(rule.before, at), edited.text(rule.after, at)))
  var allowed = List<Text>(), refused = List<Text>()
  for site in sites {
    edit names = if site.allows(rule) { allowed } else { refused }
    names.push("{files.size}.py")
    text = site.text(rule.before, files.size)
    files.push((text, text))
  }

  [change] = reviewed(files).changes else panic("there should be one change")
  expect change.omissions.map(omission => copy omission.place.source.name) == allowed
  expect change.near_misses.map(miss => copy miss.place.source.name) == refused
}

test "a replacement that would assign to a call isn't suggested" {
  expect suggested([
    ("x = a.rate\ny = b.rate", "x = a.rate()\ny = b.rate()"),
    unchanged("c.rate = 1\nz = c.rate\nw = c.rate()"),
  ]) == ["1.py:2 c.rate()"]
}

test "a repeated parameter or a return outside any function isn't suggested, though it would parse" {
  expect suggested([
    ("def f(db, a): pass\ndef g(db, b): pass", "def f(db, a, day): pass\ndef g(db, b, day): pass"),
    unchanged("def h(db, day): pass\ndef i(db, c): pass"),
  ]) == ["1.py:2 db, c, day"]
  expect suggested([
    ("def f(): halt(a)\ndef g(): halt(b)", "def f(): return halt(a)\ndef g(): return halt(b)"),
    unchanged("halt(c)\ndef h(): halt(d)"),
  ]) == ["1.py:2 return halt(d)"]
}

test "a nonlocal is suggested, though its variable is outside the statement" {
  closure = "def f(x):\n  def g(): count(x)"
  after = closure.replace("count", "nonlocal x; count")
  expect suggested([(closure, after), (closure, after), unchanged(closure)])
    == ["2.py:2 nonlocal x\ncount(x)"]
}
