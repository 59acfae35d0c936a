// Tests of how old code is paired with new, on drawn programs whose history is known. Their
// statements are repeated, moved, added and removed around the edits.
import ../review { Review }
import ../samples { Rewriting, Texts, filled, reviewed }
import ../syntax

// Where a call, X, stands. N is the line's number, so only the first two are ever repeated.
table Form   | text: Str {
  repeated   | "X"
  also_twice | "total = X"
  assigned   | "vN = X"
  argument   | "showN(1, X)"
  two_calls  | "wN = [X, X]"
}

type Fate = edited | forgotten
data Site { form: Form, fate: Fate }

// These happen to statements that have nothing to do with the change.
type Bystander = kept | repeated | added | removed

type Line = site(Site) | bystander(Bystander)
type Lines = List<Line> where it.size <= 14

fn Form.holding(self, call: Str, number: Int) -> Text {
  (x, y) = if self is :repeated | :also_twice { ("a", "c") } else { ("aN", "cN") }
  filled(@text, number, x: filled(call, number, x, y))
}

// Puts a call in a sample, with arguments that no other call has.
fn with_call(sample: Str, call: Str, number: Int) -> Text {
  filled(sample, number, x: filled(call, number, "aN", "cN"))
}

fn Site.call_count(self) -> Int {
  if @form is :two_calls { 2 } else { 1 }
}

// A statement of the new version. It has `edited_from` if the rule was applied to it, and `meant`
// if that was forgotten.
data Statement {
  text: Text,
  is_untouched: Bool = false,
  edited_from: Text? = none,
  meant: Text? = none,
  call_count: Int = 0,
}

data History { before: List<Text> = [], after: List<Statement> = [], edit_count: Int = 0 }

fn History.add(edit self, rule: Rewriting, line: Line, number: Int) {
  match line {
    :site(site) => {
      (was, meant) = (site.form.holding(rule.before, number), site.form.holding(rule.after, number))
      @before.push(was)
      if site.fate is :edited {
        @after.push(Statement { text: meant, edited_from: was })
        @edit_count += site.call_count()
      } else {
        @after.push(Statement {
          text: was,
          is_untouched: true,
          meant,
          call_count: site.call_count(),
        })
      }
    }
    :bystander(bystander) => {
      text = match bystander {
        :kept => "kept{number}()"
        :repeated => "flush()"
        :added => "added{number}()"
        :removed => "removed{number}()"
      }

      if bystander is not :added { @before.push(text) }
      if bystander is not :removed {
        @after.push(Statement { text, is_untouched: bystander is not :added })
      }
    }
  }
}

fn history_of(rule: Rewriting, lines: [Line]) -> History {
  var history = History {}
  for at, line in lines { history.add(rule, line, at) }
  history
}

// Two edits that have nothing else in common, so that the pattern is as wide as the rule.
fn first_edits(rule: Rewriting) -> Texts { (first_calls(rule.before), first_calls(rule.after)) }

fn first_calls(call: Str) -> Text {
  "first = {filled(call, x: "p", y: "'EUR'")}\nsecond({filled(call, x: "q * 2", y: "r")})"
}

// Reviews the history, given the new statements of its own file, 1.py, and of a new one, 2.py.
fn History.review(self, rule: Rewriting, files: [List<Statement>]) -> Review {
  texts = files.map(file => file.map(it => it.text).join("\n"))
  reviewed([first_edits(rule), (@before.join("\n"), texts[0]), ("", texts[1])])
}

// Returns the file and the line of each suggestion.
fn suggested_lines(found: Review) -> List<(Text, Int)> {
  found.changes.flat_map(change => {
    change.omissions.map(omission => (copy omission.place.source.name, omission.place.line()))
  })
}

// Returns the same for each forgotten call.
fn forgotten_lines(files: [List<Statement>]) -> List<(Text, Int)> {
  var lines = List<(Text, Int)>()
  for number, file in files {
    for at, statement in file {
      lines.grow_by(statement.call_count, ("{number + 1}.py", at + 1))
    }
  }

  lines
}

test "every edit supports the one change, whatever is repeated, added or removed around it" (
  rule: Rewriting,
  lines: Lines,
) {
  history = history_of(rule, lines)
  found = history.review(rule, [history.after, []])
  expect found.changes.map(change => change.lesson.examples.size) == [2 + history.edit_count]
  expect suggested_lines(found) == forgotten_lines([history.after])
  for omission in found.changes[0].omissions {
    statement = history.after[omission.place.line() - 1]
    if statement.call_count == 1 and statement.meant is some(meant) {
      expect samples.statement_after(omission) == samples.statements(meant)
    }
  }
}

// Where a statement goes in the new version.
type Motion = stays | to_line(Position) | indented | to_function | to_other_file
type Position = Int where 0 <= it <= 14

// Returns the statements of the new version's two files, with one for each line.
fn after_moves(statements: [Statement], motions: [Motion]) -> List<List<Statement>> {
  var here = List<Statement>(), function = List<Statement>(), other = List<Statement>()
  var jumps = List<(Position, Statement)>()
  for at, statement in statements {
    match motions.get(at) else :stays {
      :stays => here.push(statement)
      :to_line(position) => jumps.push((position, statement))
      :indented => here.push(Statement { ..statement, text: "if ready{at}: {statement.text}" })
      :to_function => function.push(Statement { ..statement, text: "  {statement.text}" })
      :to_other_file => other.push(statement)
    }
  }

  for (position, statement) in jumps { here.insert(min(position, here.size), statement) }
  if not function.is_empty() {
    here.append([Statement { text: "def helper():" }] + function)
  }

  [here, other]
}

test "a forgotten call is found wherever its statement was moved" (
  rule: Rewriting,
  drawn: List<(Form, Motion)>,
) {
  // A statement that lands just where another one left would be taken for an edit of it.
  var history = History {}, motions = List<Motion>()
  for at, (form, motion) in drawn {
    history.add(rule, :site(Site { form, fate: :forgotten }), at)
    history.add(rule, :bystander(:kept), at)
    motions.extend([if motion is :to_line(_) { :stays } else { motion }, :stays])
  }

  files = after_moves(history.after, motions)
  found = history.review(rule, files)
  expect found.changes.size == 1 and suggested_lines(found) == forgotten_lines(files)
}

// More that can happen to a call's statement.
type Upheaval =
  | plain(Line)
  | rewritten(Form)
  | deleted(Form)
  | written_in_old_form
  | done_earlier(Form)

type Upheavals = List<(Upheaval, Motion)> where it.size <= 14

test "a call that was edited or is new is never suggested, whatever else happened" (
  rule: Rewriting,
  drawn: Upheavals,
) {
  var history = History {}
  for at, (upheaval, _) in drawn {
    match upheaval {
      :plain(line) => history.add(rule, line, at)
      :rewritten(form) => {
        history.before.push(form.holding(rule.before, at))
        history.after.push(Statement { text: form.holding(rule.before.replace("X", "X + 1"), at) })
      }
      :deleted(form) => history.before.push(form.holding(rule.before, at))
      :written_in_old_form =>
        history.after.push(Statement { text: Form.assigned.holding(rule.before, at) })
      :done_earlier(form) => if rule is not :swap {
        history.before.push(form.holding(rule.after, at))
        history.after.push(Statement { text: form.holding(rule.after, at), is_untouched: true })
      }
    }
  }

  // Nothing tells an edited statement from an old one that reads the same, and may have moved
  // there.
  for edit statement in history.after {
    if history.before.has(statement.text) { statement.is_untouched = true }
  }

  files = after_moves(history.after, drawn.map(((_, motion)) => motion))
  found = history.review(rule, files)
  first = Statement { text: "", edited_from: first_edits(rule).0 }
  statements: List<List<Statement>> = [[first, first], files[0], files[1]]
  for omission in found.changes.flat_map(change => copy change.omissions) {
    file = ["0.py", "1.py", "2.py"].find(omission.place.source.name) else panic("there are three")
    statement = statements[file][omission.place.line() - 1]

    // Another change may be about something that the rule left alone, such as an argument.
    code = syntax.unparse(omission.place.code())
    is_spared =
      statement.edited_from is some(was) and was.contains(code) and not code.contains("convert(")
    expect statement.is_untouched or is_spared
  }
}

test "a statement that moves past the edits loses none of them, whether or not it's edited too" (
  rule: Rewriting,
  lines: Lines,
  fate: Fate,
  ends: (Position, Position),
) {
  // With nothing else added or removed, it can't be taken for an edit of another statement.
  var others = lines.filter(line => line is not :bystander(:added | :removed))
  from = min(ends.0, others.size)
  others.insert(from, :site(Site { form: :assigned, fate }))
  history = history_of(rule, others)
  motions =
    List.filled_by(others.size, at => if at == from { Motion.to_line(ends.1) } else { :stays })
  files = after_moves(history.after, motions)
  found = history.review(rule, files)
  expect found.changes.map(change => change.lesson.examples.size) == [2 + history.edit_count]
  expect suggested_lines(found) == forgotten_lines(files)
}

test "a statement isn't paired with one that only landed in its place" {
  forms = [Form.repeated, :repeated, :also_twice, :assigned, :assigned, :assigned, :also_twice]
  lines = List.filled_by(forms.size, at => {
    Line.site(Site { form: forms[at], fate: if at is 2 | 4 { :forgotten } else { :edited } })
  })

  history = history_of(:name_argument, lines)
  files = after_moves(history.after, [:stays, :stays, :stays, :stays, :to_line(1)])
  expect history.review(:name_argument, files).changes.map(it => it.lesson.examples.size) == [7]
}

// What stands around some statements. `;` stands for a new line, and N for a number.
table Home  | heading: Str                            | indent: Str | ending: Str {
  top       | ""                                      | ""          | ""
  function  | "def runN():"                           | " "         | ""
  renamed   | "def startN():"                         | " "         | ""
  coroutine | "async def runN():"                     | " "         | ""
  method    | "class TaxN:; def runN(self):"          | "  "        | ""
  branch    | "if readyN:"                            | " "         | ""
  later     | "if firstN: skipN();elif readyN:"       | " "         | ""
  locked    | "with lockN:"                           | " "         | ""
  guarded   | "try:"                                  | " "         | "finally: closeN()"
  handler   | "try: openN();except A: pass;except B:" | " "         | ""
  reordered | "try: openN();except B:"                | " "         | "except A: pass"
}

// Unlike a `Form`, each of these is unique, so there's no doubt what became of it.
table Use  | text: Str {
  alone    | "X"
  assigned | "vN = X"
  argument | "showN(1, X)"
  heading  | "for iN in X: goN()"
}

type Uses = List<(Use, Fate)> where 1 <= it.size <= 4
data Relocation { from: Home, to: Home, is_to_other_file: Bool, uses: Uses }
type Relocations = List<Relocation> where it.size <= 3

fn Home.holding(self, statements: [Statement], number: Int) -> List<Statement> {
  indented = statements.map(it => Statement { ..it, text: "{@indent}{it.text}" })
  statements_of(@heading, number) + indented + statements_of(@ending, number)
}

fn statements_of(sample: Str, number: Int) -> List<Statement> {
  filled(sample, number).split('\n').map(line => Statement { text: line })
}

test "every edit supports the change and none teaches a removal, wherever its statement went" (
  rule: Rewriting,
  relocations: Relocations,
) {
  var history = History {}, files: List<List<Statement>> = [[], []]
  for number, relocation in relocations {
    var before = List<Statement>(), after = List<Statement>()
    for at, (use, fate) in relocation.uses {
      was = with_call(use.text, rule.before, 10 * number + at)
      meant = with_call(use.text, rule.after, 10 * number + at)
      before.push(Statement { text: was })
      if fate is :edited { history.edit_count += 1 }
      after.push(
        if fate is :edited {
          Statement { text: meant }
        } else {
          Statement { text: was, call_count: 1 }
        }
      )
    }

    history.before.append(relocation.from.holding(before, number).map(it => copy it.text))
    files[if relocation.is_to_other_file { 1 } else { 0 }].append(
      relocation.to.holding(after, number)
    )

    // A statement that lands just where another one left would be taken for an edit of it.
    history.before.push("kept{number}()")
    files[0].push(Statement { text: "kept{number}()" })
  }

  // Two relocations may be a change of their own, but nothing was deleted.
  var found = history.review(rule, files)
  expect found.changes.all(change => not change.lesson.pattern.after.is_empty())
  found.changes.retain(change => change.lesson.examples.any(it => it.after.source.name == "0.py"))
  expect found.changes.map(change => change.lesson.examples.size) == [2 + history.edit_count]
  expect suggested_lines(found) == forgotten_lines(files)
}

// Code around a call, which is reworked without wrapping or unwrapping the call.
table Setting | depth: Int | text: Str {
  alone       | 0          | "X"
  assigned    | 0          | "vN = X"
  annotated   | 0          | "vN: int = X"
  added_to    | 0          | "vN += X"
  returned    | 0          | "return X"
  condition   | 0          | "if X: goN()"
  repeated    | 0          | "while X: goN()"
  context     | 0          | "with X as vN: goN()"
  first       | 1          | "showN(X, 1, 2)"
  last        | 1          | "showN(1, 2, X)"
  named       | 1          | "showN(1, 2, value=X)"
  in_list     | 1          | "vN = [X, 1]"
  in_tuple    | 1          | "vN = (X, 1)"
  first_entry | 1          | "vN = \{'a': X, 'b': 1, 'c': 2}"
  last_entry  | 1          | "vN = \{'b': 1, 'c': 2, 'a': X}"
  left        | 1          | "vN = X + feeN"
  right       | 1          | "vN = feeN + X"
}

type Reworks = List<(Setting, Setting, Bool)> where it.size <= 6

test "a forgotten call is found however the code around it was reworked, and an edited one isn't" (
  rule: Rewriting,
  reworks: Reworks,
) {
  var history = History {}
  for at, (from, drawn, is_edited) in reworks {
    to = if drawn.depth == from.depth { drawn } else { from }
    now = with_call(to.text, if is_edited { rule.after } else { rule.before }, at)
    history.before.push(with_call(from.text, rule.before, at))
    history.after.push(Statement { text: now, call_count: if is_edited { 0 } else { 1 } })

    // A statement that comes to look as its neighbor did would be taken for an edit of that one.
    history.add(rule, :bystander(:kept), at)
  }

  // Two reworks may be a change of their own.
  var found = history.review(rule, [history.after, []])
  found.changes.retain(change => change.lesson.examples.any(it => it.after.source.name == "0.py"))
  expect suggested_lines(found) == forgotten_lines([history.after])
}
