import io
import ./samples {
  Rewriting, Texts, disk_with, file_number, filled, listings, reviewed, statement_after, suggested,
  two_edits, unchanged,
}
import ./syntax { Token }

// Where a call, X, stands.
table Setting | text: Str {
  assigned    | "vN = X"
  returned    | "return X"
  alone       | "X"
  argument    | "showN(1, X)"
  condition   | "if X > limitN: pass"
  entry       | "tN = \{'kN': [X for iN in rN]}"
}

table Amount | text: Str {
  name       | "aN"
  field      | "aN.total"
  call       | "netN(1)"
  product    | "aN * 2"
}

type Fate = edited | forgotten | done_earlier | edited_otherwise
data Site { setting: Setting, amount: Amount, fate: Fate }

fn Site.line(self, call: Str, number: Int) -> Text {
  filled(@setting.text, number, x: filled(call, number, x: @amount.text, y: "cN"))
}

test "the suggestions are just the forgotten sites, edited as the others were" (
  rule: Rewriting,
  others: List<Site>,
) {
  sites = [
    Site { setting: :assigned, amount: :name, fate: :edited },
    Site { setting: :argument, amount: :product, fate: :edited },
  ] + others
  var before = "", after = "", expected = List<(Int, List<Token>)>()
  for at, site in sites {
    // Once two arguments are swapped, nothing tells a call from one that's still to do.
    if rule is :swap and site.fate is :done_earlier {
      before.add("\n")
      after.add("\n")
      continue
    }

    (was, now) = match site.fate {
      :edited => (rule.before, rule.after)
      :forgotten => (rule.before, rule.before)
      :done_earlier => (rule.after, rule.after)
      :edited_otherwise => (rule.before, "fixedN")
    }

    before.add("{site.line(was, at)}\n")
    after.add("{site.line(now, at)}\n")
    if site.fate is :forgotten {
      expected.push((at + 1, samples.statements(site.line(rule.after, at))))
    }
  }

  [change] = reviewed([(before, after)]).changes else panic("there should be one change")
  expect change.lesson.examples.size == sites.count(site => site.fate is :edited)
  expect change.omissions.map(omission => (omission.place.line(), statement_after(omission)))
    == expected
}

test "a call that was edited in another way isn't suggested for renaming" {
  expect suggested([
    ("f(a)\nf(b)", "g(a)\ng(b)"),
    ("f(c)\nf(d).show(1)", "f(c, legacy=True)\nf(d).show(2)"),
  ]) == ["1.py:2 g"]
}

test "a file that can't be read is skipped, and the review isn't clean"
    with Fs, Disk, FileInfo, FileControl = disk_with([unchanged("x = 1"), two_edits]) {
  Fs.read.answer_next(:failed(:denied))
  found = review("old", "new", Exclusions.of([]))
  expect found.skipped.map(file => file.message) == ["old/0.py: access is denied"]
  expect found.changes.size == 1 and found.exit_code() == 2
}

test "a folder that can't be listed ends the review"
    with Fs, Disk, FileInfo, FileControl = disk_with([two_edits, unchanged("x = 1")]) {
  Fs.denied = [each("old/1.py", "new/1.py")]
  expect review("old", "new", Exclusions.of([])) fails io.Error { reason: :denied, .. }
}

// In these, X is the code that's edited, Y is what stands beside it, and F is the host's name.
table Host | text: Str {
  first    | "F(X, Y)"
  last     | "fx.F(Y, X)"
  by_name  | "F(Y, F_of=X)"
  negated  | "F(-(X), Y)"
  key      | "F[X]"
  entry    | "\{'F': X, 0: Y}"
  operand  | "(X) % F"
}

table Treatment | text: Str {
  wrap          | "Decimal(X)"
  method        | "(X).upper()"
  fallback      | "(X) or ZERO"
}

// Unlike an `Amount`, these are often alike.
table Argument | text: Str {
  amount       | "amount"
  value        | "value"
  unique       | "aN"
  sale_net     | "sale.net"
  credit_net   | "credit.net"
  sale_gross   | "sale.gross"
  product      | "amount * qty"
  call         | "net(aN)"
  other_call   | "gross(aN)"
  literal      | "'USD'"
}

table Neighbor | text: Str {
  name         | "code"
  literal      | "'USD'"
  unique       | "cN"
}

data Use { setting: Setting, argument: Argument, neighbor: Neighbor, fate: Fate, is_first: Bool }

// One kind of edit, which may be made in hosts of several names.
data Job { host: Host, treatment: Treatment }

// Returns a statement's old text and its new text.
fn Job.texts(self, name: Str, use: Use, number: Int) -> Texts {
  (was, now) = match use.fate {
    :edited => ("X", @treatment.text)
    :forgotten => ("X", "X")
    :done_earlier => (@treatment.text, @treatment.text)
    :edited_otherwise => ("X", "fixedN(X)")
  }

  (@statement(name, use, was, number), @statement(name, use, now, number))
}

fn Job.statement(self, name: Str, use: Use, treatment: Str, number: Int) -> Text {
  host = @host.text.replace("F", name).replace("X", treatment)
  filled(use.setting.text, number, x: filled(host, number, use.argument.text, use.neighbor.text))
}

// Reviews the uses, with each in a file of its own, numbered by its position.
fn Job.review(self, uses: [(Str, Use)]) -> Review {
  reviewed(List.filled_by(uses.size, at => @texts(uses[at].0, uses[at].1, at)))
}

fn suggested_files(found: Review) -> List<Int> {
  found.changes.flat_map(change => change.omissions.map(each => file_number(each.place))).sorted()
}

fn positions(uses: [(Str, Use)], wanted: fn(Str, Fate) -> Bool) -> List<Int> {
  List.filled_by(uses.size, at => at).filter(at => wanted(uses[at].0, uses[at].1.fate))
}

// Two edits with nothing in common but their host, though each may look like other edits.
const unlike_edits: List<Use> = [
  Use { setting: :assigned, argument: :amount, neighbor: :name, fate: :edited, is_first: false },
  Use { setting: :alone, argument: :sale_net, neighbor: :literal, fate: :edited, is_first: false },
]

test "the same edit in the same host is one change, whichever arguments look alike" (
  job: Job,
  converts: List<Use>,
  fees: List<Use>?,
) {
  var uses: List<(Str, Use)> = (unlike_edits + converts).map(use => ("convert", use))
  if fees is some(more) { uses.append((unlike_edits + more).map(use => ("fee", use))) }
  uses.sort_by(((_, use)) => not use.is_first)

  found = job.review(uses)
  supports =
    found.changes.map(change => change.lesson.examples.map(it => file_number(it.after)).sorted())
  expected = ["convert", "fee"]
    .map(host => positions(uses, (name, fate) => name == host and fate is :edited))
    .filter(edited => not edited.is_empty())

  // `fx.convert` and `fx.fee` are found as `fx.$1`.
  if job.host is :last {
    expect supports == [positions(uses, (_, fate) => fate is :edited)]
  } else {
    expect supports.sorted() == expected.sorted()
  }

  expect suggested_files(found) == positions(uses, (_, fate) => fate is :forgotten)
  for omission in found.changes.flat_map(change => copy change.omissions) {
    at = file_number(omission.place)
    (_, meant) = job.texts(uses[at].0, Use { ..uses[at].1, fate: :edited }, at)
    expect statement_after(omission) == samples.statements(meant)
  }
}

test "every edit supports the one change, and one more edit hides no other place" (
  job: Job,
  first_two: (Use, Use),
  others: List<(Use, Bool)>,
) {
  var uses: List<(Str, Use)> =
    [first_two.0, first_two.1].map(use => ("convert", Use { ..use, fate: :edited }))
  for (use, is_edited) in others {
    uses.push(("convert", Use { ..use, fate: if is_edited { :edited } else { :forgotten } }))
  }

  uses.sort_by(((_, use)) => not use.is_first)
  earlier = suggested_files(job.review(uses))
  if uses.find_where(((_, use)) => use.fate is :forgotten) is some(at) { uses[at].1.fate = :edited }

  found = job.review(uses)
  forgotten = positions(uses, (_, fate) => fate is :forgotten)
  expect found.changes.map(change => change.lesson.examples.size) == [uses.size - forgotten.size]
  expect earlier.all(at => suggested_files(found).has(at) or not forgotten.has(at))
  expect suggested_files(found).all(at => forgotten.has(at))
}

// The last edit is outside convert's calls, so `amount` has a change of its own as well.
const narrow_and_wide: Texts = (
  "convert(amount, a)\nconvert(value, b)\nshow(amount)",
  "convert(Decimal(amount), a)\nconvert(Decimal(value), b)\nshow(Decimal(amount))",
)

test "a narrow change isn't suggested inside an argument that was just given the same wrapper" {
  all_alike: Texts = (
    "convert(amount, a)\nconvert(amount, b)",
    "convert(Decimal(amount), a)\nconvert(Decimal(amount), b)",
  )
  finished = each("Decimal(amount * qty)", "Decimal(str(amount * qty))")
  expect suggested([
    each(narrow_and_wide, all_alike),
    ("convert(amount * qty, c)", "convert({finished}, c)"),
  ]).is_empty()
}

test "a narrow change isn't suggested inside an argument of its host that was wrapped in another way" {
  expect suggested([
    ("f(amount, a)\nf(amount, b)", "f(Decimal(str(amount)), a)\nf(Decimal(str(amount)), b)"),
    ("f(amount * qty, c)", "f({each("Decimal", "float")}(amount * qty), c)"),
  ]).is_empty()
}

test "a narrow change is suggested beside a finished argument, or inside some other wrapper" {
  expect suggested([
    narrow_and_wide,
    ("convert(paid, fee(amount))", "convert(Decimal(paid), fee(amount))"),
    ("x = amount * qty", "x = abs(amount * qty)"),
  ]) == ["1.py:1 Decimal(amount)", "2.py:1 Decimal(amount)"]
}

// Each drawn use is edited or forgotten, either in convert or in a host of its own.
fn with_strays(drawn: [(Use, Bool, Bool)]) -> List<(Str, Use)> {
  unlike_edits.map(use => ("convert", use)) + drawn.map(((use, is_edited, is_stray)) => {
    name: Str = if is_stray { "strayN" } else { "convert" }
    (name, Use { ..use, fate: if is_edited { :edited } else { :forgotten } })
  })
}

// Returns the file of each suggestion, unless it's for a neighbor that looks like an argument.
fn suggested_arguments(found: Review) -> List<Int> {
  neighbor = samples.expression(Neighbor.literal.text)
  found.changes
    .flat_map(change => change.omissions.filter(omission => omission.place.code() != neighbor))
    .map(omission => file_number(omission.place))
}

test "an edited argument is never suggested, whichever changes are learned" (
  job: Job,
  drawn: List<(Use, Bool, Bool)>,
) {
  uses = with_strays(drawn)
  expect suggested_arguments(job.review(uses)).all(at => uses[at].1.fate is :forgotten)
}

test "an argument that was wrapped in another way isn't suggested, beside edits that are all alike" (
  job: Job,
  alike: Use,
  others: List<Use>,
) {
  uses = [Use { ..alike, fate: :edited }, Use { ..alike, fate: :edited }]
    + others.map(use => Use { ..use, fate: :edited_otherwise })
  expect suggested_arguments(job.review(uses.map(use => ("convert", use)))).is_empty()
}

test "an argument that a narrow change and a wide one both fit is listed once, under the wide one" {
  argument = each("amount", "amount * qty", "net(amount)")
  expect suggested([narrow_and_wide, unchanged("convert({argument}, c)")])
    == ["1.py:1 convert(Decimal({argument}), c)"]
}

test "a narrow change still has the rest of a call that a wide one suggests" {
  expect suggested([narrow_and_wide, unchanged("convert(paid, amount)")]).sorted()
    == ["1.py:1 Decimal(amount)", "1.py:1 convert(Decimal(paid), amount)"]
}

test "a forgotten argument is listed just once, whichever changes are learned" (
  job: Job,
  drawn: List<(Use, Bool, Bool)>,
) {
  uses = with_strays(drawn)
  listed = suggested_arguments(job.review(uses))
  for at in positions(uses, (name, fate) => name == "convert" and fate is :forgotten) {
    expect listed.count(other => other == at) == 1
  }
}

test "a forgotten call inside a forgotten argument is listed too" {
  expect suggested([
    ("f(a)\nf(b)\ng(c)\ng(d)", "f(D(a))\nf(D(b))\ng(D(c))\ng(D(d))"),
    unchanged("f(g(e))"),
  ]).sorted() == ["1.py:1 f(D(g(e)))", "1.py:1 g(D(e))"]
}

test "wrapping a call's argument doesn't hide a forgotten call that is that argument" {
  edits: Texts = ("convert(a, b)\nconvert(c, d)", "convert(D(a), b)\nconvert(D(c), d)")
  expect suggested([edits, ("convert(convert(e, f), g)", "convert(D(convert(e, f)), g)")])
    == ["1.py:1 convert(D(e), f)"]
}

test "a host inside an argument is suggested whether or not the outer one was edited" (
  job: Job,
  outer: Use,
  inner: Use,
  is_edited: Bool,
) {
  var files = List.filled_by(2, at => job.texts("convert", unlike_edits[at], at))
  nested = job.texts("convert", Use { ..inner, setting: :alone, fate: :forgotten }, 3).0
  fate: Fate = if is_edited { :edited } else { :forgotten }
  (before, after) = job.texts("convert", Use { ..outer, argument: :value, fate }, 2)
  files.push((before.replace("value", nested), after.replace("value", nested)))

  found = reviewed(files)
  expect suggested_files(found) == if is_edited { [2] } else { [2, 2] }
}

test "one odd edit at the start of a long sum doesn't hold up the review" {
  lines = List.filled_by(300, at => " + line{at}").join("")
  (before, after) = ("total = wages{lines}", "total = salary{lines}")
  expect suggested([two_edits, (before, after), unchanged("f(c)")]) == ["2.py:1 f(c, day)"]
}

test "a forgotten swap isn't hidden by another change to the argument that it's in" {
  expect suggested([
    ("show(a)\nshow(b)", "show(-a)\nshow(-b)"),
    ("x = f(p, q)\ny = f(r, s)", "x = f(q, p)\ny = f(s, r)"),
    unchanged("show(f(c, d))"),
  ]).sorted() == ["2.py:1 f(d, c)", "2.py:1 show(-f(c, d))"]
}

// Changes to an argument, X. Most bring in no name, and one brings the same as `add_argument`.
table Touch | before: Str | after: Str {
  negate    | "show(X)"   | "show(-X)"
  spread    | "show(X)"   | "show(*X)"
  listed    | "show(X)"   | "show([X])"
  indexed   | "show(X)"   | "show(X[day])"
  wrapped   | "show(X)"   | "show(D(X))"
}

fn twice(call: Str) -> Text {
  "x = {filled(call, x: "a", y: "b")}\nreturn {filled(call, x: "c.net", y: "d")}"
}

test "a place that two different changes forgot is listed under both" (
  outer: Touch,
  inner: Rewriting,
  is_new: Bool,
) {
  forgotten = filled(outer.before, x: filled(inner.before, x: "e", y: "f"))
  was = if is_new { "" } else { forgotten[..] }
  found = reviewed([
    (twice(outer.before), twice(outer.after)),
    (twice(inner.before), twice(inner.after)),
    (was, forgotten),
  ])
  counts = if is_new { (0, 1) } else { (1, 0) }
  expect found.changes.map(change => (change.omissions.size, change.near_misses.size))
    == [counts, counts]
}

test "an argument in new code that a narrow change and a wide one both fit is listed under the wide one" {
  argument = each("amount", "amount * qty", "net(amount)")
  expect listings([narrow_and_wide, ("", "convert({argument}, c)")])
    == ["touched: convert({argument}, c)"]
}

test "an argument that a narrow change and a wide one both insert is suggested twice, or doubted once" {
  edits: Texts = (
    "tax(g(a))\ntax(h(b))\nx = f(c)\nshow(f(d))",
    "tax(g(a, day))\ntax(h(b, day))\nx = f(c, day)\nshow(f(d, day))",
  )

  expect listings([edits, unchanged("tax(f(e))")]) == ["omission: f(e)", "omission: tax(f(e))"]
  expect listings([edits, ("", "tax(f(e))")]) == ["touched: tax(f(e))"]
}

test "a suggestion that was dropped as a repeat doesn't come back as a near miss" {
  expect listings([narrow_and_wide, ("convert(amount, c)", "convert(amount, c)\nx = 1")])
    == ["omission: convert(amount, c)"]
}

test "an edited call isn't a near miss for the argument that a narrow change suggests" {
  expect listings([narrow_and_wide, ("convert(amount, c)", "convert(amount, d)")])
    == ["omission: amount"]
}

test "a narrow change still has the rest of a new call that a wide one lists" {
  expect listings([narrow_and_wide, ("", "convert(paid, amount)")]).sorted()
    == ["touched: amount", "touched: convert(paid, amount)"]
}

test "a narrow change lists nothing inside an argument that the wide one's edit finished" {
  finished: Texts = ("convert(amount * qty, c)", "convert(Decimal(amount * qty), c)")
  expect listings([narrow_and_wide, finished]).is_empty()
}

test "a narrow change has a near miss inside an argument that was wrapped in another way" {
  expect listings([
    ("f(amount, a)\nf(amount, b)", "f(Decimal(amount), a)\nf(Decimal(amount), b)"),
    ("f(amount * qty, c)", "f(float(amount * qty), c)"),
  ]) == ["touched: amount"]
}

test "a new call inside the argument of another new call is listed too" {
  expect listings([
    ("f(a)\nf(b)\ng(c)\ng(d)", "f(D(a))\nf(D(b))\ng(D(c))\ng(D(d))"),
    ("", "f(g(e))"),
  ]).sorted() == ["touched: f(g(e))", "touched: g(e)"]
}

test "an argument in new code is listed just once, whichever changes are learned" (
  job: Job,
  drawn: List<(Use, Bool, Bool)>,
  new_use: Use,
) {
  uses = with_strays(drawn)
  var texts = List.filled_by(uses.size, at => job.texts(uses[at].0, uses[at].1, at))
  texts.push(("", job.texts("convert", Use { ..new_use, fate: :forgotten }, uses.size).1))

  neighbor = samples.expression(Neighbor.literal.text)
  listed = reviewed(texts).changes.flat_map(change => {
    change.omissions.map(it => it.place) + change.near_misses.map(it => it.place)
  })

  expect listed.count(place => file_number(place) == uses.size and place.code() != neighbor) == 1
}

test "a narrow change that shares no edit with the wide one still has a place in its argument" {
  expect listings([
    ("f(a)\nf(g(amount))", "f(D(a))\nf(D(g(amount)))"),
    ("g(amount)\nx = g(amount)", "g(D(amount))\nx = g(D(amount))"),
  ]) == ["touched: amount"]
}

test "a narrow change isn't suggested in a finished argument of a call that was wrapped too" {
  finished = each("round(net(Decimal(amount * qty), c), 2)", "await net(Decimal(amount * qty), c)")
  expect listings([narrow_and_wide, ("x = net(amount * qty, c)", "x = {finished}")])
    == ["touched: amount"]
}
