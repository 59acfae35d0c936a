// Compares the old and new versions of files, to find the edits and the code that's untouched.
part following, loose, moves, reshapes, reworks, trades

import ./align { Step }
import ./calls { Versions }
import ./copies { Copies }
import ./echoes { Echoes }
import ./likeness { Outline }
import ./syntax { Home, Place, Position, Token }
import ./template
import ./untouched { Untouched }

// The smallest thing that can change: one node that's put in, taken out, replaced by another kind,
// or altered. It was `only_wrapped` if something was put around it or taken off it, and it's
// otherwise as it was. A call that's both wrapped and edited is `replaced`. An addition and a
// removal that turn out to be the same statement both become `moved`.
pub type Difference =
  | added(Place)
  | removed(Place)
  | replaced(Place, Place)
  | only_wrapped(Place, Place)
  | altered
  | moved

// Code that changed, and holds the differences from `first` up to `end`. Edits nest, since it's not
// yet known whether a change is about a name, the call that it's in or the whole statement. An edit
// `is_tight` unless all that changed is inside one smaller edit.
pub data Edit {
  before: Place,
  after: Place,
  first: Int,
  end: Int,
  is_tight: Bool,
  height: Int = 0,             // how deep the edits inside it nest
  carriers: [Int; 2]? = none,  // if its statement moved, the removal and the addition that hold it
  anchor: Int? = none,         // if the code around it was reshaped, the difference for that
}

// Edits are listed in this order. One in reshaped code is found late, but goes where that code is.
pub fn Edit.rank(self) -> Int { @anchor.map(at => at + 1) else @end }

// A long sum nests as deep as it has terms. Trying a pattern for each pair of its levels would take
// minutes, and none of the outer ones is a small edit.
const max_height = 12

// Returns where the old code now stands, if the edit only put something around it.
pub fn Edit.wrapped(self) -> Place? { @after.find_inside(@before.code()) }

// Returns what the edit put around the old code.
pub fn Edit.wrapper(self) -> List<Token>? {
  inner = try @wrapped()
  tokens = @after.source.tokens[..]
  tokens[@after.start..inner.start] + tokens[inner.end..@after.end]
}

// Returns the edits to the arguments of a call that this one wrapped or unwrapped. They're all part
// of its one difference, so they're in no comparison's edits.
pub fn Edit.hidden_parts(self) -> List<Edit> {
  if @before.role() is not :expression { return [] }

  var parts = Comparison {}
  for call in calls.wrapped_calls(@before, @after) { _ = parts.add_pair(call.was, call.now) }
  parts.edits.map(part => Edit { ..part, first: @first, end: @end })
}

pub fn differences_in(examples: [Edit]) -> Set<Int> {
  var held = Set<Int>()
  for example in examples {
    for at in example.first..example.end { held.add(at) }
  }

  held
}

// Splits a comparison's edits into runs that hold the same differences, each from the inside out.
pub fn nests(edits: [Edit]) -> List<[Edit]> { edits.chunks_by(found => (found.first, found.end)) }

// If the call was wrapped or unwrapped, `whole` has the wrapper too.
pub data EditedCall { whole: Edit, call: Versions }

pub data Comparison {
  differences: List<Difference> = [],
  edits: List<Edit> = [],
  edited_calls: List<EditedCall> = [],  // of any height, unless one version holds the other
  untouched: List<Untouched> = [],
  meetings: List<Meeting> = [],    // those that may yet turn out to be chance
  guesses: List<Meeting> = [],     // of unlike statements, either of which may have moved
  parted: Progress = Progress {},  // what had been found when trades were last parted
  echoes: Echoes = Echoes.new(),
}

// How much a comparison had found at some point.
pub data Progress { differences: Int = 0, edits: Int = 0, edited_calls: Int = 0 }

fn Comparison.progress(self) -> Progress {
  Progress { differences: @differences.size, edits: @edits.size, edited_calls: @edited_calls.size }
}

// Nodes that were compared because they stand in the same place, and the differences between them.
pub data Meeting { was: Place, now: Place, first: Int, end: Int }

fn Meeting.is_unrelated(self) -> Bool { not @was.heading_words().has_any(@now.heading_words()) }

// Statements of one size may differ just in their names or numbers, which is a likely edit.
fn is_guess(was: Place, now: Place) -> Bool {
  was.is_simple()
    and now.is_simple()
    and was.code().size != now.code().size
    and not likeness.is_mostly_kept(was, now)
}

// What a node learns from its children: that they're unchanged apart from their blocks, that one
// edit holds all that changed, or that no smaller edit does.
type Finding = nothing | one_edit | more

table Finding.plus(self, other: Finding) -> Finding {
  :nothing | _        => other
  _        | :nothing => self
  _        | _        => :more
}

pub fn Comparison.add_file(edit self, before: Place, after: Place) { _ = @add_pair(before, after) }

// Deleting a file isn't an edit of its statements, but they may have moved to another.
pub fn Comparison.add_deleted_file(edit self, before: Place) {
  for statement in before.children() { @differences.push(:removed(statement)) }
}

// Returns what was added, if it may be an edit of the statement beside it.
pub fn Comparison.additions(self) -> List<Place> {
  @added().filter_map(it => if it.node.stands_apart() { none } else { it.node })
}

fn Comparison.keep(edit self, was: Place, now: Place) {
  @untouched.push(Untouched.of(was, now) else panic("only equal code is kept"))
}

fn Comparison.add_pair(edit self, before: Place, after: Place) -> Finding {
  if before.code() == after.code() {
    @keep(before, after)
    return :nothing
  }

  if before.role() is :block {
    // A change to a statement isn't an edit of the function or the loop around it.
    @add_block(before, after)
    return :nothing
  }

  if before.role() is :list { return @add_steps(@steps_between(before, after)) }

  if before.role() is :identifier | :absent or after.role() is :absent {
    @differences.push(:altered)
    return :more
  }

  (first, first_edit) = (@differences.size, @edits.size)
  finding = @add_contents(before, after)
  @meetings.push(Meeting { was: before, now: after, first, end: @differences.size })
  if finding is :nothing { return :nothing }

  height = @edits[first_edit..].map(inner => inner.height + 1).max() else 0
  whole = Edit { before, after, first, end: @differences.size, is_tight: finding is :more, height }
  if height <= max_height { @edits.push(whole) }
  for call in calls.edited_by(before, after) {
    if shared_whole(before, after) is none { @edited_calls.push(EditedCall { whole, call }) }
  }

  :one_edit
}

// Compares what's inside two nodes that differ.
fn Comparison.add_contents(edit self, before: Place, after: Place) -> Finding {
  // `f(x)` to `g(f(x))` or `g(f(y))` isn't a change of f to g and of x, though it has that shape.
  wrapped = shared_whole(before, after)
  if wrapped is not none
      or before.label().kind != after.label().kind
      or not calls.wrapped_calls(before, after).is_empty()
      or is_nested(before, after) {
    // Statements may have been moved into or out of one that has a block.
    if before.has_block() or after.has_block() {
      return @add_steps([:removed(before), :added(after)])
    }

    // The wrapped node's place has changed, but what's inside it is untouched.
    if wrapped is some((was, now)) { @keep(was.inside(), now.inside()) }
    @differences.push(
      if wrapped is none { :replaced(before, after) } else { :only_wrapped(before, after) }
    )
    return :more
  }

  var finding: Finding = :nothing
  if before.label() != after.label() {
    @differences.push(:altered)
    finding = :more
  }

  new_children = after.children()
  for at, child in before.children() {
    if at == 0 and before.label().kind == "Call" and child.code() == new_children[0].code() {
      // The function that's called is part of the place that changed.
      @keep(child.inside(), new_children[0].inside())
    } else {
      finding = finding.plus(@add_pair(child, new_children[at]))
    }
  }

  finding
}

// If one of the nodes is found whole inside the other, this returns its old place and its new one.
fn shared_whole(before: Place, after: Place) -> (Place, Place)? {
  if after.find_inside(before.code()) is some(moved) { return (before, moved) }
  (try before.find_inside(after.code()), after)
}

// Says whether one of the nodes would be found whole inside the other, but for edits to its calls.
// That's so when `if f(a):` becomes `elif f(b):`, or `f(a) + x` becomes `f(b) + x + y`.
fn is_nested(before: Place, after: Place) -> Bool {
  not calls.are_alike_outside(before.heading(), after)
    and (holds_alike(before, after) or holds_alike(after, before))
}

// Trying every level of a long sum, at each of its levels, would take cubic time.
const max_nesting_tries = 12

fn holds_alike(outer: Place, inner: Place) -> Bool {
  // Any two calls of a function are alike in this way, and wrapping one has rules of its own.
  if inner.label().kind == "Call" and calls.calls_in(inner.children()[0]).is_empty() {
    return false
  }

  var tries = 0
  for at in outer.start + 1..outer.end {
    if outer.source.tokens[at] != inner.code()[0] { continue }
    if calls.are_alike_outside(inner, outer.node_at(at)) { return true }

    tries += 1
    if tries == max_nesting_tries { break }
  }

  false
}

// Returns the untouched code of each file. What was followed in two ways is there just once.
pub fn Comparison.untouched_by_file(self) -> Map<Text, List<Untouched>> {
  var files = Map<Text, List<Untouched>>()
  for name, parts in @untouched.group_by(part => part.now.source.name) {
    edit kept = files.get_or_insert(name, [])
    for part in parts.sorted_by(part => (part.now.start, -part.now.end)) {
      if kept.last() is not some(last) or not last.now.holds(part.now) { kept.push(part) }
    }
  }

  files
}

// Pairs the items of two lists or two blocks.
fn Comparison.steps_between(edit self, before: Place, after: Place) -> List<Step> {
  (olds, news) = (before.children(), after.children())
  @echoes.add_list(olds, news)
  align.align(olds, news)
}

fn Comparison.add_steps(edit self, steps: [Step]) -> Finding {
  var finding: Finding = :nothing
  for step in steps { finding = finding.plus(@add_step(step)) }
  finding
}

fn Comparison.add_step(edit self, step: Step) -> Finding {
  match step {
    :same(was, now) | :changed(was, now) | :arrived(was, now) => {
      first = @differences.size
      finding = @add_pair(was, now)
      if is_guess(was, now) {
        @guesses.push(Meeting { was, now, first, end: @differences.size })
      }

      return finding
    }
    :removed(was) => @differences.push(:removed(was))
    :added(now) => @differences.push(:added(now))
    :left(_) => return :nothing
  }

  :more
}

// A hunk is a run of statements that were put in, taken out or edited, and may be one edit.
type Stretch = unchanged | hunk | apart

fn stretch_of(step: Step) -> Stretch {
  match step {
    :same(_, _) => :unchanged
    :changed(was, now) => if was.has_block() and now.has_block() { :apart } else { :hunk }
    :removed(node) | :added(node) => if node.stands_apart() { :apart } else { :hunk }
    :left(_) | :arrived(_, _) => :apart
  }
}

fn Comparison.add_block(edit self, before: Place, after: Place) {
  steps = @steps_between(before, after)
  @keep_reordered(steps)
  var was = before.inside().emptied(), now = after.inside().emptied(), at = 0
  for stretch in steps.chunks_by(step => stretch_of(step)) {
    was = Place { ..was, start: was.end, end: was.end + stretch.sum(step => step.old_size()) }
    now = Place { ..now, start: now.end, end: now.end + stretch.sum(step => step.new_size()) }
    match stretch_of(stretch[0]) {
      :unchanged => @keep(was, now)
      :apart => _ = @add_steps(stretch)
      :hunk => @add_hunk(was, now, stretch, steps.get(at - 1), steps.get(at + stretch.size))
    }

    at += stretch.size
  }
}

// When statements change places in their block, it's chance which of them seem to have stayed. So
// those that seem to have moved are just as untouched.
fn Comparison.keep_reordered(edit self, steps: [Step]) {
  removed = steps.filter_map(step => if step is :removed(was) { was } else { none })
  var origins = Copies.of(removed)
  for step in steps {
    if step is :added(now) and origins.take_one(now) is some(was) { @keep(was, now) }
  }
}

// Where one of a hunk's steps begins: in the old code, in the new, and among the differences.
data Mark { was: Int, now: Int, difference: Int }

// If a hunk replaces statements with as many unlike ones, this puts each removal by its addition.
fn one_for_one(steps: [Step]) -> List<Step>? {
  removals = steps.filter(step => step is :removed(_))
  additions = steps.filter(step => step is :added(_))
  if 2 * removals.size != steps.size or 2 * additions.size != steps.size { return none }

  List.filled_by(steps.size, at => if at % 2 == 0 { removals[at / 2] } else { additions[at / 2] })
}

// A hunk may be several edits side by side. This returns the shorter runs of its steps that could
// each be one: a statement and its replacement, or an edited statement with what came or went on
// one side of it.
fn parts_of(steps: [Step]) -> List<(Int, Int)> {
  if one_for_one(steps) is not none {
    return if steps.size == 2 {
      []
    } else {
      List.filled_by(steps.size / 2, at => (2 * at, 2 * at + 2))
    }
  }

  var parts = List<(Int, Int)>(), from = 0
  for run in steps.chunks_by(step => step is :changed(_, _)) {
    to = from + run.size
    if run[0] is not :changed(_, _) {
      if from > 0 { parts.push((from - 1, to)) }
      if to < steps.size { parts.push((from, to + 1)) }
    }

    from = to
  }

  parts.filter(((start, end)) => end - start < steps.size)
}

fn Comparison.add_hunk(
  edit self,
  before: Place,
  after: Place,
  steps: [Step],
  previous: read Step?,
  next: read Step?,
) {
  first = @differences.size
  ordered = one_for_one(steps) else copy steps
  var marks: List<Mark> = [Mark { was: before.start, now: after.start, difference: first }]
  for at, step in ordered {
    _ = @add_step(step)
    marks.push(Mark {
      was: marks[at].was + step.old_size(),
      now: marks[at].now + step.new_size(),
      difference: @differences.size,
    })
  }

  if steps.all(step => step is :changed(_, _)) { return }

  for (from, to) in parts_of(ordered) {
    @edits.push(Edit {
      before: Place { ..before, start: marks[from].was, end: marks[to].was },
      after: Place { ..after, start: marks[from].now, end: marks[to].now },
      first: marks[from].difference,
      end: marks[to].difference,
      is_tight: true,
    })
  }

  whole = Edit { before, after, first, end: @differences.size, is_tight: true }
  if not before.code().is_empty() { @edits.push(whole) }

  // Statements that were removed together may each be an example by themselves.
  if after.code().is_empty() and steps.size > 1 {
    for at, step in steps {
      :removed(was) = step else panic("a hunk with no new code has only removals")
      @edits.push(Edit { ..whole, before: was, first: first + at, end: first + at + 1 })
    }
  }

  // New statements are an edit of the one before them or the one after. A lesson takes only one.
  if before.code().is_empty() {
    if previous is some(:same(was, now)) {
      @edits.push(Edit { ..whole, before: was, after: Place { ..after, start: now.start } })
    }

    if next is some(:same(was, now)) {
      @edits.push(Edit { ..whole, before: was, after: Place { ..after, end: now.end } })
    }
  }
}
