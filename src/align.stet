// Works out which items of an old list became which items of a new one.
part partners

import diff
import ./calls
import ./likeness { Outline, outline_of }
import ./syntax { Place, Token }

// An item that's compared out of turn has `left` its old place, and `arrived` at its new one.
pub type Step =
  | same(Place, Place)
  | changed(Place, Place)
  | removed(Place)
  | added(Place)
  | left(Place)
  | arrived(Place, Place)

pub fn Step.old_size(self) -> Int {
  if self is :same(was, _) | :changed(was, _) | :removed(was) | :left(was) {
    was.code().size
  } else {
    0
  }
}

pub fn Step.new_size(self) -> Int {
  if self is :same(_, now) | :changed(_, now) | :added(now) | :arrived(_, now) {
    now.code().size
  } else {
    0
  }
}

// How many changed items are looked through for a better partner. This keeps the time linear.
pub const lookahead = 32

// And so does this, which is enough to compare each of 100 old statements with each of 100 new
// ones.
const max_comparisons = 10_000

// Returns steps that cover both lists, in order. Items are paired by their places first, then the
// pairs that are chance are parted, and then what's left over is joined out of turn.
pub fn align(before: [Place], after: [Place]) -> List<Step> {
  // This is about a call's named arguments, which the other repairs leave alone.
  var steps = without_kept_keywords(paired_by_place(before, after))

  // The first follows chains of pairs, so it needs them whole. The second takes the removals and
  // additions that it leaves as rivals.
  steps = without_crossed_pairs(steps)
  steps = without_chance_pairs(steps)

  // These join removals with additions, so they come last. Imports go after definitions, since
  // parting a definition from what stood in its place may free an import.
  steps = with_namesakes(steps)
  with_edited_imports(steps)
}

fn paired_by_place(before: [Place], after: [Place]) -> List<Step> {
  var steps = List<Step>(), old_from = 0, new_from = 0
  for (old_at, new_at) in with_best_copies(before, after, equal_pairs(before, after)) {
    steps.append(pair_up(before[old_from..old_at], after[new_from..new_at]))
    steps.push(:same(before[old_at], after[new_at]))
    old_from = old_at + 1
    new_from = new_at + 1
  }

  steps.append(pair_up(before[old_from..], after[new_from..]))
  steps
}

// Returns the positions of the items that haven't changed.
fn equal_pairs(before: [Place], after: [Place]) -> List<(Int, Int)> {
  var by_diff = List<(Int, Int)>()
  for change in diff.items(before.map(item => item.code()), after.map(item => item.code())) {
    if change is :same(old_at, new_at) { by_diff.push((old_at, new_at)) }
  }

  // Among repeated items, a diff may see a removal and an addition where one item was edited.
  rest = size_in_place(before, after) else return by_diff
  (old_from, new_from) = (before.size - rest, after.size - rest)
  var in_place = by_diff.filter(((old_at, new_at)) => old_at < old_from and new_at < new_from)
  for at, item in before[old_from..] {
    if item.code() == after[new_from + at].code() { in_place.push((old_from + at, new_from + at)) }
  }

  if in_place.size >= by_diff.size { in_place } else { by_diff }
}

// Returns how many of the lists' last items may have kept their places: all of them, or those after
// the imports if it's only imports that came or went.
fn size_in_place(before: [Place], after: [Place]) -> Int? {
  if before.size == after.size { return before.size }
  if before.count(item => not item.is_import()) != after.count(item => not item.is_import()) {
    return none
  }

  min(size_after_imports(before), size_after_imports(after))
}

fn size_after_imports(items: [Place]) -> Int {
  if items.find_last_where(item => item.is_import()) is some(at) {
    items.size - at - 1
  } else {
    items.size
  }
}

// If one of several identical statements was edited, pairing the wrong copies of the others parts
// it from its new form. So each run of such pairs is chosen again, with the edited statements in
// view.
fn with_best_copies(before: [Place], after: [Place], pairs: [(Int, Int)]) -> List<(Int, Int)> {
  if pairs.is_empty() or before[0].role() is not :statement { return pairs }

  spare = unpaired_code(before, pairs.map(pair => pair.0))
    .union(unpaired_code(after, pairs.map(pair => pair.1)))
  var chosen = List<(Int, Int)>(), at = 0
  for run in pairs.chunks_by(pair => spare.has(before[pair.0].code())) {
    (old_from, new_from) = pairs.get(at - 1).map(pair => (pair.0 + 1, pair.1 + 1)) else (0, 0)
    at += run.size
    (old_to, new_to) = pairs.get(at) else (before.size, after.size)
    (olds, news) = (before[old_from..old_to], after[new_from..new_to])
    is_in_doubt = spare.has(before[run[0].0].code()) and run.size < min(olds.size, news.size)
    if is_in_doubt and olds.size * news.size <= max_comparisons {
      chosen.append(best_pairs(olds, news).map(pair => (old_from + pair.0, new_from + pair.1)))
    } else {
      chosen.extend(run)
    }
  }

  chosen
}

fn unpaired_code(items: [Place], paired: [Int]) -> Set<[Token]> {
  positions = Set.of(paired)
  var codes = Set<[Token]>()
  for at, item in items {
    if not positions.has(at) { codes.add(item.code()) }
  }

  codes
}

// Returns as many equal pairs as there can be, chosen so that the items between them are most
// alike.
fn best_pairs(before: [Place], after: [Place]) -> List<(Int, Int)> {
  olds = before.map(item => outline_of(item))
  news = after.map(item => outline_of(item))

  // Each score is for the items from those positions on: its equal pairs, and then its likeness.
  var scores = List.filled(before.size + 1, List.filled(after.size + 1, (0, 0)))
  for old_at in reverse 0..before.size {
    for new_at in reverse 0..after.size {
      (equal, alike) = scores[old_at + 1][new_at + 1]
      paired = if before[old_at].code() == after[new_at].code() {
        (equal + 1, alike)
      } else {
        (was, now) = (olds[old_at], news[new_at])
        score = if was.kind == now.kind {
          pairing_score(was, now)
        } else {
          was.percent_alike_in_any_kind(now)
        }

        (equal, alike + 1 + score)
      }

      scores[old_at][new_at] =
        max(paired, max(scores[old_at + 1][new_at], scores[old_at][new_at + 1]))
    }
  }

  var pairs = List<(Int, Int)>(), old_at = 0, new_at = 0
  while old_at < before.size and new_at < after.size {
    if scores[old_at][new_at] == scores[old_at][new_at + 1] {
      new_at += 1
    } else if scores[old_at][new_at] == scores[old_at + 1][new_at] {
      old_at += 1
    } else {
      if before[old_at].code() == after[new_at].code() { pairs.push((old_at, new_at)) }
      old_at += 1
      new_at += 1
    }
  }

  pairs
}

fn step_between(before: Place, after: Place) -> Step {
  if before.code() == after.code() { :same(before, after) } else { :changed(before, after) }
}

// Definitions of one name go together before any others, so this is above any percent.
const namesake_score = 100 + 1

// Returns 0 for items of a list that are unrelated, and more for those that are likelier partners.
fn pairing_score(one: Outline, other: Outline) -> Int {
  is_namesake = one.kind == other.kind and one.name is not none and one.name == other.name
  if is_namesake { return namesake_score }

  // A wrapper makes a call no less like what it was.
  calls.wrapped_calls(one.node, other.node)
      .map(call => outline_of(call.was).percent_alike_in_any_kind(outline_of(call.now)))
      .max()
    else one.percent_alike(other)
}

// A new import or definition may happen to stand just where some other statement was removed.
fn may_be_edited(before: Place, after: Place) -> Bool {
  before.stands_apart() == after.stands_apart()
    or outline_of(before).shared_count(outline_of(after)) > 0
}

// Pairs the items that lie between two unchanged ones.
fn pair_up(before: [Place], after: [Place]) -> List<Step> {
  if before.size == after.size
      and ((before.size == 1 and may_be_edited(before[0], after[0]))
        or before.all(item => item.role() is :expression)) {
    return List.filled_by(before.size, at => step_between(before[at], after[at]))
  }

  olds = before.map(item => outline_of(item))
  inlined = inlined_calls(before, after)
  news = after.map(item => outline_before_edits(item, inlined))
  var steps = List<Step>(), old_at = 0, new_at = 0
  while old_at < olds.size and new_at < news.size {
    here = pairing_score(olds[old_at], news[new_at])
    later_new = best_score(olds[old_at], news[new_at + 1..])
    later_old = best_score(news[new_at], olds[old_at + 1..])

    // If `x = f(a)` became `return f(a)`, it mustn't be paired with some other assignment.
    is_reworked = here == 0
      and olds[old_at].kind != news[new_at].kind
      and olds[old_at].percent_alike_in_any_kind(news[new_at]) > max(later_new, later_old)
    if is_reworked {
      steps.extend([:removed(before[old_at]), :added(after[new_at])])
      old_at += 1
      new_at += 1
    } else if here > 0 and here >= later_new and here >= later_old {
      steps.push(step_between(before[old_at], after[new_at]))
      old_at += 1
      new_at += 1
    } else if later_new > later_old or (later_old == 0 and after[new_at].stands_apart()) {
      // A new definition goes first, so that it doesn't part a statement from its replacement.
      steps.push(:added(after[new_at]))
      new_at += 1
    } else {
      steps.push(:removed(before[old_at]))
      old_at += 1
    }
  }

  for item in before[old_at..] { steps.push(:removed(item)) }
  for item in after[new_at..] { steps.push(:added(item)) }
  steps
}

// Finds the calls that went into a variable or out of one, as statements were split or joined.
// Each old one is returned under the start of its new form.
fn inlined_calls(before: [Place], after: [Place]) -> Map<Int, Place> {
  var found = Map<Int, Place>()
  if before.size == after.size { return found }

  [olds, news] = [before, after].map(items => {
    items
      .filter(item => item.role() is :statement and not item.stands_apart())
      .flat_map(item => calls.calls_in(item.heading()))
      .group_by(call => calls.spelling(call.place))
  }) else panic("there are two")

  for spelling, candidates in olds {
    if candidates is [was]
        and news.get(spelling) is some([now])
        and variable_of(was.place) != variable_of(now.place) {
      found[now.place.start] = was.place
    }
  }

  found
}

fn variable_of(call: Place) -> Text? { copy (try call.parent()?.variable()).label().text }

// Such statements are paired as they would be if those calls hadn't been edited too.
fn outline_before_edits(node: Place, inlined: Map<Int, Place>) -> Outline {
  if inlined.is_empty() { return outline_of(node) }

  var words = Set<Str>(), at = node.start
  while at < node.end {
    if inlined.get(at) is some(was) {
      words.add_all(syntax.words(was.code()))
      at = node.node_at(at).end
    } else {
      if syntax.word_of(node.source.tokens[at]) is some(word) { words.add(word) }
      at += 1
    }
  }

  Outline { ..outline_of(node), words }
}

fn best_score(outline: Outline, others: [Outline]) -> Int {
  var best = 0
  for other in others.first_items(lookahead) { best = max(best, pairing_score(outline, other)) }
  best
}
