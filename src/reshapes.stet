// Follows the calls that were edited as the code around them changed shape, as when `x = f(a)`
// becomes `return f(a, day)`.
part of compare

// A call in some loose code.
type LooseCall { call: Place, outer: Loose }

// The calls in `size` neighboring differences, or if that's none, in a whole function. Each is
// given by its position among all the loose calls.
type Region { members: List<Int>, size: Int? }

// `statements` are those that have no partner. This returns the differences that hold a call that
// was followed.
fn Comparison.follow_reshapings(edit self, statements: [Loose]) -> Set<Int> {
  // A guess has differences of its own, which stand unless one of its statements was followed.
  var unpaired = Set.of(statements.map(it => it.identity())), void = Set<Int>()
  for guess in @guesses {
    was_stayed = unpaired.swap_remove((false, guess.was.position()))
    now_stayed = unpaired.swap_remove((true, guess.now.position())) or not guess.is_unrelated()
    if not (was_stayed and now_stayed) {
      for at in guess.first..guess.end { void.add(at) }
    }
  }

  loose = statements.filter(it => unpaired.has(it.identity()))
  others = @reshaped_from(0, variables_in(loose)).filter(it => not void.has(it.difference))
  followed = @follow_calls(loose + others, 0)

  // What only seemed to be wrapped or unwrapped mustn't teach that.
  differences = @differences[..]
  @edits.retain(found => {
    found.end > found.first + 1
      or not (followed.has(found.first) and differences[found.first].looks_like_wrapping())
  })

  followed
}

// Says whether one side is the other with something around it, or is around a call like the other.
fn Difference.looks_like_wrapping(self) -> Bool {
  self is :only_wrapped(_, _) or (self is :replaced(was, now) and calls.are_nested_calls(was, now))
}

// Returns the loose code in the differences from this one on, apart from statements that were
// removed or added, and code that was really wrapped or unwrapped.
fn Comparison.reshaped_from(self, first: Int, variables: Variables) -> List<Loose> {
  @loose_where(it => not it.is_lone_statement(), first)
    .chunks_by(it => it.difference)
    .flat_map(sides => {
      is_really_wrapped = sides is [was, now]
        and @differences[was.difference].looks_like_wrapping()
        and not are_split_values(was.node, now.node)
        and not sides.any(it => is_variable(it.node.code(), it, variables))
      if is_really_wrapped { [] } else { copy sides }
    })
}

// Says whether these are the values of statements that were split or joined. `x = pay(f(a))` only
// seems to be unwrapped when it's split into `y = f(a)` and `x = pay(y)`.
fn are_split_values(was: Place, now: Place) -> Bool {
  was.parent() is some(before) and now.parent() is some(after) and calls.are_split(before, after)
}

// Compares the old and new versions of the calls in some loose code, whose edits start at
// `first_edit`. What that finds is no part of those edits, so it can teach a change by itself.
fn Comparison.follow_calls(edit self, loose: [Loose], first_edit: Int) -> Set<Int> {
  found = loose.flat_map(outer => {
    outer.node.expressions()
      .filter(node => node.label().kind == "Call")
      .map(call => LooseCall { call, outer })
  })

  variables = variables_in(loose)
  var compared = Map<Position, Place>(), followed = Set<Int>()
  for (was, now, size) in same_calls(found, regions_of(found, @edits[first_edit..])) {
    if was_compared(was.call, now.call, compared)
        or is_inlining(was, now.call, variables)
        or is_inlining(now, was.call, variables) {
      continue
    }

    start = @progress()
    both = @add_versions(was, now, size)
    @part_trades()
    compared[both.was.position()] = both.now
    followed.extend([was.outer.difference, now.outer.difference])
    _ = @follow_calls(@reshaped_from(start.differences, variables), start.edits)
    @anchor(start, min(was.outer.difference, now.outer.difference))
  }

  followed
}

// The variables that came or went with some loose code, each with whether it's new.
type Variables = Set<(Bool, Home, Text)>

fn variables_in(loose: [Loose]) -> Variables {
  assigned = Set.of(loose.filter_map(it => (it.is_new, it.node.home(), try it.assigned_name())))
  assigned.filter(((is_new, home, name)) => not assigned.has((not is_new, home, name)))
}

// Returns `x` if the code is `x = a`, or is its value.
fn Loose.assigned_name(self) -> Text? {
  variable = @node.variable() else try (try @node.parent()).variable()
  copy variable.label().text
}

// Says whether these tokens of some loose code are a use of such a variable. It's no wrapping if
// `pay(a)` is joined with `a = f(a)`.
fn is_variable(tokens: [Token], outer: Loose, variables: Variables) -> Bool {
  tokens is [:open(label)] | [:open(label), :close]
    and label.kind == "Name"
    and outer.assigned_name() != label.text
    and variables.has((outer.is_new, outer.node.home(), label.text))
}

// Says whether a call differs from its other version only in having such a variable, as `pay(x)`
// does from `pay(f(a))`. That's part of the reshaping, and no edit of `pay`.
fn is_inlining(own: LooseCall, other: Place, variables: Variables) -> Bool {
  is_variable(own.call.span_unlike(other.code()).code(), own.outer, variables)
}

// Says whether two calls are inside code that has been compared.
fn was_compared(was: Place, now: Place, compared: Map<Position, Place>) -> Bool {
  var next: Place? = was
  while next is some(node) {
    if compared.get(node.position()) is some(partner) and partner.holds(now) { return true }
    next = node.parent()
  }

  false
}

// Compares two calls, with as much of the code around them as goes with them, and returns that.
fn Comparison.add_versions(edit self, was: LooseCall, now: LooseCall, size: Int?) -> Versions {
  (before, after) = (was.outer, now.outer)
  if before.node.role() is :statement and calls.are_alike_outside(before.node, after.node) {
    @add_moved_pair(before, after)
    return Versions { was: before.node, now: after.node }
  }

  // Among more differences than these, a larger expression may have come from elsewhere.
  is_one_for_one = size is 1 | 2 and @is_whole(before) and @is_whole(after)
  both = if is_one_for_one and versions_with_wrapper(was, now) is some(wrapped) {
    wrapped
  } else {
    Versions { was: was.call, now: now.call }
  }

  _ = @add_pair(both.was, both.now)
  both
}

// Returns the call and its wrapper, if it was wrapped or unwrapped as well, as from `x = f(a)` to
// `return round(f(b))`. A `yield` is no wrapper, and nor is the `x +` that `x +=` stands for.
fn versions_with_wrapper(was: LooseCall, now: LooseCall) -> Versions? {
  (before, after) = (was.outermost(), now.outermost())
  has_wrapper = (before.start == was.call.start) != (after.start == now.call.start)
    and not are_split_values(before, after)
    and [before, after].all(it => it.label().kind != "Yield")
    and [was, now].all(it => it.outer.node.label().kind != "AugAssign")
    and not calls.wrapped_calls(before, after).is_empty()
  if has_wrapper { Versions { was: before, now: after } } else { none }
}

// Returns the largest expression in the loose code that is the call or holds it.
fn LooseCall.outermost(self) -> Place {
  @outer.node.expressions().first_where(node => node.holds(@call)) else panic("the call is one")
}

// Returns the regions that have a call, each after those inside it.
fn regions_of(found: [LooseCall], edits: [Edit]) -> List<Region> {
  if found.is_empty() { return [] }

  numbers = List.filled_by(found.size, at => at)
  by_difference = numbers.group_by(at => found[at].outer.difference)
  var regions = List<Region>()
  for nest in nests(edits) {
    var members = List<Int>()
    for at in nest[0].first..nest[0].end {
      if by_difference.get(at) is some(more) { members.extend(more) }
    }

    if not members.is_empty() {
      regions.push(Region { members, size: nest[0].end - nest[0].first })
    }
  }

  homes = numbers.group_by(at => found[at].outer.node.home())
  regions + homes.values().map(members => Region { members, size: none })
}

// Returns each old call with its edited form, and the size of the region that they're in. A call
// comes before those inside it.
fn same_calls(found: [LooseCall], regions: [Region]) -> List<(LooseCall, LooseCall, Int?)> {
  // A call that reads as it did wasn't edited.
  var is_paired = List.filled(found.size, false)
  for region in regions {
    for (olds, news) in versions_by(found, region, is_paired, call => copy call.code()) {
      for at in 0..min(olds.size, news.size) {
        (is_paired[olds[at]], is_paired[news[at]]) = (true, true)
      }
    }
  }

  var pairs = List<(LooseCall, LooseCall, Int?)>()
  for region in regions {
    for (olds, news) in versions_by(found, region, is_paired, call => calls.spelling(call)) {
      chosen = if region.size is none {
        alike_calls(found, olds, news)
      } else if olds is [was] and news is [now] {
        [(was, now)]
      } else {
        []
      }

      for (was, now) in chosen {
        (is_paired[was], is_paired[now]) = (true, true)
        pairs.push((found[was], found[now], region.size))
      }
    }
  }

  pairs.sorted_by(((was, _, _)) => (was.outer.difference, was.call.start))
}

// Groups a region's calls that aren't paired yet, and splits each group into the old and the new.
fn versions_by(
  found: [LooseCall],
  region: Region,
  is_paired: [Bool],
  key: fn(Place) -> List<Token>,
) -> List<(List<Int>, List<Int>)> {
  groups = region.members.filter(at => not is_paired[at]).group_by(at => key(found[at].call))
  groups.values().map(group => {
    (group.filter(at => not found[at].outer.is_new), group.filter(at => found[at].outer.is_new))
  })
}

// Calls that stand apart, or among others of their function, have to be alike as well.
fn alike_calls(found: [LooseCall], olds: [Int], news: [Int]) -> List<(Int, Int)> {
  var waiting = lone_calls(found, olds), pairs = List<(Int, Int)>()
  for now in lone_calls(found, news) {
    call = found[now].call
    candidates = waiting.first_items(align.lookahead).map(at => found[at].call)
    closest = likeness.closest(call, candidates) else continue
    if likeness.is_either_mostly_kept(candidates[closest], call) {
      pairs.push((waiting.remove(closest), now))
    }
  }

  pairs
}

// Leaves out the calls that share their loose code with another of these.
fn lone_calls(found: [LooseCall], members: [Int]) -> List<Int> {
  members.chunks_by(at => found[at].outer.node.start).filter_map(run => {
    if run is [only] { only } else { none }
  })
}

// Has the edits and the edited calls since `start` listed where a difference is.
fn Comparison.anchor(edit self, start: Progress, difference: Int) {
  for edit found in @edits[start.edits..] { found.anchor = difference }
  for edit found in @edited_calls[start.edited_calls..] { found.whole.anchor = difference }
}
