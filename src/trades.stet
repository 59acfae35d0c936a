// Parts code that was compared only because calls of different functions traded places, as in
// `f(a) > g(b)` to `g(b) < f(a)`. That can't be told until all the code around it has been seen.
part of compare

// A meeting that was chance. `went` says whether its old code turns up somewhere else, and `came`
// whether its new code stood somewhere else.
type Trade { meeting: Meeting, went: Bool, came: Bool }

// Looks through the code that was compared since the last call.
fn Comparison.part_trades(edit self) {
  @part_trades_since(@parted)
  @parted = @progress()
}

fn Comparison.part_trades_since(edit self, start: Progress) {
  // Of those that have the same differences, only a call or a statement adds to the innermost.
  suspects = replace(edit @meetings, [])
    .chunks_by(meeting => (meeting.first, meeting.end))
    .flat_map(nest => [nest[0]] + nest[1..].filter(it => is_statement_or_call(it.was)))
    .filter(meeting => meeting.has_other_functions())
  if suspects.is_empty() { return }

  nodes = @census_nodes(suspects, start.differences)
  census = Census.of(nodes, suspects)

  // Each meeting comes after those inside it.
  var trades = Map<Int, Frozen<Trade>>()
  for meeting in reverse suspects {
    if trades.has(meeting.first) { continue }

    trade = census.trade(meeting) else continue
    shared = Frozen.of(trade)
    for at in meeting.first..meeting.end { trades[at] = shared }
    @part(meeting)

    // Unlike code that was wrapped or pulled out, this is used just as it was.
    if trade.went and trade.came and census.origin(meeting.now) is some(was) {
      @keep(was, meeting.now)
    }
  }

  if not trades.is_empty() { @forget(trades, start) }
}

fn is_statement_or_call(node: Place) -> Bool {
  node.role() is :statement or node.label().kind == "Call"
}

// Leaves the differences that there would be, had the two not been compared.
fn Comparison.part(edit self, meeting: Meeting) {
  for at in meeting.first..meeting.end { @differences[at] = :moved }
  if meeting.was.role() is :statement or meeting.was.has_block() {
    @differences.extend([:removed(meeting.was), :added(meeting.now)])
  } else {
    @differences[meeting.first] = :replaced(meeting.was, meeting.now)
  }
}

// Drops what was found inside the trades, which are given by the differences that they had.
fn Comparison.forget(edit self, trades: Map<Int, Frozen<Trade>>, start: Progress) {
  @guesses.retain(guess => not is_traded(guess.now, guess.first, trades))
  edited_calls = @edited_calls.split_off(start.edited_calls)
  @edited_calls.append(
    edited_calls.filter(it => not is_traded(it.whole.after, it.whole.first, trades))
  )

  // An edit around a trade stays only if it has both ends of each move, as a swap of arguments has.
  edits = @edits.split_off(start.edits)
  @edits.append(edits.filter(found => {
    var went = Set<Text>(), came = Set<Text>()
    for at in found.first..found.end {
      trade = trades.get(at) else continue
      if trade.meeting.now.holds(found.after) { return false }
      if at != trade.meeting.first { continue }

      if trade.went { went.extend(calls.functions_in(trade.meeting.was)) }
      if trade.came { came.extend(calls.functions_in(trade.meeting.now)) }
    }

    (went.is_empty() or Set.of(calls.functions_in(found.after)).has_all(went))
      and (came.is_empty() or Set.of(calls.functions_in(found.before)).has_all(came))
  }))
}

fn is_traded(now: Place, difference: Int, trades: Map<Int, Frozen<Trade>>) -> Bool {
  trades.get(difference) is some(trade) and trade.meeting.now.holds(now)
}

// Says whether each side has a function that the other lacks, or just one side has any. A
// definition stays with the one of its name.
fn Meeting.has_other_functions(self) -> Bool {
  if syntax.defined_name(@was.code()) is some(name) {
    return syntax.defined_name(@now.code()) != name
  }

  (olds, news) = (Set.of(calls.functions_in(@was)), Set.of(calls.functions_in(@now)))
  olds.is_empty() != news.is_empty() or not (olds.has_all(news) or news.has_all(olds))
}

// A renaming keeps most of the words apart from the functions' names. Unwrapping counts too.
fn Meeting.looks_renamed_or_wrapped(self) -> Bool {
  functions = Set.of(calls.functions_in(@was).flat_map(it => it.split('.').map(word => copy word)))
  rest = syntax.words(@was.code()).filter(word => not functions.has(word))
  likeness.keeps_two_thirds(rest, syntax.words(@now.code()))
    or shared_whole(@was, @now) is not none
    or calls.are_nested_calls(@was, @now)
}

// Returns all the code that may have moved: the suspects', and whatever was removed, added or
// replaced from this difference on. It's in the order of its differences.
fn Comparison.census_nodes(self, suspects: [Meeting], first: Int) -> List<Loose> {
  var nodes = suspects.flat_map(it => both_sides(it.was, it.now, it.first))
  kinds = Set.of(nodes.map(it => copy it.node.label().kind))
  for outer in @loose_where(it => it is not :only_wrapped(_, _), first) {
    for at, token in outer.node.code() {
      if token is :open(label) and not label.kind.is_empty() and kinds.has(label.kind) {
        nodes.push(outer.node_at(outer.node.start + at))
      }
    }
  }

  var seen = Set<Identity>()
  nodes.filter(it => seen.add(it.identity())).sorted_by(it => it.difference)
}

// The old and the new nodes that have something in common.
type Peers { olds: List<Loose> = [], news: List<Loose> = [] }

fn Peers.add(edit self, loose: Loose) {
  if loose.is_new { @news.push(loose) } else { @olds.push(loose) }
}

// Returns the nodes on the other side, unless they're too few to account for all on this one.
fn Peers.across(self, is_new: Bool) -> [Loose] {
  (own, others) = if is_new { (@news[..], @olds[..]) } else { (@olds[..], @news[..]) }
  if others.size >= own.size { others } else { [] }
}

// A statement or a call may have moved anywhere if it reads as it did. Other code is only followed
// within a function. `by_function` has the nodes of each kind by the first function that they call,
// and `rivals` has what each suspect met.
type Census {
  by_code: Map<(Home?, [Token]), Peers>,
  by_function: Map<(Home, Text, Text), Peers>,
  rivals: Map<Identity, Place>,
}

fn code_key(node: Place) -> (Home?, [Token]) {
  (if is_statement_or_call(node) { none } else { node.home() }, node.code())
}

fn function_key(node: Place) -> (Home, Text, Text)? {
  (node.home(), node.label().kind, copy try calls.functions_in(node).first())
}

fn Census.of(nodes: [Loose], suspects: [Meeting]) -> Census {
  sizes = Set.of(suspects.flat_map(it => [it.was.code().size, it.now.code().size]))
  var census = Census { by_code: Map(), by_function: Map(), rivals: Map() }
  for meeting in suspects {
    census.rivals[(false, meeting.was.position())] = meeting.now
    census.rivals[(true, meeting.now.position())] = meeting.was
  }

  for loose in nodes {
    if sizes.has(loose.node.code().size) {
      census.by_code.get_or_insert(code_key(loose.node), Peers {}).add(loose)
    }

    if function_key(loose.node) is some(key) {
      census.by_function.get_or_insert(key, Peers {}).add(loose)
    }
  }

  census
}

// One side's having moved will do if it has a call, and the two don't look like an edit.
fn Census.trade(self, meeting: Meeting) -> Trade? {
  (went, came) = (
    @has_moved(meeting.was, meeting.now, false, meeting.first),
    @has_moved(meeting.now, meeting.was, true, meeting.first),
  )

  mover = if went { meeting.was } else if came { meeting.now } else { return none }
  is_trade = (went and came)
    or not (calls.functions_in(mover).is_empty() or meeting.looks_renamed_or_wrapped())
  if is_trade { Trade { meeting, went, came } } else { none }
}

// Says whether a node has a copy on the other side, or an edited form that's more like it than the
// `rival` that it met.
fn Census.has_moved(self, node: Place, rival: Place, is_new: Bool, difference: Int) -> Bool {
  if not @by_code[code_key(node)].across(is_new).is_empty() { return true }

  key = function_key(node) else return false
  peers = @by_function[key].across(is_new)
  nearest = peers.partition_point(other => other.difference < difference)
  nearby = peers[max(nearest - align.lookahead / 2, 0)..].first_items(align.lookahead)

  // If the rival moved, this may have taken its place, even in another function.
  opposite = @by_code[code_key(rival)].across(not is_new)
    .first_items(align.lookahead)
    .filter_map(other => copy try @rivals.get(other.identity()))
    .filter(other => calls.functions_in(other).first() == key.2)
  (nearby.map(other => other.node) + opposite).any(
    other => not rival.holds(other) and likeness.is_closer(node, other, rival)
  )
}

// Returns some old code that reads as this new code does.
fn Census.origin(self, now: Place) -> Place? {
  (try @by_code[code_key(now)].across(true).first()).node
}
