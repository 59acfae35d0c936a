// Follows statements that were moved or indented, or whose file was renamed. They look like a
// removal and an addition, but most of the code in them is as it was.
part of compare

// Call this once, after the last file is added.
pub fn Comparison.follow_moves(edit self) {
  @part_trades(Progress {})
  @pair_definitions()
  (removed, added) = (@removed_nodes(), @added_nodes())

  // Either statement of a guess may have moved. The new one is followed only if the two have
  // nothing in common, since that has been kept and mustn't be searched twice.
  unrelated = @guesses.filter(guess => guess.is_unrelated())
  displaced = @guesses.map(guess => (guess.first, guess.was))
  arrived = unrelated.map(guess => (guess.first, guess.now))
  (olds, news) = ((removed + displaced).map(it => it.1), (added + arrived).map(it => it.1))
  origins = Copies.of_statements(olds)
  var destinations = Copies.of_statements(news)
  @mark_copies(removed, added, origins, edit destinations)
  for (_, node) in added + arrived { @keep_moved(node, origins) }

  // These removals hold a statement that now stands somewhere else.
  var outlived = Set<Int>()
  lost = strays_in(
    removed.filter(((at, _)) => @differences[at] is not :moved) + displaced,
    stray => {
      if destinations.take_one(stray.statement) is none { return false }

      words = syntax.words(stray.statement.code())
      if not words.all(word => template.is_common_literal(word)) { outlived.add(stray.difference) }
      true
    },
  )

  gained = strays_in(added + arrived, stray => not origins.like(stray.statement).is_empty())
  pairs = edited_pairs(lost, gained)
  start = @progress()
  for (old_at, new_at) in pairs {
    @add_strays(lost[old_at], gained[new_at])
    if lost[old_at].statement.is_simple() { outlived.add(lost[old_at].difference) }
  }

  @part_trades(start)
  (left, came) =
    (unpaired(lost, pairs.map(pair => pair.0)), unpaired(gained, pairs.map(pair => pair.1)))
  @follow_expressions(left.map(it => it.statement), came.map(it => it.statement), unrelated)
  outlived.add_all(@follow_reshapings(left, came))
  @drop_moves(outlived)
}

// Drops the edits that turned out to be nothing but moves.
fn Comparison.drop_moves(edit self, outlived: Set<Int>) {
  differences = @differences[..]
  @edits.retain(found => {
    is_removal = found.after.code().is_empty()
    any at in found.first..found.end {
      differences[at] is not :moved and not (is_removal and outlived.has(at))
    }
  })
}

// Marks the removals and the additions that have exact copies on the other side as moved.
fn Comparison.mark_copies(
  edit self,
  removed: [(Int, Place)],
  added: [(Int, Place)],
  origins: Copies,
  edit destinations: Copies,
) {
  for (at, node) in removed {
    if destinations.take_one(node) is not none { @differences[at] = :moved }
  }

  // Nothing says which of several added copies was moved. If two or more can't have been, they may
  // teach an insertion, so all of them stay.
  var counts = Map<[Token], Int>()
  for (_, node) in added { counts.increment(node.code()) }
  for (at, node) in added {
    removals = origins.like(node).size
    if removals > 0 and counts[node.code()] < removals + 2 { @differences[at] = :moved }
  }
}

fn Comparison.removed_nodes(self) -> List<(Int, Place)> {
  @nodes(difference => if difference is :removed(node) { node } else { none })
}

fn Comparison.added_nodes(self) -> List<(Int, Place)> {
  @nodes(difference => if difference is :added(node) { node } else { none })
}

// Returns the nodes that `pick` finds among the differences, each with its position there.
fn Comparison.nodes(self, pick: fn(Difference) -> Place?) -> List<(Int, Place)> {
  var found = List<(Int, Place)>()
  for at, difference in @differences {
    if pick(difference) is some(node) { found.push((at, node)) }
  }

  found
}

// As with a node that was wrapped, a moved statement's place has changed but what's in it hasn't.
fn Comparison.keep_moved(edit self, node: Place, origins: Copies) {
  if node.role() is :statement and origins.like(node) is [was, ..] {
    @keep(was.inside(), node.inside())
  } else if node.role() is not :expression {
    for child in node.children() { @keep_moved(child, origins) }
  }
}

// Compares each function or class that was added with one of that name that was removed.
fn Comparison.pair_definitions(edit self) {
  (removed, added) = (@removed_nodes(), @added_nodes())
  origins = Set.of(removed.map(((_, node)) => node.code()))
  destinations = Set.of(added.map(((_, node)) => node.code()))

  var namesakes = Map<Text, List<(Int, Place)>>()
  for (at, node) in removed {
    name = syntax.defined_name(node.code()) else continue
    if not destinations.has(node.code()) { namesakes.get_or_insert(name, []).push((at, node)) }
  }

  start = @progress()
  for (at, node) in added {
    if origins.has(node.code()) { continue }

    name = syntax.defined_name(node.code()) else continue
    edit candidates = namesakes.get(name) else continue
    closest = align.closest(node, candidates.map(((_, candidate)) => candidate)) else continue
    (origin_at, origin) = candidates.remove(closest)
    @differences[origin_at] = :moved
    @differences[at] = :moved
    _ = @add_pair(origin, node)
  }

  @part_trades(start)
}

// A statement with no exact copy on the other side, and the removal or the addition that it's in.
type Stray { statement: Place, difference: Int }

// Returns the statements in these nodes, apart from each one that `is_copied` and all that's in it.
fn strays_in(nodes: [(Int, Place)], is_copied: fn(Stray) -> Bool) -> List<Stray> {
  var strays = List<Stray>()
  for (difference, node) in nodes {
    var at = node.start
    while at < node.end {
      if node.source.tokens[at] is :open(label) and label.role is :statement {
        stray = Stray { statement: node.node_at(at), difference }
        if stray.statement.is_import() or is_copied(stray) {
          at = stray.statement.end
          continue
        }

        strays.push(stray)
      }

      at += 1
    }
  }

  strays
}

// Returns the positions of the old and new statements that were edited as they moved.
fn edited_pairs(before: [Stray], after: [Stray]) -> List<(Int, Int)> {
  olds = before.map(stray => align.heading_outline(stray.statement))
  var by_word = Map<Str, Set<Int>>()
  for at, outline in olds {
    for word in outline.words { by_word.get_or_insert(word, Set()).add(at) }
  }

  rare = Set.of(by_word.keys().filter(word => by_word[word].size <= max_rare_uses))
  var pairs = List<(Int, Int)>()
  for new_at, stray in after {
    outline = align.heading_outline(stray.statement)
    candidates = with_rarest_words(outline, by_word).filter(at => {
      olds[at].surely_became(outline)
        and olds[at].shared_percent(outline) > 0
        and (is_recognizable(olds[at], outline, rare)
          or before[at].statement.home() == stray.statement.home())
        and not (stray.statement.has_block() and is_nested(before[at].statement, stray.statement))
    })

    old_at = candidates.min_by(at => (-olds[at].shared_percent(outline), at)) else continue
    for word in olds[old_at].words { _ = by_word[word].swap_remove(old_at) }
    pairs.push((old_at, new_at))
  }

  pairs
}

// A word that more of the removed statements have says little about any one of them.
const max_rare_uses = 16

// Outside the function that a statement was in, code that's a little like it may well be unrelated.
fn is_recognizable(before: Outline, after: Outline, rare: Set<Str>) -> Bool {
  shared = before.words.intersection(after.words).filter(it => not template.is_common_literal(it))
  shared.size > 1 and (after.words.has_all(before.words) or shared.has_any(rare))
}

fn unpaired(strays: [Stray], paired: [Int]) -> List<Stray> {
  positions = Set.of(paired)
  var others = List<Stray>()
  for at, stray in strays {
    if not positions.has(at) { others.push(stray) }
  }

  others
}

// Returns a few of the statements that share a word with the outline, the rarer the better.
fn with_rarest_words(outline: Outline, by_word: Map<Str, Set<Int>>) -> List<Int> {
  words =
    outline.words.keys().filter(word => by_word.has(word)).sorted_by(word => by_word[word].size)
  var found = List<Int>()
  for word in words {
    for at in by_word[word] {
      if found.size == align.lookahead { return found }
      found.push_unique(at)
    }
  }

  found
}

// Compares two statements apart from their blocks, whose statements are followed one by one.
fn Comparison.add_strays(edit self, before: Stray, after: Stray) {
  start = @progress()
  if before.statement.has_block() {
    new_children = after.statement.children()
    for at, child in before.statement.children() {
      if not child.has_block() and not new_children[at].has_block() {
        _ = @add_pair(child, new_children[at])
      }
    }
  } else {
    _ = @add_pair(before.statement, after.statement)
  }

  // One that has a block has moved if it would have, had its calls not been edited.
  if before.statement.is_simple() or calls.are_alike_outside(before.statement, after.statement) {
    for stray in [before, after] {
      if @differences[stray.difference] is :removed(node) | :added(node)
          and node.position() == stray.statement.position() {
        @differences[stray.difference] = :moved
      }
    }
  }

  // To its author, an `if` that became an `elif` was reshaped, and not put in a block.
  if before.statement.is_elif() != after.statement.is_elif() {
    return @anchor(start, after.difference)
  }

  for edit found in @edits[start.edits..] { found.carriers = [before.difference, after.difference] }
}
