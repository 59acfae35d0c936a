// Follows statements that were moved or indented, or whose file was renamed. They look like a
// removal and an addition, but most of the code in them is as it was.
part of compare

// Call this once, after the last file is added.
pub fn Comparison.follow_moves(edit self) {
  @part_trades(Progress {})
  @pair_definitions()
  (removed, added) = (@removed(), @added())

  // Either statement of a guess may have moved. The new one is followed only if the two have
  // nothing in common, since that has been kept and mustn't be searched twice.
  unrelated = @guesses.filter(guess => guess.is_unrelated())
  displaced = @guesses.map(guess => Loose.of_old(guess.was, guess.first))
  arrived = added + unrelated.map(guess => Loose.of_new(guess.now, guess.first))
  (olds, news) = (nodes_of(removed + displaced), nodes_of(arrived))
  origins = Copies.of_statements(olds)
  var destinations = Copies.of_statements(news)
  @mark_copies(removed, added, origins, edit destinations)
  for node in news { @keep_moved(node, origins) }

  // These removals hold a statement that now stands somewhere else.
  var outlived = Set<Int>()
  lost = statements_in(
    removed.filter(it => @differences[it.difference] is not :moved) + displaced,
    it => {
      if destinations.take_one(it.node) is none { return false }

      words = syntax.words(it.node.code())
      if not words.all(word => template.is_common_literal(word)) { outlived.add(it.difference) }
      true
    },
  )

  gained = statements_in(arrived, it => not origins.like(it.node).is_empty())
  pairs = edited_pairs(lost, gained)
  start = @progress()
  for (old_at, new_at) in pairs {
    @add_moved_pair(lost[old_at], gained[new_at])
    if lost[old_at].node.is_simple() { outlived.add(lost[old_at].difference) }
  }

  @part_trades(start)
  statements =
    unpaired(lost, pairs.map(pair => pair.0)) + unpaired(gained, pairs.map(pair => pair.1))
  @follow_expressions(statements, unrelated)
  outlived.add_all(@follow_reshapings(statements))
  @drop_moves(outlived)
}

// Drops the edits that turned out to be nothing but moves.
fn Comparison.drop_moves(edit self, outlived: Set<Int>) {
  differences = @differences[..]
  @edits.retain(found => {
    is_removal = found.after.code().is_empty()
    any at in found.first..found.end {
      differences[at] is not :moved and not (is_removal and outlived.has(at))
    }
  })
}

// Marks the removals and the additions that have exact copies on the other side as moved.
fn Comparison.mark_copies(
  edit self,
  removed: [Loose],
  added: [Loose],
  origins: Copies,
  edit destinations: Copies,
) {
  for was in removed {
    if destinations.take_one(was.node) is not none { @differences[was.difference] = :moved }
  }

  // Nothing says which of several added copies was moved. If two or more can't have been, they may
  // teach an insertion, so all of them stay.
  var counts = Map<[Token], Int>()
  for now in added { counts.increment(now.node.code()) }
  for now in added {
    removals = origins.like(now.node).size
    if removals > 0 and counts[now.node.code()] < removals + 2 {
      @differences[now.difference] = :moved
    }
  }
}

// As with a node that was wrapped, a moved statement's place has changed but what's in it hasn't.
fn Comparison.keep_moved(edit self, node: Place, origins: Copies) {
  if node.role() is :statement and origins.like(node) is [was, ..] {
    @keep(was.inside(), node.inside())
  } else if node.role() is not :expression {
    for child in node.children() { @keep_moved(child, origins) }
  }
}

// Compares each function or class that was added with one of that name that was removed.
fn Comparison.pair_definitions(edit self) {
  (removed, added) = (@removed(), @added())
  origins = Set.of(removed.map(it => it.node.code()))
  destinations = Set.of(added.map(it => it.node.code()))

  var namesakes = Map<Text, List<Loose>>()
  for was in removed {
    name = syntax.defined_name(was.node.code()) else continue
    if not destinations.has(was.node.code()) { namesakes.get_or_insert(name, []).push(was) }
  }

  start = @progress()
  for now in added {
    if origins.has(now.node.code()) { continue }

    name = syntax.defined_name(now.node.code()) else continue
    edit candidates = namesakes.get(name) else continue
    closest = align.closest(now.node, nodes_of(candidates)) else continue
    was = candidates.remove(closest)
    @differences[was.difference] = :moved
    @differences[now.difference] = :moved
    _ = @add_pair(was.node, now.node)
  }

  @part_trades(start)
}

// Returns the statements in some loose code, apart from imports, and from each one that `is_copied`
// and all that's in it.
fn statements_in(loose: [Loose], is_copied: fn(Loose) -> Bool) -> List<Loose> {
  var found = List<Loose>()
  for outer in loose {
    var at = outer.node.start
    while at < outer.node.end {
      if outer.node.source.tokens[at] is :open(label) and label.role is :statement {
        statement = outer.node_at(at)
        if statement.node.is_import() or is_copied(statement) {
          at = statement.node.end
          continue
        }

        found.push(statement)
      }

      at += 1
    }
  }

  found
}

// Returns the positions of the old and new statements that were edited as they moved.
fn edited_pairs(before: [Loose], after: [Loose]) -> List<(Int, Int)> {
  olds = before.map(was => align.heading_outline(was.node))
  var by_word = Map<Str, Set<Int>>()
  for at, outline in olds {
    for word in outline.words { by_word.get_or_insert(word, Set()).add(at) }
  }

  rare = Set.of(by_word.keys().filter(word => by_word[word].size <= max_rare_uses))
  var pairs = List<(Int, Int)>()
  for new_at, now in after {
    outline = align.heading_outline(now.node)
    candidates = with_rarest_words(outline, by_word).filter(at => {
      olds[at].surely_became(outline)
        and olds[at].shared_percent(outline) > 0
        and (is_recognizable(olds[at], outline, rare) or before[at].node.home() == now.node.home())
        and not (now.node.has_block() and is_nested(before[at].node, now.node))
    })

    old_at = candidates.min_by(at => (-olds[at].shared_percent(outline), at)) else continue
    for word in olds[old_at].words { _ = by_word[word].swap_remove(old_at) }
    pairs.push((old_at, new_at))
  }

  pairs
}

// A word that more of the removed statements have says little about any one of them.
const max_rare_uses = 16

// Outside the function that a statement was in, code that's a little like it may well be unrelated.
fn is_recognizable(before: Outline, after: Outline, rare: Set<Str>) -> Bool {
  shared = before.words.intersection(after.words).filter(it => not template.is_common_literal(it))
  shared.size > 1 and (after.words.has_all(before.words) or shared.has_any(rare))
}

fn unpaired(statements: [Loose], paired: [Int]) -> List<Loose> {
  positions = Set.of(paired)
  var others = List<Loose>()
  for at, statement in statements {
    if not positions.has(at) { others.push(statement) }
  }

  others
}

// Returns a few of the statements that share a word with the outline, the rarer the better.
fn with_rarest_words(outline: Outline, by_word: Map<Str, Set<Int>>) -> List<Int> {
  words =
    outline.words.keys().filter(word => by_word.has(word)).sorted_by(word => by_word[word].size)
  var found = List<Int>()
  for word in words {
    for at in by_word[word] {
      if found.size == align.lookahead { return found }
      found.push_unique(at)
    }
  }

  found
}

// Compares two statements apart from their blocks, whose statements are followed one by one.
fn Comparison.add_moved_pair(edit self, before: Loose, after: Loose) {
  start = @progress()
  if before.node.has_block() {
    new_children = after.node.children()
    for at, child in before.node.children() {
      if not child.has_block() and not new_children[at].has_block() {
        _ = @add_pair(child, new_children[at])
      }
    }
  } else {
    _ = @add_pair(before.node, after.node)
  }

  // One that has a block has moved if it would have, had its calls not been edited.
  if before.node.is_simple() or calls.are_alike_outside(before.node, after.node) {
    for side in [before, after] {
      is_lone = @differences[side.difference] is :removed(_) | :added(_)
      if is_lone and @is_whole(side) { @differences[side.difference] = :moved }
    }
  }

  // To its author, an `if` that became an `elif` was reshaped, and not put in a block.
  if before.node.is_elif() != after.node.is_elif() { return @anchor(start, after.difference) }

  for edit found in @edits[start.edits..] { found.carriers = [before.difference, after.difference] }
}
