// Follows statements that were moved or indented, or whose file was renamed. They look like a
// removal and an addition, but most of the code in them is as it was.
part of compare

// Compares each function or class that was added with one of that name that was removed, in any
// block or file. `align` has paired those within one block, where the name is enough. It can't see
// further, and further off many definitions share a name, so here they have to be alike as well.
fn Comparison.follow_definitions(edit self) {
  (removed, added) = (@removed(), @added())
  origins = Set.of(removed.map(it => it.node.code()))
  destinations = Set.of(added.map(it => it.node.code()))

  var namesakes = Map<Text, List<Loose>>()
  for was in removed {
    name = syntax.defined_name(was.node.code()) else continue
    if not destinations.has(was.node.code()) { namesakes.get_or_insert(name, []).push(was) }
  }

  for now in added {
    if origins.has(now.node.code()) { continue }

    name = syntax.defined_name(now.node.code()) else continue
    edit candidates = namesakes.get(name) else continue
    closest = likeness.closest(now.node, nodes_of(candidates)) else continue
    was = candidates.remove(closest)
    @differences[was.difference] = :moved
    @differences[now.difference] = :moved
    _ = @add_pair(was.node, now.node)
  }
}

// The statements that have no partner yet, as the passes hand them on.
type Strays {
  lost: List<Loose>,
  gained: List<Loose>,
  outlived: Set<Int>,  // the differences that hold an old statement that now stands somewhere else
  guessed: Set<Int>,   // those of the guesses whose statements are both among the strays
}

// Follows the statements that read as they did, and returns the others.
fn Comparison.follow_copies(edit self) -> Strays {
  (removed, added) = (@removed(), @added())

  // Either statement of a guess may have moved. The new one is followed only if the two have
  // nothing in common, since that has been kept and mustn't be searched twice.
  var displaced = List<Loose>(), arrived = copy added, guessed = Set<Int>()
  for guess in @guesses {
    displaced.push(Loose.of_old(guess.was, guess.first))
    if not guess.is_unrelated() { continue }

    arrived.push(Loose.of_new(guess.now, guess.first))
    for at in guess.first..guess.end { guessed.add(at) }
  }

  (olds, news) = (nodes_of(removed + displaced), nodes_of(arrived))
  origins = Copies.of_statements(olds)
  var destinations = Copies.of_statements(news)
  @mark_copies(removed, added, origins, edit destinations)
  for node in news { @keep_moved(node, origins) }

  var outlived = Set<Int>()
  still_removed = removed.filter(it => @differences[it.difference] is not :moved)
  lost = statements_in(still_removed + displaced, it => {
    if destinations.take_one(it.node) is none { return false }

    words = syntax.words(it.node.code())
    if not words.all(word => template.is_common_literal(word)) { outlived.add(it.difference) }
    true
  })

  gained = statements_in(arrived, it => not origins.like(it.node).is_empty())
  Strays { lost, gained, outlived, guessed }
}

// Compares the statements that were edited as they moved, and takes them out of the strays.
fn Comparison.follow_edited_statements(edit self, edit strays: Strays) {
  pairs = edited_pairs(strays.lost, strays.gained)
  for (old_at, new_at) in pairs {
    was = strays.lost[old_at]
    @add_moved_pair(was, strays.gained[new_at])
    if was.node.is_simple() { strays.outlived.add(was.difference) }
  }

  strays.lost = unpaired(strays.lost, pairs.map(pair => pair.0))
  strays.gained = unpaired(strays.gained, pairs.map(pair => pair.1))
}

// Marks the removals and the additions that have exact copies on the other side as moved.
fn Comparison.mark_copies(
  edit self,
  removed: [Loose],
  added: [Loose],
  origins: Copies,
  edit destinations: Copies,
) {
  for was in removed {
    if destinations.take_one(was.node) is not none { @differences[was.difference] = :moved }
  }

  // Nothing says which of several added copies was moved. If two or more can't have been, they may
  // teach an insertion, so all of them stay.
  var counts = Map<[Token], Int>()
  for now in added { counts.increment(now.node.code()) }
  for now in added {
    removals = origins.like(now.node).size
    if removals > 0 and counts[now.node.code()] < removals + 2 {
      @differences[now.difference] = :moved
    }
  }
}

// As with a node that was wrapped, a moved statement's place has changed but what's in it hasn't.
fn Comparison.keep_moved(edit self, node: Place, origins: Copies) {
  if node.role() is :statement and origins.like(node) is [was, ..] {
    @keep(was.inside(), node.inside())
  } else if node.role() is not :expression {
    for child in node.children() { @keep_moved(child, origins) }
  }
}

// Returns the statements in some loose code, apart from imports, and from each one that `is_copied`
// and all that's in it.
fn statements_in(loose: [Loose], is_copied: fn(Loose) -> Bool) -> List<Loose> {
  var found = List<Loose>()
  for outer in loose {
    var at = outer.node.start
    while at < outer.node.end {
      if outer.node.source.tokens[at] is :open(label) and label.role is :statement {
        statement = outer.node_at(at)
        if statement.node.is_import() or is_copied(statement) {
          at = statement.node.end
          continue
        }

        found.push(statement)
      }

      at += 1
    }
  }

  found
}

// Returns the positions of the old and new statements that were edited as they moved.
fn edited_pairs(before: [Loose], after: [Loose]) -> List<(Int, Int)> {
  olds = before.map(was => likeness.heading_outline(was.node))
  var by_word = Map<Str, Set<Int>>()
  for at, outline in olds {
    for word in outline.words { by_word.get_or_insert(word, Set()).add(at) }
  }

  rare = Set.of(by_word.keys().filter(word => by_word[word].size <= max_rare_uses))
  var pairs = List<(Int, Int)>()
  for new_at, now in after {
    outline = likeness.heading_outline(now.node)
    candidates = with_rarest_words(outline, by_word).filter(at => {
      olds[at].is_mostly_kept(outline)
        and olds[at].percent_alike(outline) > 0
        and (is_recognizable(olds[at], outline, rare) or before[at].node.home() == now.node.home())
        and not (now.node.has_block() and is_nested(before[at].node, now.node))
    })

    old_at = candidates.min_by(at => (-olds[at].percent_alike(outline), at)) else continue
    for word in olds[old_at].words { _ = by_word[word].swap_remove(old_at) }
    pairs.push((old_at, new_at))
  }

  pairs
}

// A word that more of the removed statements have says little about any one of them.
const max_rare_uses = 16

// Outside the function that a statement was in, code that's a little like it may well be unrelated.
fn is_recognizable(before: Outline, after: Outline, rare: Set<Str>) -> Bool {
  shared = before.words.intersection(after.words).filter(it => not template.is_common_literal(it))
  shared.size > 1 and (after.words.has_all(before.words) or shared.has_any(rare))
}

fn unpaired(statements: [Loose], paired: [Int]) -> List<Loose> {
  positions = Set.of(paired)
  var others = List<Loose>()
  for at, statement in statements {
    if not positions.has(at) { others.push(statement) }
  }

  others
}

// Returns a few of the statements that share a word with the outline, the rarer the better.
fn with_rarest_words(outline: Outline, by_word: Map<Str, Set<Int>>) -> List<Int> {
  words =
    outline.words.keys().filter(word => by_word.has(word)).sorted_by(word => by_word[word].size)
  var found = List<Int>()
  for word in words {
    for at in by_word[word] {
      if found.size == align.lookahead { return found }
      found.push_unique(at)
    }
  }

  found
}

// Compares two statements apart from their blocks, whose statements are followed one by one.
fn Comparison.add_moved_pair(edit self, before: Loose, after: Loose) {
  start = @progress()
  if before.node.has_block() {
    new_children = after.node.children()
    for at, child in before.node.children() {
      if not child.has_block() and not new_children[at].has_block() {
        _ = @add_pair(child, new_children[at])
      }
    }
  } else {
    _ = @add_pair(before.node, after.node)
  }

  // One that has a block has moved if it would have, had its calls not been edited.
  if before.node.is_simple() or calls.are_alike_outside(before.node, after.node) {
    for side in [before, after] {
      is_lone = @differences[side.difference] is :removed(_) | :added(_)
      if is_lone and @is_whole(side) { @differences[side.difference] = :moved }
    }
  }

  // To its author, an `if` that became an `elif` was reshaped, and not put in a block.
  if before.node.is_elif() != after.node.is_elif() { return @anchor(start, after.difference) }

  for edit found in @edits[start.edits..] { found.carriers = [before.difference, after.difference] }
}
