// Finds the items whose partner in a list isn't what stands in their place. These are `align`'s
// repairs, in its order.
part of align

// A named argument that only moved wasn't overwritten by the one that's now in its place.
fn without_kept_keywords(steps: [Step]) -> List<Step> {
  var olds = Set<[Token]>(), news = Set<[Token]>()
  for step in steps {
    if step is :changed(was, _) | :removed(was) and is_keyword(was) { olds.add(was.code()) }
    if step is :changed(_, now) | :added(now) and is_keyword(now) { news.add(now.code()) }
  }

  steps.flat_map(step => {
    :changed(was, now) = step else return [step]
    if news.has(was.code()) or olds.has(now.code()) { [:removed(was), :added(now)] } else { [step] }
  })
}

fn is_keyword(item: Place) -> Bool { item.label().kind == "keyword" }

// A statement that seems to have changed, and the position of its step.
type Pair { was: Place, now: Place, at: Int }

// Parts the statements of a block that only changed places, whatever they call.
fn without_crossed_pairs(steps: [Step]) -> List<Step> {
  // Statements with the same words may have had their arguments swapped, so they stay.
  var pairs = List<Pair>(), removed = Set<[Token]>(), added = Set<[Token]>()
  for at, step in steps {
    if step is :removed(was) { removed.add(was.code()) }
    if step is :added(now) { added.add(now.code()) }
    if step is :changed(was, now)
        and was.role() is :statement
        and syntax.words(was.code()) != syntax.words(now.code()) {
      pairs.push(Pair { was, now, at })
    }
  }

  // Each old statement may be the new one of another pair. They all moved if that leads back to the
  // start, or from a removal to an addition. Otherwise they were edited, as years are rolled over.
  var by_new_code = Map<[Token], Int>(), seen = Set<Int>(), crossed = Set<Int>()
  for number, pair in pairs { by_new_code[pair.now.code()] = number }
  numbers = List.filled_by(pairs.size, number => number)
  for first in numbers.sorted_by(number => not removed.has(pairs[number].now.code())) {
    var chain = List<Int>(), next: Int? = first
    while next is some(number) and seen.add(number) {
      chain.push(number)
      next = by_new_code.get(pairs[number].was.code())
    }

    (start, end) = (pairs[first].now.code(), pairs[chain.last() else continue].was.code())
    if start == end or (removed.has(start) and added.has(end)) {
      crossed.extend(chain.map(number => pairs[number].at))
    }
  }

  // One of two that traded places may have been edited too.
  for pair in pairs {
    other = pairs[by_new_code.get(pair.was.code()) else continue]
    own = outline_of(other.was)
    if own.percent_alike(outline_of(pair.now)) > own.percent_alike(outline_of(other.now)) {
      crossed.extend([pair.at, other.at])
    }
  }

  var parted = List<Step>()
  for at, step in steps {
    if crossed.has(at) and step is :changed(was, now) {
      parted.extend([:removed(was), :added(now)])
    } else {
      parted.push(step)
    }
  }

  parted
}

// A statement that moved may land just where another one left. This parts two such statements, if
// one of them plainly belongs with a third.
fn without_chance_pairs(steps: [Step]) -> List<Step> {
  removed = steps.filter_map(step => if step is :removed(was) { was } else { none })
  added = steps.filter_map(step => if step is :added(now) { now } else { none })
  steps.flat_map(step => {
    :changed(was, now) = step else return [step]
    is_chance = removed.size + added.size > 0
      and was.is_simple()
      and now.is_simple()
      and not likeness.is_mostly_kept(was, now)
      and not calls.are_split(was, now)
      and (added.first_items(lookahead).any(other => likeness.is_mostly_kept(was, other))
        or removed.first_items(lookahead).any(other => likeness.is_mostly_kept(other, now)))
    if is_chance { [:removed(was), :added(now)] } else { [step] }
  })
}

// Has each function or class compared with the one of its name, wherever that stands in the block
// and however it was edited. One that left its block is found later, by `follow_definitions`.
fn with_namesakes(steps: [Step]) -> List<Step> {
  unsettled = steps.filter(step => step.old_name() != step.new_name())
  old_names = Set.of(unsettled.filter_map(step => step.old_name()))
  new_names = Set.of(unsettled.filter_map(step => step.new_name()))
  parted = steps.flat_map(step => {
    :changed(was, now) = step else return [step]
    (old_name, new_name) = (step.old_name(), step.new_name())
    is_chance = old_name != new_name
      and ((old_name is some(name) and new_names.has(name))
        or (new_name is some(name) and old_names.has(name))
        or (old_name is not none and new_name is not none and not share_a_name(was, now)))
    if is_chance { [:removed(was), :added(now)] } else { [step] }
  })

  joined(parted, namesakes(parted))
}

fn Step.old_name(self) -> Text? {
  if self is :changed(was, _) | :removed(was) { syntax.defined_name(was.code()) } else { none }
}

fn Step.new_name(self) -> Text? {
  if self is :changed(_, now) | :added(now) { syntax.defined_name(now.code()) } else { none }
}

fn share_a_name(before: Place, after: Place) -> Bool {
  syntax.names(before.code()).has_any(syntax.names(after.code()))
}

// Returns the positions of each removal and the addition that has its name. If several have one
// name, as a property's getter and setter do, the most alike go together.
fn namesakes(steps: [Step]) -> List<(Int, Int)> {
  var waiting = Map<Text, List<Int>>(), pairs = List<(Int, Int)>()
  for at, step in steps {
    if step is :removed(_) and step.old_name() is some(name) {
      waiting.get_or_insert(name, []).push(at)
    }
  }

  for at, step in steps {
    :added(now) = step else continue
    edit candidates = waiting.get(step.new_name() else continue) else continue
    if candidates.is_empty() { continue }

    nodes = candidates.first_items(lookahead).map(other => steps[other].lone_node())
    best =
      nodes.find_where(node => node.code() == now.code()) else likeness.closest(now, nodes) else 0
    pairs.push((candidates.remove(best), at))
  }

  pairs
}

// What an old import and a new one need to share, from the surest sign that they're the same one.
table Sign      | needs_uses: Bool | needs_kind: Bool {
  uses_and_kind | true             | true
  uses          | true             | false
  kind          | false            | true
  order         | false            | false
}

// An edited import may share no word with its old form, so this pairs the imports that came and
// went between two unchanged statements. Those that share a sign go in order, if there are as many
// old ones as new ones.
fn with_edited_imports(steps: [Step]) -> List<Step> {
  var removed = Set<[Token]>(), added = Set<[Token]>()
  for step in steps {
    if step is :removed(was) and was.is_import() { removed.add(was.code()) }
    if step is :added(now) and now.is_import() { added.add(now.code()) }
  }

  if removed.is_empty() or added.is_empty() { return steps }

  moved = removed.intersection(added)
  uses = import_uses(steps)
  var pairs = List<(Int, Int)>()
  for run in List.filled_by(steps.size, at => at).chunks_by(at => steps[at] is :same(_, _)) {
    var waiting = run.filter(at => uses.has(at) and not moved.has(steps[at].lone_node().code()))
    for sign in Sign.all {
      groups = waiting.filter(at => uses[at] > 0 or not sign.needs_uses).group_by(at => {
        (
          if sign.needs_uses { uses[at] } else { 0 },
          sign.needs_kind and steps[at].lone_node().label().kind == "Import",
        )
      })

      for _, group in groups {
        olds = group.filter(at => steps[at] is :removed(_))
        news = group.filter(at => steps[at] is :added(_))
        if olds.size != news.size { continue }

        for at, from in olds { pairs.push((from, news[at])) }
        paired = Set.of(group)
        waiting.retain(at => not paired.has(at))
      }
    }
  }

  joined(steps, pairs)
}

// For each import that was removed or added, counts how often its block uses the names in it.
fn import_uses(steps: [Step]) -> Map<Int, Int> {
  var tallies = Map<Bool, Map<Text, Int>>(), uses = Map<Int, Int>()
  for at, step in steps {
    :removed(node) | :added(node) = step else continue
    if not node.is_import() { continue }

    tally = tallies.get_or_insert_by(step is :added(_), () => variables_used(node))
    uses[at] = syntax.words(node.code()).keys().sum(word => tally.get(word.cut('.').0) else 0)
  }

  uses
}

fn variables_used(statement: Place) -> Map<Text, Int> {
  var tally = Map<Text, Int>()
  for token in (statement.parent() else panic("it's in a block")).code() {
    if token is :open(label) and label.kind == "Name" { tally.increment(label.text) }
  }

  tally
}

fn Step.lone_node(self) -> Place {
  :removed(node) | :added(node) = self else panic("it's a removal or an addition")
  node
}

// Makes one item of the removal and the addition at each pair of positions.
fn joined(steps: [Step], pairs: [(Int, Int)]) -> List<Step> {
  var result = copy steps
  for (from, to) in pairs {
    was = result[from].lone_node()
    result[to] = :arrived(was, result[to].lone_node())
    result[from] = :left(was)
  }

  result
}
