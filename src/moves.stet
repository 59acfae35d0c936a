// Follows statements that were moved or indented, or whose file was renamed. They look like a
// removal and an addition, but nobody has edited the code in them.
part of compare

// Call this once, after the last file is added.
pub fn Comparison.follow_moves(edit self) {
  @pair_definitions()

  removed = @statements(difference => if difference is :removed(node) { node } else { none })
  added = @statements(difference => if difference is :added(node) { node } else { none })
  origins = by_code(removed)

  // Each copy that was added accounts for just one that was removed.
  var destinations = by_code(added)
  for (at, node) in removed {
    if edit destinations.get(node.code()) is some(copies) and copies.pop() is not none {
      @differences[at] = :moved
    }
  }

  // Nothing says which of several added copies was moved. If two or more can't have been, they may
  // teach an insertion, so all of them stay.
  var counts = Map<[Token], Int>()
  for (_, node) in added { counts.increment(node.code()) }
  for (at, node) in added {
    if origins.get(node.code()) is some(copies) and counts[node.code()] < copies.size + 2 {
      @differences[at] = :moved
    }

    @keep_moved(node, origins)
  }

  @pair_edited(origins)
  differences = @differences[..]
  @edits.retain(found => differences[found.first..found.end].any(each => each is not :moved))
}

// Returns the statements that `pick` finds among the differences, each with its position there.
fn Comparison.statements(self, pick: fn(Difference) -> Place?) -> List<(Int, Place)> {
  var found = List<(Int, Place)>()
  for at, difference in @differences {
    if pick(difference) is some(node) and node.role() is :statement { found.push((at, node)) }
  }

  found
}

// Indexes statements, and those inside them, by their syntax.
fn by_code(statements: [(Int, Place)]) -> Map<[Token], List<Place>> {
  var index = Map<[Token], List<Place>>()
  for (_, statement) in statements {
    code = statement.code()
    for at, token in code {
      if token is :open(label) and label.role is :statement {
        node = statement.node_at(statement.start + at)
        index.get_or_insert(code[at..at + node.code().size], []).push(node)
      }
    }
  }

  index
}

// As with a node that was wrapped, a moved statement's place has changed but what's in it hasn't.
fn Comparison.keep_moved(edit self, node: Place, origins: Map<[Token], List<Place>>) {
  if node.role() is :statement and origins.get(node.code()) is some(copies) {
    @keep(copies[0].inside(), node.inside())
  } else if node.role() is not :expression {
    for child in node.children() { @keep_moved(child, origins) }
  }
}

// Compares each function or class that was added with one of that name that was removed.
fn Comparison.pair_definitions(edit self) {
  removed = @statements(difference => if difference is :removed(node) { node } else { none })
  added = @statements(difference => if difference is :added(node) { node } else { none })
  origins = Set.of(removed.map(((_, node)) => node.code()))
  destinations = Set.of(added.map(((_, node)) => node.code()))

  var namesakes = Map<Text, List<(Int, Place)>>()
  for (at, node) in removed {
    name = syntax.defined_name(node.code()) else continue
    if not destinations.has(node.code()) { namesakes.get_or_insert(name, []).push((at, node)) }
  }

  for (at, node) in added {
    if origins.has(node.code()) { continue }

    name = syntax.defined_name(node.code()) else continue
    edit candidates = namesakes.get(name) else continue
    closest = align.closest(node, candidates.map(((_, candidate)) => candidate)) else continue
    (origin_at, origin) = candidates.remove(closest)
    @differences[origin_at] = :moved
    @differences[at] = :moved
    _ = @add_pair(origin, node)
  }
}

// An edited statement that changed places with others would otherwise teach a removal. This
// compares each simple statement that was added with one like it that was removed from the same
// function.
fn Comparison.pair_edited(edit self, known: Map<[Token], List<Place>>) {
  removed = @statements(difference => if difference is :removed(node) { node } else { none })
  added = @statements(difference => if difference is :added(node) { node } else { none })
  var origins =
    removed.filter(((_, node)) => node.is_simple()).group_by(((_, node)) => home_of(node))
  for (at, node) in added {
    if not node.is_simple() or known.has(node.code()) { continue }

    edit candidates = origins.get(home_of(node)) else continue
    nearest = candidates.first_items(align.lookahead).map(((_, candidate)) => candidate)
    closest = align.closest(node, nearest) else continue
    if not align.is_surely_edited(nearest[closest], node) { continue }

    (origin_at, origin) = candidates.remove(closest)
    @differences[origin_at] = :moved
    @differences[at] = :moved
    _ = @add_pair(origin, node)
  }
}

// Returns the name of a statement's file, and of the function or class that it's in.
fn home_of(statement: Place) -> (Text, Text?) {
  var next = statement.parent()
  while next is some(node) {
    if syntax.defined_name(node.code()) is some(name) { return (node.source.name, name) }
    next = node.parent()
  }

  (statement.source.name, none)
}
