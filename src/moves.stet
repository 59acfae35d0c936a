// Follows statements that were moved or indented, or whose file was renamed. They look like a
// removal and an addition, but nobody has edited the code in them.
part of compare

// Call this once, after the last file is added.
pub fn Comparison.follow_moves(edit self) {
  @pair_definitions()

  removed = @statements(difference => if difference is :removed(node) { node } else { none })
  added = @statements(difference => if difference is :added(node) { node } else { none })
  origins = by_code(removed)
  destinations = by_code(added)
  for (at, node) in removed {
    if destinations.has(node.code()) { @differences[at] = :moved }
  }

  for (at, node) in added {
    if origins.has(node.code()) { @differences[at] = :moved }
    @keep_moved(node, origins)
  }

  differences = @differences[..]
  @edits.retain(found => differences[found.first..found.end].any(each => each is not :moved))
}

// Returns the statements that `pick` finds among the differences, each with its position there.
fn Comparison.statements(self, pick: fn(Difference) -> Place?) -> List<(Int, Place)> {
  var found = List<(Int, Place)>()
  for at, difference in @differences {
    if pick(difference) is some(node) and node.role() is :statement { found.push((at, node)) }
  }

  found
}

// Indexes statements, and those inside them, by their syntax.
fn by_code(statements: [(Int, Place)]) -> Map<[Token], Place> {
  var index = Map<[Token], Place>()
  for (_, statement) in statements {
    code = statement.code()
    for at, token in code {
      if token is :open(label) and label.role is :statement {
        node = statement.node_at(statement.start + at)
        index[code[at..at + node.code().size]] = node
      }
    }
  }

  index
}

// As with a node that was wrapped, a moved statement's place has changed but what's in it hasn't.
fn Comparison.keep_moved(edit self, node: Place, origins: Map<[Token], Place>) {
  if node.role() is :statement and origins.get(node.code()) is some(origin) {
    @keep(origin.inside(), node.inside())
  } else if node.role() is not :expression {
    for child in node.children() { @keep_moved(child, origins) }
  }
}

// Compares each function or class that was added with one of that name that was removed.
fn Comparison.pair_definitions(edit self) {
  removed = @statements(difference => if difference is :removed(node) { node } else { none })
  added = @statements(difference => if difference is :added(node) { node } else { none })
  origins = Set.of(removed.map(((_, node)) => node.code()))
  destinations = Set.of(added.map(((_, node)) => node.code()))

  var namesakes = Map<Text, List<(Int, Place)>>()
  for (at, node) in removed {
    name = syntax.defined_name(node.code()) else continue
    if not destinations.has(node.code()) { namesakes.get_or_insert(name, []).push((at, node)) }
  }

  for (at, node) in added {
    if origins.has(node.code()) { continue }

    name = syntax.defined_name(node.code()) else continue
    edit candidates = namesakes.get(name) else continue
    closest = align.closest(node, candidates.map(((_, candidate)) => candidate)) else continue
    (origin_at, origin) = candidates.remove(closest)
    @differences[origin_at] = :moved
    @differences[at] = :moved
    _ = @add_pair(origin, node)
  }
}
