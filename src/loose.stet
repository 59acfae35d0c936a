// Loose code is old or new code that has no partner. Each pass that follows moved code starts from
// some of it.
part of compare

// `difference` is the one that the node is in, or is all of.
type Loose { node: Place, difference: Int, is_new: Bool }

fn Loose.of_old(take node: Place, difference: Int) -> Loose {
  Loose { node, difference, is_new: false }
}

fn Loose.of_new(take node: Place, difference: Int) -> Loose {
  Loose { node, difference, is_new: true }
}

fn both_sides(was: Place, now: Place, difference: Int) -> List<Loose> {
  [Loose.of_old(was, difference), Loose.of_new(now, difference)]
}

// Returns the node that opens at a position inside this one.
fn Loose.node_at(self, start: Int) -> Loose {
  Loose { node: @node.node_at(start), difference: @difference, is_new: @is_new }
}

// An old node and a new one may have the same position, since they're in different folders.
type Identity = (Bool, Position)

fn Loose.identity(self) -> Identity { (@is_new, @node.position()) }

fn nodes_of(loose: [Loose]) -> List<Place> { loose.map(it => it.node) }

// Returns the code of each difference that's `wanted`, from the `first` on.
fn Comparison.loose_where(self, wanted: fn(Difference) -> Bool, first: Int = 0) -> List<Loose> {
  var loose = List<Loose>()
  for at in first..@differences.size {
    if not wanted(@differences[at]) { continue }

    match @differences[at] {
      :removed(was) => loose.push(Loose.of_old(was, at))
      :added(now) => loose.push(Loose.of_new(now, at))
      :replaced(was, now) | :only_wrapped(was, now) => loose.append(both_sides(was, now, at))
      :altered | :moved => {}
    }
  }

  loose
}

fn Comparison.removed(self) -> List<Loose> { @loose_where(it => it is :removed(_)) }
fn Comparison.added(self) -> List<Loose> { @loose_where(it => it is :added(_)) }

// Such a statement may turn up anywhere, so it's loose only once moves.stet has failed to find it.
fn Difference.is_lone_statement(self) -> Bool {
  self is :removed(node) | :added(node) and node.role() is :statement
}

// Says whether the code is all that its difference removed, added or replaced.
fn Comparison.is_whole(self, loose: Loose) -> Bool {
  @differences[loose.difference] is not :removed(node) | :added(node)
    or node.position() == loose.node.position()
}
