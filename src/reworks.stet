// Follows the expressions that outlast the code around them, as `f(a)` does when `x = f(a)` becomes
// `return f(a)`.
part of compare

// `statements` are those that have no partner. They stand for the `guessed` differences, which
// mustn't be searched again.
fn Comparison.follow_expressions(edit self, statements: [Loose], guessed: Set<Int>) {
  // What's inside code that was only wrapped has been kept already.
  others = @loose_where(it => not it.is_lone_statement() and it is not :only_wrapped(_, _))
  @keep_shared(statements + others.filter(it => not guessed.has(it.difference)))
}

// Keeps each expression in the new code that's in the old code too, within one function. Blocks are
// left out, since their statements have been followed.
fn Comparison.keep_shared(edit self, loose: [Loose]) {
  before = loose.filter_map(it => if it.is_new { none } else { it.node })
  after = loose.filter_map(it => if it.is_new { it.node } else { none })
  var origins = Map<(Home, [Token]), List<Place>>()
  for outer in before {
    home = outer.home()
    for node in outer.expressions() {
      code = outer.code()[node.start - outer.start..node.end - outer.start]
      origins.get_or_insert((home, code), []).push(node)
    }
  }

  for outer in after {
    home = outer.home()
    var searched_to = 0
    for now in outer.expressions() {
      if now.start < searched_to { continue }

      code = outer.code()[now.start - outer.start..now.end - outer.start]
      edit copies = origins.get((home, code)) else continue
      was = copies.pop() else continue

      // If it was wrapped or unwrapped, then its place has changed but what's in it hasn't.
      if nesting(was) == nesting(now) { @keep(was, now) } else { @keep(was.inside(), now.inside()) }
      searched_to = now.end
    }
  }
}

// Counts the expressions around a node.
fn nesting(node: Place) -> Int {
  var count = 0, next = node.parent()
  while next is some(outer) and outer.role() is not :statement {
    if outer.role() is :expression { count += 1 }
    next = outer.parent()
  }

  count
}
