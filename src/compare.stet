// Compares the old and new versions of files, to find the edits and the code that's untouched.
import ./align { Step }
import ./syntax { Place }
import ./untouched { Untouched }

// The smallest thing that can change: one node that's put in, taken out or altered.
pub type Difference = added(Place) | removed(Place) | altered

// Code that changed, and holds the differences from `first` up to `end`. Edits nest, since it's not
// yet known whether a change is about a name, the call that it's in or the whole statement. An edit
// `is_tight` unless all that changed is inside one smaller edit.
pub data Edit { before: Place, after: Place, first: Int, end: Int, is_tight: Bool }

pub data Comparison {
  differences: List<Difference> = [],
  edits: List<Edit> = [],
  untouched: List<Untouched> = [],
}

// What a node learns from its children: that they're unchanged apart from their blocks, that one
// edit holds all that changed, or that no smaller edit does.
type Finding = nothing | one_edit | more

table Finding.plus(self, other: Finding) -> Finding {
  :nothing | _        => other
  _        | :nothing => self
  _        | _        => :more
}

pub fn Comparison.add_file(edit self, before: Place, after: Place) { _ = @add_pair(before, after) }

fn Comparison.keep(edit self, was: Place, now: Place) {
  @untouched.push(Untouched.of(was, now) else panic("only equal code is kept"))
}

fn Comparison.add_pair(edit self, before: Place, after: Place) -> Finding {
  if before.code() == after.code() {
    @keep(before, after)
    return :nothing
  }

  if before.role() is :block {
    // A change to a statement isn't an edit of the function or the loop around it.
    _ = @add_steps(align.align(before.children(), after.children()))
    return :nothing
  }

  if before.role() is :list {
    return @add_steps(align.align(before.children(), after.children()))
  }

  if before.role() is :identifier | :absent or after.role() is :absent {
    @differences.push(:altered)
    return :more
  }

  first = @differences.size
  finding = @add_contents(before, after)
  if finding is :nothing { return :nothing }

  @edits.push(Edit { before, after, first, end: @differences.size, is_tight: finding is :more })
  :one_edit
}

// Compares what's inside two nodes that differ.
fn Comparison.add_contents(edit self, before: Place, after: Place) -> Finding {
  // `f(x)` to `g(f(x))` isn't a change of f to g and x to f(x), though it has that shape.
  if @keep_if_wrapped(before, after) or before.label().kind != after.label().kind {
    @differences.push(:altered)
    return :more
  }

  var finding: Finding = :nothing
  if before.label() != after.label() {
    @differences.push(:altered)
    finding = :more
  }

  new_children = after.children()
  for at, child in before.children() { finding = finding.plus(@add_pair(child, new_children[at])) }
  finding
}

// Returns whether one of the nodes is found whole inside the other. That node's place has changed,
// but what's inside it is untouched.
fn Comparison.keep_if_wrapped(edit self, before: Place, after: Place) -> Bool {
  if after.find_inside(before.code()) is some(moved) {
    @keep(before.inside(), moved.inside())
  } else if before.find_inside(after.code()) is some(moved) {
    @keep(moved.inside(), after.inside())
  } else {
    return false
  }

  true
}

fn Comparison.add_steps(edit self, steps: [Step]) -> Finding {
  var finding: Finding = :nothing
  for step in steps {
    match step {
      :same(was, now) => @keep(was, now)
      :changed(was, now) => finding = finding.plus(@add_pair(was, now))
      :removed(was) => {
        @differences.push(:removed(was))
        finding = :more
      }
      :added(now) => {
        @differences.push(:added(now))
        finding = :more
      }
    }
  }

  finding
}
