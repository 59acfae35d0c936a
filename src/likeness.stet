// Judges how alike two nodes are, by their words: their names and literals. There are two measures.
//
// - `percent_alike` is the share of words that two nodes have in common. It's the same both ways,
//   and is for choosing the best of several partners.
// - `is_mostly_kept` says whether a new node has two thirds of an old one's words, whatever it has
//   gained. It's the stronger sign, for nodes that don't stand in the same place: removing
//   `print(a)` and adding `check(a)` further down isn't an edit.
import ./syntax { Place }

// What's compared. `name` is a function's or a class's.
pub data Outline { node: Place, kind: Str, name: Str?, words: Set<Str> }

pub fn outline_of(node: Place) -> Outline {
  Outline {
    node,
    kind: node.label().kind,
    name: syntax.defined_name(node.code()),
    words: syntax.words(node.code()),
  }
}

// Leaves out the statement's blocks, if it has any.
pub fn heading_outline(statement: Place) -> Outline {
  Outline {
    node: statement,
    kind: statement.label().kind,
    name: none,
    words: statement.heading_words(),
  }
}

pub fn Outline.shared_count(self, other: Outline) -> Int {
  @words.count(word => other.words.has(word))
}

// This much is chance. It's what `a` and `b` get, for their shape alone.
const max_chance_percent = 33

// Returns 0 if it's no more than chance. The shape counts as one shared word, so that nodes with no
// words are alike.
pub fn Outline.percent_alike_in_any_kind(self, other: Outline) -> Int {
  percent = 100 * (2 * @shared_count(other) + 1) / (@words.size + other.words.size + 1)
  if percent > max_chance_percent { percent } else { 0 }
}

// Nodes of different kinds get 0.
pub fn Outline.percent_alike(self, other: Outline) -> Int {
  if @kind == other.kind { @percent_alike_in_any_kind(other) } else { 0 }
}

// Returns the position of the candidate that's most like the node, if any is like it.
pub fn closest(node: Place, candidates: [Place]) -> Int? {
  outline = outline_of(node)
  percents = candidates.map(candidate => outline.percent_alike(outline_of(candidate)))
  at = try percents.find_max_by(percent => percent)
  if percents[at] > 0 { at } else { none }
}

pub fn keeps_two_thirds(before: Set<Str>, after: Set<Str>) -> Bool {
  3 * before.count(word => after.has(word)) >= 2 * before.size
}

// The two have to be of one kind, and there has to be something to keep.
pub fn Outline.is_mostly_kept(self, after: Outline) -> Bool {
  @kind == after.kind and keeps_two_thirds(@words, after.words) and not @words.is_empty()
}

// The same for whole nodes.
pub fn is_mostly_kept(before: Place, after: Place) -> Bool {
  outline_of(before).is_mostly_kept(outline_of(after))
}

// This allows for an edit that dropped much.
pub fn is_either_mostly_kept(one: Place, other: Place) -> Bool {
  is_mostly_kept(one, other) or is_mostly_kept(other, one)
}

// Says whether another node is plainly a better partner for this one than a rival is: it only
// gained or lost words, or one of the two is mostly kept and they have more in common.
pub fn is_closer(node: Place, other: Place, rival: Place) -> Bool {
  (own, theirs) = (outline_of(node), outline_of(other))
  own.shared_count(theirs) == min(own.words.size, theirs.words.size)
    or (is_either_mostly_kept(node, other)
      and own.percent_alike_in_any_kind(theirs) > own.percent_alike_in_any_kind(outline_of(rival)))
}
