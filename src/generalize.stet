// Finds what several pieces of code have in common (anti-unification). Where they differ there's a
// blank, and wherever they differ in the same way it's the same blank. That's how the blanks of a
// replacement are tied to those of its match.
import ./keywords
import ./pattern { Pattern }
import ./syntax { Token }
import ./template { Extent, Piece }

// The code that each example has at one position.
type Column = List<[Token]>

// `is_loose` makes one blank of code that shares nothing but its shape, so that `a.b` and `c.d`
// give `$1` and not `$1.$2`. Where lists differ in length, their items are lined up from the front
// or from the back, and the rest is a run. `is_coarse` makes one blank of an inner node that has a
// run, for edits that drop both `g(a)` and `g(a, b)` whole.
table Style        | is_loose: Bool | is_from_front: Bool | is_coarse: Bool {
  loose_from_front | true           | true                | false
  loose_from_back  | true           | false               | false
  exact_from_front | false          | true                | false
  exact_from_back  | false          | false               | false
  coarse           | true           | true                | true
}

type Writer {
  style: Style,
  is_replacement: Bool = false,
  numbers: Map<List<List<Token>>, Int> = Map(),
  pieces: List<Piece> = [],
}

fn key_of(column: Column) -> List<List<Token>> { column.map(code => copy code) }

fn Writer.add_blank(edit self, column: Column, extent: Extent) {
  next = @numbers.size + 1
  number = @numbers.get_or_insert(key_of(column), next)
  @pieces.push(:blank(number, extent))
}

fn Writer.add_siblings(edit self, column: Column) {
  lists = column.map(code => syntax.siblings(code))
  shortest = lists.map(list => list.size).min() else panic("there's an example")
  has_run = lists.any(list => list.size > shortest)
  (front, back) = if has_run and not @style.is_from_front { (0, shortest) } else { (shortest, 0) }
  for at in 0..front { @add_child(lists.map(list => list[at])) }
  if has_run {
    var runs = Column()
    for at, list in lists {
      start = list.first_items(front).sum(node => node.size)
      runs.push(column[at][start..column[at].size - list.last_items(back).sum(node => node.size)])
    }

    @add_blank(runs, :run(back))
  }

  for left in reverse 1..=back { @add_child(lists.map(list => list[list.size - left])) }
}

fn Writer.add_child(edit self, column: Column) {
  first = column[0]
  if column.all(code => code == first) {
    for token in first { @pieces.push(:fixed(token)) }
  } else if column.any(code => code[0] != first[0]) {
    @add_blank(column, :one)
  } else if syntax.label_of(first).role is :expression | :statement {
    @add_loosely(column, :one)
  } else {
    @add_parent(column)
  }
}

// Adds nodes that have the same label.
fn Writer.add_parent(edit self, column: Column) {
  contents = column.map(code => code[1..code.size - 1])
  @pieces.push(:fixed(column[0][0]))
  if syntax.label_of(column[0]).role is :block {
    @add_loosely(contents, :run(0))
  } else {
    @add_siblings(contents)
  }

  @pieces.push(:fixed(:close))
}

// Adds a node or a block's statements, as one blank if the style calls for that.
fn Writer.add_loosely(edit self, column: Column, extent: Extent) {
  if @is_replacement and @numbers.has(key_of(column)) { return @add_blank(column, extent) }

  start = @pieces.size
  blank_count = @numbers.size
  if extent is :one { @add_parent(column) } else { @add_siblings(column) }
  if @is_replacement { return }

  is_uneven =
    @style.is_coarse and start > 0 and @pieces[start..].any(piece => piece is :blank(_, :run(_)))
  if is_uneven or (@style.is_loose and template.words(@pieces[start..]).is_empty()) {
    @pieces.truncate(start)
    @numbers.retain((_, number) => number <= blank_count)
    @add_blank(column, extent)
  }
}

// `open(a, 'r')` and `open(b)` may both become `open(…, encoding=e)`, but that doesn't show that
// whatever follows the first argument is meant to go.
fn Writer.drops_optional_code(self, before: [Piece]) -> Bool {
  @numbers.any((values, number) => {
    template.has_blank(before, number)
      and not template.has_blank(@pieces, number)
      and values.any(code => code.is_empty())
  })
}

pub fn template_for(examples: Column) -> List<Piece> {
  var writer = Writer { style: :loose_from_front }
  writer.add_siblings(examples)
  writer.pieces
}

// Returns a pattern that turns each of `befores` into the same item of `afters`, if it finds one.
pub fn pattern_for(befores: Column, afters: Column) -> Pattern? {
  require befores.size == afters.size and befores.size > 0

  var dropped_a_run = false
  for style in Style.all {
    if style.is_coarse and not dropped_a_run { continue }

    var writer = Writer { style }
    writer.add_siblings(befores)
    before = replace(edit writer.pieces, [])
    writer.is_replacement = true
    writer.add_siblings(afters)
    if not afters[0].is_empty() and writer.drops_optional_code(before) {
      dropped_a_run = true
      continue
    }

    found = Pattern.of(before, writer.pieces) else continue
    if every at in 0..befores.size { keywords.explains(found, befores[at], afters[at]) } {
      return found
    }
  }

  none
}
