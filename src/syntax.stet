// Syntax trees, written as tokens: each node is an `open`, then its children, and then a `close`.
// So any run of sibling nodes is a slice, and two pieces of code have the same syntax exactly when
// their slices are equal.
import ./python { Flat, Label, Python, Role, Scope, Validity }

pub type Token = open(Frozen<Label>) | close

// Returns the label of the code's first node.
pub fn label_of(code: [Token]) -> read Label {
  :open(label) = code[0] else panic("code begins with a node")
  label.value
}

// Returns a name or a literal, which is what tells one piece of code from another of its shape.
// `self` and `cls` are too common to count.
pub fn word_of(token: Token) -> Str? {
  :open(label) = token else return none
  is_word = label.role is :identifier or label.kind is "Name" | "Constant"
  if is_word and label.text is not "self" | "cls" { label.text[..] } else { none }
}

pub fn words(code: [Token]) -> Set<Str> { Set.of(code.filter_map(token => word_of(token))) }

// Leaves out the literals.
pub fn names(code: [Token]) -> Set<Str> {
  Set.of(code.filter_map(token => {
    if token is :open(label) and label.kind == "Constant" { none } else { word_of(token) }
  }))
}

// Returns the name of the function or class that the code begins with.
pub fn defined_name(code: [Token]) -> Str? {
  is_definition = label_of(code).kind is "FunctionDef" | "AsyncFunctionDef" | "ClassDef"
  if is_definition { label_of(code[1..]).text[..] } else { none }
}

// Returns `f` if the code begins with a call such as `f(x)` or `a.f(x)`, even as a statement.
pub fn callee_name(code: [Token]) -> Str? {
  if label_of(code).kind == "Expr" { return callee_name(code[1..]) }
  if label_of(code).kind != "Call" { return none }

  last_name(code[1..1 + try first_node_size(code[1..])])
}

// Returns `f` for the node `f` or `a.f`.
pub fn last_name(callee: [Token]) -> Str? {
  match label_of(callee).kind {
    "Name" => label_of(callee).text[..]
    "Attribute" => label_of(callee.last_items(3)).text[..]
    else => none
  }
}

// How many more nodes the code opens than it closes.
pub spec fn depth_of(code: [Token]) -> Int {
  code.sum(token => if token is :close { -1 } else { 1 })
}

// The code opens a node, and closes it with its last token.
pub spec fn is_node(code: [Token]) -> Bool {
  code.size > 0 and depth_of(code) == 0 and every at in 1..code.size { depth_of(code[..at]) > 0 }
}

// The size of the node that the code begins with.
pub spec fn node_size(code: [Token]) -> Int? {
  claim if result is some(size) { 0 < size <= code.size and is_node(code[..size]) }
  claim if result is none {
    every size in 0..=code.size { not is_node(code[..size]) }
  }

  if code.is_empty() { return none }
  if is_node(code) { code.size } else { node_size(code[..code.size - 1]) }
}

// The sizes of the code's first node and of those that follow it under the same parent.
pub spec fn sibling_sizes(code: [Token]) -> [Int] {
  decreases code.size

  size = node_size(code) else return []
  [size] + sibling_sizes(code[size..])
}

// Returns none if there's no node left before the code ends or its parent closes.
pub fn first_node_size(code: [Token]) -> Size? {
  claim if result is some(size) { size <= code.size and is_node(code[..size]) }
  claim every size in 0..=code.size {
    if is_node(code[..size]) { result == size }
  }

  var depth = 0
  for at, token in code {
    depth += if token is :close { -1 } else { 1 }
    if depth < 0 { return none }
    if depth == 0 { return at + 1 }
  }

  none
}

// Returns the code's first node and those that follow it under the same parent.
pub fn siblings(code: [Token]) -> List<[Token]> {
  claim result.map(node => Int(node.size)) == sibling_sizes(code)

  var nodes = List<[Token]>(), rest = code
  while first_node_size(rest) is some(size) {
    invariant nodes.map(node => Int(node.size)) + sibling_sizes(rest) == sibling_sizes(code)

    nodes.push(rest[..size])
    rest = rest[size..]
  }

  nodes
}

// Writes code as Python, in ast's own layout and with its own quotes.
pub fn unparse(code: [Token]) -> Text { Python.unparse(flatten(code)) }

pub fn validity(code: [Token], scope: Scope) -> Validity { Python.validity(flatten(code), scope) }

fn flatten(code: [Token]) -> Flat {
  var flat = Flat { labels: [], codes: [] }
  for token in code {
    match token {
      :open(label) => {
        flat.codes.push(i32(flat.labels.size))
        flat.labels.push(label.value)
      }
      :close => flat.codes.push(-1)
    }
  }

  flat
}

// A parsed file. For the node that opens at a position, `ends` has the position after its close,
// and `parents` has the position where its parent opens.
pub type Source {
  pub readonly name: Text,
  pub readonly tokens: List<Token>,
  lines: List<u32>,
  ends: List<u32>,
  parents: List<u32>,
}

// Sibling nodes in a file. There's usually just one.
pub data Place { source: Frozen<Source>, start: Int, end: Int }
  where 0 <= start <= end <= source.tokens.size

// Returns the file's block of statements.
pub fn parse(name: Str, contents: [u8]) -> Place {
  parsed = Python.parse(contents)
  labels = parsed.tree.labels.map(label => Frozen.of(label))
  size = parsed.tree.codes.size
  var tokens = List<Token>(), ends = List.filled(size, u32(0)), unclosed = List<Int>()
  var parents = List<u32>()
  for at, code in parsed.tree.codes {
    parents.push(u32(unclosed.last() else 0))
    if code >= 0 {
      tokens.push(:open(labels[code]))
      unclosed.push(at)
    } else {
      tokens.push(:close)
      ends[unclosed.pop() else panic("the glue closes only what it opened")] = u32(at + 1)
    }
  }

  source = Source { name, tokens, lines: parsed.lines, ends, parents }
  Place { source: Frozen.of(source), start: 0, end: size }
}

pub fn Place.code(self) -> [Token] { @source.tokens[@start..@end] }
pub fn Place.label(self) -> read Label { label_of(@code()) }
pub fn Place.role(self) -> Role { @label().role }
pub fn Place.is_import(self) -> Bool { @label().kind is "Import" | "ImportFrom" }
pub fn Place.line(self) -> Int { @source.lines[@start] }

// Where a token is. That of a node's first token tells the node from all the others in its folder.
pub data Position { file: Text, at: Int }

Position is Ordered

pub fn Place.position(self) -> Position { @position_at(@start) }
pub fn Place.position_at(self, at: Int) -> Position { Position { file: @source.name, at } }

// Returns the position of each of the place's tokens.
pub fn Place.positions(self) -> List<Position> {
  List.filled_by(@end - @start, offset => @position_at(@start + offset))
}

// Both places have to be in the same folder.
pub fn Place.holds(self, other: Place) -> Bool {
  @source.name == other.source.name and @start <= other.start and other.end <= @end
}

// Returns the node that opens at a position in the same file.
pub fn Place.node_at(self, start: Int) -> Place {
  Place { source: @source, start, end: @source.ends[start] }
}

// Returns none for the whole file. An empty place's parent is the list that it's in.
pub fn Place.parent(self) -> Place? {
  if @start == 0 { none } else { @node_at(@source.parents[@start]) }
}

// The name of a file, and of a function or a class in it.
pub type Home = (Text, Text?)

// Returns the nearest function or class around this place.
pub fn Place.home(self) -> Home {
  var next = @parent()
  while next is some(node) {
    if defined_name(node.code()) is some(name) { return (@source.name, name) }
    next = node.parent()
  }

  (@source.name, none)
}

pub fn Place.children(self) -> List<Place> {
  var children = List<Place>(), at = @start + 1
  while @source.tokens[at] is not :close {
    children.push(@node_at(at))
    at = @source.ends[at]
  }

  children
}

// Returns a node's children as one place.
pub fn Place.inside(self) -> Place { Place { source: @source, start: @start + 1, end: @end - 1 } }

// Returns the empty place at this one's start.
pub fn Place.emptied(self) -> Place { Place { ..self, end: @start } }

pub fn Place.has_block(self) -> Bool {
  @code().any(token => token is :open(label) and label.role is :block)
}

// Returns the tokens before the first block, or all of them.
pub fn Place.heading(self) -> Place {
  size = @code().find_where(token => token is :open(label) and label.role is :block)
  Place { ..self, end: @start + (size else return self) }
}

// Returns `x` for the statement `x = a` or `x: T = a`.
pub fn Place.variable(self) -> Place? {
  target = match @label().kind {
    "Assign" => @node_at(@start + 2)
    "AnnAssign" => @node_at(@start + 1)
    else => return none
  }

  if target.label().kind == "Name" { target } else { none }
}

// Says whether this is an `if` that's all of another's `else`.
pub fn Place.is_elif(self) -> Bool {
  outer = @parent()?.parent() else return false
  @label().kind == "If" and outer.label().kind == "If" and outer.children()[2].inside() == self
}

// Says whether this is a statement that has no block, and isn't an import.
pub fn Place.is_simple(self) -> Bool {
  @role() is :statement and not @is_import() and not @has_block()
}

// An import or a definition comes and goes with its uses, whatever it happens to be next to.
pub fn Place.stands_apart(self) -> Bool { @is_import() or defined_name(@code()) is not none }

// Returns the words of a statement, without those in its blocks.
pub fn Place.heading_words(self) -> Set<Str> {
  var found = Set<Str>(), at = @start
  while at < @end {
    token = @source.tokens[at]
    if word_of(token) is some(word) { found.add(word) }
    at = if token is :open(label) and label.role is :block { @source.ends[at] } else { at + 1 }
  }

  found
}

// Returns the expressions outside any block, outermost first. A name, a literal or a function
// that's called is left out, since it's often typed again by chance.
pub fn Place.expressions(self) -> List<Place> {
  var found = List<Place>(), at = @start
  while at < @end {
    if @source.tokens[at] is :open(label) {
      node = @node_at(at)
      is_callee = @source.tokens[at - 1] is :open(parent) and parent.kind == "Call"
      if label.role is :expression and node.code().size > 2 and not is_callee { found.push(node) }
      if label.role is :block { at = node.end - 1 }
    }

    at += 1
  }

  found
}

// Returns this place without the tokens at either end that the other code has too. What's left
// needn't be whole nodes.
pub fn Place.span_unlike(self, other: [Token]) -> Place {
  var own = @code(), theirs = other
  while not own.is_empty() and own.first() == theirs.first() {
    (own, theirs) = (own[1..], theirs[1..])
  }

  start = @end - own.size
  while not own.is_empty() and own.last() == theirs.last() {
    (own, theirs) = (own[..own.size - 1], theirs[..theirs.size - 1])
  }

  Place { source: @source, start, end: start + own.size }
}

// Finds the first node below this one that has the given syntax.
pub fn Place.find_inside(self, node: [Token]) -> Place? {
  for at in @start + 1..@end {
    if @source.ends[at] == at + node.size and @source.tokens[at..at + node.size] == node {
      return @node_at(at)
    }
  }

  none
}
