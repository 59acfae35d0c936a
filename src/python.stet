// Python's own parser and printer. python.py answers the port.

// What a node is to the code around it. A `block` is a list of statements, and a `list` is any
// other list. A `part` is any other node, such as a keyword argument or an except clause. `absent`
// stands where an optional child is left out.
pub type Role = statement | expression | part | identifier | block | list | absent

// All that there is to a node, apart from its children. `kind` is its class in Python's ast, and
// `text` has its name, its literal or its operators.
pub data Label { role: Role, kind: Text, text: Text = "" }

// Trees written out flat, since lists of numbers cross to Python much faster than records do. Each
// node is its index in `labels`, then its children, and then -1.
pub data Flat { labels: List<Label>, codes: List<i32> }

// `lines` has a line number for each of the tree's codes.
pub data Parsed { tree: Flat, lines: List<u32> }

pub data NotPython { message: Text }

// What's around a statement decides whether it can be a `return` or a `break`.
pub data Scope { in_function: Bool, in_loop: Bool }

// From worst to best. Code is `unwritable` if no text has its syntax or it repeats a keyword, and
// `refused` if Python's compiler has some other objection.
pub type Validity = unwritable | refused | valid

pub port Python {
  // Returns the file's statements, as one block.
  parse(source: [u8]) readonly -> Parsed fails NotPython

  // Writes sibling nodes as Python. A node whose kind is "Blank" is written as its text.
  unparse(nodes: Flat) readonly -> Text fails NotPython

  // Judges statements, or an expression. They're compiled, but never run. In a function, they're
  // valid if either a plain one or an async one could have them.
  validity(nodes: Flat, scope: Scope) readonly -> Validity
}
