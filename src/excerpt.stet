// A suggestion with the code around it. That's easier to recognize, has any parentheses that the
// replacement needs, and shows whether the replacement can stand there at all.
import ./python { Label, Scope }
import ./syntax { Place, Token }

// This is about two lines of code.
const max_tokens = 200

// A longer statement is a table of data, and parsing it for each entry would take quadratic time.
const max_statement_tokens = 2000

pub data Excerpt { before: List<Token>, after: List<Token> }

pub fn around(place: Place, replacement: [Token]) -> Excerpt {
  outer = widest_around(place)
  tokens = place.source.tokens[..]
  Excerpt {
    before: outer.code(),
    after: tokens[outer.start..place.start] + replacement + tokens[place.end..outer.end],
  }
}

// Returns the place's statement, or as much of it as is short and has no block.
pub fn widest_around(place: Place) -> Place {
  var widest = place, next = place.parent()
  while next is some(node) and node.code().size <= max_tokens and not node.has_block() {
    if node.role() is not :list { widest = node }
    next = node.parent()
  }

  widest
}

// Says whether the replacement can't stand at the place. That takes the whole statement, since
// `a.rate()` is valid by itself, but not as the variable of a `for`. Of the code further out, only
// the `Scope` counts, so a replacement that passes may still not compile.
pub fn breaks(place: Place, replacement: [Token]) -> Bool {
  (in_statement(place, replacement) else around(place, replacement)).is_broken(scope_of(place))
}

fn scope_of(place: Place) -> Scope {
  var in_loop = false, inner = place
  while inner.parent() is some(outer) {
    if inner.role() is :block {
      match outer.label().kind {
        "FunctionDef" | "AsyncFunctionDef" => return Scope { in_function: true, in_loop }
        "ClassDef" => break
        // A loop's last child is its `else`, which isn't in the loop.
        "For" | "AsyncFor" | "While" => if inner.end < outer.inside().end { in_loop = true }
        else => {}
      }
    }

    inner = outer
  }

  Scope { in_function: false, in_loop }
}

// Returns the place's statement with `pass` in its blocks, unless that's too long.
fn in_statement(place: Place, replacement: [Token]) -> Excerpt? {
  if place.role() is :statement { return none }

  var statement = place
  while statement.role() is not :statement { statement = try statement.parent() }
  head = try without_blocks(Place { ..statement, end: place.start })
  tail = try without_blocks(Place { ..statement, start: place.end })
  Excerpt { before: head + place.code() + tail, after: head + replacement + tail }
}

// Any block that opens in this part of a statement has to close in it too.
fn without_blocks(part: Place) -> List<Token>? {
  var code = List<Token>(), at = part.start
  while at < part.end {
    if code.size > max_statement_tokens { return none }

    token = part.source.tokens[at]
    code.push(token)
    if token is :open(label) and label.role is :block and part.source.tokens[at + 1] is not :close {
      code.extend([:open(Frozen.of(Label { role: :statement, kind: "Pass" })), :close, :close])
      at = part.node_at(at).end
    } else {
      at += 1
    }
  }

  code
}

// Some excerpts, such as `*args`, aren't valid by themselves even before the change, so it only
// counts if it makes them worse.
fn Excerpt.is_broken(self, scope: Scope) -> Bool {
  after = syntax.validity(@after, scope)
  after is not :valid and Int(after) < Int(syntax.validity(@before, scope))
}
