// A suggestion with the code around it. That's easier to recognize, has any parentheses that the
// replacement needs, and shows whether the replacement can stand there at all.
import ./syntax { Place, Token }

// This is about two lines of code.
const max_tokens = 200

pub data Excerpt { before: List<Token>, after: List<Token> }

pub fn around(place: Place, replacement: [Token]) -> Excerpt {
  outer = widest_around(place)
  tokens = place.source.tokens[..]
  Excerpt {
    before: outer.code(),
    after: tokens[outer.start..place.start] + replacement + tokens[place.end..outer.end],
  }
}

// Returns the place's statement, or as much of it as is short and has no block.
pub fn widest_around(place: Place) -> Place {
  var widest = place, next = place.parent()
  while next is some(node) and node.code().size <= max_tokens and not node.has_block() {
    if node.role() is not :list { widest = node }
    next = node.parent()
  }

  widest
}

// Some excerpts, such as `*args`, aren't valid by themselves even before the change, and so
// nothing can be said about them.
pub fn Excerpt.is_broken(self) -> Bool { not syntax.is_valid(@after) and syntax.is_valid(@before) }
