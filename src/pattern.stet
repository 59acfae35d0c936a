// A change to code: what to match, and what to replace it with.
import ./syntax { Token }
import ./template { Piece }

pub type Pattern { pub readonly before: List<Piece>, pub readonly after: List<Piece> }
  // The replacement can't use a blank that the match doesn't fill.
  claim every piece in @after {
    if piece is :blank(number, _) { template.has_blank(@before, number) }
  }

pub fn Pattern.of(take before: List<Piece>, take after: List<Piece>) -> Pattern? {
  for piece in after {
    if piece is :blank(number, _) and not template.has_blank(before, number) { return none }
  }

  Pattern { before, after }
}

// Says that the first `size` tokens of some code become `replacement`.
pub data Rewrite { size: Size, replacement: List<Token> }

// Applies the pattern to the start of the code.
pub fn Pattern.apply(self, code: [Token]) -> Rewrite? {
  fit = try template.fit(@before, code)
  Rewrite { size: fit.size, replacement: template.fill(@after, fit.values) }
}

pub fn Pattern.reproduces(self, before: [Token], after: [Token]) -> Bool {
  @apply(before) is some(rewrite) and rewrite.size == before.size and rewrite.replacement == after
}
