// A change to code: what to match, and what to replace it with.
import ./syntax { Token }
import ./template { Piece, Values }

pub type Pattern { pub readonly before: List<Piece>, pub readonly after: List<Piece> }
  // The replacement can't use a blank that the match doesn't fill.
  claim every piece in @after {
    if piece is :blank(number, _) { template.has_blank(@before, number) }
  }

pub fn Pattern.of(take before: List<Piece>, take after: List<Piece>) -> Pattern? {
  claim if result is some(pattern) { pattern.before == old before and pattern.after == old after }

  for piece in after {
    if piece is :blank(number, _) and not template.has_blank(before, number) { return none }
  }

  Pattern { before, after }
}

// Says that the first `size` tokens of some code become `replacement`.
pub data Rewrite { size: Size, replacement: List<Token> }

// What it means for a pattern to turn one piece of code into another: the same values in its blanks
// make its match the first, and its replacement the second.
pub spec fn turns(pattern: Pattern, before: [Token], after: [Token]) -> Bool {
  any values: Values {
    template.fills_every_blank(pattern.after, values)
      and template.filled(pattern.before, values) == before
      and template.filled(pattern.after, values) == after
  }
}

// Applies the pattern to the start of the code.
pub fn Pattern.apply(self, code: [Token]) -> Rewrite? {
  claim if result is some(rewrite) {
    rewrite.size <= code.size and turns(self, code[..rewrite.size], rewrite.replacement)
  }

  // Wherever the match fits, the result is the replacement with the same values.
  claim every values: Values {
    if template.matches(@before, values, code) {
      result is some(rewrite)
        and rewrite.size == template.filled(@before, values).size
        and rewrite.replacement == template.filled(@after, values)
    }
  }

  fit = try template.fit(@before, code)
  prove every values: Values {
    if template.matches(@before, values, code) {
      template.filled(@after, values) == template.filled(@after, fit.values)
    }
  } by {
    template.more_values(@after, fit.values, values)
  }

  Rewrite { size: fit.size, replacement: template.fill(@after, fit.values) }
}

pub fn Pattern.reproduces(self, before: [Token], after: [Token]) -> Bool {
  claim if result { turns(self, before, after) }

  @apply(before) is some(rewrite) and rewrite.size == before.size and rewrite.replacement == after
}

// Names the nodes that the pattern brings in, or if there are none, those that it takes out. A
// narrow pattern and a wide one that make the same edit have the same effect.
pub fn Pattern.effect(self) -> List<Text> {
  brought_in = surplus(@after, @before)
  if brought_in.is_empty() { surplus(@before, @after).map(node => "no {node}") } else { brought_in }
}

// Names the nodes that one template has more of than another, sorted.
fn surplus(pieces: [Piece], others: [Piece]) -> List<Text> {
  var nodes = node_names(pieces).sorted()
  for known in node_names(others) {
    if nodes.find(known) is some(at) { _ = nodes.remove(at) }
  }

  nodes
}

fn node_names(pieces: [Piece]) -> List<Text> {
  pieces.filter_map(piece => {
    :fixed(:open(label)) = piece else return none
    "{label.kind} {label.text}"
  })
}
