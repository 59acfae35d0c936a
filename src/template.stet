// Syntax with blanks in it.
import ./python { Label }
import ./syntax { Token }

// A blank stands for one node, or for a run of siblings that stops short of a list's last few.
pub type Extent = one | run(leaving: Size)

// Blanks with the same number stand for the same code.
pub type Piece = fixed(Token) | blank(number: Int, extent: Extent)

// The code in each blank, by the blank's number.
pub type Values = Map<Int, List<Token>>

// How a template fits the first `size` tokens of some code.
pub data Fit { size: Size, values: Values }

// What a template means: its fixed tokens, with each blank's code in the blank's place.
pub spec fn filled(template: [Piece], values: Values) -> [Token] {
  last = template.last() else return []
  filled(template[..template.size - 1], values) + match last {
    :fixed(token) => [token]
    :blank(number, _) => values.get(number) else []
  }
}

pub spec fn fills_every_blank(template: [Piece], values: Values) -> Bool {
  every piece in template {
    if piece is :blank(number, _) { values.has(number) }
  }
}

// A blank that stands at the start of the code takes its first `size` tokens.
pub spec fn takes(extent: Extent, code: [Token], size: Int) -> Bool {
  sizes = syntax.sibling_sizes(code)
  match extent {
    :one => 0 <= size <= code.size and syntax.is_node(code[..size])
    :run(leaving) => leaving <= sizes.size and size == sizes[..sizes.size - leaving].sum()
  }
}

// What it means for a template to match: with these values it spells the start of the code, and
// each blank has just the nodes that it stands for.
pub spec fn matches(template: [Piece], values: Values, code: [Token]) -> Bool {
  claim if result { filled(template, values).is_prefix_of(code) }

  last = template.last() else return true
  earlier = template[..template.size - 1]
  start = filled(earlier, values).size
  matches(earlier, values, code) and start <= code.size and match last {
    :fixed(token) => start < code.size and code[start] == token
    :blank(number, extent) => values.get(number) is some(value)
      and value.is_prefix_of(code[start..])
      and takes(extent, code[start..], value.size)
  }
}

proof fn start_matches(template: [Piece], values: Values, code: [Token], size: Int) {
  require 0 <= size <= template.size and matches(template, values, code)
  claim matches(template[..size], values, code)

  if size < template.size {
    start_matches(template[..template.size - 1], values, code, size)
  }
}

// Giving values to more blanks doesn't change the part of a template that's already filled.
pub proof fn more_values(template: [Piece], values: Values, more: Values) {
  require fills_every_blank(template, values)
  require every number, value in values { more.get(number) == value }
  claim filled(template, more) == filled(template, values)

  if template.size > 0 { more_values(template[..template.size - 1], values, more) }
}

proof fn still_matches(template: [Piece], values: Values, more: Values, code: [Token]) {
  require fills_every_blank(template, values) and matches(template, values, code)
  require every number, value in values { more.get(number) == value }
  claim matches(template, more, code)

  if template.size > 0 {
    more_values(template[..template.size - 1], values, more)
    still_matches(template[..template.size - 1], values, more, code)
  }
}

pub fn has_blank(template: [Piece], number: Int) -> Bool {
  claim result == any piece in template { piece is :blank(other, _) and other == number }

  template.any(piece => piece is :blank(other, _) and other == number)
}

// Returns the names and literals that the template spells out.
pub fn words(template: [Piece]) -> List<Str> {
  template.filter_map(piece => if piece is :fixed(token) { syntax.word_of(token) } else { none })
}

// Code that lacks one of a template's words needn't be searched for it.
pub proof fn match_has_words(
  template: [Piece],
  values: Values,
  code: [Token],
  start: Int,
  end: Int,
) {
  require 0 <= start <= end <= code.size and matches(template, values, code[start..end])
  claim every piece in template {
    if piece is :fixed(token) { code.has(token) }
  }

  if template.size > 0 {
    match_has_words(template[..template.size - 1], values, code, start, end)
  }
}

// Says whether a template picks out particular code. `$1($2)` and `$1 = 0` would match all over
// the place, but `$1 == None` is an idiom that people do change.
pub fn is_telling(template: [Piece]) -> Bool {
  is_comparison = template[0] is :fixed(:open(label)) and label.kind == "Compare"
  words(template).any(word => is_comparison or not is_common_literal(word))
}

pub fn is_common_literal(word: Str) -> Bool {
  word is "None" | "True" | "False" | "''" | "..." or (word.size == 1 and word[0].is_digit())
}

// Returns how many of the code's first tokens a blank takes.
fn blank_size(code: [Token], extent: Extent) -> Size? {
  claim if result is some(size) { takes(extent, code, size) }
  claim every size: Int {
    if takes(extent, code, size) { result == size }
  }

  match extent {
    :one => syntax.first_node_size(code)
    :run(leaving) => {
      nodes = syntax.siblings(code)
      if nodes.size < leaving { return none }
      nodes[..nodes.size - leaving].sum(node => node.size)
    }
  }
}

// Fits the template to the start of the code.
pub fn fit(template: [Piece], code: [Token]) -> Fit? {
  claim if result is some(found) {
    found.size <= code.size
      and fills_every_blank(template, found.values)
      and filled(template, found.values) == code[..found.size]
      and matches(template, found.values, code)
  }

  // No match is overlooked.
  claim every wanted: Values {
    if matches(template, wanted, code) {
      result is some(found)
        and found.size == filled(template, wanted).size
        and every number, value in found.values { wanted.get(number) == value }
    }
  }

  var size = 0, values = Values()
  for at, piece in template {
    invariant filled(template[..at], values) == code[..size]
    invariant matches(template[..at], values, code)
    invariant every wanted: Values {
      if matches(template, wanted, code) {
        size == filled(template[..at], wanted).size
          and every number, value in values { wanted.get(number) == value }
      }
    }

    prove every wanted: Values {
      if matches(template, wanted, code) { matches(template[..at + 1], wanted, code) }
    } by {
      start_matches(template, wanted, code, at + 1)
    }

    match piece {
      :fixed(token) => {
        if size == code.size or code[size] != token { return none }
        size += 1
      }
      :blank(number, extent) => {
        value = code[size..size + try blank_size(code[size..], extent)]
        if values.get(number) is some(earlier) {
          if earlier != value { return none }
        } else {
          spec fewer = values
          values[number] = value
          proof more_values(template[..at], fewer, values)
          proof still_matches(template[..at], fewer, values, code)
        }

        size += value.size
      }
    }
  }

  Fit { size, values }
}

// The template matches the start of the code, with one of its fixed tokens at this offset.
pub spec fn is_fixed_at(template: [Piece], code: [Token], offset: Int) -> Bool {
  any values: Values {
    matches(template, values, code) and any at in 0..template.size {
      template[at] is :fixed(_) and offset == filled(template[..at], values).size
    }
  }
}

// Returns where the template's fixed tokens are in the code, or nothing if it doesn't fit.
pub fn fixed_offsets(template: [Piece], code: [Token]) -> List<Int> {
  claim every offset: Int { result.has(offset) == is_fixed_at(template, code, offset) }

  found = fit(template, code) else return []
  prove every values: Values, at: Int {
    if 0 <= at < template.size and matches(template, values, code) {
      filled(template[..at], values) == filled(template[..at], found.values)
    }
  } by {
    more_values(template[..at], found.values, values)
  }

  var offsets = List<Int>(), size = 0
  for at, piece in template {
    invariant size == filled(template[..at], found.values).size
    invariant every offset: Int {
      offsets.has(offset) == any earlier in 0..at {
        template[earlier] is :fixed(_) and offset == filled(template[..earlier], found.values).size
      }
    }

    match piece {
      :fixed(_) => {
        offsets.push(size)
        size += 1
      }
      :blank(number, _) => size += found.values[number].size
    }
  }

  offsets
}

pub fn fill(template: [Piece], values: Values) -> List<Token> {
  proved require fills_every_blank(template, values)
  claim result == filled(template, values)

  var code = List<Token>()
  for piece in template {
    match piece {
      :fixed(token) => code.push(token)
      :blank(number, _) => code.extend(values[number])
    }
  }

  code
}

// Returns code that's printed with `$1` for a node and `$1...` for a run.
pub fn with_placeholders(template: [Piece]) -> List<Token> {
  template.flat_map(piece => match piece {
    :fixed(token) => [token]
    :blank(number, :one) => placeholder("${number}")
    :blank(number, :run(_)) => placeholder("${number}...")
  })
}

// Returns a node that's printed as this text, wherever it stands.
pub fn placeholder(text: Str) -> List<Token> {
  [:open(Frozen.of(Label { role: :expression, kind: "Blank", text })), :close]
}
