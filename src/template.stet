// Syntax with blanks in it.
import ./python { Label }
import ./syntax { Token }

// A blank stands for one node, or for a run of siblings that stops short of a list's last few.
pub type Extent = one | run(leaving: Size)

// Blanks with the same number stand for the same code.
pub type Piece = fixed(Token) | blank(number: Int, extent: Extent)

// The code in each blank, by the blank's number.
pub type Values = Map<Int, List<Token>>

// How a template fits the first `size` tokens of some code.
pub data Fit { size: Size, values: Values }

// What a template means: its fixed tokens, with each blank's code in the blank's place.
pub spec fn filled(template: [Piece], values: Values) -> [Token] {
  last = template.last() else return []
  filled(template[..template.size - 1], values) + match last {
    :fixed(token) => [token]
    :blank(number, _) => values.get(number) else []
  }
}

pub spec fn fills_every_blank(template: [Piece], values: Values) -> Bool {
  every piece in template {
    if piece is :blank(number, _) { values.has(number) }
  }
}

// Giving values to more blanks doesn't change the part of a template that's already filled.
proof fn more_values(template: [Piece], values: Values, more: Values) {
  require fills_every_blank(template, values)
  require every number, value in values { more.get(number) == value }
  claim filled(template, more) == filled(template, values)

  if template.size > 0 { more_values(template[..template.size - 1], values, more) }
}

pub fn has_blank(template: [Piece], number: Int) -> Bool {
  claim result == any piece in template { piece is :blank(other, _) and other == number }

  template.any(piece => piece is :blank(other, _) and other == number)
}

// Returns the names and literals that the template spells out.
pub fn words(template: [Piece]) -> List<Str> {
  template.filter_map(piece => if piece is :fixed(token) { syntax.word_of(token) } else { none })
}

// Says whether a template picks out particular code. `$1($2)` and `$1 = 0` would match all over
// the place, but `$1 == None` is an idiom that people do change.
pub fn is_telling(template: [Piece]) -> Bool {
  is_comparison = template[0] is :fixed(:open(label)) and label.kind == "Compare"
  words(template).any(word => is_comparison or not is_common_literal(word))
}

pub fn is_common_literal(word: Str) -> Bool {
  word is "None" | "True" | "False" | "''" | "..." or (word.size == 1 and word[0].is_digit())
}

// Returns how many of the code's first tokens a blank takes.
fn blank_size(code: [Token], extent: Extent) -> Size? {
  match extent {
    :one => syntax.first_node_size(code)
    :run(leaving) => {
      nodes = syntax.siblings(code)
      if nodes.size < leaving { return none }
      nodes[..nodes.size - leaving].sum(node => node.size)
    }
  }
}

// Fits the template to the start of the code.
pub fn fit(template: [Piece], code: [Token]) -> Fit? {
  claim if result is some(found) {
    found.size <= code.size
      and fills_every_blank(template, found.values)
      and filled(template, found.values) == code[..found.size]
  }

  var size = 0, values = Values()
  for at, piece in template {
    invariant filled(template[..at], values) == code[..size]

    match piece {
      :fixed(token) => {
        if size == code.size or code[size] != token { return none }
        size += 1
      }
      :blank(number, extent) => {
        value = code[size..size + try blank_size(code[size..], extent)]
        if values.get(number) is some(earlier) {
          if earlier != value { return none }
        } else {
          spec fewer = values
          values[number] = value
          proof more_values(template[..at], fewer, values)
        }

        size += value.size
      }
    }
  }

  Fit { size, values }
}

pub fn fill(template: [Piece], values: Values) -> List<Token> {
  proved require fills_every_blank(template, values)
  claim result == filled(template, values)

  var code = List<Token>()
  for piece in template {
    match piece {
      :fixed(token) => code.push(token)
      :blank(number, _) => code.extend(values[number])
    }
  }

  code
}

// Returns code that's printed with `$1` for a node and `$1...` for a run.
pub fn with_placeholders(template: [Piece]) -> List<Token> {
  template.flat_map(piece => match piece {
    :fixed(token) => [token]
    :blank(number, :one) => placeholder("${number}")
    :blank(number, :run(_)) => placeholder("${number}...")
  })
}

// Returns a node that's printed as this text, wherever it stands.
pub fn placeholder(text: Str) -> List<Token> {
  [:open(Frozen.of(Label { role: :expression, kind: "Blank", text })), :close]
}
