// Syntax with blanks in it.
import ./python { Label }
import ./syntax { Token }

// A blank stands for one node, or for a run of siblings that stops short of a list's last few.
pub type Extent = one | run(leaving: Size)

// Blanks with the same number stand for the same code.
pub type Piece = fixed(Token) | blank(number: Int, extent: Extent)

// The code in each blank, by the blank's number.
pub type Values = Map<Int, List<Token>>

// How a template fits the first `size` tokens of some code.
pub data Fit { size: Size, values: Values }

pub fn has_blank(template: [Piece], number: Int) -> Bool {
  template.any(piece => piece is :blank(other, _) and other == number)
}

// Returns the names and literals that the template spells out.
pub fn words(template: [Piece]) -> List<Str> {
  template.filter_map(piece => if piece is :fixed(token) { syntax.word_of(token) } else { none })
}

// Says whether a template picks out particular code. `$1($2)` and `$1 = 0` would match all over
// the place, but `$1 == None` is an idiom that people do change.
pub fn is_telling(template: [Piece]) -> Bool {
  is_comparison = template[0] is :fixed(:open(label)) and label.kind == "Compare"
  words(template).any(word => is_comparison or not is_common_literal(word))
}

fn is_common_literal(word: Str) -> Bool {
  word is "None" | "True" | "False" | "''" | "..." or (word.size == 1 and word[0].is_digit())
}

// Returns how many of the code's first tokens a blank takes.
fn blank_size(code: [Token], extent: Extent) -> Size? {
  match extent {
    :one => syntax.first_node_size(code)
    :run(leaving) => {
      nodes = syntax.siblings(code)
      if nodes.size < leaving { return none }
      nodes[..nodes.size - leaving].sum(node => node.size)
    }
  }
}

// Fits the template to the start of the code.
pub fn fit(template: [Piece], code: [Token]) -> Fit? {
  var size = 0, values = Values()
  for piece in template {
    match piece {
      :fixed(token) => {
        if size == code.size or code[size] != token { return none }
        size += 1
      }
      :blank(number, extent) => {
        value = code[size..size + try blank_size(code[size..], extent)]
        if values.get(number) is some(earlier) {
          if earlier != value { return none }
        } else {
          values[number] = value
        }

        size += value.size
      }
    }
  }

  Fit { size, values }
}

pub fn fill(template: [Piece], values: Values) -> List<Token> {
  require every piece in template {
    if piece is :blank(number, _) { values.has(number) }
  }

  var code = List<Token>()
  for piece in template {
    match piece {
      :fixed(token) => code.push(token)
      :blank(number, _) => code.extend(values[number])
    }
  }

  code
}

// Returns code that's printed with `$1` for a node and `$1...` for a run.
pub fn with_placeholders(template: [Piece]) -> List<Token> {
  template.flat_map(piece => match piece {
    :fixed(token) => [token]
    :blank(number, :one) => placeholder("${number}")
    :blank(number, :run(_)) => placeholder("${number}...")
  })
}

// Returns a node that's printed as this text, wherever it stands.
pub fn placeholder(text: Str) -> List<Token> {
  [:open(Frozen.of(Label { role: :expression, kind: "Blank", text })), :close]
}
