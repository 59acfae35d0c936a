// Helpers that turn Python's text into what the tests need.
import ./compare { Comparison }
import ./syntax { Place, Token }
import ./template { Piece }

pub fn file(text: Str) -> Place { syntax.parse("a.py", text) }

// Returns the statements, without the block around them.
pub fn statements(text: Str) -> List<Token> {
  whole = file(text)
  copy whole.code()[1..whole.end - 1]
}

pub fn expression(text: Str) -> List<Token> { copy file(text).children()[0].children()[0].code() }

// Reads an expression in which the names _1, _2 and so on are blanks.
pub fn template_of(text: Str) -> List<Piece> {
  var template = List<Piece>()
  for token in expression(text) {
    if template.last() is some(:fixed(:open(label))) and label.text.starts_with("_") {
      number = label.text[1..].to_int() else panic("a blank has a number")
      template[template.size - 1] = :blank(number, :one)
    } else {
      template.push(:fixed(token))
    }
  }

  template
}

pub fn compared(before: Str, after: Str) -> Comparison {
  var comparison = Comparison {}
  comparison.add_file(file(before), file(after))
  comparison
}

pub fn shown(pieces: [Piece]) -> Text { syntax.unparse(template.with_placeholders(pieces)) }
