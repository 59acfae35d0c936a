// Helpers that turn Python's text into what the tests need.
import ./syntax { Place, Token }

pub fn file(text: Str) -> Place { syntax.parse("a.py", text) }

// Returns the statements, without the block around them.
pub fn statements(text: Str) -> List<Token> {
  whole = file(text)
  copy whole.code()[1..whole.end - 1]
}
