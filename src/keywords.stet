// A blank takes any named argument that stands in its place, so a pattern that drops the blank may
// drop one that its edits were careful to keep.
import ./pattern { Pattern }
import ./syntax { Token }
import ./template { Piece }

// A named argument of a call that a template spells out, and the blanks that take any of it.
data NamedArgument { code: List<Token>, blanks: List<Int> }

// Says whether a pattern reproduces an edit, and not just by luck.
pub fn explains(pattern: Pattern, before: [Token], after: [Token]) -> Bool {
  pattern.reproduces(before, after) and not respells(pattern, before)
}

// Says whether the pattern takes a named argument of this code into a blank that it drops, only to
// spell that argument out anew.
fn respells(pattern: Pattern, before: [Token]) -> Bool {
  dropped = Set.of(pattern.before.filter_map(piece => {
    if piece is :blank(number, _) and not template.has_blank(pattern.after, number) {
      number
    } else {
      none
    }
  }))

  if dropped.is_empty() { return false }

  (olds, news) = keywords_in(pattern, before)
  intact = Set.of(
    olds.filter(it => not it.blanks.any(number => dropped.has(number))).map(it => copy it.code)
  )
  olds.any(it => not intact.has(it.code) and news.any(other => other.code == it.code))
}

// The names of the arguments that a pattern leaves as they are, and of those that it drops or
// alters.
pub data Fates { kept: List<Text> = [], lost: List<Text> = [] }

pub fn fates(pattern: Pattern, code: [Token]) -> Fates {
  (olds, news) = keywords_in(pattern, code)
  var found = Fates {}
  for keyword in olds {
    edit names = if news.any(other => other.code == keyword.code) { found.kept } else { found.lost }
    names.push(syntax.label_of(keyword.code[1..]).text)
  }

  found
}

// Returns those of the match, and those of the replacement.
fn keywords_in(pattern: Pattern, code: [Token]) -> (List<NamedArgument>, List<NamedArgument>) {
  values = (template.fit(pattern.before, code) else panic("the pattern fits")).values
  (spelled(pattern.before, values), spelled(pattern.after, values))
}

fn spelled(pieces: [Piece], values: template.Values) -> List<NamedArgument> {
  var found = List<NamedArgument>()
  for at, piece in pieces {
    match piece {
      :fixed(token) => if is_keyword(token) { found.push(keyword_at(pieces[at..], values)) }
      :blank(number, _) => for node in syntax.siblings(values[number]) {
        if is_keyword(node[0]) { found.push(NamedArgument { code: node, blanks: [number] }) }
      }
    }
  }

  found
}

fn is_keyword(token: Token) -> Bool { token is :open(label) and label.kind == "keyword" }

// Returns the one that the pieces begin with.
fn keyword_at(pieces: [Piece], values: template.Values) -> NamedArgument {
  var keyword = NamedArgument { code: [], blanks: [] }, depth = 0
  for piece in pieces {
    match piece {
      :fixed(token) => {
        keyword.code.push(token)
        depth += if token is :close { -1 } else { 1 }
      }
      :blank(number, _) => {
        keyword.code.extend(values[number])
        keyword.blanks.push(number)
      }
    }

    if depth == 0 { break }
  }

  keyword
}
