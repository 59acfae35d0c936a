// Finds the untouched places where a pattern applies.
import ./pattern as patterns { Pattern }
import ./syntax { Place, Source, Token }
import ./template { Piece }
import ./untouched { Untouched }

// Only this module can make one, so the claims on `omissions` cover every suggestion.
pub type Omission { pub readonly place: Place, pub readonly replacement: List<Token> }

// Returns where the tokens that the replacement changes start and end, in the file.
pub fn Omission.rewritten(self) -> (Int, Int) {
  var was = @place.code(), now = @replacement[..]
  while not was.is_empty() and was.first() == now.first() { (was, now) = (was[1..], now[1..]) }
  start = @place.end - was.size
  while not was.is_empty() and was.last() == now.last() {
    (was, now) = (was[..was.size - 1], now[..now.size - 1])
  }

  (start, start + was.size)
}

pub spec fn is_inside(place: Place, part: Untouched) -> Bool {
  place.source == part.now.source and part.now.start <= place.start <= place.end <= part.now.end
}

// The replacement is what the pattern makes of the code that's there, and differs from it.
pub spec fn is_faithful(omission: Omission, pattern: Pattern) -> Bool {
  code = omission.place.source.tokens[omission.place.start..omission.place.end]
  patterns.turns(pattern, code, omission.replacement) and omission.replacement != code
}

// Searches the untouched parts of one file. `additions` are the nodes that are new in it.
pub fn omissions(pattern: Pattern, parts: [Untouched], additions: [Place]) -> List<Omission> {
  claim every omission in result {
    is_faithful(omission, pattern) and any part in parts { is_inside(omission.place, part) }
  }

  found = parts.flat_map(part => omissions_in(pattern, part))
  [first, ..] = found else return []
  done = already_made(pattern, first.place.source)
  found.filter(omission => {
    not done.has(omission.place.start) and not got_insertion(pattern, omission.place, additions)
  })
}

// If a pattern inserts statements beside a place, and the person has put others just there, then
// they've changed that place in their own way.
fn got_insertion(pattern: Pattern, place: Place, additions: [Place]) -> Bool {
  size = pattern.before.size
  (pattern.after.first_items(size) == pattern.before
      and additions.any(node => node.start == place.end))
    or (pattern.after.last_items(size) == pattern.before
      and additions.any(node => node.end == place.start))
}

fn omissions_in(pattern: Pattern, part: Untouched) -> List<Omission> {
  claim every omission in result {
    is_inside(omission.place, part) and is_faithful(omission, pattern)
  }

  var found = List<Omission>()
  tokens = part.now.source.tokens[..]
  for start in part.now.start..part.now.end {
    rewrite = pattern.apply(tokens[start..part.now.end]) else continue
    place = Place { source: part.now.source, start, end: start + rewrite.size }
    if rewrite.replacement != place.code() {
      found.push(Omission { place, replacement: rewrite.replacement })
    }
  }

  found
}

// Returns the untouched calls of a function that are in neither the pattern's old form nor its new
// one, as when an argument is passed by name.
pub fn other_calls(pattern: Pattern, callee: Str, parts: [Untouched]) -> List<Place> {
  var calls = List<Place>()
  for part in parts {
    for at, token in part.now.code() {
      if token is not :open(label) or label.kind != "Call" { continue }

      call = part.now.node_at(part.now.start + at)
      if syntax.callee_name(call.code()) == callee and pattern.apply(call.code()) is none {
        calls.push(call)
      }
    }
  }

  [first, ..] = calls else return []
  done = spelled_out(pattern.after, first.source)
  calls.filter(call => not done.has(call.start))
}

fn fixed_count(pieces: [Piece]) -> Int { pieces.count(piece => piece is :fixed(_)) }

// A pattern that adds code, such as `f($1)` to `round(f($1))`, can still match its own result, so
// this finds the code that already reads as the replacement does. That's no sign for other
// patterns: any `f(float(x))` reads as `f($1)`.
fn already_made(pattern: Pattern, source: Source) -> Set<Int> {
  adds_code = fixed_count(pattern.after) > fixed_count(pattern.before)
  if adds_code { spelled_out(pattern.after, source) } else { Set() }
}

// Returns the positions of a template's fixed tokens, wherever it fits in a file.
fn spelled_out(pieces: [Piece], source: Source) -> Set<Int> {
  var positions = Set<Int>()
  for start in 0..source.tokens.size {
    fit = template.fit(pieces, source.tokens[start..]) else continue
    var at = start
    for piece in pieces {
      match piece {
        :fixed(_) => {
          positions.add(at)
          at += 1
        }
        :blank(number, _) => at += fit.values[number].size
      }
    }
  }

  positions
}
