// Finds the places where a pattern applies. Only the untouched ones get a replacement.
import ./pattern as patterns { Pattern }
import ./syntax { Place, Source, Token }
import ./template { Piece, Values }
import ./untouched { Untouched }

// Only this module can make one, so the claims on `omissions` cover every suggestion.
pub type Omission { pub readonly place: Place, pub readonly replacement: List<Token> }

// Returns the tokens that the replacement changes.
pub fn Omission.rewritten(self) -> Place { @place.span_unlike(@replacement) }

pub spec fn is_inside(place: Place, region: Place) -> Bool {
  place.source == region.source and region.start <= place.start <= place.end <= region.end
}

// The replacement is what the pattern makes of the code that's there, and differs from it.
pub spec fn is_faithful(omission: Omission, pattern: Pattern) -> Bool {
  code = omission.place.source.tokens[omission.place.start..omission.place.end]
  patterns.turns(pattern, code, omission.replacement) and omission.replacement != code
}

// With these values the pattern matches at a position in the region, and would change the code.
pub spec fn would_change(pattern: Pattern, values: Values, region: Place, start: Int) -> Bool {
  region.start <= start < region.end
    and template.matches(pattern.before, values, region.source.tokens[start..region.end])
    and template.filled(pattern.after, values) != template.filled(pattern.before, values)
}

// The omission is the one for that match.
pub spec fn is_for(
  omission: Omission,
  pattern: Pattern,
  values: Values,
  region: Place,
  start: Int,
) -> Bool {
  omission.place.source == region.source
    and omission.place.start == start
    and omission.place.end == start + template.filled(pattern.before, values).size
    and omission.replacement == template.filled(pattern.after, values)
}

// The template matches somewhere in the file, with one of its fixed tokens at this position.
pub spec fn spells(pieces: [Piece], tokens: [Token], position: Int) -> Bool {
  any start in 0..tokens.size {
    template.is_fixed_at(pieces, tokens[start..], position - start)
  }
}

// The pattern adds code, and what's at this position already reads as its replacement does.
pub spec fn is_already_made(pattern: Pattern, tokens: [Token], position: Int) -> Bool {
  pattern.after.count(piece => piece is :fixed(_))
      > pattern.before.count(piece => piece is :fixed(_))
    and spells(pattern.after, tokens, position)
}

// The pattern inserts statements on one side of its match, and something new stands just there.
pub spec fn has_insertion(pattern: Pattern, start: Int, end: Int, additions: [Place]) -> Bool {
  any node in additions {
    (node.start == end and pattern.after.starts_with(pattern.before))
      or (node.end == start and pattern.after.ends_with(pattern.before))
  }
}

// The pattern would change the code at this position, and the person hasn't dealt with it.
pub spec fn is_missed(
  pattern: Pattern,
  values: Values,
  part: Untouched,
  start: Int,
  additions: [Place],
) -> Bool {
  end = start + template.filled(pattern.before, values).size
  would_change(pattern, values, part.now, start)
    and not has_insertion(pattern, start, end, additions)
    and not is_already_made(pattern, part.now.source.tokens, start)
}

// Searches the untouched parts of one file. `additions` are the nodes that are new in it.
pub fn omissions(pattern: Pattern, parts: [Untouched], additions: [Place]) -> List<Omission> {
  claim every omission in result {
    is_faithful(omission, pattern) and any part in parts { is_inside(omission.place, part.now) }
  }

  // Every match is found, unless the person has dealt with its place.
  claim every part in parts {
    every start: Int, values: Values {
      if part.now.source == parts[0].now.source
          and is_missed(pattern, values, part, start, additions) {
        any omission in result { is_for(omission, pattern, values, part.now, start) }
      }
    }
  }

  // And then it never is.
  claim every omission in result {
    not has_insertion(pattern, omission.place.start, omission.place.end, additions)
      and not is_already_made(pattern, parts[0].now.source.tokens, omission.place.start)
  }

  found = parts.flat_map(part => omissions_in(pattern, part.now))
  if found.is_empty() { return [] }

  done = already_made(pattern, parts[0].now.source)
  found.filter(omission => {
    not done.has(omission.place.start) and not got_insertion(pattern, omission.place, additions)
  })
}

// Returns each place in a file that the pattern would change, whether or not it was touched.
// `words` are the file's.
pub fn old_forms(pattern: Pattern, file: Place, words: Set<Str>) -> List<Place> {
  proved require every token in file.source.tokens {
    if syntax.word_of(token) is some(word) { words.has(word) }
  }

  // Every match is found, unless it already reads as the replacement does.
  claim every start: Int, values: Values {
    if would_change(pattern, values, file, start)
        and not is_already_made(pattern, file.source.tokens, start) {
      any place in result { place.source == file.source and place.start == start }
    }
  }

  // And then it never is.
  claim every place in result {
    not is_already_made(pattern, file.source.tokens, place.start)
  }

  if not template.words(pattern.before).all(word => words.has(word)) {
    prove every start: Int, values: Values {
      if would_change(pattern, values, file, start) { false }
    } by {
      template.match_has_words(pattern.before, values, file.source.tokens, start, file.end)
    }

    return []
  }

  found = omissions_in(pattern, file)
  if found.is_empty() { return [] }

  done = already_made(pattern, file.source)
  found.map(omission => omission.place).filter(place => not done.has(place.start))
}

// If a pattern inserts statements beside a place, and the person has put others just there, then
// they've changed that place in their own way.
fn got_insertion(pattern: Pattern, place: Place, additions: [Place]) -> Bool {
  claim result == has_insertion(pattern, place.start, place.end, additions)

  size = pattern.before.size
  (pattern.after.first_items(size) == pattern.before
      and additions.any(node => node.start == place.end))
    or (pattern.after.last_items(size) == pattern.before
      and additions.any(node => node.end == place.start))
}

fn omissions_in(pattern: Pattern, region: Place) -> List<Omission> {
  claim every omission in result {
    is_inside(omission.place, region) and is_faithful(omission, pattern)
  }

  claim every start: Int, values: Values {
    if would_change(pattern, values, region, start) {
      any omission in result { is_for(omission, pattern, values, region, start) }
    }
  }

  var found = List<Omission>()
  tokens = region.source.tokens[..]
  for start in region.start..region.end {
    rewrite = pattern.apply(tokens[start..region.end]) else continue
    place = Place { source: region.source, start, end: start + rewrite.size }
    if rewrite.replacement != place.code() {
      found.push(Omission { place, replacement: rewrite.replacement })
    }
  }

  found
}

// Returns the untouched calls of a function that are in neither the pattern's old form nor its new
// one, as when an argument is passed by name.
pub fn other_calls(pattern: Pattern, callee: Str, parts: [Untouched]) -> List<Place> {
  var calls = List<Place>()
  for part in parts {
    for at, token in part.now.code() {
      if token is not :open(label) or label.kind != "Call" { continue }

      call = part.now.node_at(part.now.start + at)
      if syntax.callee_name(call.code()) == callee and pattern.apply(call.code()) is none {
        calls.push(call)
      }
    }
  }

  [first, ..] = calls else return []
  done = spelled_out(pattern.after, first.source)
  calls.filter(call => not done.has(call.start))
}

fn fixed_count(pieces: [Piece]) -> Int { pieces.count(piece => piece is :fixed(_)) }

// A pattern that adds code, such as `f($1)` to `round(f($1))`, can still match its own result, so
// this finds the code that already reads as the replacement does. That's no sign for other
// patterns: any `f(float(x))` reads as `f($1)`.
fn already_made(pattern: Pattern, source: Source) -> Set<Int> {
  claim every position: Int {
    result.has(position) == is_already_made(pattern, source.tokens, position)
  }

  adds_code = fixed_count(pattern.after) > fixed_count(pattern.before)
  if adds_code { spelled_out(pattern.after, source) } else { Set() }
}

// Returns the positions of a template's fixed tokens, wherever it fits in a file.
fn spelled_out(pieces: [Piece], source: Source) -> Set<Int> {
  claim every position: Int {
    result.has(position) == spells(pieces, source.tokens, position)
  }

  var positions = Set<Int>()
  for start in 0..source.tokens.size {
    invariant every position: Int {
      positions.has(position) == any earlier in 0..start {
        template.is_fixed_at(pieces, source.tokens[earlier..], position - earlier)
      }
    }

    offsets = template.fixed_offsets(pieces, source.tokens[start..])
    spec known = positions
    for at, offset in offsets {
      invariant every position: Int {
        positions.has(position) == (known.has(position) or offsets[..at].has(position - start))
      }

      positions.add(start + offset)
    }
  }

  positions
}
