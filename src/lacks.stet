// Finds the calls that lack a new argument.
part of arguments

// What the supporting calls have in common. `callee` is none unless they all spell the function
// alike, and `most_unnamed` is from before the edits.
type Usage { places: Set<Position>, callee: Place?, most_unnamed: Int, names: Set<Text> }

// What's kept of the supporting calls says as much as they do about who has an unnamed argument.
spec fn sums_up(usage: Usage, gains: [Gain]) -> Bool {
  gains.any(gain => gain.was.unnamed.size == usage.most_unnamed)
    and gains.all(gain => gain.was.unnamed.size <= usage.most_unnamed)
    and every position: Position {
      usage.places.has(position) == gains.any(gain => gain.now.place.position() == position)
    }
}

fn Usage.of(gains: [Gain]) -> Usage {
  claim sums_up(result, gains)

  first = gains[0].now.callee
  Usage {
    places: Set.of(gains.map(gain => gain.now.place.position())),
    callee: if gains.all(gain => gain.now.callee.code() == first.code()) { first } else { none },
    most_unnamed: gains.map(gain => gain.was.unnamed.size).max() else panic("there's a gain"),
    names: Set.of(gains.flat_map(gain => gain.was.names())),
  }
}

// A call that lacks the argument. It's a likely omission unless there's a doubt.
type Lack { place: Place, doubt: Doubt? }

// It's a call of the argument's function, and doesn't have the argument.
spec fn is_lacking(call: Call, argument: NewArgument) -> Bool {
  call.function == argument.function and match argument.parameter {
    :named(name) => every keyword in call.keywords { keyword.name != name }
    :unnamed(_) => argument.gains.all(gain => gain.now.place.position() != call.place.position())
      and argument.gains.any(gain => {
        call.unnamed.count(it => not calls.is_starred(it)) <= gain.was.unnamed.size
      })
  }
}

// Just the calls that lack the argument were added to its list, once each.
spec fn lists_lacking(before: NewArgument, after: NewArgument, found: [Call]) -> Bool {
  after.lacks.map(lack => lack.place)
    == before.lacks.map(lack => lack.place)
      + found.filter(call => is_lacking(call, before)).map(call => call.place)
}

// After `[f(a), f(b)]` becomes `[f(b), f(b, on=day)]`, the first item may have been edited. This
// returns such items, among the code that seems untouched.
pub fn edited_items(arguments: [NewArgument], parts: [Untouched], echoes: Echoes) -> List<Place> {
  if arguments.is_empty() { return [] }

  known = Set.of(arguments.map(argument => (copy argument.function, copy argument.parameter)))
  functions = Set.of(arguments.map(argument => copy argument.function))
  found =
    parts.flat_map(part => calls.calls_in(part.now)).filter(call => functions.has(call.function))
  with_wrappers(found).filter_map(node => {
    echoes.edited_item(node, place => {
      syntax.first_node_size(place.code()) == place.code().size
        and calls.edited_by(node, place).any(call => adds_one_of(call, known))
    })
  })
}

// Returns the calls, and each expression around one, since the edit may have unwrapped it.
fn with_wrappers(found: [Call]) -> List<Place> {
  var nodes = List<Place>(), seen = Set<Position>()
  for call in found {
    var next: Place? = call.place
    while next is some(node) and node.role() is not :statement and seen.add(node.position()) {
      if node.role() is :expression { nodes.push(node) }
      next = node.parent()
    }
  }

  nodes
}

fn adds_one_of(call: Versions, known: Set<(Text, Parameter)>) -> Bool {
  was = Call.of(call.was) else return false
  now = Call.of(call.now) else return false
  gained.added_between(was, now).any(added => known.has((was.function, added.parameter)))
}

// Searches one file of the new folder, whose untouched code is `parts`, apart from the positions
// that were probably `edited`.
pub fn search_file(
  edit arguments: [NewArgument],
  file: Place,
  parts: [Untouched],
  edited: Set<Position>,
) {
  claim every at in 0..arguments.size {
    lists_lacking((old arguments)[at], arguments[at], calls.calls_in(file))
  }

  // A likely omission is in untouched code.
  claim every at in 0..arguments.size {
    every lack in arguments[at].lacks {
      lack.doubt is not none
        or (old arguments)[at].lacks.has(lack)
        or is_untouched(lack.place.position(), parts)
    }
  }

  if arguments.is_empty() { return }

  found = calls.calls_in(file)
  untouched = untouched_calls(parts, edited)
  for edit argument in arguments { argument.search(found, untouched) }
}

spec fn is_untouched(position: Position, parts: [Untouched]) -> Bool {
  any part in parts {
    part.now.source.name == position.file and part.now.start <= position.at < part.now.end
  }
}

fn untouched_calls(parts: [Untouched], edited: Set<Position>) -> Set<Position> {
  claim every position in result { is_untouched(position, parts) and not edited.has(position) }

  found = parts.flat_map(part => calls.calls_in(part.now))
  Set.of(found.map(call => call.place.position()).filter(position => not edited.has(position)))
}

fn NewArgument.search(edit self, found: [Call], untouched: Set<Position>) {
  claim lists_lacking(old self, self, found)
  claim every lack in @lacks {
    lack.doubt is not none or (old @lacks).has(lack) or untouched.has(lack.place.position())
  }

  for call in found {
    if call.function == @function and not @is_in(call) {
      @lacks.push(Lack {
        place: call.place,
        doubt: @doubt(call, not untouched.has(call.place.position())),
      })
    }
  }
}

fn NewArgument.is_in(self, call: Call) -> Bool {
  match @parameter {
    :named(name) => call.keywords.any(keyword => keyword.name == name)
    :unnamed(_) =>
      @usage.places.has(call.place.position()) or call.fewest_unnamed() > @usage.most_unnamed
  }
}

fn NewArgument.doubt(self, call: Call, is_touched: Bool) -> Doubt? {
  is_spelled_otherwise = @usage.callee is some(callee) and callee.code() != call.callee.code()
  if is_spelled_otherwise or @may_be_hidden_in(call) { return :other_call }
  if is_touched { return :touched }
  if not @context.surrounds(call.place) { return :other_surroundings }
  none
}

fn NewArgument.may_be_hidden_in(self, call: Call) -> Bool {
  call.has_double_star() or match @parameter {
    :named(_) => call.unnamed.size > @usage.most_unnamed
    :unnamed(_) => call.has_star() or call.names().any(name => not @usage.names.has(name))
  }
}

// Returns the function as all the edits spell it, if they spell it alike.
pub fn NewArgument.callee(self) -> Place? { @usage.callee }

// These are just places, since only the person can choose the value.
pub fn NewArgument.omissions(self) -> List<Place> {
  claim every place: Place {
    result.has(place) == @lacks.any(lack => lack.place == place and lack.doubt is none)
  }

  claim result.size == @lacks.count(lack => lack.doubt is none)

  @lacks
    .filter_map(lack => if lack.doubt is none { lack.place } else { none })
    .sorted_by(place => place.position())
}

pub fn NewArgument.near_misses(self) -> List<NearMiss> {
  claim every miss: NearMiss {
    result.has(miss) == @lacks.any(lack => lack.place == miss.place and lack.doubt == miss.doubt)
  }

  claim result.size == @lacks.count(lack => lack.doubt is not none)

  @lacks
    .filter_map(lack => NearMiss { place: lack.place, doubt: try lack.doubt })
    .sorted_by(miss => miss.place.position())
}
