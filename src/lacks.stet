// Finds the calls that lack a new argument.
part of arguments

// What the supporting calls have in common. `callee` is none unless they all spell the function
// alike, and `most_unnamed` is from before the edits.
type Usage { places: Set<(Text, Int)>, callee: Place?, most_unnamed: Int, names: Set<Text> }

fn Usage.of(gains: [Gain]) -> Usage {
  first = gains[0].now.callee
  Usage {
    places: Set.of(gains.map(gain => gain.now.place.key())),
    callee: if gains.all(gain => gain.now.callee.code() == first.code()) { first } else { none },
    most_unnamed: gains.map(gain => gain.was.unnamed.size).max() else panic("there's a gain"),
    names: Set.of(gains.flat_map(gain => gain.was.names())),
  }
}

// A call that lacks the argument. It's a likely omission unless there's a doubt.
type Lack { place: Place, doubt: Doubt? }

// After `[f(a), f(b)]` becomes `[f(b), f(b, on=day)]`, the first item may have been edited. This
// returns such items, among the code that seems untouched.
pub fn edited_items(arguments: [NewArgument], parts: [Untouched], echoes: Echoes) -> List<Place> {
  if arguments.is_empty() { return [] }

  known = Set.of(arguments.map(argument => (copy argument.function, copy argument.parameter)))
  parts.flat_map(part => calls.calls_in(part.now)).filter_map(call => {
    echoes.edited_item(call.place, place => {
      syntax.first_node_size(place.code()) == place.code().size
        and Call.of(place) is some(successor)
        and gained.added_between(call, successor)
          .any(it => known.has((call.function, it.parameter)))
    })
  })
}

// Searches one file of the new folder, whose untouched code is `parts`, apart from the positions
// that were probably `edited`.
pub fn search_file(
  edit arguments: [NewArgument],
  file: Place,
  parts: [Untouched],
  edited: Set<(Text, Int)>,
) {
  if arguments.is_empty() { return }

  found = calls.calls_in(file)
  untouched = untouched_calls(parts, edited)
  for edit argument in arguments { argument.search(found, untouched) }
}

// Returns where each call starts.
fn untouched_calls(parts: [Untouched], edited: Set<(Text, Int)>) -> Set<Int> {
  found = parts.flat_map(part => calls.calls_in(part.now))
  Set.of(found.filter(call => not edited.has(call.place.key())).map(call => call.place.start))
}

fn NewArgument.search(edit self, found: [Call], untouched: Set<Int>) {
  for call in found {
    if call.function == @function and not @is_in(call) {
      @lacks.push(Lack { place: call.place, doubt: @doubt(call, untouched.has(call.place.start)) })
    }
  }
}

fn NewArgument.is_in(self, call: Call) -> Bool {
  match @parameter {
    :named(name) => call.keywords.any(keyword => keyword.name == name)
    :unnamed(_) => @usage.places.has(call.place.key()) or call.unnamed.size > @usage.most_unnamed
  }
}

fn NewArgument.doubt(self, call: Call, is_untouched: Bool) -> Doubt? {
  is_spelled_otherwise = @usage.callee is some(callee) and callee.code() != call.callee.code()
  if is_spelled_otherwise or @may_be_hidden_in(call) { return :other_call }
  if not is_untouched { return :touched }
  if not @context.surrounds(call.place) { return :other_surroundings }
  none
}

fn NewArgument.may_be_hidden_in(self, call: Call) -> Bool {
  call.has_double_star() or match @parameter {
    :named(_) => call.unnamed.size > @usage.most_unnamed
    :unnamed(_) => call.has_star() or call.names().any(name => not @usage.names.has(name))
  }
}

// Returns the function as all the edits spell it, if they spell it alike.
pub fn NewArgument.callee(self) -> Place? { @usage.callee }

// These are just places, since only the person can choose the value.
pub fn NewArgument.omissions(self) -> List<Place> {
  @lacks
    .filter_map(lack => if lack.doubt is none { lack.place } else { none })
    .sorted_by(place => place.key())
}

pub fn NewArgument.near_misses(self) -> List<NearMiss> {
  @lacks
    .filter_map(lack => NearMiss { place: lack.place, doubt: try lack.doubt })
    .sorted_by(miss => miss.place.key())
}
