// Finds the arguments that edits add to calls, whatever their values.
import ./calls { Call }
import ./compare { Edit, EditedCall }
import ./syntax { Place, Position, Token }

// An unnamed argument is known by its position, from 1.
pub type Parameter = named(Text) | unnamed(Int)

// An argument that a call was given. `place` has the name as well as the value.
pub data Added { parameter: Parameter, place: Place }

// An edit of a call that adds an argument, with the call as it was and as it is. If it was wrapped
// or unwrapped, `whole` has the wrapper too.
pub data Gain { whole: Edit, was: Frozen<Call>, now: Frozen<Call>, added: Added }

// Returns the gains in a comparison's edited calls, in order.
pub fn gains_in(edited_calls: [EditedCall]) -> List<Gain> {
  // A call that moved may have been compared first with the one that took its place.
  var latest = Map<Position, Int>()
  for at, found in edited_calls { latest[found.call.was.position()] = at }

  var gains = List<Gain>()
  for at, found in edited_calls {
    if latest[found.call.was.position()] != at { continue }

    was = Frozen.of(Call.of(found.call.was) else continue)
    now = Frozen.of(Call.of(found.call.now) else continue)
    for added in added_between(was.value, now.value) {
      gains.push(Gain { whole: found.whole, was, now, added })
    }
  }

  gains.sorted_by(gain => gain.whole.rank())
}

pub fn added_between(was: Call, now: Call) -> List<Added> {
  if was.function != now.function { return [] }
  if added_unnamed(was, now) is some(added) { [added] } else { added_names(was, now) }
}

fn added_unnamed(was: Call, now: Call) -> Added? {
  if now.unnamed.size != was.unnamed.size + 1
      or now.keywords.map(it => it.place.code()) != was.keywords.map(it => it.place.code()) {
    return none
  }

  // If any position fits, then the first that differs does, and no later one can.
  var at = 0
  while at < was.unnamed.size and was.unnamed[at].code() == now.unnamed[at].code() { at += 1 }
  if was.unnamed[at..].map(it => it.code()) != now.unnamed[at + 1..].map(it => it.code()) {
    return none
  }

  Added { parameter: :unnamed(at + 1), place: now.unnamed[at] }
}

fn added_names(was: Call, now: Call) -> List<Added> {
  known = Set.of(was.names())
  if now.names().all(name => known.has(name)) { return [] }

  var gone = departed(was, now), found = List<Added>()
  for keyword in now.keywords {
    name = keyword.name else continue
    if known.has(name) { continue }

    // An argument that was there has only been named or renamed.
    if not take_one(edit gone, keyword.value.code()) {
      found.push(Added { parameter: :named(name), place: keyword.place })
    }
  }

  found
}

// How many times each value occurs.
type Tally = Map<List<Token>, Int>

fn take_one(edit values: Tally, value: [Token]) -> Bool {
  edit count = values.get(value) else return false
  if count == 0 { return false }

  count -= 1
  true
}

// Returns the values of the unnamed arguments that the call no longer has, and of the names that it
// no longer has. One that became part of what's in its place, as `a` does in `a - fee`, is still
// there.
fn departed(was: Call, now: Call) -> Tally {
  var remaining = Tally(), gone = Tally()
  for argument in now.unnamed { remaining.increment(argument.code()) }
  for at, argument in was.unnamed {
    is_kept = take_one(edit remaining, argument.code())
      or (now.unnamed.get(at) is some(successor)
        and successor.find_inside(argument.code()) is not none
        and was.unnamed.all(other => other.code() != successor.code()))
    if not is_kept { gone.increment(argument.code()) }
  }

  names = Set.of(now.names())
  for keyword in was.keywords {
    if keyword.name is some(name) and not names.has(name) { gone.increment(keyword.value.code()) }
  }

  gone
}
