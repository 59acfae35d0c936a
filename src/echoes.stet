// When `[2023, 2024]` becomes `[2024, 2025]`, the new 2024 reads as its neighbor did. It may be
// that neighbor, or each item may have been edited where it stands.
import ./syntax { Place, Position, Token }

// For each such item, by its position, what now stands where that neighbor did.
pub type Echoes { successors: Map<Position, List<Place>> }

pub fn Echoes.new() -> Echoes { Echoes { successors: Map() } }

// Lines up the old items of a list with its new ones, from the front and from the back.
pub fn Echoes.add_list(edit self, before: [Place], after: [Place]) {
  olds = before.filter(item => not item.stands_apart())
  news = after.filter(item => not item.stands_apart())
  @add_in_place(olds, news, 0)
  if olds.size != news.size { @add_in_place(olds, news, news.size - olds.size) }
}

// Takes each old item to have become the new one that's `shift` places further on.
fn Echoes.add_in_place(edit self, before: [Place], after: [Place], shift: Int) {
  // If some copies of an item went another way than the rest, one of them may well have moved.
  var successors = Map<[Token], Place>(), scattered = Set<[Token]>()
  for at, item in before {
    is_consistent = after.get(at + shift) is some(now)
      and successors.get_or_insert(item.code(), now).code() == now.code()
    if not is_consistent { scattered.add(item.code()) }
  }

  for at, item in after {
    was = before.get(at - shift) else continue
    if was.code() == item.code() or scattered.has(item.code()) { continue }

    successor = successors.get(item.code()) else continue
    @successors.get_or_insert(item.position(), []).push(successor)
  }
}

// Returns the item around a place, if an edit of that place has been made where the item's code
// used to stand. Then the item is probably the result of an edit. `is_edit` gets the tokens that
// stand there for the place, which needn't be whole nodes.
pub fn Echoes.edited_item(self, place: Place, is_edit: fn(Place) -> Bool) -> Place? {
  tokens = place.source.tokens[..]
  var next: Place? = place
  while next is some(item) {
    if @successors.get(item.position()) is some(successors) {
      (head, tail) = (tokens[item.start..place.start], tokens[place.end..item.end])
      if successors.any(it => between(it, head, tail) is some(middle) and is_edit(middle)) {
        return item
      }
    }

    next = item.parent()
  }

  none
}

fn between(place: Place, head: [Token], tail: [Token]) -> Place? {
  code = place.code()
  if code.size < head.size + tail.size or not code.starts_with(head) or not code.ends_with(tail) {
    return none
  }

  Place { ..place, start: place.start + head.size, end: place.end - tail.size }
}
