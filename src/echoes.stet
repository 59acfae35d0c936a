// When `[2023, 2024]` becomes `[2024, 2025]`, the new 2024 reads as its neighbor did. It may be
// that neighbor, or each item may have been edited where it stands.
import ./syntax { Place, Token }

// For each such item, by its file and position, what now stands where that neighbor did.
pub type Echoes { successors: Map<(Text, Int), List<Place>> }

pub fn Echoes.new() -> Echoes { Echoes { successors: Map() } }

// Lines up the old items of a list with its new ones, from the front and from the back.
pub fn Echoes.add_list(edit self, before: [Place], after: [Place]) {
  olds = before.filter(item => not item.stands_apart())
  news = after.filter(item => not item.stands_apart())
  @add_in_place(olds, news, 0)
  if olds.size != news.size { @add_in_place(olds, news, news.size - olds.size) }
}

// Takes each old item to have become the new one that's `shift` places further on.
fn Echoes.add_in_place(edit self, before: [Place], after: [Place], shift: Int) {
  // If some copies of an item went another way than the rest, one of them may well have moved.
  var successors = Map<[Token], Place>(), scattered = Set<[Token]>()
  for at, item in before {
    is_consistent = after.get(at + shift) is some(now)
      and successors.get_or_insert(item.code(), now).code() == now.code()
    if not is_consistent { scattered.add(item.code()) }
  }

  for at, item in after {
    was = before.get(at - shift) else continue
    if was.code() == item.code() or scattered.has(item.code()) { continue }

    successor = successors.get(item.code()) else continue
    @successors.get_or_insert((item.source.name, item.start), []).push(successor)
  }
}

// Returns the item around a place, if the replacement has been made where that item's code used to
// stand. Then the item is probably the result of an edit.
pub fn Echoes.edited_item(self, place: Place, replacement: [Token]) -> Place? {
  tokens = place.source.tokens[..]
  var next: Place? = place
  while next is some(item) {
    if @successors.get((item.source.name, item.start)) is some(successors) {
      edited = tokens[item.start..place.start] + replacement + tokens[place.end..item.end]
      if successors.any(successor => successor.code() == edited) { return item }
    }

    next = item.parent()
  }

  none
}
