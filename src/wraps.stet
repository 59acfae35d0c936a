// The edits that only put something around an expression, such as `Decimal(…)`.
import ./compare { Edit }
import ./hosts { Host }
import ./lesson { Lesson }
import ./search { Omission }
import ./syntax { Place, Position }
import ./untouched { Untouched }

pub type Wraps {
  by_place: Map<Position, Edit>,  // by the position of the new code
  by_difference: Map<Int, Edit>,
  slots: Map<Int, Set<(Host, Int)>>,  // each difference's hosts, with its position in them
}

pub fn Wraps.among(edits: [Edit]) -> Wraps {
  wraps = edits.filter(found => only_wraps_an_expression(found))
  hidden =
    edits.flat_map(found => found.hidden_parts()).filter(part => only_wraps_an_expression(part))

  var slots = Map<Int, Set<(Host, Int)>>()
  for found in hosts.hosted(edits) {
    position = found.action.position else continue
    slots.get_or_insert(found.whole.first, Set()).add((found.host, position))
  }

  Wraps {
    by_place: Map.of(wraps + hidden, wrap => (wrap.after.position(), wrap)),
    by_difference: Map.of(wraps, wrap => (wrap.first, wrap)),
    slots,
  }
}

fn only_wraps_an_expression(found: Edit) -> Bool {
  found.is_tight and found.before.role() is :expression and found.wrapped() is not none
}

// Returns the arguments that a lesson's own edits wrapped. For that lesson it's the host that
// changed, so the inner call in `f(Decimal(f(a)))` is still to do.
pub fn Wraps.arguments_of(self, lesson: Lesson) -> List<Untouched> {
  lesson.examples.filter_map(example => {
    if example.is_tight { return none }

    wrap = try @by_difference.get(example.first)
    Untouched.of(wrap.before, try wrap.wrapped())
  })
}

// If a lesson wraps code, this drops its suggestions inside a larger expression that the person has
// just finished, as with `amount` in `Decimal(amount * qty)`.
pub fn Wraps.drop_finished(self, lesson: Lesson, edit omissions: List<Omission>) {
  claim every omission in omissions { (old omissions).has(omission) }

  wanted = lesson.examples[0].wrapper() else return

  // A lesson about a function's calls is about each call, whatever it's an argument of.
  var own_slots = Set<(Host, Int)>()
  if lesson.callee() is none {
    for example in lesson.examples {
      if @slots.get(example.first) is some(slots) { own_slots.add_all(slots) }
    }
  }

  omissions.retain(omission => not @around(omission.place).any(wrap => {
    wrapper = wrap.wrapper() else panic("it's a wrap")
    is_alike = wanted.all(token => wrapper.has(token)) or wrapper.all(token => wanted.has(token))
    is_in_own_slot = @slots.get(wrap.first) is some(slots) and slots.has_any(own_slots)

    // After `f(f(a))` becomes `round(f(f(a)))`, the inner call is still to do.
    (is_alike or is_in_own_slot)
      and not lesson.pattern.reproduces(wrap.before.code(), wrap.after.code())
  }))
}

fn Wraps.around(self, place: Place) -> List<Edit> {
  var found = List<Edit>(), next = place.parent()
  while next is some(node) {
    if @by_place.get(node.position()) is some(wrap) { found.push(wrap) }
    next = node.parent()
  }

  found
}
