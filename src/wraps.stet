// The edits that only put something around an expression, such as `Decimal(…)`.
import ./compare { Edit }
import ./lesson { Lesson }
import ./syntax { Place }
import ./untouched { Untouched }

// Each edit is found by the file and the position of its new code, and by its one difference.
pub type Wraps { by_place: Map<(Text, Int), Edit>, by_difference: Map<Int, Edit> }

pub fn Wraps.among(edits: [Edit]) -> Wraps {
  wraps = edits.filter(found => {
    found.is_tight and found.before.role() is :expression and found.wrapped() is not none
  })

  Wraps {
    by_place: Map.of(wraps, wrap => ((wrap.after.source.name, wrap.after.start), wrap)),
    by_difference: Map.of(wraps, wrap => (wrap.first, wrap)),
  }
}

// Returns the arguments that a lesson's own edits wrapped. For that lesson it's the host that
// changed, so the inner call in `f(Decimal(f(a)))` is still to do.
pub fn Wraps.arguments_of(self, lesson: Lesson) -> List<Untouched> {
  lesson.examples.filter_map(example => {
    if example.is_tight { return none }

    wrap = try @by_difference.get(example.first)
    Untouched.of(wrap.before, try wrap.wrapped())
  })
}

// Says whether the person has just put a lesson's wrapper around more than the place, as in
// `Decimal(amount * qty)` for `amount`. An edit that the lesson itself would make doesn't count,
// since each call in `f(f(a))` is a place of its own.
pub fn Wraps.has_finished(self, lesson: Lesson, place: Place) -> Bool {
  wanted = lesson.examples[0].wrapper() else return false
  var next = place.parent()
  while next is some(node) and node.role() is not :statement {
    if @by_place.get((node.source.name, node.start)) is some(wrap)
        and wrap.wrapper() is some(wrapper)
        and wanted.all(token => wrapper.has(token))
        and not lesson.pattern.reproduces(wrap.before.code(), wrap.after.code()) {
      return true
    }

    next = node.parent()
  }

  false
}
