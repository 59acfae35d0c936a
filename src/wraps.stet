// The edits that only put something around an expression, such as `Decimal(…)`.
import ./compare { Edit }
import ./lesson { Lesson }
import ./syntax { Place }

// Each edit is found by the file and the position of its new code.
pub type Wraps { by_place: Map<(Text, Int), Edit> }

pub fn Wraps.among(edits: [Edit]) -> Wraps {
  wraps = edits.filter(found => found.is_tight and found.wrapped() is not none)
  Wraps { by_place: Map.of(wraps, wrap => ((wrap.after.source.name, wrap.after.start), wrap)) }
}

// Says whether the person has just put a lesson's wrapper around more than the place, as in
// `Decimal(amount * qty)` for `amount`. An edit that the lesson itself would make doesn't count,
// since each call in `f(f(a))` is a place of its own.
pub fn Wraps.has_finished(self, lesson: Lesson, place: Place) -> Bool {
  wanted = lesson.examples[0].wrapper() else return false
  var next = place.parent()
  while next is some(node) and node.role() is not :statement {
    if @by_place.get((node.source.name, node.start)) is some(wrap)
        and wrap.wrapper() is some(wrapper)
        and wanted.all(token => wrapper.has(token))
        and not lesson.pattern.reproduces(wrap.before.code(), wrap.after.code()) {
      return true
    }

    next = node.parent()
  }

  false
}
