import ./compare { Edit }
import ./keywords
import ./pattern { Pattern }
import ./syntax { Place, Token }
import ./template

// A learned change, with the edits that support it.
pub type Lesson { pub readonly pattern: Pattern, pub readonly examples: List<Edit> }
  claim @examples.size >= 2
  claim are_apart(@examples)
  claim every example in @examples {
    @pattern.reproduces(example.before.code(), example.after.code())
  }

spec fn overlap(a: Place, b: Place) -> Bool {
  a.source.name == b.source.name and max(a.start, b.start) < min(a.end, b.end)
}

// Each edit is of some old code, and no two share any of the old code or of the new.
pub spec fn are_apart(edits: [Edit]) -> Bool {
  every at in 0..edits.size {
    edits[at].before.start < edits[at].before.end and every earlier in 0..at {
      not overlap(edits[earlier].before, edits[at].before)
        and not overlap(edits[earlier].after, edits[at].after)
    }
  }
}

pub fn Lesson.of(take pattern: Pattern, take examples: List<Edit>) -> Lesson? {
  claim if result is some(lesson) {
    lesson.pattern == old pattern and lesson.examples == old examples
  }

  if examples.size < 2 or without_overlaps(examples).size < examples.size { return none }
  for example in examples {
    if not pattern.reproduces(example.before.code(), example.after.code()) { return none }
  }

  Lesson { pattern, examples }
}

// Leaves out each edit that shares code with an earlier one. An inserted statement is an edit of
// both its neighbors, and one pattern may fit the two.
pub fn without_overlaps(edits: [Edit]) -> List<Edit> {
  claim are_apart(result)
  claim result.size <= edits.size
  claim if result.size == edits.size { identical(result, edits) }

  var kept = List<Edit>(), old_code = Taken(), new_code = Taken()
  for at, found in edits {
    invariant are_apart(kept) and kept.size <= at
    invariant every other in kept {
      holds(old_code, other.before) and holds(new_code, other.after)
    }

    if not found.before.code().is_empty()
        and is_free(old_code, found.before)
        and is_free(new_code, found.after) {
      occupy(edit old_code, found.before)
      occupy(edit new_code, found.after)
      kept.push(found)
    }
  }

  kept
}

// The positions of some tokens, by the name of their file.
type Taken = Map<Text, Set<Int>>

spec fn has_position(taken: Taken, name: Text, at: Int) -> Bool {
  taken.get(name) is some(positions) and positions.has(at)
}

spec fn holds(taken: Taken, place: Place) -> Bool {
  every at in place.start..place.end { has_position(taken, place.source.name, at) }
}

fn is_free(taken: Taken, place: Place) -> Bool {
  claim every other: Place {
    if result and holds(taken, other) { not overlap(other, place) }
  }

  positions = taken.get(place.source.name) else return true
  every at in place.start..place.end { not positions.has(at) }
}

fn occupy(edit taken: Taken, place: Place) {
  claim holds(taken, place)
  claim every other: Place {
    if holds(old taken, other) { holds(taken, other) }
  }

  edit positions = taken.get_or_insert(place.source.name, Set())
  for at in place.start..place.end { positions.add(at) }
}

// Returns the function's name, if every example is a call of the same one.
pub fn Lesson.callee(self) -> Str? {
  first = @examples[0].before
  name = syntax.callee_name(first.code())
  is_shared = @examples.all(example => syntax.callee_name(example.before.code()) == name)
  if first.role() is :expression and is_shared { name } else { none }
}

// Says whether the pattern takes in the surroundings of what changed, for some example.
pub fn Lesson.is_wide(self) -> Bool { @examples.any(example => not example.is_tight) }

// Says whether the pattern would drop or alter a named argument of this code that the examples only
// ever kept. One whose name the pattern spells out is no such accident.
pub fn Lesson.harms_kept_argument(self, code: [Token]) -> Bool {
  spelled = template.words(@pattern.before)
  keywords.fates(@pattern, code).lost.any(name => {
    if spelled.has(name) { return false }

    fates = @examples.map(example => keywords.fates(@pattern, example.before.code()))
    fates.any(it => it.kept.has(name)) and not fates.any(it => it.lost.has(name))
  })
}
