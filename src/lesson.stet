import ./compare { Edit }
import ./pattern { Pattern }
import ./syntax

// A learned change, with the edits that support it.
pub type Lesson { pub readonly pattern: Pattern, pub readonly examples: List<Edit> }
  claim @examples.size >= 2
  claim every example in @examples {
    @pattern.reproduces(example.before.code(), example.after.code())
  }

pub fn Lesson.of(take pattern: Pattern, take examples: List<Edit>) -> Lesson? {
  claim if result is some(lesson) {
    lesson.pattern == old pattern and lesson.examples == old examples
  }

  if examples.size < 2 { return none }
  for example in examples {
    if not pattern.reproduces(example.before.code(), example.after.code()) { return none }
  }

  Lesson { pattern, examples }
}

// Returns the function's name, if every example is a call of the same one.
pub fn Lesson.callee(self) -> Str? {
  first = @examples[0].before
  name = syntax.callee_name(first.code())
  is_shared = @examples.all(example => syntax.callee_name(example.before.code()) == name)
  if first.role() is :expression and is_shared { name } else { none }
}

// Says whether the pattern takes in the surroundings of what changed, for some example.
pub fn Lesson.is_wide(self) -> Bool { @examples.any(example => not example.is_tight) }
