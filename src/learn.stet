// Sorts edits into groups that share a pattern, and keeps the groups that explain them best.
import ./compare { Comparison, Edit }
import ./generalize
import ./lesson { Lesson }
import ./pattern { Pattern }
import ./syntax { Token }
import ./template { Piece }

// `unexplained` counts the differences that aren't moves, and are in no lesson's examples.
pub data Learned { lessons: List<Lesson>, unexplained: Int }

pub fn learn(comparison: Comparison) -> Learned {
  var lessons = List<Lesson>()
  var is_explained = comparison.differences.map(difference => difference is :moved)

  // Tight edits go first, each function's calls apart, so that one odd edit can't make a good
  // pattern vague. What's left may still share a pattern that's wider, as when a new argument
  // comes from the variable that's assigned to.
  for is_first_round in [true, false] {
    edits = comparison.edits.filter(example => {
      if is_first_round {
        example.is_tight
      } else {
        is_explained[example.first..example.end].has(false)
      }
    })

    for found in best_first(lessons_in(edits, by_callee: is_first_round)) {
      if not found.examples.any(example => is_explained[example.first..example.end].has(false)) {
        continue
      }

      for example in found.examples {
        for at in example.first..example.end { is_explained[at] = true }
      }

      lessons.push(found)
    }
  }

  Learned { lessons, unexplained: is_explained.count(is_it => not is_it) }
}

// Prefers the lesson that explains more, then the one with more examples, then the smaller one.
fn best_first(lessons: [Lesson]) -> List<Lesson> {
  lessons.sorted_by(
    found => (
      -found.examples.sum(example => example.end - example.first),
      -found.examples.size,
      found.examples.sum(example => example.before.code().size),
    )
  )
}

fn lessons_in(edits: [Edit], by_callee: Bool) -> List<Lesson> {
  var kinds = Map<(Token, Int, Text?), List<Group>>()
  for example in edits {
    code = example.before.code()
    callee: Text? = if by_callee { syntax.callee_name(code) } else { none }
    kind = (code[0], syntax.siblings(code).size, callee)
    add_to_a_group(edit kinds.get_or_insert(kind, []), example)
  }

  var lessons = List<Lesson>()
  for _, groups in kinds {
    for group in groups {
      pattern = group.pattern else continue
      lessons.push(Lesson.of(pattern, group.examples) else panic("a group's pattern fits it"))
    }
  }

  lessons
}

// Edits that share a pattern, which is none until there are two. `words` are those of the first.
type Group { examples: List<Edit>, words: Words, pattern: Pattern? = none }

fn add_to_a_group(edit groups: List<Group>, example: Edit) {
  words = words_of(example)
  for edit group in groups {
    if group.words.may_share_pattern(words) and group.admit(example) { return }
  }

  groups.push(Group { examples: [example], words })
}

fn Group.admit(edit self, example: Edit) -> Bool {
  if @pattern is not some(known)
      or not known.reproduces(example.before.code(), example.after.code()) {
    // Most edits fail with just one other, which is much quicker to try than the whole group.
    if @examples.size > 1 and telling_pattern([@examples[0], example]) is none { return false }

    wider = telling_pattern(@examples + [example]) else return false
    @pattern = wider
  }

  @examples.push(example)
  true
}

fn telling_pattern(examples: [Edit]) -> Pattern? {
  befores = examples.map(example => example.before.code())
  afters = examples.map(example => example.after.code())
  pattern = try generalize.pattern_for(befores, afters)
  if template.is_telling(pattern.before) and not has_outer_blank(pattern.before) {
    pattern
  } else {
    none
  }
}

// Such a blank would take in whichever statement happens to stand beside the ones that matter.
fn has_outer_blank(pieces: [Piece]) -> Bool {
  var depth = 0
  for piece in pieces {
    match piece {
      :fixed(:open(_)) => depth += 1
      :fixed(:close) => depth -= 1
      :blank(_, _) => if depth == 0 { return true }
    }
  }

  false
}

// An edit's words, for ruling out most pairs of edits without comparing their trees.
type Words { before: Set<Text>, after: Set<Text>, brought_in: Set<Text> }

fn words_of(example: Edit) -> Words {
  before = Set.of(syntax.words(example.before.code()).map(word => copy word))
  after = Set.of(syntax.words(example.after.code()).map(word => copy word))
  Words { before, after, brought_in: after.difference(before) }
}

// A word that an edit brings in can't come from a blank, so it's in every example's replacement.
fn Words.may_share_pattern(self, other: Words) -> Bool {
  @after.has_all(other.brought_in)
    and other.after.has_all(@brought_in)
    and @before.has_any(other.before)
}
