// Sorts edits into groups that share a pattern, and keeps the groups that explain them best.
part families

import ./compare { Comparison, Edit, differences_in }
import ./generalize
import ./hosts
import ./keywords
import ./lesson { Lesson, without_overlaps }
import ./pattern { Pattern }
import ./syntax { Token }
import ./template { Piece }

// `unexplained` has the differences that aren't moves, and are in no lesson's examples.
pub data Learned { lessons: List<Lesson>, unexplained: Set<Int> }

pub fn learn(comparison: Comparison) -> Learned {
  var lessons = List<Lesson>()
  var is_explained = comparison.differences.map(difference => difference is :moved)

  // A family waits for a lesson that has all of it, and is sure to get one in the second round. So
  // a lesson that has just a part of a family is kept only if it explains something else.
  var waiting = without_spares(families_in(comparison.edits))
  in_families = differences_in(waiting.flat_map(family => copy family.lesson.examples))
  _ = explain(edit is_explained, in_families)

  // Tight edits go first, each function's calls apart, so that one odd edit can't make a good
  // pattern vague. What's left may still share a pattern that's wider, as when a new argument
  // comes from the variable that's assigned to.
  for is_first_round in [true, false] {
    groups = if is_first_round {
      comparison.edits.filter(example => example.is_tight).map(example => Group.of([example]))
    } else {
      leftovers(comparison.edits, is_explained, waiting)
    }

    for found in best_first(lessons_in(groups, by_callee: is_first_round)) {
      held = differences_in(found.examples)
      is_awaited = waiting.any(family => held.has_all(family.held))
      waiting.retain(family => not held.has_all(family.held))

      // A narrow lesson keeps all its examples, but no other wide one may take some from a family.
      kept = if is_awaited or not found.is_wide() {
        found
      } else {
        others =
          found.examples.filter(example => not in_families.has_all(differences_in([example])))
        Lesson.of(found.pattern, others) else continue
      }

      if explain(edit is_explained, differences_in(kept.examples)) or is_awaited {
        lessons.push(kept)
      }
    }
  }

  // If statements were put in a block and edited, all in one way, that's a single change.
  taught = differences_in(lessons.flat_map(found => copy found.examples))
  lessons.retain(found => {
    not found.examples.all(it => it.carriers is some(both) and both.all(at => taught.has(at)))
  })

  unexplained = List.filled_by(is_explained.size, at => at).filter(at => not is_explained[at])
  Learned { lessons, unexplained: Set.of(unexplained) }
}

// Returns whether any of the differences was unexplained until now.
fn explain(edit is_explained: [Bool], held: Set<Int>) -> Bool {
  is_news = held.any(at => not is_explained[at])
  for at in held { is_explained[at] = true }
  is_news
}

// Returns the edits that still need a lesson, in order, with each family's as one group.
fn leftovers(edits: [Edit], is_explained: [Bool], families: [Family]) -> List<Group> {
  var is_done = copy is_explained, family_of = Map<Order, Int>()
  for number, family in families {
    for at in family.held { is_done[at] = false }
    for example in family.lesson.examples { family_of[order_of(example)] = number }
  }

  var groups = List<Group>(), taken = Set<Int>()
  for example in edits {
    if family_of.get(order_of(example)) is some(number) {
      found = families[number].lesson
      if taken.add(number) {
        groups.push(Group { ..Group.of(found.examples), pattern: found.pattern })
      }
    } else if is_done[example.first..example.end].has(false) {
      groups.push(Group.of([example]))
    }
  }

  groups
}

type Order = (Int, Int, Int, Int)

// Orders edits as they're listed, with each after those inside it.
fn order_of(example: Edit) -> Order {
  (example.rank(), example.end, -example.first, example.before.code().size)
}

// Prefers the lesson that explains more, then the one with more examples, then the smaller one.
fn best_first(lessons: [Lesson]) -> List<Lesson> {
  lessons.sorted_by(
    found => (
      -found.examples.sum(example => example.end - example.first),
      -found.examples.size,
      found.examples.sum(example => example.before.code().size),
    )
  )
}

fn lessons_in(groups: [Group], by_callee: Bool) -> List<Lesson> {
  kinds = groups.group_by(group => {
    code = group.examples[0].before.code()
    callee: Text? = if by_callee { syntax.callee_name(code) } else { none }
    (code[0], syntax.siblings(code).size, callee)
  })

  kinds.values().flat_map(kind => merged(kind).filter_map(group => group.lesson()))
}

// Edits that share a pattern, which is none until there are two. `words` are those of the first.
type Group { examples: List<Edit>, words: Words, pattern: Pattern? = none }

fn Group.of(take examples: List<Edit>) -> Group { Group { words: words_of(examples[0]), examples } }

fn Group.lesson(self) -> Lesson? {
  shared = try @pattern
  examples = without_overlaps(@examples.sorted_by(example => order_of(example)))
  if examples.size < 2 { return none }

  // An edit that's left out mustn't make the pattern wider.
  pattern = if examples.size == @examples.size { shared } else { try telling_pattern(examples) }
  Lesson.of(pattern, examples) else panic("a group's pattern fits it")
}

// Adds each group to the first earlier one that it shares a pattern with.
fn merged(groups: [Group]) -> List<Group> {
  var kept = List<Group>()
  for group in groups { add_to_a_group(edit kept, group) }
  kept
}

fn add_to_a_group(edit groups: List<Group>, other: Group) {
  for edit group in groups {
    if group.words.may_share_pattern(other.words) and group.admit(other.examples) { return }
  }

  groups.push(other)
}

fn Group.admit(edit self, more: [Edit]) -> Bool {
  if @pattern is not some(known)
      or not more.all(
        example => keywords.explains(known, example.before.code(), example.after.code())
      ) {
    // Most edits fail with just one other, which is much quicker to try than the whole group.
    if @examples.size + more.size > 2 and telling_pattern([@examples[0], more[0]]) is none {
      return false
    }

    wider = telling_pattern(@examples + more) else return false
    @pattern = wider
  }

  @examples.extend(more)
  true
}

fn telling_pattern(examples: [Edit]) -> Pattern? {
  befores = examples.map(example => example.before.code())
  afters = examples.map(example => example.after.code())
  pattern = try generalize.pattern_for(befores, afters)
  if template.is_telling(pattern.before) and not has_outer_blank(pattern.before) {
    pattern
  } else {
    none
  }
}

// Such a blank would take in whichever statement happens to stand beside the ones that matter.
fn has_outer_blank(pieces: [Piece]) -> Bool {
  var depth = 0
  for piece in pieces {
    match piece {
      :fixed(:open(_)) => depth += 1
      :fixed(:close) => depth -= 1
      :blank(_, _) => if depth == 0 { return true }
    }
  }

  false
}

// An edit's words, for ruling out most pairs of edits without comparing their trees.
type Words { before: Set<Text>, after: Set<Text>, brought_in: Set<Text> }

fn words_of(example: Edit) -> Words {
  before = Set.of(syntax.words(example.before.code()).map(word => copy word))
  after = Set.of(syntax.words(example.after.code()).map(word => copy word))
  Words { before, after, brought_in: after.difference(before) }
}

// A word that an edit brings in can't come from a blank, so it's in every example's replacement.
fn Words.may_share_pattern(self, other: Words) -> Bool {
  @after.has_all(other.brought_in)
    and other.after.has_all(@brought_in)
    and @before.has_any(other.before)
}
