// A new argument is one that several edits add to a function's calls, with values that no pattern
// gives.
part lacks

import ./calls { Call, Versions }
import ./compare { Comparison, Edit, EditedCall }
import ./context { Context }
import ./doubts { Doubt, NearMiss }
import ./echoes { Echoes }
import ./gains as gained { Gain, Parameter }
import ./lesson { Lesson }
import ./syntax { Place, Position, Token }
import ./untouched { Untouched }

pub type NewArgument {
  pub readonly function: Text,
  pub readonly parameter: Parameter,
  pub readonly gains: List<Gain>,
  pub readonly context: Context,
  usage: Usage,
  lacks: List<Lack> = [],
}
  claim @gains.size >= 2
  claim sums_up(@usage, @gains)

// Returns the new arguments, in the order that they're first added in the new folder.
pub fn among(edited_calls: [EditedCall], lessons: [Lesson]) -> List<NewArgument> {
  groups = gained.gains_in(edited_calls)
    .group_by(gain => (copy gain.now.function, gain.added.parameter))
    .values()
    .filter(gains => gains.size >= 2)
  if groups.is_empty() { return [] }

  teachers = teachers_of(groups.flat_map(gains => gains.map(gain => gain.added.place)), lessons)
  groups
    .filter(gains => not is_left_to_changes(gains, teachers))
    .sorted_by(
      gains => gains.map(gain => reading_order(gain.added.place)).min() else panic("it has two")
    )
    .map(gains => NewArgument.of(gains))
}

fn NewArgument.of(take gains: List<Gain>) -> NewArgument {
  proved require gains.size >= 2

  NewArgument {
    function: gains[0].now.function,
    parameter: gains[0].added.parameter,
    context: context.shared_by(gains.map(gain => gain.whole)),
    usage: Usage.of(gains),
    gains,
  }
}

// Each is an edit of the call alone, without any wrapper.
pub fn NewArgument.edits(self) -> List<Edit> {
  @gains.map(gain => Edit { ..gain.whole, before: gain.was.place, after: gain.now.place })
}

// The line comes first, since ast has a decorator after its function's body.
fn reading_order(place: Place) -> (Text, Int, Int) {
  (place.source.name, place.line(), place.start)
}

// For each argument that was added, the numbers of the lessons that have it in an example.
type Teachers = Map<Position, Set<Int>>

fn teachers_of(added: [Place], lessons: [Lesson]) -> Teachers {
  var teachers: Teachers = Map.of(added, place => (place.position(), Set<Int>()))
  for number, found in lessons {
    for example in found.examples {
      for at in example.after.start..example.after.end {
        if edit teachers.get(example.after.position_at(at)) is some(numbers) { numbers.add(number) }
      }
    }
  }

  teachers
}

// One change has all of these edits, or they all give the value that some change does.
fn is_left_to_changes(gains: [Gain], teachers: Teachers) -> Bool {
  numbers = gains.map(gain => teachers[gain.added.place.position()])
  numbers[0].any(number => numbers.all(others => others.has(number)))
    or (gains.all(gain => gain.added.place.code() == gains[0].added.place.code())
      and numbers.any(others => not others.is_empty()))
}

// Where the new arguments were added.
pub type Additions { places: Set<Position>, unnamed_lists: Set<Position> }

pub fn Additions.of(arguments: [NewArgument]) -> Additions {
  var places = Set<Position>(), unnamed_lists = Set<Position>()
  for argument in arguments {
    for gain in argument.gains {
      places.add(gain.added.place.position())
      if argument.parameter is :unnamed(_) { unnamed_lists.add(list_of(gain.added.place)) }
    }
  }

  Additions { places, unnamed_lists }
}

fn list_of(item: Place) -> Position { (item.parent() else panic("it's in a list")).position() }

// Says whether a lesson's edits do nothing but add new arguments.
pub fn Additions.supersede(self, found: Lesson) -> Bool {
  not @places.is_empty()
    and found.examples.all(example => @taken_from(example.after) == example.before.code())
}

fn Additions.taken_from(self, place: Place) -> List<Token> {
  var code = List<Token>(), at = place.start
  while at < place.end {
    if @places.has(place.position_at(at)) {
      at = place.node_at(at).end
    } else {
      code.push(place.source.tokens[at])
      at += 1
    }
  }

  code
}

// Returns the differences that are just the adding of a new argument.
pub fn Additions.differences(self, comparison: Comparison) -> Set<Int> {
  var held = Set<Int>()

  // If several positions fit an unnamed argument, the comparison may have chosen another.
  for at, difference in comparison.differences {
    if difference is :added(node)
        and (@places.has(node.position()) or @unnamed_lists.has(list_of(node))) {
      held.add(at)
    }
  }

  // If a named one was compared with one that it replaced, a difference is left for that removal.
  for found in comparison.edits {
    if @places.has(found.after.position()) and found.after.label().kind == "keyword" {
      for at in found.first + 1..found.end { held.add(at) }
    }
  }

  held
}
