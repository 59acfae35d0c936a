// The whole job: compare the folders, learn from the edits and search the new code.
part repeats, touched

import io
import ./arguments { Additions, NewArgument }
import ./compare { Comparison, differences_in }
import ./context { Context }
import ./doubts { NearMiss }
import ./excerpt
import ./exclusions { Exclusions }
import ./folders { Skipped }
import ./learn
import ./lesson { Lesson }
import ./python { Python }
import ./search { Omission }
import ./stars
import ./syntax { Place, Position, Source }
import ./template { Values }
import ./untouched { Untouched }
import ./wraps { Wraps }

pub type Change {
  pub readonly lesson: Lesson,
  pub readonly context: Context,
  pub readonly omissions: List<Omission> = [],
  pub readonly near_misses: List<NearMiss> = [],
}
  // A suggestion comes from the pattern that it's listed under.
  claim every omission in @omissions { search.is_faithful(omission, @lesson.pattern) }

// The change has a suggestion or a near miss at this position in the file.
spec fn lists(change: Change, source: Frozen<Source>, start: Int) -> Bool {
  change.omissions.any(it => it.place.source == source and it.place.start == start)
    or change.near_misses.any(it => it.place.source == source and it.place.start == start)
}

pub data Review {
  changes: List<Change>,
  new_arguments: List<NewArgument>,
  unexplained: Int,
  skipped: List<Skipped>,
}

// One or both of the folders have no file to read.
pub data NoPython { folders: List<Text> }

pub spec fn has_file_trouble() -> Bool { io.read failed _ or Python.parse failed _ }

pub spec fn has_empty_folder() -> Bool {
  any folders.python_files(_, _) returned names { names.is_empty() }
}

pub fn review(old_folder: Path, new_folder: Path, excluded: Exclusions) -> Review {
  // A file is skipped just when it can't be read or parsed, and an unlisted folder ends the review.
  claim if succeeds { result.skipped.is_empty() == not has_file_trouble() }
  claim if succeeds { io.walk never failed }

  // So does a folder with no Python in it, and no other is said to have none.
  claim if succeeds { not has_empty_folder() }
  claim if fails NoPython(_) { has_empty_folder() }

  // Both folders are listed, without what's excluded.
  claim if succeeds or fails NoPython(_) {
    folders.python_files(old_folder, excluded) returned _
      and folders.python_files(new_folder, excluded) returned _
  }

  old_names = folders.python_files(old_folder, excluded)
  new_names = folders.python_files(new_folder, excluded)
  var empty = List<Text>()
  if old_names.is_empty() { empty.push("{old_folder}") }
  if new_names.is_empty() { empty.push("{new_folder}") }
  if not empty.is_empty() { fail NoPython { folders: empty } }

  var comparison = Comparison {}, skipped = List<Skipped>()
  var changed = List<Place>(), unchanged = Map<Text, List<u8>>()
  for name in old_names.union(new_names).keys().sorted() {
    {
      before = if old_names.has(name) { folders.read(old_folder, name) } else { [] }
      after = if new_names.has(name) { folders.read(new_folder, name) } else { [] }
      if before == after {
        unchanged[name] = after
      } else if not new_names.has(name) {
        comparison.add_deleted_file(folders.parse(old_folder, name, before))
      } else {
        was = folders.parse(old_folder, name, before)
        now = folders.parse(new_folder, name, after)
        comparison.add_file(was, now)
        changed.push(now)
      }
    } catch e {
      skipped.push(e)
    }
  }

  comparison.follow_moves()
  learned = learn.learn(comparison)
  var new_arguments = arguments.among(comparison.edited_calls, learned.lessons)
  additions = Additions.of(new_arguments)
  untouched = comparison.untouched_by_file()
  lessons = learned.lessons.filter(lesson => not additions.supersede(lesson))
  var changes = changes_in(comparison, untouched, lessons)
  edited = echoed_positions(comparison, changes, new_arguments)
  for edit change in changes { change.doubt(edited) }
  for file in changed {
    parts = untouched.get(file.source.name) else []
    arguments.search_file(edit new_arguments, file, parts, edited)
  }

  // These are most of the files, so each is parsed only now, and dropped once it's searched.
  for name, contents in unchanged {
    whole = folders.parse(new_folder, name, contents) catch e {
      skipped.push(e)
      continue
    }

    parts = [Untouched.of(whole, whole) else panic("a file equals itself")]
    search_file(edit changes, parts, [])
    arguments.search_file(edit new_arguments, whole, parts, edited)
  }

  finish(edit changes, Wraps.among(comparison.edits), changed)
  unexplained = learned.unexplained.difference(additions.differences(comparison)).size
  Review { changes, new_arguments, unexplained, skipped }
}

// Returns a change for each lesson, with what it finds in the files that were compared.
fn changes_in(
  comparison: Comparison,
  untouched: Map<Text, List<Untouched>>,
  lessons: [Lesson],
) -> List<Change> {
  var changes =
    lessons.map(lesson => Change { lesson, context: context.shared_by(lesson.examples) })
  additions = comparison.additions().group_by(node => node.source.name)
  for name, parts in untouched {
    search_file(edit changes, parts, additions.get(name) else [])
  }

  changes
}

// Call this once, after the last file is searched.
fn finish(edit changes: List<Change>, wraps: Wraps, changed: [Place]) {
  for edit change in changes { change.finish(wraps) }
  drop_repeated_omissions(edit changes)
  list_touched(edit changes, changed)
  for edit change in changes { change.near_misses.sort_by(miss => miss.place.position()) }

  changes.sort_by(change => change.rank())
}

// Once a change or a new argument shows that an item was probably edited, nothing in it is a likely
// omission. This returns the positions in those items.
fn echoed_positions(
  comparison: Comparison,
  changes: [Change],
  new_arguments: [NewArgument],
) -> Set<Position> {
  var items = arguments.edited_items(new_arguments, comparison.untouched, comparison.echoes)
  for change in changes {
    items.append(change.omissions.filter_map(omission => {
      comparison.echoes.edited_item(omission.place, it => it.code() == omission.replacement)
    }))
  }

  var edited = Set<Position>()
  for item in items { edited.extend(item.positions()) }
  edited
}

fn Change.doubt(edit self, edited: Set<Position>) {
  for omission in @omissions {
    if edited.has(omission.place.position()) {
      @near_misses.push(NearMiss { place: omission.place, doubt: :echo })
    }
  }

  @omissions.retain(omission => not edited.has(omission.place.position()))
}

fn Change.finish(edit self, wraps: Wraps) {
  @search_arguments(wraps.arguments_of(@lesson))
  wraps.drop_finished(@lesson, edit @omissions)
  @omissions.sort_by(omission => omission.place.position())
}

fn search_file(edit changes: [Change], parts: [Untouched], additions: [Place]) {
  words = syntax.words(parts[0].now.source.tokens)
  for edit change in changes {
    change.search(parts, additions, words)
    if change.lesson.callee() is some(callee) and words.has(callee) {
      for place in search.other_calls(change.lesson.pattern, callee, parts) {
        change.near_misses.push(NearMiss { place, doubt: :other_call })
      }
    }
  }
}

// Searches the untouched parts of one file, which has these words.
fn Change.search(edit self, parts: [Untouched], additions: [Place], words: Set<Str>) {
  proved require parts.size > 0
  proved require every token in parts[0].now.source.tokens {
    if syntax.word_of(token) is some(word) { words.has(word) }
  }

  // Whatever was missed is listed.
  claim every part in parts {
    every start: Int, values: Values {
      if part.now.source == parts[0].now.source
          and search.is_missed(@lesson.pattern, values, part, start, additions) {
        lists(self, part.now.source, start)
      }
    }
  }

  // Most files lack a word that a pattern needs, which saves trying it at every node.
  if not template.words(@lesson.pattern.before).all(word => words.has(word)) {
    prove every part in parts {
      every start: Int, values: Values {
        if part.now.source == parts[0].now.source
            and search.would_change(@lesson.pattern, values, part.now, start) {
          false
        }
      }
    } by {
      template.match_has_words(
        @lesson.pattern.before, values, part.now.source.tokens, start, part.now.end,
      )
    }

    return
  }

  found = search.omissions(@lesson.pattern, parts, additions)
  for at, omission in found {
    invariant @lesson == old @lesson
    invariant every earlier in found[..at] {
      lists(self, earlier.place.source, earlier.place.start)
    }

    @add(omission)
  }
}

// What's inside these arguments has been searched already, so only a match of a whole one is added.
fn Change.search_arguments(edit self, arguments: [Untouched]) {
  claim identical(@lesson, old @lesson)

  for _, parts in arguments.group_by(part => part.now.source.name) {
    starts = Set.of(parts.map(part => part.now.start))
    for omission in search.omissions(@lesson.pattern, parts, []) {
      if starts.has(omission.place.start) { @add(omission) }
    }
  }
}

fn Change.add(edit self, take omission: Omission) {
  proved require search.is_faithful(omission, @lesson.pattern)
  claim identical(@lesson, old @lesson)

  if not @context.surrounds(omission.place) {
    @near_misses.push(NearMiss { place: omission.place, doubt: :other_surroundings })
  } else if stars.disturbs(@lesson.pattern, omission.place.code())
      or @context.miscounts(omission.place)
      or @lesson.harms_kept_argument(omission.place.code()) {
    @near_misses.push(NearMiss { place: omission.place, doubt: :other_call })
  } else if excerpt.breaks(omission.place, omission.replacement) {
    @near_misses.push(NearMiss { place: omission.place, doubt: :broken })
  } else {
    @omissions.push(omission)
  }
}

// One place missed in twelve is likelier to be an oversight than ten are, so it comes first. A
// finished change needs no attention, and comes last.
fn Change.rank(self) -> (Bool, F64) {
  (@omissions.is_empty(), F64(@omissions.size) / F64(@lesson.examples.size))
}

spec fn has_omission(found: Review) -> Bool {
  found.changes.any(change => not change.omissions.is_empty())
    or found.new_arguments.any(argument => not argument.omissions().is_empty())
}

// The exit code, which follows diff's.
pub fn Review.exit_code(self) -> u8 {
  claim (result == 0) == (@skipped.is_empty() and not has_omission(self))
  claim (result == 1) == (@skipped.is_empty() and has_omission(self))
  claim (result == 2) == not @skipped.is_empty()

  if not @skipped.is_empty() { return 2 }
  if @changes.any(change => not change.omissions.is_empty()) { return 1 }
  if @new_arguments.any(argument => not argument.omissions().is_empty()) { 1 } else { 0 }
}
