// The whole job: compare the folders, learn from the edits and search the new code.
part changes, repeats, touched

import io
import ./arguments { Additions, NewArgument }
import ./compare { Comparison, differences_in }
import ./context { Context }
import ./doubts { NearMiss }
import ./excerpt
import ./exclusions { Exclusions }
import ./folders { Skipped }
import ./learn
import ./lesson { Lesson }
import ./python { Python }
import ./search { Omission }
import ./stars
import ./syntax { Place, Position, Source }
import ./template { Values }
import ./untouched { Untouched }
import ./wraps { Wraps }

pub data Review {
  changes: List<Change>,
  new_arguments: List<NewArgument>,
  unexplained: Int,
  skipped: List<Skipped>,
}

// One or both of the folders have no file to read.
pub data NoPython { folders: List<Text> }

pub spec fn has_file_trouble() -> Bool { io.read failed _ or Python.parse failed _ }

pub spec fn has_empty_folder() -> Bool {
  any folders.python_files(_, _) returned names { names.is_empty() }
}

pub fn review(old_folder: Path, new_folder: Path, excluded: Exclusions) -> Review {
  // A file is skipped just when it can't be read or parsed, and an unlisted folder ends the review.
  claim if succeeds { result.skipped.is_empty() == not has_file_trouble() }
  claim if succeeds { io.walk never failed }

  // So does a folder with no Python in it, and no other is said to have none.
  claim if succeeds { not has_empty_folder() }
  claim if fails NoPython(_) { has_empty_folder() }

  // Both folders are listed, without what's excluded.
  claim if succeeds or fails NoPython(_) {
    folders.python_files(old_folder, excluded) returned _
      and folders.python_files(new_folder, excluded) returned _
  }

  (before, after) = list_folders(old_folder, new_folder, excluded)
  files = compare_files(before, after)
  var found = Review.learned_from(files)
  found.search_changed(files)
  found.search_unchanged(new_folder, files.unchanged)
  found.finish(files)
  found
}

// OLD or NEW, with the names of its Python files.
type Folder { path: Path, names: Set<Text> }

fn list_folders(old_folder: Path, new_folder: Path, excluded: Exclusions) -> (Folder, Folder) {
  before = Folder { path: old_folder, names: folders.python_files(old_folder, excluded) }
  after = Folder { path: new_folder, names: folders.python_files(new_folder, excluded) }
  var empty = List<Text>()
  if before.names.is_empty() { empty.push("{old_folder}") }
  if after.names.is_empty() { empty.push("{new_folder}") }
  if not empty.is_empty() { fail NoPython { folders: empty } }

  (before, after)
}

// A file that's missing from a folder reads as an empty one.
fn Folder.read(self, name: Str) -> List<u8> {
  if @names.has(name) { folders.read(@path, name) } else { [] }
}

// `changed` has the new version of each file that's new or differs. The `unchanged` ones are most
// of the files, so they aren't parsed yet.
type Files {
  comparison: Comparison = Comparison {},
  changed: List<Place> = [],
  unchanged: Map<Text, List<u8>> = Map(),
  skipped: List<Skipped> = [],
}

fn compare_files(before: Folder, after: Folder) -> Files {
  claim result.skipped.is_empty() == not has_file_trouble()

  var files = Files {}
  for name in before.names.union(after.names).keys().sorted() {
    files.add(name, before, after) catch e { files.skipped.push(e) }
  }

  files.comparison.follow_moves()
  files
}

fn Files.add(edit self, name: Str, before: Folder, after: Folder) {
  (old_bytes, new_bytes) = (before.read(name), after.read(name))
  if old_bytes == new_bytes {
    @unchanged[name] = new_bytes
  } else if not after.names.has(name) {
    @comparison.add_deleted_file(folders.parse(before.path, name, old_bytes))
  } else {
    was = folders.parse(before.path, name, old_bytes)
    now = folders.parse(after.path, name, new_bytes)
    @comparison.add_file(was, now)
    @changed.push(now)
  }
}

// Returns the changes and the new arguments, with no places listed under them yet.
fn Review.learned_from(files: Files) -> Review {
  learned = learn.learn(files.comparison)
  new_arguments = arguments.among(files.comparison.edited_calls, learned.lessons)
  additions = Additions.of(new_arguments)
  Review {
    changes: learned.lessons
      .filter(lesson => not additions.supersede(lesson))
      .map(lesson => Change { lesson, context: context.shared_by(lesson.examples) }),
    new_arguments,
    unexplained: learned.unexplained.difference(additions.differences(files.comparison)).size,
    skipped: files.skipped,
  }
}

fn Review.search_changed(edit self, files: Files) {
  untouched = files.comparison.untouched_by_file()
  additions = files.comparison.additions().group_by(node => node.source.name)
  for name, parts in untouched {
    search_file(edit @changes, parts, additions.get(name) else [])
  }

  edited = echoed_positions(files.comparison, @changes, @new_arguments)
  for edit change in @changes { change.doubt(edited) }
  for file in files.changed {
    parts = untouched.get(file.source.name) else []
    arguments.search_file(edit @new_arguments, file, parts, edited)
  }
}

// Each file is parsed only now, and dropped once it's searched.
fn Review.search_unchanged(edit self, folder: Path, unchanged: Map<Text, List<u8>>) {
  for name, contents in unchanged {
    whole = folders.parse(folder, name, contents) catch e {
      @skipped.push(e)
      continue
    }

    parts = [Untouched.of(whole, whole) else panic("a file equals itself")]
    search_file(edit @changes, parts, [])
    arguments.search_file(edit @new_arguments, whole, parts, Set())
  }
}

// Settles what each change lists, and puts it all in order.
fn Review.finish(edit self, files: Files) {
  wraps = Wraps.among(files.comparison.edits)
  for edit change in @changes { change.finish(wraps) }
  drop_repeated_omissions(edit @changes)
  list_touched(edit @changes, files.changed)
  for edit change in @changes { change.near_misses.sort_by(miss => miss.place.position()) }
  @changes.sort_by(change => change.rank())
}

// Once a change or a new argument shows that an item was probably edited, nothing in it is a likely
// omission. This returns the positions in those items.
fn echoed_positions(
  comparison: Comparison,
  changes: [Change],
  new_arguments: [NewArgument],
) -> Set<Position> {
  var items = arguments.edited_items(new_arguments, comparison.untouched, comparison.echoes)
  for change in changes {
    items.append(change.omissions.filter_map(omission => {
      comparison.echoes.edited_item(omission.place, it => it.code() == omission.replacement)
    }))
  }

  var edited = Set<Position>()
  for item in items { edited.extend(item.positions()) }
  edited
}

spec fn has_omission(found: Review) -> Bool {
  found.changes.any(change => not change.omissions.is_empty())
    or found.new_arguments.any(argument => not argument.omissions().is_empty())
}

// The exit code, which follows diff's.
pub fn Review.exit_code(self) -> u8 {
  claim (result == 0) == (@skipped.is_empty() and not has_omission(self))
  claim (result == 1) == (@skipped.is_empty() and has_omission(self))
  claim (result == 2) == not @skipped.is_empty()

  if not @skipped.is_empty() { return 2 }
  if @changes.any(change => not change.omissions.is_empty()) { return 1 }
  if @new_arguments.any(argument => not argument.omissions().is_empty()) { 1 } else { 0 }
}
