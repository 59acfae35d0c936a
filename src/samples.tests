// Helpers that turn Python's text into what the tests need.
import system { FakeDisk }
import ./compare { Comparison }
import ./exclusions { Exclusions }
import ./lesson { Lesson }
import ./pattern { Pattern }
import ./review { Review }
import ./search { Omission }
import ./syntax { Place, Token }
import ./template { Piece }

pub fn file(text: Str) -> Place { syntax.parse("a.py", text) }

// Returns the statements, without the block around them.
pub fn statements(text: Str) -> List<Token> {
  whole = file(text)
  copy whole.code()[1..whole.end - 1]
}

pub fn expression(text: Str) -> List<Token> { copy file(text).children()[0].children()[0].code() }

// Reads an expression in which the names _1, _2 and so on are blanks.
pub fn template_of(text: Str) -> List<Piece> {
  var template = List<Piece>()
  for token in expression(text) {
    if template.last() is some(:fixed(:open(label))) and label.text.starts_with("_") {
      number = label.text[1..].to_int() else panic("a blank has a number")
      template[template.size - 1] = :blank(number, :one)
    } else {
      template.push(:fixed(token))
    }
  }

  template
}

pub fn compared(before: Str, after: Str) -> Comparison {
  var comparison = Comparison {}
  comparison.add_file(file(before), file(after))
  comparison
}

// Splits an edit that's written as "before => after".
pub fn halves(text: Str) -> (Str, Str) {
  (before, after) = text.cut_text(" => ")
  (before, after else panic("an edit has an arrow"))
}

// Compares a file that has each of these edits, with an untouched statement between them.
pub fn compared_edits(edits: [Str]) -> Comparison {
  compared(
    edits.map(text => halves(text).0).join("\nkeep\n"),
    edits.map(text => halves(text).1).join("\nkeep\n"),
  )
}

pub fn shown(pieces: [Piece]) -> Text { syntax.unparse(template.with_placeholders(pieces)) }

pub fn shown_pattern(pattern: Pattern) -> Text {
  "{shown(pattern.before)} => {shown(pattern.after)}"
}

// The pattern comes after the count of its examples.
pub fn shown_lesson(lesson: Lesson) -> Text {
  "{lesson.examples.size}: {shown_pattern(lesson.pattern)}"
}

// A file's old text and its new text.
pub type Texts = (Text, Text)

pub fn unchanged(text: Str) -> Texts { (text, text) }

// Fills in a sample of Python. X and Y stand for the code that's given, and `;` for a new line. N
// stands for the number, in that code too, so that no two sites are alike by chance.
pub fn filled(sample: Str, number: Int = 0, x: Str = "X", y: Str = "Y") -> Text {
  sample.replace("X", x).replace("Y", y).replace("N", "{number}").replace(";", "\n")
}

// Fills in both sides of an edit alike.
pub fn filled_edit(before: Str, after: Str, number: Int, x: Str = "X", y: Str = "Y") -> Texts {
  (filled(before, number, x, y), filled(after, number, x, y))
}

// Has the files in the folders old and new, as 0.py, 1.py and so on. The `deleted` ones are only in
// the old folder, and those at the `added` positions only in the new.
pub fn disk_with(files: [Texts], deleted: [Text] = [], added: [Int] = []) -> FakeDisk {
  var disk = FakeDisk.new()
  for at, text in deleted { disk.files["old/deleted{at}.py"] = copy text.bytes }
  for at, (before, after) in files {
    if not added.has(at) { disk.files["old/{at}.py"] = copy before.bytes }
    disk.files["new/{at}.py"] = copy after.bytes
  }

  disk
}

pub fn reviewed(files: [Texts], deleted: [Text] = [], added: [Int] = []) -> Review {
  with Fs, Disk, FileInfo, FileControl = disk_with(files, deleted, added) {
    review.review("old", "new", Exclusions.of([]))
  }
}

pub fn file_number(place: Place) -> Int {
  place.source.name.trim_suffix(".py").to_int() else panic("the files are numbered")
}

// Returns each suggestion's file and line, with its replacement.
pub fn suggested(files: [Texts], deleted: [Text] = []) -> List<Text> {
  reviewed(files, deleted).changes.flat_map(change => change.omissions.map(omission => {
    "{omission.place.source.name}:{omission.place.line()} {syntax.unparse(omission.replacement)}"
  }))
}

// Returns each suggestion and near miss, with the code that its change matches.
pub fn listings(files: [Texts]) -> List<Text> {
  reviewed(files).changes.flat_map(change => {
    change.omissions.map(it => "omission: {syntax.unparse(it.place.code())}")
      + change.near_misses.map(it => "{it.doubt}: {syntax.unparse(it.place.code())}")
  })
}

// These teach `f($1)` to `f($1, day)`.
pub const two_edits: Texts = ("f(a)\nf(b)", "f(a, day)\nf(b, day)")

// Returns each change that two edits like this sample teach.
pub fn taught(before: Str, after: Str) -> List<Text> {
  files = List.filled_by(2, at => filled_edit(before, after, at))
  reviewed(files).changes.map(it => shown_pattern(it.lesson.pattern))
}

// Returns the top-level statement that an omission is in, with the replacement made.
pub fn statement_after(omission: Omission) -> List<Token> {
  var statement = omission.place
  while statement.parent() is some(parent) and parent.start > 0 { statement = parent }
  tokens = statement.source.tokens[..]
  tokens[statement.start..omission.place.start]
    + omission.replacement
    + tokens[omission.place.end..statement.end]
}

// Ways to change a call, whose arguments are X and Y.
pub table Rewriting | before: Str            | after: Str {
  rename            | "convert(X, Y)"        | "exchange(X, Y)"
  add_argument      | "convert(X, Y)"        | "convert(X, Y, on=day)"
  drop_argument     | "convert(X, Y, True)"  | "convert(X, Y)"
  name_argument     | "convert(X, Y)"        | "convert(X, to=Y)"
  swap              | "convert(X, Y)"        | "convert(Y, X)"
  wrap              | "convert(X, Y)"        | "round(convert(X, Y), 2)"
  unwrap            | "float(convert(X, Y))" | "convert(X, Y)"
  method            | "convert(X, Y)"        | "Money(X).to(Y)"
}
