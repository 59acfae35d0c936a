// unfinished [--near] [--exclude NAME]... OLD NEW
//
// Exits with 0 if nothing seems to have been missed, 1 if something does, and 2 for trouble.
import cli
import io
import system
import ./exclusions { Exclusions }
import ./folders
import ./report
import ./review

// Files are only read. They're never changed or run.
claim never uses files except [io.is_within, io.walk, io.read]
claim never uses programs

// Nothing that the command line leaves out is ever read.
claim never uses io.read except [folders.read]

claim before folders.read(_, name) {
  any cli.read<Options>(_, _, _, _, _) returned given { not given.excluded().cover(name) }
}

// Learns the pattern behind similar edits to Python code, and finds the places that were missed.
data Options {
  before: cli.File,  // the folder as it was before the edits
  after: cli.File,   // the folder as it is now
  near: Bool,        // also list the places that resemble the edits but get no suggestion
  exclude: Names,    // leave out each file or folder of this name, where * is any characters
}

Options is cli.Cli { before as "OLD", after as "NEW", exclude as "--exclude NAME" }

// AnyText lets a name begin with a dash.
type Names = List<cli.AnyText>
  where it.all(name => is_name(name.text())), "a name can't be empty or have a /"

fn is_name(text: Str) -> Bool { not text.is_empty() and not text.has('/') }

fn Options.excluded(self) -> Exclusions { Exclusions.of(@exclude.map(name => name.text())) }

fn complain(message: Str) -> u8 { io.report(2, "unfinished: {system.unquoted_line(message)}") }

fn run(options: Options) -> u8 {
  // The review leaves out what the command line names, and nothing else.
  claim before review.review(_, _, excluded) { identical(excluded, options.excluded()) }

  // Trouble with a file or a folder either fails the run or makes it exit with 2.
  claim if succeeds
      and (review.has_file_trouble() or io.walk failed _ or io.write_stdout failed _) {
    result == 2
  }

  (old_folder, new_folder) = (options.before.path(), options.after.path())
  if io.is_within(old_folder, new_folder) or io.is_within(new_folder, old_folder) {
    return complain("OLD and NEW have to be separate folders, with neither inside the other")
  }

  found = review.review(old_folder, new_folder, options.excluded()) catch review.NoPython(e) {
    for folder in e.folders { _ = complain("{folder}: no Python files") }
    return 2
  }

  for file in found.skipped { _ = complain("skipped {file.message}") }
  io.write_stdout(report.report(found, lists_near_misses: options.near))
  found.exit_code()
}

fn main() -> u8 {
  // All is never well when something couldn't be read or parsed, or the report was lost.
  claim if review.has_file_trouble() or io.walk failed _ or io.write_stdout failed _ { result == 2 }

  // Nor is it when a folder has nothing to compare, and then there's no report.
  claim if review.has_empty_folder() { result == 2 and io.write_stdout never called }

  // Unless the report is lost, a review's exit code is the program's. There's no other way to 0 or
  // 1, apart from asking for help.
  claim io.write_stdout failed _
    or every review.review(_, _, _) returned found { result == found.exit_code() }
  claim result == 2 or review.review returned _ or cli.read failed _

  options = cli.read<Options>("unfinished") catch e { return cli.report(e) }
  run(options) catch e { complain(e.unquoted()) }
}
