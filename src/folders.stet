// Reads the Python files in the two folders.
import io
import ./exclusions { Exclusions }
import ./python { NotPython }
import ./syntax { Place }

// A file that had to be left out, and why.
pub data Skipped { message: Text }

spec fn is_listed_python(entries: [io.WalkEntry], name: Str) -> Bool {
  name.ends_with(".py") and any entry in entries { entry.name == name and entry.stat.kind is :file }
}

// Returns the names of the Python files below a folder, apart from those that are excluded. Links
// aren't followed, since an edit that was seen under two names would count as two examples.
pub fn python_files(folder: Path, excluded: Exclusions) -> Set<Text> {
  claim if succeeds { io.walk(folder, _) returned _ and io.walk never failed }

  // Nothing that's excluded is kept, and no other Python file that was listed is left out.
  claim if succeeds {
    every name in result { not excluded.cover(name) }
  }

  claim if succeeds {
    every io.walk(_, _) returned entries {
      every name: Text {
        excluded.cover(name) or result.has(name) == is_listed_python(entries, name)
      }
    }
  }

  Set.of(
    io
      .walk(folder, below => not "/{below}".contains("/.") and not excluded.cover(below))
      .filter(entry => entry.stat.kind is :file and entry.name.ends_with(".py"))
      .filter(entry => not excluded.cover(entry.name))
      .map(entry => entry.name)
  )
}

pub fn read(folder: Path, name: Str) -> List<u8> {
  claim before io.read(file) {
    folder.inside(name) is some(named) and identical(file, named)
  }

  path = folder.inside(name) else panic("a listed name is inside its folder")
  io.read(path) catch e { fail Skipped { message: "{e.unquoted()}" } }
}

pub fn parse(folder: Path, name: Str, contents: [u8]) -> Place {
  syntax.parse(name, contents) catch NotPython(e) {
    fail Skipped { message: "{folder}/{name}: {e.message}" }
  }
}
