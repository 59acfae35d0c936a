// The names of the files and folders that are to be left out.
import glob

// With no names, nothing is left out.
pub type Exclusions { patterns: List<Text> = [] }

// Only * is special in a name, so the other characters that glob knows are escaped.
pub fn Exclusions.of(names: [Text]) -> Exclusions {
  Exclusions { patterns: names.map(name => name.replace("\\", "\\\\").replace("?", "\\?")) }
}

// Returns whether a file or folder is named, or is in a folder that is. Its path starts below OLD
// or NEW, as in build/lib/vat.py.
pub fn Exclusions.cover(self, path: Str) -> Bool {
  @patterns.any(pattern => path.split('/').any(name => glob.matches_wildcard(pattern, name)))
}
