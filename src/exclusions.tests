fn covers(name: Str, path: Str) -> Bool { Exclusions.of([name]).cover(path) }

test covers {
  "build", "build"                  => true
  "build", "tools/build/lib/vat.py" => true
  "build", "rebuild/vat.py"         => false
  "build", "Build/vat.py"           => false
  "build", "build.py"               => false
  "*_pb2.py", "api/fx_pb2.py"       => true
  "*_pb2.py", "_pb2.py"             => true
  "*_pb2.py", "fx_pb2.pyi"          => false
  "*.py", ".vat.py"                 => true
  "api*.py", "api/fx.py"            => false
  "v?t.py", "vat.py"                => false
  "v?t.py", "v?t.py"                => true
  "[rv]*", "vat.py"                 => false
  "[rv]*", "[rv]at.py"              => true
  `{a,b}`, "a"                      => false
  ".", "lib/vat.py"                 => false
}

expect not Exclusions.of([]).cover("vat.py")
expect Exclusions.of(["attic", "venv"]).cover(each("attic/a.py", "venv/a.py"))

// The rule for matching a NAME, a character at a time.
fn matches_slowly(pattern: [Char], name: [Char]) -> Bool {
  first = pattern.first() else return name.is_empty()
  if first != '*' {
    return name.first() == first and matches_slowly(pattern[1..], name[1..])
  }

  for skipped in 0..=name.size {
    if matches_slowly(pattern[1..], name[skipped..]) { return true }
  }

  false
}

// Returns each text of at most `size` characters, apart from the empty one.
fn short_names(size: Int) -> List<Text> {
  if size == 0 { return [] }
  rests = short_names(size - 1) + [""]
  ["a", "é", "*", "?", "\\"].flat_map(first => rests.map(rest => "{first}{rest}"))
}

test "each short NAME matches just the names that the rule says" {
  names = short_names(3)
  for pattern in short_names(4) {
    excluded = Exclusions.of([pattern])
    expect names.filter(name => excluded.cover(name))
      == names.filter(name => matches_slowly(pattern.char_list(), name.char_list()))
  }
}

test "many stars take no long search" {
  expect not covers("*a".repeat(100) + "*b", "a".repeat(255))
}
