import file_details
import system { FakeDisk }

with Fs, Disk, FileInfo, FileControl = FakeDisk.new()

test "a folder that's left out needn't be listable" {
  for name in ["vat.py", "lib/attic/totals.py"] { Fs.files["old/{name}"] = [] }
  file_details.chmod("old/lib/attic", 0)
  expect python_files("old", Exclusions.of([])) fails io.Error { reason: :denied, .. }
  expect python_files("old", Exclusions.of(["attic"])) == Set.of(["vat.py"])
}

// Listing a folder looks up each name in it.
test "a name that can't even be looked up fails the folder above it, unless that's left out" {
  for name in ["vat.py", "lib/attic/totals.py"] { Fs.files["old/{name}"] = [] }
  Fs.denied = ["old/lib/attic"]
  expect python_files("old", Exclusions.of(["attic"])) fails io.Error {
    path: "old/lib",
    reason: :denied,
    ..,
  }

  expect python_files("old", Exclusions.of(["lib"])) == Set.of(["vat.py"])
}
