// Tests of trouble with files. What a review finds is tested in features/.
import io
import ./samples { disk_with, two_edits, unchanged }

test "a file that can't be read is skipped, and the review isn't clean"
    with Fs, Disk, FileInfo, FileControl = disk_with([unchanged("x = 1"), two_edits]) {
  Fs.read.answer_next(:failed(:denied))
  found = review("old", "new", Exclusions.of([]))
  expect found.skipped.map(file => file.message) == ["old/0.py: access is denied"]
  expect found.changes.size == 1 and found.exit_code() == 2
}

test "a folder that can't be listed ends the review"
    with Fs, Disk, FileInfo, FileControl = disk_with([two_edits, unchanged("x = 1")]) {
  Fs.denied = [each("old/1.py", "new/1.py")]
  expect review("old", "new", Exclusions.of([])) fails io.Error { reason: :denied, .. }
}
