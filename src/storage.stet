// Opening and saving the puzzle's file.
import file_changes { Snapshot }
import ./puzzle { Puzzle }
import ./puzzle_file

pub type Storage {
  pub readonly path: Path,
  // What the file held when this program last read or wrote it.
  last_seen: Snapshot,
  // A save can fail after it has replaced the file. These are the contents of the saves that have
  // failed since, so that the next one doesn't take them for somebody else's change.
  maybe_written: List<List<u8>> = [],
}

// A file that's missing or empty holds a new puzzle.
pub fn Storage.open(path: Path) -> (Storage, Puzzle) {
  last_seen = file_changes.snapshot(path)
  puzzle = if last_seen.bytes is some(bytes) and not bytes.is_empty() {
    puzzle_file.decode(bytes)
  } else {
    Puzzle.new()
  }

  (Storage { path, last_seen }, puzzle)
}

// Whether the last save failed.
pub fn Storage.has_failed(self) -> Bool { not @maybe_written.is_empty() }

// Fails with `changed`, and leaves the file alone, if somebody else has written it.
pub fn Storage.save(edit self, puzzle: Puzzle) {
  // The file is replaced only if it holds what this program last read, wrote or tried to write.
  claim never uses files except [file_changes.snapshot, Snapshot.replace_if_unchanged]
  claim before Snapshot.replace_if_unchanged(expected, _, _) {
    expected.bytes == old @last_seen.bytes
      or (expected.bytes is some(bytes) and (old @maybe_written).has(bytes))
  }

  claim if succeeds { Snapshot.replace_if_unchanged returned _ }

  if @has_failed() {
    current = file_changes.snapshot(@path)
    if current.bytes is some(bytes) and @maybe_written.has(bytes) { @last_seen = current }
  }

  contents = puzzle_file.encode(puzzle).into_bytes()
  @maybe_written.push(contents)
  @last_seen.replace_if_unchanged(@path, contents)
  self = Storage { path: @path, last_seen: Snapshot { bytes: contents } }
}
