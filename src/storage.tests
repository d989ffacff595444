import io
import sim
import system { FakeDisk, FakeLog }
import ./reading { Reading }

with Fs, Disk, FileInfo, FileControl = FakeDisk.new(), Log = FakeLog.new()

fn puzzle_of(text: Str) -> Puzzle {
  Puzzle.of(Reading.parse(text), Reading.parse(text), 4) else panic("they're the same")
}

test "an empty file is a new puzzle" {
  Fs.files["p.json"] = []
  expect Storage.open("p.json").1 == Puzzle.new()
}

test "a failing disk leaves a whole puzzle, and doesn't stop the next save" {
  var storage = Storage.open("p.json").0
  storage.save(puzzle_of("uno"))
  simulate(() => {
    _ = storage.save(puzzle_of("due")) catch _ {}
  })

  found = Storage.open("p.json").1
  expect found == puzzle_of("due") or (storage.has_failed() and found == puzzle_of("uno"))
  storage.save(puzzle_of("tre"))
  Disk.restart(Sim.below(9))
  expect Storage.open("p.json").1 == puzzle_of("tre")
}

test "a save that fails after replacing the file isn't taken for somebody else's" {
  var storage = Storage.open("p.json").0
  simulate(replay: "error(Disk.close, 1, failed(other))", () => {
    expect storage.save(puzzle_of("uno")) fails _
  })

  storage.save(puzzle_of("due"))
  expect Storage.open("p.json").1 == puzzle_of("due")
}

test "somebody else's change is never written over, however often the save is tried" {
  var storage = Storage.open("p.json").0
  if each(false, true) { storage.save(puzzle_of("uno")) }
  simulate(() => {
    _ = storage.save(puzzle_of("due")) catch _ {}
  })

  theirs = each("", "shopping list", puzzle_file.encode(puzzle_of("altro")))
  Fs.files["p.json"] = copy theirs.bytes
  for text in ["due", "tre", "tre"] {
    expect storage.save(puzzle_of(text)) fails io.Error { reason: :changed, .. }
    expect Fs.files["p.json"] == theirs.bytes
  }
}

test "somebody may put back a version that this program saved before, and that's their change" {
  var storage = Storage.open("p.json").0
  storage.save(puzzle_of("uno"))
  first = copy Fs.files["p.json"]
  storage.save(puzzle_of("due"))
  Fs.files["p.json"] = first
  for _ in 0..2 {
    expect storage.save(puzzle_of("tre")) fails io.Error { reason: :changed, .. }
  }
}
