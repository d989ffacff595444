import io
import sim
import system { FakeDisk, FakeLog }
import ./fixtures { both_readings }

with Fs, Disk, FileInfo, FileControl = FakeDisk.new(), Log = FakeLog.new()

test "an empty file is a new puzzle" {
  Fs.files["p.json"] = []
  expect Storage.open("p.json").1 == Puzzle.new()
}

test "a failing disk leaves a whole puzzle, and doesn't stop the next save" {
  var storage = Storage.open("p.json").0
  storage.save(both_readings("uno"))
  simulate(() => {
    _ = storage.save(both_readings("due")) catch _ {}
  })

  found = Storage.open("p.json").1
  expect found == both_readings("due") or (storage.has_failed() and found == both_readings("uno"))
  storage.save(both_readings("tre"))
  Disk.restart(Sim.below(9))
  expect Storage.open("p.json").1 == both_readings("tre")
}

test "a save that fails after replacing the file isn't taken for somebody else's" {
  var storage = Storage.open("p.json").0
  simulate(replay: "error(Disk.close, 1, failed(other))", () => {
    expect storage.save(both_readings("uno")) fails _
  })

  storage.save(both_readings("due"))
  expect Storage.open("p.json").1 == both_readings("due")
}

test "somebody else's change is never written over, however often the save is tried" {
  var storage = Storage.open("p.json").0
  if each(false, true) { storage.save(both_readings("uno")) }
  simulate(() => {
    _ = storage.save(both_readings("due")) catch _ {}
  })

  theirs = each("", "shopping list", puzzle_file.encode(both_readings("altro")))
  Fs.files["p.json"] = copy theirs.bytes
  for text in ["due", "tre", "tre"] {
    expect storage.save(both_readings(text)) fails io.Error { reason: :changed, .. }
    expect Fs.files["p.json"] == theirs.bytes
  }
}

test "somebody may put back a version that this program saved before, and that's their change" {
  var storage = Storage.open("p.json").0
  storage.save(both_readings("uno"))
  first = copy Fs.files["p.json"]
  storage.save(both_readings("due"))
  Fs.files["p.json"] = first
  for _ in 0..2 {
    expect storage.save(both_readings("tre")) fails io.Error { reason: :changed, .. }
  }
}
