// Rescue files, which are beside a puzzle's own file and hold work that couldn't be saved in it.
import io
import ./puzzle { Puzzle }
import ./puzzle_file

fn rescue_path(original: Path, number: Int) -> Path {
  if number == 1 { "{original}.rescue" } else { "{original}.rescue{number}" }
}

// Writes the puzzle under the first free name, and returns that.
pub fn write(original: Path, puzzle: Puzzle) -> Path {
  // **Only new files.** This call refuses a name that's taken.
  claim never uses files except [io.save_new]
  claim if succeeds {
    last io.save_new(path, bytes, _) returned _
      and path.bytes == result.bytes
      and bytes == puzzle_file.encode(puzzle).bytes
  }

  contents = puzzle_file.encode(puzzle)
  var number = 1
  loop {
    path = rescue_path(original, number)
    io.save_new(path, contents) catch io.Error { reason: :exists, .. } {
      number += 1
      continue
    }

    return path
  }
}

// What to tell a writer who opens the original, if there's a rescue file.
pub fn reminder(original: Path) -> Text? {
  path = rescue_path(original, 1)
  is_there = io.exists(path) catch e { return "Can't look for a rescue file: {e}." }
  if is_there { "There's a rescue file, {try path.name()}." } else { none }
}
