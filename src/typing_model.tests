// Presses generated keys, and checks each one against what README.md and NOTES.md say that it does.
import ./alphabet { text_of }
import ./card { card }
import ./desk as keys { Desk }
import ./editor { Editor }
import ./puzzle { Puzzle, Side }
import ./puzzle_file
import ./reading { Place, Reading, Span }

// These have every kind of character and every key that changes the puzzle.
table Key          | sequence: Str {
  a                | "a"
  r                | "r"
  e                | "e"
  accented         | "è"
  capital          | "R"
  accented_capital | "É"
  space            | " "
  apostrophe       | "'"
  comma            | ","
  digit            | "7"
  tab              | "\t"
  left             | keys.left
  right            | keys.right
  home             | keys.home
  end              | keys.end
  delete           | keys.delete
  backspace        | keys.backspace
  pin              | keys.pin
  undo             | keys.undo
  redo             | keys.redo
  enter            | "\r"
  up               | keys.up
  down             | keys.down
  page_up          | keys.page_up
  page_down        | keys.page_down
  switch_list      | keys.switch_list
}

// Random keys seldom make a puzzle with several pins, so most runs start from one.
table Start      | pictures: Str     | solution: Str     | pinned_pictures: Str | pinned_solution: Str {
  blank          | ""                | ""                | ""                   | ""
  elided         | "L amo re"        | "l'amore"         | "3"                  | "1"
  short_words    | "RE a e P oa"     | "'re a è po' a"   | "1,2"                | "1,4"
  over_the_limit | "rosa RIORO mano" | "Rosario, romano" | "1"                  | "2"
}

fn Start.puzzle(self) -> Puzzle {
  file = """
    \{"pictures": "{@pictures}", "solution": "{@solution}", "added_limit": 4,
    "pinned_pictures": [{@pinned_pictures}], "pinned_solution": [{@pinned_solution}]}
    """

  puzzle_file.decode(file) catch e { panic("the table is wrong: {e}") }
}

// The tests' own idea of a phrase's words, which shares nothing with the program's.
fn plain_words(phrase: Str) -> List<Text> {
  bare = phrase.replace("è", "e").replace("È", "e").replace("é", "e").replace("É", "e")
  bare.lower_ascii().replace("'", " ").replace(",", " ").words().map(word => Text(word))
}

// An apostrophe joins words only within a run of characters that has no space.
fn expected_lengths(phrase: Str) -> Text {
  runs = phrase.words().map(run => {
    pieces = run.split('\'').map(piece => plain_words(piece).map(word => "{word.size}").join(" "))
    pieces.filter(numbers => not numbers.is_empty()).join("'")
  })

  "({runs.filter(numbers => not numbers.is_empty()).join(" ")})"
}

fn is_capital(letter: Char) -> Bool { letter is 'A'..='Z' | 'È' | 'É' }

// The rules that hold after any key.
fn check_rules(editor: Editor, screen: Str) {
  puzzle = editor.puzzle()
  expect plain_words(puzzle.picture().text()).join("")
    == plain_words(puzzle.solution().text()).join("")
  expect puzzle.reading(editor.side()).has_place(editor.cursor)

  // Added letters are a word of their own.
  letters = puzzle.picture().letters
  for at in 1..letters.size {
    expect is_capital(letters[at - 1]) == is_capital(letters[at])
      or puzzle.picture().gaps[at].size > 0
  }

  lengths = expected_lengths(puzzle.solution().text())
  file = puzzle_file.encode(puzzle)
  if lengths.size < 62 { expect screen.contains("Rebus {lengths}") }
  expect card(puzzle).starts_with("Rebus {lengths}\n")
  expect file.contains("\"word_lengths\": \"{lengths}\"")
  expect puzzle_file.decode(file).is_written_as(puzzle)
}

// What a key does to the reading that it's typed in. Each position counts letters.
type Typing = add_letter(Size) | erase_letter(Size) | add_mark(Size) | erase_mark | nothing

fn typing_of(key: Key, editor: Editor) -> Typing {
  Place { gap, offset } = editor.cursor
  gaps = editor.puzzle().reading(editor.side()).gaps
  match key {
    :a | :r | :e | :accented | :capital | :accented_capital => :add_letter(gap)
    :space | :apostrophe | :comma => :add_mark(gap)
    :backspace if offset > 0 => :erase_mark
    :backspace if gap > 0 => :erase_letter(gap - 1)
    :delete if offset < gaps[gap].size => :erase_mark
    :delete if gap + 1 < gaps.size => :erase_letter(gap)
    else => :nothing
  }
}

fn cursor_index(editor: Editor) -> Int {
  Place { gap, offset } = editor.cursor
  gap + editor.puzzle().reading(editor.side()).gaps[..gap].sum(marks => marks.size) + offset
}

// Whether these are the expected characters, with at most two spaces put in to keep words apart.
fn is_spaced_from(chars: [Char], expected: [Char]) -> Bool {
  var matched = 0
  for char in chars {
    if expected.get(matched) == char { matched += 1 } else if char != ' ' { return false }
  }

  matched == expected.size and chars.size <= expected.size + 2
}

// The reading that's typed in changes as a line of text would, and so does its cursor.
fn check_line(key: Key, typing: Typing, before: Editor, after: Editor) {
  var line = before.puzzle().reading(before.side()).text().char_list()
  var cursor = cursor_index(before)
  match typing {
    :add_letter(_) | :add_mark(_) => {
      line.insert(cursor, key.sequence.char_list()[0])
      cursor += 1
    }
    :erase_letter(_) | :erase_mark => {
      if key is :backspace { cursor -= 1 }
      _ = line.remove(cursor)
    }
    :nothing => match key {
      :left => cursor = max(cursor - 1, 0)
      :right => cursor = min(cursor + 1, line.size)
      :home => cursor = 0
      :end => cursor = line.size
      else => {}
    }
  }

  now = after.puzzle().reading(before.side()).text().char_list()
  if typing is :nothing { expect now == line }
  expect is_spaced_from(now, line)
  if key is not :tab {
    expect is_spaced_from(now[..cursor_index(after)], line[..cursor])
  }
}

// Returns where a word should be afterward, or none if the typing changed it.
fn followed(word: Span, typing: Typing, is_own_reading: Bool) -> Span? {
  // Each letter is labeled with its old position, and a new letter or break with -1.
  var labels = List.filled_by(word.end, at => at)
  match typing {
    :add_letter(at) if at < word.end => labels.insert(at, -1)
    :add_mark(at) if is_own_reading and word.start < at < word.end => labels.insert(at, -1)
    :erase_letter(at) if at < word.end => _ = labels.remove(at)
    else => {}
  }

  start = try labels.find(word.start)
  if labels.size - start != word.end - word.start { return none }
  Span { start, end: labels.size }
}

// While the other reading is edited, no word gains an apostrophe, and no pinned word loses one.
fn check_apostrophes(was: Reading, now: Reading, typing: Typing) {
  for word in was.words() {
    moved = followed(word, typing, false) else continue
    for (had, has) in [
      (has_apostrophe_before(was, word), has_apostrophe_before(now, moved)),
      (has_apostrophe_after(was, word), has_apostrophe_after(now, moved)),
    ] {
      expect has == had or (had and not was.pins.has(word))
    }
  }
}

// The marks that touch a word. Between two words with no space, only the first closes the one
// before.
fn marks_around(reading: Reading, word: Span) -> (List<Char>, List<Char>) {
  var opening = List<Char>(), closing = List<Char>()
  for mark in reading.gaps[word.start] {
    if mark == ' ' { opening.clear() } else { opening.push(mark) }
  }

  if word.start > 0 and not reading.gaps[word.start].has(' ') { _ = opening.remove(0) }
  for mark in reading.gaps[word.end] {
    if mark == ' ' { break }
    closing.push(mark)
  }

  if word.end < reading.letters.size and not reading.gaps[word.end].has(' ') { closing.truncate(1) }
  (opening, closing)
}

// When a letter is erased from the other reading, every other word keeps the marks around it. No
// space is left at an end or beside another, unless there was one like it.
fn check_marks_stay(was: Reading, now: Reading, at: Size) {
  for word in was.words() {
    moved = followed(word, :erase_letter(at), false) else continue
    (opening, closing) = marks_around(was, word)
    expect text_of(now.gaps[moved.start]).ends_with(text_of(opening))
    expect text_of(now.gaps[moved.end]).starts_with(text_of(closing))
  }

  (before, after) = (was.text(), now.text())
  expect after.count("  ") <= before.count("  ")
  expect before.ends_with(" ") or not after.ends_with(" ")
  expect after.starts_with(" ") == before.starts_with(" ") or now.letters.is_empty()
}

fn check_pins_follow(before: Editor, after: Editor, typing: Typing, screen: Str) {
  var has_unpinned = false
  for side in Side.all {
    was = before.puzzle().reading(side)
    now = after.puzzle().reading(side)
    var expected = List<Span>()
    for pin in was.pins {
      moved = followed(pin, typing, side == before.side()) else continue
      expect now.spelling(moved) == was.spelling(pin)
      expected.push(moved)
    }

    if side != before.side() {
      check_apostrophes(was, now, typing)
      if typing is :erase_letter(at) { check_marks_stay(was, now, at) }
    }

    expect now.pins == expected
    if expected.size < was.pins.size { has_unpinned = true }
  }

  expect screen.contains("so it's unpinned") == has_unpinned
}

fn check_pin_key(before: Editor, after: Editor) {
  side = before.side()
  was = before.puzzle().reading(side)
  now = after.puzzle().reading(side)
  toggled = (was.pins + now.pins).filter(pin => was.pins.has(pin) != now.pins.has(pin))
  expect toggled.size == min(was.letters.size, 1)
  expect toggled.all(word => word.start <= before.cursor.gap <= word.end)
  expect now.text() == was.text()
  expect after.puzzle().reading(side.other()) == before.puzzle().reading(side.other())
}

fn has_apostrophe_before(reading: Reading, word: Span) -> Bool {
  marks = reading.gaps[word.start]
  marks.last() == '\'' and (word.start == 0 or marks.size > 1)
}

fn has_apostrophe_after(reading: Reading, word: Span) -> Bool {
  reading.gaps[word.end].first() == '\''
}

fn check_pins_stay(was: Reading, now: Reading) {
  expect now.pins == was.pins
  for pin in was.pins {
    expect now.spelling(pin) == was.spelling(pin)
    expect has_apostrophe_after(now, pin) == has_apostrophe_after(was, pin)
    expect has_apostrophe_before(now, pin) or not has_apostrophe_before(was, pin)
  }
}

fn check_enter(before: Editor, after: Editor) {
  solution = after.puzzle().solution()
  if before.side() is :picture and before.board.count() > 0 {
    expect is_capital(solution.letters[0]) or solution.pins.any(pin => pin.start == 0)
  }

  match before.board.suggestions {
    :divisions(offered) => check_division(offered, before, after)
    :continuations(offered) => check_continuation(offered, before, after)
  }
}

fn check_continuation(offered: [Puzzle], before: Editor, after: Editor) {
  chosen = offered.get(before.selected) else {
    expect Version.of(after) == Version.of(before)
    return
  }

  own = chosen.reading(before.side()).text()
  expect after.puzzle() == chosen and cursor_index(after) == own.char_count()
  expect own.starts_with(before.puzzle().reading(before.side()).text())
  expect chosen.picture().letters.count(letter => is_capital(letter)) <= before.puzzle().added_limit
  expect after.review(chosen.reading(before.side().other()), before.side().other()).score.stranded
    == 0
  for side in Side.all {
    check_pins_stay(before.puzzle().reading(side), chosen.reading(side))
  }
}

fn check_division(offered: [Reading], before: Editor, after: Editor) {
  chosen = offered.get(before.selected) else {
    expect after.puzzle() == before.puzzle()
    return
  }

  target = before.side().other()
  was = before.puzzle().reading(target)
  now = after.puzzle().reading(target)
  expect now == chosen
    and after.board.suggestions is :divisions(next)
    and next[after.selected] == chosen
  expect after.puzzle().reading(before.side()) == before.puzzle().reading(before.side())

  check_pins_stay(was, now)
  if target is :picture {
    expect now.letters.count(letter => is_capital(letter)) <= before.puzzle().added_limit
  }
}

// For a key that's pressed in either reading, other than undo and redo.
fn check_reading_key(key: Key, before: Editor, after: Editor, screen: Str) {
  change = if key is :page_up { 1 } else if key is :page_down { -1 } else { 0 }
  expect after.puzzle().added_limit == max(before.puzzle().added_limit + change, 0)
  expect after.puzzle().notes == before.puzzle().notes
  match key {
    :pin => check_pin_key(before, after)
    :enter => check_enter(before, after)
    else => {
      typing = typing_of(key, before)
      check_line(key, typing, before, after)
      check_pins_follow(before, after, typing, screen)
    }
  }
}

// Undo and redo move between the versions that the writer has seen.
data Version { puzzle: Puzzle, side: Side, cursor: Place }

fn Version.of(editor: Editor) -> Version {
  Version { puzzle: editor.puzzle(), side: editor.side(), cursor: editor.cursor }
}

fn check_restores(edit from: List<Version>, edit to: List<Version>, before: Editor, after: Editor) {
  version = from.pop() else {
    expect Version.of(after) == Version.of(before)
    return
  }

  to.push(Version.of(before))
  expect after.puzzle() == version.puzzle and after.side() == before.side()
  expect after.cursor.gap == version.cursor.gap
  if version.side == after.side() { expect after.cursor == version.cursor }
}

fn check_keys(start: Start, pressed: [Key]) {
  first = start.puzzle()
  var desk = Desk.new(puzzle: first), past = List<Version>(), undone = List<Version>(), tabs = 0
  var lists_continuations = false
  for key in pressed {
    before = copy desk.editor
    screen = desk.press(key.sequence).text()
    after = desk.editor
    check_rules(after, screen)
    expect after.has_unsaved_changes() == not after.puzzle().is_written_as(first)

    // Tab goes round the solution, the picture reading and the notes.
    if key is :tab { tabs += 1 }
    is_in_notes = tabs % 3 == 2
    expect is_in_notes or after.side() == if tabs % 3 == 0 { :solution } else { :picture }

    if key is :switch_list and not is_in_notes { lists_continuations = not lists_continuations }
    expect screen.contains(if lists_continuations { ": continuations" } else { ": divisions" })

    match key {
      :undo => check_restores(edit past, edit undone, before, after)
      :redo => check_restores(edit undone, edit past, before, after)
      else => {
        if is_in_notes {
          expect Side.all.all(side => after.puzzle().reading(side) == before.puzzle().reading(side))
        } else {
          check_reading_key(key, before, after, screen)
        }

        if after.puzzle() != before.puzzle() {
          past.push(Version.of(before))
          undone.clear()
        }
      }
    }
  }
}

test "whatever is typed, each key does what it should, and the rules hold" (
  start: Start,
  pressed: List<Key>,
) {
  set_time_limit(120s)
  check_keys(start, pressed)
}

test "every edit is tried at every place in both readings, and undone and redone" {
  set_time_limit(120s)
  start = each(Start.elided, :short_words)
  side = each(Side.all)
  steps = each(0..=start.puzzle().reading(side).text().char_count())
  key = each(Key.a, :capital, :space, :backspace, :delete, :pin)

  var pressed: List<Key> = if side is :picture { [:tab, :home] } else { [:home] }
  pressed.grow_by(steps, :right)
  pressed.extend([key, :enter, :undo, :undo, :redo, :redo])
  check_keys(start, pressed)
}

test "a continuation is used after every kind of ending in both readings, and undone and redone" {
  set_time_limit(120s)
  var pressed: List<Key> = if each(Side.all) is :picture { [:tab] } else { [] }
  pressed.extend([:switch_list, :page_up, :page_up])
  pressed.grow_by(2, each(Key.r, :capital, :space, :apostrophe, :pin, :backspace))
  pressed.extend([each(Key.r, :space, :pin), :home, :down, :enter, :enter, :undo, :undo, :redo])
  check_keys(each(Start.all), pressed)
}

const few_gaps: List<Text> = ["", " ", "'", "' ", " '", "''"]

test "in every short solution, apostrophes stay with their words as the pictures are edited" {
  set_time_limit(120s)
  solution = Reading.parse("{each(few_gaps)}a{each(few_gaps)}r{each(few_gaps)}e{each(few_gaps)}")
  for pinned in 0..(1 << solution.words().size) {
    var puzzle = Puzzle.of(Reading.parse("are"), solution, 4) else panic("they're the same")
    for index, word in solution.words() {
      if (pinned >> index) % 2 == 1 { puzzle.toggle_pin(:solution, word) }
    }

    for at in 0..=3 {
      var longer = copy puzzle
      _ = longer.insert(:picture, Place { gap: at }, :letter('a'))
      check_apostrophes(puzzle.solution(), longer.solution(), :add_letter(at))
    }

    for at in 0..3 {
      var shorter = copy puzzle
      shorter.erase(:picture, Place { gap: at })
      check_apostrophes(puzzle.solution(), shorter.solution(), :erase_letter(at))
      check_marks_stay(puzzle.solution(), shorter.solution(), at)
    }
  }
}

const marked_gaps: List<Text> = [" ", "» ", " «", "!» «'", "'«", ",", "' ", " - "]

test "in every short phrase, no other word's marks are lost when a letter is erased" {
  set_time_limit(120s)
  (opening, closing) = each(("", ""), ("«", "»"), ("'", "' "))
  written = Reading.parse("{opening}a{each(marked_gaps)}r{each(marked_gaps)}e{closing}")
  bare = Reading.parse("are")
  side = each(Side.all)
  for pinned in 0..8 {
    (picture, solution) = if side is :picture { (written, bare) } else { (bare, written) }
    var puzzle = Puzzle.of(picture, solution, 4) else panic("they're the same")
    for index, word in written.words() {
      if (pinned >> index) % 2 == 1 { puzzle.toggle_pin(side, word) }
    }

    for at in 0..3 {
      var shorter = copy puzzle
      shorter.erase(side.other(), Place { gap: at })
      check_marks_stay(written, shorter.reading(side), at)
    }

    // Nor is anything lost by typing a letter and erasing it.
    for at in 0..=3 {
      var same = copy puzzle
      _ = same.insert(side.other(), Place { gap: at }, :letter('a'))
      same.erase(side.other(), Place { gap: at })
      expect same.reading(side).text() == written.text()
    }
  }
}
