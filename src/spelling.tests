// How words are spelled and punctuated as the writer goes between the readings, with the starter
// lists.
import ./desk { Desk, backspace, delete, home, left, pin, right, shift_tab, switch_list, undo }
import ./editor { Editor }
import ./lexicon { WordLists }
import ./puzzle { Puzzle }

const starter_words: Str = embed "../lists/words.txt"
const starter_pictures: Str = embed "../lists/pictures.txt"

fn desk_after(keys: Str) -> Desk {
  var desk = Desk.new()
  desk.editor = Editor.new(Puzzle.new(), WordLists.new([starter_words], [starter_pictures]))
  _ = desk.press(keys)
  desk
}

// A continuation is written as its solution, a slash and its pictures.
fn offered(desk: Desk) -> List<Text> {
  match desk.editor.board.suggestions {
    :divisions(divisions) => divisions.map(division => division.text())
    :continuations(puzzles) => puzzles.map(one => "{one.solution.text()} / {one.picture.text()}")
  }
}

fn solution_of(desk: Desk) -> Text { desk.editor.puzzle().solution.text() }

test "a word that grows from the other reading is spelled afresh" {
  (keys, expected) = each(
    ("Te\rla", "tela"),
    ("\tGIA\rRA", "Giara"),
    ("\tUN PO\rCO", "Un poco"),
    ("\trosa RI oro MA\r{backspace}{backspace}mano", "Rosario romano"),
    ("Quest'anno\t{home}{right.repeat(5)}O", "Questo anno"),
  )

  expect offered(desk_after(keys))[0] == expected
}

test "an elision that has grown is no longer one in the word lengths" {
  desk = desk_after("Quest'anno\t{home}{right.repeat(5)}O\r")
  expect desk.editor.puzzle().solution.printed_lengths() == "(6 4)"
}

test "a continuation spells the other reading's last word afresh" {
  expect offered(desk_after("Te\r {switch_list}"))[2..4] == ["Te sta / testa", "Te la / tela"]
}

test "the writer's own spellings stay, and are ticked" {
  (keys, expected) = each(
    ("Caro Leone\t", "Caro Leone"),
    ("Àncora\t", "Àncora"),
    ("Amore è\tx{backspace}", "Amore è"),
  )

  var desk = desk_after(keys)
  expect offered(desk)[0] == expected and solution_of(desk) == expected
  expect desk.press("").text().contains("✓ {expected}")
  expect offered(desk_after("Un amica\t"))[..2] == ["Un amica", "Un'amica"]
}

test "a spelling is hers again once she edits that word in its own reading" {
  (keys, expected) = each(
    ("x{backspace}", "Giàra"),
    ("'", "Giàra'"),
    (" ", "Giara "),
    ("!", "Giara!"),
    (" di", "Giara di"),
    ("{pin}", "Giàra"),
    ("{pin}\t\r{shift_tab}{pin}", "Giara"),
    ("x{undo}", "Giara"),
  )

  expect offered(desk_after("\tGIA\rRA{shift_tab}{keys}\t"))[0] == expected
}

test "a word that's spelled afresh keeps its other punctuation" {
  (solution, expected) = each(("«Lo, amo!»", "«L', amo!»"), ("Lo «amo»", "L'«amo»"))
  expect offered(desk_after("{solution}\t{home}{right}{delete}"))[0] == expected
}

test "an accent that has come to be on another letter isn't hers" {
  desk = desk_after("papà\tpa{left.repeat(4)}{backspace}{backspace}")
  expect solution_of(desk) == "pàpa" and offered(desk)[0] == "Papa"
}

test "which spellings are hers doesn't make a puzzle unsaved, or a ticked division a change" {
  desk = desk_after("\tGIA\rRA\x13{shift_tab}x{backspace}")
  expect not desk.editor.has_unsaved_changes()
  expect solution_of(desk_after("tela\r{undo}")) == "tel"
}
