// The keys that type, move, pin and undo.
import extra/tui { Frame }
import ./desk {
  Desk, backspace, delete, end, home, left, pin, readings_after, redo, right, screen_after, undo,
}

fn pasted(text: Str) -> Text { "\x1b[200~{text}\x1b[201~" }

test "Tab goes to the same letter of the other reading" {
  expect readings_after("re mo{left}{left}\t a") == ("re amo", "rea mo")
}

test "the cursor moves over letters and marks, and stops at the ends" {
  expect readings_after("a, b{home}{left}{right}{right}{delete}{end}{right}{delete}!").1 == "a,b!"
  expect readings_after("ab{home}{backspace}{end}{backspace}") == ("a", "a")
}

test "Ctrl-A, Ctrl-E and Ctrl-H are Home, End and Backspace" {
  expect readings_after("re mo\x01a\x05\x08") == ("arem", "are m")
}

test "a paste is typed whole or not at all" {
  expect readings_after(pasted("citta\u{300}\nalta\n")) == ("cittaalta", "città alta")
  expect readings_after(pasted("7 re")) == ("", "")
  expect screen_after("7").contains(`"7" isn't punctuation`)
  expect not screen_after("7a").contains("isn't punctuation")
}

test "the space beside added letters can't be erased" {
  expect screen_after("\tREmo{left}{left}{backspace}").contains("That space stays")
}

fn underlined(frame: Frame) -> List<Text> {
  frame.runs().flat_map(row => row.filter(run => run.style.underline).map(run => run.text))
}

test "Ctrl-P pins and unpins the word at the cursor" {
  var desk = Desk.new()
  expect underlined(desk.press("{pin}re di mare {pin}")) == ["mare"]
  expect underlined(desk.press("{home}{right}{right}{pin}")) == ["re", "mare"]
  expect underlined(desk.press("{right}{pin}{end}{pin}")) == ["re", "di"]
}

test "it says when an edit unpins a word" {
  expect screen_after("mare{pin}\t{backspace}")
    .contains("pinned word of the solution, so it's unpinned")
}

test "drawing notes can have any characters, on several lines" {
  var desk = Desk.new()
  expect desk.press("re\t\t2 re\rsul trono").text().contains("sul trono")
  expect desk.editor.puzzle().notes == "2 re\nsul trono"
    and desk.editor.puzzle().solution().text() == "re"
  _ = desk.press(undo)
  expect desk.editor.puzzle().notes == "2 re\nsul tron"
}

test "undo takes back a suggestion or an edit, and puts the cursor back" {
  expect readings_after("Rosario romano\r{undo}") == ("rosarioromano", "Rosario romano")
  expect readings_after("Rosario romano\r{undo}{redo}").0 == "rosa RI oro mano"
  expect readings_after("re{backspace}{undo}mo") == ("remo", "remo")
  expect readings_after("re mo{undo}{undo}\tti") == ("reti", "reti ")
}

test "a new edit can't be followed by a redo" {
  expect readings_after("{undo}re{undo}a{redo}") == ("ra", "ra")
}

// Work that grows by the square of the paste would run out of steps.
test "a very long paste is answered, wherever it goes, and can be undone" {
  var desk = Desk.new()
  _ = desk.press("mare{pin}{each("", "{home}\t")}")
  before = copy desk.editor.puzzle()
  desk.editor.type_text("l'oroRIrosa ".repeat(10_000))
  expect desk.editor.puzzle().solution().size() == 100_004
  desk.editor.undo()
  expect desk.editor.puzzle() == before
}
