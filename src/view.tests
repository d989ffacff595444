import extra/tui { Frame }
import ./desk {
  Desk, backspace, delete, down, end, home, left, page_down, page_up, pin, redo, right, shift_tab,
  switch_list, undo,
}
import ./fixtures { puzzle_of, starter_lists }
import ./lexicon { WordLists }
import ./reading { Span }

fn screen_after(keys: Str) -> Text {
  var desk = Desk.new()
  desk.press(keys).text()
}

// Returns the picture reading and the solution.
fn readings_after(keys: Str) -> (Text, Text) {
  var desk = Desk.new()
  _ = desk.press(keys)
  (desk.editor.puzzle().picture.text(), desk.editor.puzzle().solution.text())
}

fn pasted(text: Str) -> Text { "\x1b[200~{text}\x1b[201~" }

test "the screen shows both readings and the word lengths" {
  screen = screen_after("Rosario romano")
  expect screen.contains("Solution  Rosario romano") and screen.contains("Pictures  rosarioromano")
  expect screen.contains("Rebus (7 6)")
}

test "Tab goes to the same letter of the other reading" {
  expect readings_after("re mo{left}{left}\t a") == ("re amo", "rea mo")
}

test "the cursor moves over letters and marks, and stops at the ends" {
  expect readings_after("a, b{home}{left}{right}{right}{delete}{end}{right}{delete}!").1 == "a,b!"
  expect readings_after("ab{home}{backspace}{end}{backspace}") == ("a", "a")
}

test "a paste is typed whole or not at all" {
  expect readings_after(pasted("citta\u{300}\nalta\n")) == ("cittaalta", "città alta")
  expect readings_after(pasted("7 re")) == ("", "")
  expect screen_after("7").contains(`"7" isn't punctuation`)
  expect not screen_after("7a").contains("isn't punctuation")
}

test "the space beside added letters can't be erased" {
  expect screen_after("\tREmo{left}{left}{backspace}").contains("That space stays")
}

fn underlined(frame: Frame) -> List<Text> {
  frame.runs().flat_map(row => row.filter(run => run.style.underline).map(run => run.text))
}

test "Ctrl-P pins and unpins the word at the cursor" {
  var desk = Desk.new()
  expect underlined(desk.press("{pin}re di mare {pin}")) == ["mare"]
  expect underlined(desk.press("{home}{right}{right}{pin}")) == ["re", "mare"]
  expect underlined(desk.press("{right}{pin}{end}{pin}")) == ["re", "di"]
}

test "it says when an edit unpins a word" {
  expect screen_after("mare{pin}\t{backspace}")
    .contains("pinned word of the solution, so it's unpinned")
}

test "the strip shows where each reading breaks, and what its words are" {
  screen = screen_after("\trosa RI oro{pin} mano{shift_tab}{left.repeat(4)} {left.repeat(3)} ")
  expect screen.contains("┌─────────────┬???┬───────┐")
  expect screen.contains(" r o s a R I o r o│m a n o ")
  expect screen.contains("└───────┴+++┴═════┴───────┘")
}

test "the totals count stranded letters in both readings, and added letters against the limit" {
  expect screen_after("Rosario romano")
    .contains("Stranded: 13   Shared breaks: 0   Added: 0, limit 4")
  expect screen_after("\tRE mo{page_up}")
    .contains("Stranded: 6   Shared breaks: 0   Added: 2, limit 5")
  expect screen_after("\tRE{page_down.repeat(5)}").contains("Added: 2, over the limit 0")
}

test "Enter puts the selected suggestion in the other reading" {
  expect readings_after("Rosario romano\r") == ("rosa RI oro mano", "Rosario romano")
  expect readings_after("Rosario romano{down}\r") == ("rosa rio RO mano", "Rosario romano")
  expect readings_after("\tL amo re\r") == ("L amo re", "L'amore")
  expect readings_after("\r") == ("", "")
}

test "the suggestion that's in use is ticked, and stays selected" {
  var desk = Desk.new()
  chosen = ui.highlighted_text(desk.press("Rosario romano{down}\r"))
  expect Text(chosen.words().list().join(" ")) == "✓ rosa rio RO mano 0 1 2"
}

test "un amica and un'amica are both offered, before and after one is used" {
  var desk = Desk.new(lists: WordLists.new(["un un' amica"], ["cane"]))
  before = desk.press("unamica\t").text()
  expect before.contains("Un amica") and before.contains("Un'amica")

  after = desk.press("{down}\r").text()
  expect after.contains("Rebus (2'5)") and after.contains("Un amica")
  expect after.count("✓") == 1
    and after.lines().any(line => line.contains("✓") and line.contains("Un'amica"))
}

test "the suggestions follow the limit and the pins" {
  expect screen_after("Rosario romano{page_down.repeat(3)}").contains("rosa [ri] oro mano")
  screen = screen_after("\trosa rio{pin} romano{shift_tab}")
  expect screen.contains("rosa rio RO mano") and not screen.contains("RI oro")
  expect screen_after("\tABCDE{pin}{shift_tab}")
    .contains("pinned more added letters than the limit")
}

test "drawing notes can have any characters, on several lines" {
  var desk = Desk.new()
  expect desk.press("re\t\t2 re\rsul trono").text().contains("sul trono")
  expect desk.editor.puzzle().notes == "2 re\nsul trono"
    and desk.editor.puzzle().solution.text() == "re"
  _ = desk.press(undo)
  expect desk.editor.puzzle().notes == "2 re\nsul tron"
}

test "undo takes back a suggestion or an edit, and puts the cursor back" {
  expect readings_after("Rosario romano\r{undo}") == ("rosarioromano", "Rosario romano")
  expect readings_after("Rosario romano\r{undo}{redo}").0 == "rosa RI oro mano"
  expect readings_after("re{backspace}{undo}mo") == ("remo", "remo")
  expect readings_after("re mo{undo}{undo}\tti") == ("reti", "reti ")
}

test "a new edit can't be followed by a redo" {
  expect readings_after("{undo}re{undo}a{redo}") == ("ra", "ra")
}

test "the title says when there are unsaved changes" {
  expect screen_after(each("re", "re\x13{undo}", page_up, "\t\tx")).contains("unsaved")
  expect not screen_after(each("", "re\x13", "r{undo}", "\t")).contains("unsaved")
}

test "quitting with unsaved changes asks first" {
  var desk = Desk.new()
  expect desk.press("re{each("\x11", "\x03")}").text().contains("Save before you quit?")
  expect not desk.press(each("\x1b", "\x03")).text().contains("Save before you quit?")
  expect not desk.session.has_quit()
}

test "a long line scrolls to keep the cursor in view" {
  var desk = Desk.new(columns: 40)
  frame = desk.press("{"ab ".repeat(30)}fine")
  expect frame.text().contains("ab fine") and frame.text().contains("abfine")
  expect frame.cursor == (29, 1)
}

test "a screen of any size can be drawn" (columns: u8, rows: u8) {
  var desk = Desk.new(columns: Int(columns), rows: Int(rows))
  _ = desk.press("Rosario romano\t")
  _ = desk.press(" {switch_list}")
}

// Work that grows by the square of the paste would run out of steps.
test "a very long paste is answered, wherever it goes, and can be undone" {
  var desk = Desk.new()
  _ = desk.press("mare{pin}{each("", "{home}\t")}")
  before = copy desk.editor.puzzle()
  desk.editor.type_text("l'oroRIrosa ".repeat(10_000))
  expect desk.editor.puzzle().solution.size() == 100_004
  desk.editor.undo()
  expect desk.editor.puzzle() == before
}

fn amore_desk(pictures: Str, solution: Str, added_limit: Size) -> Desk {
  lists = WordLists.new(["amore mite momento morte"], ["amo re remi remo tè mento"])
  Desk.new(puzzle_of(pictures, solution, added_limit), lists)
}

fn Desk.readings(self) -> Text {
  "{@editor.puzzle().solution.text()} / {@editor.puzzle().picture.text()}"
}

fn selected_row(frame: Frame) -> Text { ui.highlighted_text(frame).words().list().join(" ") }

test "Ctrl-N switches lists in either reading, and the screen says which it's showing" {
  var desk = amore_desk("amo re", "Amore ", 0)
  expect desk.press("").text().contains("picture reading (↑↓): divisions · Ctrl-N switches")
  expect desk.press(switch_list).text().contains("solution (↑↓): continuations · Ctrl-N switches")
  expect desk.press("\t").text().contains("picture reading (↑↓): continuations · Ctrl-N switches")
  expect desk.press(switch_list).text().contains("solution (↑↓): divisions · Ctrl-N switches")
  expect desk.press("\t{switch_list}").text().contains("divisions")
}

test "a continuation's row has both readings, the shared breaks and the added letters" {
  var desk = amore_desk("amo re", "Amore ", 1)
  expect selected_row(desk.press("{switch_list}{down}{down}")) == "Amore morte amo remo R tè 0 1"
  expect selected_row(desk.press(down)) == "Amore amore amo re amo re 1 0"
  expect selected_row(desk.press("\t ")) == "amo re mento Amore mento 1 0"
}

test "a continuation changes nothing until it's used, and is undone in one step" {
  var desk = amore_desk("amo re", "Amore ", 0)
  expect not desk.press("{home}{switch_list}{down}").text().contains("unsaved")

  expect desk.press("\r").text().contains("Rebus (5 4) · unsaved")
  expect desk.readings() == "Amore mite / amo remi tè" and desk.editor.cursor == Place { gap: 9 }
  expect not desk.press(undo).text().contains("unsaved")
  expect desk.readings() == "Amore  / amo re" and desk.editor.cursor == Place { gap: 0 }
  expect desk.press(redo).text().contains("continuations")
  expect desk.readings() == "Amore mite / amo remi tè"
  expect selected_row(desk.press(switch_list)) == "✓ amo remi tè 0 0 0"
}

test "the screen says when there are no continuations, and Enter then does nothing" {
  var desk = each(amore_desk("amo re", "Amore", 1), amore_desk("", "", 1))
  expect desk.press("{switch_list}\r").text().contains("There are no continuations.")
  expect not desk.editor.has_unsaved_changes()
}

test "pinned words are still pinned after a continuation" {
  var own = amore_desk("amo re", "Amore", 1)
  _ = own.press("{switch_list}{pin}\r")
  expect own.readings() == "Amore momento / amo remo mento"
  expect own.editor.puzzle().solution.pins == [Span { start: 0, end: 5 }]

  var other = amore_desk("amo re", "Amore ", 0)
  _ = other.press("\t{pin}{shift_tab}{switch_list}\r")
  expect other.readings() == "Amore amore / amo re amo re"
  expect other.editor.puzzle().picture.pins == [Span { start: 3, end: 5 }]
}

test "a continuation after an elided word keeps the elision in the word lengths" {
  lists = WordLists.new(["l' all' una ira amare ago"], ["luna lira lago lama re"])
  var desk = Desk.new(puzzle_of("l", "L'"), lists)
  expect desk.press("{switch_list}\r").text().contains("Rebus (1'5)")
}

test "the continuations follow the limit" {
  var desk = Desk.new(puzzle_of("cit", "Cit", 3), WordLists.new(["città"], ["tà"]))
  expect selected_row(desk.press(switch_list)) == "Città CIT tà 0 3"
  expect desk.press(page_down).text().contains("There are no continuations.")
}

test "a continuation that doesn't fit its row loses its beginning" {
  var desk = amore_desk("amore".repeat(20), "amore ".repeat(20), 0)
  expect selected_row(desk.press(switch_list))
    == "…ore amore amore amore momento …e amo re amo re amo remo mento 19 0"
}

fn case_desk(pictures: Str, solution: Str) -> Desk {
  Desk.new(puzzle_of(pictures, solution), WordLists.new(["case di amore"], ["sedia re"]))
}

// Returns the rows of suggestions, with single spaces between their columns.
fn rows(frame: Frame) -> List<Text> {
  lines = frame.text().lines().map(line => Text(line.replace("│", "").words().list().join(" ")))
  header = lines.find_where(line => line.ends_with("Shared") or line.ends_with("Shared Added"))
    else panic("there's no list")

  below = lines[header + 1..]
  copy below[..below.find_where(line => line.is_empty() or line.contains("──")) else below.size]
}

test "a division of the solution has its capital in the row and after Enter" {
  var desk = case_desk("", "")
  expect rows(desk.press("\tCA sedia MO re"))
    == ["Case di amore 0 0", "Case di [amo] re 3 1", "[Ca] sedia [mo] re 4 3"]
  expect desk.readings() == "casediamore / CA sedia MO re"

  screen = desk.press("\r").text()
  expect screen.contains("Rebus (4 2 5)") and screen.contains("Added: 4, limit 4")
  expect desk.readings() == "Case di amore / CA sedia MO re"
  _ = desk.press(undo)
  expect desk.readings() == "casediamore / CA sedia MO re"
}

test "a division that changes only the capital isn't ticked, and is a change like any other" {
  var desk = case_desk("CA sedia MO re", "case di amore")
  opened = desk.press("\t")
  expect rows(opened)[0] == "Case di amore 0 0"
    and opened.text().contains("Solution  case di amore")
  expect not opened.text().contains("✓") and not opened.text().contains("unsaved")

  used = desk.press("\r")
  expect rows(used)[0] == "✓ Case di amore 0 0" and used.text().contains("unsaved")
  expect not desk.press(undo).text().contains("unsaved")
  expect desk.readings() == "case di amore / CA sedia MO re"
}

test "the capital comes after the marks that open the solution" {
  var desk = case_desk("CA sedia MO re", "«casediamore»")
  expect rows(desk.press("\t"))[0] == "«Case di amore» 0 0"
}

test "the solution's capital isn't an added letter" {
  var desk = case_desk("", "")
  expect rows(desk.press("Sedia")) == ["✓ sedia 0 0 0"]
}

test "the capital keeps its accent" {
  var desk = Desk.new(puzzle_of("era RA", "erara"), WordLists.new(["è rara"], ["era"]))
  expect rows(desk.press("\t")) == ["È rara 0 0", "Era [ra] 2 1"]
  expect desk.press("\r").text().contains("Rebus (1 4)") and desk.readings() == "È rara / era RA"
}

test "the word after an elided first word gets no capital" {
  var desk = Desk.new(puzzle_of("luna", "luna"), WordLists.new(["l' una"], ["luna"]))
  expect rows(desk.press("\t")) == ["Luna 0 0", "L'una 0 0"]
}

test "continuing the pictures gives a solution with a capital" {
  var desk = Desk.new(puzzle_of("rosa RI oro ", "rosarioro"), starter_lists())
  listed = rows(desk.press("\t{switch_list}"))
  solutions = ["Rosario romani", "Rosario romano", "Rosario rosa lame", "Rosario Roma re"]
  for at, solution in solutions { expect listed[at].contains(" {solution} ") }

  _ = desk.press("{down}\r")
  expect desk.readings() == "Rosario romano / rosa RI oro mano"
}

fn mite_desk(solution: Str) -> Desk {
  Desk.new(puzzle_of("amo re ", solution), WordLists.new(["amore mite"], ["amo re remi tè"]))
}

test "continuing the pictures doesn't take away the solution's capital" {
  var desk = mite_desk("Amore")
  expect selected_row(desk.press("\t{switch_list}{down.repeat(4)}"))
    == "amo re MI tè Amore mite 1 2"
  _ = desk.press("\r")
  expect desk.readings() == "Amore mite / amo re MI tè"
  _ = desk.press(undo)
  expect desk.readings() == "Amore / amo re "
}

test "a continuation gives no capital to the solution that she's in, or to a pinned word" {
  var own = mite_desk("amore ")
  expect selected_row(own.press(switch_list)) == "amore mite amo remi tè 0 0"
  _ = own.press("\r")
  expect own.readings() == "amore mite / amo remi tè "

  var pinned = mite_desk("amore")
  _ = pinned.press("{pin}\t{switch_list}\r")
  expect pinned.readings().starts_with("amore ")
}

test "Enter gives just the solution that the row showed, whichever row of whichever list" {
  var desk = amore_desk("amo re ", each("amore ", "«àmo re» ", "aMO re "), 2)
  _ = desk.press(each("", "{home}{pin}") + each("\t", "\t{switch_list}", switch_list))
  expect desk.editor.board.count() > 0
  for _ in 0..each(0..desk.editor.board.count()) { _ = desk.press(down) }

  row = selected_row(desk.press("")).replace("[", "").replace("]", "")
  _ = desk.press("\r")
  expect " {row}".contains(" {desk.editor.puzzle().solution.text().trim()} ")
}
