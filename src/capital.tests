// The capital that begins a suggested solution, in its row and once it's used.
import extra/tui { Frame }
import ./desk { Desk, down, pin, selected_row, switch_list, undo }
import ./fixtures { puzzle_of, starter_lists }
import ./lexicon { WordLists }

fn case_desk(pictures: Str, solution: Str) -> Desk {
  Desk.new(puzzle_of(pictures, solution), WordLists.new(["case di amore"], ["sedia re"]))
}

// Returns the rows of suggestions, with single spaces between their columns.
fn rows(frame: Frame) -> List<Text> {
  lines = frame.text().lines().map(line => Text(line.replace("│", "").words().list().join(" ")))
  header = lines.find_where(line => line.ends_with("Shared") or line.ends_with("Shared Added"))
    else panic("there's no list")

  below = lines[header + 1..]
  copy below[..below.find_where(line => line.is_empty() or line.contains("──")) else below.size]
}

test "a division of the solution has its capital in the row and after Enter" {
  var desk = case_desk("", "")
  expect rows(desk.press("\tCA sedia MO re"))
    == ["Case di amore 0 0", "Case di [amo] re 3 1", "[Ca] sedia [mo] re 4 3"]
  expect desk.readings() == "casediamore / CA sedia MO re"

  screen = desk.press("\r").text()
  expect screen.contains("Rebus (4 2 5)") and screen.contains("Added: 4, limit 4")
  expect desk.readings() == "Case di amore / CA sedia MO re"
  _ = desk.press(undo)
  expect desk.readings() == "casediamore / CA sedia MO re"
}

test "a division that changes only the capital isn't ticked, and is a change like any other" {
  var desk = case_desk("CA sedia MO re", "case di amore")
  opened = desk.press("\t")
  expect rows(opened)[0] == "Case di amore 0 0"
    and opened.text().contains("Solution  case di amore")
  expect not opened.text().contains("✓") and not opened.text().contains("unsaved")

  used = desk.press("\r")
  expect rows(used)[0] == "✓ Case di amore 0 0" and used.text().contains("unsaved")
  expect not desk.press(undo).text().contains("unsaved")
  expect desk.readings() == "case di amore / CA sedia MO re"
}

test "the capital comes after the marks that open the solution" {
  var desk = case_desk("CA sedia MO re", "«casediamore»")
  expect rows(desk.press("\t"))[0] == "«Case di amore» 0 0"
}

test "the solution's capital isn't an added letter" {
  var desk = case_desk("", "")
  expect rows(desk.press("Sedia")) == ["✓ sedia 0 0 0"]
}

test "the capital keeps its accent" {
  var desk = Desk.new(puzzle_of("era RA", "erara"), WordLists.new(["è rara"], ["era"]))
  expect rows(desk.press("\t")) == ["È rara 0 0", "Era [ra] 2 1"]
  expect desk.press("\r").text().contains("Rebus (1 4)") and desk.readings() == "È rara / era RA"
}

test "the word after an elided first word gets no capital" {
  var desk = Desk.new(puzzle_of("luna", "luna"), WordLists.new(["l' una"], ["luna"]))
  expect rows(desk.press("\t")) == ["Luna 0 0", "L'una 0 0"]
}

test "continuing the pictures gives a solution with a capital" {
  var desk = Desk.new(puzzle_of("rosa RI oro ", "rosarioro"), starter_lists())
  listed = rows(desk.press("\t{switch_list}"))
  solutions = ["Rosario romani", "Rosario romano", "Rosario rosa lame", "Rosario Roma re"]
  for at, solution in solutions { expect listed[at].contains(" {solution} ") }

  _ = desk.press("{down}\r")
  expect desk.readings() == "Rosario romano / rosa RI oro mano"
}

fn mite_desk(solution: Str) -> Desk {
  Desk.new(puzzle_of("amo re ", solution), WordLists.new(["amore mite"], ["amo re remi tè"]))
}

test "continuing the pictures doesn't take away the solution's capital" {
  var desk = mite_desk("Amore")
  expect selected_row(desk.press("\t{switch_list}{down.repeat(4)}"))
    == "amo re MI tè Amore mite 1 2"
  _ = desk.press("\r")
  expect desk.readings() == "Amore mite / amo re MI tè"
  _ = desk.press(undo)
  expect desk.readings() == "Amore / amo re "
}

test "a continuation gives no capital to the solution that she's in, or to a pinned word" {
  var own = mite_desk("amore ")
  expect selected_row(own.press(switch_list)) == "amore mite amo remi tè 0 0"
  _ = own.press("\r")
  expect own.readings() == "amore mite / amo remi tè "

  var pinned = mite_desk("amore")
  _ = pinned.press("{pin}\t{switch_list}\r")
  expect pinned.readings().starts_with("amore ")
}
