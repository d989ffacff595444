// The list of divisions, and the keys that choose and use one.
import ./desk { Desk, down, page_down, pin, readings_after, screen_after, selected_row, shift_tab }
import ./fixtures { starter_lists }
import ./lexicon { WordLists }

test "Enter puts the selected suggestion in the other reading" {
  expect readings_after("Rosario romano\r") == ("rosa RI oro mano", "Rosario romano")
  expect readings_after("Rosario romano{down}\r") == ("rosa rio RO mano", "Rosario romano")
  expect readings_after("\tL amo re\r") == ("L amo re", "L'amore")
  expect readings_after("\r") == ("", "")
}

test "the suggestion that's in use is ticked, and stays selected" {
  var desk = Desk.new()
  expect selected_row(desk.press("Rosario romano{down}\r")) == "✓ rosa rio RO mano 0 1 2"
}

test "un amica and un'amica are both offered, before and after one is used" {
  var desk = Desk.new(lists: WordLists.new(["un un' amica"], ["cane"]))
  before = desk.press("unamica\t").text()
  expect before.contains("Un amica") and before.contains("Un'amica")

  after = desk.press("{down}\r").text()
  expect after.contains("Rebus (2'5)") and after.contains("Un amica")
  expect after.count("✓") == 1
    and after.lines().any(line => line.contains("✓") and line.contains("Un'amica"))
}

test "the suggestions follow the limit and the pins" {
  expect screen_after("Rosario romano{page_down.repeat(3)}").contains("rosa [ri] oro mano")
  screen = screen_after("\trosa rio{pin} romano{shift_tab}")
  expect screen.contains("rosa rio RO mano") and not screen.contains("RI oro")
  expect screen_after("\tABCDE{pin}{shift_tab}")
    .contains("pinned more added letters than the limit")
}

test "Enter uses the selected suggestion even if the screen is too small to show it" {
  var desk = Desk.new(lists: starter_lists(), rows: 16)
  expect not desk.press("Rosario romano").text().contains("rosa ")
  _ = desk.press("\r")
  expect desk.readings() == "Rosario romano / rosa RI oro mano"
}
