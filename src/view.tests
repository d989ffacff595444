import ./desk { Desk, left, page_down, page_up, pin, screen_after, shift_tab, switch_list, undo }

test "the screen shows both readings and the word lengths" {
  screen = screen_after("Rosario romano")
  expect screen.contains("Solution  Rosario romano") and screen.contains("Pictures  rosarioromano")
  expect screen.contains("Rebus (7 6)")
}

test "the strip shows where each reading breaks, and what its words are" {
  screen = screen_after("\trosa RI oro{pin} mano{shift_tab}{left.repeat(4)} {left.repeat(3)} ")
  expect screen.contains("┌─────────────┬???┬───────┐")
  expect screen.contains(" r o s a R I o r o│m a n o ")
  expect screen.contains("└───────┴+++┴═════┴───────┘")
}

test "the totals count stranded letters in both readings, and added letters against the limit" {
  expect screen_after("Rosario romano")
    .contains("Stranded: 13   Shared breaks: 0   Added: 0, limit 4")
  expect screen_after("\tRE mo{page_up}")
    .contains("Stranded: 6   Shared breaks: 0   Added: 2, limit 5")
  expect screen_after("\tRE{page_down.repeat(5)}").contains("Added: 2, over the limit 0")
}

test "the title says when there are unsaved changes" {
  expect screen_after(each("re", "re\x13{undo}", page_up, "\t\tx")).contains("unsaved")
  expect not screen_after(each("", "re\x13", "r{undo}", "\t")).contains("unsaved")
}

test "quitting with unsaved changes asks first" {
  var desk = Desk.new()
  expect desk.press("re{each("\x11", "\x03")}").text().contains("Save before you quit?")
  expect not desk.press(each("\x1b", "\x03")).text().contains("Save before you quit?")
  expect not desk.session.has_quit()
}

test "a long line scrolls to keep the cursor in view" {
  var desk = Desk.new(columns: 40)
  frame = desk.press("{"ab ".repeat(30)}fine")
  expect frame.text().contains("ab fine") and frame.text().contains("abfine")
  expect frame.cursor == (29, 1)
}

test "a screen of any size can be drawn" (columns: u8, rows: u8) {
  var desk = Desk.new(columns: Int(columns), rows: Int(rows))
  _ = desk.press("Rosario romano\t")
  _ = desk.press(" {switch_list}")
}
