// How words are spelled and punctuated as the writer goes between the readings, with the starter
// lists.
import ./desk { Desk, backspace, delete, end, home, left, pin, right, shift_tab, switch_list, undo }
import ./fixtures { puzzle_of, starter_lists }
import ./lexicon { WordLists }
import ./puzzle { Puzzle }
import ./reading { Span }

fn desk_after(keys: Str) -> Desk {
  var desk = Desk.new(lists: starter_lists())
  _ = desk.press(keys)
  desk
}

// A continuation is written as its solution, a slash and its pictures.
fn offered(desk: Desk) -> List<Text> {
  match desk.editor.board.suggestions {
    :divisions(divisions) => divisions.map(division => division.text())
    :continuations(puzzles) =>
      puzzles.map(one => "{one.solution().text()} / {one.picture().text()}")
  }
}

fn solution_of(desk: Desk) -> Text { desk.editor.puzzle().solution().text() }

test "a word that grows from the other reading is spelled afresh" {
  (keys, expected) = each(
    ("Te\rla", "tela"),
    ("\tGIA\rRA", "Giara"),
    ("\tUN PO\rCO", "Un poco"),
    ("\trosa RI oro MA\r{backspace}{backspace}mano", "Rosario romano"),
    ("Quest'anno\t{home}{right.repeat(5)}O", "Questo anno"),
  )

  expect offered(desk_after(keys))[0] == expected
}

test "an elision that has grown is no longer one in the word lengths" {
  desk = desk_after("Quest'anno\t{home}{right.repeat(5)}O\r")
  expect desk.editor.puzzle().solution().printed_lengths() == "(6 4)"
}

test "a continuation spells the other reading's last word afresh" {
  expect offered(desk_after("Te\r {switch_list}"))[2..4] == ["Te sta / testa", "Te la / tela"]
}

test "the writer's own spellings stay, and are ticked" {
  (keys, expected) = each(
    ("Caro Leone\t", "Caro Leone"),
    ("Àncora\t", "Àncora"),
    ("Amore è\tx{backspace}", "Amore è"),
  )

  var desk = desk_after(keys)
  expect offered(desk)[0] == expected and solution_of(desk) == expected
  expect desk.press("").text().contains("✓ {expected}")
  expect offered(desk_after("Un amica\t"))[..2] == ["Un amica", "Un'amica"]
}

test "a spelling is hers again once she edits that word in its own reading" {
  (keys, expected) = each(
    ("x{backspace}", "Giàra"),
    ("'", "Giàra'"),
    (" ", "Giara "),
    ("!", "Giara!"),
    (" di", "Giara di"),
    ("{pin}", "Giàra"),
    ("{pin}\t\r{shift_tab}{pin}", "Giara"),
    ("x{undo}", "Giara"),
  )

  expect offered(desk_after("\tGIA\rRA{shift_tab}{keys}\t"))[0] == expected
}

test "a word that's spelled afresh keeps its other punctuation" {
  (solution, expected) = each(("«Lo, amo!»", "«L', amo!»"), ("Lo «amo»", "L'«amo»"))
  expect offered(desk_after("{solution}\t{home}{right}{delete}"))[0] == expected
}

test "an accent that has come to be on another letter isn't hers" {
  desk = desk_after("papà\tpa{left.repeat(4)}{backspace}{backspace}")
  expect solution_of(desk) == "pàpa" and offered(desk)[0] == "Papa"
}

test "which spellings are hers doesn't make a puzzle unsaved, or a ticked division a change" {
  desk = desk_after("\tGIA\rRA\x13{shift_tab}x{backspace}")
  expect not desk.editor.has_unsaved_changes()
  expect solution_of(desk_after("tela\r{undo}")) == "tel"
}

test "a word gets the apostrophe or capital that it's listed with, and pins stay" {
  (keys, expected, lengths) = each(
    ("amore{pin}\t{home}L", "L'amore", "(1'5)"),
    ("Un{pin}\tPO", "Un po'", "(2 2)"),
    ("Caro{pin}\t MA rio", "Caro Mario", "(4 5)"),
    ("Caro mario\t", "Caro Mario", "(4 5)"),
    ("L'{left}{pin}\t{end} amo re", "L'amore", "(1'5)"),
    ("Lo amo\t{home}{right}{delete}", "L'amo", "(1'3)"),
    ("\tPO", "Po'", "(2)"),
    ("L amore\t", "L'amore", "(1'5)"),
    ("L’ amore\t", "L’amore", "(1'5)"),
    ("Un po, mario\t", "Un po', Mario", "(2 2 5)"),
    ("Un po’ amaro\t", "Un po’ amaro", "(2 2 5)"),
  )

  var desk = desk_after(keys)
  pins = copy desk.editor.puzzle().solution().pins
  expect offered(desk)[0] == expected
  expect desk.press("\r").text().contains("Rebus {lengths}") and solution_of(desk) == expected
  expect desk.editor.puzzle().solution().pins == pins and pins.size == keys.count(pin)
}

fn continued(puzzle: Puzzle, words: Str, pictures: Str) -> List<Text> {
  var desk = Desk.new(puzzle, WordLists.new([words], [pictures]))
  _ = desk.press("\t{switch_list}")
  offered(desk)
}

test "a continuation gives the other reading its listed capitals and elisions, after a pin" {
  var caro = puzzle_of("caro ", "Caro")
  caro.toggle_pin(:solution, Span { start: 0, end: 4 })
  expect continued(caro, "caro Mario", "caro rio").has("Caro Mario / caro MA rio")

  var elided = puzzle_of("L ", "L'")
  elided.toggle_pin(:solution, Span { start: 0, end: 1 })
  expect continued(elided, "l'", "agnello") == ["L'agnello / L agnello"]
}

test "a word that's erased from the other reading leaves its neighbors' marks" {
  (keys, expected) = each(
    ("\tUN PO DI\r{backspace.repeat(3)}", "Un po'"),
    ("«Amore» mite\t{backspace.repeat(4)}", "«Amore»"),
    ("«Amore» mite{home}{pin}{end}\t{backspace.repeat(4)}", "«Amore»"),
    ("Amore e «vita»\t{home}{right.repeat(5)}{delete}", "Amore «vita»"),
    ("Amore e «vita»{pin}\t{home}{right.repeat(5)}{delete}", "Amore «vita»"),
    ("Amore mite!\t{backspace.repeat(4)}", "Amore!"),
    ("«Amore» mite{home}{pin}\t{right.repeat(5)}x{backspace}", "«Amore» mite"),
  )

  expect solution_of(desk_after(keys)) == expected
}

test "a suggestion keeps a closing single quote, and puts no apostrophe beside it" {
  (solution, expected) = each(
    ("‘casediamore’", "‘Case di amore’"),
    ("'casediamore'", "'Case di amore'"),
    ("‘unpo’", "‘Un po’"),
    ("‘lamore!’ e", "‘L'amore!’ e"),
    ("‘L' amore’", "‘L'amore’"),
    ("casediamore’", "Case di amore"),
  )

  expect offered(desk_after("{solution}\t"))[0] == expected
}

test "a continuation takes a closing single quote to the new end" {
  expect continued(puzzle_of("amo re ", "‘Amore’"), "amore mite", "amo re remi tè")
    .has("‘Amore mite’ / amo re MI tè")
}

test "a word that grows keeps its closing quote, and typing one doesn't make its spelling hers" {
  keys = each("‘Già’\tRA", "‘Già\tRA{shift_tab}’\t")
  expect offered(desk_after(keys))[0] == "‘Giara’"
}

test "an elision's apostrophe that's left on a longer word isn't hers" {
  desk = desk_after("L'amore\t{backspace.repeat(5)}una")
  expect solution_of(desk) == "Luna'" and offered(desk)[..2] == ["Luna", "L'una"]
}

test "a last word that's erased from the other reading leaves the marks after it" {
  (keys, expected) = each(
    ("Ciao, amore.\t{backspace.repeat(5)}", "Ciao,."),
    ("«Amore» «mite»\t{backspace.repeat(4)}", "«Amore»»"),
  )

  expect solution_of(desk_after(keys)) == expected
}

test "a suggestion keeps the marks that open a word, and may lose those that close one" {
  (solution, expected) = each(
    ("Io (amo) re", "Io (amore"),
    ("casedi «", "Case di «"),
    ("‘casedi’ ‘amore’", "‘Case di ‘amore’"),
  )

  expect offered(desk_after("{solution}\t"))[0] == expected
}

test "an apostrophe that's taken for a closing quote stays when its word grows" {
  var desk = desk_after("'Amore un po'\tco")
  expect offered(desk)[0] == "'Amore un poco'"
  expect desk.press("").text().contains("✓ 'Amore un poco'")
}
