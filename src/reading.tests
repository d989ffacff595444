test "a phrase is written as it was read" {
  text = each("", "  ", "re", "«L’amore, già!» ", "rosa RI oro mano")
  expect Reading.parse(text).text() == text
}

test "word lengths count letters, whatever their accents and punctuation" {
  expect Reading.parse("Rosario romano").printed_lengths() == "(7 6)"
  expect Reading.parse(" «Perché,  no?» ").printed_lengths() == "(6 2)"
  expect Reading.parse("citta\u{300} italo-greca").printed_lengths() == "(5 5 5)"
  expect Reading.parse("precipitevolissimevolmente").printed_lengths() == "(26)"
  expect Reading.parse("?!").printed_lengths() == "()"
}

test "an apostrophe between words is printed with their lengths" {
  expect Reading.parse("L'amore di papà").printed_lengths() == "(1'5 2 4)"
  expect Reading.parse("dell’arte").printed_lengths() == "(4'4)"
  expect Reading.parse("'na rosa un po'").printed_lengths() == "(2 4 2 2)"
}

test "an apostrophe that joins two words is printed, once, and no other mark is" {
  (phrase, lengths) = each(
    ("l' amore", "(1 5)"),
    ("un po' di re", "(2 2 2 2)"),
    ("è 'na rosa", "(1 2 4)"),
    ("dell'«arte»", "(4'4)"),
    ("po', 'na", "(2 2)"),
    ("po','na", "(2'2)"),
    ("c'è l'ho", "(1'1 1'2)"),
    ("l`amo‘re", "(1 3 2)"),
    ("''", "()"),
  )

  expect Reading.parse(phrase).printed_lengths() == lengths
}

test "an apostrophe beside a space doesn't join two lengths" {
  (phrase, lengths) = each(
    ("Un po' di pace", "(2 2 2 4)"),
    ("Aspetta un po'", "(7 2 2)"),
    ("dice ‘amore’ piano", "(4 5 5)"),
    ("di 'na rosa", "(2 2 4)"),
    ("L' amore", "(1 5)"),
    ("l'«amore»", "(1'5)"),
    ("L’amore di papà", "(1'5 2 4)"),
  )

  expect Reading.parse(phrase).printed_lengths() == lengths
}
