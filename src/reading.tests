test "a phrase is written as it was read" {
  text = each("", "  ", "re", "«L’amore, già!» ", "rosa RI oro mano")
  expect Reading.parse(text).text() == text
}

test "word lengths count letters, whatever their accents and punctuation" {
  expect Reading.parse("Rosario romano").printed_lengths() == "(7 6)"
  expect Reading.parse(" «Perché,  no?» ").printed_lengths() == "(6 2)"
  expect Reading.parse("citta\u{300} italo-greca").printed_lengths() == "(5 5 5)"
  expect Reading.parse("precipitevolissimevolmente").printed_lengths() == "(26)"
  expect Reading.parse("?!").printed_lengths() == "()"
}

test "an apostrophe between words is printed with their lengths" {
  expect Reading.parse("L'amore di papà").printed_lengths() == "(1'5 2 4)"
  expect Reading.parse("dell’arte").printed_lengths() == "(4'4)"
  expect Reading.parse("'na rosa un po'").printed_lengths() == "(2 4 2 2)"
}
