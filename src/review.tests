fn review(text: Str, side: Side, other: Str) -> Review {
  lists = WordLists.new(["rosario romano"], ["rosa oro mano"])
  Review.of(Reading.parse(text), side, Reading.parse(other), lists)
}

test "capitals are added letters only in the picture reading" {
  pictures = review("rosa RI oro mano", :picture, "Rosario romano")
  expect pictures.score == Score { added: 2, words: 4 }
  expect pictures.parts.map(part => part.standing) == [:listed, :added, :listed, :listed]
  expect review("ROSARIO Romano", :solution, "rosa RI oro mano").score == Score { words: 2 }
}

test "letters that make no listed word are stranded" {
  expect review("rosario ro mano", :picture, "rosarioromano").score.stranded == 9
  expect review("rosario ro mano", :solution, "rosarioromano").score.stranded == 2
}

test "a pinned word is never stranded" {
  var reading = Reading.parse("xyz")
  reading.toggle_pin(Span { start: 0, end: 3 })
  expect Review.of(reading, :picture, reading, WordLists.new([], [])).score == Score { words: 1 }
}

test "any mark makes a break, but the ends of the phrase aren't breaks" {
  expect review(" rosa rio ro mano ", :picture, "«rosa, rioro'mano»").score.shared_breaks == 2
}

test "stranding matters most, then shared breaks, added letters and words" {
  expect Score { shared_breaks: 9 } < Score { stranded: 1 }
  expect Score { added: 9 } < Score { shared_breaks: 1 }
  expect Score { words: 9 } < Score { added: 1 }
}
