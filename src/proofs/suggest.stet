// Why a suggestion scores what its route did.
part of suggest

// Changing the later words of a reading doesn't change what the earlier ones add up to. Nor does
// changing a solution's capitals.
proof fn earlier_words_tally_alike(
  end: Int,
  before: Reading,
  after: Reading,
  side: Side,
  other: Reading,
  lexicon: Lexicon,
) {
  require after.plain_letters() == before.plain_letters() and after.pins == before.pins
  require 0 <= end <= before.letters.size
  require every at in 0..end {
    (side is :solution or after.letters[at] == before.letters[at])
      and after.gaps[at] == before.gaps[at]
  }

  decreases end
  claim tally_up_to(end, after, side, other, lexicon)
    == tally_up_to(end, before, side, other, lexicon)

  if end > 0 {
    start = before.gaps[..end].find_last_where(gap => gap.size > 0) else 0
    earlier_words_tally_alike(start, before, after, side, other, lexicon)
  }
}

proof fn capitals_of_new_word(letters: [Letter], start: Int, word: [Letter]) {
  require 0 <= start <= letters.size - word.size
  require every at in start..start + word.size { not is_capital(letters[at]) }
  claim capitals(letters[..start] + word + letters[start + word.size..])
    == capitals(letters) + capitals(word)

  end = start + word.size
  prove capitals(letters[start..end]) == 0
}
