// Dividing the same letters another way, around the pinned words.
part of reading

// Makes small every capital that isn't in a pinned word.
pub fn Reading.lower_unpinned(edit self) {
  claim @plain_letters() == (old self).plain_letters()
  claim @keeps_pins_of(old self) and @gaps == old @gaps
  claim @letters.count(letter => is_capital(letter)) == (old self).pinned_capitals()
  claim every at, letter in @letters {
    if @is_unpinned(at, at + 1) { not is_capital(letter) }
  }

  for at in 0..@letters.size {
    if not @pins.any(pin => pin.start <= at < pin.end) {
      @letters[at] = alphabet.small(@letters[at])
    }
  }
}

// Begins the phrase with a capital, unless its first word is pinned.
pub fn Reading.capitalize(edit self) {
  require @letters.size > 0
  claim @begins_as_sentence()
  claim @plain_letters() == (old self).plain_letters() and @keeps_pins_of(old self)

  // **Only the capital.** No other letter changes, and no accent, space or mark.
  claim @letters[1..] == (old @letters)[1..] and @gaps == old @gaps
  claim @letters[0] == (old @letters)[0] or alphabet.small(@letters[0]) == (old @letters)[0]

  if not @pins.any(pin => pin.start == 0) { @letters[0] = alphabet.initial(@letters[0]) }
}

pub spec fn Reading.begins_as_sentence(self) -> Bool {
  @letters.size > 0 and (alphabet.is_initial(@letters[0]) or any pin in @pins { pin.start == 0 })
}

// Puts other marks in a gap, without making or removing a break.
pub fn Reading.write_gap(edit self, at: Size, gap: [Mark]) {
  proved require at < @gaps.size and gap.is_empty() == @gaps[at].is_empty()
  claim @letters == old @letters and @pins == old @pins
  claim every index, marks in @gaps {
    marks == if index == at { gap } else { (old @gaps)[index] }
  }

  if @gaps[at] != gap { @gaps[at] = gap }
}

// Makes these letters into one word that starts at `start`, and is followed by `gap`.
pub fn Reading.write_word(edit self, start: Size, word: [Letter], take gap: List<Mark>) {
  require 0 < word.size <= @letters.size - start
  proved require @is_unpinned(start, start + word.size)
  proved require gap.size > 0 or start + word.size == @letters.size
  claim @letters == (old @letters)[..start] + word + (old @letters)[start + word.size..]
  claim @pins == old @pins
  claim @gaps[start + word.size] == old gap
  claim every at in start + 1..start + word.size { @gaps[at].size == 0 }
  claim every at, marks in @gaps { start < at <= start + word.size or marks == (old @gaps)[at] }

  for offset, letter in word {
    @letters[start + offset] = letter
    if offset > 0 { @gaps[start + offset].clear() }
  }

  @gaps[start + word.size] = gap
}

// The same words are pinned, and they're spelled the same. Every pin is a whole word in any
// Reading.
pub spec fn Reading.keeps_pins_of(self, before: Reading) -> Bool {
  @pins == before.pins and @letters.size == before.letters.size and every pin in @pins {
    (every at in pin.start..pin.end { @letters[at] == before.letters[at] })
      // This has the apostrophe of l' or po'.
      and before.counts_as_gap(pin.end, @gaps[pin.end])
      // These have the apostrophe of 'na, at the start of the phrase or after another word.
      and (pin.start > 0 or @gaps[0] == before.gaps[0])
      and keeps_opening(@gaps[pin.start], before.gaps[pin.start])
  }
}

// Whether these are the marks of this gap, except that an elision such as "l' amore" may have lost
// its space.
pub spec fn Reading.counts_as_gap(self, at: Int, marks: [Mark]) -> Bool {
  0 <= at < @gaps.size
    and (marks == @gaps[at]
      or (0 < at < @letters.size
        and is_closed_up(marks, @gaps[at])
        and plain(@letters[at]) is 'a' | 'e' | 'i' | 'o' | 'u' | 'h'))
}

// Whether an apostrophe and a space have become just the apostrophe.
spec fn is_closed_up(gap: [Mark], before: [Mark]) -> Bool {
  before.size == 2 and before[0] is '\'' | '’' and before[1] == ' ' and gap == before[..1]
}

// Whether a gap still ends with the marks that opened the next word: those after its last space,
// or if it had no space, all but the first. Nor has that word been given an apostrophe.
pub spec fn keeps_opening(gap: [Mark], before: [Mark]) -> Bool {
  (before.size == 0 or gap.ends_with(before[(before.find_last(' ') else 0) + 1..]))
    and (opens_with_apostrophe(before) or not opens_with_apostrophe(gap))
}

// One that's alone between two words belongs to the first.
spec fn opens_with_apostrophe(gap: [Mark]) -> Bool {
  gap.size > 1 and gap[gap.size - 1] is '\'' | '’'
}
