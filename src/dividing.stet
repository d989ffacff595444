// Dividing the same letters another way, around the pinned words.
part of reading

// Makes small every capital that isn't in a pinned word.
pub fn Reading.lower_unpinned(edit self) {
  claim @plain_letters() == (old self).plain_letters()
  claim @keeps_pins_of(old self)

  for at in 0..@letters.size {
    if not @pins.any(pin => pin.start <= at < pin.end) {
      @letters[at] = alphabet.small(@letters[at])
    }
  }
}

// Makes these letters into one word that starts at `start`, and is followed by `gap`.
pub fn Reading.write_word(edit self, start: Size, word: [Letter], take gap: List<Mark>) {
  require 0 < word.size <= @letters.size - start
  proved require @is_unpinned(start, start + word.size)
  proved require gap.size > 0 or start + word.size == @letters.size
  claim @letters == (old @letters)[..start] + word + (old @letters)[start + word.size..]
  claim @keeps_pins_of(old self)

  for offset, letter in word {
    @letters[start + offset] = letter
    if offset > 0 { @gaps[start + offset].clear() }
  }

  @gaps[start + word.size] = gap
}

// The same words are pinned, and they're spelled the same. Every pin is a whole word in any
// Reading.
pub spec fn Reading.keeps_pins_of(self, before: Reading) -> Bool {
  @pins == before.pins and @letters.size == before.letters.size and every pin in @pins {
    every at in pin.start..pin.end { @letters[at] == before.letters[at] }
  }
}
