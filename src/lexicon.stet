// The writer's word lists, indexed by plain letters.
import ./alphabet { Letter, has_accent, is_capital, is_vowel, plain }
import ./puzzle { Side }
import ./reading { Ending, Reading, Span }

pub data Word { letters: List<Letter>, ending: Ending = :whole }

pub type Lexicon {
  // Each list has the spellings of those letters, in the order that they were read.
  spellings: Map<List<u8>, List<Word>> = Map(),
  pub readonly longest: Size = 0,
}
  claim every key, _ in @spellings { key.size <= @longest }
  claim every key, words in @spellings {
    every word in words { word.letters.map(letter => plain(letter)) == key }
  }

pub fn Lexicon.size(self) -> Size { @spellings.size }

// Adds the words of a list, and returns how many entries it left out for having a character that
// can't be in a rebus.
fn Lexicon.add_list(edit self, list: Str) -> Int {
  var skipped = 0
  for line in list.lines() {
    for entry in line.cut('#').0.words() {
      phrase = Reading.parse(entry) catch alphabet.Unsupported(_) {
        skipped += 1
        continue
      }

      for span in phrase.words() {
        letters = copy phrase.letters[span.start..span.end]
        @add(Word { letters, ending: phrase.ending_at(span.end) })
      }
    }
  }

  skipped
}

fn Lexicon.add(edit self, take word: Word) {
  @longest = max(@longest, word.letters.size)
  @spellings.get_or_insert(word.letters.map(letter => plain(letter)), []).push_unique(word)
}

// Whether a listed word can stand for these of the plain letters.
pub spec fn Lexicon.knows(self, letters: [u8], start: Int, end: Int) -> Bool {
  if not 0 <= start <= end <= letters.size { return false }
  words = @spellings.get(letters[start..end]) else return false
  can_elide = end < letters.size and letters[end] is 'a' | 'e' | 'i' | 'o' | 'u' | 'h'
  any word in words { can_elide or word.ending is not :elided }
}

// Returns the first listed word that can stand for this span of the plain letters.
pub fn Lexicon.find(self, letters: [u8], span: Span) -> read Word? {
  require span.start <= span.end <= letters.size
  claim (result is not none) == @knows(letters, span.start, span.end)
  claim if result is some(word) {
    word.letters.map(letter => plain(letter)) == letters[span.start..span.end]
  }

  words = try @spellings.get(letters[span.start..span.end])
  words.first_where(word => word.can_precede(letters.get(span.end)))
}

// Returns the first listed word that can stand there and ends another way, as un' does for un.
pub fn Lexicon.find_other(self, letters: [u8], span: Span, ending: Ending) -> read Word? {
  require span.start <= span.end <= letters.size
  claim if result is some(word) {
    word.letters.map(letter => plain(letter)) == letters[span.start..span.end]
  }

  words = try @spellings.get(letters[span.start..span.end])
  words.first_where(word => word.ending != ending and word.can_precede(letters.get(span.end)))
}

// Returns the ending that a word has to have there, or :whole if it can do without an apostrophe.
pub fn Lexicon.required_ending(self, letters: [u8], span: Span) -> Ending {
  require span.start <= span.end <= letters.size

  first = @find(letters, span) else return :whole
  if @find_other(letters, span, first.ending) is none { first.ending } else { :whole }
}

// Whether a listed spelling of these letters has no capital that they lack, wherever it can stand.
pub fn Lexicon.has_capitals_within(self, own: [Letter]) -> Bool {
  words = @spellings.get(own.map(letter => plain(letter))) else return false
  words.any(word => every at, letter in word.letters {
    is_capital(own[at]) or not is_capital(letter)
  })
}

// Whether these plain letters are listed with no accent, wherever that word can stand.
pub fn Lexicon.has_unaccented(self, letters: [u8]) -> Bool {
  words = @spellings.get(letters) else return false
  words.any(word => not word.letters.any(letter => has_accent(letter)))
}

// The plain letters of every listed word, once each.
pub fn Lexicon.plain_words(self) -> List<[u8]> { @spellings.map((letters, _) => letters[..]) }

// Returns the ways that these plain letters are offered at the end of a phrase: the first that's
// listed with a final apostrophe, the first without one, both or neither.
pub fn Lexicon.last_words(self, letters: [u8]) -> List<Word> {
  span = Span { start: 0, end: letters.size }
  first = @find(letters, span) else return []
  if @find_other(letters, span, first.ending) is some(other) { [first, other] } else { [first] }
}

fn Word.can_precede(self, next: u8?) -> Bool {
  @ending is not :elided or (next is some(letter) and allows_elision(letter))
}

// Whether a word such as l' can come before this plain letter.
pub fn allows_elision(letter: u8) -> Bool { is_vowel(letter) or letter == 'h' }

// What each reading is made from.
pub type WordLists {
  pub readonly words: Lexicon = Lexicon {},
  pub readonly pictures: Lexicon = Lexicon {},
  // How many entries couldn't be used.
  pub readonly skipped: Int = 0,
}

// The name of a picture is a word too, so the solution may use either kind of list.
pub fn WordLists.new(word_lists: [Text], picture_lists: [Text]) -> WordLists {
  var lists = WordLists {}
  for list in word_lists + picture_lists { lists.skipped += lists.words.add_list(list) }
  for list in picture_lists { _ = lists.pictures.add_list(list) }
  lists
}

pub fn WordLists.lexicon(self, side: Side) -> read Lexicon {
  if side is :picture { @pictures } else { @words }
}
