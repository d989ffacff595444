// Finds the best words to put at the end of a reading.
//
// The forecast only chooses among the words. The rules are kept by `extended`, whichever it
// chooses.
import ./extending { Joint, continues, extended, strands_nothing }
import ./forecast { Front, Tail }
import ./lexicon { Lexicon, Word, WordLists, allows_elision }
import ./puzzle { Puzzle, Side }
import ./reading { Span }
import ./trie { Trie }

const alphabet_letters: [u8] = "abcdefghijklmnopqrstuvwxyz"

// The most added letters that can come before a new picture.
const max_added = 2

// The phrase with some added letters or none, and the first new letter of a word.
data Stem { added: List<u8>, front: Front }

// A lower rank is better, and each field matters more than those after it. What's the same for
// every continuation isn't counted.
data Rank {
  shared_breaks: Int,
  added: Int,
  solution_words: Int,
  minus_letters: Int,
  added_letters: [u8],
  word_letters: [u8],
}

Rank is Ordered

data Choice { rank: Rank, word: Word }

// Returns up to `count` longer puzzles, best first. `other_words` has the other side's lexicon.
pub fn continuations(
  puzzle: Puzzle,
  side: Side,
  lists: WordLists,
  other_words: Trie,
  count: Size,
) -> List<Puzzle> {
  // **Only more.** What she typed stays, and so do her pins. The added letters are within the
  // limit, and if she's in the pictures, the solution begins as a sentence does.
  claim every longer in result { continues(longer, puzzle, side) }

  // **Nothing stranded** in the other reading.
  claim every longer in result { strands_nothing(longer, side.other(), lists) }

  joint = Joint.of(puzzle.reading(side), side) else return []
  stems = stems_of(puzzle, side, joint, lists.pictures, other_words)
  best_choices(stems, side, joint, lists.lexicon(side), other_words, count).map(choice => {
    extended(puzzle, side, joint.symbols_for(choice.rank.added_letters, choice.word, side), lists)
      else panic("the forecast found a division")
  })
}

// Returns the stems for each letter that a word could go on with, from a to z.
fn stems_of(
  puzzle: Puzzle,
  side: Side,
  joint: Joint,
  pictures: Lexicon,
  other_words: Trie,
) -> List<List<Stem>> {
  var stems = List.filled(alphabet_letters.size, List<Stem>())
  room = Size.of(puzzle.added_limit - fixed_added_count(puzzle, side)) else return stems
  spare = if side is :solution { room } else { 0 }
  phrase = Front.of(puzzle.reading(side.other()), puzzle.reading(side), other_words, spare)
  for added in strings_up_to(if joint.takes_added_letters { min(room, max_added) } else { 0 }) {
    var before_word = copy phrase
    for at, letter in added { before_word.add(letter, at == 0) }
    for index, first in alphabet_letters {
      if joint.is_elision and not allows_elision(first) { continue }
      if has_picture(added, first, pictures) { continue }
      var front = copy before_word
      front.add(first, joint.begun.is_empty())
      stems[index].push(Stem { added, front })
    }
  }

  stems
}

// Counts the added letters that stay when this side goes on: all that she typed if it's the picture
// reading, and otherwise the pinned ones.
fn fixed_added_count(puzzle: Puzzle, side: Side) -> Int {
  letters = puzzle.picture().letters
  if side is :picture { return side.added_count(letters) }
  puzzle.picture().pins.sum(pin => Side.picture.added_count(letters[pin.start..pin.end]))
}

// Returns every string of plain letters that's no longer than this, starting with the empty one.
fn strings_up_to(size: Size) -> List<List<u8>> {
  var strings: List<List<u8>> = [[]]
  if size == 0 { return strings }
  for rest in strings_up_to(size - 1) {
    for first in alphabet_letters { strings.push([first] + rest) }
  }

  strings
}

// Whether these added letters contain a picture, when `next` follows them.
fn has_picture(added: [u8], next: u8, pictures: Lexicon) -> Bool {
  letters = added + [next]
  for start in 0..added.size {
    for end in start + 1..=added.size {
      if pictures.find(letters, Span { start, end }) is not none { return true }
    }
  }

  false
}

// Tries each word of the lexicon after each of its stems.
fn best_choices(
  stems: [List<Stem>],
  side: Side,
  joint: Joint,
  lexicon: Lexicon,
  other_words: Trie,
  count: Size,
) -> List<Choice> {
  var best = List<Choice>()
  for word_letters in words_after(joint.begun, lexicon) {
    missing = word_letters[joint.begun.size..]
    tail = Tail.of(missing, other_words)
    for stem in stems[missing[0] - 'a'] {
      score = stem.front.score_with(tail) else continue
      rank = Rank {
        shared_breaks: score.shared_breaks,
        added: score.added + stem.added.size,
        solution_words: if side is :picture { score.words } else { 0 },
        minus_letters: -(stem.added.size + missing.size),
        added_letters: stem.added,
        word_letters,
      }

      if best.size == count and best.last() is some(worst) and worst.rank < rank { continue }
      for word in lexicon.last_words(word_letters) {
        best.insert(best.partition_point(choice => choice.rank <= rank), Choice { rank, word })
      }

      best.truncate(count)
    }
  }

  best
}

// Returns the plain words that begin with these letters and have more. Those with the same next
// letter are together, so that its stems stay in the processor's cache. All the stems wouldn't fit.
fn words_after(begun: [u8], lexicon: Lexicon) -> List<[u8]> {
  var words = lexicon.plain_words()
  words.retain(word => word.size > begun.size and word.starts_with(begun))
  words.sort_by_int(word => word[begun.size])
  words
}
