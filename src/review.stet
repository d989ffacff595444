// How good a reading is: which of its words are known, and how often it breaks with the other.
import ./alphabet { is_capital }
import ./lexicon { WordLists }
import ./puzzle { Side }
import ./ranking { Tally, tally_of, tally_up_to }
import ./reading { Reading, Span }

pub type Standing =
  | listed
  | pinned  // The writer vouches for it, whether or not it's listed.
  | added
  | stranded  // These letters make no word in the lists.

pub data Part { span: Span, standing: Standing }

// A lower score is better, and each field matters more than those after it.
pub data Score { stranded: Int = 0, shared_breaks: Int = 0, added: Int = 0, words: Int = 0 }

pub Score is Ordered

pub fn Score.plus(self, other: Score) -> Score {
  Score {
    stranded: @stranded + other.stranded,
    shared_breaks: @shared_breaks + other.shared_breaks,
    added: @added + other.added,
    words: @words + other.words,
  }
}

pub spec fn Score.tally(self) -> Tally {
  Tally { stranded: @stranded, shared_breaks: @shared_breaks, added: @added, words: @words }
}

pub data Review { parts: List<Part>, score: Score }

// Judges a reading for this side of a puzzle whose other reading is `other`.
pub fn Review.of(reading: Reading, side: Side, other: Reading, lists: WordLists) -> Review {
  claim result.score.tally() == tally_of(reading, side, other, lists.lexicon(side))

  letters = reading.plain_letters()
  var parts = List<Part>(), score = Score { added: side.added_count(reading.letters) }
  words = reading.words()
  for index, span in words {
    invariant Tally { ..score.tally(), added: 0 } == tally_up_to(
      if index == 0 { 0 } else { words[index - 1].end },
      reading,
      side,
      other,
      lists.lexicon(side),
    )

    standing: Standing = if reading.pins.has(span) {
      :pinned
    } else if side is :picture and is_capital(reading.letters[span.start]) {
      :added
    } else if lists.lexicon(side).find(letters, span) is not none {
      :listed
    } else {
      :stranded
    }

    parts.push(Part { span, standing })
    score.words += 1
    if standing is :stranded { score.stranded += span.end - span.start }
    if other.has_break(span.end) { score.shared_breaks += 1 }
  }

  Review { parts, score }
}
