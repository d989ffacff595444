// A puzzle with the suggestions for it. A change to the puzzle makes a new board, so the
// suggestions are never out of date.
import ./continuations { continuations }
import ./extending { continues, strands_nothing }
import ./lexicon { WordLists }
import ./puzzle { Puzzle, Side }
import ./reading { Reading }
import ./suggest { are_ranked, can_suggest, obeys_rules }
import ./trie { Trie }

const suggestion_count = 50

pub type Suggestions =
  | divisions(List<Reading>)     // for the target
  | continuations(List<Puzzle>)  // of the other reading, each with the target divided to match

pub type Board {
  pub readonly puzzle: Puzzle,
  // The reading that the suggestions divide.
  pub readonly target: Side,
  pub readonly suggestions: Suggestions,
}
  claim if @suggestions is :divisions(divisions) {
    (every division in divisions { obeys_rules(division, @puzzle, @target) })
      and (divisions.size > 0) == can_suggest(@puzzle, @target)
  }
  claim if @suggestions is :continuations(puzzles) {
    every longer in puzzles { continues(longer, @puzzle, @target.other()) }
  }

pub fn Board.with_divisions(take puzzle: Puzzle, target: Side, lists: WordLists) -> Board {
  claim result.puzzle == old puzzle and result.target == target
  claim result.suggestions is :divisions(divisions)
    and are_ranked(divisions, result.puzzle, target, lists)

  found = suggest.suggestions(puzzle, target, lists, suggestion_count)
  Board { puzzle, target, suggestions: :divisions(found) }
}

pub fn Board.with_continuations(
  take puzzle: Puzzle,
  target: Side,
  lists: WordLists,
  target_words: Trie,
) -> Board {
  claim result.puzzle == old puzzle and result.target == target
  claim result.suggestions is :continuations(puzzles)
    and every longer in puzzles { strands_nothing(longer, target, lists) }

  found = continuations(puzzle, target.other(), lists, target_words, suggestion_count)
  Board { puzzle, target, suggestions: :continuations(found) }
}

pub fn Board.count(self) -> Size {
  match @suggestions {
    :divisions(divisions) => divisions.size
    :continuations(puzzles) => puzzles.size
  }
}

// Returns the puzzle that taking this suggestion gives.
pub fn Board.adopted(self, index: Size) -> Puzzle {
  require index < @count()
  claim match @suggestions {
    :divisions(divisions) => result.reading(@target) == divisions[index]
      and result.reading(@target.other()) == @puzzle.reading(@target.other())
    :continuations(puzzles) => result == puzzles[index]
  }

  match @suggestions {
    :divisions(divisions) => @puzzle.with_reading(@target, divisions[index])
    :continuations(puzzles) => puzzles[index]
  }
}
