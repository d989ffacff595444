// A puzzle with the suggestions for one of its readings. A change to the puzzle makes a new board,
// so the suggestions are never out of date.
import ./lexicon { WordLists }
import ./puzzle { Puzzle, Side }
import ./reading { Reading }
import ./suggest { are_ranked, can_suggest, obeys_rules }

const suggestion_count = 50

pub type Board {
  pub readonly puzzle: Puzzle,
  // The reading that the suggestions are for.
  pub readonly target: Side,
  pub readonly suggestions: List<Reading>,
}
  claim every suggestion in @suggestions { obeys_rules(suggestion, @puzzle, @target) }
  claim (@suggestions.size > 0) == can_suggest(@puzzle, @target)

pub fn Board.new(take puzzle: Puzzle, target: Side, lists: WordLists) -> Board {
  claim result.puzzle == old puzzle and result.target == target
  claim are_ranked(result.suggestions, result.puzzle, target, lists)

  suggestions = suggest.suggestions(puzzle, target, lists, suggestion_count)
  Board { puzzle, target, suggestions }
}

// Returns the puzzle that taking this suggestion gives.
pub fn Board.adopted(self, index: Size) -> Puzzle {
  require index < @suggestions.size
  claim result.reading(@target) == @suggestions[index]
  claim result.reading(@target.other()) == @puzzle.reading(@target.other())

  @puzzle.with_reading(@target, @suggestions[index])
}
