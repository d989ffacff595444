// Works out what the best division of a longer phrase would score, without making that division.
//
// There can be millions of ways to go on, which is too many to search one by one. So the phrase so
// far is worked through once, as a Front, and each word that could come last once, as a Tail. Only
// the pieces that cross from one to the other are tried for each pair.
//
// The rules are those of pieces.stet and routes.stet, for divisions that strand no letter.
import ./reading { Reading }
import ./review { Score }
import ./trie { Node, Trie }

// A piece that has begun and may not have ended. Each list has the scores of the divisions that end
// with it, best first. A worse score is kept only if it adds fewer letters.
data OpenPiece {
  // Where its letters lead, or none if no word begins with them.
  node: Node?,
  as_word: List<Score>,
  as_added: List<Score>,
}

// The ways to divide the letters so far.
pub type Front {
  words: read Trie,
  // How many letters may be added, besides the pinned ones. The scores leave those out too.
  spare: Size,
  // In the order that they began.
  open: List<OpenPiece> = [],
  // The scores at the start of the phrase, or straight after a pinned word.
  closed: List<Score> = [Score {}],
}

// `other` is the reading whose breaks count as shared.
pub fn Front.of(reading: Reading, other: Reading, words: Trie, spare: Size) -> Front {
  letters = reading.plain_letters()
  var front = Front { words, spare }, at = 0
  while at < letters.size {
    if reading.pins.first_where(pin => pin.start == at) is some(pin) {
      front.closed = front.begin_piece(letters[at], other.has_break(at)).as_word
      front.open.clear()
      at = pin.end
    } else {
      front.add(letters[at], other.has_break(at))
      at += 1
    }
  }

  front
}

// Takes one more plain letter. `has_break` says whether the other reading breaks before it.
pub fn Front.add(edit self, letter: u8, has_break: Bool) {
  newest = @begin_piece(letter, has_break)
  @open.push(newest)
  for edit piece in @open {
    if piece.node is some(node) { piece.node = @words.child(node, letter) }
    for edit score in piece.as_added { score.added += 1 }
    piece.as_added.retain(score => score.added <= @spare)
  }

  @open.retain(piece => piece.node is not none or not piece.as_added.is_empty())
}

// Returns the piece that begins with the next letter, after whichever pieces can end before it.
fn Front.begin_piece(edit self, next: u8, has_break: Bool) -> OpenPiece {
  var after_word = replace(edit @closed, []), after_added = List<Score>(), hides_word = false
  for edit piece in reverse @open {
    if piece.node is some(node) and @words.ends_word(node, next) {
      after_word.extend(piece.as_word)
      hides_word = true
    }

    if hides_word { piece.as_added.clear() }
    after_added.extend(piece.as_added)
  }

  cost = Score { shared_breaks: if has_break { 1 } else { 0 }, words: 1 }
  OpenPiece {
    node: trie.root,
    as_word: worth_keeping(after_word + after_added, cost),
    as_added: worth_keeping(after_word, cost),
  }
}

fn worth_keeping(scores: [Score], cost: Score) -> List<Score> {
  var kept = List<Score>()
  for score in scores.sorted() {
    if kept.last() is some(better) and better.added <= score.added { continue }
    kept.push(score.plus(cost))
  }

  kept
}

// The ways to divide the letters that end a phrase, where the other reading has no break.
pub type Tail {
  letters: [u8],
  // For each position, the best score from there to the end.
  best: List<Score>,
  // The same after added letters, which only a word or the end can follow.
  after_added: List<Score?>,
}

// Added letters needn't be kept from hiding a word here. Using that word adds fewer letters and
// shares no break, so the best score never hides one.
pub fn Tail.of(letters: [u8], words: Trie) -> Tail {
  var best = List.filled(letters.size + 1, Score {})
  var after_added: List<Score?> = List.filled(letters.size + 1, some(Score {}))
  var as_added = Score { words: 1 }
  for start in reverse 0..letters.size {
    var as_word: Score? = none
    for_each_word_end(words.child(trie.root, letters[start]), letters, start + 1, words, end => {
      keep_better(edit as_word, best[end].plus(Score { words: 1 }))
    })

    after_added[start] = as_word
    as_added.added += 1
    best[start] = if as_word is some(score) { min(score, as_added) } else { as_added }
    if as_word is some(score) { as_added = min(as_added, score.plus(Score { words: 1 })) }
  }

  Tail { letters, best, after_added }
}

// Returns the best score of the whole phrase, or none if every division strands a letter. The front
// has to have taken the tail's first letter, and no more.
pub fn Front.score_with(self, tail: Tail) -> Score? {
  var best: Score? = none, first_word_end = tail.letters.size + 1
  for piece in reverse @open {
    for_each_word_end(piece.node, tail.letters, 1, @words, end => {
      first_word_end = min(first_word_end, end)
      @join(piece.as_word, tail.best[end], edit best)
    })

    if piece.as_added.is_empty() { continue }
    for end in 1..first_word_end {
      rest = tail.after_added[end] else continue
      @join(piece.as_added, rest.plus(Score { added: end - 1 }), edit best)
    }
  }

  best
}

// Tries the rest of a division after the best of these scores that leaves room for it.
fn Front.join(self, scores: [Score], rest: Score, edit best: Score?) {
  score = scores.first_where(score => score.added + rest.added <= @spare) else return
  keep_better(edit best, score.plus(rest))
}

fn keep_better(edit best: Score?, score: Score) {
  if not (best is some(earlier) and earlier <= score) { best = score }
}

// Calls `visit` with each position where a word can end, if it has reached this node at `from`.
fn for_each_word_end(node: Node?, letters: [u8], from: Size, words: Trie, visit: fn(Size)) {
  var reached = node else return
  for at in from..=letters.size {
    next = letters.get(at)
    if words.ends_word(reached, next) { visit(at) }
    reached = words.child(reached, next else return) else return
  }
}
