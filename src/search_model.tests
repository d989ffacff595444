// Compares the search with a slow model, which tries every way to place the spaces. The model is
// written from README.md and NOTES.md, and calls none of the program's code for letters, lists or
// scores.
import ./fixtures { both_readings }
import ./generators { Cells, Entry, Gap, Glyph, Limit, lists_from, puzzle_from }
import ./lexicon { WordLists }
import ./model_text { bare, closing_quote, lower, text_of, upper }
import ./puzzle { Puzzle, Side }
import ./reading { Place, Reading, Span }
import ./review { Review, Score }
import ./suggest { suggestions }

fn with_capitals_of(own: Str, spelling: Str) -> Text {
  var word = ""
  for at, char in own.char_list() {
    letter = "{spelling.char_list()[at]}"
    word.add(if upper("{char}") == "{char}" { upper(letter) } else { lower(letter) })
  }

  word
}

// Returns the word with a capital wherever it or the spelling has one.
fn with_added_capitals(own: Str, spelling: Str) -> Text {
  var word = ""
  for at, char in own.char_list() {
    listed = "{spelling.char_list()[at]}"
    word.add(if upper(listed) == listed { upper("{char}") } else { "{char}" })
  }

  word
}

fn with_first_capital(word: Str) -> Text {
  chars = word.char_list()
  upper(text_of(chars[..1])) + text_of(chars[1..])
}

type Model {
  puzzle: Puzzle,
  side: Side,
  // For each span that makes a word, the entries that can stand there, in order.
  listed: Map<Span, List<Entry>>,
  // All of this side's entries.
  usable: List<Entry>,
}

fn Model.new(puzzle: Puzzle, side: Side, entries: [Entry]) -> Model {
  var usable = entries.filter(entry => entry.is_picture)
  if side is :solution {
    usable = entries.filter(entry => not entry.is_picture) + usable
  }

  letters = bare(text_of(puzzle.solution().letters))
  var listed = Map<Span, List<Entry>>()
  for entry in usable {
    word = bare(entry.spelling())
    for start in 0..letters.size {
      rest = letters[start..].strip_prefix(word) else continue
      if entry.is_elided() and not rest.starts_with("a") and not rest.starts_with("h") { continue }
      listed.get_or_insert(Span { start, end: start + word.size }, []).push(entry)
    }
  }

  Model { puzzle, side, listed, usable }
}

fn Model.current(self) -> read Reading { @puzzle.reading(@side) }

// Whether the writer already has this word.
fn Model.stays(self, span: Span) -> Bool {
  (span.start == 0 or @current().gaps[span.start].size > 0)
    and (span.end == @current().letters.size or @current().gaps[span.end].size > 0)
    and @current().gaps[span.start + 1..span.end].all(gap => gap.is_empty())
}

// Returns each way to write a word of a suggestion, with the marks that follow it.
fn Model.written(self, span: Span, is_added: Bool) -> List<Text> {
  own = text_of(@current().letters[span.start..span.end])
  marks = text_of(@current().gaps[span.end])
  entries = copy @listed.get(span) else []
  namesakes = @usable.filter(entry => bare(entry.spelling()) == bare(own))
  needs_apostrophe = not entries.is_empty() and namesakes.all(entry => entry.has_apostrophe)
  is_quoted = closing_quote(@current()) == Place { gap: span.end }
  is_elision = needs_apostrophe and entries[0].is_elided() and not is_quoted
  if @current().pins.has(span) {
    return [own + if is_elision { closed_up(marks) } else { marks }]
  }

  choices = [false, true].filter_map(has_apostrophe => {
    entries.first_where(entry => entry.has_apostrophe == has_apostrophe)
  })

  is_last = span.end == @current().letters.size
  if @stays(span) {
    var word = copy own
    if entries.first() is some(first) {
      spellings = namesakes.map(entry => entry.spelling())
      if lower(own) == bare(own) and spellings.all(one => lower(one) != bare(one)) {
        word = with_capitals_of(own, first.spelling())
      }

      if spellings.all(one => with_added_capitals(own, one) != own) {
        word = with_added_capitals(word, first.spelling())
      }
    }

    word = @cased(word, is_added)
    if needs_apostrophe {
      has_one = marks.starts_with("'") or marks.starts_with("’")
      ending = if has_one { copy marks } else { "'" + marks }
      return [word + if is_elision { closed_up(ending) } else { ending }]
    }

    if choices.size < 2 or is_last { return [word + marks] }
    return match marks {
      " " => [word + " ", word + if choices[1].is_elided() { "'" } else { "' " }]
      "'" | "’" => [word + " ", word + marks]
      else => [word + marks]
    }
  }

  // A closing quote stays as » would, which is everywhere but after a new elided word.
  if is_quoted {
    if entries.is_empty() { return [@cased(bare(own), is_added) + marks] }
    elided = entries
      .first_where(entry => entry.is_elided())
      .map(entry => @cased(entry.spelling(), is_added) + "'")
    other = entries
      .first_where(entry => not entry.is_elided())
      .map(entry => @cased(entry.spelling(), is_added) + marks)
    return [elided, other].filter_map(way => way)
  }

  if choices.is_empty() {
    return [@cased(bare(own), is_added) + new_gap(marks, none, is_last)]
  }

  choices.map(entry => @cased(entry.spelling(), is_added) + new_gap(marks, entry, is_last))
}

fn closed_up(marks: Str) -> Text {
  if marks is "' " | "’ " { marks.trim() } else { marks }
}

fn Model.cased(self, word: Str, is_added: Bool) -> Text {
  if @side is :solution { word } else if is_added { upper(word) } else { lower(word) }
}

// What a gap becomes after a new word that's whole, elided or truncated.
table after_each_ending(gap: Gap) -> (Str, Str, Str) {
  :empty or :space or :apostrophe or :curly or :closing or :curly_close => (" ", "'", "' ")
  :opening => (" '", "''", "' '")
  :comma   => (", ", "'", "', ")
  :quote   => (" «", "'«", "' «")
  :single  => (" ‘", "'‘", "' ‘")
  :hyphen  => ("-", "'", "'-")
}

// Returns what these marks become after a new word, which may be a listed one.
fn new_gap(marks: Str, entry: Entry?, is_last: Bool) -> Text {
  gap = Gap.all.first_where(gap => gap.marks == marks) else panic("it's in the table")
  (whole, elided, truncated) = after_each_ending(gap)
  after = match entry {
    some(found) if found.is_elided() => elided
    some(found) if found.has_apostrophe => truncated
    else => whole
  }

  // No space is added at the end of the phrase.
  if is_last and not marks.has(' ') { after.trim() } else { after }
}

// Returns the score and the texts of the division into these spans, if it's allowed.
fn Model.division(self, spans: [Span]) -> (Score, List<Text>)? {
  if not @current().pins.all(pin => spans.has(pin)) { return none }

  var score = Score { words: spans.size }
  if @side is :picture {
    capitals = "AÀBḂHĤ".char_list()
    score.added = @current().pins.sum(pin => {
      @current().letters[pin.start..pin.end].count(letter => capitals.has(letter))
    })

    if score.added > @puzzle.added_limit { return none }
  }

  var leftovers = List<Span>(), added = List<Span>()
  for span in spans {
    if span.start > 0 and @puzzle.reading(@side.other()).gaps[span.start].size > 0 {
      score.shared_breaks += 1
    }

    if @current().pins.has(span) or @listed.has(span) { continue }
    if leftovers.last()?.end == span.start { return none }
    if @listed.any((word, _) => span.start <= word.start and word.end <= span.end) { return none }
    leftovers.push(span)

    size = span.end - span.start
    if @side is :picture and score.added + size <= @puzzle.added_limit {
      score.added += size
      added.push(span)
    } else {
      score.stranded += size
    }
  }

  var texts: List<Text> = [text_of(@current().gaps[0])]
  for span in spans {
    var ways = @written(span, added.has(span))
    if @side is :solution and span.start == 0 and not @current().pins.has(span) {
      ways = ways.map(way => with_first_capital(way))
    }

    texts = texts.flat_map(text => ways.map(way => text + way))
  }

  (score, texts)
}

fn Model.divisions(self) -> List<(Score, Text)> {
  size = @current().letters.size
  var allowed = List<(Score, Text)>()
  for spaces in 0..(1 << (size - 1)) {
    var spans = List<Span>(), start = 0
    for end in 1..=size {
      if end < size and (spaces >> (end - 1)) % 2 == 0 { continue }
      spans.push(Span { start, end })
      start = end
    }

    (score, texts) = @division(spans) else continue
    for text in texts { allowed.push((score, text)) }
  }

  allowed
}

fn check_against_model(puzzle: Puzzle, entries: [Entry]) {
  lists = lists_from(entries)
  for side in Side.all {
    allowed = Model.new(puzzle, side, entries).divisions()
    for count in [3, 300] {
      found = suggestions(puzzle, side, lists, count).map(suggestion => {
        (Review.of(suggestion, side, puzzle.reading(side.other()), lists).score, suggestion.text())
      })

      for one in found {
        expect allowed.has(one) and found.count(other => other == one) == 1
      }

      expect found.map(one => one.0) == allowed.map(one => one.0).sorted().first_items(count)
    }
  }
}

test "the suggestions are the best of all divisions, in order" (
  cells: Cells,
  first_gap: Gap,
  limit: Limit,
  entries: List<Entry>,
) {
  check_against_model(puzzle_from(cells, first_gap, limit), entries)
}

// Generated lists seldom have several spellings of one word.
test "a word is suggested rightly from any three of its spellings, before any gap" {
  // With an apostrophe, ba is truncated and ab is elided.
  letters: [u8; 2] = each([1, 0], [0, 1])
  spellings = List.filled_by(4, kind => Entry {
    glyphs: [
      Glyph { letter: letters[0], has_accent: kind == 3, is_capital: kind == 1 },
      Glyph { letter: letters[1], has_accent: kind == 1, is_capital: false },
    ],
    has_apostrophe: kind >= 2,
    is_picture: true,
  })

  word = spellings[0].spelling()
  own = each(word, upper(word), spellings[1].spelling(), "{word[..1]} {word[1..]}")
  puzzle = both_readings(each("", "‘") + own + each(Gap.all).marks + each("", "a", "b"), 1)
  for one in spellings {
    for two in spellings {
      for three in spellings { check_against_model(puzzle, [one, two, three]) }
    }
  }
}

test "a word after another is suggested rightly from one spelling, pinned or not, before any gap" {
  letters: [u8; 2] = each([1, 0], [0, 1])
  has_capital = each([false, false], [true, false], [false, true])
  entry = Entry {
    glyphs: List.filled_by(2, at => Glyph {
      letter: letters[at],
      has_accent: false,
      is_capital: has_capital[at],
    }),
    has_apostrophe: each(false, true),
    is_picture: true,
  }

  for own in [bare(entry.spelling()), with_first_capital(bare(entry.spelling()))] {
    for gap in Gap.all {
      for next in ["", "a", "b", "h"] {
        var puzzle = both_readings("h {own}{gap.marks}{next}", 1)
        check_against_model(puzzle, [entry])
        for side in Side.all { puzzle.toggle_pin(side, puzzle.reading(side).words()[1]) }
        check_against_model(puzzle, [entry])
      }
    }
  }
}

test "a closing single quote is kept just where » would be, with no apostrophe put beside it" {
  (opening, quote) = each(("‘", "’"), ("'", "'"), ("h «‘", "'"))
  phrase = opening + each("ab", "a b", "ba", "b a", "h ab") + each("»", "» ", "!» ", "», ", "».")
  lists = WordLists.new([], [each("ab ba h", "ab' ba' h", "ab ab' ba ba' b' a h")])
  side = each(Side.all)
  for next in ["", "a", "b"] {
    if phrase.ends_with("»") and next != "" { continue }
    (guillemet, single) = (phrase + next, phrase.replace("»", quote) + next)
    var expected = List<Text>()
    for text in suggested_for(guillemet, side, lists) {
      expected.push_unique(as_single_quote(text, quote))
    }

    expect suggested_for(single, side, lists) == expected
  }
}

fn as_single_quote(text: Str, quote: Str) -> Text { text.replace("'»", "»").replace("»", quote) }

fn suggested_for(phrase: Str, side: Side, lists: WordLists) -> List<Text> {
  suggestions(both_readings(phrase, 1), side, lists, 300).map(suggestion => suggestion.text())
}
