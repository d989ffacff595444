// The words of a reading, and their lengths.
part of reading

pub fn Reading.words(self) -> List<Span> {
  claim every word in result { word.start < word.end <= @letters.size }
  claim every word in result { is_word(@gaps, word) }
  claim every index, word in result {
    word.start == if index == 0 { 0 } else { result[index - 1].end }
  }

  claim (result.last()?.end else 0) == @letters.size
  claim result.map(word => word.end - word.start) == counted_lengths(@chars())
  claim result.map(word => separator_for(@gaps[word.start])) == separators(@chars())

  var words = List<Span>()
  proof marks_add_no_word([], @gaps[0])
  for at in 0..@letters.size {
    invariant (words.size == 0) == (at == 0) and (at == 0 or words[words.size - 1].end == at)
    invariant words.map(word => word.end - word.start)
      == counted_lengths(written(@letters, @gaps, at))
    invariant every word in words { word.start < word.end <= at }
    invariant every word in words {
      is_edge(@gaps, word.start) and (word.end == at or is_edge(@gaps, word.end))
    }

    invariant every word in words {
      every inside in word.start + 1..word.end { @gaps[inside].size == 0 }
    }

    invariant words.map(word => separator_for(@gaps[word.start]))
      == separators(written(@letters, @gaps, at))

    proof one_more_letter(@letters, @gaps, at)

    if at == 0 or @has_break(at) {
      words.push(Span { start: at, end: at + 1 })
    } else {
      words[words.size - 1].end = at + 1
    }
  }

  words
}

// What a solver counts: the letters in each unbroken run of them.
spec fn counted_lengths(chars: [Char]) -> [Int] {
  last = chars.last() else return []
  front = chars[..chars.size - 1]
  lengths = counted_lengths(front)
  if not is_letter(last) { return lengths }
  if ends_in_letter(front) { with_longer_last(lengths) } else { lengths + [1] }
}

spec fn ends_in_letter(chars: [Char]) -> Bool { chars.last() is some(last) and is_letter(last) }

spec fn with_longer_last(lengths: [Int]) -> [Int] {
  last = lengths.last() else return []
  lengths[..lengths.size - 1] + [last + 1]
}

proof fn marks_add_no_word(chars: [Char], marks: [Mark]) {
  claim counted_lengths(chars + marks) == counted_lengths(chars)
  claim separators(chars + marks) == separators(chars)
  claim has_apostrophe_since_last_letter(chars + marks)
    == (has_apostrophe_since_last_letter(chars) or marks.any(mark => is_apostrophe(mark)))
  claim has_space_since_last_letter(chars + marks)
    == (has_space_since_last_letter(chars) or marks.has(' '))

  if marks.size > 0 { marks_add_no_word(chars, marks[..marks.size - 1]) }
}

proof fn one_more_letter(letters: [Letter], gaps: [List<Mark>], at: Int) {
  require 0 <= at < letters.size < gaps.size
  claim counted_lengths(written(letters, gaps, at + 1))
    == if at == 0 or gaps[at].size > 0 {
      counted_lengths(written(letters, gaps, at)) + [1]
    } else {
      with_longer_last(counted_lengths(written(letters, gaps, at)))
    }

  claim separators(written(letters, gaps, at + 1))
    == separators(written(letters, gaps, at))
      + if at == 0 or gaps[at].size > 0 { [separator_for(gaps[at])] } else { [] }

  marks_add_no_word(written(letters, gaps, at) + [letters[at]], gaps[at + 1])
  marks_add_no_word(
    if at == 0 { [] } else { written(letters, gaps, at - 1) + [letters[at - 1]] },
    gaps[at],
  )
}

// The word lengths as a puzzle magazine prints them, such as (1'5 2 4) for "L'amore di papà".
pub fn Reading.printed_lengths(self) -> Text {
  // **Exact lengths.** The numbers are those that a solver would count in the written phrase, and
  // two are joined by an apostrophe just where there's one and no space between their words.
  claim result == "(" + listed(counted_lengths(@chars()), separators(@chars())) + ")"

  words = @words()
  var text = "("
  for index, word in words {
    if index > 0 {
      gap = @gaps[word.start]
      is_joined = gap.any(mark => is_apostrophe(mark)) and not gap.has(' ')
      text.push(if is_joined { '\'' } else { ' ' })
    }

    text.add_int(word.end - word.start)
  }

  text + ")"
}

// The numbers in decimal. Each but the first has its separator before it.
spec fn listed(numbers: [Int], between: [u8]) -> [u8] {
  last = numbers.last() else return []
  if numbers.size == 1 { return signed_decimal(last) }
  separator = between.get(numbers.size - 1) else return []
  listed(numbers[..numbers.size - 1], between) + [separator] + signed_decimal(last)
}

// For each word of a written phrase, what is printed before its length.
spec fn separators(chars: [Char]) -> [u8] {
  last = chars.last() else return []
  front = chars[..chars.size - 1]
  if not is_letter(last) or ends_in_letter(front) { return separators(front) }
  is_joined = has_apostrophe_since_last_letter(front) and not has_space_since_last_letter(front)
  separators(front) + [if is_joined { '\'' } else { ' ' }]
}

spec fn has_apostrophe_since_last_letter(chars: [Char]) -> Bool {
  last = chars.last() else return false
  if is_letter(last) { return false }
  last is '\'' | '’' or has_apostrophe_since_last_letter(chars[..chars.size - 1])
}

spec fn has_space_since_last_letter(chars: [Char]) -> Bool {
  last = chars.last() else return false
  if is_letter(last) { return false }
  last == ' ' or has_space_since_last_letter(chars[..chars.size - 1])
}

spec fn separator_for(gap: [Mark]) -> u8 {
  if gap.any(mark => is_apostrophe(mark)) and not gap.has(' ') { '\'' } else { ' ' }
}
