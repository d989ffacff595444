// A lexicon's plain letters as a tree, for following its words one letter at a time.
import ./lexicon { Lexicon, allows_elision }

// Stands for the letters that some listed word begins with.
pub type Node = Size

pub const root: Node = 0

// Whether the letters so far are a word. Only an elided one depends on what comes next.
type Stop = not_a_word | elided | anywhere

// `next_letters` has a bit for each child, and the children are side by side in that order.
data Fork { stop: Stop, next_letters: u32 = 0, first_child: Node }

pub type Trie { forks: List<Fork> }

// The sorted words from `first` up to `end`, which begin with the same `depth` letters.
data Family { first: Size, end: Size, depth: Size }

pub fn Trie.of(lexicon: Lexicon) -> Trie {
  words = lexicon.plain_words().sorted()
  var forks = List<Fork>()
  var families: List<Family> = [Family { first: 0, end: words.size, depth: 0 }]
  while forks.size < families.size {
    Family { first, end, depth } = families[forks.size]
    var fork = Fork { stop: :not_a_word, first_child: families.size }
    for index in first..end {
      letter = words[index].get(depth) else {
        fork.stop = if lexicon.last_words(words[index]).is_empty() { :elided } else { :anywhere }
        continue
      }

      if (fork.next_letters & bit_of(letter)) == 0 {
        fork.next_letters |= bit_of(letter)
        families.push(Family { first: index, end: index, depth: depth + 1 })
      }

      families[families.size - 1].end += 1
    }

    forks.push(fork)
  }

  Trie { forks }
}

fn bit_of(letter: u8) -> u32 {
  require letter is 'a'..='z'

  u32(1) << (letter - 'a')
}

// Returns none if no word goes on with this plain letter.
pub fn Trie.child(self, node: Node, letter: u8) -> Node? {
  Fork { next_letters, first_child, .. } = @forks[node]
  if (next_letters & bit_of(letter)) == 0 { return none }
  first_child + (next_letters & (bit_of(letter) - 1)).count_ones()
}

// Whether a listed word can end here, before this plain letter or at the end of the phrase.
pub fn Trie.ends_word(self, node: Node, next: u8?) -> Bool {
  match @forks[node].stop {
    :not_a_word => false
    :elided => next is some(letter) and allows_elision(letter)
    :anywhere => true
  }
}
