import ./lexicon { WordLists }
import ./reading { Span }

table Piece | text: Str {
  a         | "a"
  accented  | "À"
  h         | "h"
  z         | "z"
  space     | " "
  elision   | "' "
}

// Every string of one to four of the letters a, h and z.
fn short_strings() -> List<Text> {
  var strings: List<Text> = [""]
  for index in 0..40 {
    strings.append(["a", "h", "z"].map(letter => strings[index] + letter))
  }

  copy strings[1..]
}

test "a trie has just the words that its lexicon has, wherever they can stand" (list: List<Piece>) {
  lexicon = WordLists.new([list.map(piece => piece.text).join("")], []).words
  trie = Trie.of(lexicon)
  for letters in short_strings() {
    var node: Node? = root
    for at, letter in letters.bytes {
      if node is some(parent) { node = trie.child(parent, letter) }
      expect (node is not none)
        == lexicon.plain_words().any(word => word.starts_with(letters[..at + 1]))
      expect (node is some(found) and trie.ends_word(found, letters.get(at + 1)))
        == (lexicon.find(letters, Span { start: 0, end: at + 1 }) is not none)
    }
  }
}
