import ./fixtures { both_readings, puzzle_of }

const words = "rosario romano case di amore l' un po' città Roma alta"
const pictures = "rosa oro mano sedia re amo Caffè"

fn suggested(puzzle: Puzzle, side: Side) -> List<Text> {
  suggestions(puzzle, side, WordLists.new([words], [pictures]), 50).map(found => found.text())
}

test "a solution suggests pictures and added letters" {
  expect suggested(puzzle_of("rosarioromano", "Rosario romano"), :picture)[0] == "rosa RI oro mano"
  expect suggested(puzzle_of("casediamore", "Case di amore"), :picture)[0] == "CA sedia MO re"
  expect suggested(puzzle_of("caffes", "caffes"), :picture)[0] == "caffè S"
}

test "a picture reading suggests solutions, spelled as the lists have them" {
  expect suggested(puzzle_of("CA sedia MO re", "casediamore"), :solution)[0] == "Case di amore"
  expect suggested(puzzle_of("L amo re", "lamore"), :solution)[0] == "L'amore"
  expect suggested(puzzle_of("unpodiromacitta", "unpodiromacitta"), :solution)[0]
    == "Un po' di Roma città"
}

test "letters that are over the limit are left stranded" {
  puzzle = puzzle_of("CA sedia MO re", "casediamore", added_limit: 3)
  expect suggested(puzzle, :picture)[0] == "CA sedia mo re"
}

test "the writer's spelling and punctuation stay where they still fit" {
  puzzle = puzzle_of("rosariocasediamore", "«ROSARIO, case d'iamore!»")
  expect suggested(puzzle, :solution)[0] == "«ROSARIO, case di amore!»"
}

test "a pinned word stays, even if it's in no list" {
  var puzzle = puzzle_of("rosa rió romano", "Rosario romano")
  puzzle.toggle_pin(:picture, Span { start: 4, end: 7 })
  expect suggested(puzzle, :picture) == ["rosa rió RO mano"]
}

test "a pinned word keeps its apostrophe when its neighbors are divided again" {
  (phrase, word, expected) = each(
    ("l'a more", 0, "l'amore"),
    ("u n po' d i", 2, "Un po' di"),
    ("ro sa 'na ca se", 2, "Rosa 'na case"),
    ("ro sa,'na", 2, "Rosa,'na"),
    ("unpo ’na", 1, "Un po' ’na"),
  )

  var puzzle = both_readings(phrase)
  puzzle.toggle_pin(:solution, puzzle.solution().words()[word])
  expect suggested(puzzle, :solution)[0] == expected
}

test "a word that stays keeps the marks that open it, though the word before it moves" {
  (phrase, expected) = each(("ro sa 'un", "Rosa 'un"), ("dil «amore»", "Di l'«amore»"))
  expect suggested(both_readings(phrase), :solution)[0] == expected
}

test "added letters that stay keep their accents" {
  expect suggested(puzzle_of("È rosa", "erosa"), :picture)[0] == "È rosa"
  expect suggested(puzzle_of("èrosa", "erosa"), :picture)[0] == "E rosa"
}

test "pinned added letters count toward the limit, wherever they are" {
  var puzzle = puzzle_of("casedia MO re", "casediamore", added_limit: 3)
  puzzle.toggle_pin(:picture, Span { start: 7, end: 9 })
  expect suggested(puzzle, :picture) == ["ca sedia MO re"]
  puzzle.added_limit = 1
  expect suggested(puzzle, :picture).is_empty() and not suggested(puzzle, :solution).is_empty()
}

test "an empty puzzle has no suggestions" {
  expect suggested(Puzzle.new(), each(Side.all)).is_empty()
}

fn suggested_from(list: Str, puzzle: Puzzle) -> List<Text> {
  suggestions(puzzle, :solution, WordLists.new([list], ["cane"]), 50).map(found => found.text())
}

// Both readings have these letters, and the picture reading has no breaks.
fn with_solution(solution: Str) -> Puzzle {
  puzzle_of(Reading.parse(solution).plain_letters().utf8_lossy(), solution)
}

fn with_first_word_pinned(solution: Str) -> Puzzle {
  var puzzle = with_solution(solution)
  puzzle.toggle_pin(:solution, puzzle.solution().words()[0])
  puzzle
}

// For a phrase that begins with a plain letter, or has its capital already.
fn as_sentence(phrase: Str) -> Text {
  phrase.first_bytes(1).upper_ascii() + phrase[phrase.first_bytes(1).size..]
}

test "a word that's listed with and without an apostrophe is offered both ways" {
  list = "un un' Un' ùn amica po po' di"
  (solution, expected) = each(
    ("unamica", "Un amica | Un'amica"),
    ("podi", "Po di | Po' di"),
    ("dipo", "Di po | Di po'"),
    ("UN amica", "UN amica | UN'amica"),
    ("Un’amica", "Un’amica | Un amica"),
    ("po di", "Po di | Po' di"),
    ("po'di", "Po'di | Po di"),
  )

  expect suggested_from(list, with_solution(solution)).join(" | ") == expected
}

test "an apostrophe isn't offered where it can't stand, or for a pinned word" {
  expect suggested_from("un un' amica", with_solution("uncane")) == ["Un cane"]
  expect suggested_from("un un' amica", with_first_word_pinned("un amica")) == ["un amica"]
}

test "a word that stays keeps any other punctuation, if it's listed without an apostrophe too" {
  solution = each("un, amica", "un  amica", "un' amica", "un'«amica»", "di po ", "di'po")
  expect suggested_from("un un' amica po po' di l'", with_solution(solution))
    == [as_sentence(solution)]
}

test "a word that stays is given its accent, if it's listed only with one" {
  list = "però pero città papa"
  expect suggested_from(list, with_solution("Citta, pero papà"))[0] == "Città, pero papà"
  expect suggested_from(list, with_first_word_pinned("Citta, pero papà"))[0] == "Citta, pero papà"
  expect suggested(puzzle_of("CIT tà", "citta"), :solution)[0] == "Città"
  expect suggested(puzzle_of("caffe", "caffe"), :picture)[0] == "caffè"
}

test "a supplied accent leaves the writer's capitals, and never replaces one of hers" {
  (solution, expected) =
    each(("«CITTA»", "«CITTÀ»"), ("perche", "perché"), ("perchè", "perchè"), ("cìtta", "cìtta"))
  expect suggested_from("la città Perché perchè", with_solution("La {solution}"))
    == ["La {expected}"]
  expect suggested_from("città Perché perchè", with_solution(solution)) == [as_sentence(expected)]
}

test "a solution's first letter is a capital, after any marks, stranded or not, with its accent" {
  (solution, expected) = each(
    ("«casediamore»", "«Case di amore»"),
    (" ...'na case", " ...'Na case"),
    ("xyroma", "Xy Roma"),
    ("erara", "È rara"),
    ("é rara", "É rara"),
    ("ǰ rara", "ǰ rara"),
    ("İ rara", "İ rara"),
    ("ipod", "IPod"),
    ("ip od", "IPod"),
    ("cASE. di", "CASE. di"),
  )

  expect suggested_from("case di amore Roma è rara iPod", with_solution(solution))[0] == expected
}

test "a pinned first word is given no capital, and nor is the word after it" {
  expect suggested_from("case di amore", with_first_word_pinned("case diamore"))
    == ["case di amore"]
}

test "a word that's listed only with an apostrophe gets one, where it can stand" {
  (solution, expected) = each(
    ("l amica", "L'amica"),
    ("l  amica", "L'  amica"),
    ("l «amica»", "L' «amica»"),
    ("l cane", "L cane"),
    ("l' cane", "L' cane"),
    ("po amica", "Po' amica"),
    ("«po»", "«Po'»"),
    ("po’", "Po’"),
  )

  expect suggested_from("l' po' amica", with_solution(solution)) == [expected]
}

test "a pinned word gets no apostrophe or capital, and only a listed elision loses its space" {
  solution = each("l amica", "po amica", "po' amica", "d' amica", "un' amica", "l' cane", "roma")
  expect suggested_from("l' po' un un' amica Roma", with_first_word_pinned(solution)) == [solution]
}

test "a word keeps the writer's capitals, and needs no more if any listed spelling has no others" {
  (word, expected) =
    each(("mariO", "MariO"), ("usa", "USA"), ("rosa", "rosa"), ("onu", "ONU"), ("Onu", "Onu"))
  expect suggested_from("di Mario USA Rosa rosa ONU Onu", with_solution("Di {word}"))
    == ["Di {expected}"]
}
