# Same Letters, New Words

An Italian rebus is a picture that hides a phrase. The solver names the things that are drawn, along
with a few letters that are printed on them, and then puts the spaces somewhere else. A rose, the
letters RI, some gold and a hand are "rosa RI oro mano", and those same letters spell "Rosario
romano".

This program is a terminal editor for people who write such puzzles. You type either phrase, and it
keeps the same letters in the other and searches your word lists for good places to put its spaces.

The hidden phrase is the *solution*, and the names of the drawn things are the *picture reading*.
Those are the puzzle's two *readings*. The letters that are printed on the picture are *added
letters*, and you write them in capitals.

## Making a puzzle

Build the program, and give it the name of a file. It opens the puzzle that's there, or starts a new
one.

    stet build
    tmp/main rosario.json

1. Type `Rosario romano` as the solution. Its letters appear in the picture reading too, and the
   list below suggests ways to divide them.
2. Press Enter to use the first suggestion, "rosa RI oro mano".
3. Press Tab twice to reach the drawing notes, and type `A rose, RI on a bar of gold, and a hand.`
4. Press Ctrl-S to save, and Ctrl-Q to quit.

Then print the puzzle for an illustrator or a magazine:

    tmp/main rosario.json --print

That prints the following.

    Rebus (7 6)
    Pictures: rosa RI oro mano
    Solution: Rosario romano
    Drawing notes:
      A rose, RI on a bar of gold, and a hand.

The numbers are the lengths of the solution's words. Two are joined by an apostrophe where their
words have one and no space between them, so "L'amore" is (1'5) and "Un po' di" is (2 2 2).

### The screen

After step 2, the top of the screen shows this.

    Solution  Rosario romano
    Pictures  rosa RI oro mano
    ┌─────────────┬───────────┐
     r o s a R I o r o m a n o
    └───────┴+++┴─────┴───────┘
    Stranded: 0   Shared breaks: 0   Added: 2, limit 4   (PgUp/PgDn)

The brackets show the solution's words above the letters, and the pictures below them.

| Sign | What it means |
|-|-|
| `─` | The word is in your lists. |
| `═` | You've *pinned* the word, so suggestions leave it alone. |
| `+` | These are added letters. Suggestions use no more of them than your limit. |
| `?` | These letters are *stranded*: they make no listed word. A suggestion shows them in `[brackets]`. |
| `│` | This is a *shared break*, where both readings have a space or punctuation. A good rebus has few. |

### The keys

| Key | What it does |
|-|-|
| Tab, Shift-Tab | moves among the solution, the picture reading and the drawing notes |
| letters | go into both readings |
| spaces, punctuation | go only into the reading that you're in |
| ← → | move the cursor |
| Home or Ctrl-A, End or Ctrl-E | go to the start or the end of the reading |
| Backspace or Ctrl-H, Delete | erase the character before or after the cursor |
| ↑ ↓, Enter | choose and use a suggestion |
| Ctrl-N | switches the suggestions between divisions and continuations |
| Ctrl-P | pins or unpins the word at the cursor |
| PgUp, PgDn | raise or lower the limit on added letters |
| Ctrl-Z, Ctrl-R | undo and redo |
| Ctrl-S, Ctrl-Q | save and quit |

### Your own word lists

    tmp/main rosario.json --words lists/words.txt --pictures lists/pictures.txt

`--pictures` names a list of things that can be drawn, and `--words` a list of other words for the
solution. Both can be repeated, and the small lists in lists/ stand in for a kind that you don't
give. A list is UTF-8 text, with spaces or lines between its words, and `#` before a comment.

## The suggestions

A *division* puts the spaces somewhere else in the reading that you aren't in. Divisions are ranked
by fewest stranded letters, then by fewest shared breaks, added letters and words.

A *continuation* helps you to find what comes next. It puts one more listed word at the end of the
reading that you're in, or finishes the word that you've begun, and divides the other reading so
that no letter is stranded. In a new puzzle, type `Amore` and a space, and press Ctrl-N to find
"Amore momento", drawn as "amo remo mento". A new picture may come with one or two added letters.
Continuations are ranked by fewest shared breaks, added letters and words in the solution, then by
most letters, and then alphabetically.

Suggestions take accents, capitals and apostrophes from your lists, so "citta" is offered as "Città"
and "L' amore" as "L'amore". The spellings that you've typed stay otherwise. But if edits in the
other reading change a word's letters, it's spelled afresh, so "tè" grows into "tela". NOTES.md has
the finer points.

A suggested solution begins with a capital, which keeps its accent, as in "È rara". There's none if
you've pinned its first word, or if you're continuing the solution itself, since what you typed
there stays as it was. Typing, opening, saving and `--print` add no capital.

## If something goes wrong

If the terminal closes or a signal stops the editor, it saves your puzzle, however busy it is. Keys
that the screen hasn't shown yet may be dropped.

A save can fail, as when another program has changed or deleted the file. If the editor ends with a
puzzle that it failed to save, it *rescues* it to `rosario.json.rescue`. If that name is taken, it
uses the first free one of `.rescue2`, `.rescue3` and so on. That's an ordinary puzzle file, which
the editor names in its last message and never removes. When you open rosario.json, it tells you if
`rosario.json.rescue` is there.

## Limits

Files:
- If no rescue file can be written, as when the disk is full or the folder is gone or read-only, the
  editor says so and only prints the puzzle. If the terminal has closed, the work is then lost.
- A puzzle whose folder doesn't exist opens, but can't be saved or rescued.
- A puzzle that's more than 16 folders from the root is rescued only if you start the editor in its
  folder.
- Opening a puzzle mentions only its first rescue file, and not the numbered ones. A rescue file has
  the usual permissions for a new file, whatever its puzzle's are.
- Quitting with nothing unsaved doesn't check that the file still holds your puzzle.
- The file doesn't say which words were changed from the other reading. After you reopen a puzzle,
  every spelling in it counts as yours.

Suggestions and punctuation:
- Added letters are chosen from left to right, and never hide a listed word, so a reading that would
  rank higher can be missing. With a limit of 4, "X re [zzzz]" is offered and "[x] re ZZZZ" isn't,
  though it strands fewer. Nor is "TRE" offered for "T re". To have such a reading, type it and pin
  its added letters.
- A suggestion can drop one of a pair of brackets, as when "Io (amo) re" is offered as "Io (amore".
  Erasing a last word from the other reading can leave its marks behind, as in "Ciao,.".
- An opening apostrophe stays with a new word, since it may be a quote. So "la 'na ve" is divided
  again as "la 'nave".
- A closing single quote looks like an apostrophe, so just one is recognized: the last ’ or ' that
  has no letter straight after it, if its word or an earlier one opens with ‘ or '. Suggestions keep
  it as they keep », and add no apostrophe beside it, so "‘unpo’" is offered as "‘Un po’". An
  earlier closing quote counts as an apostrophe, and goes if its word changes. And in "'na rosa un
  po'", the last apostrophe counts as a quote, and stays if "po" grows.
- A continuation changes the other reading just as typing it and using the first division would. So
  unless it's pinned, that reading's last word is spelled afresh from the lists. The punctuation
  after it moves to the new end even if it's pinned, as in "«Amore mite»", unless it begins with a ’
  or ' straight after the pinned word.
- A solution that begins with ǰ, ẖ, ẗ, ẘ or ẙ gets no capital, since it would lose its accent.

Speed:
- With a million listed words, the editor starts in under a second, and answers a key in about 30 ms
  on a phrase of 2,800 letters. The search takes time and memory for each letter times the limit on
  added letters, so with a limit of 2,800 that phrase needs 0.6 s and 600 MB. It's also slow on tens
  of thousands of letters in a row that have no listed word.
- With 100,000 words, 5,000 pictures, 60 letters and a limit of 8, continuations take under 0.2 s a
  key, or 0.5 s if the lists give every one of them a division. With a million words and 2,800
  letters they take about a second, and with a limit of 2,800 as well, 20 s or more. With a whole
  dictionary as the picture list, continuing the pictures takes seconds a key, or half a minute with
  a million words.

## What's proved

`stet prove` proves these for every input.

- Both readings always have the same letters in the same order, ignoring accents, case and
  punctuation, whether the puzzle was typed, changed by a suggestion or read from a file.
- The word lengths, and the apostrophes between them, are those of the solution as it's written.
- The step that drops a word that was erased in the other reading keeps the marks that close the
  word before it and open the word after it.
- A suggested picture reading has no more added letters than the limit. A suggested solution begins
  with a capital, with the exceptions above, and adding that changes nothing else.
- At least one division is offered, unless the puzzle has no letters, or you're dividing the
  pictures and their pinned added letters are over the limit. None is listed after a worse one,
  their counts are right, and using one leaves the reading that you're in as it was.
- A division keeps your pinned words whole and in place, with their accents and capitals and the
  marks that open or follow them, and gives them no apostrophe. Only a lone space can go, between a
  pinned word's apostrophe and a vowel or an h.
- A continuation only adds to the end of the reading that you're in, and leaves the limit and the
  notes alone. In both readings the same words stay pinned, whole and with the same accents and
  capitals.
- Only saving and rescuing write a file. Saving refuses a file that doesn't hold what the editor
  expects, and rescuing refuses a name that's taken. If rescuing succeeds, the puzzle is in the file
  that it names. Saving can miss another program's write in the instant after its check, and so can
  rescuing on some disks, such as shared folders.

The proofs are about calls that return, and some things are checked as the editor runs. Each
continuation is checked before it's listed, to see that it strands no letter in the other reading
and is within the limit. Indexes, sums, the cursor's place and the selected row are checked too. A
failed check abandons that key.

## What's only tested

`stet test --thorough --scripts` tests the rest.

- The proofs take for granted which characters are letters and capitals, which letter is under each
  accent, which capital goes with each small letter, and what counts as one whole word. They also
  take the word lists as given, so reading those and choosing one for each reading are only tested.
- Slow models check that the divisions are the best 50 of all, for up to nine letters, and which
  continuations are listed and in what order. They also check how unpinned words are spelled and
  punctuated as both readings are edited.
- Generated keys check what each key does: where a character and the cursor go, how pins and marks
  follow an edit or a continuation, that Enter gives what its row showed, and what undo and redo
  bring back. They also check that the screen, the file and `--print` show the puzzle faithfully.
- Simulations check that a saved puzzle opens as it was left, even after disk faults or a power cut,
  that a save doesn't write over another program's change, and that ending after a failed save
  leaves a rescue file with the right name, contents and messages.
- The scripts in test/ run the built program on a real terminal. They check that what the screen has
  shown is saved or rescued when the terminal closes or a signal stops a busy editor, and they run
  it with large word lists.
