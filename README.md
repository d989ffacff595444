# Same Letters, New Words

A terminal editor for Italian rebuses. It keeps the picture reading and the solution on one string
of letters, and searches your word lists for other places to put the spaces.

    Solution  Rosario romano
    Pictures  rosa RI oro mano
    ┌─────────────┬───────────┐
     r o s a R I o r o m a n o
    └───────┴+++┴─────┴───────┘

## Running it

    stet build                       # writes tmp/main
    tmp/main rosario.json            # opens the puzzle, or starts a new one
    tmp/main rosario.json --print    # prints a saved puzzle as text
    tmp/main rosario.json --words lists/words.txt --pictures lists/pictures.txt

Type `Rosario romano`, press Enter to use the first suggestion, and Ctrl-S to save.

`--pictures` lists things that can be drawn, and `--words` lists other words for the solution. Both
can be repeated, and the small lists in lists/ stand in for a kind that you don't give. A list is
UTF-8 text, with spaces or lines between its words, and `#` before a comment.

| Key | What it does |
|-|-|
| Tab, Shift-Tab | moves among the solution, the picture reading and the drawing notes |
| letters | go into both readings. In the picture reading, capitals are the added letters |
| spaces, punctuation | go only into the reading that you're in |
| ↑ ↓, Enter | choose and use a suggestion |
| Ctrl-N | switches the suggestions between divisions of the *other* reading, and continuations of this one |
| Ctrl-P | pins or unpins the word at the cursor |
| PgUp, PgDn | raise or lower the limit on added letters |
| Ctrl-Z, Ctrl-R | undo and redo |
| Ctrl-S, Ctrl-Q | save and quit |

The brackets show the solution's words above the letters and the pictures below: `─` is a listed
word, `═` a pinned one, `+` added letters, and `?` stranded letters, which make no listed word. A
`│` is a break that both readings share. In a suggestion, stranded letters are in `[brackets]`.

Divisions are ranked by fewest stranded letters, then fewest shared breaks, added letters and
words. An unpinned word that's listed both with and without a final apostrophe is offered both ways,
as in "un amica" and "un'amica", and one that's listed only with an accent, a final apostrophe or,
in the solution, a capital is given it. An elision that's listed only that way runs into the next
word even if it's pinned, so "L' amore" is offered as "L'amore". NOTES.md has the smaller rules.

Your own spellings stay. But while edits in the other reading have changed a word's letters, it's
suggested as a new word would be, without the old accent, capital or final apostrophe. So "tè" grows
into "tela". Once you edit the word in its own reading, its spelling is yours again.

A continuation puts one more listed word at the end of the reading that you're in, or finishes the
word that you've begun, and divides the other reading so that no letter is stranded. Type `Amore`
and a space, and press Ctrl-N to find "Amore momento", drawn as "amo remo mento". A new picture may
come with one or two added letters. Continuations are ranked by fewest shared breaks, added letters
and words in the solution, then by most letters, and then alphabetically.

A suggested solution begins with a capital, which keeps its accent, as in "È rara". There's none if
you've pinned its first word, or if you're continuing the solution itself, since what you typed
there stays as it was. Typing, opening, saving and `--print` add no capital.

If the terminal closes or a signal stops the editor, it saves your puzzle, however busy it is. Keys
that the screen hasn't shown yet may be dropped.

If the editor ends with a puzzle that it failed to save, as when another program has changed or
deleted the file, it writes the puzzle to `rosario.json.rescue`. If that name is taken, it uses the
first free one of `.rescue2`, `.rescue3` and so on. That's an ordinary puzzle file, which the editor
names in its last message and never removes. When you open rosario.json, it tells you if
`rosario.json.rescue` is there.

## Limits
- If no rescue file can be written either, as when the disk is full or the folder is gone or
  read-only, the editor says so and only prints the puzzle. If the terminal has closed, the work is
  then lost.
- A puzzle whose folder doesn't exist opens, but can't be saved or rescued.
- A puzzle that's more than 16 folders from the root is rescued only if you start the editor in its
  folder.
- Opening a puzzle mentions only its first rescue file, and not the numbered ones. A rescue file has
  the usual permissions for a new file, whatever its puzzle's are.
- Quitting with nothing unsaved doesn't check that the file still holds your puzzle.
- A suggestion can drop one of a pair of brackets, as when "Io (amo) re" is offered as "Io (amore".
  Erasing a last word from the other reading can leave its marks behind, as in "Ciao,.".
- An opening apostrophe stays with a new word, since it may be a quote. So "la 'na ve" is divided
  again as "la 'nave".
- A closing single quote looks like an apostrophe, so just one is recognized: the last ’ or ' that has
  no letter straight after it, if its word or an earlier one opens with ‘ or '. Suggestions keep it
  as they keep », and add no apostrophe beside it, so "‘unpo’" is offered as "‘Un po’". An earlier
  closing quote counts as an apostrophe, and goes if its word changes. And in "'na rosa un po'", the
  last apostrophe counts as a quote, and stays if "po" grows.
- Added letters are chosen from left to right, and never hide a listed word, so a reading that would
  rank higher can be missing. With a limit of 4, "X re [zzzz]" is offered and "[x] re ZZZZ" isn't,
  though it strands fewer. Nor is "TRE" offered for "T re". To have such a reading, type it and pin
  its added letters.
- A continuation changes the other reading just as typing it and using the first division would. So
  unless it's pinned, that reading's last word is spelled afresh from the lists. The punctuation
  after it moves to the new end even if it's pinned, as in "«Amore mite»", unless it begins with a ’
  or ' straight after the pinned word.
- The file doesn't say which words were changed from the other reading. After you reopen a puzzle,
  every spelling in it counts as yours.
- A solution that begins with ǰ, ẖ, ẗ, ẘ or ẙ gets no capital, since it would lose its accent.

## What's proved
- Both readings always have the same letters in the same order, ignoring accents, case and
  punctuation, whether the puzzle was typed, changed by a suggestion or read from a file.
- The word lengths, such as `(1'5 2 4)`, are those of the solution as it's written. Two are joined
  by an apostrophe exactly where their words have an apostrophe and no space between them.
- Dropping a word that was erased in the other reading keeps the marks that close the word before
  it and open the word after it.
- No suggested picture reading has more added letters than the limit.
- Every suggested solution begins with a capital, unless its first word is pinned, you're continuing
  the solution itself, or the letter would lose its accent. Adding the capital changes nothing else.

Divisions:
- At least one is offered, unless the puzzle has no letters, or you're dividing the pictures and
  their pinned added letters are over the limit.
- Each keeps your pinned words whole and in place, with their accents and capitals. The marks that
  follow or open a pinned word stay, as in `l'`, `po'` and `'na`, and it gains no apostrophe. Only
  a lone space can go, between its apostrophe and a vowel or an h.
- None comes after a worse one, by stranded letters, then shared breaks, added letters and words.
  The counts for the screen are worked out correctly too.
- Using one leaves the reading that you're in as it was.

Continuations:
- Each only adds to the end of the reading that you're in: every letter and mark there stays as it
  was. The limit and the notes don't change.
- In both readings the same words stay pinned, whole and with the same accents and capitals. In the
  other reading, the punctuation after a pinned last word can move.
- None strands a letter in the other reading. This and the limit on added letters are checked on
  each continuation before it's listed.

Files:
- Only saving and rescuing write a file.
- Saving refuses a file that doesn't hold what the editor expects. It can miss another program's
  write in the instant between its check and its own write.
- Rescuing refuses a name that's taken, and if it succeeds, the puzzle is in the file that it names.
  On some disks, such as shared folders, it can miss a file that's made in the same instant.

## What's only tested
- What those proofs share with the code: which characters are letters and capitals, which letter is
  under each accent, which capital goes with each small letter, and what counts as one whole word.
- Reading the word lists, and which of them each reading uses. The ranking's proof takes the words
  as given.
- That the divisions are the best 50 of all divisions, with none missing or repeated, and how
  their unpinned words are spelled and punctuated. They're compared with a slow model that tries
  every way to place the spaces in up to nine letters, with accents, punctuation, elided and
  truncated words, and both kinds of list.
- That a suggested word's accents, capitals and apostrophe come from your lists or from how you
  wrote that same word. A model follows generated edits in both readings.
- Which continuations are listed, in what order, and how their new words are spelled and spaced.
  They're compared with a slow model that types every word that could come next. Also that a pinned
  word in the other reading keeps its apostrophe through a continuation.
- What each key does: where a character and the cursor go, how pins and marks follow an edit, that
  Enter gives what the selected row showed, and what undo and redo bring back. Generated keys are
  checked against a model.
- That the screen, the file and `--print` show the puzzle, its suggestions and its word lengths
  faithfully.
- That a saved puzzle opens as it was left, even after disk faults or a power cut, and that the
  editor expects the right contents, so that it doesn't write over another program's change.
- That ending after a failed save leads to a rescue, which name the file gets, that it opens as it
  was left, and the messages about it. test/rescue.py closes a real terminal.
- That what the screen has shown is saved or rescued when the terminal closes or a signal stops the
  editor. test/busy.py does both while it's searching, typing, drawing or waiting for the terminal.

## What's checked as it runs
The proofs are about calls that return. Indexes and sums are checked at run time, as are the
cursor's place when typing, the selected row on Enter, and that each continuation that the search
chooses keeps the rules. A failed check abandons that key.

With a million listed words it starts in under a second, and answers a key in about 30 ms on a
phrase of 2,800 letters. test/large.py runs that case. The search takes time and memory for each
letter times the limit on added letters, so with a limit of 2,800 that phrase needs 0.6 s and 600 MB.
It's also slow on tens of thousands of letters in a row that have no listed word.

With 100,000 words, 5,000 pictures, 60 letters and a limit of 8, continuations take under 0.2 s a
key, or 0.5 s if the lists give every one of them a division. test/continuing.py runs both cases.
With a million words and 2,800 letters, Ctrl-N takes 1.2 s and later keys up to 1 s. Each of the 50
that are listed needs its own search for a division, so with a limit of 2,800 as well, a key takes
20 s or more. With a whole dictionary as the picture list, continuing the pictures takes seconds a
key, or half a minute with a million words.
