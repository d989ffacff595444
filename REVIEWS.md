# Reviews

The bugs below have been fixed, apart from the first review's fourth, which is now in README.md's
Limits. The owner has settled the questions as the editor behaved.

## 2027-01-09, at 8b9b99e

Tried on the built program, in a terminal: pins beside new words, quotes, apostrophes, accents and
the capital, odd drawing notes, undo and redo, files that are cut short, replaced or reached through
a link, signals, and four sets of lists of 100,000 words and 5,000 pictures, where no single key
took over 0.5 s. About 7,400 sessions of random keys, on random lists and screens of several sizes,
gave no panic, no readings that differ and no wrong word lengths.

### Bugs, worst first

**1. Unsaved work is lost if the terminal closes while the editor is behind with the keys.**
- Input: the "usual" lists of test/continuing.py, with 100,000 words and 5,000 pictures. In a new
  puzzle, press Tab, type the pictures `rosa RI oro ` with the last space, and press Ctrl-N. Tab to
  the notes and paste 120 characters. Hold Backspace for 3 s, at 30 keys a second. Each key takes
  0.14 s, so the screen freezes, and would catch up after about 8 s more. Wait 1 s, and close the
  terminal or send SIGTERM.
- Right: the puzzle is saved. NOTES.md says that if the terminal closes or a signal stops the
  program, changes are "saved if they can be", and the folder was writable. After a failed save,
  rule 7 asks for a rescue file.
- Seen: the program ends 5 s later with no puzzle file, no rescue file and no puzzle printed, in 7
  runs of 7. After SIGTERM it says only "stopped: the grace period after a signal ran out". A puzzle
  that was saved earlier loses everything since that save. If another program has changed the file
  and Ctrl-S has failed, no rescue file is written either.
- It depends on the moment: with other timings, some runs did save. The same keys lose nothing with
  the starter lists, or without Ctrl-N. One slow key is enough too, as with Ctrl-N on README.md's
  2,800 letters and limit of 2,800.

**2. Beside a pinned word, a suggested word lacks its listed apostrophe or capital.** These use the
starter lists. She never typed the new word, or the space beside it, in the solution.

| In the solution | Then, in the pictures | Right | Offered |
|-|-|-|-|
| type `amore`, Ctrl-P | Home, type `L` | "L'amore" (1'5) | only "L amore" (1 5) |
| type `Un`, Ctrl-P | type `PO` | "Un po'" | "Un po", ticked |
| type `Caro`, Ctrl-P | type ` MA rio` | "Caro Mario" | "Caro mario", ticked |
| type `L'`, Left, Ctrl-P | End, type ` amo re` | "L'amore" (1'5) | "L' amore" (1 5), ticked |

- The lists have only `l'`, `po'` and `Mario`, and with no pin each right answer is offered. The
  ticket says that a name such as "Roma" keeps its capital anywhere. With the pin, the right answer
  is in no row, and the wrong one shows no stranded letter. In the first and last cases, the puzzle
  is saved with lengths that hide the elision from the solver.
- Continuations do the same. With the words `caro Mario`, the pictures `caro rio` and "Caro" pinned,
  continuing the pictures "caro " gives "Caro mario". With "L'" pinned, it gives "L' agnello".

**3. A suggestion drops a closing single quote.**
- Input: the solution `‘casediamore’`, or `'casediamore'`, with the starter lists. Press Tab.
- Right: "‘Case di amore’", as the ticket's case 3 gives "«Case di amore»". NOTES.md drops
  punctuation only at a break that's removed.
- Seen: "‘Case di amore", with the quote opened and never closed.
- Continuations do the same. With the lists and pictures of the ticket's case 8, "‘Amore’" goes on
  to "‘Amore mite", though README.md says that the punctuation moves to the new end.

**4. A continuation takes the punctuation away from a pinned last word.**
- Input: the lists of case 8, and the solution "«Amore»" with its word pinned. Continue the pictures
  "amo re " with "MI tè".
- Right: "«Amore» mite". README.md's Limits say that the punctuation moves "unless it's pinned".
- Seen: "«Amore mite»". In the same way, a pinned "Amore," goes on to "Amore maschera,".

### For the owner to decide
Each follows a rule or a limit that's written down, but could hurt.
- **Should going on from the pictures keep the accent of the solution's last word?** With `e` and `è`
  both listed, as in the starter lists, "Amore è" goes on to "Amore e vero". That changes the
  meaning, and "Amore è vero" isn't offered unless she pins the word.
- **Should an apostrophe that stands for an accent be replaced by it?** "Citta' antica" is offered as
  "Città' antica", with both.
- **Should the suggested capital go when its word is no longer first?** Use "Case di amore", and type
  "Le " before it. The suggestions are then "Le Case di amore" and the like.
- **Should a puzzle whose folder doesn't exist be refused at the start?** With a slip such as
  `no/p.json`, the editor opens as usual. Neither a save nor a rescue can then succeed, so the work
  is only printed, and is lost if the terminal closes.

## 2027-01-09, second review, at af1ab87

Tried on the built program, in a terminal, where the first review didn't look: going on typing or
erasing after a suggestion has been used, two editors on one file whose terminals close together
(80 runs, and both puzzles were kept each time), two signals in a row, keys in the quit dialog,
options before the file's name, lists with a byte order mark, CRLF or another encoding, rescues with
hidden, linked and very long names, wrapped rows, small screens, and a session of 20,000 keys. None
of those lost work, except as the questions below say. The code hasn't changed since the first
review, so its bugs are still open.

### Bugs, worst first
All use a new puzzle and the starter lists, with nothing pinned unless it says so.

**1. A word that grows from the other reading is suggested with the old word's accent, apostrophe or
capital.**

| Input | Right | Offered first, and ticked |
|-|-|-|
| type `Te`, Enter, type `la` | the picture "tela" | "tèla" |
| Tab, type `GIA`, Enter, type `RA` | "Giara" | "Giàra" |
| Tab, type `UN PO`, Enter, type `CO` | "Un poco" | "Un poco'" |
| Tab, type `rosa RI oro MA`, Enter, Backspace twice, type `mano` | "Rosario romano" | "Rosario Romano" |
| type `Quest'anno`, Tab, Home, Right 5 times, type `O` | "Questo anno" (6 4) | "Questo'anno" (6'4) |

- The lists have only `tela`, `giara`, `poco`, `romano` and `questo`, and she never wrote these
  words that way. In the first four, even the old spelling was the editor's own. NOTES.md lets a
  word that "a suggestion doesn't move" keep its accents and punctuation, but these are other words
  than the ones that had them.
- The right answer is in no row, and the wrong one shows no stranded letter. The last case is saved
  with lengths that tell the solver of an elision that isn't there.
- Continuations do the same, though README.md's Limits say that the other reading's last word "is
  spelled afresh from the lists". Type `Te`, Enter, a space and Ctrl-N: the third row is "Te sta"
  with the picture "tèsta", and Enter and Ctrl-S save that. Type `Amore è`, Tab, a space and Ctrl-N:
  one row has "Amore èsami".

**2. Erasing a word from one reading takes its neighbor's punctuation out of the other.**

| Input | Right | The solution becomes |
|-|-|-|
| Tab, type `UN PO DI`, Enter for "Un po' di", Backspace 3 times | "Un po'" | "Un po" |
| type `«Amore» mite`, Tab, Backspace 4 times | "«Amore»" | "«Amore" |
| type `Amore e «vita»`, Tab, Home, Right 5 times, Delete | "Amore «vita»" | "Amore vita»" |

- NOTES.md says that a word that's erased from the other reading "takes its own apostrophes with
  it". These marks belong to a word that she didn't touch. The last two happen even if the quoted
  word is pinned.
- There's no message, and no suggestion brings the mark back. The damaged solution is ticked.

**3. A word that's listed only with an apostrophe is suggested without it, if its breaks are already
in place.** This is like bug 2 of the first review, but it needs no pin.
- Input: type `Lo amo`, Tab, Home, Right and Delete, so that the pictures are "lamo".
- Right: "L'amo" (1'3) is offered, as it is when she types those letters in the pictures of a new
  puzzle. The lists have `l'` and no `l`.
- Seen: "L amo" is ticked, with no stranded letter, and is saved as (1 3). "L'amo" is in no row.
- In the same way, Tab and `PO` offers "Po" and never "Po'", though `UN PO` offers "Un po'".

### For the owner to decide
Each could be meant, but could hurt.
- **Should opening a puzzle mention the numbered rescue files?** After two rescues on closed
  terminals, the newer work is in `p.json.rescue2`, and she has seen no message about it. Opening
  names only `p.json.rescue`, the older one. Once she removes that, it says nothing.
- **Should quitting check that the file still holds the puzzle?** Save, let another program write
  over the file, and press Ctrl-Q. The editor ends with exit code 0, no warning and no rescue file,
  though it had the only copy.
- **Should a rescue file be as private as its puzzle?** A puzzle with mode 600 keeps that mode when
  it's saved, but its rescue file gets 644, so other users can read it.
- **Should a suggestion drop just one of a pair of brackets or quotes?** "Io (amo) re" is first
  offered as "Io (amore", by the rule for punctuation at a break that's removed.
- **Should Enter use a suggestion that isn't on the screen?** At 80 columns by 16 rows, the list
  shows only its headings, and Enter still uses the first row.
- **Is a whole dictionary allowed as the picture list?** With one list as both `--words` and
  `--pictures`, Ctrl-N on the pictures "rosa RI moro " takes 3 s with 100,000 words, and 35 s with a
  million. README.md gives no time for so many pictures.
