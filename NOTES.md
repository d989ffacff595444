# Notes

## Open questions
- **Should "un' amica" lose its space, as "l' amore" does?** Taken as no, pinned or not, since `un` is listed both ways and the ticket has such words offered as before. Its lengths stay (2 5).

## Rules that must always hold
1. My two readings always have the same letters in the same order, ignoring accents and punctuation.
2. A suggestion never splits, joins or respells a word that I've pinned.
3. A suggested picture reading never has more added letters than my limit.
4. The word lengths that are shown, saved and printed are exactly those of my solution, with an apostrophe only where one joins two words.
5. Of the suggestions that strand equally few letters, the ones that share fewer breaks with my other reading come first.
6. A saved puzzle opens as I left it, and saving never writes over somebody else's changes.
7. Work that couldn't be saved is in a rescue file once the editor has ended, if one could be written, and it opens as I left it.
8. Making a rescue file never replaces or changes a file that's already there.
9. A continuation only adds to the end of the reading that I'm in. All that I typed there stays exactly as it was.
10. After any continuation, both readings have the same letters, my pinned words are whole and still pinned, and the added letters are within my limit.
11. No continuation strands a letter in the other reading.
12. Enter gives me just the solution that the row showed.
13. The capital that begins a suggested solution changes no other letter, no accent, no word length and nothing in the picture reading.
14. However busy the editor is when the terminal closes or a signal stops it, what I've seen of my puzzle is saved or rescued, if a file can be written.
15. A suggested word's accents, capitals and apostrophe come from my lists or from how I wrote that same word, apart from added letters and the solution's first capital.
16. Erasing a word from one reading never takes a mark from another word.

## Other rules
Typing
- The letters are A to Z, with any accent. Digits and other letters, such as ß, are refused, and so is a whole paste that has one. The drawing notes take anything.
- A letter reaches the other reading at once, small and without its accent, and joins the word before it. That reading's spaces move only when the writer uses a suggestion.
- Added letters and pinned words are always kept apart from their neighbors, by a space if nothing else.
- Changing a pinned word's letters from either reading, or splitting it, unpins it and says so.
- A pinned word keeps its apostrophe, as in l', po' or 'na, while the other reading is edited.
- The marks that close a word are those before the first space after it, and those that open one, as in 'na or «re, are after the last space before it. With no space between two words, the first mark closes and the rest open. A mark between two spaces is no word's.
- A word that's erased from the other reading takes its own apostrophes, or a closing quote that looks like one. It takes the other marks after it too, or if it's the last word, those before it. The rest of its marks stay, so "«Amore» «mite»" becomes "«Amore»»".
- A letter that's typed in the other reading just after a pinned word or added letters comes before that word's closing marks. Erasing it gives them back, apart from an apostrophe after unpinned added letters.
- There's one limit on added letters for the whole puzzle, and it starts at 4. The writer may type more, and is warned.

Word lengths
- An elision counts as two words, so "L'amore" is (1'5).
- Two lengths are joined by an apostrophe only if there's an apostrophe and no space between their words, as in "l'«amore»" (1'5). Otherwise a space is printed, as in "un po' di" (2 2 2).

Word lists
- A list's phrases are split into words. An entry with a character that can't be typed is left out, and counted at the start.
- A picture's name may be used in the solution too.
- If words differ only in accents or case, the first that's listed and can stand there is suggested. An opening apostrophe, as in 'na, isn't read.
- A word that's listed both with and without a final apostrophe is offered both ways wherever both can stand, as separate suggestions that rank equally, such as "un amica" and "un'amica". Each counts toward the 50.
- A word that ends in a consonant and an apostrophe, such as l', is used only before a vowel or an h.

Divisions
- Enter uses the selected row even if the screen is too small to show it.
- The best 50 are listed. One is ticked only if using it would change nothing, not even a capital.
- A stranded letter is one that's in no listed or pinned word, and isn't an added letter. Suggestions may have some, to show where a word is missing, and those come last.
- The letters left between two words never contain a whole listed word. To have RE as added letters when "re" is a picture, type it and pin it.
- From left to right, each such group is added if the limit has room for all of it, and otherwise stranded. The search doesn't choose which to add.
- Pinned added letters count toward the limit. If they alone are over it, no picture reading is suggested.
- Punctuation at a break that's removed is dropped.
- A word has drifted while edits in the other reading have left it with other letters than it was spelled with, or an accent or capital on another of them. So has one that was only ever typed there. Unless it's pinned, it's spelled as a new word is, and loses only its final apostrophe. An elided one loses the spaces after it too, if nothing else closes it.
- It's her own again once she types or erases one of its letters or its final apostrophe in its own reading, splits it or joins it to another, or uses a suggestion that changes that reading while the word is unpinned. Other marks beside it, and pinning it, don't count.
- One of her own words that a suggestion doesn't move keeps the accents, capitals and punctuation that it has, apart from the next lines.
- If such a word is unpinned and listed both ways, and just one space or just one apostrophe parts it from the next word, it's offered the other way too, after the writer's own. So "po di" offers "po' di", but "po' di" doesn't offer "po di".
- If such a word is unpinned, has no accent and is listed only with one, it takes the accents of the first listed spelling that can stand there, and keeps its capitals. Any spelling with no accent in that reading's lists prevents this, even one with a final apostrophe.
- If such a word is unpinned and every listed spelling has a final apostrophe, it gets one straight after its letters, unless it has one or is stranded. Its other marks stay, so "po, di" becomes "po', di".
- If such a word is unpinned and in the solution, and lacks a capital of every listed spelling, it gets those of the first that can stand there, and keeps its own. So "usa" becomes "USA".
- An elided word that's listed only with its apostrophe, pinned or not, loses the space after that before a vowel or an h, if there's no other mark. So "l' «amore»" stays. A pinned word gets no apostrophe.
- A closing single quote, as README.md defines it, is kept as » is. So it's dropped at a break that's removed, and after an elided word that has moved. It isn't an elision's apostrophe, so a space after it stays. Before one, a new word that's listed both ways is offered once, as it's first listed.
- The marks that open a word stay with a new word that starts there, since an apostrophe may be a quote.

The capital
- A suggested solution begins with a capital, among the divisions and when the pictures are continued, unless its first word is pinned. That's its first letter, whatever marks come before it, and even if it's stranded.
- Continuing the solution itself adds no capital, so "amore " goes on to "amore mite".
- The letter keeps its accent, so "è" becomes "È". The five that have no capital with their accent (ǰ, ẖ, ẗ, ẘ and ẙ) stay small, by rule 13.
- Once it's used, the capital is hers, and stays if she types another word before it.
- The capital isn't an added letter, and has no part in the ranking. Using a division that changes only the capital is a change like any other.
- Typing, opening, saving and `--print` add no capital.

Continuations
- The editor opens with the divisions. Ctrl-N's choice lasts until she switches back, and is neither saved nor undone.
- If her reading ends in a letter, and its last word is neither pinned nor added letters, that word is only begun. Just the longer words that begin with its letters are offered, and only the missing letters are added, as they're listed.
- Otherwise the word is new, and gets a space before it unless there's one anywhere after her last letter. Straight after an elided word, listed or not, it gets none, and has to begin with a vowel or an h.
- "Straight after" means that the reading ends in a consonant and one apostrophe, and nothing else. After "l' " or "l'«" the last word is still elided, but any word may follow, after a space. So "l'«" goes on to "l'« amore".
- A new picture may have one or two added letters before it, unless her last word is elided or is added letters. They never contain a listed picture that could stand there.
- The word is spelled by the rules for word lists, and a picture is in small letters. So po' can come last, and l' can't.
- The other reading becomes the first division that she'd be offered after typing all that. The continuation is left out if there's none, if it strands a letter, or if the picture reading would be over the limit. Unlisted words in her own reading don't matter.
- The best 50 are listed, none twice: by fewest shared breaks, added letters and words in the solution, over the whole puzzle, then by most letters, and then alphabetically by plain letters. An empty puzzle has none.
- A row shows the reading that she's in and then the other, each cut at its beginning if it doesn't fit.
- Enter changes both readings and puts the cursor at the end, and one Ctrl-Z takes it all back.
- With 100,000 words, 5,000 pictures, 60 letters and a limit of 8, every key is answered within a second.

Saving
- Ctrl-Q and Ctrl-C ask before leaving unsaved changes. If the terminal closes or a signal stops the program, they're saved if they can be, and the keys that the screen hasn't shown yet may be dropped.
- A file that another program has changed isn't replaced, and one that it has deleted isn't made again. After any failed save, the puzzle counts as unsaved until a save succeeds. If none does, it's rescued as it stands and printed on quitting, even if the writer chooses not to save, and the exit code is 1.
- Opening doesn't check that the puzzle's folder exists, and quitting with nothing unsaved doesn't check that the file still holds it.
- A rescue file has the usual permissions for a new file, whatever the puzzle's are.
- Besides the puzzle, the program may write only files with `.rescue` in their names, in the working folder and up to 16 folders from the root. If a puzzle's rescue file would be elsewhere, there's a warning on opening.
- On opening, only `PUZZLE.rescue` is looked for, and not the numbered ones. It's mentioned even if the puzzle's own file can't be opened, but not by `--print`.
- The file is JSON. One whose readings differ, or that has an unknown field, isn't opened. Its word lengths are always counted again.
- `--print` keeps the notes' tabs and line breaks, and shows any other control character as U+FFFD.
