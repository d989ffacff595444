# Notes

## Rules that must always hold
1. My two readings always have the same letters in the same order, ignoring accents and punctuation.
2. No division or continuation splits, joins, respells or unpins a word that I've pinned.
3. No division of the pictures, and no continuation, has more added letters than my limit.
4. The word lengths that are shown, saved and printed are exactly those of my solution, with an apostrophe only where one joins two words.
5. Of the suggestions that strand equally few letters, the ones that share fewer breaks with my other reading come first.
6. A continuation only adds to the end of the reading that I'm in. All that I typed there stays exactly as it was.
7. No continuation strands a letter in the other reading.
8. Enter gives me just the solution that the row showed.
9. A suggested word's accents, capitals and apostrophe come from my lists or from how I wrote that same word, apart from added letters and the solution's first capital.
10. That first capital changes no other letter, no accent, no word length and nothing in the picture reading.
11. Erasing a word from one reading never takes a mark from another word.
12. A saved puzzle opens as I left it, and so does a rescue file.
13. Saving never writes over somebody else's changes, and rescuing never replaces or changes a file that's already there.
14. Once the editor has ended, work that couldn't be saved is in a rescue file, if one could be written. So when the terminal closes or a signal stops the editor, however busy it is, what I've seen of my puzzle is saved or rescued.

## Other rules
Typing
- The letters are A to Z, with any accent. Digits and other letters, such as ß, are refused, and so is a whole paste that has one. The drawing notes take anything.
- A letter reaches the other reading at once, small and without its accent, and joins the word before it. That reading's spaces move only when the writer uses a suggestion.
- Added letters and pinned words are always kept apart from their neighbors, by a space if nothing else.
- Changing a pinned word's letters from either reading, or splitting it, unpins it and says so.
- There's one limit on added letters for the whole puzzle, and it starts at 4. The writer may type more, and is warned.

Marks
- The marks that close a word are those before the first space after it, and those that open one, as in 'na or «re, are after the last space before it. With no space between two words, the first mark closes and the rest open. A mark between two spaces is no word's.
- While the other reading is edited, a pinned word keeps its apostrophe, as in l', po' or 'na. A letter that's typed there just after a pinned word or added letters comes before that word's other closing marks. Erasing it gives them back, apart from an apostrophe after unpinned added letters.
- A word that's erased from the other reading takes its own apostrophes, or a closing quote that looks like one. It takes the other marks after it too, or if it's the last word, those before it. The rest of its marks stay, so "«Amore» «mite»" becomes "«Amore»»".
- A suggestion drops the punctuation at a break that it removes, and after an elided word that it moves. The marks that open a word stay with a new word that starts there.
- A closing single quote is dropped in just those places too. It isn't an elision's apostrophe, so a space after it stays.

Word lists
- A list's phrases are split into words, and an opening apostrophe, as in 'na, isn't read. An entry with a character that can't be typed is left out, and counted at the start.
- A picture's name may be used in the solution too.
- A word that ends in a consonant and an apostrophe, such as l', is elided, and can stand only before a vowel or an h. So po' can come last, and l' can't.

Divisions
- The best 50 are listed. One is ticked only if using it would change nothing, not even a capital.
- Enter uses the selected row even if the screen is too small to show it.
- The letters left between two words never contain a whole listed word. From left to right, each such group is added if the limit has room for all of it, and otherwise stranded.
- Pinned added letters count toward the limit. If they alone are over it, no picture reading is suggested.

Spelling in a suggestion
- A word is the writer's own unless the suggestion moves it or it has drifted. It has drifted if it was only ever typed in the other reading, or while edits there have left it with other letters than it was spelled with, or with an accent or capital on another of them.
- It's her own again once she types or erases one of its letters or its final apostrophe in its own reading, splits it or joins it to another, or uses a suggestion that changes that reading while the word is unpinned. Other marks beside it, and pinning it, don't count.
- Any other unpinned word takes the first listed spelling that can stand there, or no accent or capital if there's none. If it has only drifted, the one mark that it loses is its final apostrophe, though an elided one loses the spaces after it too, if nothing else closes it.
- Her own word keeps its accents, capitals and marks. Unless it's pinned or stranded, it gains what no spelling in that reading's lists does without, from the first that can stand there: accents if it has none, capitals in the solution ("usa" becomes "USA"), and an apostrophe straight after its letters ("po, di" becomes "po', di").
- A word that's listed both with and without a final apostrophe is offered both ways wherever both can stand, as separate suggestions that rank equally and each count toward the 50. Her own comes first, and is offered the other way only if just one space or just one apostrophe parts it from the next word. So "po di" offers "po' di", but "po' di" doesn't offer "po di". Before a closing quote, a new word is offered once, as it's first listed.
- Pinned or not, an elided word loses the space after its apostrophe only if it's never listed without one, a vowel or an h follows, and there's no other mark. So "un' amica" and "l' «amore»" keep their spaces.
- The solution's capital goes on its first letter, whatever marks come before it, and even if it's stranded. It isn't an added letter, and has no part in the ranking. Once it's used it's hers, and stays if she types another word before it.

Continuations
- The editor opens with the divisions. Ctrl-N's choice lasts until she switches back, and is neither saved nor undone.
- If her reading ends in a letter, and its last word is neither pinned nor added letters, that word is only begun. Just the longer words that begin with its letters are offered, and only the missing letters are added, as they're listed.
- Otherwise the word is new, and gets a space before it unless there's one anywhere after her last letter. If the reading ends in a consonant and one apostrophe, listed or not, the new word gets no space, and has to begin with a vowel or an h. After "l' " or "l'«" the last word is still elided, but any word may follow, so "l'«" goes on to "l'« amore".
- A new picture is in small letters. It gets no added letters if her last word is elided or is added letters, and they never contain a listed picture that could stand there.
- A continuation is left out if the other reading would then have no division, if its first division strands a letter, or if the picture reading would be over the limit. Unlisted words in her own reading don't matter.
- The best 50 are listed, none twice. Their counts are over the whole puzzle, and their alphabetical order is by plain letters. An empty puzzle has none.
- A row shows the reading that she's in and then the other, each cut at its beginning if it doesn't fit.
- Enter changes both readings and puts the cursor at the end, and one Ctrl-Z takes it all back.
- With 100,000 words, 5,000 pictures, 60 letters and a limit of 8, every key is answered within a second.

Saving
- Ctrl-Q and Ctrl-C ask before leaving unsaved changes.
- A file that another program has deleted isn't made again. After any failed save, the puzzle counts as unsaved until a save succeeds. If none does, it's rescued as it stands and printed on quitting, even if the writer chooses not to save, and the exit code is 1.
- Besides the puzzle, the program may write only files with `.rescue` in their names, in the working folder and up to 16 folders from the root. If a puzzle's rescue file would be elsewhere, there's a warning on opening.
- A rescue file is mentioned even if the puzzle's own file can't be opened, but not by `--print`.
- The file is JSON. One whose readings differ, or that has an unknown field, isn't opened. Its word lengths are always counted again.
- `--print` keeps the notes' tabs and line breaks, and shows any other control character as U+FFFD.
