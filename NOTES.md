# Notes

## Rules that must always hold
1. My two readings always have the same letters in the same order, ignoring accents and punctuation.
2. A suggestion never splits, joins or respells a word that I've pinned.
3. A suggested picture reading never has more added letters than my limit.
4. The word lengths that are shown, saved and printed are exactly those of my solution.
5. No better division is passed over: of those that strand equally few letters, the ones that share fewer breaks with my other reading come first.
6. A saved puzzle opens as I left it, and saving never writes over somebody else's changes.
