# Notes

## Rules that must always hold
1. When a note matches what I typed, its destination is offered, above the category that excludes it and above every code in that category.
2. My own region's synonyms always apply. Another region's never change what I'm offered, which words are unused, or what's suggested.
3. When I can't tell candidates apart, I get the nearest group that holds them all.
4. A fallback, or any code that has narrower ones, is marked incomplete.
5. My choice prints with the words that I first typed and every step that I took, including each correction and each code that I looked up.
6. Nothing prints that I didn't confirm. A record that I confirmed is either written, with no byte of it twice, or shown whole on standard error. With `--records`, one that showed "Printed" is in the file, whole and once, whatever happens next, and what the file already held never changes.
7. A classification is loaded whole, or else refused with the file and the line of its mistake. No row is ever taken as part of another, and no synonym is left out of its region.
8. A suggestion changes nothing until I take it, and then I'm offered exactly what typing those words would have offered.
9. Adding a code never takes a candidate away, or lists one twice.
10. The same keys give the same records, however long saving takes.

## Other rules

### Matches and notes
- Part of a phrase counts only if no phrase has more of the words, and no whole one has as many.
- The title of a code that has no narrower ones counts as a phrase.
- Notes' destinations come first, then whole phrases with the longest first, and then parts of phrases. Ties keep the index's order.
- If matching notes send the words in a circle, every code in the circle is offered and shown as excluded, and the screen says that the notes disagree.
- A note counts even if the words didn't find its category. So its words should describe the whole case ("sell fish", and not just "sell").
- Words are matched without grammar, so "doesn't sell fish" matches a note on "sell fish". An excluded code can still be chosen or be the fallback, and the route then says that it went against the note.
- Notes match the latest search's words. In the tree, a destination is added only to lists that have a code which the note excludes.

### Regions
- The regions are those that synonyms.csv names.
- A local name's meaning isn't looked up as a local name again.
- Names with different words are different regions, so "UpperRiver" isn't "Upper River". Spaces around punctuation are only spacing, so "Upper - River" is "Upper-River".
- Changing to another region closes the list of suggestions, or the question "Which code?".

### Suggestions
- A word that's part of a local name that applies is used, wherever else it was typed too.
- Her own words show in lower case, with the accents that she first gave them, among the unused words, in a suggestion and in a correction's step. So does the rest of a word after a mended stem.
- A word that the classification spells in several ways is suggested as it's first spelled: in the index, the titles, the notes, and then her region's local names.
- A digit counts as a letter. The second of two slips may fall on the letters of the first.
- Two words are neighbors whatever punctuation is between them, and joining them drops it. Pairs that overlap are joined from the left. The joined word may be of any length, so `ne t` suggests "net".
- A suggestion that would make several new notes apply shows the destination of the first in notes.csv. Alphabetical order ignores accents, and suggestions that tie keep the order typed.
- The warning about a suggestion shows for a fallback too, and even if she chose its destination.

### Added codes
- When a code is added, the others keep their order. If matching notes exclude it, it goes just below the lowest of their destinations, apart from any that lead back to it in a circle.
- A code has to be typed with the classification's case and punctuation. An unknown one stays in the field to be mended, and "No code" shows until she enters another or goes back.
- A code that's already on top still adds a step and drops the marks. Esc changes nothing.
- A row says "added by code" only if no note or phrase gives it a reason. Like those reasons, it shows in the tree too.
- Added codes keep their places until other words, a correction or another region make a new search. Entering the same words or choosing the same region doesn't make one.

### Comparing and falling back
- The comparison shows only the features that differ among the columns on the screen. A value that isn't recorded shows as "?", and counts as a difference.
- Marks are dropped when the list changes.
- The interviewer decides that candidates can't be told apart. The finder shows the fallback, and never takes it for her.
- If one undecided candidate holds the others, it's the fallback.

### The screen and the keys
- Below the list, a long note is cut short, to three rows on a terminal of 24, or two if a second note and unused words show too. The record has all of it, and Enter shows that without printing it.
- A long line of unused words is cut short, to two rows on a terminal of 24.
- Esc is always a key of its own. There are no Alt keys, so Alt-B is Esc and then `b`.

### Records
- The route keeps her detours, but not moves within a list or a record that she backed out of.
- A control character in a record prints as U+FFFD.
- With `--records FILE`, FILE has to be an ordinary file, and a missing folder isn't created for it.
- The blank line that ends FILE may end in CR LF, but can't have spaces. An empty FILE needs none.
- Several runs may add to one FILE. They take turns, a record at a time.
- If a record can't be written, whatever part of it reached FILE is taken out again, if the disk allows.
- A terminal that takes no output doesn't hold up the keys. The program waits for it before it ends, but only for a second after a signal.
- A signal gives a waiting record one more second, as Ctrl-C does.
- Keys and pastes aren't shown while a record waits. They act in order once it's saved, and that includes those before a Ctrl-C. They're dropped if the record can't be saved, or a signal stops the program first.
- While a record waits, Ctrl-\ and Ctrl-Z are keys. So Ctrl-\ does nothing, and Ctrl-Z suspends the program once the record is saved. A QUIT that's sent by `kill` stops the program.

### Mistakes and exit codes
- A note whose destination is inside its own category is a mistake in the classification.
- A cell of only quote or ditto marks is a mistake even in a header, or in a column that the finder doesn't use.
- Parents that go round in a circle are reported at a row that's in the circle.
- The program exits with 0 after Ctrl-Q, 130 after Ctrl-C, 2 for a command line that it can't parse, and 1 for any other failure, including an unknown region or a record that can't be written.
