# Notes

## Open questions
- Is Ctrl-\ a key or a signal while a record waits? The ticket says that every key does what it would after "Printed", and that signals are as before. It's read as a key, so it does nothing, and Ctrl-Z suspends only once the record is saved. A QUIT that's sent by `kill` stops the program.

## Rules that must always hold
1. When a note matches what I typed, its destination is offered, above the category that excludes it and above every code in that category.
2. Another region's synonyms never change what I'm offered, and my own region's always apply.
3. When I can't tell candidates apart, I get the nearest group that holds them all.
4. A fallback, or any code that has narrower ones, is marked incomplete.
5. My choice prints with the words that I first typed, and every step that I took.
6. A choice that I confirmed is never lost in silence or saved twice, and nothing prints that I didn't confirm.
7. A classification with a mistake in it is refused with the file and the line, and is never half loaded.
8. No row of a classification is ever taken as part of another row.
9. All of a region's synonyms apply in it, or the classification is refused with the file and the line.
10. No byte of a record is written twice. A record that can't be finished is shown whole on standard error.
11. With `--records`, a record that showed "Printed" is in the file, whole and once, whatever happens next, and what the file already held never changes.
12. A suggestion changes nothing until I take it, and then I'm offered exactly what typing those words would have offered.
13. Another region's local names never change which words are unused, or what's suggested.
14. My record keeps my first words, and shows every correction that I took.
15. Adding a code never takes a candidate away, or lists one twice.
16. My record shows every code that I looked up.
17. The same keys give the same records, however long saving takes.

## Other rules
- A code is a candidate if all the words of one of its phrases were heard. Part of a phrase counts only if no phrase has more of the words, and no whole one has as many.
- The title of a code that has no narrower ones counts as a phrase.
- Notes' destinations come first, then whole phrases with the longest first, and then parts of phrases. Ties keep the index's order.
- If matching notes send the words in a circle, they can't all be on top. Every code in the circle is offered, each is shown as excluded, and the screen says that the notes disagree.
- A note counts even if the words didn't find its category. So its words should describe the whole case ("sell fish", and not just "sell").
- Words are matched without grammar, so "doesn't sell fish" matches a note on "sell fish". An excluded code can still be chosen or be the fallback, and the route then says that it went against the note.
- Notes match the latest search's words and their local meanings. In the tree, a destination is added only to lists that have a code which the note excludes.
- A note whose destination is inside its own category is a mistake in the classification.
- A cell of only quote or ditto marks is a mistake even in a header, or in a column that the finder doesn't use.
- Parents that go round in a circle are reported at a row that's in the circle.
- A local name's words have to be typed together and in order. Its meaning is added to the typed words and doesn't replace them, and isn't looked up as a local name again.
- The regions are those that synonyms.csv names. She's asked for one at the start, unless `--region` gives it. It stays for the next person, and changing it searches the words again.
- Names with different words are different regions, so "UpperRiver" isn't "Upper River". Spaces around punctuation are only spacing, so "Upper - River" is "Upper-River".
- A word that's part of a local name that applies is used, wherever else it was typed too.
- Her own words show in lower case, with the accents that she first gave them, among the unused words, in a suggestion and in a correction's step. So does the rest of a word after a mended stem.
- A word that the classification spells in several ways is suggested as it's first spelled: in the index, the titles, the notes, and then her region's local names.
- A digit counts as a letter. The second of two slips may fall on the letters of the first.
- Two words are neighbors whatever punctuation is between them, and joining them drops it. Pairs that overlap are joined from the left. The joined word may be of any length, so `ne t` suggests "net".
- A suggestion that would make several new notes apply shows the destination of the first in notes.csv. Alphabetical order ignores accents, and suggestions that tie keep the order typed.
- Changing to another region closes the list of suggestions, or the question "Which code?".
- The warning about a suggestion shows for a fallback too, and even if she chose its destination.
- An added code goes to the top of the matches and is selected, and the others keep their order. If matching notes exclude it, it goes just below the lowest of their destinations, apart from any that lead back to it in a circle.
- A code has to be typed with the classification's case and punctuation. An unknown one stays in the field to be mended, and "No code" shows until she enters another or goes back.
- Every code that's found adds a step and drops the marks, even if it was already on top. An unknown code, a blank and Esc change nothing.
- A row says "added by code" only if no note or phrase gives it a reason. Like those reasons, it shows in the tree too.
- Added codes keep their places until other words, a correction or another region make a new search. Entering the same words or choosing the same region doesn't make one.
- The comparison shows only the features that differ among the columns on the screen. A value that isn't recorded shows as "?", and counts as a difference.
- Below the list, a long note is cut short, to three rows on a terminal of 24, or two if a second note and unused words show too. The record has all of it, and Enter shows that without printing it.
- A long line of unused words is cut short, to two rows on a terminal of 24.
- Marks are dropped when the list changes.
- The interviewer decides that candidates can't be told apart. The finder shows the fallback, and never takes it for her.
- Candidates in different top groups share no parent, so their fallback has no code, and is marked incomplete.
- If one undecided candidate holds the others, it's the fallback. A lone candidate has no fallback. With no candidates, the words can be printed with no code, marked as incomplete.
- The route keeps her detours, but not moves within a list or a record that she backed out of.
- In the last step, `, which has narrower codes` comes straight after the chosen code's title, before any phrase or note.
- Esc is always a key of its own. There are no Alt keys, so Alt-B is Esc and then `b`.
- A control character in a record prints as U+FFFD.
- With `--records FILE`, each confirmed record and its blank line are added to the end of FILE, and not to standard output. "Printed" shows once they're on the disk.
- A missing FILE is created, but not its folder. If it isn't an ordinary file that can be opened for adding, it's named before she's asked anything, and the program stops.
- If FILE isn't empty and doesn't end with a blank line, the next record comes after `CUT OFF: the record above isn't whole.` on a line of its own, and a blank line. A blank line may end in CR LF, but can't have spaces.
- Several runs may add to one FILE. They take turns, a record at a time.
- If a record can't be written, it's shown on standard error and the program stops. Whatever part of it reached FILE is taken out again, if the disk allows.
- A terminal that takes no output holds up neither the keys nor a record, unless the record is for that terminal. The program waits for it before it ends, but only for a second after a signal.
- A record waits for a slow reader or for its turn at FILE, but only for a second more after Ctrl-C or a signal.
- Keys and pastes during that wait aren't shown. They act, in order, once the record is saved, and that includes those before a Ctrl-C. They're dropped if the record can't be saved, or a signal stops the program first.
- The program exits with 0 after Ctrl-Q, 130 after Ctrl-C, 2 for a command line that it can't parse, and 1 for any other failure, including an unknown region.
