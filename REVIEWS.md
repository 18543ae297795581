# Reviews

## 2027-01-07, at 1841b2b
One bug was found, in loading a classification. None was found in adding a code.

### Bug: a ditto mark saved by a spreadsheet takes a synonym out of its region
- **Input:** In the sample's synonyms.csv, change line 16 from `Lakes,arpoador,harpooner` to `"""",arpoador,harpooner`. That's how CSV saves a cell that holds one `"`, and the row above is Lakes. Start with `--region Lakes`, and type `arpoador`.
- **Right answer:** The classification is refused at synonyms.csv, line 16. README.md calls a ditto mark a mistake, and rule 9 in NOTES.md says that all of a region's synonyms apply in it, or the classification is refused. The CSV is well formed, but a name with no letter or digit isn't a region.
- **What it did:** It loaded without a word. `arpoador` had no candidates in Lakes, where the sample offers 6222, and Ctrl-R listed a new region called `"`. A curly `”` does the same. With one on line 12 (Estuary) and one on line 16 (Lakes), both rows went into a single region called `”`.
- **Also:** `""""` loads as a note's text, so a record says `A note on 622 offered 6340: "`. It loads as a feature's value too, and shows as `"` in the comparison.

### For the owner to decide
These aren't bugs, since README.md or NOTES.md allows them, but each could cost an interviewer a right code or her work. All use the sample, in Upper River.

1. **A plural can miss a note.** `fishing for families` selects 6222, and not 6340. The list says `Not used: families`, but there's no suggestion, so nothing warns her before she prints. `fishing, eats it` misses its note too. Should "Print this record?" show unused words?
2. **A note can put an unrelated code first.** `daily wage fish farm` selects 9211 Crop farm laborers, by a note on 6111, which the words didn't find. `fishmonger for the family business` selects 6340 above 5211. `catches fish to sell, never to eat` selects 6340.
3. **Notes that disagree aren't mentioned as such when she prints.** For `fishing for the family, sells the catch`, the list says so, but Enter gives 6222 as complete, "following the note on 6340, despite the note that sends it to 6340".
4. **A long title hides "excluded".** With an 80-character title for 6222, on 80 columns, its row for `fishing for the family` loses `excluded: see 6340`. The order is still right, and the note shows below.
5. **`n` drops the words and the route at once,** with no question and no way back.
6. **A file that's cut short can load.** Without its last two bytes, index.csv sends `unloads boats` to 933, and not 9333. Should a last line with no line break be refused?

### What was tried
All but the last were on the built program, in a terminal.

- 3,000 lists from 150 random classifications, against an independent model of the matches, regions, chains and circles of notes, added codes, the fallback and the record's lookups. Marks, the tree, unknown codes and Esc came in between. All agreed.
- Added groups and excluded codes, a correction after a lookup, a change of region while editing, pasted keys, and crowded screens of 80 by 24 and 60 by 16.
- A file of records that was cut short, renamed, deleted, linked, or locked while she typed ahead. Two runs adding 40 records each at once. Standard output closed, full and piped. No record was lost or doubled.
- Classifications with a byte order mark, bare CRs, an empty file, stray quotes and commas, and repeated rows and columns. A header that's repeated in synonyms.csv adds a region called "region".
- With 100,000 phrases, 3,000 pasted words took 1.2 s. 100 matching notes that all lead in circles took 0.25 s, and 200 took 5 s.
- Nearly every Unicode character but the CJK ideographs and Hangul syllables, in eight places in a text. Searching and suggesting always split it into the same words.

## 2027-01-07, a second review, at 8bb0dc1
This one looked where the review above didn't. It found three more bugs. The code hasn't changed since that review, so its bug and its questions are still open.

### Bug 1: a confirmed record is lost if the terminal stalls and the program is then stopped
- **Input:** Start with `sample --region Lakes --records day.txt 2>err.txt`, on a pseudo-terminal. Type `porter`, Enter and Enter. At "Print this record?", stop the terminal from taking output, as a frozen window or link would. Either `tcflow(TCOOFF)` or filling its buffer will do. Press `p`, wait two seconds, and send TERM.
- **Right answer:** The record is in day.txt, or whole in err.txt. Rule 6 in NOTES.md says that a confirmed choice is never lost in silence, and rule 10 that a record which can't be finished is shown on standard error. Neither file was stalled.
- **What it did:** It read the `p`, but day.txt stayed empty. It ended 11 s after the signal, and err.txt had `stopped: the grace period after a signal ran out`, with no word of a record. HUP does the same, and a record for standard output is lost too.
- **How likely:** It's rare, since the stall has to begin after the record is drawn, and "Printed" never shows. If the terminal resumes or is closed, the record is saved.

### Bug 2: a footnote's star in a title matches unrelated words, and hides suggestions
- **Input:** In the sample's codes.csv, change the title of 9333 to `Dock porters n.e.c.*`. In Upper River, type `captian`. For the next person, type `fishing in cagse`.
- **Right answer:** Either the star is just punctuation, or the classification is refused at that line. README.md allows stems only in phrases and notes' words, and calls a `*` that doesn't end a word a mistake there. The same text in index.csv is refused. With the title `Dock porters n.e.c.`, both words are listed as unused, and it suggests captian → captain, and cagse → cages, which leads to 6221.
- **What it did:** It loaded without a word, and every word that begins with "c" matched that title. `captian` offered 9333 alone, which Enter and `p` printed as complete. `fishing in cagse` offered 6222, 6223 and 6340, with no unused word and no suggestion, so the note's 6221 was missed.
- **Also:** With `Dock porters and other work *`, `workshop` offers 9333. With `Dock porters, grade A*`, `artisan` does.

### Bug 3: while a record is being saved, Ctrl-R is dropped but the keys after it are kept
- **Input:** Start with `sample --region Estuary --records day.txt`, and type `porter`, Enter and Enter. Hold a `flock` on day.txt, as another run does during its turn. Press `p`, and a moment later Ctrl-R, Up, Enter, `mariscador` and Enter. Release the lock.
- **Right answer:** The region is Upper River, and the list is 6222, 6223, 6340. That's what the same keys give when the file isn't locked.
- **What it did:** It kept the words, but searched them in Estuary, and offered 6340 alone by that region's local name. The title bar still said Estuary, but nothing said that a key was lost.
- **Also:** Ctrl-Q is dropped then too. An edit comes out differently: `portre`, Left, Backspace, Ctrl-E and `r` gave "portrer", and not "porter".

### For the owner to decide
1. **`--records` can name one of the classification's own files.** With the folder's notes.csv, it adds a CUT OFF line and the record to it, and the classification is refused at the next start.
2. **`--records /dev/stdout`, with standard output in a file,** passes the check at the start, but fails at the first record. That record is shown on standard error.
3. **A CSV file that's a link to outside its folder is refused,** so two classifications can't share one synonyms.csv. README.md doesn't say so. A link to the whole folder works.
4. **A pasted tab is printed as U+FFFD,** as NOTES.md allows, so words from a spreadsheet's cells come out as `fishing�for the family`.

### What was tried
All of it was on the built program, in a terminal.

- About 5,000 misspelled texts in 200 random classifications, against an independent model of the unused words, the suggestions, their order and their destinations. They had accents, split words, stems and another region's names. All 5,958 suggestions agreed, as did the words after each of 3,210 corrections.
- 2,000 comparisons in 80 random trees, against a model of inherited features, marks and pages of columns, with clicks and changes of width in between. All agreed.
- The focus after Tab, a click or a lookup. Undo after `n`. Ctrl-Z and `fg` at a record. Resizing, from 0 by 0 to 1,000 by 200, and then printing.
- Closing the terminal within 2 ms of `p`, 150 times. The record was saved once in 134. In 14 the key was still unread, and in 2 it wasn't clear whether it had arrived.
- The release's command line: options in any order, odd and non-UTF-8 paths, and devices for `--records`. On the plain build, a file of records of 5 GB.
- Phrases in Greek, Turkish, Arabic, Persian, Vietnamese, Hindi, Thai and Japanese. Text with no spaces is one word, so a phrase inside it isn't found. Escape sequences in a paste, a title and a mistake's message were all made harmless.
