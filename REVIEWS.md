# Reviews

## 2027-01-07, at 1841b2b
One bug was found, in loading a classification. None was found in adding a code.

### Bug: a ditto mark saved by a spreadsheet takes a synonym out of its region
- **Input:** In the sample's synonyms.csv, change line 16 from `Lakes,arpoador,harpooner` to `"""",arpoador,harpooner`. That's how CSV saves a cell that holds one `"`, and the row above is Lakes. Start with `--region Lakes`, and type `arpoador`.
- **Right answer:** The classification is refused at synonyms.csv, line 16. README.md calls a ditto mark a mistake, and rule 9 in NOTES.md says that all of a region's synonyms apply in it, or the classification is refused. The CSV is well formed, but a name with no letter or digit isn't a region.
- **What it did:** It loaded without a word. `arpoador` had no candidates in Lakes, where the sample offers 6222, and Ctrl-R listed a new region called `"`. A curly `”` does the same. With one on line 12 (Estuary) and one on line 16 (Lakes), both rows went into a single region called `”`.
- **Also:** `""""` loads as a note's text, so a record says `A note on 622 offered 6340: "`. It loads as a feature's value too, and shows as `"` in the comparison.

### For the owner to decide
These aren't bugs, since README.md or NOTES.md allows them, but each could cost an interviewer a right code or her work. All use the sample, in Upper River.

1. **A plural can miss a note.** `fishing for families` selects 6222, and not 6340. The list says `Not used: families`, but there's no suggestion, so nothing warns her before she prints. `fishing, eats it` misses its note too. Should "Print this record?" show unused words?
2. **A note can put an unrelated code first.** `daily wage fish farm` selects 9211 Crop farm laborers, by a note on 6111, which the words didn't find. `fishmonger for the family business` selects 6340 above 5211. `catches fish to sell, never to eat` selects 6340.
3. **Notes that disagree aren't mentioned as such when she prints.** For `fishing for the family, sells the catch`, the list says so, but Enter gives 6222 as complete, "following the note on 6340, despite the note that sends it to 6340".
4. **A long title hides "excluded".** With an 80-character title for 6222, on 80 columns, its row for `fishing for the family` loses `excluded: see 6340`. The order is still right, and the note shows below.
5. **`n` drops the words and the route at once,** with no question and no way back.
6. **A file that's cut short can load.** Without its last two bytes, index.csv sends `unloads boats` to 933, and not 9333. Should a last line with no line break be refused?

### What was tried
All but the last were on the built program, in a terminal.

- 3,000 lists from 150 random classifications, against an independent model of the matches, regions, chains and circles of notes, added codes, the fallback and the record's lookups. Marks, the tree, unknown codes and Esc came in between. All agreed.
- Added groups and excluded codes, a correction after a lookup, a change of region while editing, pasted keys, and crowded screens of 80 by 24 and 60 by 16.
- A file of records that was cut short, renamed, deleted, linked, or locked while she typed ahead. Two runs adding 40 records each at once. Standard output closed, full and piped. No record was lost or doubled.
- Classifications with a byte order mark, bare CRs, an empty file, stray quotes and commas, and repeated rows and columns. A header that's repeated in synonyms.csv adds a region called "region".
- With 100,000 phrases, 3,000 pasted words took 1.2 s. 100 matching notes that all lead in circles took 0.25 s, and 200 took 5 s.
- Nearly every Unicode character but the CJK ideographs and Hangul syllables, in eight places in a text. Searching and suggesting always split it into the same words.
