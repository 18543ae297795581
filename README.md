# Occupation Code Finder
Turns a person's own words for their work into a census code, offline, on a full-screen terminal. It follows regional synonyms and the classification's notes about what belongs elsewhere, shows the candidates' differences side by side, and prints each choice with the original words and the route to it.

## Running it
Build it with `stet release`, and give it a folder that holds a classification. The one in sample/ is made up, and isn't for real coding.

    out/main sample --region "Upper River" --records day.txt

That's the way to work in the field, since each record is added to day.txt as soon as it's confirmed. Type `mariscador for the family`, and press Enter, Enter and `p`:

    Code:    6340 Subsistence fishers and gatherers
    Status:  complete
    Words:   mariscador for the family
    Region:  Upper River
    Route:
      1. Searched for "mariscador for the family" in Upper River
      2. Read the local name "mariscador" as "fisher"
      3. A note on 622 offered 6340: Fishing mainly to feed the household is subsistence work.
      4. Chose 6340 Subsistence fishers and gatherers, found by "fisher*", following the note on 622

| Key | Among the candidates |
|-|-|
| Up, Down | Select one |
| Enter | Choose it. The record is shown first: `p` prints it, and Esc goes back |
| Space | Mark it. With two or more marked, only those are compared |
| `u` | Say that the compared ones can't be told apart, and take their nearest shared parent, marked as incomplete |
| Right, Left, `t` | Browse narrower codes, broader ones or the top of the tree. Esc returns to the matches |
| `c` | Add a candidate by its code. Enter adds it, and Esc goes back |
| `s` | List the suggestions for unused words. Enter takes one, and Esc goes back |
| Tab | Scroll the features, or return to the list |
| `e`, `n` | Edit the words, or drop them and go on to the next person |
| Ctrl-R, Ctrl-Q | Change the region, or quit. These work while typing too |

## Adding a code that you know
`fishing for a boss` doesn't find 9216. Press `c`, from the matches or the tree, type `9216` and press Enter. It goes to the top of the matches and is selected, so you can see its features beside theirs:

    9216 Fishery laborers  added by code
    6222 River and lake fishers  "fishing"

Any code will do, a group's too, if it's spelled as in the classification. One that's already listed moves up. Each gives the route a step such as `Looked up 9216 Fishery laborers`. Added codes are still there when you come back from the tree, and a new search drops them.

A code that a matching note excludes only goes as high as just below the note's destination. With `fishing for the family`, adding 6223 gives 6340, 6223, 6222. It's still selected, and you can still choose it.

## Words that were written by ear
The finder lists the typed words that it didn't use, and offers to mend them, but never guesses. `Fishing, for the famly` misses a note and puts 6222 first, so above the candidates it says:

    Not used: famly
    s suggests: famly → family  leads to 6340 Subsistence fishers and gatherers

Press `s` for the whole list, and Enter to take one. That searches for `Fishing, for the family`, which puts 6340 first. The record keeps your first words, and its route has the step `Corrected "famly" to "family"`. Suggestions that would make a new note apply come first and show its destination, and you're warned of the first one before you print.

A word is unused if it isn't a filler, matches no word or stem of a phrase, and is no part of a local name or a note that applies. Suggestions come from the *known* words, which are the whole words of the phrases, the notes and your own region's local names, apart from fillers. A *slip* is one letter added, dropped or changed, or two neighbors swapped.

| It suggests | For example |
|-|-|
| A known word of four to seven letters that's one slip away | pratica → prático |
| A known word of eight or more that's within two slips | mecanik → mechanic |
| A stem of five letters or more, in place of a beginning that's one slip away | padler → paddler |
| A known word that two neighboring words spell, if either is unused | deck hand → deckhand |

A mended stem may not make a real word. `fisheman` suggests "fisheran", which matches `fisher*` all the same. The record shows it as it was suggested, so press `e` if you'd rather spell it yourself.

Words that are further off aren't found. `mekanik` and `roceiras` are listed as unused, with no suggestion, so press `e` and try another spelling. A word that's itself known isn't respelled, and a misspelling that still matches a phrase, as `fishermn` matches `fisher*`, isn't listed.

## Where records go
With `--records FILE`, "Printed" shows only once the record is on the disk, so it survives a flat battery. FILE is created if it's missing, and what it already holds is never changed. If it can't be opened, the program says so before the first screen. If a record can't be added, as on a full disk, it's shown on standard error for you to copy down. Both exit with 1.

A power cut before "Printed" may leave part of that record. If FILE doesn't end with a blank line, the next record comes after this line and a blank one:

    CUT OFF: the record above isn't whole.

After a disk has reported an error, go on with a new FILE. If the failed record couldn't be taken out again, a later power cut could damage the records that follow it.

Without `--records`, they go to standard output, which promises less. "Printed" then only means that the system has taken the record, so with `>> coded.txt` a power cut can still lose it. A record that can't be finished is shown whole on standard error, but its beginning stays in the output, unmarked, and the next run's first record joins it.

## A classification
It's six CSV files in UTF-8, each with a header. All but codes.csv may have no other rows. A mistake stops the program, which names the file and the line.

Each row is one line, which may end in LF or CR LF. A cell in quotes may have commas and doubled quotes, but no cell may have a line break. So a quote that isn't closed on its own line, such as a ditto mark, is a mistake at that line.

| File | Columns | What a row says |
|-|-|-|
| codes.csv | code, parent, title | A code in the tree. A top group's parent is blank |
| index.csv | phrase, code | These words suggest this code |
| synonyms.csv | region, local, standard | In this region, the local name means the standard words |
| notes.csv | code, words, destination, note | Work with all these words belongs in the destination, and not in this code or below it |
| features.csv | code, feature, value | Something that distinguishes this code, and those below it that have no value of their own |
| fillers.csv | word | A word such as "the", which phrases and notes don't need |

Case, accents and punctuation don't count in the words that are matched, and neither does the order of a phrase's or a note's words. In those two, `fish*` stands for any word that begins with "fish". Any other `*` in a phrase, a note's words, a synonym or a filler is a mistake.

Regions' names that differ only in case or spacing are one region, which is shown and printed as the file first spells it. A name that has the same words as an earlier row's, but other accents or punctuation, is a mistake at the later row. `--region` ignores case, spacing, accents and punctuation, and only needs the same words.

## What's proved
These follow the rules in NOTES.md. They hold for any classification once it's loaded, and for the calls that return. What was *heard* is the typed words, and the meanings of the region's own local names among them.

1. **Notes.** A search applies every note whose words were all heard, and no other, and offers its destination among the matches. In each list that searching, correcting, adding a code, browsing or going back makes, the destination is above the excluding category and every code in it. The exception is notes that lead in a circle, where it's only proved to be in the list. A word matches the same word, or a stem that it begins with. Splitting text into words, without case or accents, and picking out a phrase's stems and fillers, are only tested.
2. **Regions.** A search gives the same answer, with the same unused words and suggestions, whatever synonyms the other regions have, and applies each local name of its own region whose words were typed together and in order. The matches have the code of every phrase that was heard whole. Any other is a note's destination, a code that was added since the search, or the code of a phrase that was partly heard. New words are searched in the chosen region, and choosing another region searches the words there. No two synonyms are loaded under different spellings of the same region's words. Which spellings are refused, what `--region` finds, which partial matches are kept, and the order of the matches, are only tested.
3. **The fallback** is the nearest category that holds the marked candidates, or all of them if fewer than two are marked. There's one unless the list has just one candidate. Only a candidate in the current list can be marked.
4. **Incomplete codes.** A fallback is never complete, and a chosen code is complete exactly when no code has it as a parent. The record's text says which it is.
5. **The route** begins with a search for the first words. Each later search, added code, opened group and return to the matches adds one step, a correction adds its own and then its search's, and nothing changes the first words or an earlier step. The record's text has its code, the first words and a numbered line for each step, in order, with control characters replaced. A search's line has its words, a lookup's has its code and title, and a correction's has both sides of its suggestion. The region, the rest of the route's wording and the line about the decision are only tested.
6. **Printing.** Confirming takes the record that was proposed, and that has the route so far. When the screen closes without an error, a confirmed record's text is written, or else it's sent whole to standard error and the run fails. On standard output, no byte of it is written twice. With `--records`, none goes there: it's added to the file once, after any CUT OFF line, and synced. Nothing else in the interview writes to a file or, apart from the screen, to standard output. The screen and the write share one handler for signals. The proof doesn't follow a record through the screen, so it's only tested that `p` alone confirms one, and that it outlasts each signal, a stalled reader or a failing terminal. When "Printed" shows, which files get a CUT OFF line, and what a file holds after a kill, a power cut, a failing disk or two runs at once are only tested too, mostly on a simulated machine.
7. **Mistakes.** A file is decoded exactly when it's UTF-8, and otherwise the mistake has its name and its first line that isn't. Finding other mistakes, reporting them, that each row is one line, and that what's loaded is what the files say, are only tested.
8. **Suggestions.** Opening their list changes nothing else. Taking one offers exactly the candidates, in the same order, that typing the corrected words in that region would. Which words are unused, what's suggested and in what order, the destination and its warning, replacing the word in the text, and leaving the list are only tested.
9. **Added codes.** Adding a code takes no match away, and the matches never list a code twice. The code is selected, the marks are dropped and the search stays the same. It's at the top if no matching note excludes it. It's among the matches again after a visit to the tree, and a new search drops it. A blank or an unknown code changes nothing but the question. Finding the code that was typed, how high an excluded one goes, the order of the others and the order after a visit to the tree, and Esc are only tested.

The screen, what each key does and comparing features are only tested too. Generated inputs compare the tree, word matching, ranking, the notes' order, an added code's place, the suggestions and the keys with plain models. That the notes can always be put in order is checked at run time, and so is that a code's position is in the tree.

## The code
| In src/ | What it has |
|-|-|
| tree, index, synonyms, notes, features | One file of the classification each, and its rules |
| sheet, words, classification | Reading CSV, comparing words, and loading the folder |
| search, inquiry, record | One search, one person's route to a code, and what's printed |
| slips, vocabulary, suggestions | How far apart two words are, the known words near a typed one, and what's suggested |
| app, view, browser_view, comparison_view, suggestion_view, lookup_view | The interface's state, its screens and its keys |
| main | The command line, the terminal, standard output and the file of records |

The scripts in test/ type into the built program. Two stop it while its output is stalled, and one kills it and fills its file of records. Another uses 11,110 codes and 100,000 phrases, which load in about a quarter of a second, and checks that twelve words and their suggestions take under half a second.
