# Occupation Code Finder
The finder helps a census interviewer turn a person's own words for their work into a census code. It runs in a terminal and needs no network, so it can travel with you.

You type what you heard, and it lists the codes that might fit, with their differences side by side. It knows your region's local names for work, and it follows the classification's notes about work that belongs under another code. The code that you choose is saved in a *record*, along with the person's words and the steps that you took.

## Coding your first person
This example uses the classification in sample/, which is made up and isn't for real coding.

1. Build the finder from the top of this project. You need Stet's toolchain, and the first build can take a few minutes.

       stet release

2. Start it. This says which classification to use, which region you're in, and which file to add the records to.

       out/main sample --region "Upper River" --records day.txt

3. It asks "What work do they do?". Type `mariscador for the family`, and press Enter.

4. It lists three candidates. In Upper River a mariscador is a fisher, and a note says that fishing for the family is subsistence work, so 6340 comes first and is selected. Press Enter to choose it.

5. It shows the record, and asks "Print this record?". Press `p`. It says `Printed 6340 Subsistence fishers and gatherers`, which means that the record is in day.txt, and it's ready for the next person.

6. Press Ctrl-Q to quit, and read the record.

       cat day.txt

The file holds this:

    Code:    6340 Subsistence fishers and gatherers
    Status:  complete
    Words:   mariscador for the family
    Region:  Upper River
    Route:
      1. Searched for "mariscador for the family" in Upper River
      2. Read the local name "mariscador" as "fisher"
      3. A note on 622 offered 6340: Fishing mainly to feed the household is subsistence work.
      4. Chose 6340 Subsistence fishers and gatherers, found by "fisher*", following the note on 622

Work the same way in the field, with `--records`, since each record is then on the disk as soon as you've confirmed it. If you leave out `--region`, the finder starts by asking you for one, unless the classification has none. The region stays for the next person until you change it.

## The keys
| Key | Among the candidates |
|-|-|
| Up, Down | Select one |
| Enter | Choose it. The record is shown first: `p` prints it, and Esc goes back |
| Space | Mark it. With two or more marked, only those are compared |
| `u` | Say that the compared ones can't be told apart, and take their nearest shared parent, marked as incomplete |
| Right, Left, `t` | Browse narrower codes, broader ones or the top of the tree. Esc returns to the matches |
| `c` | Add a candidate by its code. Enter adds it, and Esc goes back |
| `s` | List the suggestions for unused words. Enter takes one, and Esc goes back |
| Tab | Scroll the features, or return to the list |
| `e`, `n` | Edit the words, or drop them and go on to the next person |
| Ctrl-R, Ctrl-Q | Change the region, or quit. These work while typing too |

## When you can't tell the candidates apart
Below the list, the finder shows the features in which the candidates differ, so that you know what to ask. If the answers don't settle it, press `u`. You get a record for the nearest group that holds them all, which is called the *fallback* and is marked as incomplete.

If you've ruled some out, first mark the others with Space. For `fisher`, marking 6222 and 6223 gives 622 Fishery workers. If the candidates share no group, or nothing was found, `u` still records the words, with "no code".

## Adding a code that you know
`fishing for a boss` doesn't find 9216. Press `c`, from the matches or the tree, type `9216` and press Enter. It goes to the top of the matches and is selected, so you can see its features beside theirs:

    9216 Fishery laborers  added by code
    6222 River and lake fishers  "fishing"

Any code will do, a group's too, if it's spelled as in the classification. One that's already listed moves up. Each gives the route a step such as `Looked up 9216 Fishery laborers`. Added codes are still there when you come back from the tree, and a new search drops them.

A code that a matching note excludes only goes as high as just below the note's destination. With `fishing for the family`, adding 6223 gives 6340, 6223, 6222. It's still selected, and you can still choose it.

## Words that were written by ear
The finder lists the typed words that it didn't use, and offers to mend them, but never guesses. `Fishing, for the famly` misses a note and puts 6222 first, so above the candidates it says:

    Not used: famly
    s suggests: famly → family  leads to 6340 Subsistence fishers and gatherers

Press `s` for the whole list, and Enter to take one. That searches for `Fishing, for the family`, which puts 6340 first. The record keeps your first words, and its route has the step `Corrected "famly" to "family"`. Suggestions that would make a new note apply come first and show its destination, and you're warned of the first one before you print.

If a word gets no suggestion, press `e` and try another spelling.

## Limits
- Another form of a word can miss a note. `fishing for families` doesn't match the note on "family". The word is listed as unused, but nothing is suggested.
- A file that's cut short can still load, if what's left of it is sound.
- A classification's file that's a link to outside its folder is refused. A link to the whole folder works.
- With standard output redirected, a terminal that freezes at the very instant of a write holds the program up until it resumes. A signal before then would lose a record that's not yet saved. `--records` with no redirection doesn't have this gap.

The next three sections give the limits on saving, on suggestions and on a classification's files.

## Where records go
With `--records FILE`, each record and a blank line are added to the end of FILE. "Printed" shows only once the record is on the disk, so it survives a flat battery. FILE is created if it's missing, and what it already holds is never changed. If it can't be opened, the program says so before the first screen. If a record can't be added, as on a full disk, it's shown on standard error for you to copy down. Both exit with 1.

A power cut before "Printed" may leave part of that record. If FILE doesn't end with a blank line, the next record comes after this line and a blank one:

    CUT OFF: the record above isn't whole.

After a disk has reported an error, go on with a new FILE. If the failed record couldn't be taken out again, a later power cut could damage the records that follow it.

Without `--records`, they go to standard output, which promises less. "Printed" then only means that the system has taken the record, so with `>> coded.txt` a power cut can still lose it. A record that can't be finished is shown whole on standard error, but its beginning stays in the output, unmarked, and the next run's first record joins it.

Either way, a terminal that stops taking output doesn't lose a record that you confirm. It's saved all the same. If it was meant for that terminal, it waits, and is shown on standard error if a signal stops the program.

You can go on typing while a record waits for a slow reader, or for another run's turn at FILE. Each key then does what it would have done after "Printed", so Ctrl-Q waits for the record too. Ctrl-C gives the record one more second, and then shows it on standard error.

## How suggestions are found
A word is unused if it isn't a filler, matches no word or stem of a phrase, and is no part of a local name or a note that applies. Suggestions come from the *known* words, which are the whole words of the phrases, the notes and your own region's local names, apart from fillers. A *slip* is one letter added, dropped or changed, or two neighbors swapped.

| It suggests | For example |
|-|-|
| A known word of four to seven letters that's one slip away | pratica → prático |
| A known word of eight or more that's within two slips | mecanik → mechanic |
| A stem of five letters or more, in place of a beginning that's one slip away | padler → paddler |
| A known word that two neighboring words spell, if either is unused | deck hand → deckhand |

A mended stem may not make a real word. `fisheman` suggests "fisheran", which matches `fisher*` all the same. The record shows it as it was suggested, so press `e` if you'd rather spell it yourself.

Words that are further off aren't found. `mekanik` and `roceiras` are listed as unused, with no suggestion, so press `e` and try another spelling. A word that's itself known isn't respelled, and a misspelling that still matches a phrase, as `fishermn` matches `fisher*`, isn't listed.

## A classification
A classification is a folder of six CSV files in UTF-8, each with a header. All but codes.csv may have no other rows. A mistake stops the program, which names the file and the line.

Each row is one line, which may end in LF or CR LF. A cell in quotes may have commas and doubled quotes, but no cell may have a line break. So a quote that isn't closed on its own line is a mistake at that line.

No cell can stand for the one above it. A cell that holds only quote or ditto marks (`"` `'` `“` `”` `„` `‘` `’` `″` `〃`), with or without spaces, is a mistake. So is a region with no letter or digit of any script. A word such as "ditto" can't be told from a name, so it loads, and would be a region of its own.

| File | Columns | What a row says |
|-|-|-|
| codes.csv | code, parent, title | A code in the tree. A top group's parent is blank |
| index.csv | phrase, code | These words suggest this code |
| synonyms.csv | region, local, standard | In this region, the local name means the standard words |
| notes.csv | code, words, destination, note | Work with all these words belongs in the destination, and not in this code or below it |
| features.csv | code, feature, value | Something that distinguishes this code, and those below it that have no value of their own |
| fillers.csv | word | A word such as "the", which phrases and notes don't need |

Case, accents and punctuation don't count in the words that are matched, and neither does the order of a phrase's or a note's words. In those two, `fish*` stands for any word that begins with "fish". Any other `*` in a phrase, a note's words, a synonym or a filler is a mistake. In a title, a `*` is only punctuation.

Regions' names that differ only in case or spacing are one region, which is shown and printed as the file first spells it. A name that has the same words as an earlier row's, but other accents or punctuation, is a mistake at the later row. `--region` ignores case, spacing, accents and punctuation, and only needs the same words.

## What's proved
Stet's compiler proves the rules below for every input, while a test only tries some. They hold for any classification once it's loaded. What was *heard* means the typed words, along with the meanings of any of the region's local names among them.

1. **Notes.** A search applies exactly the notes whose words were all heard, and offers their destinations. In the matches and in the tree, a destination is above the category that excludes the words, and above every code in it. Where notes lead in a circle, it's only proved to be in the list.
2. **Regions.** Your own region's local names always apply, if their words are typed together and in order. Other regions' names never change the matches, the unused words or the suggestions. Words are searched in the region that you chose, and again if you change it. One region's synonyms are never loaded under two spellings of the same words.
3. **Matches.** Every phrase that was heard whole has its code among the matches. Any other match is a note's destination, a code that you added, or the code of a phrase that was partly heard.
4. **The fallback** is the nearest category that holds the marked candidates, or all of them if fewer than two are marked. It's "no code" if they share no category, or the list is empty. Only a lone candidate has no fallback. No mark is left on a code that isn't in the list.
5. **Incomplete codes.** A fallback is always incomplete, and a chosen code is incomplete exactly when it has narrower codes. The record says which it is.
6. **The record** has the code, your first words and a numbered line for each step that you took, in order. A search's line has its words, a lookup's has its code and title, and a correction's has both spellings. Nothing that you do later changes the first words or an earlier step. Control characters are replaced.
7. **Printing.** Confirming takes the record that was proposed. Once the screen has handed it over, it's either written, or else sent whole to standard error. With `--records`, it's added to the file once and synced to the disk. No byte of it is written to standard output twice, whether that's a file, a pipe or the terminal itself. The CRs that are added for a terminal don't count. Nothing else is written to a file or, apart from the screen, to standard output.
8. **Mistakes.** A file that isn't UTF-8 is a mistake, at its first line that isn't.
9. **Suggestions.** Opening their list changes nothing else. Taking one offers the same candidates, in the same order, as a fresh search for the corrected words.
10. **Added codes.** Adding a code takes no match away, and the matches never list a code twice. The code is selected, and is at the top unless a matching note excludes it. The marks are dropped, and the words aren't searched again. The code is still among the matches after a visit to the tree, and a new search forgets it. A blank or an unknown code leaves the list and the route as they were.

## What's only tested
- **The screen and the keys** are only tested. That includes comparing features, Esc, keys that are pressed while a record waits, putting the terminal back as it was, and that only `p` confirms a record.
- **That a record survives trouble** is only tested, mostly on a simulated machine. The tests try a signal, a stalled reader, a frozen or failing terminal, a failing disk, a kill, a power cut and two runs at once. They also check when "Printed" shows, which files get a CUT OFF line, and the exit code.
- **How a record looks on the terminal** is only tested. It comes after the screen has closed, and its lines end in CR LF.
- **Loading** is only tested. The tests check that what's loaded is what the files say, a row to a line, that mistakes other than the encoding are found, and that any mistake is reported.
- **Reading what you type** is only tested. That means splitting text into words without case or accents, picking out stems and fillers, and finding a typed code or the region that `--region` names.
- **The rest of the list** is only tested. That means which partly heard phrases count, and any order that isn't given above, such as how high an excluded added code goes, or the order after a visit to the tree.
- **What's suggested** is only tested. That means which words are unused, the suggestions with their order, destinations and warning, and replacing the word in your text.
- **The rest of the record** is only tested. That means its region, its lines about local names, notes and the decision, and the other steps' wording. The one exception is that the sentence for choosing a group is proved to have "which has narrower codes" straight after the title.

The proofs don't rule out a crash or a hang. A few things are checked as the program runs, and would stop it if they failed, such as that the notes can be put in order. Tests with generated inputs compare the tree, word matching, ranking, the notes' order, an added code's place, the suggestions and the keys with plain models.

## The code
NOTES.md has the rules that must always hold, and the finer ones that this page leaves out. To check a change, run `stet prove --thorough` and then `stet test --thorough --scripts`.

| In src/ | What it has |
|-|-|
| tree, index, synonyms, notes, features | One file of the classification each, and its rules |
| sheet, words, classification | Reading CSV, comparing words, and loading the folder |
| search, inquiry, record | One search, one person's route to a code, and what's printed |
| slips, vocabulary, suggestions | How far apart two words are, the known words near a typed one, and what's suggested |
| app | The interface's state, including which screen is open |
| view, browser_view, comparison_view, suggestion_view, lookup_view | The screens and their keys |
| row_budget, styles | How the candidates' screen shares out its rows, and the styles that the screens share |
| tty | The terminal, from the first screen until it's given back |
| backlog | The screen's output that the terminal hasn't taken yet |
| type_ahead | The keys that are pressed while a record is being saved |
| saving | Writing a record to the file of records, to standard output or, failing that, to standard error |
| main, failure | The command line, the interview's loop, and how the program exits |

A module's tests are beside it, in the .tests file of the same name. These five have no module of their own:

| In src/ | What it has |
|-|-|
| keys.tests | Drawn runs of keys, checked against a model |
| power.tests | Kills, power cuts and failing disks, on a simulated machine |
| sample.tests | Helpers that load or change the sample, and list the codes on offer |
| visits.tests | Helpers that press keys and read screens, with no terminal |
| machine.tests | Helpers that run main on a fake terminal and disk |

The scripts in test/ type into the built program.

| In test/ | What it does |
|-|-|
| kit.py | Starts the program, names the keys and presses them, for the others |
| session.py | Codes two people |
| shell.py | Quits and suspends the program, and checks the terminal that's left |
| records.py | Kills the program, and fills its file of records |
| stalled.py, torn.py | Stop it while its output is stalled |
| frozen.py | Freezes its terminal |
| ahead.py | Types while a record waits |
| large.py | Uses 11,110 codes and 100,000 phrases, which load in about a quarter of a second, and checks that twelve words and their suggestions take under half a second |
