# Occupation Code Finder
Turns a person's own words for their work into a census code, offline, on a full-screen terminal. It follows regional synonyms and the classification's notes about what belongs elsewhere, shows the candidates' differences side by side, and prints each choice with the original words and the route to it.

## Running it
Build it with `stet release`, and give it a folder that holds a classification. The one in sample/ is made up, and isn't for real coding.

    out/main sample
    out/main sample --region "Upper River" >> coded.txt

Each record goes to standard output as soon as it's confirmed. The first command leaves them on the terminal, and the second adds them to a file. With the second, type `mariscador for the family`, and press Enter, Enter and `p`:

    Code:    6340 Subsistence fishers and gatherers
    Status:  complete
    Words:   mariscador for the family
    Region:  Upper River
    Route:
      1. Searched for "mariscador for the family" in Upper River
      2. Read the local name "mariscador" as "fisher"
      3. A note on 622 offered 6340: Fishing mainly to feed the household is subsistence work.
      4. Chose 6340 Subsistence fishers and gatherers, found by "fisher*", following the note on 622

| Key | Among the candidates |
|-|-|
| Up, Down | Select one |
| Enter | Choose it. The record is shown first: `p` prints it, and Esc goes back |
| Space | Mark it. With two or more marked, only those are compared |
| `u` | Say that the compared ones can't be told apart, and take their nearest shared parent, marked as incomplete |
| Right, Left, `t` | Browse narrower codes, broader ones or the top of the tree. Esc returns to the matches |
| Tab | Scroll the features, or return to the list |
| `e`, `n` | Edit the words, or drop them and go on to the next person |
| Ctrl-R, Ctrl-Q | Change the region, or quit. These work while typing too |

## A classification
It's six CSV files in UTF-8, each with a header. All but codes.csv may have no other rows. A mistake stops the program, which names the file and the line.

| File | Columns | What a row says |
|-|-|-|
| codes.csv | code, parent, title | A code in the tree. A top group's parent is blank |
| index.csv | phrase, code | These words suggest this code |
| synonyms.csv | region, local, standard | In this region, the local name means the standard words |
| notes.csv | code, words, destination, note | Work with all these words belongs in the destination, and not in this code or below it |
| features.csv | code, feature, value | Something that distinguishes this code, and those below it that have no value of their own |
| fillers.csv | word | A word such as "the", which phrases and notes don't need |

Case, accents and punctuation don't count, and neither does the order of a phrase's or a note's words. In those two, `fish*` stands for any word that begins with "fish".

## What's proved
- A search offers the destination of every note that matches the typed words. In each list that a search or browsing makes, the destination is above the excluding category and every code in it. The exception is notes that lead in a circle, where it's only proved to be in the list.
- A search picks out every synonym of its region that was typed, and none from another region. That only those affect the candidates is only tested.
- The fallback is the nearest category that holds all the undecided candidates, and is never complete. A chosen code is complete exactly when the tree lists no narrower codes for it.
- Searching again or browsing never changes the first words or an earlier step of the route, and the record is handed both as they are.

These are only tested: reading the files and building the tree, deciding whether words match a phrase, a note or a local name, ranking, comparing features, that each step is added to the route, the screen and its keys, and the record's wording and printing. That the notes can always be put in order is checked at run time, and tested against a model.

## The code
| In src/ | What it has |
|-|-|
| tree, index, synonyms, notes, features | One file of the classification each, and its rules |
| sheet, words, classification | Reading CSV, comparing words, and loading the folder |
| search, inquiry, record | One search, one person's route to a code, and what's printed |
| app, view, browser_view, comparison_view | The interface's state, its screens and its keys |
| main | The command line, the terminal and standard output |

The scripts in test/ type into the built program. One uses 11,110 codes and 100,000 phrases, which load in about a quarter of a second.
