# Notes

## Open questions
- **What if matching notes send the words in a circle?** "Sells fish and keeps some for the family" can match a note from A to B and one from B to A, and both can't be on top. For now, every code in the circle is offered, each is shown as excluded, and the screen says that the notes disagree.
- **Does a note count when the words didn't find its category?** For now it does, since the spec only asks that it match the words. So a note's words should describe the whole case ("sell fish", and not just "sell").
- **Who decides that candidates can't be told apart?** For now the interviewer does, with one key. The finder shows the fallback, and never takes it for her.
- **What's the fallback for candidates in different top groups?** They share no parent, so for now the record has no code, and is marked incomplete.

## Rules that must always hold
1. When a note matches what I typed, its destination is offered, above the category that excludes it and above every code in that category.
2. Another region's synonyms never change what I'm offered, and my own region's always apply.
3. When I can't tell candidates apart, I get the nearest group that holds them all.
4. A fallback, or any code that has narrower ones, is marked incomplete.
5. My choice prints with the words that I first typed, and every step that I took.
6. A choice that I confirmed is never lost in silence, and nothing prints that I didn't confirm.
7. A classification with a mistake in it is refused with the file and the line, and is never half loaded.
