import ./record
import ./visits { Visit, ask_for_region, down, escape, home, screen_after, steps_taken, up }

test "a line lists the unused words, if there are any, even with no candidates" {
  expect screen_after("Fishing, for the famly\r{each("", "t")}").contains("Not used: famly")
  expect not screen_after("fisherman\r").contains("Not used")
  var visit = Visit.in_region()
  screen = visit.press("mariscadora for the famly\r").text()
  expect screen.contains("Not used: mariscadora, famly") and screen.contains("0 candidates")
}

test "another form of a note's word is unused, with no suggestion and no warning" {
  var visit = Visit.in_region()
  expect visit.offered_after("fishing for families\r") == "6222 6223 6340"
  list = visit.press("").text()
  expect list.contains("Not used: families") and not list.contains("suggests")
  screen = visit.press("\r").text()
  expect screen.lines()[1].contains("Print this record?") and screen.contains("Code:    6222")
}

test "s does nothing if there are no suggestions" {
  var visit = Visit.in_region("Lakes")
  screen = visit.press("mariscadora\r").text()
  expect screen.contains("Not used: mariscadora") and not screen.contains("suggests")
  expect visit.press("s").text() == screen
}

test "looking at the suggestions keeps her marks and her selection, and adds no step" {
  var visit = Visit.in_region()
  before = visit.press("Fishing, for the famly\r {down}").text()
  expect before.contains("● 6222")
  expect ui.highlighted_text(visit.press("s")).contains("famly → family  leads to 6340")
  after = visit.press(escape)
  expect after.text() == before and ui.highlighted_text(after).contains("6223")
  _ = visit.press("{up}\r")
  printed = visit.print()
  expect printed.starts_with("Code:    6222") and not printed.contains("family")
  expect printed.lines()[5..] == [
    `  1. Searched for "Fishing, for the famly" in Upper River`,
    `  2. Chose 6222 River and lake fishers, found by "fishing"`,
  ]
}

test "another region has its own suggestions, even if the list was open" {
  var visit = Visit.in_region("Lakes")
  expect visit.press("pilota\r").text().contains("pilota → piloto  leads to 9331")
  screen = visit.press("{each("", "s{down}{down}")}{ask_for_region}{home}{down}\r").text()
  expect screen.contains("s suggests: pilota → pilot") and not screen.contains("piloto")
  expect visit.press("s").text().count("→") == 2
}

test "taking a suggestion searches again, and the record has her first words and the correction" {
  var visit = Visit.in_region()
  expect visit.offered_after("Fishing, for the famly\r") == "6222 6223 6340"
  expect visit.press("").text().contains("s suggests: famly → family  leads to 6340")
  expect visit.offered_after("s\r") == "6340 6222 6223"
  expect not visit.press("").text().contains("Not used")
  _ = visit.press("\r")
  expect visit.print().lines() == [
    "Code:    6340 Subsistence fishers and gatherers",
    "Status:  complete",
    "Words:   Fishing, for the famly",
    "Region:  Upper River",
    "Route:",
    `  1. Searched for "Fishing, for the famly" in Upper River`,
    `  2. Corrected "famly" to "family"`,
    `  3. Searched for "Fishing, for the family" in Upper River`,
    "  4. A note on 622 offered 6340: Fishing mainly to feed the household is subsistence work.",
    `  5. Chose 6340 Subsistence fishers and gatherers, found by "fishing", following the note on 622`,
  ]
}

test "one correction can give the next a destination, and the record has both in order" {
  var visit = Visit.in_region()
  expect visit.offered_after("mariscadora for the famly\rs{down}\r") == "6222 6223 6340"
  expect visit.press("s").text().count("→") == 1
  expect visit.press("").text().contains("famly → family  leads to 6340")
  expect visit.offered_after("\r\r") == "6340 6222 6223"
  expect steps_taken(visit.print().lines()) == [
    `Searched for "mariscadora for the famly" in Upper River`,
    `Corrected "mariscadora" to "mariscador"`,
    `Searched for "mariscador for the famly" in Upper River`,
    `Corrected "famly" to "family"`,
    `Searched for "mariscador for the family" in Upper River`,
  ]
}

test "a mended stem and a mended word are searched together" {
  var visit = Visit.in_region()
  expect visit.offered_after("captian padler\rs\rs\r") == "9331 3152"
  expect visit.press("").text().contains("Heard: captain paddler")
}

test "two words are joined in one correction" {
  var visit = Visit.in_region()
  expect visit.offered_after("deck hand\rs\r\r") == "8351"
  expect visit.print().contains(`2. Corrected "deck hand" to "deckhand"`)
}

test "a correction has the classification's accents, and stays in the current words" {
  var visit = Visit.in_region()
  expect visit.offered_after("moso de conves\rs\r") == "8351"
  screen = visit.press(each("", "e\r", "{ask_for_region}{down}\r")).text()
  expect screen.contains("Heard: moço de conves") and screen.contains("moço de convés = deckhand")
}

test "a suggestion can be taken from the tree, and isn't remembered for the next person" {
  var visit = Visit.in_region()
  expect visit.offered_after("portr, portr\rts\r") == "9333"
  expect visit.press("").text().contains("Heard: porter, porter")
  expect visit.press("\r").text().count("Corrected") == 1
  expect visit.offered_after("{escape}nportr\r") == ""
}

test "whatever she presses, the words change only by a correction that the record shows" (
  columns: u8,
  rows: u8,
  choices: List<u8>,
) {
  var visit = Visit.new((Int(columns), Int(rows)))
  _ = visit.press("Fishng, for the famly; captian\rs")
  for choice in choices.first_items(30) {
    _ = visit.press_any(choice, avoided: ['e', 'n', 'p'])
    current = visit.browser().inquiry
    printed = record.text(current.fall_back(visit.book, []), visit.book)
    expect printed.lines()[2] == "Words:   Fishng, for the famly; captian"
    for word in ["Fishng", "famly", "captian"] {
      expect printed.count("Corrected \"{word.lower_ascii()}\"")
        == 1 - current.search.typed.count(word)
    }
  }
}

test "she's warned of a missed note before she prints, and the warning isn't in the record" {
  var visit = Visit.in_region()
  screen =
    visit.press("Fishing, for the famly\r{each(" {down}s{escape}{up}\r", "u", "t\r")}").text()
  expect screen.contains("Print this record?") and screen.contains("A note would apply")
  expect screen.contains("famly → family  leads to 6340")
  printed = visit.print()
  expect not printed.contains("family") and not printed.contains("note")
}

test "the warning names only the first such suggestion, and goes when there's none" {
  screen = screen_after("captian padler\ru")
  expect screen.contains("padler → paddler  leads to 9331") and screen.count("→") == 1
  after = screen_after(each("captian padler\rs\r\r", "Fishing, for the famly\rs\r\r", "portr\ru"))
  expect after.contains("Print this record?") and not after.contains("would apply")
}
