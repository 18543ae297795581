import ./visits {
  Visit, ask_for_region, cells, clear_line, down, escape, left, right, screen_after, steps_taken,
  up,
}

test "c adds a code on top of the matches, to compare and choose like any other" {
  var visit = Visit.in_region()
  expect visit.offered_after("fishing for a boss\r") == "6222 6223 6340"
  expect visit.press("{down}c").text().contains("Which code?")
  expect visit.offered_after("9216\r") == "9216 6222 6223 6340"
  frame = visit.press("")
  expect ui.highlighted_text(frame).contains("9216 Fishery laborers  added by code")
  expect frame.text().contains("Not used: boss")
  expect cells(frame.text(), "Earns") == ["Earns", "Wages", "Sales", "Sales"]
  _ = visit.press("\r")
  expect visit.print().lines() == [
    "Code:    9216 Fishery laborers",
    "Status:  complete",
    "Words:   fishing for a boss",
    "Region:  Upper River",
    "Route:",
    `  1. Searched for "fishing for a boss" in Upper River`,
    "  2. Looked up 9216 Fishery laborers",
    "  3. Chose 9216 Fishery laborers",
  ]
}

test "a code that's already there keeps its reason, and adding it drops the marks" {
  var visit = Visit.in_region()
  expect visit.offered_after("boatman\r c{each(" 9331 ", "\u{a0}9331\u{a0}")}\r")
    == "9331 8351 8352"
  screen = visit.press("").text()
  expect screen.contains(`9331 Canoe paddlers  "boatman"`)
  expect not screen.contains("●") and not screen.contains("added by code")
  expect visit.offered_after("c3152\r\r") == "3152 9331 8351 8352"
  expect steps_taken(visit.print().lines())[1..]
    == ["Looked up 9331 Canoe paddlers", "Looked up 3152 Riverboat captains and pilots"]
}

test "an added code that a note excludes is selected below the destination, and says why" {
  var visit = Visit.in_region()
  expect visit.offered_after("fishing for the family\r") == "6340 6222 6223"
  expect visit.offered_after("c9216\r") == "9216 6340 6222 6223"
  expect visit.offered_after("c6221\r") == "9216 6340 6221 6222 6223"
  expect ui.highlighted_text(visit.press("")).contains("6221 Fish farmers  excluded: see 6340")
}

test "an added code counts in the fallback" {
  var visit = Visit.in_region()
  expect visit.offered_after("deckhand\r") == "8351"
  expect not visit.press("").text().contains("incomplete")
  _ = visit.press("c8352\ru")
  printed = visit.print()
  expect printed.starts_with("Code:    835 Boat crews\nStatus:  INCOMPLETE\n")
  expect printed.ends_with("Couldn't tell 8352, 8351 apart, so fell back to 835\n")
}

test "a code can be added from the tree, with no matches, and is there when she comes back" {
  var visit = Visit.in_region()
  expect visit.offered_after("estivador\r") == ""
  expect visit.offered_after("tc9333\r") == "9333"
  expect visit.offered_after("t{escape}\r") == "9333"
  expect visit.print().lines()[5..] == [
    `  1. Searched for "estivador" in Upper River`,
    "  2. Opened All occupations",
    "  3. Looked up 9333 Dock porters",
    "  4. Opened All occupations",
    "  5. Went back to the matches",
    "  6. Chose 9333 Dock porters",
  ]
}

test "in the tree, only an added code says that it was added" {
  screen = screen_after("astronaut\rc9333\r{left}")
  expect screen.contains("9333 Dock porters  added by code") and screen.count("added by code") == 1
}

test "each kind of new search drops the added codes, and the record keeps the lookups" {
  var visit = Visit.in_region()
  expect visit.offered_after("portr\rc933\r") == "933"
  expect visit.offered_after(right) == "9331 9333"
  expect visit.offered_after("s\r") == "9333"
  expect visit.offered_after("c5111\re{clear_line}sailor\r") == "8351"
  expect visit.offered_after("c5111\r{ask_for_region}{down}{down}\r") == "8351"
  expect visit.state.region == "Lakes"
  expect visit.offered_after("t{escape}\r") == "8351"
  expect steps_taken(visit.print().lines()).filter(step => step.starts_with("Looked up")) == [
    "Looked up 933 Transport laborers",
    "Looked up 5111 Boat stewards",
    "Looked up 5111 Boat stewards",
  ]
}

test "the same words or the same region keep the added codes" {
  var visit = Visit.in_region()
  keys = each("e\r", "te\r", "e boat{escape}", "{ask_for_region}\r")
  expect visit.offered_after("sailor\rc5111\r{keys}") == "5111 8351"
}

test "a blank, an unknown code and Esc change nothing" {
  var visit = Visit.in_region()
  before = visit.press("boatman\r {down}").text()
  asking = visit.press("c").text()
  expect visit.press(each("\r", "  \r")).text() == asking
  refused = visit.press("6229\r").text()
  expect refused.contains("No code 6229") and refused.contains("Which code?")
  after = visit.press(escape)
  expect after.text() == before and before.contains("● 8351")
  expect ui.highlighted_text(after).contains("8352")
  expect visit.press("c").text() == asking
  _ = visit.press("{escape}\r")
  expect visit.print().lines()[5..] == [
    `  1. Searched for "boatman" in Upper River`,
    `  2. Chose 8352 Motor canoe and ferry operators, found by "boatman"`,
  ]
}

test "a code has to be spelled as in the classification, and she can try again" {
  var visit = Visit.in_region()
  typed = each("92", "09216", "92 16", "9216.", "Fishery laborers", "All occupations")
  expect visit.press("sailor\rc{typed}\r").text().contains("No code {typed}")
  expect visit.offered_after("{clear_line}9216\r") == "9216 8351"
}

test "Esc goes back to the tree if she came from there, and another region closes the question" {
  expect screen_after("sailor\rt {down}c92{escape}") == screen_after("sailor\rt {down}")
  expect screen_after("sailor\rc92{ask_for_region}{down}\r").contains("1 candidate")
}

test "the arrows move in the list after a lookup, even if she was scrolling the features" {
  var visit = Visit.new((80, 14))
  _ = visit.press("boatman\r\tc3152\r{down}")
  expect visit.browser().selected == 1
}
