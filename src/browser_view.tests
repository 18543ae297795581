import ./visits { Visit, down, escape, left, record_after, right, screen_after, selection_after }

// The list and the tree.

test "the words find candidates, and each says which phrase found it" {
  screen = screen_after("He catches fish\r")
  expect screen.contains("Heard: He catches fish") and screen.contains("2 candidates")
  expect screen.contains(`6222 River and lake fishers  "catch* fish"`)
  expect screen_after("cocoa\r").contains(`6112 Tree crop growers  part of "grow* cocoa"`)
  expect selection_after("He catches fish\r{down}").contains("6340")
}

test "it says when nothing was found" {
  expect screen_after("astronaut\r").contains("Nothing in the index")
}

test "there's nothing to choose from an empty list" {
  expect screen_after("astronaut\r\r").contains("0 candidates")
}

test "the arrows go up and down the tree, and Esc returns to the matches" {
  expect screen_after("trawler\r").contains("In 622 Fishery workers ‹ 62 Market")
  expect screen_after("trawler\r{left}").contains("6221 Fish farmers")
  expect selection_after("trawler\r{left}").contains("6223")
  expect selection_after("trawler\r{left}{left}").contains("622 Fishery workers →")
  expect selection_after("trawler\r{left.repeat(9)}").contains("6 Farming")
  expect screen_after("trawler\rt{left}") == screen_after("trawler\rt")
  expect selection_after("trawler\rt{right.repeat(9)}").contains("3151")
  expect screen_after("trawler\rt{escape}").contains("1 candidate")
  expect selection_after("astronaut\r{left}").contains("3 Technicians")
}

test "\"which has narrower codes\" follows the chosen title, and not a note's destination" {
  (typed, rest) =
    each(("fishing for the family", ", despite the note that sends it to 6340"), ("fishing", ""))
  var visit = Visit.in_region()
  _ = visit.press("{typed}\rc622\r\r")
  expect visit.print().ends_with(". Chose 622 Fishery workers, which has narrower codes{rest}\n")
}

// Notes.

test "the list shows what a note says, and the destination starts selected" {
  keys = "fishes for the family\r"
  expect selection_after(keys)
    .contains("6340 Subsistence fishers and gatherers  sent here by a note on 622")
  expect selection_after("{keys}{down}").contains("6222 River and lake fishers  excluded: see 6340")
  screen = screen_after("{keys}{each("", down)}")
  expect screen.contains("622 → 6340: Fishing mainly to feed") and not screen.contains("disagree")
}

test "it says so when notes send the words back and forth" {
  screen = screen_after("fishes for the family and sells the catch\r")
  expect screen.contains("The notes disagree")
  expect screen.contains("excluded: see 6340") and screen.contains("excluded: see 6222")
}

test "it says that notes disagree even if an earlier note on the code is undisputed" {
  var visit = Visit.with_notes(
    "8351,boatman,9333,Ashore.\n8351,boatman,8352,Small boats.\n8352,boatman,8351,Large boats.\n"
  )

  frame = visit.press("boatman\r{down}{down}")
  expect ui.highlighted_text(frame).contains("8351 Deckhands")
  expect frame.text().contains("8351 → 8352: Small boats.")
  expect frame.text().contains("The notes disagree")
}

table Crew | code: Str {
  deckhand | "8351"
  ferryman | "8352"
  paddler  | "9331"
  porter   | "9333"
}

type Sends = List<(Crew, Crew)> where it.size <= 6

fn comes_back(sends: [(Crew, Crew)], start: Crew) -> Bool {
  var reached = Set<Crew>()
  for _ in Crew.all {
    for (from, to) in sends {
      if from == start or reached.has(from) { reached.add(to) }
    }
  }

  reached.has(start)
}

test "it says that the notes disagree for just the codes that they lead back to" (drawn: Sends) {
  sends = drawn.filter(((from, to)) => from != to)
  rows = sends.map(((from, to)) => "{from.code},boatman,{to.code},Why.\n")
  var visit = Visit.with_notes(rows.join(""))
  var frame = visit.press("boatman porter\r")
  for _ in Crew.all {
    selected = visit.browser().selected_code().map(id => visit.book.tree.code(id))
    crew = Crew.all.first_where(each => each.code == selected) else panic("the words find the crew")
    expect frame.text().contains("The notes disagree") == comes_back(sends, crew)
    frame = visit.press(down)
  }
}

// The fallback.

test "u falls back to the candidates' nearest shared parent" {
  expect screen_after("fisher\r")
    .contains("Can't tell these 3 apart? u gives an incomplete record: 6 Farming")
  printed = record_after("fisher\ru")
  expect printed.starts_with(
    "Code:    6 Farming, forestry and fishery workers\nStatus:  INCOMPLETE\n"
  )
  expect printed.ends_with("2. Couldn't tell 6222, 6223, 6340 apart, so fell back to 6\n")
}

test "marks narrow the fallback, once there are two" {
  expect record_after("fisher\r {down} u")
    .starts_with("Code:    622 Fishery workers\nStatus:  INCOMPLETE")
  expect record_after("fisher\r u").starts_with("Code:    6 Farming")
}

test "with no shared parent, or no candidates, the words still print" {
  apart = record_after("boatman\ru")
  expect apart.starts_with("Code:    no code\nStatus:  INCOMPLETE\nWords:   boatman\n")
  expect apart.ends_with("8351, 8352, 9331 apart, and they share no parent\n")
  unknown = record_after("astronaut\ru")
  expect unknown.starts_with("Code:    no code\nStatus:  INCOMPLETE\nWords:   astronaut\n")
  expect unknown.ends_with("2. Found no candidates\n")
}

test "with no candidates, she can look at the top groups and then print no code" {
  var visit = Visit.in_region()
  expect visit.press("astronaut\r")
    .text()
    .contains("Nothing fits? u gives an incomplete record: no code")
  top = visit.press("t").text()
  list_end = try top.lines().find_where(line => line.contains("──") and not line.has(' '))
  expect top.lines()[list_end + 1].trim() == "A top group"
  expect visit.print("{escape}u").lines()[5..] == [
    `  1. Searched for "astronaut" in Upper River`,
    "  2. Opened All occupations",
    "  3. Went back to the matches",
    "  4. Found no candidates",
  ]
}

test "a lone candidate has no fallback" {
  screen = screen_after("trawler\ru")
  expect screen.contains("1 candidate") and not screen.contains("incomplete")
}

test "falling back to an excluded group says that it went against the note" {
  expect record_after("fisher for the family\r{down} {down} u")
    .ends_with("so fell back to 622, despite the note that sends it to 6340\n")
}
