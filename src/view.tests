import ./visits {
  Visit, ask_for_region, cells, clear_line, down, escape, home, left, record_after, right,
  screen_after, selection_after,
}

test "the words find candidates, and each says which phrase found it" {
  screen = screen_after("He catches fish\r")
  expect screen.contains("Heard: He catches fish") and screen.contains("2 candidates")
  expect screen.contains(`6222 River and lake fishers  "catch* fish"`)
  expect screen_after("cocoa\r").contains(`6112 Tree crop growers  part of "grow* cocoa"`)
  expect selection_after("He catches fish\r{down}").contains("6340")
}

test "it says when nothing was found" {
  expect screen_after("astronaut\r").contains("Nothing in the index")
}

test "blank words start nothing" {
  expect screen_after("  \r").contains("What work do they do?")
}

test "e edits the words, and Esc leaves them as they were" {
  expect screen_after("pilot\re").contains("keep the first words: pilot")
  expect selection_after("boatman\r{down}e{clear_line}fisher\r").contains("6222")
  expect screen_after("pilot\re boat{escape}").lines()[1].trim() == "Heard: pilot"
}

test "n starts on the next person" {
  screen = screen_after("pilot\rn")
  expect screen.contains("What work do they do?") and not screen.contains("pilot")
}

test "Enter shows the record, and only p confirms it" {
  var visit = Visit.new()
  expect visit.press("boatman\r{down}\r\r\r").text().contains("Code:    8352 Motor canoe")
  expect visit.state.confirmed is none and not visit.session.has_quit()
  expect ui.highlighted_text(visit.press(escape)).contains("8352")
  _ = visit.press("{down}\rp")
  expect visit.state.confirmed?.code == visit.book.tree.find("9331") and visit.session.has_quit()
}

test "there's nothing to choose from an empty list" {
  expect screen_after("astronaut\r\r").contains("0 candidates")
}

test "the arrows go up and down the tree, and Esc returns to the matches" {
  expect screen_after("trawler\r").contains("In 622 Fishery workers ‹ 62 Market")
  expect screen_after("trawler\r{left}").contains("6221 Fish farmers")
  expect selection_after("trawler\r{left}").contains("6223")
  expect selection_after("trawler\r{left}{left}").contains("622 Fishery workers →")
  expect selection_after("trawler\r{left.repeat(9)}").contains("6 Farming")
  expect screen_after("trawler\rt{left}") == screen_after("trawler\rt")
  expect selection_after("trawler\rt{right.repeat(9)}").contains("3151")
  expect screen_after("trawler\rt{escape}").contains("1 candidate")
  expect selection_after("astronaut\r{left}").contains("3 Technicians")
}

test "she's asked for a region at the start, and it stays for the next person" {
  var visit = Visit.new()
  visit.state = App.new(visit.book, none)
  expect visit.press("").text().contains("Whose local names")
  screen = visit.press("{down}\rpilot\rncatraieiro\r").text()
  expect screen.contains("Region: Upper River") and screen.contains("catraieiro = canoe paddler")
  expect screen.contains("9331") and not screen.contains("8352")
}

test "changing the region withdraws what the old one's synonyms found" {
  var visit = Visit.new()
  expect visit.press("{ask_for_region}{down}\rcatraieiro\r\r").text().contains("Code:    9331")
  screen = visit.press("{ask_for_region}{down}\r").text()
  expect screen.contains("8352") and not screen.contains("9331")
  expect visit.press("{ask_for_region}{down}{escape}").text() == screen
  expect visit.press("{ask_for_region}{down}\r").text().contains("0 candidates")
}

test "the list shows what a note says, and the destination starts selected" {
  keys = "fishes for the family\r"
  expect selection_after(keys)
    .contains("6340 Subsistence fishers and gatherers  sent here by a note on 622")
  expect selection_after("{keys}{down}").contains("6222 River and lake fishers  excluded: see 6340")
  screen = screen_after("{keys}{each("", down)}")
  expect screen.contains("622 → 6340: Fishing mainly to feed") and not screen.contains("disagree")
}

test "it says so when notes send the words back and forth" {
  screen = screen_after("fishes for the family and sells the catch\r")
  expect screen.contains("The notes disagree")
  expect screen.contains("excluded: see 6340") and screen.contains("excluded: see 6222")
}

test "the candidates' differences are side by side" {
  screen = screen_after("boatman\r")
  expect cells(screen, "Power") == ["Power", "Engine", "Engine", "Paddle or pole"]
  expect cells(screen, "Earns") == ["Earns", "Wages", "Fares", "Fares"]
}

test "marking two candidates compares just those, until the list changes" {
  keys = "boatman\r{down} {down} "
  screen = screen_after(keys)
  expect cells(screen, "Power") == ["Power", "Engine", "Paddle or pole"]
    and cells(screen, "Earns") == []
  expect screen_after("{keys} ").contains("How they differ")
  expect not screen_after("{keys}t{escape}").contains("●")
}

test "the columns follow the selection" {
  expect screen_after("fisher, porter\r").contains("(1 to 3 of 4)")
  screen = screen_after("fisher, porter\r{down}{down}{down}")
  expect screen.contains("(2 to 4 of 4)") and cells(screen, "Earns").last() == "Wages"
}

test "Tab scrolls features that don't fit, and then returns to the list" {
  var visit = Visit.new((80, 14))
  expect cells(visit.press("boatman\r").text(), "Power") == []
  expect cells(visit.press("\t{down.repeat(9)}").text(), "Power") != []
  expect ui.highlighted_text(visit.press("\t{down}")).contains("8352")
}

test "it says so if no feature tells the candidates apart" {
  expect screen_after("pilot\rt").contains("No recorded feature tells these apart.")
}

test "u falls back to the candidates' nearest shared parent" {
  expect screen_after("fisher\r")
    .contains("Can't tell these 3 apart? u gives an incomplete record: 6 Farming")
  printed = record_after("fisher\ru")
  expect printed.starts_with(
    "Code:    6 Farming, forestry and fishery workers\nStatus:  INCOMPLETE\n"
  )
  expect printed.ends_with("2. Couldn't tell 6222, 6223, 6340 apart, so fell back to 6\n")
}

test "marks narrow the fallback, once there are two" {
  expect record_after("fisher\r {down} u")
    .starts_with("Code:    622 Fishery workers\nStatus:  INCOMPLETE")
  expect record_after("fisher\r u").starts_with("Code:    6 Farming")
}

test "with no shared parent, or no candidates, the words still print" {
  apart = record_after("boatman\ru")
  expect apart.starts_with("Code:    no code\nStatus:  INCOMPLETE\nWords:   boatman\n")
  expect apart.ends_with("8351, 8352, 9331 apart, and they share no parent\n")
  unknown = record_after("astronaut\ru")
  expect unknown.starts_with("Code:    no code\nStatus:  INCOMPLETE\nWords:   astronaut\n")
  expect unknown.ends_with("2. Found no candidates\n")
}

test "a lone candidate has no fallback" {
  screen = screen_after("trawler\ru")
  expect screen.contains("1 candidate") and not screen.contains("incomplete")
}

test "no keys or clicks break the screen, whatever its size" (
  columns: u8,
  rows: u8,
  choices: List<u8>,
) {
  var visit = Visit.new((Int(columns), Int(rows)))
  _ = visit.press("fisher, boatman")
  for choice in choices.first_items(40) {
    _ = visit.press_any(choice)
    if visit.state.browser is some(current) {
      expect current.inquiry.candidates.is_empty() or current.selected_code() is not none
    }
  }
}

test "whatever she presses, a record has her first words and is complete only for a detailed code" (
  choices: List<u8>,
) {
  var visit = Visit.new()
  _ = visit.press("Fisher, for the FAMILY\r")
  for choice in choices.first_items(40) {
    _ = visit.press_any(choice, avoided: ['n', 'p'])
    expect visit.state.confirmed is none
    finished = visit.state.browser?.proposed else continue
    lines = record.text(finished, visit.book).lines().map(line => Text(line))
    expect lines[2] == "Words:   Fisher, for the FAMILY"
    expect lines[5] == `  1. Searched for "Fisher, for the FAMILY"`

    // The sample's detailed codes are those that have four digits.
    expect (lines[1] == "Status:  complete") == (visit.book.tree.code(finished.code).size == 4)
  }
}

test "it says that notes disagree even if an earlier note on the code is undisputed" {
  var visit = Visit.with_notes(
    "8351,boatman,9333,Ashore.\n8351,boatman,8352,Small boats.\n8352,boatman,8351,Large boats.\n"
  )

  frame = visit.press("boatman\r{down}{down}")
  expect ui.highlighted_text(frame).contains("8351 Deckhands")
  expect frame.text().contains("8351 → 8352: Small boats.")
  expect frame.text().contains("The notes disagree")
}

table Crew | code: Str {
  deckhand | "8351"
  ferryman | "8352"
  paddler  | "9331"
  porter   | "9333"
}

type Sends = List<(Crew, Crew)> where it.size <= 6

fn comes_back(sends: [(Crew, Crew)], start: Crew) -> Bool {
  var reached = Set<Crew>()
  for _ in Crew.all {
    for (from, to) in sends {
      if from == start or reached.has(from) { reached.add(to) }
    }
  }

  reached.has(start)
}

test "it says that the notes disagree for just the codes that they lead back to" (drawn: Sends) {
  sends = drawn.filter(((from, to)) => from != to)
  rows = sends.map(((from, to)) => "{from.code},boatman,{to.code},Why.\n")
  var visit = Visit.with_notes(rows.join(""))
  var frame = visit.press("boatman porter\r")
  for _ in Crew.all {
    selected = visit.browser().selected_code().map(id => visit.book.tree.code(id))
    crew = Crew.all.first_where(each => each.code == selected) else panic("the words find the crew")
    expect frame.text().contains("The notes disagree") == comes_back(sends, crew)
    frame = visit.press(down)
  }
}

test "falling back to an excluded group says that it went against the note" {
  expect record_after("fisher for the family\r{down} {down} u")
    .ends_with("so fell back to 622, despite the note that sends it to 6340\n")
}

test "the last person's \"Printed\" isn't shown beside the next one's words" {
  var visit = Visit.new()
  visit.state.notice = "Printed 3152 Riverboat captains and pilots"
  expect visit.press("").text().contains("Printed 3152")
  expect not visit.press("boatman\re").text().contains("Printed")
}

test "whatever she presses, nothing says that a person in progress was printed" (
  choices: List<u8>,
) {
  var visit = Visit.new()
  visit.state.notice = "Printed 3152 Riverboat captains and pilots"
  _ = visit.press("boatman\r")
  for choice in choices.first_items(20) {
    expect not visit.press_any(choice).text().contains("Printed")
  }
}

const sentence = "Fishing mainly to feed the household is subsistence work. "

test "long notes don't push the features off the screen" {
  long = sentence.repeat(7)
  var visit = Visit.with_notes("622,family,6340,{long}\n6340,sells,6222,{long}\n")
  expect cells(visit.press("fisher, family, sells\r").text(), "Task") != []
}

test "with notes of any length, she sees the candidates, the features and how each note begins" {
  (first, second) = (sentence.repeat(each(1, 3, 40)), sentence.repeat(each(1, 3, 40)))
  var visit = Visit.with_notes("622,family,6340,{first}\n6340,sells,6222,{second}\n")
  visit.session = ui.Session.new((each(80, 200), each(24, 30, 60)))
  visit.state.region = "Upper River"
  screen = visit.press("mariscador, family, sells\r").text()
  expect screen.contains("excluded: see 6340") and screen.contains("excluded: see 6222")
  expect screen.contains("622 → 6340: Fishing") and screen.contains("6340 → 6222: Fishing")
  expect screen.contains("The notes disagree") and cells(screen, "Task") != []
}

fn rows_listed(screen: Str) -> Int {
  screen.lines().count(line => line.strip_prefix("│  ")?.get(0) is some('0'..='9'))
}

test "on 80 by 24, three candidates and a feature show, whatever else does" {
  note = sentence.repeat(each(1, 2, 40))
  var visit = Visit.with_notes("622,family,6340,{note}\n6340,sells,6222,{note}\n")
  visit.state.region = "Upper River"
  unused = each("", "zebra", "portr", List.filled_by(30, at => "portr{at}").join(" ") + " portr")
  _ = visit.press("mariscador {each("", "family", "family sells")} {unused}\r")
  for key in ["", down, down, "{home}{left}{left}", "t"] {
    screen = visit.press(key).text()
    expect rows_listed(screen) >= min(3, visit.browser().inquiry.candidates.size)
    expect cells(screen, "Task") != [] or visit.browser().inquiry.group is not none
    expect screen.contains("s suggests: portr → porter") == unused.contains("portr")
  }
}

test "c shows with the other keys, which still fit on two rows of 80" {
  help = screen_after(each("boatman\r", "boatman\rt", "astronaut\r")).lines()[22..].join(" ")
  expect help.starts_with("enter choose") and help.contains("c add code") and help.ends_with("quit")
}

test "on 80 by 24, three candidates show with the added one, whatever else does" {
  note = sentence.repeat(each(1, 40))
  var visit = Visit.with_notes("622,family,6340,{note}\n6340,sells,6222,{note}\n")
  visit.state.region = "Upper River"
  unused = each("", List.filled_by(30, at => "portr{at}").join(" ") + " portr")
  _ = visit.press("mariscador {each("", "family", "family sells")} {unused}\r")
  for code in ["6340", "9216", "5111", "933", "3152", "7115", "8351", "6221", "6222"] {
    for keys in ["c{code}\r", left] {
      frame = visit.press(keys)
      expect rows_listed(frame.text()) >= min(3, visit.browser().inquiry.candidates.size)
      expect ui.highlighted_text(frame).contains("{code} ")
    }
  }
}

test "\"which has narrower codes\" follows the chosen title, and not a note's destination" {
  (typed, rest) =
    each(("fishing for the family", ", despite the note that sends it to 6340"), ("fishing", ""))
  var visit = Visit.in_region()
  _ = visit.press("{typed}\rc622\r\r")
  expect visit.print().ends_with(". Chose 622 Fishery workers, which has narrower codes{rest}\n")
}
