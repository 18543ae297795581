import ./visits {
  Visit, ask_for_region, clear_line, down, escape, screen_after, selection_after, up,
}

// Her words.

test "blank words start nothing" {
  expect screen_after("  \r").contains("What work do they do?")
}

test "e edits the words, and Esc leaves them as they were" {
  expect screen_after("pilot\re").contains("keep the first words: pilot")
  expect selection_after("boatman\r{down}e{clear_line}fisher\r").contains("6222")
  expect screen_after("pilot\re boat{escape}").lines()[1].trim() == "Heard: pilot"
}

test "n starts on the next person" {
  screen = screen_after("pilot\rn")
  expect screen.contains("What work do they do?") and not screen.contains("pilot")
}

// The region.

test "she's asked for a region at the start, and it stays for the next person" {
  var visit = Visit.new()
  visit.state = App.new(visit.book, none)
  expect visit.press("").text().contains("Whose local names")
  screen = visit.press("{down}\rpilot\rncatraieiro\r").text()
  expect screen.contains("Region: Upper River") and screen.contains("catraieiro = canoe paddler")
  expect screen.contains("9331") and not screen.contains("8352")
}

test "changing the region withdraws what the old one's synonyms found" {
  var visit = Visit.new()
  expect visit.press("{ask_for_region}{down}\rcatraieiro\r\r").text().contains("Code:    9331")
  screen = visit.press("{ask_for_region}{down}\r").text()
  expect screen.contains("8352") and not screen.contains("9331")
  expect visit.press("{ask_for_region}{down}{escape}").text() == screen
  expect visit.press("{ask_for_region}{down}\r").text().contains("0 candidates")
}

test "with \"No region\", a local name is unused, and the record says so" {
  var visit = Visit.in_region()
  rows = visit.press("mariscador\r{ask_for_region}")
    .text()
    .lines()
    .filter(line => line.starts_with("│"))
    .map(line => Text(line.replace("│", "").trim()))
  expect rows.filter(row => not row.is_empty()) == ["No region", "Upper River", "Estuary", "Lakes"]
  screen = visit.press("{up}\r").text()
  expect screen.lines()[0].contains("Region: none") and screen.contains("0 candidates")
  expect screen.contains("Not used: mariscador")
  expect visit.print("u").lines()[3..] == [
    "Region:  none",
    "Route:",
    `  1. Searched for "mariscador" in Upper River`,
    `  2. Read the local name "mariscador" as "fisher"`,
    `  3. Searched for "mariscador"`,
    "  4. Found no candidates",
  ]
}

// Confirming a record.

test "Enter shows the record, and only p confirms it" {
  var visit = Visit.new()
  expect visit.press("boatman\r{down}\r\r\r").text().contains("Code:    8352 Motor canoe")
  expect visit.state.confirmed is none and not visit.session.has_quit()
  expect ui.highlighted_text(visit.press(escape)).contains("8352")
  _ = visit.press("{down}\rp")
  expect visit.state.confirmed?.code == visit.book.tree.find("9331") and visit.session.has_quit()
}

test "whatever she presses, a record has her first words and is complete only for a detailed code" (
  choices: List<u8>,
) {
  var visit = Visit.new()
  _ = visit.press("Fisher, for the FAMILY\r")
  for choice in choices.first_items(40) {
    _ = visit.press_any(choice, avoided: ['n', 'p'])
    expect visit.state.confirmed is none
    some(:proposal(finished)) = visit.state.browser?.screen else continue
    lines = record.text(finished, visit.book).lines().map(line => Text(line))
    expect lines[2] == "Words:   Fisher, for the FAMILY"
    expect lines[5] == `  1. Searched for "Fisher, for the FAMILY"`

    // The sample's detailed codes are those that have four digits.
    expect (lines[1] == "Status:  complete") == (visit.book.tree.code(finished.code).size == 4)
  }
}

test "the last person's \"Printed\" isn't shown beside the next one's words" {
  var visit = Visit.new()
  visit.state.notice = "Printed 3152 Riverboat captains and pilots"
  expect visit.press("").text().contains("Printed 3152")
  expect not visit.press("boatman\re").text().contains("Printed")
}

test "whatever she presses, nothing says that a person in progress was printed" (
  choices: List<u8>,
) {
  var visit = Visit.new()
  visit.state.notice = "Printed 3152 Riverboat captains and pilots"
  _ = visit.press("boatman\r")
  for choice in choices.first_items(20) {
    expect not visit.press_any(choice).text().contains("Printed")
  }
}

// Every screen.

test "no keys or clicks break the screen, whatever its size" (
  columns: u8,
  rows: u8,
  choices: List<u8>,
) {
  var visit = Visit.new((Int(columns), Int(rows)))
  _ = visit.press("fisher, boatman")
  for choice in choices.first_items(40) {
    _ = visit.press_any(choice)
    if visit.state.browser is some(current) {
      expect current.inquiry.candidates.is_empty() or current.selected_code() is not none
    }
  }
}
