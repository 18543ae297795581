// A finished inquiry, as it's printed.
import printf
import ./classification { Classification }
import ./inquiry { Record, Step }
import ./search { Search }
import ./tree { Id }

// How many lines come before the route's first step.
const heading_size = 5

// Returns the record's lines, each of which ends in a line break.
pub fn text(finished: Record, book: Classification) -> Text {
  claim prints(result, record_lines(finished, book))
  claim not result.has('\r')

  printable(record_lines(finished, book))
}

// How many of a file's last bytes are enough for `cut_off_warning`.
pub const ending_size = 3

// Returns what has to come between a file that ends like this and its next record. A whole record
// is followed by a blank line, which an editor may have changed to CR LF.
pub fn cut_off_warning(ending: [u8]) -> Text {
  if ending.is_empty() { return "" }
  warning = "CUT OFF: the record above isn't whole.\n\n"
  ended = ending.strip_suffix("\r\n") else ending.strip_suffix("\n") else return "\n{warning}"
  if ended.is_empty() or ended.ends_with("\n") { "" } else { warning }
}

// Whether `printed` is just these lines, with their control characters replaced.
spec fn prints(printed: Str, wanted: [Text]) -> Bool {
  parts = printed.parts('\n')
  parts.size == wanted.size + 1
    and parts[wanted.size] == ""
    and every at, line in wanted { parts[at] == printf.replace_control_chars(line) }
}

// What was typed or loaded mustn't be able to add a line, or to command the terminal.
fn printable(wanted: [Text]) -> Text {
  claim prints(result, wanted)
  claim not result.has('\r')

  var printed = ""
  for line in wanted {
    safe = printf.replace_control_chars(line)
    proof one_more_line(printed.bytes, safe.bytes)
    printed.add("{safe}\n")
  }

  printed
}

// Adding a line to whole lines leaves those as they were.
proof fn one_more_line(before: [u8], line: [u8]) {
  require before.is_empty() or before[before.size - 1] == '\n'
  require not line.has('\n')
  claim (before + line + ['\n']).parts('\n')
    == before.parts('\n')[..before.parts('\n').size - 1] + [line, ""]
}

fn record_lines(finished: Record, book: Classification) -> List<Text> {
  claim result.size == heading_size + line_count(finished.route) + 1
  claim result[0]
    == if finished.code == tree.root {
      "Code:    no code"
    } else {
      "Code:    {book.tree.categories[finished.code].code} {book.tree.categories[finished.code].title}"
    }

  claim result[1] == if finished.is_complete { "Status:  complete" } else { "Status:  INCOMPLETE" }
  claim result[2] == "Words:   {finished.original_words}"

  // Each step has a numbered line of its own, in the order that she took them.
  claim every at, step in finished.route {
    above = line_count(finished.route[..at])
    result.get(heading_size + above) == "  {above + 1}. {headline(step, book)}"
  }

  var lines: List<Text> = [
    "Code:    {code_name(finished, book)}",
    "Status:  {if finished.is_complete { "complete" } else { "INCOMPLETE" }}",
    "Words:   {finished.original_words}",
    "Region:  {finished.search.region else "none"}",
    "Route:",
  ]

  var steps = describe_route(finished.route, book)
  steps.push(describe_decision(finished, book))
  for position, step in steps { lines.push("  {position + 1}. {step}") }
  lines
}

// A search is followed by a line for each local name and each note that it used.
spec fn line_count(steps: [Step]) -> Int {
  steps.sum(step => if step is :searched(found) {
    1 + found.synonyms.size + found.notes.size
  } else {
    1
  })
}

fn describe_route(route: [Step], book: Classification) -> List<Text> {
  claim result.size == line_count(route)
  claim every at, step in route { result.get(line_count(route[..at])) == headline(step, book) }

  var steps = List<Text>()
  for step in route {
    steps.push(headline(step, book))
    if step is :searched(found) { steps.append(describe_findings(found.value, book)) }
  }

  steps
}

pub fn code_name(finished: Record, book: Classification) -> Text {
  if finished.code == tree.root { "no code" } else { book.tree.name(finished.code) }
}

fn headline(step: Step, book: Classification) -> Text {
  claim if step is :searched(found) { result.starts_with("Searched for \"{found.typed}\"") }
  claim if step is :corrected(taken) {
    result == "Corrected \"{taken.typed}\" to \"{taken.meant}\""
  }

  claim if step is :looked_up(code) and code != tree.root {
    result == "Looked up {book.tree.categories[code].code} {book.tree.categories[code].title}"
  }

  claim if step is :opened(group) { result.ends_with(book.tree.categories[group].title) }

  match step {
    :searched(found) => {
      place = if found.region is some(region) { " in {region}" } else { "" }
      "Searched for \"{found.typed}\"{place}"
    }
    :corrected(taken) => "Corrected \"{taken.typed}\" to \"{taken.meant}\""
    :looked_up(code) => "Looked up {book.tree.name(code)}"
    :opened(group) => "Opened {book.tree.name(group)}"
    :returned_to_matches => "Went back to the matches"
  }
}

fn describe_findings(found: Search, book: Classification) -> List<Text> {
  claim result.size == found.synonyms.size + found.notes.size

  var lines = List<Text>()
  for synonym in found.synonyms {
    lines.push("Read the local name \"{synonym.local.text}\" as \"{synonym.standard.text}\"")
  }

  for note in found.notes {
    lines.push(
      "A note on {book.tree.code(note.category)} offered {book.tree.code(note.destination)}: {note.text}"
    )
  }

  lines
}

fn describe_decision(finished: Record, book: Classification) -> Text {
  match finished.decision {
    :chosen => describe_choice(finished, book)
    :fallback(undecided) =>
      describe_fallback(undecided, finished.code, book) + overruled_notes(finished, book)
  }
}

fn describe_fallback(undecided: [Id], parent: Id, book: Classification) -> Text {
  if undecided.is_empty() { return "Found no candidates" }
  codes = undecided.map(code => book.tree.code(code)).join(", ")
  outcome = if parent == tree.root {
    "and they share no parent"
  } else {
    "so fell back to {book.tree.code(parent)}"
  }

  "Couldn't tell {codes} apart, {outcome}"
}

fn describe_choice(finished: Record, book: Classification) -> Text {
  // Anywhere else, these words would seem to be about another code.
  claim if not finished.is_complete {
    result.starts_with("Chose {book.tree.name(finished.code)}, which has narrower codes")
  }

  var line = "Chose {book.tree.name(finished.code)}"
  if not finished.is_complete { line.add(", which has narrower codes") }
  if finished.search.match_for(finished.code) is some(found) {
    line.add(", found by {found.reason()}")
  }

  if finished.search.note_sending_to(finished.code) is some(note) {
    line.add(", following the note on {book.tree.code(note.category)}")
  }

  line.add(overruled_notes(finished, book))
  line
}

fn overruled_notes(finished: Record, book: Classification) -> Text {
  finished.search.notes_excluding(book, finished.code)
    .map(note => ", despite the note that sends it to {book.tree.code(note.destination)}")
    .join("")
}
