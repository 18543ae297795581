// A finished inquiry, as it's printed.
import printf
import ./classification { Classification }
import ./inquiry { Record, Step }
import ./search { Search }
import ./tree { Id }

// Returns the record's lines, each of which ends in a line break.
pub fn text(finished: Record, book: Classification) -> Text {
  var lines: List<Text> = [
    "Code:    {code_name(finished, book)}",
    "Status:  {if finished.is_complete { "complete" } else { "INCOMPLETE" }}",
    "Words:   {finished.original_words}",
    "Region:  {finished.search.region else "none"}",
    "Route:",
  ]

  var steps = finished.route.flat_map(step => describe_step(step, book))
  steps.push(describe_decision(finished, book))
  for position, step in steps { lines.push("  {position + 1}. {step}") }

  // What was typed or loaded mustn't be able to add a line, or to command the terminal.
  lines.map(line => "{printf.replace_control_chars(line)}\n").join("")
}

pub fn code_name(finished: Record, book: Classification) -> Text {
  if finished.code == tree.root { "no code" } else { book.tree.name(finished.code) }
}

fn describe_step(step: Step, book: Classification) -> List<Text> {
  match step {
    :searched(found) => describe_search(found.value, book)
    :opened(group) => ["Opened {book.tree.name(group)}"]
    :returned_to_matches => ["Went back to the matches"]
  }
}

fn describe_search(found: Search, book: Classification) -> List<Text> {
  place = if found.region is some(region) { " in {region}" } else { "" }
  var lines: List<Text> = ["Searched for \"{found.typed}\"{place}"]
  for synonym in found.synonyms {
    lines.push("Read the local name \"{synonym.local.text}\" as \"{synonym.standard.text}\"")
  }

  for note in found.notes {
    lines.push(
      "A note on {book.tree.code(note.category)} offered {book.tree.code(note.destination)}: {note.text}"
    )
  }

  lines
}

fn describe_decision(finished: Record, book: Classification) -> Text {
  match finished.decision {
    :chosen => describe_choice(finished, book)
    :fallback(undecided) => describe_fallback(undecided, finished.code, book)
  }
}

fn describe_fallback(undecided: [Id], parent: Id, book: Classification) -> Text {
  if undecided.is_empty() { return "Found no candidates" }
  codes = undecided.map(code => book.tree.code(code)).join(", ")
  outcome = if parent == tree.root {
    "and they share no parent"
  } else {
    "so fell back to {book.tree.code(parent)}"
  }

  "Couldn't tell {codes} apart, {outcome}"
}

fn describe_choice(finished: Record, book: Classification) -> Text {
  var line = "Chose {book.tree.name(finished.code)}"
  if finished.search.match_for(finished.code) is some(found) {
    line.add(", found by {found.reason()}")
  }

  if finished.search.note_sending_to(finished.code) is some(note) {
    line.add(", following the note on {book.tree.code(note.category)}")
  }

  for note in finished.search.notes_excluding(book, finished.code) {
    line.add(", despite the note that sends it to {book.tree.code(note.destination)}")
  }

  if not finished.is_complete { line.add(", which has narrower codes") }
  line
}
