// The screen on which the interviewer browses the candidates.
import extra/term_ui as ui
import extra/tui { Run, Style }
import ./app { Browser }
import ./classification { Classification }
import ./comparison_view
import ./inquiry { Inquiry, Record }
import ./notes { Note }
import ./record
import ./row_budget { RowBudget }
import ./search { Search }
import ./styles { bold, dim, warning }
import ./suggestion_view
import ./tree { Id }

const recommended = Style { color: :green }

pub fn show(edit browser: Browser, book: Classification) {
  ui.with_size((_, rows) => show_in_rows(edit browser, book, rows))
}

fn show_in_rows(edit browser: Browser, book: Classification, rows: Int) {
  found = browser.inquiry.search
  budget = RowBudget(rows, found.value)
  heard_words(browser.inquiry)
  suggestion_view.summary(found.value, book, budget.unused_rows)
  candidate_list(edit browser, book, budget.list_share)
  if browser.selected_code() is some(code) {
    selection_details(found.value, book, code, budget)
    comparison_view.show(browser, book, budget.comparison_share)
  }

  if browser.fallback(book) is some(finished) {
    fallback_line(browser, book, finished)
    if ui.is_pressed(:char('u')) { browser.give_up(book) }
  }

  if ui.is_pressed(:enter, help: "choose") { browser.choose(book) }
  if ui.is_pressed(:char(' '), help: "mark") { browser.toggle_mark() }
  if ui.is_pressed(:right, help: "narrower") { browser.go_narrower(book) }
  if ui.is_pressed(:left, help: "broader") { browser.go_broader(book) }
  if ui.is_pressed(:tab, help: "features") {
    ui.focus(if ui.has_focus("features") { "candidates" } else { "features" })
  }

  if ui.is_pressed(:char('s')) { browser.show_suggestions() }
  if ui.is_pressed(:char('c'), help: "add code") { browser.ask_for_code() }
  if ui.is_pressed(:char('t'), help: "top") { browser.open(book, tree.root) }
  if browser.inquiry.group is not none and ui.is_pressed(:escape, help: "matches") {
    browser.return_to_matches(book)
  }
}

fn heard_words(current: Inquiry) {
  labeled(" Heard: ", Run { text: current.search.typed, style: bold })
  meanings =
    current.search.synonyms.map(synonym => "{synonym.local.text} = {synonym.standard.text}")
  if not meanings.is_empty() {
    labeled(" Local: ", Run { text: meanings.join("; "), style: Style { color: :cyan } })
  }
}

fn labeled(label: Str, content: Run) {
  ui.styled_text([Run { text: label, style: dim }, content], wraps: false)
}

fn candidate_list(edit browser: Browser, book: Classification, share: u16) {
  count = browser.inquiry.candidates.size
  title = if browser.inquiry.group is some(group) {
    book.tree.name(group)
  } else {
    count.with_noun("candidate", "candidates")
  }

  ui.panel(title, height: :weighted(share), () => {
    if count == 0 {
      return ui.text("Nothing in the index has these words. Try others, or browse from the top.")
    }

    browser.selected = ui.list("candidates", count, browser.selected, row => {
      candidate_row(browser, book, browser.inquiry.candidates[row])
    })
  })
}

fn candidate_row(browser: Browser, book: Classification, code: Id) {
  mark = if browser.marked.has(code) { "●" } else { " " }
  arrow = if book.tree.is_group(code) { " →" } else { "" }
  ui.styled_text(
    [Run { text: "{mark} {book.tree.name(code)}{arrow}" }, reason(browser.inquiry, book, code)],
    wraps: false,
  )
}

// Says why a candidate is in the list, or why it may not belong there.
fn reason(current: Inquiry, book: Classification, code: Id) -> Run {
  found = current.search
  if found.notes_excluding(book, code).first() is some(note) {
    return Run { text: "  excluded: see {book.tree.code(note.destination)}", style: warning }
  }

  if found.note_sending_to(code) is some(note) {
    return Run {
      text: "  sent here by a note on {book.tree.code(note.category)}",
      style: recommended,
    }
  }

  if found.match_for(code) is some(entry) { return Run { text: "  {entry.reason()}", style: dim } }
  Run { text: if current.added.has(code) { "  added by code" } else { "" }, style: dim }
}

fn selection_details(found: Search, book: Classification, code: Id, budget: RowBudget) {
  ui.column(padding: (1, 0), () => {
    groups =
      book.tree.lineage(book.tree.categories[code].parent).map(group => book.tree.name(group))
    ui.label(if groups.is_empty() { "A top group" } else { "In {groups.join(" ‹ ")}" }, style: dim)

    (sending, excluding) = (found.note_sending_to(code), found.notes_excluding(book, code))
    has_pair = sending is not none and not excluding.is_empty()
    max_rows = if has_pair { budget.paired_note_rows } else { budget.lone_note_rows }
    if sending is some(note) { show_note(note, book, recommended, max_rows) }

    disputed = excluding.first_where(note => note.is_contradicted(book.tree, found.notes, code))
    note = disputed else excluding.first() else return
    show_note(note, book, warning, max_rows)
    if disputed is not none {
      ui.text("The notes disagree, so ask which is the main work.", style: warning)
    }
  })
}

fn show_note(note: Note, book: Classification, style: Style, max_rows: Size) {
  text = "{book.tree.code(note.category)} → {book.tree.code(note.destination)}: {note.text}"
  ui.column(height: :at_most(max_rows), () => ui.text(text, style: style))
}

fn fallback_line(browser: Browser, book: Classification, finished: Record) {
  count = browser.compared().size
  question = if count == 0 { "Nothing fits?" } else { "Can't tell these {count} apart?" }
  ui.styled_text(
    [
      Run { text: " {question} " },
      Run { text: "u", style: bold },
      Run { text: " gives an incomplete record: " },
      Run { text: record.code_name(finished, book), style: warning },
    ],
    wraps: false,
  )
}
