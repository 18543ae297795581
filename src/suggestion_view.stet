// Unused words, and the suggestions for them.
import extra/term_ui as ui
import extra/tui { Run }
import ./app { Browser }
import ./classification { Classification }
import ./search { Search }
import ./styles { bold, warning }
import ./suggestions { Suggestion }

// This goes above the candidates.
pub fn summary(found: Search, book: Classification, unused_rows: Size) {
  if found.unused.is_empty() { return }
  ui.column(height: :at_most(unused_rows), padding: (1, 0), () => {
    ui.text("Not used: {found.unused.map(word => word.spelling).join(", ")}", style: warning)
  })

  first = found.suggestions.first() else return
  key: List<Run> = [Run { text: " s", style: bold }, Run { text: " suggests: " }]
  ui.styled_text(key + describe(first, book), wraps: false)
}

pub fn show_list(edit browser: Browser, book: Classification, selected: Size) {
  found = browser.inquiry.search
  ui.label(" Heard: {found.typed}")
  ui.panel("What did they mean?", padding: (1, 0), () => {
    browser.select_suggestion(ui.list("suggestions", found.suggestions.size, selected, row => {
      ui.styled_text(describe(found.suggestions[row], book), wraps: false)
    }))
  })

  if ui.is_pressed(:enter, help: "take") { browser.take_suggestion(book, selected) }
}

// This goes above a record that's waiting to be confirmed.
pub fn warn_of_missed_note(found: Search, book: Classification) {
  first = found.suggestions.first_where(each => each.destination is not none) else return
  ui.column(padding: (1, 0), () => {
    ui.text(
      "A note would apply if a word were corrected. To do that, press Esc and then s.",
      style: warning,
    )
    ui.styled_text(describe(first, book), wraps: false)
  })
}

fn describe(suggestion: Suggestion, book: Classification) -> List<Run> {
  change = Run { text: "{suggestion.typed} → {suggestion.meant}" }
  code = suggestion.destination else return [change]
  [change, Run { text: "  leads to {book.tree.name(code)}", style: warning }]
}
