// Which screen is shown, and the screens other than the list of candidates.
import extra/term_ui as ui
import extra/tui { Style }
import ./app { App }
import ./browser_view
import ./classification { Classification }
import ./inquiry { Record }
import ./lookup_view
import ./record
import ./suggestion_view

// This runs again after every key, so it changes the state only inside a handler.
pub fn show(edit state: App, book: Classification) {
  title_bar(state)
  if state.region_row is some(row) {
    region_screen(edit state, book, row)
  } else if state.browser is none or state.is_rewording {
    words_screen(edit state, book)
  } else {
    browser_screen(edit state, book)
  }

  if state.region_row is none and ui.is_pressed(:char('r'), mods: :ctrl, help: "region") {
    state.ask_for_region(book)
  }

  if ui.is_pressed(:char('q'), mods: :ctrl, help: "quit") { ui.quit() }
  ui.key_help()
}

fn title_bar(state: App) {
  style = Style { reverse: true }
  ui.row(style: style, () => {
    ui.label(" Occupation Code Finder", style: style, width: :fill)
    ui.label("Region: {state.region else "none"} ", style: style)
  })
}

fn region_screen(edit state: App, book: Classification, selected: Size) {
  choices = app.region_choices(book)
  ui.panel("Whose local names should apply?", () => {
    state.region_row =
      ui.list("regions", choices.size, selected, row => { ui.label(choices[row] else "No region") })
  })

  if ui.is_pressed(:enter, help: "choose") { state.set_region(book, choices[selected]) }
  if ui.is_pressed(:escape, help: "back") { state.region_row = none }
}

fn words_screen(edit state: App, book: Classification) {
  ui.column(height: :fill, gap: 1, padding: (1, 1), () => {
    ui.panel(if state.is_rewording { "Try other words" } else { "What work do they do?" }, () => {
      if ui.text_input("words", edit state.draft) { state.submit_words(book) }
    })

    if state.browser is some(current) {
      ui.text("The record will keep the first words: {current.inquiry.original_words}")
    } else {
      ui.text("Type the person's own words, and press Enter.")
      ui.text(state.notice, style: Style { color: :green })
    }
  })

  if state.is_rewording and ui.is_pressed(:escape, help: "back") { state.is_rewording = false }
}

fn browser_screen(edit state: App, book: Classification) {
  edit current = state.browser else return
  match current.screen {
    :candidates => {
      browser_view.show(edit current, book)
      if ui.is_pressed(:char('e'), help: "edit words") { state.start_rewording() }
      if ui.is_pressed(:char('n'), help: "next person") { state.start_next_person() }
      return
    }
    :proposal(finished) => record_screen(edit state, book, finished)
    :suggestions(row) => suggestion_view.show_list(edit current, book, row)
    :lookup(_) => lookup_view.show(edit current, book)
  }

  if ui.is_pressed(:escape, help: "back") { state.back_out() }
}

fn record_screen(edit state: App, book: Classification, finished: Record) {
  suggestion_view.warn_of_missed_note(finished.search.value, book)
  ui.panel("Print this record?", padding: (1, 0), () => {
    ui.scroll("record", () => ui.text(record.text(finished, book)))
  })

  // This isn't Enter, so that holding that key down can't print the first candidate.
  if ui.is_pressed(:char('p'), help: "print") {
    state.confirm()
    ui.quit()
  }
}
