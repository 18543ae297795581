// The screen on which the interviewer browses the candidates.
import extra/term_ui as ui
import extra/tui { Run, Style }
import ./app { Browser }
import ./classification { Classification }
import ./inquiry { Inquiry }
import ./tree { Id }

const dim = Style { dim: true }

pub fn show(edit browser: Browser, book: Classification) {
  heard_words(browser.inquiry)
  candidate_list(edit browser, book)
  if ui.is_pressed(:enter, help: "choose") { browser.choose(book) }
}

fn heard_words(current: Inquiry) {
  ui.styled_text(
    [
      Run { text: " Heard: ", style: dim },
      Run { text: current.search.typed, style: Style { bold: true } },
    ],
    wraps: false,
  )
}

fn candidate_list(edit browser: Browser, book: Classification) {
  count = browser.inquiry.candidates.size
  ui.panel(count.with_noun("candidate", "candidates"), height: :fill, () => {
    if count == 0 { return ui.text("Nothing in the index has these words.") }
    browser.selected = ui.list("candidates", count, browser.selected, row => {
      candidate_row(browser, book, browser.inquiry.candidates[row])
    })
  })
}

fn candidate_row(browser: Browser, book: Classification, code: Id) {
  ui.styled_text([Run { text: book.tree.name(code) }, reason(browser.inquiry, code)], wraps: false)
}

// Says why a candidate is in the list.
fn reason(current: Inquiry, code: Id) -> Run {
  found = current.search.match_for(code) else return Run { text: "" }
  Run { text: "  {found.reason()}", style: dim }
}
