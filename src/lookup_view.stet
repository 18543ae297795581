// The screen that asks for a code to add to the matches.
import extra/term_ui as ui
import ./app { Browser }
import ./classification { Classification }
import ./styles { warning }

pub fn show(edit browser: Browser, book: Classification) {
  ui.label(" Heard: {browser.inquiry.search.typed}")
  ui.column(height: :fill, gap: 1, padding: (1, 1), () => {
    ui.panel("Which code?", () => {
      if browser.edit_code((edit draft) => ui.text_input("code", edit draft)) {
        browser.submit_code(book)
      }
    })

    ui.text("Type a code or a group's code, and press Enter to add it to the matches.")
    if browser.screen is :lookup(asked) and asked.unknown is some(code) {
      ui.text("No code {code}", style: warning)
    }
  })
}
