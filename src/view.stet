// What the screen shows, and what each key does.
import extra/term_ui as ui
import ./app { App }
import ./classification { Classification }
import ./tree

pub fn show(edit state: App, book: Classification) {
  groups = book.tree.categories[tree.root].children
  ui.panel(book.tree.name(tree.root), () => {
    state.selected = ui.list("groups", groups.size, state.selected, row => {
      ui.label(book.tree.name(groups[row]))
    })
  })

  if ui.is_pressed(:char('q'), mods: :ctrl, help: "quit") { ui.quit() }
  ui.key_help()
}
