// A Session runs the view with no terminal.
import ./sample

test "the screen lists the top groups" {
  book = sample.load()
  var state = App {}, session = ui.Session.new((80, 24))
  session.send_keys("\x1b[B")
  frame = session.render((edit provider) => with ui.View = edit provider { show(edit state, book) })
  expect frame.text().contains("3 Technicians")
  expect ui.highlighted_text(frame).trim() == "5 Service and sales workers"
}
