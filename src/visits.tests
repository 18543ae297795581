// Runs the view with no terminal, and reads its screens, for other tests to use.
import extra/term_ui as ui
import extra/tui
import ./app { App, Browser }
import ./classification { Classification }
import ./record
import ./sample
import ./view

pub const up = "\x1b[A"
pub const down = "\x1b[B"
pub const right = "\x1b[C"
pub const left = "\x1b[D"
pub const home = "\x1b[H"
pub const escape = "\x1b"
pub const ask_for_region = "\x12"
pub const clear_line = "\x15"

pub data Visit { book: Classification, session: ui.Session, state: App = App {} }

pub fn Visit.new(size: (Int, Int) = (80, 24)) -> Visit {
  Visit { book: sample.load(), session: ui.Session.new(size) }
}

pub fn Visit.in_region(region: Str = "Upper River") -> Visit {
  Visit { ..Visit.new(), state: App { region: Text(region) } }
}

// The sample, with these rows in place of its notes.
pub fn Visit.with_notes(rows: Str) -> Visit {
  Visit { ..Visit.new(), book: sample.load_with("notes.csv", :only_rows(rows)) }
}

// Types the keys, and returns the screen that follows.
pub fn Visit.press(edit self, keys: Str) -> tui.Frame {
  @session.send_keys(keys, uses_alt: false)
  @session.render((edit provider) => with ui.View = edit provider { view.show(edit @state, @book) })
}

// Like `press`, for one of the keys or clicks that the screen handles, apart from some letters.
pub fn Visit.press_any(edit self, choice: u8, avoided: [Char] = []) -> tui.Frame {
  events = @session.active_events()
    .filter(event => not (event is :key(:char(letter), _) and avoided.has(letter)))
  @session.send_event(events[choice % events.size])
  @press("")
}

pub fn Visit.browser(self) -> Browser { @state.browser else panic("no words were entered") }

pub fn Visit.offered_after(edit self, keys: Str) -> Text {
  _ = @press(keys)
  sample.offered(@browser().inquiry, @book)
}

// Types the keys and then `p`, which ends the visit, and returns the record that's confirmed.
pub fn Visit.print(edit self, keys: Str = "") -> Text {
  _ = @press("{keys}p")
  record.text(@state.confirmed else panic("nothing was confirmed"), @book)
}

fn frame_after(keys: Str) -> tui.Frame {
  var visit = Visit.new()
  visit.press(keys)
}

pub fn screen_after(keys: Str) -> Text { frame_after(keys).text() }

// Returns the last row that's highlighted, since the title bar is too.
pub fn selection_after(keys: Str) -> Text {
  ui.highlighted_text(frame_after(keys)).lines().last() else panic("nothing is highlighted")
}

pub fn record_after(keys: Str) -> Text {
  var visit = Visit.new()
  visit.print(keys)
}

// Returns the cells of the screen's row that begins with `name`.
pub fn cells(screen: Str, name: Str) -> List<Text> {
  line = screen.lines().first_where(each => each.starts_with("│ {name} ")) else return []
  line.replace("│", "")
    .split_text("  ")
    .map(cell => Text(cell.trim()))
    .filter(cell => not cell.is_empty())
}

// Returns a record's steps, without their numbers, the local names, the notes or the decision.
pub fn steps_taken(lines: [Str]) -> List<Text> {
  lines[5..lines.size - 1]
    .map(line => Text(line.cut_text(". ").1 else panic("a step has no number")))
    .filter(step => not step.starts_with("Read the local name") and not step.starts_with("A note"))
}
