// The terminal, from the first screen until the program gives it back.
//
// The library's screen closes after each confirmation, and would put the terminal back each time.
// It's kept raw and marking pastes instead, so that what she types between screens means the same.
import screen_io { ScreenIo }
import tasks
import terminal
import unix { InputMode }
import extra/term_ui as ui
import ./app { App }
import ./backlog { Unsent }
import ./classification { Classification }
import ./failure { Failure }
import ./type_ahead
import ./view

// How long the program has to finish after a signal such as SIGTERM.
pub const time_to_stop = 10s

// How much of that the terminal gets to catch up.
const time_to_catch_up = 1s

// How long a record waits for the terminal to close the screen.
const time_to_close = 100ms

// These ask a terminal to mark where a paste begins and ends, and to stop that. A screen does both
// itself, so they're only needed between two.
const mark_pastes = "\x1b[?2004h"
const stop_marking_pastes = "\x1b[?2004l"

pub unique type Tty { is_between_screens: Bool } must finish

pub fn Tty.new() -> Tty { Tty { is_between_screens: false } }

// Opens the screen, runs the view until she confirms a record or quits, and closes the screen. It
// doesn't use standard output, which may be a file of records.
pub fn Tty.show_screen(edit self, edit state: App, book: Classification) -> ui.Ending {
  @is_between_screens = false
  terminal.take_over_output(() => {
    ending = run_view(edit state, book)

    // A line break that's pasted before the next screen opens mustn't become Enter.
    @is_between_screens = state.confirmed is not none
    if @is_between_screens { Unsent.add(mark_pastes) }
    _ = tasks.limit_waits(time_to_close, backlog.send)
    ending
  }) catch e {
    fail Failure { message: "can't use the terminal: {e}" }
  }
}

// Lets the terminal catch up, and puts it back as it was. After a signal, it gets one more try.
pub fn Tty.release(take self) {
  claim never uses Stdout except [backlog.send]

  Tty { is_between_screens } = take self
  if is_between_screens { Unsent.add(stop_marking_pastes) }
  terminal.take_over_output(() => {
    if not backlog.send() { _ = tasks.uncanceled(time_to_catch_up, backlog.send) }
    _ = Terminal.set_input_mode(:normal)
  }) catch terminal.NoTerminal(_) {}
}

// If standard error is the terminal, this finishes closing the screen and ends raw mode, so that a
// message can be read there. No more keys are wanted after it.
pub fn make_way_for_error() {
  if not Terminal.is_terminal(:error) { return }
  _ = Terminal.set_input_mode(:normal)
  _ = Stderr.write(Unsent.take_all())
}

fn run_view(edit state: App, book: Classification) -> ui.Ending {
  // These two are provided outside ScreenOutput, so that they write to the real terminal.
  with Stdin = ScreenInput {}, Terminal = ScreenModes {} { run_view_into_backlog(edit state, book) }
}

fn run_view_into_backlog(edit state: App, book: Classification) -> ui.Ending {
  (ending, _) = with Stdout = ScreenOutput {} {
    terminal.full_screen(time_to_stop, screen => with ScreenIo = screen.io() {
      // Keys that follow a confirmation are for the next person's screen, and Esc is a key of its
      // own, however soon the next one comes.
      options = ui.Options { leaves_type_ahead: true, uses_alt: false }
      ui.run(edit state, options, (edit draft, edit provider) => with ui.View = edit provider {
        view.show(edit draft, book)
      })
    })
  }

  ending
}

type ScreenInput {}

ScreenInput is Stdin {
  forward read_into, open_file, stat_file

  // The backlog is sent while the screen waits for a key.
  fn read(self, max_bytes: Int) -> Stdin.read {
    tasks.cancel_when(
      () => type_ahead.replay_or_read(max_bytes),
      () => {
        if backlog.send() { _ = tasks.sleep(forever) }
      },
    )
  }
}

type ScreenModes {}

ScreenModes is Terminal {
  forward is_terminal, size, set_exit_sequence, redirect_output, restore_output

  fn set_input_mode(self, mode: InputMode) -> Terminal.set_input_mode {
    match mode {
      :full_screen => {}
      // At Ctrl-Z, the screen has to be gone before the shell takes over.
      :stopped => {
        Stdout.write(Unsent.take_all())
        _ = Stdout.flush()
      }
      // The terminal stays raw until it's released.
      else => return :done(mode)
    }

    Terminal.set_input_mode(mode)
  }
}

type ScreenOutput {}

ScreenOutput is Stdout {
  fn write(self, data: [u8]) { Unsent.add(data) }

  fn flush(self) -> Stdout.flush { :done }

  fn write_unbuffered(self, data: [u8], _more_ms: Int) -> Stdout.write_unbuffered {
    Unsent.add(data)
    :done
  }
}
