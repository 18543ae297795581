// occufind FOLDER [--region NAME] [--records FILE]
//
// Finds the census code for a person's own words for their work.
import cli
import io
import screen_io { ScreenIo }
import sockets
import system
import tasks
import terminal
import extra/term_ui as ui
import ./app { App }
import ./backlog { Backlog, Unsent }
import ./classification { Classification }
import ./failure { Failure }
import ./record
import ./saving
import ./sheet
import ./synonyms { Region }
import ./type_ahead { TypeAhead, Typed }
import ./view

// Finds the census code for a person's own words for their work, in the classification in FOLDER.
data Options {
  folder: cli.File,
  region: Text?,       // use this region's synonyms, and don't ask for one
  records: cli.File?,  // add each record to this file, and not to standard output
}

Options is cli.Cli {
  folder as "FOLDER", region as "-r --region NAME", records as "--records FILE"
}

// How long the program has to finish after a signal such as SIGTERM.
const time_to_stop = 10s

// How long the terminal then has to catch up.
const last_wait = 1s

// How long a record waits for the terminal to close the screen.
const time_to_close = 100ms

// These ask a terminal to mark where a paste begins and ends, and to stop that. A screen does both
// itself, so they're only needed between two.
const mark_pastes = "\x1b[?2004h"
const stop_marking_pastes = "\x1b[?2004l"

// Signals are caught with no break from the screen that confirms a record until it's been printed.
claim before saving.save(_, _, _) inside sockets.until_signal { run_on_screen returned _ }

fn load(folder: Path) -> Classification {
  classification.load(name => io.read("{folder}/{name}")) catch e {
    message: LogLine = match e {
      io.Error(problem) => "can't read the classification: {problem}"
      sheet.Mistake(at) => system.unquoted_line("{at.file}, line {at.line}: {at.message}")
    }

    fail Failure { message }
  }
}

fn named_region(options: Options, book: Classification) -> Region? {
  name = try options.region
  if book.synonyms.find_region(name) is some(region) { return region }
  known = if book.synonyms.regions.is_empty() { "none" } else { book.synonyms.regions.join(", ") }
  fail Failure {
    message: system.unquoted_line("there's no region {name}; synonyms.csv has {known}"),
  }
}

// Opens the screen, runs the view until it ends, and closes the screen. The terminal stays raw
// until `release_terminal`. The screen doesn't use standard output, which may be a file of records.
fn run_on_screen(edit state: App, book: Classification) -> ui.Ending {
  terminal.take_over_output(() => {
    ending = with Stdin = backlog.ScreenInput {}, Terminal = backlog.ScreenModes {} {
      run_view(edit state, book)
    }

    // A line break that's pasted before the next screen opens mustn't become Enter.
    if state.confirmed is not none { Unsent.add(mark_pastes) }
    _ = tasks.limit_waits(time_to_close, backlog.send)
    ending
  }) catch e {
    fail Failure { message: "can't use the terminal: {e}" }
  }
}

fn run_view(edit state: App, book: Classification) -> ui.Ending {
  (ending, _) = with Stdout = backlog.ScreenOutput {} {
    terminal.full_screen(time_to_stop, screen => with ScreenIo = screen.io() {
      // Keys that follow a confirmation are for the next person's screen, and Esc is a key of its
      // own, however soon the next one comes.
      options = ui.Options { leaves_type_ahead: true, uses_alt: false }
      ui.run(edit state, options, (edit draft, edit provider) => with ui.View = edit provider {
        view.show(edit draft, book)
      })
    })
  }

  ending
}

// Lets the terminal catch up, and puts it back as it was. After a signal, it gets one more try.
fn release_terminal() {
  claim never uses Stdout except [backlog.send]

  // Ctrl-C during a save ends the program by the signal that a raw terminal doesn't send.
  if Typed.was_interrupted() { Signals.exit_with_signal(:int) }
  terminal.take_over_output(() => {
    if not backlog.send() { _ = tasks.uncanceled(last_wait, backlog.send) }
    _ = Terminal.set_input_mode(:normal)
  }) catch terminal.NoTerminal(_) {}
}

// The screen closes for a moment after each confirmation. That way each record is printed at once,
// and isn't lost if the program is killed later.
fn interview(edit state: App, book: Classification, records: Path?) -> ui.Ending {
  // Only a confirmed record is printed, and none is passed over.
  claim before saving.save(printed, _, _) {
    last App.take_confirmed returned some(finished) and identical(finished, printed)
  }

  claim before saving.save(_, _, destination) { identical(destination, records) }
  claim after App.take_confirmed returned some(_) { saving.save called }
  claim after run_on_screen returned _ { App.take_confirmed called }
  claim if succeeds { saving.save never failed }
  claim never uses Stdout except [saving.save, run_on_screen]
  claim never uses files except [saving.save]

  loop {
    ending = with Stdin = type_ahead.Replay {} { run_on_screen(edit state, book) }
    finished = state.take_confirmed() else return ending
    with Stdout = backlog.RecordOutput {}, Stderr = backlog.RecordErrors {} {
      type_ahead.collect_during(() => saving.save(finished, book, records)) catch e {
        Unsent.add(stop_marking_pastes)
        fail e
      }
    }

    if ending is :interrupted or tasks.is_canceled() {
      Unsent.add(stop_marking_pastes)
      return ending
    }

    remark = if finished.is_complete { "" } else { " (incomplete)" }
    state.notice = "Printed {record.code_name(finished, book)}{remark}"
  }
}

fn run(options: Options) -> ui.Ending {
  claim before interview(_, _, destination) { identical(destination, options.records?.path()) }
  claim never uses Stdout except [interview, release_terminal]
  claim never uses files except [files.read, io.open_appender, interview]

  book = load(options.folder.path())
  var state = App.new(book, named_region(options, book))
  records = options.records?.path()
  if records is some(path) { saving.check_file(path) }
  (ending, received) = sockets.until_signal([:int, :term, :hup, :quit], time_to_stop, () => {
    with Unsent = Backlog {}, Typed = TypeAhead {} {
      last = interview(edit state, book, records) catch e {
        release_terminal()
        fail e
      }

      release_terminal()
      last
    }
  })

  // If a signal stopped the program, it exits by that signal once main has returned.
  signal = received else return ending
  Signals.exit_with_signal(signal)
  :interrupted
}

pub fn main() -> u8 {
  options = cli.read<Options>("occufind") catch e { return cli.report(e) }
  ending = run(options) catch e { return io.report(1, "occufind: {e.message}") }
  match ending {
    :quit => 0
    :interrupted => 130  // as a shell reports Ctrl-C
  }
}
