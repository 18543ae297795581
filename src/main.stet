// occufind FOLDER
//
// Finds the census code for a person's own words for their work.
import cli
import io
import screen_io { ScreenIo }
import system
import terminal
import extra/term_ui as ui
import ./app { App }
import ./classification { Classification }
import ./sheet
import ./view

// Finds the census code for a person's own words for their work, in the classification in FOLDER.
data Options { folder: cli.File }

Options is cli.Cli { folder as "FOLDER" }

// How long the program has to finish after a signal such as SIGTERM.
const time_to_stop = 5s

type Failure { message: LogLine }

fn load(folder: Path) -> Classification {
  classification.load(name => io.read_text("{folder}/{name}")) catch e {
    message: LogLine = match e {
      io.Error(problem) => "can't read the classification: {problem}"
      sheet.Mistake(at) => system.unquoted_line("{at.file}, line {at.line}: {at.message}")
    }

    fail Failure { message }
  }
}

// Takes over the terminal, runs the view until it ends, and then puts the terminal back.
fn run_on_screen(edit state: App, book: Classification) -> ui.Ending {
  (ending, received) = terminal.full_screen(time_to_stop, screen => with ScreenIo = screen.io() {
    ui.run(edit state, (edit draft, edit provider) => with ui.View = edit provider {
      view.show(edit draft, book)
    })
  }) catch e {
    fail Failure { message: "can't use the terminal: {e}" }
  }

  // If a signal stopped the program, it exits by that signal once main has returned.
  if received is some(signal) { Signals.exit_with_signal(signal) }
  ending
}

fn run(options: Options) -> ui.Ending {
  book = load(options.folder.path())
  var state = App {}
  run_on_screen(edit state, book)
}

fn main() -> u8 {
  options = cli.read<Options>("occufind") catch e { return cli.report(e) }
  ending = run(options) catch failure { return io.report(1, "occufind: {failure.message}") }
  match ending {
    :quit => 0
    :interrupted => 130  // as a shell reports Ctrl-C
  }
}
