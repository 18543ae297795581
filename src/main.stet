// occufind FOLDER [--region NAME] [--records FILE]
//
// Finds the census code for a person's own words for their work.
import cli
import io
import sockets
import system
import tasks
import extra/term_ui as ui
import ./app { App }
import ./classification { Classification }
import ./failure { Failure }
import ./saving
import ./sheet
import ./synonyms { Region }
import ./tty { Tty }
import ./type_ahead { Typed }

// Finds the census code for a person's own words for their work, in the classification in FOLDER.
data Options {
  folder: cli.File,
  region: Text?,       // use this region's synonyms, and don't ask for one
  records: cli.File?,  // add each record to this file, and not to standard output
}

Options is cli.Cli {
  folder as "FOLDER", region as "-r --region NAME", records as "--records FILE"
}

type Outcome = ended(ui.Ending) | failed(Failure)

// Signals are caught with no break from the screen that confirms a record until it's been saved.
claim before saving.save(_, _, _) inside sockets.until_signal { Tty.show_screen returned _ }

fn load(folder: Path) -> Classification {
  classification.load(name => io.read("{folder}/{name}")) catch e {
    message: LogLine = match e {
      io.Error(problem) => "can't read the classification: {problem}"
      sheet.Mistake(at) => system.unquoted_line("{at.file}, line {at.line}: {at.message}")
    }

    fail Failure { message }
  }
}

fn named_region(options: Options, book: Classification) -> Region? {
  name = try options.region
  if book.synonyms.find_region(name) is some(region) { return region }
  known = if book.synonyms.regions.is_empty() { "none" } else { book.synonyms.regions.join(", ") }
  fail Failure {
    message: system.unquoted_line("there's no region {name}; synonyms.csv has {known}"),
  }
}

// The screen closes for a moment after each confirmation. That way each record is saved at once,
// and isn't lost if the program is killed later.
fn interview(edit held: Tty, edit state: App, book: Classification, records: Path?) -> ui.Ending {
  // Only a confirmed record is saved, and none is passed over.
  claim before saving.save(saved, _, _) {
    last App.take_confirmed returned some(finished) and identical(finished, saved)
  }

  claim before saving.save(_, _, destination) { identical(destination, records) }
  claim after App.take_confirmed returned some(_) { saving.save called }
  claim after Tty.show_screen returned _ { App.take_confirmed called }
  claim if succeeds { saving.save never failed }
  claim never uses Stdout except [saving.save, Tty.show_screen]
  claim never uses files except [saving.save]

  loop {
    ending = held.show_screen(edit state, book)
    finished = state.take_confirmed() else return ending
    type_ahead.collect_during(() => saving.save(finished, book, records))
    if ending is :interrupted or tasks.is_canceled() { return ending }
    state.announce_printed(finished, book)
  }
}

// Runs the interview until it ends or a signal stops it, and then gives the terminal back.
fn interview_until_stopped(edit state: App, book: Classification, records: Path?) -> ui.Ending {
  (ending, received) = sockets.until_signal([:int, :term, :hup, :quit], tty.time_to_stop, () => {
    var held = Tty.new()
    outcome = Outcome.ended(interview(edit held, edit state, book, records)) catch e { :failed(e) }

    // Ctrl-C during a save ends the program by the signal that a raw terminal doesn't send. This
    // comes first because it also limits the wait for a frozen terminal.
    if Typed.was_interrupted() { Signals.exit_with_signal(:int) }
    held.release()
    match outcome {
      :ended(last) => last
      :failed(e) => fail e
    }
  })

  // If a signal stopped the program, it exits by that signal once main has returned.
  signal = received else return ending
  Signals.exit_with_signal(signal)
  :interrupted
}

fn run(options: Options) -> ui.Ending {
  claim before interview(_, _, _, destination) { identical(destination, options.records?.path()) }
  claim never uses Stdout except [interview, Tty.release]
  claim never uses files except [files.read, io.open_appender, interview]

  book = load(options.folder.path())
  var state = App.new(book, named_region(options, book))
  records = options.records?.path()
  if records is some(path) { saving.check_file(path) }
  interview_until_stopped(edit state, book, records)
}

pub fn main() -> u8 {
  options = cli.read<Options>("occufind") catch e { return cli.report(e) }
  ending = run(options) catch e { return io.report(1, "occufind: {e.message}") }
  match ending {
    :quit => 0
    :interrupted => 130  // as a shell reports Ctrl-C
  }
}
