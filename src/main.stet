// occufind FOLDER [--region NAME] [--records FILE]
//
// Finds the census code for a person's own words for their work.
import cli
import io
import screen_io { ScreenIo }
import sockets
import system
import tasks
import terminal
import extra/term_ui as ui
import ./app { App }
import ./backlog { Backlog, Unsent }
import ./classification { Classification }
import ./inquiry { Record }
import ./record
import ./sheet
import ./synonyms { Region }
import ./type_ahead { TypeAhead, Typed }
import ./view

// Finds the census code for a person's own words for their work, in the classification in FOLDER.
data Options {
  folder: cli.File,
  region: Text?,       // use this region's synonyms, and don't ask for one
  records: cli.File?,  // add each record to this file, and not to standard output
}

Options is cli.Cli {
  folder as "FOLDER", region as "-r --region NAME", records as "--records FILE"
}

// How long the program has to finish after a signal such as SIGTERM.
const time_to_stop = 10s

// How long a record then waits for a slow reader, or for its turn at the file.
const last_wait = 1s

// How long a record waits for the terminal to close the screen.
const time_to_close = 100ms

// These ask a terminal to mark where a paste begins and ends, and to stop that. A screen does both
// itself, so they're only needed between two.
const mark_pastes = "\x1b[?2004h"
const stop_marking_pastes = "\x1b[?2004l"

type Failure { message: LogLine }

// Signals are caught with no break from the screen that confirms a record until it's been printed.
claim before print_record(_, _, _) inside sockets.until_signal { run_on_screen returned _ }

fn load(folder: Path) -> Classification {
  classification.load(name => io.read("{folder}/{name}")) catch e {
    message: LogLine = match e {
      io.Error(problem) => "can't read the classification: {problem}"
      sheet.Mistake(at) => system.unquoted_line("{at.file}, line {at.line}: {at.message}")
    }

    fail Failure { message }
  }
}

fn named_region(options: Options, book: Classification) -> Region? {
  name = try options.region
  if book.synonyms.find_region(name) is some(region) { return region }
  known = if book.synonyms.regions.is_empty() { "none" } else { book.synonyms.regions.join(", ") }
  fail Failure {
    message: system.unquoted_line("there's no region {name}; synonyms.csv has {known}"),
  }
}

// Creates the file if it's missing. She finds out now, and not after an interview, if it can't be
// used.
fn check_records(path: Path) {
  _ = io.open_appender(path) catch e { fail Failure { message: "can't add records to {e}" } }
}

// Opens the screen, runs the view until it ends, and closes the screen. The terminal stays raw
// until `release_terminal`. The screen doesn't use standard output, which may be a file of records.
fn run_on_screen(edit state: App, book: Classification) -> ui.Ending {
  terminal.take_over_output(() => {
    ending = with Stdin = backlog.ScreenInput {}, Terminal = backlog.ScreenModes {} {
      run_view(edit state, book)
    }

    // A line break that's pasted before the next screen opens mustn't become Enter.
    if state.confirmed is not none { Unsent.add(mark_pastes) }
    _ = tasks.limit_waits(time_to_close, backlog.send)
    ending
  }) catch e {
    fail Failure { message: "can't use the terminal: {e}" }
  }
}

fn run_view(edit state: App, book: Classification) -> ui.Ending {
  (ending, _) = with Stdout = backlog.ScreenOutput {} {
    terminal.full_screen(time_to_stop, screen => with ScreenIo = screen.io() {
      // Keys that follow a confirmation are for the next person's screen, and Esc is a key of its
      // own, however soon the next one comes.
      options = ui.Options { leaves_type_ahead: true, uses_alt: false }
      ui.run(edit state, options, (edit draft, edit provider) => with ui.View = edit provider {
        view.show(edit draft, book)
      })
    })
  }

  ending
}

// Lets the terminal catch up, and puts it back as it was. After a signal, it gets one more try.
fn release_terminal() {
  claim never uses Stdout except [backlog.send]

  // Ctrl-C during a save ends the program by the signal that a raw terminal doesn't send.
  if Typed.was_interrupted() { Signals.exit_with_signal(:int) }
  terminal.take_over_output(() => {
    if not backlog.send() { _ = tasks.uncanceled(last_wait, backlog.send) }
    _ = Terminal.set_input_mode(:normal)
  }) catch terminal.NoTerminal(_) {}
}

// How many bytes may have reached standard output. A write that failed counts in full.
spec fn bytes_sent() -> Int {
  Stdout.write_unbuffered.calls.sum(call => match call.result {
    :canceled | :timed_out => 0
    :torn(size) => size
    else => call.args.data.size
  })
}

// Adds the record to the file `records`, or writes it to standard output if there's none.
fn print_record(finished: Record, book: Classification, records: Path?) {
  // No byte is written twice, since each write is of just the part that hasn't been sent.
  claim before Stdout.write_unbuffered(data, _) {
    records is none and data == "{record.text(finished, book)}\n".bytes[bytes_sent()..]
  }

  claim before Stdout.write_unbuffered(_, _) { Stdout.write_unbuffered never returned :done }
  claim never uses Stdout except [Stdout.write_unbuffered]
  claim if succeeds and records is none { Stdout.write_unbuffered returned :done }

  claim before io.open_appender(path, _, _, _) {
    records is some(wanted) and identical(path, wanted)
  }

  claim before add_record(_, data) { data == "{record.text(finished, book)}\n".bytes }
  claim add_record.calls.size <= 1
  claim never uses files except [io.open_appender, add_record]
  claim if succeeds and records is not none { add_record returned _ }

  claim if fails {
    any io.print_error(shown) returned _ { shown == record.text(finished, book) }
  }

  text = record.text(finished, book)
  match records {
    some(path) => add_despite_signal(path, "{text}\n")
    none => write_despite_signal("{text}\n")
  } catch e {
    io.print_error(text)
    fail Failure { message: "can't print the record, so it's shown above: {e}" }
  }
}

// The file is opened for each record, so that other runs can have their turns in between.
fn add_despite_signal(path: Path, data: [u8]) {
  var turn = io.open_appender(path) catch io.Error { reason: :canceled, .. } {
    last_try(() => io.open_appender(path))
  }

  as_cleanup(() => add_record(edit turn, data))
}

// When this returns, the record is on the disk. If it fails, the Appender takes back what it wrote.
fn add_record(edit turn: io.Appender, data: [u8]) {
  claim every found: List<u8> {
    if succeeds and found.size == old turn.size and io.holds(old turn.file.name, found) {
      turn.added == old turn.added + record.cut_off_warning(found).bytes + data
    }
  }

  claim if succeeds { turn.synced_size == turn.size }
  claim never uses files except [io.File.read_exact, io.Appender.add, io.Appender.sync]

  size = min(turn.size, record.ending_size)
  ending = turn.file.read_exact(turn.size - size, size) else fail turn.file.error(:changed)
  turn.add(concat([record.cut_off_warning(ending), data]))
  turn.sync()
}

// A signal stops a write, even one that wouldn't have had to wait, so the rest gets one more try.
fn write_despite_signal(data: [u8]) {
  rest = write_until_stopped(data)
  if rest.is_empty() { return }
  if not last_try(() => write_until_stopped(rest).is_empty()) { fail output_error(:canceled) }
}

// Returns what's left to write, which `io.write_stdout` doesn't tell.
fn write_until_stopped(data: [u8]) -> [u8] {
  match Stdout.write_unbuffered(data, 0) {
    :done => data[data.size..]
    :torn(size) => data[size..]
    :canceled | :timed_out => data
    :failed(reason) => fail output_error(reason)
    :malformed => fail output_error(:other)
  }
}

fn output_error(reason: system.FsError) -> io.Error { io.Error { path: "standard output", reason } }

// Runs `attempt` after a signal. A second Ctrl-C is ignored meanwhile, since it would end the
// program before it could show the record.
fn last_try<R>(attempt: fn() -> R fails io.Error) -> R {
  sockets.ignore_signals([:int], () => tasks.uncanceled(last_wait, attempt))
}

// The screen closes for a moment after each confirmation. That way each record is printed at once,
// and isn't lost if the program is killed later.
fn interview(edit state: App, book: Classification, records: Path?) -> ui.Ending {
  // Only a confirmed record is printed, and none is passed over.
  claim before print_record(printed, _, _) {
    last App.take_confirmed returned some(finished) and identical(finished, printed)
  }

  claim before print_record(_, _, destination) { identical(destination, records) }
  claim after App.take_confirmed returned some(_) { print_record called }
  claim after run_on_screen returned _ { App.take_confirmed called }
  claim if succeeds { print_record never failed }
  claim never uses Stdout except [print_record, run_on_screen]
  claim never uses files except [print_record]

  loop {
    ending = with Stdin = type_ahead.Replay {} { run_on_screen(edit state, book) }
    finished = state.take_confirmed() else return ending
    with Stdout = backlog.RecordOutput {}, Stderr = backlog.RecordErrors {} {
      type_ahead.collect_during(() => print_record(finished, book, records)) catch e {
        Unsent.add(stop_marking_pastes)
        fail e
      }
    }

    if ending is :interrupted or tasks.is_canceled() {
      Unsent.add(stop_marking_pastes)
      return ending
    }

    remark = if finished.is_complete { "" } else { " (incomplete)" }
    state.notice = "Printed {record.code_name(finished, book)}{remark}"
  }
}

fn run(options: Options) -> ui.Ending {
  claim before interview(_, _, destination) { identical(destination, options.records?.path()) }
  claim never uses Stdout except [interview, release_terminal]
  claim never uses files except [files.read, io.open_appender, interview]

  book = load(options.folder.path())
  var state = App.new(book, named_region(options, book))
  records = options.records?.path()
  if records is some(path) { check_records(path) }
  (ending, received) = sockets.until_signal([:int, :term, :hup, :quit], time_to_stop, () => {
    with Unsent = Backlog {}, Typed = TypeAhead {} {
      last = interview(edit state, book, records) catch e {
        release_terminal()
        fail e
      }

      release_terminal()
      last
    }
  })

  // If a signal stopped the program, it exits by that signal once main has returned.
  signal = received else return ending
  Signals.exit_with_signal(signal)
  :interrupted
}

pub fn main() -> u8 {
  options = cli.read<Options>("occufind") catch e { return cli.report(e) }
  ending = run(options) catch failure { return io.report(1, "occufind: {failure.message}") }
  match ending {
    :quit => 0
    :interrupted => 130  // as a shell reports Ctrl-C
  }
}
