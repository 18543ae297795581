// Saving a confirmed record, to a file of records or to standard output.
import io
import sockets
import system
import tasks
import ./backlog
import ./classification { Classification }
import ./failure { Failure }
import ./inquiry { Record }
import ./record
import ./tty

// How long a record waits after a signal, for a slow reader or for its turn at the file.
const last_wait = 1s

// Creates the file if it's missing. She finds out now, and not after an interview, if it can't be
// used.
pub fn check_file(path: Path) {
  _ = io.open_appender(path) catch e { fail Failure { message: "can't add records to {e}" } }
}

// Adds the record to the file `records`, or writes it to standard output if there's none.
pub fn save(finished: Record, book: Classification, records: Path?) {
  claim before write_despite_signal(data) {
    records is none and data == "{record.text(finished, book)}\n".bytes
  }

  claim write_despite_signal.calls.size <= 1
  claim never uses Stdout except [write_despite_signal]
  claim if succeeds and records is none { write_despite_signal returned _ }

  // The record can't reach the terminal a second time by way of the screen's backlog.
  claim never uses backlog.Unsent except [backlog.send, tty.make_way_for_error]

  claim before io.open_appender(path, _, _, _) {
    records is some(wanted) and identical(path, wanted)
  }

  claim before add_record(_, data) { data == "{record.text(finished, book)}\n".bytes }
  claim add_record.calls.size <= 1
  claim never uses files except [io.open_appender, add_record]
  claim if succeeds and records is not none { add_record returned _ }

  claim if fails {
    any Stderr.write(shown) returned _ { shown == "{record.text(finished, book)}\n".bytes }
  }

  text = "{record.text(finished, book)}\n"
  match records {
    some(path) => add_despite_signal(path, text)
    none => write_despite_signal(text)
  } catch e {
    tty.make_way_for_error()
    _ = Stderr.write(text)
    fail Failure { message: "can't print the record, so it's shown above: {e}" }
  }
}

// The file is opened for each record, so that other runs can have their turns in between.
fn add_despite_signal(path: Path, data: [u8]) {
  var turn = io.open_appender(path) catch io.Error { reason: :canceled, .. } {
    last_try(() => io.open_appender(path))
  }

  as_cleanup(() => add_record(edit turn, data))
}

// When this returns, the record is on the disk. If it fails, the Appender takes back what it wrote.
fn add_record(edit turn: io.Appender, data: [u8]) {
  claim every found: List<u8> {
    if succeeds and found.size == old turn.size and io.holds(old turn.file.name, found) {
      turn.added == old turn.added + record.cut_off_warning(found).bytes + data
    }
  }

  claim if succeeds { turn.synced_size == turn.size }
  claim never uses files except [io.File.read_exact, io.Appender.add, io.Appender.sync]

  size = min(turn.size, record.ending_size)
  ending = turn.file.read_exact(turn.size - size, size) else fail turn.file.error(:changed)
  turn.add(concat([record.cut_off_warning(ending), data]))
  turn.sync()
}

// How many of the record's bytes have reached standard output.
spec fn bytes_sent() -> Int { write_some.calls.sum(call => call.result else 0) }

// A signal stops a write, even one that wouldn't have had to wait, so the rest gets one more try.
fn write_despite_signal(data: [u8]) {
  proved require not data.has('\r')

  // No byte is written twice, since each write is of just the part that hasn't been sent. There's
  // no telling how far a failed one got, so it's the last.
  claim before write_some(part) { part == data[bytes_sent()..] and write_some never failed }
  claim never uses Stdout except [write_some]
  claim if succeeds { bytes_sent() == data.size }

  rest = data[write_some(data)..]
  if rest.is_empty() { return }
  if last_try(() => write_some(rest)) < rest.size { fail output_error(:canceled) }
}

// Writes to standard output until a signal stops it, and returns how many of the bytes it wrote.
fn write_some(data: [u8]) -> Size {
  proved require not data.has('\r')

  // There's one write of these bytes. Only a terminal gets anything else: CRs, and the backlog.
  claim never uses Stdout except [write_once, backlog.send]
  claim before backlog.send { Terminal.is_terminal(:output) returned true }
  claim before write_once(bytes) {
    bytes == data or (Terminal.is_terminal(:output) returned true and without_crs(bytes) == data)
  }

  claim write_once.calls.size <= 1

  // The result says just how far that write got.
  claim if succeeds { write_once never failed and result <= data.size }
  claim if succeeds and result > 0 { write_once called }
  claim if succeeds {
    every write_once(bytes) returned size { without_crs(bytes[..size]) == data[..result] }
  }

  if not Terminal.is_terminal(:output) { return write_once(data) }

  // A record has to follow the backlog, or it would land on the screen and vanish when that closed.
  if not backlog.send() { return 0 }
  lines = with_crs(data)
  lines[..write_once(lines)].count(byte => byte != '\r')
}

spec fn without_crs(bytes: [u8]) -> [u8] { bytes.filter(byte => byte != '\r') }

// A raw terminal needs a CR before each LF.
fn with_crs(data: [u8]) -> List<u8> {
  claim without_crs(result) == without_crs(data)

  var lines = List<u8>()
  for byte in data {
    if byte == '\n' { lines.push('\r') }
    lines.push(byte)
  }

  lines
}

// Returns how many bytes were written, which `io.write_stdout` doesn't tell.
fn write_once(data: [u8]) -> Size {
  claim never uses Stdout except [Stdout.write_unbuffered]
  claim Stdout.write_unbuffered.calls is [only] and only.args.data == data and match only.result {
    :done => succeeds and result == data.size
    :torn(size) => succeeds and result == size
    :canceled | :timed_out => succeeds and result == 0
    else => fails
  }

  match Stdout.write_unbuffered(data, 0) {
    :done => data.size
    :torn(size) => size
    :canceled | :timed_out => 0
    :failed(reason) => fail output_error(reason)
    :malformed => fail output_error(:other)
  }
}

fn output_error(reason: system.FsError) -> io.Error { io.Error { path: "standard output", reason } }

// Runs `attempt` after a signal. A second Ctrl-C is ignored meanwhile, since it would end the
// program before it could show the record.
fn last_try<R>(attempt: fn() -> R fails io.Error) -> R {
  sockets.ignore_signals([:int], () => tasks.uncanceled(last_wait, attempt))
}
