// The screen's output that the terminal hasn't taken yet.
//
// A terminal can stop taking output at any time, and the library's screen would wait for it, to
// draw and to close. Its output is queued here instead, so that a key is still read and a confirmed
// record still saved.
import tasks
import unix { InputMode }

// Under `take_over_output`, a write blocks the whole program if the terminal has room for only a
// part of it. One that has any room takes this much.
const piece_size = 256

pub data Backlog { bytes: List<u8> = [] }

fn Backlog.add(edit self, data: [u8]) { @bytes.extend(data) }

fn Backlog.take_all(edit self) -> List<u8> { replace(edit @bytes, []) }

fn Backlog.put_back(edit self, data: [u8]) { @bytes = concat([data, @bytes]) }

pub shared port Unsent = Backlog { add, take_all, put_back }

// Sends the backlog to standard output, which has to be the terminal. Returns false if the wait was
// cut short. A terminal that has failed can't show it, so it's then dropped.
pub fn send() -> Bool {
  data = Unsent.take_all()
  for start in 0..data.size by piece_size {
    sent = match Stdout.write_unbuffered(data[start..].first_items(piece_size), 0) {
      :done => continue
      :failed(_) | :malformed => break
      :torn(size) => size
      :canceled | :timed_out => 0
    }

    Unsent.put_back(data[start + sent..])
    return false
  }

  true
}

// The screen runs with these three. The first two have to be provided outside the last, so that
// they reach the real terminal.
pub data ScreenInput {}
pub data ScreenModes {}
pub data ScreenOutput {}

pub ScreenOutput is Stdout {
  fn write(self, data: [u8]) { Unsent.add(data) }

  fn flush(self) -> Stdout.flush { :done }

  fn write_unbuffered(self, data: [u8], _more_ms: Int) -> Stdout.write_unbuffered {
    Unsent.add(data)
    :done
  }
}

pub ScreenInput is Stdin {
  forward read_into, open_file, stat_file

  // The backlog is sent while the screen waits for a key.
  fn read(self, max_bytes: Int) -> Stdin.read {
    tasks.cancel_when(
      () => Stdin.read(max_bytes),
      () => {
        if send() { _ = tasks.sleep(forever) }
      },
    )
  }
}

pub ScreenModes is Terminal {
  forward is_terminal, size, set_exit_sequence, redirect_output, restore_output

  fn set_input_mode(self, mode: InputMode) -> Terminal.set_input_mode {
    match mode {
      :full_screen => {}
      // At Ctrl-Z, the screen has to be gone before the shell takes over.
      :stopped => {
        Stdout.write(Unsent.take_all())
        _ = Stdout.flush()
      }
      // The terminal stays raw between screens, and main puts it back at the end.
      else => return :done(mode)
    }

    Terminal.set_input_mode(mode)
  }
}

// Standard output, as a record sees it. On the terminal it has to follow the backlog, or it
// would land on the screen and vanish when that closed.
pub data RecordOutput {}

pub RecordOutput is Stdout {
  forward write, flush

  fn write_unbuffered(self, data: [u8], more_ms: Int) -> Stdout.write_unbuffered {
    // A file or a pipe gets just the record's bytes, and its own answer is passed back.
    claim if Terminal.is_terminal(:output) returned false {
      Stdout.write_unbuffered.calls is [only] and only.args.data == data and only.result == result
    }

    if not Terminal.is_terminal(:output) { return Stdout.write_unbuffered(data, more_ms) }
    if not send() { return :canceled }

    // A raw terminal needs a CR before each LF. A record has none of its own.
    lines = data.replace("\n", "\r\n")
    outcome = Stdout.write_unbuffered(lines, more_ms)
    :torn(size) = outcome else return outcome
    sent = lines[..size].count(byte => byte != '\r')
    if sent == 0 { :canceled } else { :torn(sent) }
  }
}

// The same, for a record that has to be shown on standard error.
pub data RecordErrors {}

pub RecordErrors is Stderr {
  fn write(self, bytes: [u8]) -> Stderr.write {
    if not Terminal.is_terminal(:error) { return Stderr.write(bytes) }

    // The program is about to stop, so no more keys are wanted.
    _ = Terminal.set_input_mode(:normal)
    Stderr.write(concat([Unsent.take_all(), bytes]))
  }
}
