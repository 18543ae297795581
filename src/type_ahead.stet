// The keys that are pressed while a record is being saved.
//
// The terminal stays raw meanwhile, since in line mode it would act on some keys itself. So Ctrl-C
// isn't a signal, and can only be found by reading the keys. They're kept for the next screen.
import tasks
import extra/tui

// A save that's quicker than this leaves the keys unread. It's shorter than the pause that ends a
// lone Esc, so no such pause is missed.
const quick_save = 40ms

// Longer pastes are parsed in parts, which is all the same to a search for Ctrl-C.
const paste_part_size = 4096

// A pause is all that tells Esc from the start of a key such as an arrow.
pub type Input = byte(u8) | pause(Duration)

type TypeAhead { inputs: Deque<Input> = Deque(), has_interrupted: Bool = false }

fn TypeAhead.add(edit self, input: Input) { @inputs.push_back(input) }

fn TypeAhead.next(edit self) -> Input? { @inputs.pop_front() }

fn TypeAhead.list(self) -> List<Input> { @inputs.map(input => input) }

fn TypeAhead.note_interruption(edit self) { @has_interrupted = true }

// Whether Ctrl-C has interrupted a save.
fn TypeAhead.was_interrupted(self) -> Bool { @has_interrupted }

pub shared port Typed = TypeAhead { add, next, list, note_interruption, was_interrupted }

default Typed = TypeAhead {}

// Runs `save`, and cancels it at Ctrl-C as the signal would.
pub fn collect_during<E>(save: fn() fails E) {
  tasks.cancel_when(save, () => {
    if tasks.sleep(quick_save) is :woke and collect_until_ctrl_c() {
      Typed.note_interruption()
    } else {
      _ = tasks.sleep(forever)
    }
  })
}

// Returns false if the input ends first, or the task is canceled.
fn collect_until_ctrl_c() -> Bool {
  var parser = tui.InputParser.new(paste_part_size)

  // Some keys may be left from an earlier record's wait.
  for input in Typed.list() {
    if ends_ctrl_c(edit parser, input) { return true }
  }

  loop {
    timeout = parser.next_timeout() else forever
    input: Input = match tasks.limit_waits(timeout, () => Stdin.read(1)) {
      :ok([byte]) => :byte(byte)
      :timed_out => :pause(timeout)
      else => return false
    }

    Typed.add(input)
    if ends_ctrl_c(edit parser, input) { return true }
  }
}

// The same byte inside a paste isn't a key.
fn ends_ctrl_c(edit parser: tui.InputParser, input: Input) -> Bool {
  match input {
    :byte(byte) => parser.push([byte])
    :pause(_) => parser.flush()
  }

  while parser.next_without_alt() is some(event) {
    if event is :key(:char('c'), :ctrl) { return true }
  }

  false
}

// Reads standard input, with the kept keys first.
pub fn replay_or_read(max_bytes: Int) -> Stdin.read {
  while Typed.next() is some(input) {
    match input {
      :byte(byte) => return :ok([byte])
      // This has to outlast the screen's own wait for the rest of a key.
      :pause(timeout) => if tasks.sleep(timeout * 2) is not :woke { return :canceled }
    }
  }

  Stdin.read(max_bytes)
}
