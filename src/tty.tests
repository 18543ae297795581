import sockets { FakeSignals }
import system { FakeEnv, FakeLog, FakeStdin, FakeStdout }
import unix { FakeStderr, FakeTerminal }
import ./machine { day_file, disk_with_sample, main_with_turn_until, printed, quit }
import ./main
import ./sample { record_of }

with Env = FakeEnv { vars: Map(), arguments: ["sample", "--region", "lakes"] },
  Fs, Disk, FileInfo, FileControl = disk_with_sample(),
  Log = FakeLog.new(),
  Signals = FakeSignals.new(),
  Stderr = FakeStderr {},
  Stdin = FakeStdin { input: [], stays_open: true },
  Stdout, Console = FakeStdout.new(),
  Terminal = FakeTerminal { has_piped_output: true }

// Taking the terminal and giving it back.

test "it says so if there's no terminal" {
  Terminal.attached = false
  expect main.main() == 1 and Log.lines.any(line => line.contains("can't use the terminal"))
}

test "the terminal stays raw from the first screen to the last" {
  run_as_written()
  Stdin.after(2s, "pilot\r\rp")
  Stdin.after(3s, "porter\r\rp{quit}")
  expect main_with_turn_until(5s) == 0 and day_file() == record_of("pilot") + record_of("porter")
  var modes = Terminal.set_input_mode.calls.map(call => call.args.mode)
  modes.dedup()
  expect modes == [:full_screen, :normal]
}

test "Ctrl-Q quits, and the terminal is put back" {
  run_as_written()
  Stdin.after(1s, quit)
  expect main.main() == 0 and Terminal.mode is :normal
}

test "the terminal is put back after SIGTERM" {
  run_as_written()
  Signals.after(1s, :term)
  _ = main.main()
  expect Terminal.mode is :normal and Signals.exit_signal == :term
}

test "a confirmed record is printed even if the terminal can't be put back" {
  run_as_written()
  Terminal.set_input_mode.answer_next(:done(:normal))
  Terminal.set_input_mode.answer_next(:failed(:other))
  Stdin.after(1s, "captain\r\rp")
  Stdin.after(2s, quit)
  expect main.main() == 0 and printed().size == 1
}

test "the terminal stops marking pastes, however a wait ends" {
  run_as_written()
  Stdin.after(2s, "pilot\r\rp")
  if each(false, true) { Signals.after(3s, :term) } else { Stdin.after(3s, each(quit, "\x03")) }
  _ = main_with_turn_until(each(3500ms, 5s))
  expect Stdout.out.utf8_lossy().split_text(mark_pastes).last() is some(rest)
    and rest.contains(stop_marking_pastes)
}

test "a program that's killed in the background leaves the shell's screen alone" {
  run_as_written()
  Signals.after(3s, :term)
  _ = tasks.all(
    () => main.main(),
    () => {
      // In the background, the terminal is in its normal mode and can't be taken back.
      _ = tasks.sleep(2s)
      Terminal.set_input_mode.answer_next(:failed(:busy))
      Terminal.mode = :normal
      Stdout.out = []
    },
  )

  expect not Stdout.out.contains("\x1b[?1049l") and not Stdout.out.contains(mark_pastes)
}

// Keys that come quickly, or while a record waits.

test "a key that closely follows Esc doesn't print the record that she backed out of" {
  run_as_written()
  Stdin.after(1s, "boatman\r\r")
  Stdin.after(2s, "\x1b\x1b[B\rp")
  Stdin.after(3s, quit)
  expect main.main() == 0
  expect printed().map(text => text.lines()[0]) == ["Code:    8352 Motor canoe and ferry operators"]
}

table Key | sent: Str {
  escape  | "\x1b"
  enter   | "\r"
  down    | "\x1b[B"
  left    | "\x1b[D"
  mark    | " "
  give_up | "u"
  top     | "t"
  reword  | "e"
  print   | "p"
}

type Keys = List<Key> where it.size <= 8

// Runs the program with a pause before each key, and returns the records that this run printed.
fn records_at_pace(keys: [Key], pause: Duration) -> List<Text> {
  earlier = printed().size
  Stdin.after(1s, "boatman\r\r")
  for at, key in keys { Stdin.after(2s + pause * at, key.sent) }
  Stdin.after(20s, "\r\rp{quit}")
  expect main.main() == 0
  copy printed()[earlier..]
}

test "keys print the same records however quickly they come" (keys: Keys) {
  run_as_written()
  expect records_at_pace(keys, 0s) == records_at_pace(keys, 1s)
}

test "Ctrl-C gives a waiting record one more second, whatever was pressed before it" {
  run_as_written()
  Stdin.after(2s, "pilot\r\rp")
  Stdin.after(3s, each("", "porter", "\x1b", quit) + "\x03")
  Stdin.after(3300ms, "\x03")
  is_brief = each(false, true)
  _ = main_with_turn_until(if is_brief { 3500ms } else { 5s })
  outcome = (day_file(), Stderr.bytes.utf8_lossy())
  expect outcome == if is_brief { (record_of("pilot"), "") } else { ("", record_of("pilot")) }
  expect Signals.exit_signal == :int and Terminal.mode is :normal
}

test "the keys before Ctrl-C give the same records, whether or not the first had to wait" {
  run_as_written()
  Stdin.after(2s, "pilot\r\rpporter\r\rp\x03cook\r\rp")
  expect main_with_turn_until(each(1500ms, 2500ms)) == 130
  expect day_file() == record_of("pilot") + record_of("porter")
}

test "a record goes on waiting for its turn if the input ends" {
  run_as_written()
  Stdin.stays_open = false
  Stdin.after(2s, "pilot\r\rp")
  expect main_with_turn_until(1m) == 130 and day_file() == record_of("pilot")
}
