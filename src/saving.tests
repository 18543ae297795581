import sockets { FakeSignals }
import system { FakeEnv, FakeLog, FakeStdin, FakeStdout }
import unix { FakeStderr, FakeTerminal }
import ./backlog { Unsent }
import ./inquiry { Inquiry }
import ./machine { day_file, disk_with_sample, main_with_turn_until, printed, quit, record_to }
import ./main
import ./sample { record_of }

with Env = FakeEnv { vars: Map(), arguments: ["sample", "--region", "lakes"] },
  Fs, Disk, FileInfo, FileControl = disk_with_sample(),
  Log = FakeLog.new(),
  Signals = FakeSignals.new(),
  Stderr = FakeStderr {},
  Stdin = FakeStdin { input: [], stays_open: true },
  Stdout, Console = FakeStdout.new(),
  Terminal = FakeTerminal { has_piped_output: true }

// Standard output.

test "a confirmed record outlives a signal, however soon that comes" {
  run_as_written()
  Stdin.after(1s, "captain\r\r")
  Stdin.after(2s, "p")
  Signals.after(2s + 1ms * each(1..30), :hup)
  _ = main.main()
  expect printed().size == 1 and Signals.exit_signal == :hup
}

test "a write that a signal cancels is tried again, and a record is written only once" {
  run_as_written()
  book = sample.load()
  finished = Inquiry.new(book, "captain", none).choose(book, sample.id(book, "3152"))
  if each(false, true) { Stdout.write_unbuffered.answer_next(:canceled) }
  save(finished, book, none)
  expect printed() == ["{record.text(finished, book)}\n"] and Stderr.bytes.is_empty()
}

test "a write that a signal cuts short goes on where it stopped, or else the record is shown" {
  run_as_written()
  book = sample.load()
  finished = Inquiry.new(book, "capitão", none).choose(book, sample.id(book, "3152"))
  whole = "{record.text(finished, book)}\n"
  cut = each(1..whole.size)
  Stdout.write_unbuffered.answer_next(:torn(cut))
  if each(false, true) {
    save(finished, book, none)
    expect Stdout.out == whole.bytes[cut..] and Stderr.bytes.is_empty()
  } else {
    Stdout.write_unbuffered.answer_next(each(:canceled, :failed(:closed), :malformed))
    expect save(finished, book, none) fails Failure { .. }
    expect Stdout.out.is_empty() and Stderr.bytes == whole.bytes
  }
}

test "on a raw terminal, a record follows the screen's output and goes on where it was cut" {
  run_as_written()
  Terminal.has_piped_output = false
  Unsent.add("closed ")
  write_despite_signal("ab\n\n")
  expect Stdout.out == "closed ab\r\n\r\n".bytes

  // A CR whose LF didn't follow is sent again.
  (cut, rest) = each((1, "b\r\n\r\n"), (2, "\r\n\r\n"), (3, "\r\n\r\n"), (4, "\r\n"), (5, "\r\n"))
  Stdout.out = []
  Stdout.write_unbuffered.answer_next(:torn(cut))
  write_despite_signal("ab\n\n")
  expect Stdout.out == rest.bytes
}

test "a confirmed record is printed or shown, when writes begin to fail as she confirms it" {
  run_as_written()
  failures = each(1..=8)
  Stdin.after(1s, "captain\r\r")
  Stdin.after(3s, "p")
  Stdin.after(4s, quit)
  (exit_code, _) = tasks.all(
    () => main.main(),
    () => {
      _ = tasks.sleep(2s)
      for _ in 0..failures { Stdout.write_unbuffered.answer_next(:failed(:full)) }
    },
  )

  is_written = Stdout.out.contains("Words:   captain\n")
  is_shown = Stderr.bytes.contains("Words:   captain\n")
  expect is_written != is_shown
  if is_shown { expect exit_code == 1 }
}

// A file of records.

test "--records adds what standard output would have had, and that gets none of it" {
  run_as_written()
  for _ in 0..2 {
    Stdin.after(1s, "pilot\r\rpporter\r\rp")
    Stdin.after(2s, quit)
    expect main.main() == 0
    record_to("day.txt")
  }

  expect printed() == [record_of("pilot"), record_of("porter")] and day_file() == printed().join("")
}

test "a file that can't be added to is named before she's asked anything" {
  run_as_written()
  path = each("missing/day.txt", "sample", "locked.txt", "/dev/null")
  Fs.denied = ["locked.txt"]
  record_to(path)
  expect main.main() == 1
    and Log.lines.any(line => line.contains("can't add records to \"{path}\""))
  expect Stdout.out.is_empty()
}

test "a record that can't be added is shown, and the earlier ones are as they were" {
  run_as_written()
  record_to("day.txt")
  Fs.files["day.txt"] = copy record_of("pilot").bytes
  if each(false, true) { Fs.free_bytes = 40 } else { Fs.failing_syncs = 1 }
  Stdin.after(1s, "deckhand\r\rp")
  expect main.main() == 1 and Stderr.bytes == record_of("deckhand").bytes
  expect not Stdout.out.contains("Printed") and day_file() == record_of("pilot")
}

test "a confirmed record reaches the file, however soon a signal comes" {
  run_as_written()
  record_to("day.txt")
  Stdin.after(1s, "pilot\r\r")
  Stdin.after(2s, "p")
  Signals.after(2s + 1ms * each(1..30), :hup)
  _ = main.main()
  expect day_file() == record_of("pilot") and Signals.exit_signal == :hup
}

test "a record that's waiting for its turn at the file is added or shown after a signal" {
  run_as_written()
  Stdin.after(3s, "pilot\r\rp")
  Signals.after(5s, :term)
  is_brief = each(false, true)
  _ = main_with_turn_until(if is_brief { 5200ms } else { 1m })
  outcome = (day_file(), Stderr.bytes.utf8_lossy())
  expect outcome == if is_brief { (record_of("pilot"), "") } else { ("", record_of("pilot")) }
}

const cut_off = "CUT OFF: the record above isn't whole.\n\n"

test "a record that was cut off is marked once, and the next doesn't join it" {
  run_as_written()
  record_to("day.txt")
  held = "Code:    8351 Deckhands\nStatus:  complet"
  Fs.files["day.txt"] = copy held.bytes
  Stdin.after(1s, quit)
  expect main.main() == 0 and day_file() == held

  Stdin.after(1s, "porter\r\rppilot\r\rp")
  Stdin.after(2s, quit)
  expect main.main() == 0
    and day_file() == "{held}\n{cut_off}{record_of("porter")}{record_of("pilot")}"
}

test "a file is marked just if its last line isn't blank, wherever it was cut" {
  // The cut may come inside a letter, or in the mark that an earlier cut was given.
  whole = "\nWords:   açaí\n  1. Chose\n\nCode:    83\n{cut_off}".replace("\n", each("\n", "\r\n"))
  held = whole.bytes[..each(0..=whole.size)]
  Fs.files["day.txt"] = copy held
  add_despite_signal("day.txt", "next\n\n")

  lines = held.split('\n').list()
  between = match lines {
    [.., last] if not last.is_empty() => "\n{cut_off}"
    [.., last, _] if last != "".bytes and last != "\r".bytes => cut_off
    else => ""
  }

  expect Fs.files["day.txt"] == concat([held, between, "next\n\n"])
}
