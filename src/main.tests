import sockets { FakeSignals }
import system { FakeEnv, FakeLog, FakeStdin, FakeStdout }
import unix { FakeStderr, FakeTerminal }
import ./machine { day_file, disk_with_sample, main_with_turn_until, printed, quit }
import ./sample { record_of }

with Env = FakeEnv { vars: Map(), arguments: ["sample", "--region", "lakes"] },
  Fs, Disk, FileInfo, FileControl = disk_with_sample(),
  Log = FakeLog.new(),
  Signals = FakeSignals.new(),
  Stderr = FakeStderr {},
  Stdin = FakeStdin { input: [], stays_open: true },
  Stdout, Console = FakeStdout.new(),
  Terminal = FakeTerminal { has_piped_output: true }

test "Ctrl-Q quits, and the terminal is put back" {
  run_as_written()
  Stdin.after(1s, quit)
  expect main() == 0 and Terminal.mode is :normal
}

test "each record is printed as it's confirmed, and nothing else is" {
  run_as_written()
  Stdin.after(1s, "captain\r\rp")
  Stdin.after(2s, "deckhand\r\rpporter\r\r")
  Stdin.after(3s, quit)
  expect main() == 0
  expect printed().map(text => text.lines()[2]) == ["Words:   captain", "Words:   deckhand"]
}

test "the next screen says what was printed, and that a fallback was incomplete" {
  run_as_written()
  (keys, notice) = each(
    ("fisher\r \x1b[B up", "Printed 622 Fishery workers (incomplete)"),
    ("astronaut\rt\x1bup", "Printed no code (incomplete)"),
  )

  Env.arguments = ["sample", "--region", "Upper River"]
  Stdin.after(1s, keys)
  Stdin.after(2s, quit)
  expect main() == 0 and Stdout.out.contains(notice)
}

test "a record that's on the screen isn't printed, however the program is stopped" {
  run_as_written()
  Stdin.after(1s, "captain\r\r")
  match each(0..4) {
    0 => Stdin.after(2s, quit)
    1 => Stdin.after(2s, "\x03")
    2 => Signals.after(2s, each(:term, :hup))
    else => Stdin.stays_open = false
  }

  _ = main()
  expect Stdout.out.contains("Print this record?") and printed() == []
}

test "Ctrl-C isn't a success" {
  run_as_written()
  Stdin.after(1s, "\x03")
  expect main() == 130
}

test "the terminal is put back after SIGTERM" {
  run_as_written()
  Signals.after(1s, :term)
  _ = main()
  expect Terminal.mode is :normal and Signals.exit_signal == :term
}

test "it says so if there's no terminal" {
  Terminal.attached = false
  expect main() == 1 and Log.lines.any(line => line.contains("can't use the terminal"))
}

test "a mistake in the classification is reported with its file and line" {
  run_as_written()
  Fs.files["sample/codes.csv"] = copy "code,parent,title\n1,2,Pilots\n".bytes
  expect main() == 1 and Log.lines == ["occufind: codes.csv, line 2: there's no code 2"]
}

test "a byte that isn't UTF-8 is reported with its file and line" {
  run_as_written()
  Fs.files["sample/index.csv"] = concat(["phrase,code\npilot,3152\ncaf", [0xe9], ",5212\n"])
  expect main() == 1 and Log.lines == ["occufind: index.csv, line 3: the text isn't UTF-8"]
}

test "every file has to be there" {
  run_as_written()
  (name, _) = sample.files[each(0..sample.files.size)]
  _ = Fs.files.swap_remove("sample/{name}")
  Stdin.after(1s, quit)
  expect main() == 1 and Log.lines.any(line => line.contains("{name}\": no such file"))
}

test "a command line that can't be parsed is explained, and exits with 2" {
  run_as_written()
  (line, named) =
    each(("", "FOLDER"), ("sample --colour", "--colour"), ("sample --records", "--records"))
  Env.arguments = line.words().map(word => Text(word))
  expect main() == 2 and Stdout.out.is_empty()
  expect Log.lines.any(message => message.contains(named))
}

test "-r is short for --region" {
  run_as_written()
  Env.arguments = ["sample", each("-r", "--region"), "Lakes"]
  Stdin.after(1s, "arpoador\r\rp{quit}")
  expect main() == 0 and printed() == [record_of("arpoador")]
}

test "with no synonyms, she isn't asked for a region, and can't name one" {
  run_as_written()
  Fs.files["sample/synonyms.csv"] = sample.changed_file("synonyms.csv", :only_rows(""))
  Env.arguments = ["sample"]
  Stdin.after(1s, quit)
  expect main() == 0 and Stdout.out.contains("What work do they do?")

  Env.arguments = ["sample", "--region", "Lakes"]
  expect main() == 1 and Log.lines == ["occufind: there's no region Lakes; synonyms.csv has none"]
}

test "a region that isn't known is refused" {
  run_as_written()
  Env.arguments = ["sample", "--region", "Hills"]
  expect main() == 1
  expect Log.lines
    == ["occufind: there's no region Hills; synonyms.csv has Upper River, Estuary, Lakes"]
}

test "a confirmed record is printed even if the terminal can't be put back" {
  run_as_written()
  Terminal.set_input_mode.answer_next(:done(:normal))
  Terminal.set_input_mode.answer_next(:failed(:other))
  Stdin.after(1s, "captain\r\rp")
  Stdin.after(2s, quit)
  expect main() == 0 and printed().size == 1
}

test "a key that closely follows Esc doesn't print the record that she backed out of" {
  run_as_written()
  Stdin.after(1s, "boatman\r\r")
  Stdin.after(2s, "\x1b\x1b[B\rp")
  Stdin.after(3s, quit)
  expect main() == 0
  expect printed().map(text => text.lines()[0]) == ["Code:    8352 Motor canoe and ferry operators"]
}

table Key | sent: Str {
  escape  | "\x1b"
  enter   | "\r"
  down    | "\x1b[B"
  left    | "\x1b[D"
  mark    | " "
  give_up | "u"
  top     | "t"
  reword  | "e"
  print   | "p"
}

type Keys = List<Key> where it.size <= 8

// Runs the program with a pause before each key, and returns the records that this run printed.
fn records_at_pace(keys: [Key], pause: Duration) -> List<Text> {
  earlier = printed().size
  Stdin.after(1s, "boatman\r\r")
  for at, key in keys { Stdin.after(2s + pause * at, key.sent) }
  Stdin.after(20s, "\r\rp{quit}")
  expect main() == 0
  copy printed()[earlier..]
}

test "keys print the same records however quickly they come" (keys: Keys) {
  run_as_written()
  expect records_at_pace(keys, 0s) == records_at_pace(keys, 1s)
}

test "--region ignores accents and punctuation, and the record has the file's spelling" {
  run_as_written()
  Fs.files["sample/synonyms.csv"] =
    sample.changed_file("synonyms.csv", :more_rows("Solimões,varejador,paddler\n"))
  Env.arguments = ["sample", "--region", each("solimoes", "SOLIMÕES", "Solimoes.")]
  Stdin.after(1s, "varejador\r\rp")
  Stdin.after(2s, quit)
  expect main() == 0 and printed().size == 1
  expect printed()[0].starts_with("Code:    9331 Canoe paddlers\n")
  expect printed()[0].contains("\nRegion:  Solimões\n")
}

test "the terminal stays raw from the first screen to the last" {
  run_as_written()
  Stdin.after(2s, "pilot\r\rp")
  Stdin.after(3s, "porter\r\rp{quit}")
  expect main_with_turn_until(5s) == 0 and day_file() == record_of("pilot") + record_of("porter")
  var modes = Terminal.set_input_mode.calls.map(call => call.args.mode)
  modes.dedup()
  expect modes == [:full_screen, :normal]
}

test "Ctrl-C gives a waiting record one more second, whatever was pressed before it" {
  run_as_written()
  Stdin.after(2s, "pilot\r\rp")
  Stdin.after(3s, each("", "porter", "\x1b", quit) + "\x03")
  Stdin.after(3300ms, "\x03")
  is_brief = each(false, true)
  _ = main_with_turn_until(if is_brief { 3500ms } else { 5s })
  outcome = (day_file(), Stderr.bytes.utf8_lossy())
  expect outcome == if is_brief { (record_of("pilot"), "") } else { ("", record_of("pilot")) }
  expect Signals.exit_signal == :int and Terminal.mode is :normal
}

test "the keys before Ctrl-C give the same records, whether or not the first had to wait" {
  run_as_written()
  Stdin.after(2s, "pilot\r\rpporter\r\rp\x03cook\r\rp")
  expect main_with_turn_until(each(1500ms, 2500ms)) == 130
  expect day_file() == record_of("pilot") + record_of("porter")
}

test "a record goes on waiting for its turn if the input ends" {
  run_as_written()
  Stdin.stays_open = false
  Stdin.after(2s, "pilot\r\rp")
  expect main_with_turn_until(1m) == 130 and day_file() == record_of("pilot")
}

test "the terminal stops marking pastes, however a wait ends" {
  run_as_written()
  Stdin.after(2s, "pilot\r\rp")
  if each(false, true) { Signals.after(3s, :term) } else { Stdin.after(3s, each(quit, "\x03")) }
  _ = main_with_turn_until(each(3500ms, 5s))
  expect Stdout.out.utf8_lossy().split_text(mark_pastes).last() is some(rest)
    and rest.contains(stop_marking_pastes)
}

test "a program that's killed in the background leaves the shell's screen alone" {
  run_as_written()
  Signals.after(3s, :term)
  _ = tasks.all(
    () => main(),
    () => {
      // In the background, the terminal is in its normal mode and can't be taken back.
      _ = tasks.sleep(2s)
      Terminal.set_input_mode.answer_next(:failed(:busy))
      Terminal.mode = :normal
      Stdout.out = []
    },
  )

  expect not Stdout.out.contains("\x1b[?1049l") and not Stdout.out.contains(mark_pastes)
}
