import sockets { FakeSignals }
import system { FakeEnv, FakeLog, FakeStdin, FakeStdout }
import unix { FakeStderr, FakeTerminal }
import ./machine { disk_with_sample, printed, quit }
import ./sample { record_of }

with Env = FakeEnv { vars: Map(), arguments: ["sample", "--region", "lakes"] },
  Fs, Disk, FileInfo, FileControl = disk_with_sample(),
  Log = FakeLog.new(),
  Signals = FakeSignals.new(),
  Stderr = FakeStderr {},
  Stdin = FakeStdin { input: [], stays_open: true },
  Stdout, Console = FakeStdout.new(),
  Terminal = FakeTerminal { has_piped_output: true }

// The command line.

test "a command line that can't be parsed is explained, and exits with 2" {
  run_as_written()
  (line, named) =
    each(("", "FOLDER"), ("sample --colour", "--colour"), ("sample --records", "--records"))
  Env.arguments = line.words().map(word => Text(word))
  expect main() == 2 and Stdout.out.is_empty()
  expect Log.lines.any(message => message.contains(named))
}

test "-r is short for --region" {
  run_as_written()
  Env.arguments = ["sample", each("-r", "--region"), "Lakes"]
  Stdin.after(1s, "arpoador\r\rp{quit}")
  expect main() == 0 and printed() == [record_of("arpoador")]
}

test "--region ignores accents and punctuation, and the record has the file's spelling" {
  run_as_written()
  Fs.files["sample/synonyms.csv"] =
    sample.changed_file("synonyms.csv", :more_rows("Solimões,varejador,paddler\n"))
  Env.arguments = ["sample", "--region", each("solimoes", "SOLIMÕES", "Solimoes.")]
  Stdin.after(1s, "varejador\r\rp")
  Stdin.after(2s, quit)
  expect main() == 0 and printed().size == 1
  expect printed()[0].starts_with("Code:    9331 Canoe paddlers\n")
  expect printed()[0].contains("\nRegion:  Solimões\n")
}

test "a region that isn't known is refused" {
  run_as_written()
  Env.arguments = ["sample", "--region", "Hills"]
  expect main() == 1
  expect Log.lines
    == ["occufind: there's no region Hills; synonyms.csv has Upper River, Estuary, Lakes"]
}

test "with no synonyms, she isn't asked for a region, and can't name one" {
  run_as_written()
  Fs.files["sample/synonyms.csv"] = sample.changed_file("synonyms.csv", :only_rows(""))
  Env.arguments = ["sample"]
  Stdin.after(1s, quit)
  expect main() == 0 and Stdout.out.contains("What work do they do?")

  Env.arguments = ["sample", "--region", "Lakes"]
  expect main() == 1 and Log.lines == ["occufind: there's no region Lakes; synonyms.csv has none"]
}

// Loading.

test "a mistake in the classification is reported with its file and line" {
  run_as_written()
  Fs.files["sample/codes.csv"] = copy "code,parent,title\n1,2,Pilots\n".bytes
  expect main() == 1 and Log.lines == ["occufind: codes.csv, line 2: there's no code 2"]
}

test "a byte that isn't UTF-8 is reported with its file and line" {
  run_as_written()
  Fs.files["sample/index.csv"] = concat(["phrase,code\npilot,3152\ncaf", [0xe9], ",5212\n"])
  expect main() == 1 and Log.lines == ["occufind: index.csv, line 3: the text isn't UTF-8"]
}

test "every file has to be there" {
  run_as_written()
  (name, _) = sample.files[each(0..sample.files.size)]
  _ = Fs.files.swap_remove("sample/{name}")
  Stdin.after(1s, quit)
  expect main() == 1 and Log.lines.any(line => line.contains("{name}\": no such file"))
}

// The interview.

test "each record is printed as it's confirmed, and nothing else is" {
  run_as_written()
  Stdin.after(1s, "captain\r\rp")
  Stdin.after(2s, "deckhand\r\rpporter\r\r")
  Stdin.after(3s, quit)
  expect main() == 0
  expect printed().map(text => text.lines()[2]) == ["Words:   captain", "Words:   deckhand"]
}

test "the next screen says what was printed, and that a fallback was incomplete" {
  run_as_written()
  (keys, notice) = each(
    ("fisher\r \x1b[B up", "Printed 622 Fishery workers (incomplete)"),
    ("astronaut\rt\x1bup", "Printed no code (incomplete)"),
  )

  Env.arguments = ["sample", "--region", "Upper River"]
  Stdin.after(1s, keys)
  Stdin.after(2s, quit)
  expect main() == 0 and Stdout.out.contains(notice)
}

test "a record that's on the screen isn't printed, however the program is stopped" {
  run_as_written()
  Stdin.after(1s, "captain\r\r")
  match each(0..4) {
    0 => Stdin.after(2s, quit)
    1 => Stdin.after(2s, "\x03")
    2 => Signals.after(2s, each(:term, :hup))
    else => Stdin.stays_open = false
  }

  _ = main()
  expect Stdout.out.contains("Print this record?") and printed() == []
}

test "Ctrl-C isn't a success" {
  run_as_written()
  Stdin.after(1s, "\x03")
  expect main() == 130
}
