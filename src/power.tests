// These tests run main as whole processes, on a simulated machine whose disk and power can fail.
import server/scenarios {
  HostProcess, becomes_true, power_loss, read_file_bytes, start_command, write_file,
}
import ./main
import ./sample { record_of }

fn install_sample() {
  for (name, bytes) in sample.files { write_file("sample/{name}", bytes) }
}

// Starts the program, and confirms the first candidate for these words.
fn start_printing(typed: Str) -> HostProcess {
  process = start_command("sample --region Lakes --records day.txt", has_terminal: true)
  process.type_text("{typed}\r\rp")
  process
}

// Waits for the run to show "Printed" or to end, and returns whether it showed that.
fn shows_printed(process: HostProcess) -> Bool {
  _ = becomes_true(
    1m,
    () => process.terminal_output().contains("Printed") or process.exit_code() is not none,
  )
  process.terminal_output().contains("Printed")
}

fn saved() -> Text { (read_file_bytes("day.txt") else []).utf8_lossy() }

test "a record outlives a kill or a power cut as soon as \"Printed\" shows" with scenarios {
  scenarios.run(main.main, autostart: false, () => {
    install_sample()
    for typed in ["pilot", "porter"] {
      process = start_printing(typed)
      expect shows_printed(process)
      if each(false, true) { power_loss() } else { process.signal(:kill) }
    }

    expect saved() == record_of("pilot") + record_of("porter")
  })
}

test "whatever fails in two runs at once, each record that showed \"Printed\" is there once"
    with scenarios {
  set_time_limit(120s)
  scenarios.run(main.main, autostart: false, () => {
    install_sample()
    held = each("", record_of("deckhand"), "Code:    8351 Deck")
    if not held.is_empty() { write_file("day.txt", held) }

    people = ["pilot", "porter", "cook"]
    var shown = simulate(() => {
      runs = people[..2].map(typed => start_printing(typed))
      runs.map(process => shows_printed(process))
    })

    // The next run builds on whatever those left.
    shown.push(shows_printed(start_printing(people[2])))
    power_loss()

    expect shown[2] and saved().starts_with(held)
    for at, typed in people {
      expect saved().count(record_of(typed)) <= 1
      if shown[at] { expect "\n\n{saved()}".contains("\n\n{record_of(typed)}") }
    }
  })
}
