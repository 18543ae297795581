// A fake terminal and disk, on which other tests run the real main. Time is simulated, so waiting
// takes no time.
//
// A test that needs its keys or its signal to arrive begins with `run_as_written`, since without
// them the program would rightly keep running.
import io
import sockets { FakeSignals }
import system { FakeDisk, FakeEnv, FakeLog, FakeStdin, FakeStdout }
import tasks
import unix { FakeStderr, FakeTerminal }
import ./main
import ./sample

pub const quit = "\x11"

pub fn disk_with_sample() -> FakeDisk {
  var disk = FakeDisk.new()
  for (name, bytes) in sample.files { disk.files["sample/{name}"] = copy bytes }
  disk
}

// Each file that uses these helpers has to provide the same fakes.
with Env = FakeEnv { vars: Map(), arguments: ["sample", "--region", "lakes"] },
  Fs, Disk, FileInfo, FileControl = disk_with_sample(),
  Log = FakeLog.new(),
  Signals = FakeSignals.new(),
  Stderr = FakeStderr {},
  Stdin = FakeStdin { input: [], stays_open: true },
  Stdout, Console = FakeStdout.new(),
  Terminal = FakeTerminal { has_piped_output: true }

// Returns the records that were written outside the screen.
pub fn printed() -> List<Text> {
  Stdout.write_unbuffered.calls
    .filter(call => call.result is :done)
    .map(call => call.args.data.utf8_lossy())
    .filter(text => text.starts_with("Code:"))
}

pub fn record_to(path: Str) {
  Env.arguments = ["sample", "--region", "Lakes", "--records", path]
}

pub fn day_file() -> Text { Fs.files["day.txt"].utf8_lossy() }

// Runs the program, while another run has its turn at day.txt from 1 s until `turn_ends`.
pub fn main_with_turn_until(turn_ends: Duration) -> u8 {
  record_to("day.txt")
  (exit_code, _) = tasks.all(
    () => main.main(),
    () => {
      _ = tasks.sleep(1s)
      _turn = io.open_appender("day.txt")
      _ = tasks.sleep(turn_ends - 1s)
    },
  )

  exit_code
}
