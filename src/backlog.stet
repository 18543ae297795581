// The screen's output that the terminal hasn't taken yet.
//
// A terminal can stop taking output at any time, and the library's screen would wait for it, to
// draw and to close. Its output is queued here instead, so that a key is still read and a confirmed
// record still saved.

// Under `take_over_output`, a write blocks the whole program if the terminal has room for only a
// part of it. One that has any room takes this much.
const piece_size = 256

type Backlog { bytes: List<u8> = [] }

fn Backlog.add(edit self, data: [u8]) { @bytes.extend(data) }

fn Backlog.take_all(edit self) -> List<u8> { replace(edit @bytes, []) }

fn Backlog.put_back(edit self, data: [u8]) { @bytes = concat([data, @bytes]) }

pub shared port Unsent = Backlog { add, take_all, put_back }

default Unsent = Backlog {}

// Sends the backlog to standard output, which has to be the terminal. Returns false if the wait was
// cut short. A terminal that has failed can't show it, so it's then dropped.
pub fn send() -> Bool {
  data = Unsent.take_all()
  for start in 0..data.size by piece_size {
    sent = match Stdout.write_unbuffered(data[start..].first_items(piece_size), 0) {
      :done => continue
      :failed(_) | :malformed => break
      :torn(size) => size
      :canceled | :timed_out => 0
    }

    Unsent.put_back(data[start + sent..])
    return false
  }

  true
}
