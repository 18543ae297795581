// How far apart two words are. A slip is one letter added, dropped or changed, or two neighbors
// swapped.

// `mask` has a bit for each letter, to rule out most words at a glance. Letters may share a bit.
pub type Letters { chars: List<Char>, mask: u64 }

pub type Slips = Int where 0 <= it <= 2

pub fn Letters.new(word: Str) -> Letters {
  chars = word.char_list()
  var mask: u64 = 0
  for char in chars { mask |= u64(1) << (Int(char) % 61) }
  Letters { chars, mask }
}

pub fn Letters.count(self) -> Size { @chars.size }

// Returns the fewest slips that turn one word into the other, or none if that's more than `most`.
pub fn Letters.slips_to(self, other: Letters, most: Slips) -> Slips? {
  // A slip loses at most one letter, and brings in at most one.
  if (@mask & ~other.mask).count_ones() > most or (other.mask & ~@mask).count_ones() > most {
    return none
  }

  for slips in 0..=most {
    if is_within(@chars, other.chars, slips) { return slips }
  }

  none
}

// Returns how many letters the longest beginning has that's within one slip of the stem.
pub fn Letters.longest_beginning_near(self, stem: Letters) -> Size? {
  if (stem.mask & ~@mask).count_ones() > 1 { return none }
  for count in [stem.count() + 1, stem.count(), stem.count() - 1] {
    if 0 <= count <= @count() and is_within(@chars[..count], stem.chars, 1) { return count }
  }

  none
}

// The letters that one or two slips take from each word, where the words first differ.
data Mend { from: Size, to: Size, slips: Slips, is_swap: Bool = false }

// The last two are swaps with a letter added or dropped in between.
const mends = [
  Mend { from: 1, to: 1, slips: 1 },
  Mend { from: 0, to: 1, slips: 1 },
  Mend { from: 1, to: 0, slips: 1 },
  Mend { from: 2, to: 2, slips: 1, is_swap: true },
  Mend { from: 2, to: 3, slips: 2, is_swap: true },
  Mend { from: 3, to: 2, slips: 2, is_swap: true },
]

fn is_within(one: [Char], other: [Char], most: Slips) -> Bool {
  if (one.size - other.size).abs() > most { return false }
  var same = 0
  while same < one.size and same < other.size and one[same] == other[same] { same += 1 }
  (from, to) = (one[same..], other[same..])
  if from.is_empty() or to.is_empty() { return true }

  // This is a loop because recursing from a closure, as `any` would, trips a bug in the prover.
  for mend in mends {
    fits = mend.slips <= most
      and mend.from <= from.size
      and mend.to <= to.size
      and (not mend.is_swap or (from[0] == to[mend.to - 1] and from[mend.from - 1] == to[0]))
    if fits and is_within(from[mend.from..], to[mend.to..], most - mend.slips) { return true }
  }

  false
}
