fn between(one: Str, other: Str) -> Int? { Letters(one).slips_to(Letters(other), 2) }

test between {
  "family", "family"    => 0
  "famly", "family"     => 1
  "familly", "family"   => 1
  "femily", "family"    => 1
  "fmaily", "family"    => 1
  "рыбак", "рибак"      => 1
  "mecanik", "mechanic" => 2
  "ca", "abc"           => 2
  "mekanik", "mechanic" => none
}

// Returns the word, and all that one slip can make of it with these letters.
pub fn after_a_slip(word: Str, alphabet: Str) -> Set<Text> {
  var made = Set.of([Text(word)])
  for at in 0..=word.size {
    (before, rest) = (word[..at], word[at..])
    if rest.size >= 1 { made.add("{before}{rest[1..]}") }
    if rest.size >= 2 { made.add("{before}{rest[1..2]}{rest[..1]}{rest[2..]}") }
    for letter in alphabet.chars {
      made.add("{before}{letter}{rest}")
      if rest.size >= 1 { made.add("{before}{letter}{rest[1..]}") }
    }
  }

  made
}

test "short words are as far apart as making every slip in turn shows" {
  // In the second, "q" and "4" share a bit of the mask.
  alphabet = each("abc", "aq4")
  var all: List<Text> = [""], next = 0
  while all[next].size < 5 {
    for letter in alphabet.chars { all.push("{all[next]}{letter}") }
    next += 1
  }

  for one in all {
    once = after_a_slip(one, alphabet)
    twice = Set.of(once.keys().flat_map(word => after_a_slip(word, alphabet).keys()))
    for other in all {
      fewest = [other == one, once.has(other), twice.has(other)].find(true)
      expect between(one, other) == fewest
      expect (Letters(one).slips_to(Letters(other), 1) is not none) == once.has(other)
    }
  }
}
