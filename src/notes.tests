import ./sheet { Mistake }

// The group g holds a and b, while c and d stand alone.
fn small_tree() -> Tree {
  tree.parse("code,parent,title\ng,,G\na,g,A\nb,g,B\nc,,C\nd,,D\n")
}

fn notes_of(rows: Str) -> List<Note> {
  parse("code,words,destination,note\n{rows}", small_tree(), Set())
}

// Each note is two letters, such as "ac" for one that sends a to c, and each code is one letter.
fn order(sends: [Str], listed: Str, raised: Str = "") -> Text {
  codes = small_tree()
  matched = notes_of(sends.map(pair => "{pair[..1]},word,{pair[1..]},why\n").join(""))
  var offered = offer(codes, matched, ids_of(listed, codes))
  for id in ids_of(raised, codes) { offered = raise(codes, matched, offered, id) }
  offered.map(id => codes.code(id)).join("")
}

fn ids_of(listed: Str, codes: Tree) -> List<Id> {
  listed.char_list().map(code => codes.find("{code}") else panic("no {code}"))
}

test "a destination is added or moved above the category that excludes it" {
  expect order([], "abc") == "abc"
  expect order(["ac"], "ab") == "cab"
  expect order(["ac"], "adc") == "cad"
  expect order(["ac"], "bd") == "bd"
}

test "a group's note covers the codes in it, but not the other way round" {
  expect order(["gc"], "ba") == "cba"
  expect order(["ac"], "g") == "g"
}

test "a destination that's excluded too goes below its own destination" {
  expect order(["ac", "cd"], "a") == "dca"
  expect order(["db", "gc"], "d") == "cbd"
}

test "a circle keeps all its codes, and stays above a code that's sent into it" {
  expect order(["ac", "ca"], "ac") == "ac"
  expect order(["bd", "da", "ac", "ca"], "dbc") == "cadb"
}

test "a raised code is added or moved to the top, even above a destination" {
  expect order([], "", raised: "a") == "a"
  expect order([], "abc", raised: "cdd") == "dcab"
  expect order(["ac"], "ab", raised: "bg") == "gbca"
}

test "a raised code that's excluded stops below the lowest of its destinations" {
  expect order(["gc"], "ab", raised: "b") == "cba"
  expect order(["gc"], "a", raised: "db") == "dcba"
  expect order(["ac", "ad"], "a", raised: "bca") == "cbda"
  expect order(["ac", "cd"], "a", raised: "c") == "dca"
}

test "a code in a circle is raised above the rest of the circle" {
  expect order(["ac", "ca"], "ac", raised: "c") == "ca"
  expect order(["ac", "ca", "cd"], "ac", raised: "dc") == "dca"
}

// The model knows the small tree by heart, and works out where the notes lead by brute force.
fn covers(category: u8, code: u8) -> Bool {
  category == code or (category == 'g' and code is 'a' | 'b')
}

fn leads(sends: [Str], from: u8, to: u8, steps: Int) -> Bool {
  from == to
    or (steps > 0
      and sends.any(pair => covers(pair[0], from) and leads(sends, pair[1], to, steps - 1)))
}

const letters = "gabcd"

fn drawn_notes(picks: [(u8, u8)]) -> List<Text> {
  picks.first_items(6)
    .map(((from, to)) => "{Char(letters[from % 5])}{Char(letters[to % 5])}")
    .filter(pair => not covers(pair[0], pair[1]))
}

test "any notes give each code once, and below its destinations unless they lead back" (
  picks: List<(u8, u8)>,
) {
  pairs = drawn_notes(picks)
  sends = pairs.map(pair => pair[..])
  listed = each("a", "dcbag", "bd")
  offered = order(sends, listed)
  for code in letters.bytes {
    is_wanted = listed.bytes.any(start => leads(sends, start, code, 5))
    expect offered.bytes.count(each => each == code) == if is_wanted { 1 } else { 0 }
  }

  for at, code in offered.bytes {
    for pair in sends.filter(pair => covers(pair[0], code)) {
      expect offered.bytes[..at].has(pair[1]) or leads(sends, pair[1], code, 5)
    }
  }
}

test "a note has to send its cases to a code elsewhere" {
  expect notes_of("a,word,z,why\n") fails Mistake {
    file: "notes.csv",
    line: 2,
    message: "there's no code z",
  }

  expect notes_of(each("a,word,a,why\n", "g,word,b,why\n")) fails Mistake {
    message: "the destination is inside the category that excludes it",
    ..,
  }
}

fn obeys(sends: [Str], offered: Str) -> Bool {
  sends.all(pair => offered.bytes.all(code => {
    not covers(pair[0], code)
      or offered.bytes.cut(code).0.has(pair[1])
      or leads(sends, pair[1], code, 5)
  }))
}

test "each raised code takes the highest place that obeys the notes, and moves no other" (
  picks: List<(u8, u8)>,
  choices: List<u8>,
) {
  pairs = drawn_notes(picks)
  sends = pairs.map(pair => pair[..])

  // Like a search's matches, this has every note's destination.
  listed = Set.of(sends.map(pair => Text(pair[1..]))).keys().join("")
  var raised = "", expected = order(sends, listed)
  for choice in choices.first_items(6) {
    code = "{Char(letters[choice % 5])}"
    others = expected.replace(code, "")
    tries = List.filled_by(others.size + 1, at => "{others[..at]}{code}{others[at..]}")
    expected = tries.first_where(each => obeys(sends, each)) else panic("no place obeys the notes")
    raised.add(code)
    expect order(sends, listed, raised) == expected
  }
}
