// Returns how many of the phrase's words were heard, and how many weren't.
fn counts(text: Str, typed: Str) -> (Int, Int) {
  phrase = Phrase.parse(text, Set.of([Text("of"), Text("the")])) else panic("it has no words")
  (phrase.count_heard(split(typed)), phrase.count_missing(split(typed)))
}

test "case, accents and punctuation don't count" {
  expect split("  Colhe AÇAÍ, deep-sea;roça!") == ["colhe", "acai", "deep", "sea", "roca"]
  expect split("ac\u{327}ai\u{301}") == ["acai"]
  expect split("?! *") == []
}

test "a word in another script stays whole" { expect split("মাঝি জেলে").size == 2 }

test "a phrase's words may come in any order, and each counts once" {
  expect counts("pilot of the boat", "boat pilot") == (2, 0)
  expect counts("pilot of the boat", "the pilot, the pilot") == (1, 1)
  expect counts("net net", "net") == (1, 0)
}

test "only a stem matches the start of a word" {
  expect counts("sell* fish", "sells fish") == (2, 0)
  expect counts("sell* fish", "resells fishing") == (0, 2)
  expect counts("boat build*", "boats builder") == (1, 1)
  expect counts("fishes", "fish*") == (0, 1)
}

test "a phrase needs a word that isn't a filler" {
  expect Phrase.parse(each("", "*", " - ", "Of"), Set.of([Text("of")])) is none
}

// Each row is a way to write a word, and the word that it's compared as.
table Spelling | written: Str         | word: Str {
  fish         | "fish"               | "fish"
  capitals     | "FISH"               | "fish"
  longer       | "Fisher"             | "fisher"
  inside       | "shellfish"          | "shellfish"
  shorter      | "fi"                 | "fi"
  accented     | "AÇAÍ"               | "acai"
  combining    | "ac\u{327}ai\u{301}" | "acai"
  digits       | "4x4"                | "4x4"
  greek        | "Ψαράς"              | "ψαρασ"
  filler       | "The"                | "the"
  after_filler | "thermal"            | "thermal"
}

table Gap  | written: Str {
  space    | " "
  comma    | ", "
  hyphen   | "-"
  quote    | "’"
  tab      | "\t"
  no_break | "\u{a0}"
  dash     | "—"
}

data Typed { spelling: Spelling, gap: Gap }
data Listed { spelling: Spelling, has_star: Bool, gap: Gap }

fn typed_text(typed: [Typed]) -> Text {
  typed.map(word => "{word.spelling.written}{word.gap.written}").join("")
}

test "any spellings and punctuation give the same words" (typed: List<Typed>, lead: Gap?) {
  expect split("{lead?.written else ""}{typed_text(typed)}")
    == typed.map(word => Text(word.spelling.word))
}

test "a phrase counts its words as a plain model does" (listed: List<Listed>, typed: List<Typed>) {
  text = listed
    .map(term => "{term.spelling.written}{if term.has_star { "*" } else { "" }}{term.gap.written}")
    .join("")

  var heard = Set<(Text, Bool)>(), missing = Set<(Text, Bool)>()
  for term in listed {
    wanted = term.spelling.word
    if wanted == "the" and not term.has_star { continue }
    is_heard = typed.any(each => {
      word = each.spelling.word
      wanted == if term.has_star { word.first_bytes(wanted.size) } else { word }
    })

    edit found = if is_heard { heard } else { missing }
    found.add((Text(wanted), term.has_star))
  }

  if heard.is_empty() and missing.is_empty() {
    expect Phrase.parse(text, Set.of([Text("the")])) is none
  } else {
    expect counts(text, typed_text(typed)) == (heard.size, missing.size)
  }
}

test "a word is shown in lower case with its accents" {
  expect locate("Colhe AÇAÍ, Ɫa").map(word => word.spelling) == ["colhe", "açaí", "Ɫa"]
}

// Folding drops some of these, joins or lengthens others, and turns one letter into punctuation.
const awkward = "aÉ4 -ßİΣⱢиমা\u{301}\u{306}\u{ad}\u{200e}\u{640}\u{2bc}"

test "locate finds the words that split does, each in its place" (picks: List<u8>, other: Text) {
  chars = awkward.char_list()
  text = picks.map(pick => "{chars[pick % chars.size]}").join("") + other
  found = locate(text)
  expect found.map(word => word.letters) == split(text)
  for word in found {
    expect split(text[word.start..word.end]) == [word.letters]
    expect split(word.spelling) == [word.letters]
  }
}

test "a word can be cut after any of its letters" {
  word = locate("Ac\u{327}æí")[0]
  expect List.filled_by(6, count => word.spelling_after(count))
    == ["ac\u{327}æí", "c\u{327}æí", "æí", "eí", "í", ""]
}

fn replaced(text: Str, wanted: Str) -> Text { around(text, wanted).join("#") }

test replaced {
  " Portr,portrs  PÓRTR!", "portr"                  => " #,portrs  #!"
  "Deck-Hand, deck, hand deck or hand", "deck hand" => "#, # deck or hand"
  "Straße fam\u{ad}ly\u{301}\u{200e}.", "famly"     => "Straße #\u{200e}."
  "co co co", "co co"                               => "# co"
}
