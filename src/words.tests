// Returns how many of the phrase's words were heard, and how many weren't.
fn counts(text: Str, typed: Str) -> (Int, Int) {
  phrase = Phrase.parse(text, Set.of([Text("of"), Text("the")])) else panic("it has no words")
  (phrase.count_heard(split(typed)), phrase.count_missing(split(typed)))
}

test "case, accents and punctuation don't count" {
  expect split("  Colhe AÇAÍ, deep-sea;roça!") == ["colhe", "acai", "deep", "sea", "roca"]
  expect split("ac\u{327}ai\u{301}") == ["acai"]
  expect split("?! *") == []
}

test "a word in another script stays whole" { expect split("মাঝি জেলে").size == 2 }

test "a phrase's words may come in any order, and each counts once" {
  expect counts("pilot of the boat", "boat pilot") == (2, 0)
  expect counts("pilot of the boat", "the pilot, the pilot") == (1, 1)
  expect counts("net net", "net") == (1, 0)
}

test "only a stem matches the start of a word" {
  expect counts("sell* fish", "sells fish") == (2, 0)
  expect counts("sell* fish", "resells fishing") == (0, 2)
  expect counts("boat build*", "boats builder") == (1, 1)
  expect counts("fishes", "fish*") == (0, 1)
}

test "a phrase needs a word that isn't a filler" {
  expect Phrase.parse(each("", "*", " - ", "Of"), Set.of([Text("of")])) is none
}
