import ./sheet { Mistake }

fn synonyms_of(rows: Str) -> Synonyms { parse("region,local,standard\n{rows}") }

fn heard(typed: Str, region: Region?) -> Text {
  known = synonyms_of("Hills,moço de convés,deck hand\nDelta,moço,porter\nHILLS,hand,laborer\n")
  typed_words = words.split(typed)
  with_meanings(typed_words, known.applied_to(typed_words, region)).join(" ")
}

test "a synonym applies only in its own region" {
  expect heard("Moco de Conves", "Hills") == "moco de conves deck hand"
  expect heard("Moco de Conves", "Delta") == "moco de conves porter"
  expect heard("Moco de Conves", none) == "moco de conves"
}

test "a local name's words have to be whole, together and in order" {
  typed = each("conves de moco", "moco do de conves", "moco de", "handy", "")
  expect heard(typed, "Hills") == typed
}

test "a region is the same whatever its case" {
  expect heard("a hand", "Hills") == "a hand laborer"
  known = synonyms_of("Hills,a,b\nDelta,a,b\nhills,c,d\n")
  expect known.regions == ["Hills", "Delta"]
  expect known.find_region("DELTA") == "Delta" and known.find_region("Del") is none
}

test "a synonym needs a region and whole words" {
  expect synonyms_of(",a,b\n") fails Mistake { message: "the region column is blank", .. }
  expect synonyms_of("Hills,?,b\n") fails Mistake { message: "\"?\" has no words", .. }
  expect synonyms_of("Hills,a*,b\n") fails Mistake { file: "synonyms.csv", line: 2, .. }
}
