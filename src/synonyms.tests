import ./sheet { Mistake }

fn synonyms_of(rows: Str) -> Synonyms { parse("region,local,standard\n{rows}") }

fn heard(typed: Str, region: Region?) -> Text {
  known = synonyms_of("Hills,moço de convés,deck hand\nDelta,moço,porter\nHILLS,hand,laborer\n")
  hear(words.split(typed), known.in_region(region)).words.join(" ")
}

test "a synonym applies only in its own region" {
  expect heard("Moco de Conves", "Hills") == "moco de conves deck hand"
  expect heard("Moco de Conves", "Delta") == "moco de conves porter"
  expect heard("Moco de Conves", none) == "moco de conves"
}

test "a local name's words have to be whole, together and in order" {
  typed = each("conves de moco", "moco do de conves", "moco de", "handy", "")
  expect heard(typed, "Hills") == typed
}

test "a region is the same whatever its case" {
  expect heard("a hand", "Hills") == "a hand laborer"
  known = synonyms_of("Hills,a,b\nDelta,a,b\nhills,c,d\n")
  expect known.regions == ["Hills", "Delta"]
  expect known.find_region("DELTA") == "Delta" and known.find_region("Del") is none
}

test "a synonym needs a region and whole words" {
  expect synonyms_of(",a,b\n") fails Mistake { message: "the region column is blank", .. }
  expect synonyms_of("Hills,?,b\n") fails Mistake { message: "\"?\" has no words", .. }
  expect synonyms_of("Hills,a*,b\n") fails Mistake { file: "synonyms.csv", line: 2, .. }
}

// Names have the same `place` if they have the same words, and the same `form` too if they differ
// only in case or spacing.
table Name       | written: Str                  | place: Int | form: Int {
  accented       | "São João"                    | 1          | 1
  capitals       | "SÃO  JOÃO "                  | 1          | 1
  decomposed     | "Sa\u{303}o\u{a0}Joa\u{303}o" | 1          | 1
  one_accent     | "Sao João"                    | 1          | 2
  other_accent   | "Sáo João"                    | 1          | 3
  hyphen         | "São-João"                    | 1          | 4
  spaced_hyphen  | "são - joão"                  | 1          | 4
  full_stop      | "São João."                   | 1          | 5
  reversed       | "João São"                    | 2          | 1
  longer         | "São João 2"                  | 3          | 1
  hangul         | "\u{d55c}"                    | 4          | 1
  hangul_letters | "\u{1112}\u{1161}\u{11ab}"    | 4          | 1
}

type Names = List<Name> where it.size <= 5

test "all of a region's synonyms apply in it, or the row that respells it is refused" (
  drawn: Names,
) {
  names = drawn + [each(Name.all)]
  var rows = ""
  for at, name in names { rows.add("{name.written},local{at},meaning{at}\n") }
  respelled = names.find_where(name => {
    names.first_where(other => other.place == name.place)?.form != name.form
  })

  if respelled is some(at) {
    expect synonyms_of(rows) fails Mistake(found) and found.line == at + 2
    return
  }

  known = synonyms_of(rows)
  typed = known.all.flat_map(synonym => synonym.local.words)
  for asked in Name.all {
    region = known.find_region(asked.written)
    first = names.first_where(name => name.place == asked.place)
    expect region == first.map(name => unicode.words(name.written).join(" "))

    applied = hear(typed, known.in_region(region)).applied
    for at, name in names {
      expect applied.any(each => each.local.text == "local{at}") == (name.place == asked.place)
    }
  }
}
