import ./sample

test "a search is the same without the other regions' synonyms" (picks: List<u8>, region_pick: u8) {
  book = sample.load()
  all = book.synonyms.all
  vocabulary = all.map(synonym => synonym.local.text) + ["for the family", "pilot", "de", "fish"]
  typed = picks.first_items(5).map(pick => vocabulary[pick % vocabulary.size]).join(" ")
  region = book.synonyms.regions.get(region_pick % 4)

  var local_book = copy book
  local_book.synonyms.all.retain(synonym => synonym.region == region)
  (found, expected) = (run(book, typed, region), run(local_book, typed, region))
  expect found.matches == expected.matches and found.codes() == expected.codes()
}

test "each of the sample's local names finds a code in its region, and nothing outside any" {
  book = sample.load()
  for synonym in book.synonyms.all {
    expect run(book, synonym.local.text, synonym.region).matches[0].missing == 0
    expect run(book, synonym.local.text, none).codes() == []
  }
}

fn unused_in(typed: Str, region: Str) -> Text {
  run(sample.load(), typed, Text(region)).unused.map(word => word.spelling).join(", ")
}

test unused_in {
  "Fishing, for the famly", "Upper River"    => "famly"
  "Fishing, for the family", "Upper River"   => ""
  "hunts for the family", "Upper River"      => "family"
  "mariscadora for the famly", "Upper River" => "mariscadora, famly"
  "mariscador for the family", "Upper River" => ""
  "mariscador for the family", "Lakes"       => "mariscador, family"
  "fisherman", "Upper River"                 => ""
  "deckhands, crews", "Upper River"          => "crews"
  "fishy cages", "Upper River"               => ""
  "moso de conves", "Upper River"            => "moso, de, conves"
  "moco de conves", "Upper River"            => ""
  "portr, portr", "Upper River"              => "portr"
  "CONVÉS zebra conves", "Upper River"       => "convés, zebra"
  "roceiras mekanik nat", "Upper River"      => "roceiras, mekanik, nat"
}
