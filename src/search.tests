import ./sample

test "a search is the same without the other regions' synonyms" (picks: List<u8>, region_pick: u8) {
  book = sample.load()
  all = book.synonyms.all
  vocabulary = all.map(synonym => synonym.local.text) + ["for the family", "pilot", "de", "fish"]
  typed = picks.first_items(5).map(pick => vocabulary[pick % vocabulary.size]).join(" ")
  region = book.synonyms.regions.get(region_pick % 4)

  var local_book = copy book
  local_book.synonyms.all.retain(synonym => synonym.region == region)
  (found, expected) = (run(book, typed, region), run(local_book, typed, region))
  expect found.matches == expected.matches and found.codes() == expected.codes()
}

test "each of the sample's local names finds a code in its region, and nothing outside any" {
  book = sample.load()
  for synonym in book.synonyms.all {
    expect run(book, synonym.local.text, synonym.region).matches[0].missing == 0
    expect run(book, synonym.local.text, none).codes() == []
  }
}
