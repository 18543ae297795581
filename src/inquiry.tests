import ./sample

fn Inquiry.codes(self, book: Classification) -> List<Text> {
  @candidates.map(id => Text(book.tree.code(id)))
}

fn offered(typed: Str, region: Region? = none) -> List<Text> {
  book = sample.load()
  Inquiry.new(book, typed, region).codes(book)
}

test "a note's destination goes above the category that excludes the words" {
  expect offered("fishing") == ["6222", "6223", "6340"]
  expect offered("fishing for the family") == ["6340", "6222", "6223"]
  expect offered("fishes in cages") == ["6221", "6222", "6340"]
}

test "a note's destination is offered even if the index finds nothing" {
  expect offered("fishy cages") == ["6221"]
}

test "a note hears a local name only in its region" {
  expect offered("mariscador for the family", "Upper River") == ["6340", "6222", "6223"]
  expect offered("mariscador for the family", "Lakes") == []
}

test "notes apply in the tree too, wherever an excluded code is listed" {
  book = sample.load()
  var current = Inquiry.new(book, "fishing for the family", none)
  current.open(book, sample.id(book, "62"))
  expect current.codes(book) == ["6340", "6210", "622"]
  current.open(book, sample.id(book, "835"))
  expect current.codes(book) == ["8351", "8352"]
}

test "going back to the matches gives the list that the search gave" {
  book = sample.load()
  var current = Inquiry.new(book, "mariscador for the family", "Upper River")
  current.open(book, sample.id(book, "835"))
  current.return_to_matches(book)
  expect current.codes(book) == ["6340", "6222", "6223"]
}
