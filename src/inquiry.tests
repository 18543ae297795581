import ./sample { offered, offered_for }

test "a note's destination goes above the category that excludes the words" {
  book = sample.load()
  expect offered_for(book, "fishing") == "6222 6223 6340"
  expect offered_for(book, "fishing for the family") == "6340 6222 6223"
  expect offered_for(book, "fishes in cages") == "6221 6222 6340"
}

test "a note's destination is offered even if the index finds nothing" {
  book = sample.load()
  expect offered_for(book, "fishy cages") == "6221"
}

test "a note hears a local name only in its region" {
  book = sample.load()
  expect offered_for(book, "mariscador for the family", "Upper River") == "6340 6222 6223"
  expect offered_for(book, "mariscador for the family", "Lakes") == ""
}

test "notes apply in the tree too, wherever an excluded code is listed" {
  book = sample.load()
  var current = Inquiry.new(book, "fishing for the family", none)
  current.open(book, sample.id(book, "62"))
  expect offered(current, book) == "6340 6210 622"
  current.open(book, sample.id(book, "835"))
  expect offered(current, book) == "8351 8352"
}

test "going back to the matches gives the list that the search gave" {
  book = sample.load()
  var current = Inquiry.new(book, "mariscador for the family", "Upper River")
  current.open(book, sample.id(book, "835"))
  current.return_to_matches(book)
  expect offered(current, book) == "6340 6222 6223"
}

fn with_added(typed: Str, added: Str) -> Text {
  book = sample.load()
  var current = Inquiry.new(book, typed, "Upper River")
  for code in added.words() { current.look_up(book, sample.id(book, code)) }
  offered(current, book)
}

test "an added code goes on top, and one that's already there moves" {
  expect with_added("fishing for the family", "9216") == "9216 6340 6222 6223"
  expect with_added("boatman", "3152 8352 933 3152") == "3152 933 8352 8351 9331"
}

test "an added code that a note excludes stays below the note's destination" {
  expect with_added("fishing for the family", "6223") == "6340 6223 6222"
  expect with_added("fishing for the family", "622") == "6340 622 6222 6223"
  expect with_added("fishing for the family", "9216 6221") == "9216 6340 6221 6222 6223"
}

test "added codes aren't put in the tree's lists, and are in their places when she comes back" {
  book = sample.load()
  var current = Inquiry.new(book, "fishing for the family", none)
  for code in ["6223", "5111", "9216"] { current.look_up(book, sample.id(book, code)) }
  current.open(book, sample.id(book, "835"))
  expect offered(current, book) == "8351 8352"
  current.return_to_matches(book)
  expect offered(current, book) == "9216 5111 6340 6223 6222"
}
