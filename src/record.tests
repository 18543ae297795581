import ./inquiry { Inquiry }
import ./sample
import ./tree

test "a record has the code, the first words and every search" {
  book = sample.load()
  var current = Inquiry.new(book, " Práctico, on the River ")
  current.search_again(book, "pilot")
  expect text(current.choose(book, current.candidates[0]), book).lines() == [
    "Code:    3152 Riverboat captains and pilots",
    "Status:  complete",
    "Words:    Práctico, on the River ",
    "Route:",
    `  1. Searched for " Práctico, on the River "`,
    `  2. Searched for "pilot"`,
    `  3. Chose 3152 Riverboat captains and pilots, found by "pilot"`,
  ]
}

test "words can't forge a line or command the terminal" {
  book = sample.load()
  current = Inquiry.new(book, "pilot\nCode:    1\x1b[2J")
  printed = text(current.choose(book, current.candidates[0]), book)
  expect printed.lines().count(line => line.starts_with("Code:")) == 1 and not printed.has('\x1b')
}

test "the route has each turn that she took, and a group is an incomplete code" {
  book = sample.load()
  var current = Inquiry.new(book, "astronaut")
  current.open(book, tree.root)
  current.return_to_matches()
  current.open(book, sample.id(book, "62"))
  expect text(current.choose(book, current.candidates[1]), book).lines() == [
    "Code:    622 Fishery workers",
    "Status:  INCOMPLETE",
    "Words:   astronaut",
    "Route:",
    `  1. Searched for "astronaut"`,
    "  2. Opened All occupations",
    "  3. Went back to the matches",
    "  4. Opened 62 Market forestry and fishery workers",
    "  5. Chose 622 Fishery workers, which has narrower codes",
  ]
}
