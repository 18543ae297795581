import ./inquiry { Inquiry }
import ./sample

test "a record has the code, the first words and every search" {
  book = sample.load()
  var current = Inquiry.new(book, " Práctico, on the River ")
  current.search_again(book, "pilot")
  expect text(current.choose(book, current.candidates[0]), book).lines() == [
    "Code:    3152 Riverboat captains and pilots",
    "Status:  complete",
    "Words:    Práctico, on the River ",
    "Route:",
    `  1. Searched for " Práctico, on the River "`,
    `  2. Searched for "pilot"`,
    `  3. Chose 3152 Riverboat captains and pilots, found by "pilot"`,
  ]
}

test "words can't forge a line or command the terminal" {
  book = sample.load()
  current = Inquiry.new(book, "pilot\nCode:    1\x1b[2J")
  printed = text(current.choose(book, current.candidates[0]), book)
  expect printed.lines().count(line => line.starts_with("Code:")) == 1 and not printed.has('\x1b')
}
