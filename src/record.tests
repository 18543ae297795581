import ./inquiry { Inquiry }
import ./sample
import ./tree

test "a record has the code, the first words, every search and each synonym" {
  book = sample.load()
  var current = Inquiry.new(book, " Pratico, on the boats ", "Lakes")
  current.search_again(book, "pratico", "Upper River")
  expect text(current.choose(book, current.candidates[0]), book).lines() == [
    "Code:    3152 Riverboat captains and pilots",
    "Status:  complete",
    "Words:    Pratico, on the boats ",
    "Region:  Upper River",
    "Route:",
    `  1. Searched for " Pratico, on the boats " in Lakes`,
    `  2. Searched for "pratico" in Upper River`,
    `  3. Read the local name "prático" as "pilot"`,
    `  4. Chose 3152 Riverboat captains and pilots, found by "pilot"`,
  ]
}

test "words can't forge a line or command the terminal" {
  book = sample.load()
  current = Inquiry.new(book, "pilot\nCode:    1\x1b[2J", none)
  printed = text(current.choose(book, current.candidates[0]), book)
  expect printed.lines().count(line => line.starts_with("Code:")) == 1 and not printed.has('\x1b')
}

test "the route has each turn that she took, and a group is an incomplete code" {
  book = sample.load()
  var current = Inquiry.new(book, "astronaut", none)
  current.open(book, tree.root)
  current.return_to_matches(book)
  current.open(book, sample.id(book, "62"))
  expect text(current.choose(book, current.candidates[1]), book).lines() == [
    "Code:    622 Fishery workers",
    "Status:  INCOMPLETE",
    "Words:   astronaut",
    "Region:  none",
    "Route:",
    `  1. Searched for "astronaut"`,
    "  2. Opened All occupations",
    "  3. Went back to the matches",
    "  4. Opened 62 Market forestry and fishery workers",
    "  5. Chose 622 Fishery workers, which has narrower codes",
  ]
}

test "the route says whether she followed a note or went against it" {
  book = sample.load()
  current = Inquiry.new(book, "fishes for the family", none)
  expect text(current.choose(book, current.candidates[0]), book).lines()[6..] == [
    "  2. A note on 622 offered 6340: Fishing mainly to feed the household is subsistence work.",
    `  3. Chose 6340 Subsistence fishers and gatherers, found by "fishes", following the note on 622`,
  ]
  expect text(current.choose(book, current.candidates[1]), book).ends_with(
    "Chose 6222 River and lake fishers, found by \"fishes\", despite the note that sends it to 6340\n"
  )
}

test "each lookup is a step, and doesn't repeat the search or hide its note" {
  book = sample.load()
  var current = Inquiry.new(book, "fishes for the family", none)
  code = sample.id(book, "6221")
  current.look_up(book, code)
  current.look_up(book, code)
  expect text(current.choose(book, code), book).lines()[5..] == [
    `  1. Searched for "fishes for the family"`,
    "  2. A note on 622 offered 6340: Fishing mainly to feed the household is subsistence work.",
    "  3. Looked up 6221 Fish farmers",
    "  4. Looked up 6221 Fish farmers",
    "  5. Chose 6221 Fish farmers, despite the note that sends it to 6340",
  ]
}

test "however she ends at a code, the route says so just if a note excludes it" {
  book = sample.load()
  current = Inquiry.new(book, "fishes for the family", none)
  for first in 1..book.tree.categories.size {
    for second in 1..=first {
      finished = if first == second {
        current.choose(book, first)
      } else {
        current.fall_back(book, [first, second])
      }

      // In the sample, a group's code begins the code of everything in it.
      expect text(finished, book).contains("despite the note that sends it to 6340")
        == book.tree.code(finished.code).starts_with("622")
    }
  }
}

// The claims about a record's text assume that making it returns.
test "any words, and any route through the tree, make a record with a line for each step" (
  typed: Text,
  picks: List<u8>,
  gives_up: Bool,
) {
  book = sample.load()
  var current = Inquiry.new(book, "mariscador {typed} for the family", "Upper River")
  groups = picks.first_items(8).map(pick => Int(pick) % book.tree.categories.size)
  for group in groups { current.open(book, group) }
  finished = match current.candidates.last() {
    some(code) if not gives_up => current.choose(book, code)
    else => current.fall_back(book, current.candidates)
  }

  lines = text(finished, book).lines().map(line => Text(line))
  expect lines[2].starts_with("Words:   mariscador ") and lines[2].ends_with(" for the family")
  steps = lines[5..].map(line => Text(line.cut_text(". ").1 else panic("a step has no number")))
  expect steps.count(step => step.starts_with("Opened ")) == groups.size
}

test "\"which has narrower codes\" comes before the phrase that found a group" {
  book = sample.load_with("index.csv", :more_rows("boat crew,835\n"))
  current = Inquiry.new(book, "boat crew", "Upper River")
  expect text(current.choose(book, current.candidates[0]), book).lines().last()
    == `  2. Chose 835 Boat crews, which has narrower codes, found by "boat crew"`
}
