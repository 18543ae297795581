// What the classification makes of some typed words.
import ./classification { Classification }
import ./index { Match }
import ./tree { Id }
import ./words

pub data Search { typed: Text, matches: List<Match> }

pub fn run(book: Classification, typed: Str) -> Search {
  Search { typed, matches: book.index.find(words.split(typed)) }
}

pub fn Search.match_for(self, code: Id) -> Match? {
  @matches.first_where(found => found.code == code)
}
