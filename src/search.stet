// What the classification makes of some typed words.
import ./classification { Classification }
import ./index { Match }
import ./synonyms { Region, Synonym }
import ./tree { Id }
import ./words

pub data Search { typed: Text, region: Region?, synonyms: List<Synonym>, matches: List<Match> }

pub fn run(book: Classification, typed: Str, region: Region?) -> Search {
  claim result.typed == typed and result.region == region
  claim every synonym in result.synonyms { synonym.region == region }

  typed_words = words.split(typed)
  applied = book.synonyms.applied_to(typed_words, region)
  heard = synonyms.with_meanings(typed_words, applied)
  Search { typed, region, synonyms: applied, matches: book.index.find(heard) }
}

pub fn Search.match_for(self, code: Id) -> Match? {
  @matches.first_where(found => found.code == code)
}
