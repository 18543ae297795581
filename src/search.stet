// What the classification makes of some typed words.
import ./classification { Classification }
import ./index { Match }
import ./notes { Note }
import ./suggestions { Sources, Suggestion }
import ./synonyms { Region, Synonym }
import ./tree { Id }
import ./words { Word }

// `notes` are the ones that match the words.
pub type Search {
  pub readonly typed: Text,
  pub readonly region: Region?,
  pub readonly synonyms: List<Synonym>,
  pub readonly matches: List<Match>,
  pub readonly notes: List<Note>,
  pub readonly unused: List<Word>,
  pub readonly suggestions: List<Suggestion>,
}
  claim @matches.all_distinct(found => found.code)

// Whether the notes are exactly those that match what was heard, and the index's codes come from
// that too. What was heard is the typed words, and the meanings of the region's own local names.
pub spec fn Search.is_for(self, book: Classification, typed: Str, region: Region?) -> Bool {
  heard = book.synonyms.heard(words.split(typed), region)
  @typed == typed
    and @region == region
    and book.index.misses_none(heard, @matches)
    and book.index.accounts_for(heard, @matches)
    and every note in @notes { book.notes.has(note) and note.words.is_all_in(heard) }
    and every note in book.notes {
      if note.words.is_all_in(heard) { @notes.has(note) }
    }
}

pub fn run(book: Classification, typed: Str, region: Region?) -> Search {
  claim result.is_for(book, typed, region)
  claim every synonym in result.synonyms {
    synonym.region == region and synonym.is_said_in(words.split(typed))
  }

  claim every synonym in book.synonyms.all {
    if synonym.region == region and synonym.is_said_in(words.split(typed)) {
      result.synonyms.has(synonym)
    }
  }

  // A local name never hides a note that the typed words match.
  claim every note in book.notes {
    if note.matches(words.split(typed)) { result.notes.has(note) }
  }

  local_names = book.synonyms.in_region(region)
  heard = synonyms.hear(words.split(typed), local_names)
  matched = book.notes.filter(note => note.matches(heard.words))
  sources = Sources {
    indexed: book.index.vocabulary,
    notes: book.notes,
    local_names,
    fillers: book.fillers,
  }

  unused = unused_words(typed, sources, heard.applied, matched)
  Search {
    typed,
    region,
    synonyms: heard.applied,
    matches: book.index.find(heard.words),
    notes: matched,
    unused,
    suggestions: suggestions.find(typed, unused, sources),
  }
}

// Returns the words that played no part in a search, once each and in the order typed.
fn unused_words(typed: Str, sources: Sources, applied: [Synonym], matched: [Note]) -> List<Word> {
  var seen = Set<Text>(), unused = List<Word>()
  for word in words.locate(typed) {
    if not seen.add(word.letters) or sources.fillers.has(word.letters) { continue }
    alone = [word.letters]
    is_used = sources.indexed.matches(word.letters)
      or applied.any(synonym => synonym.local.words.has(word.letters))
      or matched.any(note => note.words.count_heard(alone) > 0)
    if not is_used { unused.push(word) }
  }

  unused
}

// A search gives the very same answer, with the same unused words and suggestions, whatever
// synonyms the other regions have.
pub proof fn other_regions_change_nothing(
  book: Classification,
  other: Classification,
  typed: Str,
  region: Region?,
) {
  require identical(book.index, other.index), identical(book.notes, other.notes)
  require identical(book.fillers, other.fillers)
  require identical(book.synonyms.of_region(region), other.synonyms.of_region(region))

  claim if run(book, typed, region) returns one {
    if run(other, typed, region) returns two { identical(one, two) }
  }
}

// Whether `codes` has what the index found, the destination of every note and the `added` codes,
// and nothing else.
pub spec fn Search.is_listed_by(self, codes: [Id], added: [Id]) -> Bool {
  @matches.all(found => codes.has(found.code))
    and @notes.all(note => codes.has(note.destination))
    and added.all(code => codes.has(code))
    and every code in codes {
      @matches.any(found => found.code == code)
        or @notes.any(note => note.destination == code)
        or added.has(code)
    }
}

pub fn Search.codes(self) -> List<Id> {
  claim @is_listed_by(result, []) and result.all_distinct(code => code)

  var codes = @matches.map(found => found.code)
  for note in @notes { codes.push_unique(note.destination) }
  codes
}

pub fn Search.note_sending_to(self, code: Id) -> Note? {
  @notes.first_where(note => note.destination == code)
}

pub fn Search.notes_excluding(self, book: Classification, code: Id) -> List<Note> {
  @notes.filter(note => note.excludes(book.tree, code))
}

pub fn Search.match_for(self, code: Id) -> Match? {
  @matches.first_where(found => found.code == code)
}
