// What the classification makes of some typed words.
import ./classification { Classification }
import ./index { Match }
import ./notes { Note }
import ./synonyms { Region, Synonym }
import ./tree { Id }
import ./words

// `notes` are the ones that match the words.
pub data Search {
  typed: Text,
  region: Region?,
  synonyms: List<Synonym>,
  matches: List<Match>,
  notes: List<Note>,
}

pub fn run(book: Classification, typed: Str, region: Region?) -> Search {
  claim result.typed == typed and result.region == region
  claim every synonym in result.synonyms { synonym.region == region }
  claim every synonym in book.synonyms.all {
    if synonym.region == region and synonym.is_said_in(words.split(typed)) {
      result.synonyms.has(synonym)
    }
  }

  claim every note in result.notes { book.notes.has(note) }
  claim every note in book.notes {
    if note.matches(words.split(typed)) { result.notes.has(note) }
  }

  typed_words = words.split(typed)
  applied = book.synonyms.applied_to(typed_words, region)
  heard = synonyms.with_meanings(typed_words, applied)
  Search {
    typed,
    region,
    synonyms: applied,
    matches: book.index.find(heard),
    notes: book.notes.filter(note => note.matches(heard)),
  }
}

// Returns the codes that the index found, and the destination of every note.
pub fn Search.codes(self) -> List<Id> {
  claim every found in @matches { result.has(found.code) }
  claim every note in @notes { result.has(note.destination) }

  var codes = @matches.map(found => found.code)
  for note in @notes { codes.push_unique(note.destination) }
  codes
}

pub fn Search.note_sending_to(self, code: Id) -> Note? {
  @notes.first_where(note => note.destination == code)
}

pub fn Search.notes_excluding(self, book: Classification, code: Id) -> List<Note> {
  @notes.filter(note => note.excludes(book.tree, code))
}

pub fn Search.match_for(self, code: Id) -> Match? {
  @matches.first_where(found => found.code == code)
}
