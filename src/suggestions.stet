// What the interviewer may have meant by the words that a search didn't use.
import text_search
import ./notes { Note }
import ./slips { Slips }
import ./synonyms { Synonym }
import ./tree { Id }
import ./vocabulary { Near, Vocabulary }
import ./words { Phrase, Word }

// `typed` is a word, or two with a space between them. Both texts are in lower case.
// `destination` is that of the first new note which taking it would make apply.
pub data Suggestion { typed: Text, meant: Text, slips: Slips, destination: Id? }

// Replaces the word or the pair wherever it stands whole, and leaves the rest as it was typed.
pub fn Suggestion.applied_to(self, text: Str) -> Text { words.around(text, @typed).join(@meant) }

// All that suggestions are drawn from. `local_names` are those of her own region alone.
pub data Sources {
  indexed: read Vocabulary,
  notes: [Note],
  local_names: [Synonym],
  fillers: read Set<Text>,
}

// Returns each suggestion once, in the order that she's shown them.
pub fn find(text: Str, unused: [Word], sources: Sources) -> List<Suggestion> {
  if unused.is_empty() { return [] }
  known = KnownWords { indexed: sources.indexed, others: beyond_index(sources) }
  is_unused = Set.of(unused.map(word => word.letters))
  typed = words.locate(text)
  var found = List<Suggestion>(), seen = Set<Text>()
  for at, word in typed {
    if is_unused.has(word.letters) and seen.add(word.letters) {
      found.append(suggest(text, word.spelling, known.near(word), sources))
    }

    next = typed.get(at + 1) else break
    if (is_unused.has(word.letters) or is_unused.has(next.letters))
        and seen.add("{word.letters} {next.letters}") {
      found.append(
        suggest(text, "{word.spelling} {next.spelling}", known.joined(word, next), sources)
      )
    }
  }

  found.sort_by(each => (each.destination is none, each.slips, text_search.fold(each.meant)))
  found
}

fn suggest(text: Str, typed: Str, choices: [Near], sources: Sources) -> List<Suggestion> {
  if choices.is_empty() { return [] }

  // A word may have hundreds of choices, so each is tried only on what any of them could call on.
  in_reach = Set.of(words.split(text) + choices.map(near => text_search.fold(near.spelling)))
  local_names = sources.local_names.filter(name => name.local.words.all(word => in_reach.has(word)))
  heard = synonyms.hear(words.split(text), local_names).words
  new_notes = notes_in_reach(sources.notes, synonyms.with_meanings(in_reach.keys(), local_names))
    .filter(note => not note.matches(heard))

  pieces = words.around(text, typed)
  choices.map(near => {
    corrected = synonyms.hear(words.split(pieces.join(near.spelling)), local_names).words
    destination = new_notes.first_where(note => note.matches(corrected))?.destination
    Suggestion { typed, meant: near.spelling, slips: near.slips, destination }
  })
}

// Returns at least the notes that these words match, quickly even if there are many of both.
fn notes_in_reach(all: [Note], heard: [Text]) -> List<Note> {
  sorted = heard.sorted()
  all.filter(note => note.words.terms.all(term => {
    at = sorted.partition_point(word => word < term.letters)
    sorted.get(at) is some(word) and word.starts_with(term.letters)
  }))
}

// The index's words are gathered once, as it's loaded. The others depend on the region.
type KnownWords { indexed: read Vocabulary, others: Vocabulary }

fn beyond_index(sources: Sources) -> Vocabulary {
  var known = Vocabulary.new()
  for note in sources.notes { known.add(note.words) }
  for synonym in sources.local_names {
    if Phrase.parse(synonym.local.text, sources.fillers) is some(name) { known.add(name) }
  }

  known
}

fn KnownWords.spelling_of(self, word: Str) -> Text? {
  @indexed.spelling_of(word) else @others.spelling_of(word)
}

fn KnownWords.near(self, word: Word) -> List<Near> {
  if @spelling_of(word.letters) is not none { return [] }

  // Whole words go first, so that one which a stem gives too has the classification's accents.
  all = @indexed.words_near(word)
    + @others.words_near(word)
    + @indexed.with_stems_mended(word)
    + @others.with_stems_mended(word)

  var seen = Set<Text>(), firsts = List<Near>()
  for near in take all {
    if seen.add(text_search.fold(near.spelling)) { firsts.push(near) }
  }

  firsts
}

fn KnownWords.joined(self, first: Word, second: Word) -> List<Near> {
  spelling = @spelling_of(first.letters + second.letters) else return []
  [Near { spelling, slips: 1 }]
}
