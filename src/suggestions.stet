// What the interviewer may have meant by the words that a search didn't use.
import text_search
import ./notes { Note }
import ./slips { Slips }
import ./synonyms { Synonym }
import ./vocabulary { Near, Vocabulary }
import ./words { Phrase, Word }

// `typed` is a word, or two with a space between them. Both texts are in lower case.
pub data Suggestion { typed: Text, meant: Text, slips: Slips }

// All that suggestions are drawn from. `local_names` are those of her own region alone.
pub data Sources {
  indexed: read Vocabulary,
  notes: [Note],
  local_names: [Synonym],
  fillers: read Set<Text>,
}

// Returns each suggestion once, in the order that she's shown them.
pub fn find(text: Str, unused: [Word], sources: Sources) -> List<Suggestion> {
  if unused.is_empty() { return [] }
  known = KnownWords { indexed: sources.indexed, others: beyond_index(sources) }
  is_unused = Set.of(unused.map(word => word.letters))
  typed = words.locate(text)
  var found = List<Suggestion>(), seen = Set<Text>()
  for at, word in typed {
    if is_unused.has(word.letters) and seen.add(word.letters) {
      found.append(suggest(word.spelling, known.near(word)))
    }

    next = typed.get(at + 1) else break
    if (is_unused.has(word.letters) or is_unused.has(next.letters))
        and seen.add("{word.letters} {next.letters}") {
      found.append(suggest("{word.spelling} {next.spelling}", known.joined(word, next)))
    }
  }

  found.sort_by(each => (each.slips, text_search.fold(each.meant)))
  found
}

fn suggest(typed: Str, meanings: [Near]) -> List<Suggestion> {
  meanings.map(near => Suggestion { typed, meant: near.spelling, slips: near.slips })
}

// The index's words are gathered once, as it's loaded. The others depend on the region.
type KnownWords { indexed: read Vocabulary, others: Vocabulary }

fn beyond_index(sources: Sources) -> Vocabulary {
  var known = Vocabulary.new()
  for note in sources.notes { known.add(note.words) }
  for synonym in sources.local_names {
    if Phrase.parse(synonym.local.text, sources.fillers) is some(name) { known.add(name) }
  }

  known
}

fn KnownWords.spelling_of(self, word: Str) -> Text? {
  @indexed.spelling_of(word) else @others.spelling_of(word)
}

fn KnownWords.near(self, word: Word) -> List<Near> {
  if @spelling_of(word.letters) is not none { return [] }

  // Whole words go first, so that one which a stem gives too has the classification's accents.
  all = @indexed.words_near(word)
    + @others.words_near(word)
    + @indexed.with_stems_mended(word)
    + @others.with_stems_mended(word)

  var seen = Set<Text>(), firsts = List<Near>()
  for near in take all {
    if seen.add(text_search.fold(near.spelling)) { firsts.push(near) }
  }

  firsts
}

fn KnownWords.joined(self, first: Word, second: Word) -> List<Near> {
  spelling = @spelling_of(first.letters + second.letters) else return []
  [Near { spelling, slips: 1 }]
}
