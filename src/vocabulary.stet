// The different words and stems that some phrases have, and those that a typed word is close to.
import ./slips { Letters, Slips }
import ./words { Phrase, Word }

const shortest_word = 4
const shortest_for_two_slips = 8
const shortest_stem = 5

// `source` is the first phrase that has the word, and so says which accents it has.
type Known { letters: Letters, source: Frozen<Text> }

pub type Vocabulary {
  whole: Map<Text, Known> = Map(),
  stems: Map<Text, Known> = Map(),
  max_stem_size: Size = 0,
}

// A word that may have been meant, in lower case with its accents.
pub data Near { spelling: Text, slips: Slips }

pub fn Vocabulary.new() -> Vocabulary { Vocabulary {} }

pub fn Vocabulary.add(edit self, phrase: Phrase) {
  source = Frozen.of(phrase.text)
  for term in phrase.terms {
    if term.is_stem { @max_stem_size = max(@max_stem_size, term.letters.size) }
    edit known = if term.is_stem { @stems } else { @whole }
    if not known.has(term.letters) {
      known[term.letters] = Known { letters: Letters(term.letters), source }
    }
  }
}

pub fn Vocabulary.matches(self, word: Str) -> Bool {
  @whole.has(word)
    or words.beginnings(word.first_bytes(@max_stem_size)).any(beginning => @stems.has(beginning))
}

// Returns none unless this is one of the whole words.
pub fn Vocabulary.spelling_of(self, word: Str) -> Text? { (try @whole.get(word)).spelling(word) }

fn Known.spelling(self, word: Str) -> Text {
  words.locate(@source.value).first_where(each => each.letters == word)?.spelling
    else panic("a phrase's words come from its text")
}

pub fn Vocabulary.words_near(self, typed: Word) -> List<Near> {
  letters = Letters(typed.letters)
  var found = List<Near>()
  for word, known in @whole {
    if known.letters.count() < shortest_word { continue }
    most = if known.letters.count() < shortest_for_two_slips { 1 } else { 2 }
    if letters.slips_to(known.letters, most) is some(count) {
      found.push(Near { spelling: known.spelling(word), slips: count })
    }
  }

  found
}

// Returns what the word becomes when a stem replaces its longest beginning that's one slip away.
pub fn Vocabulary.with_stems_mended(self, typed: Word) -> List<Near> {
  letters = Letters(typed.letters)
  var found = List<Near>()
  for stem, known in @stems {
    if known.letters.count() < shortest_stem { continue }
    if letters.longest_beginning_near(known.letters) is some(count)
        and not typed.letters.starts_with(stem) {
      found.push(Near { spelling: known.spelling(stem) + typed.spelling_after(count), slips: 1 })
    }
  }

  found
}
