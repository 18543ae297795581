// The different words and stems that some phrases have.
import ./words { Phrase }

pub type Vocabulary { whole: Set<Text> = Set(), stems: Set<Text> = Set() }

pub fn Vocabulary.new() -> Vocabulary { Vocabulary {} }

pub fn Vocabulary.add(edit self, phrase: Phrase) {
  for term in phrase.terms {
    edit known = if term.is_stem { @stems } else { @whole }
    known.add(term.letters)
  }
}

pub fn Vocabulary.matches(self, word: Str) -> Bool {
  @whole.has(word) or words.beginnings(word).any(beginning => @stems.has(beginning))
}
