// Words as the finder compares them, without case, accents or punctuation.
import text_search
import unicode

// One word of a phrase. A stem, written as "fish*", stands for any word that begins with it.
pub data Term { letters: Text, is_stem: Bool }

// Some words to look for, in any order. `text` is how the classification wrote them.
pub type Phrase { pub readonly text: Text, pub readonly terms: List<Term> } where terms.size > 0

// A word, and the bytes of a text that it stands in. `letters` is how it's compared, and `spelling`
// is how it's shown, in lower case with its accents.
pub data Word { letters: Text, spelling: Text, start: Size, end: Size }

fn is_in_word(char: Char) -> Bool {
  unicode.is_letter(char)
    or unicode.is_digit(char)
    or unicode.category(char) is :nonspacing_mark | :spacing_mark
}

pub fn split(text: Str) -> List<Text> {
  folded = text_search.fold(text)
  unicode
    .split_where(folded, char => not is_in_word(char))
    .filter(word => not word.is_empty())
    .map(word => Text(word))
}

// Returns the same words as `split`, more slowly, with their places in the text.
pub fn locate(text: Str) -> List<Word> {
  var spans = List<text_search.Span>(), is_open = false
  for (at, char) in unicode.char_indices(text) {
    // Folding drops some characters, such as a soft hyphen. They neither begin a word nor end one.
    folded = text_search.fold("{char}").char_list().first()
    if folded is some(first) {
      if is_in_word(first) and not is_open { spans.push(text_search.Span { start: at, end: at }) }
      is_open = is_in_word(first)
    }

    if is_open and is_in_word(char) { spans[spans.size - 1].end = at + char.utf8_size() }
  }

  spans.map(span => word_at(text, span.start, span.end))
}

fn word_at(text: Str, start: Size, end: Size) -> Word {
  letters = text_search.fold(text[start..end])
  lower = unicode.lower(text[start..end])

  // Folding leaves a few rare capitals alone, so their lower case would be another word.
  Word {
    letters,
    spelling: if text_search.fold(lower) == letters { lower } else { letters },
    start,
    end,
  }
}

// Returns the rest of the word after its first `count` letters.
pub fn Word.spelling_after(self, count: Size) -> Text {
  var left = count
  for (at, char) in unicode.char_indices(@spelling) {
    letters = text_search.fold("{char}").char_list()
    if letters.size <= left {
      left -= letters.size
    } else if left == 0 {
      return @spelling[at..]
    } else {
      // The cut is inside a character such as æ, which counts as two letters.
      return letters[left..].map(letter => "{letter}").join("") + @spelling[at + char.utf8_size()..]
    }
  }

  ""
}

// Returns the pieces of the text before, between and after the places where the words of `wanted`
// stand whole and together.
pub fn around(text: Str, wanted: Str) -> List<Str> {
  (found, sought) = (locate(text), split(wanted))
  var pieces = List<Str>(), start = 0
  for at, word in found {
    run = found[at..].first_items(sought.size)
    last = run.last() else break
    if word.start >= start and run.map(each => each.letters) == sought {
      pieces.push(text[start..word.start])
      start = last.end
    }
  }

  pieces.push(text[start..])
  pieces
}

// Returns each stem that would match the word, including the whole of it.
pub fn beginnings(word: Str) -> List<Str> {
  var found = List<Str>()
  for (at, char) in unicode.char_indices(word) { found.push(word[..at + char.utf8_size()]) }
  found
}

// Whether each * comes straight after a word, and ends it.
pub fn has_sound_stars(text: Str) -> Bool {
  chars = text.char_list()
  for at, char in chars {
    follows_word = chars.get(at - 1) is some(before) and is_in_word(before)
    precedes_word = chars.get(at + 1) is some(after) and is_in_word(after)
    if char == '*' and (not follows_word or precedes_word) { return false }
  }

  true
}

// Returns none if the text has no words but fillers, such as "of" and "the".
pub fn Phrase.parse(text: Str, fillers: Set<Text>) -> Phrase? {
  var terms = List<Term>()
  pieces = text.split('*').list()
  for piece_index, piece in pieces {
    piece_words = split(piece)
    for word_index, word in piece_words {
      is_stem = piece_index < pieces.size - 1 and word_index == piece_words.size - 1
      if is_stem or not fillers.has(word) { terms.push_unique(Term { letters: word, is_stem }) }
    }
  }

  if terms.is_empty() { return none }
  Phrase { text, terms }
}

// Like `parse`, for a text in which a * is only punctuation, such as a footnote's.
pub fn Phrase.without_stems(text: Str, fillers: Set<Text>) -> Phrase? {
  plain = try Phrase.parse(text.replace("*", " "), fillers)
  Phrase { text, terms: plain.terms }
}

spec fn Term.stands_for(self, word: Text) -> Bool {
  word == @letters or (@is_stem and appears_at(word.bytes, @letters.bytes, 0))
}

pub spec fn Phrase.is_all_in(self, heard: [Text]) -> Bool {
  every term in @terms {
    any word in heard { term.stands_for(word) }
  }
}

pub spec fn Phrase.is_partly_in(self, heard: [Text]) -> Bool {
  any term in @terms {
    any word in heard { term.stands_for(word) }
  }
}

fn Term.is_among(self, heard: [Text]) -> Bool {
  claim result == any word in heard { @stands_for(word) }

  heard.any(word => if @is_stem { word.starts_with(@letters) } else { word == @letters })
}

pub fn Phrase.count_heard(self, heard: [Text]) -> Size {
  claim (result > 0) == @is_partly_in(heard)
  claim if @is_all_in(heard) { result > 0 }

  @terms.count(term => term.is_among(heard))
}

pub fn Phrase.count_missing(self, heard: [Text]) -> Size {
  claim (result == 0) == @is_all_in(heard)

  @terms.count(term => not term.is_among(heard))
}
