// The index of phrases, and the codes that some words find in it.
import ./sheet
import ./tree { Id, Tree }
import ./vocabulary { Vocabulary }
import ./words { Phrase }

type Entry { phrase: Phrase, code: Id }

pub type Index { entries: List<Entry>, pub readonly vocabulary: Vocabulary }

// A code that was found by `phrase`, with how many of that phrase's words were and weren't heard.
pub data Match { code: Id, phrase: Text, heard: Size, missing: Size }

// Reads index.csv. The title of each code that has no narrower ones is a phrase too.
pub fn parse(text: Str, codes: Tree, fillers: Set<Text>) -> Index {
  var entries = sheet.rows("index.csv", text, ["phrase", "code"])
    .map(row => Entry { phrase: row.phrase("phrase", fillers), code: codes.named_in(row, "code") })

  for code, category in codes.categories {
    if not codes.is_group(code) and Phrase.without_stems(category.title, fillers) is some(phrase) {
      entries.push(Entry { phrase, code })
    }
  }

  var known = Vocabulary.new()
  for entry in entries { known.add(entry.phrase) }
  Index { entries, vocabulary: known }
}

// Whether `matches` has the code of each phrase that was heard whole.
pub spec fn Index.misses_none(self, heard: [Text], matches: [Match]) -> Bool {
  every entry in @entries {
    if entry.phrase.is_all_in(heard) { matches.any(found => found.code == entry.code) }
  }
}

// Whether each of `matches` is the code of a phrase that was heard, at least in part.
pub spec fn Index.accounts_for(self, heard: [Text], matches: [Match]) -> Bool {
  every found in matches {
    @entries.any(entry => entry.code == found.code and entry.phrase.is_partly_in(heard))
  }
}

// Finds each phrase that was heard whole. Part of a phrase counts only if no phrase has more of the
// words and no whole one has as many, since every weak match makes the fallback broader.
// Returns a code once, with its best phrase. Whole phrases come first, and then longer ones.
pub fn Index.find(self, heard: [Text]) -> List<Match> {
  claim @misses_none(heard, result) and @accounts_for(heard, result)
  claim result.all_distinct(found => found.code)

  var matches = @entries.filter_map(entry => entry.compare(heard))
  most_heard = matches.map(found => found.heard).max() else return []
  needs_parts = not matches.any(found => found.missing == 0 and found.heard == most_heard)
  matches.retain(found => found.missing == 0 or (needs_parts and found.heard == most_heard))
  matches.sort_by(found => (found.missing, -found.heard))
  first_for_each_code(matches)
}

fn first_for_each_code(take matches: List<Match>) -> List<Match> {
  claim every found in old matches { result.any(kept => kept.code == found.code) }
  claim every found in result { (old matches).has(found) }
  claim every at, found in result { not result[..at].any(kept => kept.code == found.code) }

  var seen = Set<Id>(), firsts = List<Match>()
  for found in take matches {
    if seen.add(found.code) { firsts.push(found) }
  }

  firsts
}

fn Entry.compare(self, heard: [Text]) -> Match? {
  count = @phrase.count_heard(heard)
  if count == 0 { return none }
  Match { code: @code, phrase: @phrase.text, heard: count, missing: @phrase.count_missing(heard) }
}

pub fn Match.reason(self) -> Text {
  if @missing > 0 { "part of \"{@phrase}\"" } else { "\"{@phrase}\"" }
}
