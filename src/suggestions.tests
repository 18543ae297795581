import random
import ./classification { Classification }
import ./sample
import ./search

fn listed_by(book: Classification, typed: Str, region: Str = "Upper River") -> Text {
  search.run(book, typed, Text(region)).suggestions
    .map(each => {
      code = if each.destination is some(id) { " ({book.tree.code(id)})" } else { "" }
      "{each.typed} → {each.meant}{code}"
    })
    .join(", ")
}

fn listed(typed: Str) -> Text { listed_by(sample.load(), typed) }

test listed {
  "mariscadora for the famly" => "famly → family, mariscadora → mariscador"
  "pilota"                    => "pilota → pilot, pilota → pilots"
  "mariscadores"              => "mariscadores → mariscador"
  "mecanik"                   => "mecanik → mechanic"
  "nut"                       => "nut → nuts"
  "fihsermen"                 => "fihsermen → fishermen"
  "fiherman"                  => "fiherman → fisherman"
  "fisheman"                  => "fisheman → fisheran"
  "fishng"                    => "fishng → fishing"
  "PRATICA"                   => "pratica → prático"
  "pratica"                   => "pratica → prático"
  "roceiras"                  => ""
  "mekanik"                   => ""
  "nat"                       => ""
  "hunts for the family"      => ""
  "fisherman"                 => ""
  "thier"                     => ""
  "deck hand"                 => "deck hand → deckhand, deck → dock"
  "Boat-man, boat man"        => "boat man → boatman"
  "ne t"                      => "ne t → net"
  "moso de conves"            => "moso → moço"
  "portr, portr"              => "portr → porter"
  "portr porer"               => "portr → porter, porer → porter"
}

test "only her own region's local names are suggested" {
  expect listed_by(sample.load(), "mariscadora", "Lakes") == ""
}

test "a mended stem has the classification's accents, and the rest of the word has hers" {
  book = sample.load_with("index.csv", :more_rows("Mecân*,7233\nembarc*,8351\nembarcadiço,8351\n"))
  expect listed_by(book, "mekanico") == "mekanico → mecânico"
  expect listed_by(book, "ENBARCAÇÃO") == "enbarcação → embarcação"
  expect listed_by(book, "enbarcadico") == "enbarcadico → embarcadiço"
}

test "a word's length is in letters, whatever their size in bytes" {
  book = sample.load_with("index.csv", :more_rows("рыбак,6222\nсом,6222\n"))
  expect listed_by(book, "рибак рибок сам") == "рибак → рыбак"
}

test "those that would make a new note apply come first, with its destination" {
  expect listed("Fishing, for the famly") == "famly → family (6340)"
  expect listed("mariscador for the famly") == "famly → family (6340)"
  expect listed("mariscadora for the family") == "mariscadora → mariscador (6340)"
  expect listed("fishing for the fam ily") == "fam ily → family (6340), fam → farm"
  expect listed("captian padler")
    == "padler → paddler (9331), padler → paddlers (9331), captian → captain, captian → captains"
  expect listed_by(sample.load(), "pilota", "Lakes")
    == "pilota → piloto (9331), pilota → pilot, pilota → pilots"
}

test "a note that applies already isn't new, and of several new ones the first is shown" {
  expect listed("fishing for the family, famly") == "famly → family"
  expect listed("catraieiro padler") == "padler → paddler, padler → paddlers"
  expect listed("growing and fishing for the famly") == "famly → family (6340)"
}

test "a suggestion can bring in a note by completing a local name" {
  book = sample.load_with("notes.csv", :more_rows("835,deckhand ashore,9333,Why.\n"))
  expect listed_by(book, "moso de conves ashore") == "moso → moço (9333)"
  expect listed_by(book, "de conves moso ashore") == "moso → moço"
}

// The rest of this file checks made-up classifications against a plain model of the rules. Their
// words have only two different letters, so that many are close to each other.
type Words = List<Text>

// A typed word may have a third letter.
const alphabet = "abc"

// The note at each position sends work to a code of its own, which is named for that position.
data Model {
  phrases: List<Words>,
  notes: List<Words>,
  local_names: List<(Words, Words)>,
  foreign_names: List<(Words, Words)>,
  filler: Text,
}

fn Model.file(self, name: Str) -> Text {
  positions = List.filled_by(@notes.size, at => at)
  match name {
    "codes.csv" => "code,parent,title\nx,,?\n" + positions.map(at => "{at},,?\n").join("")
    "index.csv" => "phrase,code\n" + @phrases.map(phrase => "{phrase.join(" ")},x\n").join("")
    "notes.csv" => "code,words,destination,note\n"
      + positions.map(at => "x,{@notes[at].join(" ")},{at},Why.\n").join("")
    "synonyms.csv" => "region,local,standard\n"
      + synonym_rows("There", @foreign_names)
      + synonym_rows("Here", @local_names)
    "fillers.csv" => "word\n{@filler}\n"
    else => "code,feature,value\n"
  }
}

fn synonym_rows(region: Str, names: [(Words, Words)]) -> Text {
  names.map(((local, standard)) => "{region},{local.join(" ")},{standard.join(" ")}\n").join("")
}

fn fits(term: Str, word: Str) -> Bool {
  if term.strip_suffix("*") is some(stem) { word.starts_with(stem) } else { word == term }
}

// Each word has its own brackets, so that searching the text finds only whole ones.
fn bracketed(typed: [Text]) -> Text { typed.map(word => "<{word}>").join("") }

fn Model.names_in(self, typed: [Text]) -> List<(Words, Words)> {
  @local_names.filter(((local, _)) => bracketed(typed).contains(bracketed(local)))
}

fn Model.applies(self, note: [Text], typed: [Text]) -> Bool {
  heard = typed + @names_in(typed).flat_map(((_, standard)) => standard)
  note.all(term => term == @filler or heard.any(word => fits(term, word)))
}

fn Model.is_unused(self, word: Text, typed: [Text]) -> Bool {
  in_use = @phrases
    + @notes.filter(note => @applies(note, typed))
    + @names_in(typed).map(((local, _)) => local)
  word != @filler and not in_use.any(terms => terms.any(term => fits(term, word)))
}

// Returns each suggestion's typed words and what they become, with its slips.
fn Model.changes(self, typed: [Text]) -> Map<(Words, Text), Int> {
  terms = (@phrases + @notes + @local_names.map(((local, _)) => local))
    .flat_map(each => each)
    .filter(term => term != @filler)

  var found = Map<(Words, Text), Int>()
  for at, word in typed {
    once = slips.after_a_slip(word, alphabet)
    for term in terms {
      if terms.has(word) or not @is_unused(word, typed) { break }
      if term.strip_suffix("*") is some(stem) {
        if stem.size < 5 or word.starts_with(stem) { continue }
        near = slips.after_a_slip(stem, alphabet).keys().filter(each => word.starts_with(each))
        longest = near.max_by(each => each.size) else continue
        found[([word], "{stem}{word[longest.size..]}")] = 1
      } else if term.size >= 4 and once.has(term) {
        found[([word], term)] = 1
      } else if term.size >= 8 and once.has_any(slips.after_a_slip(term, alphabet)) {
        found[([word], term)] = 2
      }
    }

    next = typed.get(at + 1) else break
    if terms.has(word + next) and (@is_unused(word, typed) or @is_unused(next, typed)) {
      found[([word, next], word + next)] = 1
    }
  }

  found
}

fn corrected(typed: [Text], from: [Text], to: Str) -> Words {
  bracketed(typed)
    .replace(bracketed(from), "<{to}>")
    .replace("<", "")
    .replace(">", " ")
    .words()
    .map(word => Text(word))
}

fn Model.listed(self, typed: [Text]) -> Text {
  var rows = List<((Bool, Int, Text), Text)>()
  for (from, to), count in @changes(typed) {
    after = corrected(typed, from, to)
    code = @notes.find_where(note => @applies(note, after) and not @applies(note, typed))
    shown = if code is some(at) { " ({at})" } else { "" }
    rows.push(((code is none, count, to), "{from.join(" ")} → {to}{shown}"))
  }

  rows.sorted_by(row => row.0).map(row => row.1).join(", ")
}

fn made_up_word(edit rng: random.Rng) -> Text {
  List.filled_by(1 + rng.below(9), _ => if rng.below(2) == 0 { "a" } else { "b" }).join("")
}

// Returns one or two of the words, none of which is the pool's first.
fn pick(edit rng: random.Rng, pool: [Text]) -> Words {
  List.filled_by(1 + rng.below(2), _ => copy pool[1 + rng.below(pool.size - 1)])
}

test "any words have the unused words, suggestions and corrections that the model gives" (
  seed: u64,
) {
  var rng = random.new(seed)
  var pool = List<Text>()
  while pool.size < 12 { pool.push_unique(made_up_word(edit rng)) }
  for (first, second) in [(0, 1), (1, 2), (2, 2)] { pool.push_unique(pool[first] + pool[second]) }
  terms = pool + pool.map(word => "{word}*")
  model = Model {
    phrases: List.filled_by(2, _ => pick(edit rng, terms) + [pool[0]]),
    notes: List.filled_by(5, _ => pick(edit rng, terms) + [pool[0]]),
    local_names: List.filled_by(
      4,
      at => (pick(edit rng, pool) + pool[..at / 3], pick(edit rng, pool)),
    ),
    foreign_names: List.filled_by(4, _ => (pick(edit rng, pool), pick(edit rng, pool))),
    filler: pool[0],
  }

  book = classification.load(name => model.file(name).into_bytes())
  misspelled = pool.map(
    word => copy (rng.choice(slips.after_a_slip(word, alphabet).keys())
      else panic("there's always a slip"))
  )
  sayings = (
    pool + pool[..3] + pool[..3] + misspelled + List.filled_by(8, _ => made_up_word(edit rng))
  ).filter(word => not word.is_empty())
  for _ in 0..10 {
    typed = pick(edit rng, sayings) + pick(edit rng, sayings)
    text = typed.join(" ")
    found = search.run(book, text, "Here")
    expect found.unused.map(word => word.spelling)
      == Set.of(typed.filter(word => model.is_unused(word, typed))).keys()
    expect listed_by(book, text, "Here") == model.listed(typed)
    for each in found.suggestions {
      from = each.typed.words().map(word => Text(word))
      expect each.applied_to(text) == corrected(typed, from, each.meant).join(" ")
    }
  }
}
