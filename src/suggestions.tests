import ./classification { Classification }
import ./sample
import ./search

fn listed_by(book: Classification, typed: Str, region: Str = "Upper River") -> Text {
  search.run(book, typed, Text(region)).suggestions
    .map(each => {
      code = if each.destination is some(id) { " ({book.tree.code(id)})" } else { "" }
      "{each.typed} → {each.meant}{code}"
    })
    .join(", ")
}

fn listed(typed: Str) -> Text { listed_by(sample.load(), typed) }

test listed {
  "mariscadora for the famly" => "famly → family, mariscadora → mariscador"
  "pilota"                    => "pilota → pilot, pilota → pilots"
  "mariscadores"              => "mariscadores → mariscador"
  "mecanik"                   => "mecanik → mechanic"
  "nut"                       => "nut → nuts"
  "fihsermen"                 => "fihsermen → fishermen"
  "fiherman"                  => "fiherman → fisherman"
  "fishng"                    => "fishng → fishing"
  "PRATICA"                   => "pratica → prático"
  "pratica"                   => "pratica → prático"
  "roceiras"                  => ""
  "mekanik"                   => ""
  "nat"                       => ""
  "hunts for the family"      => ""
  "fisherman"                 => ""
  "thier"                     => ""
  "deck hand"                 => "deck hand → deckhand, deck → dock"
  "Boat-man, boat man"        => "boat man → boatman"
  "moso de conves"            => "moso → moço"
  "portr, portr"              => "portr → porter"
  "portr porer"               => "portr → porter, porer → porter"
}

test "only her own region's local names are suggested" {
  expect listed_by(sample.load(), "mariscadora", "Lakes") == ""
}

// The sample, with more rows in one of its files.
fn sample_with(file: Str, rows: Str) -> Classification {
  classification.load(name => concat([
    sample.read_file(name),
    if name == file { rows } else { "" },
  ]))
}

test "a mended stem has the classification's accents, and the rest of the word has hers" {
  book = sample_with("index.csv", "Mecân*,7233\nembarc*,8351\nembarcadiço,8351\n")
  expect listed_by(book, "mekanico") == "mekanico → mecânico"
  expect listed_by(book, "ENBARCAÇÃO") == "enbarcação → embarcação"
  expect listed_by(book, "enbarcadico") == "enbarcadico → embarcadiço"
}

test "a word's length is in letters, whatever their size in bytes" {
  book = sample_with("index.csv", "рыбак,6222\nсом,6222\n")
  expect listed_by(book, "рибак рибок сам") == "рибак → рыбак"
}

test "those that would make a new note apply come first, with its destination" {
  expect listed("Fishing, for the famly") == "famly → family (6340)"
  expect listed("mariscador for the famly") == "famly → family (6340)"
  expect listed("mariscadora for the family") == "mariscadora → mariscador (6340)"
  expect listed("fishing for the fam ily") == "fam ily → family (6340), fam → farm"
  expect listed("captian padler")
    == "padler → paddler (9331), padler → paddlers (9331), captian → captain, captian → captains"
  expect listed_by(sample.load(), "pilota", "Lakes")
    == "pilota → piloto (9331), pilota → pilot, pilota → pilots"
}

test "a note that applies already isn't new, and of several new ones the first is shown" {
  expect listed("fishing for the family, famly") == "famly → family"
  expect listed("catraieiro padler") == "padler → paddler, padler → paddlers"
  expect listed("growing and fishing for the famly") == "famly → family (6340)"
}

test "a suggestion can bring in a note by completing a local name" {
  book = sample_with("notes.csv", "835,deckhand ashore,9333,Why.\n")
  expect listed_by(book, "moso de conves ashore") == "moso → moço (9333)"
  expect listed_by(book, "de conves moso ashore") == "moso → moço"
}
