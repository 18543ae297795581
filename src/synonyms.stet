// Local names for work, each of which applies only in its own region.
import unicode
import ./sheet { Row }
import ./words

// A region's name, as synonyms.csv first spells it.
pub type Region = Text

// Some words, as they're written and as they're compared.
pub data Wording { text: Text, words: List<Text> }

pub data Synonym { region: Region, local: Wording, standard: Wording }

pub data Synonyms { regions: List<Region>, all: List<Synonym> }

// Reads synonyms.csv.
pub fn parse(text: Str) -> Synonyms {
  // No region has synonyms under a second spelling, where they wouldn't apply.
  claim if succeeds {
    every one in result.all {
      every other in result.all {
        if name_words(one.region) == name_words(other.region) { one.region == other.region }
      }
    }
  }

  var regions = Map<List<Text>, Region>(), all = List<Synonym>()
  for row in sheet.rows("synonyms.csv", text, ["region", "local", "standard"]) {
    invariant every key, known in regions { name_words(known) == key }
    invariant every synonym in all { regions.get(name_words(synonym.region)) == synonym.region }

    name = region_name(row)
    region = regions.get_or_insert(name_words(name), name)
    if spelling(name) != spelling(region) {
      fail row.mistake(
        "the region \"{name}\" differs from \"{region}\" above only in accents or punctuation"
      )
    }

    all.push(Synonym { region, local: wording(row, "local"), standard: wording(row, "standard") })
  }

  Synonyms { regions: regions.values(), all }
}

// A dash or an arrow may mean "as above", and mustn't become a region of its own.
fn region_name(row: Row) -> Text {
  name = row.required("region")
  if not name.chars.any(char => unicode.is_letter(char) or unicode.is_digit(char)) {
    fail row.mistake("the region \"{name}\" has no letter or digit")
  }

  name
}

// Returns what tells one region from another. `name_key` comes first so that it doesn't matter how
// a letter is encoded.
fn name_words(name: Str) -> List<Text> { words.split(unicode.name_key(name)) }

// Returns a name with its accents and punctuation, but without case or spacing.
fn spelling(name: Str) -> Text { unicode.name_key(name).replace(" ", "") }

fn wording(row: Row, column: Str) -> Wording {
  text = row.whole_words(column)
  found = words.split(text)
  if found.is_empty() { fail row.mistake("\"{text}\" has no words") }
  Wording { text, words: found }
}

pub fn Synonyms.find_region(self, name: Str) -> Region? {
  @regions.first_where(region => name_words(region) == name_words(name))
}

spec fn Wording.appears_in(self, typed: [Text], start: Int) -> Bool {
  every at, word in @words { typed.get(start + at) == word }
}

// A local name is a fixed expression, so its words have to be together and in order.
pub fn Synonym.is_said_in(self, typed: [Text]) -> Bool {
  claim result == any start in 0..=typed.size { @local.appears_in(typed, start) }

  size = @local.words.size
  for start in 0..=typed.size - size {
    if typed[start..start + size] == @local.words { return true }
  }

  false
}

pub spec fn Synonyms.of_region(self, region: Region?) -> [Synonym] {
  @all.filter(synonym => synonym.region == region)
}

// With no region there are none.
pub fn Synonyms.in_region(self, region: Region?) -> List<Synonym> {
  claim identical(result, @of_region(region))

  @all.filter(synonym => synonym.region == region)
}

// The typed words, and the meaning of each of the region's local names that's among them.
pub spec fn Synonyms.heard(self, typed: [Text], region: Region?) -> [Text] {
  typed + @of_region(region)
    .filter(synonym => synonym.is_said_in(typed))
    .flat_map(synonym => synonym.standard.words)
}

// The local names that some typed words call on, and all the words to look up.
pub data Heard { applied: List<Synonym>, words: List<Text> }

pub fn hear(typed: [Text], local_names: [Synonym]) -> Heard {
  claim identical(result.applied, local_names.filter(synonym => synonym.is_said_in(typed)))

  applied = local_names.filter(synonym => synonym.is_said_in(typed))
  Heard { words: with_meanings(typed, applied), applied }
}

// Returns the words to look up. A synonym adds to what was typed and doesn't replace it, since the
// speaker may have meant the word in its usual sense.
pub fn with_meanings(typed: [Text], applied: [Synonym]) -> List<Text> {
  claim result == typed + applied.flat_map(synonym => synonym.standard.words)

  var heard = copy typed
  for synonym in applied { heard.extend(synonym.standard.words) }
  heard
}
