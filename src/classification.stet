// All that the finder knows, as it's read from a folder of CSV files.
import ./features { Features }
import ./index { Index }
import ./notes { Note }
import ./sheet
import ./synonyms { Synonyms }
import ./tree { Tree }
import ./words

pub data Classification {
  tree: Tree,
  index: Index,
  synonyms: Synonyms,
  notes: List<Note>,
  features: Features,
  fillers: Set<Text>,
}

// `read_file` returns the bytes of the file that has a name.
pub fn load<E>(read_file: fn(Str) -> List<u8> fails E) -> Classification {
  codes = tree.parse(read_text("codes.csv", read_file))
  fillers = parse_fillers(read_text("fillers.csv", read_file))
  Classification {
    tree: codes,
    index: index.parse(read_text("index.csv", read_file), codes, fillers),
    synonyms: synonyms.parse(read_text("synonyms.csv", read_file)),
    notes: notes.parse(read_text("notes.csv", read_file), codes, fillers),
    features: features.parse(read_text("features.csv", read_file), codes),
    fillers,
  }
}

fn read_text<E>(name: Str, read_file: fn(Str) -> List<u8> fails E) -> Text {
  sheet.decode(name, read_file(name))
}

fn parse_fillers(text: Str) -> Set<Text> {
  Set.of(
    sheet.rows("fillers.csv", text, ["word"]).flat_map(row => words.split(row.whole_words("word")))
  )
}
