// All that the finder knows, as it's read from a folder of CSV files.
import ./features { Features }
import ./index { Index }
import ./notes { Note }
import ./sheet
import ./synonyms { Synonyms }
import ./tree { Tree }
import ./words

pub data Classification {
  tree: Tree,
  index: Index,
  synonyms: Synonyms,
  notes: List<Note>,
  features: Features,
}

// `read_file` returns the text of the file that has a name.
pub fn load<E>(read_file: fn(Str) -> Text fails E) -> Classification {
  codes = tree.parse(read_file("codes.csv"))
  fillers = parse_fillers(read_file("fillers.csv"))
  Classification {
    tree: codes,
    index: index.parse(read_file("index.csv"), codes, fillers),
    synonyms: synonyms.parse(read_file("synonyms.csv")),
    notes: notes.parse(read_file("notes.csv"), codes, fillers),
    features: features.parse(read_file("features.csv"), codes),
  }
}

fn parse_fillers(text: Str) -> Set<Text> {
  Set.of(
    sheet.rows("fillers.csv", text, ["word"]).flat_map(row => words.split(row.required("word")))
  )
}
