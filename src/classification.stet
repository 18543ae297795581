// All that the finder knows, as it's read from a folder of CSV files.
import ./tree { Tree }

pub data Classification { tree: Tree }

// `read_file` returns the text of the file that has a name.
pub fn load<E>(read_file: fn(Str) -> Text fails E) -> Classification {
  Classification { tree: tree.parse(read_file("codes.csv")) }
}
