// The sample classification, for other tests to use.
import csv
import ./classification { Classification }
import ./inquiry { Inquiry }
import ./record
import ./synonyms { Region }
import ./tree { Id }

pub const files = embed "../sample/"

pub fn read_file(wanted: Str) -> List<u8> {
  (_, bytes) = files.first_where(((name, _)) => name == wanted) else panic("no {wanted}")
  copy bytes
}

pub fn load() -> Classification {
  classification.load(name => read_file(name)) catch e { panic("{e}") }
}

pub fn lines(file: Str) -> List<Text> {
  read_file(file).utf8_lossy().lines().map(line => Text(line))
}

// A change to one of the sample's files. Lines are numbered from 1, and columns from 0.
pub type Change =
  | whole_text(Str)
  | only_rows(Str)
  | more_rows(Str)
  | line(number: Int, [u8])
  | cell(line: Int, column: Int, Str)  // Its row is quoted as a spreadsheet would.

pub fn changed_file(file: Str, change: Change) -> List<u8> {
  match change {
    :whole_text(text) => copy text.bytes
    :only_rows(rows) => concat([lines(file)[0], "\n", rows])
    :more_rows(rows) => concat([read_file(file), rows])
    :line(number, replacement) => {
      var all = lines(file).map(text => copy text.bytes)
      all[number - 1] = copy replacement
      all.join("\n")
    }
    :cell(line, column, cell) => {
      var cells = copy csv.rows(lines(file)[line - 1], ',')[0]
      cells[column] = cell
      row = cells.map(text => "\"{text.replace("\"", "\"\"")}\"").join(",")
      changed_file(file, :line(line, row))
    }
  }
}

pub fn load_with(file: Str, change: Change) -> Classification {
  classification.load(name => if name == file {
    changed_file(file, change)
  } else {
    read_file(name)
  })
}

// Returns the codes on offer, from the top of the list down, with spaces between them.
pub fn offered(current: Inquiry, book: Classification) -> Text {
  current.candidates.map(code => book.tree.code(code)).join(" ")
}

pub fn offered_for(book: Classification, typed: Str, region: Region? = none) -> Text {
  offered(Inquiry.new(book, typed, region), book)
}

pub fn id(book: Classification, code: Str) -> Id { book.tree.find(code) else panic("no {code}") }

// Returns what standard output gets when the first candidate for these words is printed in Lakes.
pub fn record_of(typed: Str) -> Text {
  book = load()
  current = Inquiry.new(book, typed, "Lakes")
  "{record.text(current.choose(book, current.candidates[0]), book)}\n"
}
