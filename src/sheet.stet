// Reads one of a classification's CSV files, and says where a mistake in it is.
import csv
import unicode
import ./words { Phrase }

pub data Mistake { file: Text, line: Int, message: Text }

pub type Row { file: Text, line: Int, cells: Map<Text, Text> }

// Returns a file's text. A file in another encoding is refused at its first line that isn't UTF-8.
pub fn decode(file: Str, bytes: [u8]) -> Text {
  claim succeeds == is_utf8(bytes)
  claim if succeeds { result.bytes == bytes }
  claim if fails Mistake(at) {
    at.file == file and bytes.parts('\n').find_where(line => not is_utf8(line)) == at.line - 1
  }

  if bytes.utf8() is some(text) { return text }
  at = bytes.split('\n').list().find_where(line => line.utf8() is none)
    else panic("lines of UTF-8 join into UTF-8")
  fail Mistake { file, line: at + 1, message: "the text isn't UTF-8" }
}

const unclosed_quote = "a quote isn't closed on this line, and a cell can't have a line break"
const only_dittos = "a cell has only quote or ditto marks, so write out what they stand for"

// The last two are the double prime and the CJK ditto mark.
const ditto_marks = ['"', '\'', '“', '”', '„', '‘', '’', '\u{2033}', '\u{3003}']

// Returns the rows that aren't blank, each of which is one line. The header has to name each of
// `columns`, in any order.
pub fn rows(file: Str, text: Str, columns: [Str]) -> List<Row> {
  read_rows(file, text, columns) catch csv.ParseError(e) {
    // The reader follows an open quote into the lines below, so it may only fail further down.
    if text.lines().first_items(e.line).find_where(line => line.count("\"") % 2 == 1) is some(at) {
      fail Mistake { file, line: at + 1, message: unclosed_quote }
    }

    fail Mistake { file, line: e.line, message: "{e.kind.message()}" }
  }
}

// CSV allows a line break between quotes, but then two stray ones would swallow the rows between
// them.
fn refuse_line_breaks(file: Str, line: Int, cells: [Text]) {
  if cells.any(cell => cell.has('\n') or cell.has('\r')) {
    fail Mistake { file, line, message: unclosed_quote }
  }
}

// A spreadsheet saves a ditto mark as sound CSV, but it doesn't stand for the cell above.
fn refuse_dittos(file: Str, line: Int, cells: [Text]) {
  if cells.any(cell => is_ditto(cell)) { fail Mistake { file, line, message: only_dittos } }
}

fn is_ditto(cell: Str) -> Bool {
  cell.chars.all(char => char.is_space() or ditto_marks.has(char))
    and not unicode.trim(cell).is_empty()
}

fn read_rows(file: Str, text: Str, columns: [Str]) -> List<Row> {
  var reader = csv.named_reader(text, ',')
  refuse_line_breaks(file, reader.line, reader.names)
  refuse_dittos(file, reader.line, reader.names)
  reader.rename_columns(name => unicode.name_key(name))
  for column in columns {
    if not reader.names.any(name => name == column) {
      fail Mistake { file, line: reader.line, message: "there's no column called {column}" }
    }
  }

  var found = List<Row>()
  while reader.next() {
    refuse_line_breaks(file, reader.line, reader.row)
    refuse_dittos(file, reader.line, reader.row)
    var cells = Map<Text, Text>()
    for column in columns {
      cell = reader.get(column) else panic("the header has this column")
      cells[column] = unicode.words(cell).join(" ")
    }

    if cells.any((_, cell) => not cell.is_empty()) {
      found.push(Row { file, line: reader.line, cells })
    }
  }

  found
}

// Returns the cell with single spaces, or none if it's blank.
pub fn Row.optional(self, column: Str) -> Text? {
  cell = @cells.get(column) else panic("only the columns that were asked for are read")
  if cell.is_empty() { none } else { cell }
}

pub fn Row.required(self, column: Str) -> Text {
  @optional(column) else fail @mistake("the {column} column is blank")
}

pub fn Row.phrase(self, column: Str, fillers: Set<Text>) -> Phrase {
  text = @required(column)
  if not words.has_sound_stars(text) { fail @mistake("\"{text}\" has a * that doesn't end a word") }
  Phrase.parse(text, fillers) else fail @mistake("\"{text}\" has no words to look for")
}

// Returns a cell whose words can't be stems.
pub fn Row.whole_words(self, column: Str) -> Text {
  text = @required(column)
  if text.has('*') {
    fail @mistake("the {column} column needs whole words, and can't have a *")
  }

  text
}

pub fn Row.mistake(self, message: Str) -> Mistake { Mistake { file: @file, line: @line, message } }
