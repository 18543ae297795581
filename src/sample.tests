// The sample classification, for other tests to use.
import ./classification { Classification }
import ./inquiry { Inquiry }
import ./record
import ./tree { Id }

pub const files = embed "../sample/"

pub fn read_file(wanted: Str) -> List<u8> {
  (_, bytes) = files.first_where(((name, _)) => name == wanted) else panic("no {wanted}")
  copy bytes
}

pub fn load() -> Classification {
  classification.load(name => read_file(name)) catch e { panic("{e}") }
}

pub fn id(book: Classification, code: Str) -> Id { book.tree.find(code) else panic("no {code}") }

// Returns what standard output gets when the first candidate for these words is printed in Lakes.
pub fn record_of(typed: Str) -> Text {
  book = load()
  current = Inquiry.new(book, typed, "Lakes")
  "{record.text(current.choose(book, current.candidates[0]), book)}\n"
}
