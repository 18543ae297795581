// The sample classification, for other tests to use.
import ./classification { Classification }
import ./tree { Id }

pub const files = embed "../sample/"

pub fn read_file(wanted: Str) -> List<u8> {
  (_, bytes) = files.first_where(((name, _)) => name == wanted) else panic("no {wanted}")
  copy bytes
}

pub fn load() -> Classification {
  classification.load(name => read_file(name)) catch e { panic("{e}") }
}

pub fn id(book: Classification, code: Str) -> Id { book.tree.find(code) else panic("no {code}") }
