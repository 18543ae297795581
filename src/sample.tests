// The sample classification, for other tests to use.
import ./classification { Classification }
import ./tree { Id }

pub const files = embed "../sample/"

pub fn load() -> Classification {
  classification.load(wanted => {
    (_, bytes) = files.first_where(((name, _)) => name == wanted) else panic("no {wanted}")
    copy bytes
  }) catch e {
    panic("{e}")
  }
}

pub fn id(book: Classification, code: Str) -> Id { book.tree.find(code) else panic("no {code}") }
