// The state of the interface, and what the interviewer can do to it.
import unicode
import ./classification { Classification }
import ./inquiry { Inquiry }
import ./tree { Id }

// A list of candidates, and where she is in it.
pub data Browser { inquiry: Inquiry, selected: Size = 0 }

pub data App {
  draft: Text = "",
  // This is none until the first words about a person have been entered.
  browser: Browser? = none,
  is_rewording: Bool = false,
}

pub fn App.submit_words(edit self, book: Classification) {
  if unicode.trim(@draft).is_empty() { return }
  @is_rewording = false
  if edit @browser is some(current) {
    current.search_again(book, @draft)
  } else {
    @browser = Browser { inquiry: Inquiry.new(book, @draft) }
  }
}

pub fn App.start_rewording(edit self) {
  current = @browser else return
  @draft = current.inquiry.search.typed
  @is_rewording = true
}

pub fn App.start_next_person(edit self) { self = App {} }

pub fn Browser.selected_code(self) -> Id? { @inquiry.candidates.get(@selected) }

fn Browser.search_again(edit self, book: Classification, typed: Str) {
  if typed == @inquiry.search.typed { return }
  @inquiry.search_again(book, typed)
  @selected = 0
}
