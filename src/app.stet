// The state of the interface, and what the interviewer can do to it.
import unicode
import ./classification { Classification }
import ./inquiry { Inquiry, Record }
import ./tree { Id }

// A list of candidates, and where she is in it.
pub data Browser {
  inquiry: Inquiry,
  selected: Size = 0,
  // The record that she's being asked to confirm.
  proposed: Record? = none,
}

pub data App {
  draft: Text = "",
  // This is none until the first words about a person have been entered.
  browser: Browser? = none,
  is_rewording: Bool = false,
  // A record that's waiting for main to print it.
  confirmed: Record? = none,
  notice: Text = "",
}

pub fn App.submit_words(edit self, book: Classification) {
  if unicode.trim(@draft).is_empty() { return }
  @is_rewording = false
  if edit @browser is some(current) {
    current.search_again(book, @draft)
  } else {
    @browser = Browser { inquiry: Inquiry.new(book, @draft) }
  }
}

pub fn App.start_rewording(edit self) {
  current = @browser else return
  @draft = current.inquiry.search.typed
  @is_rewording = true
}

pub fn App.start_next_person(edit self) { self = App {} }

pub fn App.confirm(edit self, take finished: Record) {
  @start_next_person()
  @confirmed = finished
}

pub fn Browser.selected_code(self) -> Id? { @inquiry.candidates.get(@selected) }

pub fn Browser.choose(edit self, book: Classification) {
  if @selected_code() is some(code) { @proposed = @inquiry.choose(book, code) }
}

pub fn Browser.go_narrower(edit self, book: Classification) {
  if @selected_code() is some(code) and book.tree.is_group(code) { @open(book, code) }
}

// Shows the open group among its siblings, or the selected match among its own.
pub fn Browser.go_broader(edit self, book: Classification) {
  code = @inquiry.group else @selected_code() else return @open(book, tree.root)
  if code == tree.root { return }
  @open(book, book.tree.categories[code].parent)
  @selected = @inquiry.candidates.find(code) else panic("a code is one of its parent's children")
}

pub fn Browser.open(edit self, book: Classification, group: Id) {
  if @inquiry.group == group { return }
  @inquiry.open(book, group)
  @start_new_list()
}

pub fn Browser.return_to_matches(edit self) {
  if @inquiry.group is none { return }
  @inquiry.return_to_matches()
  @start_new_list()
}

fn Browser.search_again(edit self, book: Classification, typed: Str) {
  if typed == @inquiry.search.typed { return @return_to_matches() }
  @inquiry.search_again(book, typed)
  @start_new_list()
}

fn Browser.start_new_list(edit self) { @selected = 0 }
