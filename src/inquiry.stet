// The coding of one person's work: their words, the candidates on offer and the route so far.
import ./classification { Classification }
import ./search { Search }
import ./tree { Id }

pub type Step = searched(Frozen<Search>)

pub type Inquiry {
  pub readonly original_words: Text,
  pub readonly search: Frozen<Search>,
  pub readonly candidates: List<Id> = [],
  pub readonly route: List<Step> = [],
}
  // The first words are never replaced, and the route only grows.
  claim every method {
    @original_words == old @original_words
      and @route.size >= (old @route).size
      and identical(@route[..(old @route).size], old @route)
  }

// How an inquiry ended. `search` is the last one.
pub type Record {
  pub readonly code: Id,
  pub readonly is_complete: Bool,
  pub readonly original_words: Text,
  pub readonly search: Frozen<Search>,
  pub readonly route: List<Step>,
}

pub fn Inquiry.new(book: Classification, typed: Str) -> Inquiry {
  claim result.original_words == typed

  found = Frozen.of(search.run(book, typed))
  var started = Inquiry { original_words: typed, search: found }
  started.show_matches(:searched(found))
  started
}

pub fn Inquiry.search_again(edit self, book: Classification, typed: Str) {
  @search = Frozen.of(search.run(book, typed))
  @show_matches(:searched(@search))
}

fn Inquiry.show_matches(edit self, step: Step) {
  @candidates = @search.matches.map(found => found.code)
  @route.push(step)
}

pub fn Inquiry.choose(self, book: Classification, code: Id) -> Record {
  require code < book.tree.categories.size
  claim result.code == code
  claim result.is_complete == book.tree.categories[code].children.is_empty()
  claim result.original_words == @original_words and identical(result.route, @route)

  Record {
    code,
    is_complete: book.tree.categories[code].children.is_empty(),
    original_words: @original_words,
    search: @search,
    route: @route,
  }
}
