// The coding of one person's work: their words, the candidates on offer and the route so far.
import ./classification { Classification }
import ./notes
import ./search { Search }
import ./synonyms { Region }
import ./tree { Id }
import ./words

pub type Step = searched(Frozen<Search>) | opened(Id) | returned_to_matches

pub type Inquiry {
  pub readonly original_words: Text,
  pub readonly search: Frozen<Search>,
  // The group of the tree that's open, or none if the search's matches are shown.
  pub readonly group: Id? = none,
  pub readonly candidates: List<Id> = [],
  pub readonly route: List<Step> = [],
}
  // The first words are never replaced, and the route only grows.
  claim every method {
    @original_words == old @original_words
      and @route.size >= (old @route).size
      and identical(@route[..(old @route).size], old @route)
  }

// A `fallback` has the candidates that she couldn't tell apart, and has none if nothing was found.
pub type Decision = chosen | fallback(List<Id>)

// How an inquiry ended. `search` is the last one.
pub type Record {
  pub readonly code: Id,
  pub readonly decision: Decision,
  pub readonly is_complete: Bool,
  pub readonly original_words: Text,
  pub readonly search: Frozen<Search>,
  pub readonly route: List<Step>,
}
  claim if @decision is :fallback(_) { not @is_complete }

// Whether each note that matches `typed` has its destination on offer, and in the right place.
pub spec fn Inquiry.follows_notes(self, book: Classification, typed: Str) -> Bool {
  notes.are_obeyed(book.tree, @search.notes, @candidates) and every note in book.notes {
    if note.matches(words.split(typed)) {
      @search.notes.has(note) and @candidates.has(note.destination)
    }
  }
}

pub fn Inquiry.new(book: Classification, typed: Str, region: Region?) -> Inquiry {
  claim result.original_words == typed
  claim result.follows_notes(book, typed)

  found = Frozen.of(search.run(book, typed, region))
  var started = Inquiry { original_words: typed, search: found }
  started.show_matches(book, :searched(found))
  started
}

pub fn Inquiry.search_again(edit self, book: Classification, typed: Str, region: Region?) {
  claim @follows_notes(book, typed)

  @search = Frozen.of(search.run(book, typed, region))
  @show_matches(book, :searched(@search))
}

pub fn Inquiry.open(edit self, book: Classification, group: Id) {
  claim every child in book.tree.categories[group].children { @candidates.has(child) }
  claim notes.are_obeyed(book.tree, @search.notes, @candidates)

  @group = group
  @candidates = notes.offer(book.tree, @search.notes, book.tree.categories[group].children)
  @route.push(:opened(group))
}

pub fn Inquiry.return_to_matches(edit self, book: Classification) {
  @show_matches(book, :returned_to_matches)
}

fn Inquiry.show_matches(edit self, book: Classification, step: Step) {
  claim notes.are_obeyed(book.tree, @search.notes, @candidates)
  claim every note in @search.notes { @candidates.has(note.destination) }

  @group = none
  @candidates = notes.offer(book.tree, @search.notes, @search.codes())
  @route.push(step)
}

pub fn Inquiry.choose(self, book: Classification, code: Id) -> Record {
  require code < book.tree.categories.size
  claim result.code == code
  claim result.is_complete == not book.tree.has_narrower(code)
  claim result.original_words == @original_words and identical(result.route, @route)

  Record {
    code,
    decision: :chosen,
    is_complete: not book.tree.is_group(code),
    original_words: @original_words,
    search: @search,
    route: @route,
  }
}

pub fn Inquiry.fall_back(self, book: Classification, undecided: [Id]) -> Record {
  require every code in undecided { code < book.tree.categories.size }
  claim not result.is_complete
  claim every code in undecided { book.tree.holds(result.code, code) }
  claim every group: Id {
    if not undecided.is_empty() and undecided.all(code => book.tree.holds(group, code)) {
      book.tree.holds(group, result.code)
    }
  }

  claim result.original_words == @original_words and identical(result.route, @route)

  Record {
    code: book.tree.shared_parent(undecided),
    decision: :fallback(undecided),
    is_complete: false,
    original_words: @original_words,
    search: @search,
    route: @route,
  }
}
