// The coding of one person's work: their words, the candidates on offer and the route so far.
import ./classification { Classification }
import ./notes
import ./search { Search }
import ./suggestions { Suggestion }
import ./synonyms { Region }
import ./tree { Id }
import ./words

pub type Step =
  | searched(Frozen<Search>)
  | corrected(Suggestion)
  | looked_up(Id)
  | opened(Id)
  | returned_to_matches

pub type Inquiry {
  pub readonly original_words: Text,
  pub readonly search: Frozen<Search>,
  // Each code that she has looked up since that search, in order, even if it's a repeat.
  pub readonly added: List<Id> = [],
  // The group of the tree that's open, or none if the search's matches are shown.
  pub readonly group: Id? = none,
  pub readonly candidates: List<Id>,
  pub readonly route: List<Step>,
}
  // Among the matches she's offered all that the search found or she added, and nothing else.
  claim if @group is none { @search.is_listed_by(@candidates, @added) }
  claim if @group is none { @candidates.all_distinct(code => code) }
  claim starts_with_words(@route, @original_words)
  // The route's last step is the one that led to this list.
  claim match @route.last() {
    some(:searched(found)) => @group is none and identical(found, @search)
    some(:looked_up(code)) => @group is none and @added.last() == code
    some(:opened(group)) => @group == group
    some(:returned_to_matches) => @group is none
    some(:corrected(_)) | none => false
  }
  // Nothing changes without one more step, and the search only changes by a step that says so.
  // A correction alone has two steps, which are its own and its search's.
  claim every method {
    identical(self, old self)
      or @route.size == (old @route).size + 1
      or @route[(old @route).size..] is [:corrected(_), :searched(_)]
  }
  claim every method {
    identical(@search, old @search) or @route.last() is some(:searched(_))
  }
  // The first words are never replaced, and the route only grows.
  claim every method {
    @original_words == old @original_words
      and @route.size >= (old @route).size
      and identical(@route[..(old @route).size], old @route)
  }

// A `fallback` has the candidates that she couldn't tell apart, and has none if nothing was found.
pub type Decision = chosen | fallback(List<Id>)

// How an inquiry ended. `search` is the last one.
pub type Record {
  pub readonly code: Id,
  pub readonly decision: Decision,
  pub readonly is_complete: Bool,
  pub readonly original_words: Text,
  pub readonly search: Frozen<Search>,
  pub readonly route: List<Step>,
}
  claim if @decision is :fallback(_) { not @is_complete }
  claim starts_with_words(@route, @original_words)

spec fn starts_with_words(route: [Step], typed: Str) -> Bool {
  route.first() is some(:searched(found)) and found.typed == typed
}

pub spec fn Record.is_end_of(self, current: Inquiry) -> Bool {
  @original_words == current.original_words
    and identical(@route, current.route)
    and identical(@search, current.search)
}

// Whether each note that matches `typed` has its destination on offer, and in the right place.
pub spec fn Inquiry.follows_notes(self, book: Classification, typed: Str) -> Bool {
  notes.are_obeyed(book.tree, @search.notes, @candidates) and every note in book.notes {
    if note.matches(words.split(typed)) {
      @search.notes.has(note) and @candidates.has(note.destination)
    }
  }
}

pub fn Inquiry.new(book: Classification, typed: Str, region: Region?) -> Inquiry {
  claim result.original_words == typed and result.route.size == 1
  claim result.group is none and result.search.is_for(book, typed, region)
  claim result.follows_notes(book, typed)

  found = Frozen.of(search.run(book, typed, region))
  Inquiry {
    original_words: typed,
    search: found,
    candidates: offer_matches(book, found.value, []),
    route: [:searched(found)],
  }
}

pub fn Inquiry.search_again(edit self, book: Classification, typed: Str, region: Region?) {
  claim @group is none and @search.is_for(book, typed, region)
  claim @added.is_empty()
  claim @follows_notes(book, typed)
  claim identical(@route, old @route + [:searched(@search)])

  @search = Frozen.of(search.run(book, typed, region))
  @added = []
  @group = none
  @candidates = offer_matches(book, @search.value, @added)
  @route.push(:searched(@search))
}

pub fn Inquiry.correct(edit self, book: Classification, taken: Suggestion) {
  claim @search.typed == taken.applied_to(old @search.typed)
  claim @group is none and @search.is_for(book, @search.typed, old @search.region)
  claim @added.is_empty()
  claim @follows_notes(book, @search.typed)
  claim identical(@route, old @route + [:corrected(taken), :searched(@search)])

  // She's offered exactly what typing the corrected words would have offered.
  claim identical(@search, Inquiry.new(book, @search.typed, old @search.region).search)
  claim @candidates == Inquiry.new(book, @search.typed, old @search.region).candidates

  // A route may never end with a correction, so that step goes in once its search is there.
  @search_again(book, taken.applied_to(@search.typed), @search.region)
  @route.insert(@route.size - 1, :corrected(taken))
}

pub fn Inquiry.look_up(edit self, book: Classification, code: Id) {
  claim @group is none and identical(@search, old @search) and @added == old @added + [code]
  claim identical(@route, old @route + [:looked_up(code)])
  claim notes.are_obeyed(book.tree, @search.notes, @candidates)
  claim if not @search.notes.any(note => book.tree.holds(note.category, code)) {
    @candidates.first() == code
  }

  // No match is taken away.
  claim if old @group is none {
    every kept in old @candidates { @candidates.has(kept) }
  }

  @added.push(code)
  @group = none
  @candidates = offer_matches(book, @search.value, @added)
  @route.push(:looked_up(code))
}

pub fn Inquiry.open(edit self, book: Classification, group: Id) {
  claim @group == group and identical(@search, old @search) and @added == old @added
  claim identical(@route, old @route + [:opened(group)])
  claim every child in book.tree.categories[group].children { @candidates.has(child) }
  claim every code in @candidates {
    book.tree.categories[group].children.has(code)
      or @search.notes.any(note => note.destination == code)
  }

  claim notes.are_obeyed(book.tree, @search.notes, @candidates)

  @group = group
  @candidates = notes.offer(book.tree, @search.notes, book.tree.categories[group].children)
  @route.push(:opened(group))
}

pub fn Inquiry.return_to_matches(edit self, book: Classification) {
  claim @group is none and identical(@search, old @search) and @added == old @added
  claim identical(@route, old @route + [:returned_to_matches])
  claim notes.are_obeyed(book.tree, @search.notes, @candidates)

  @group = none
  @candidates = offer_matches(book, @search.value, @added)
  @route.push(:returned_to_matches)
}

fn offer_matches(book: Classification, found: Search, added: [Id]) -> List<Id> {
  claim notes.are_obeyed(book.tree, found.notes, result)
  claim found.is_listed_by(result, added)
  claim result.all_distinct(code => code)

  var offered = notes.offer(book.tree, found.notes, found.codes())
  for at, code in added {
    invariant found.is_listed_by(offered, added[..at])

    offered = notes.raise(book.tree, found.notes, offered, code)
  }

  offered
}

pub fn Inquiry.choose(self, book: Classification, code: Id) -> Record {
  require code < book.tree.categories.size
  claim result.code == code and result.decision is :chosen
  claim result.is_complete == not book.tree.has_narrower(code)
  claim result.is_end_of(self)

  Record {
    code,
    decision: :chosen,
    is_complete: not book.tree.is_group(code),
    original_words: @original_words,
    search: @search,
    route: @route,
  }
}

pub fn Inquiry.fall_back(self, book: Classification, undecided: [Id]) -> Record {
  require every code in undecided { code < book.tree.categories.size }
  claim not result.is_complete and result.decision is :fallback(codes) and codes == undecided
  claim book.tree.is_nearest_holder(result.code, undecided)
  claim result.is_end_of(self)

  Record {
    code: book.tree.shared_parent(undecided),
    decision: :fallback(undecided),
    is_complete: false,
    original_words: @original_words,
    search: @search,
    route: @route,
  }
}
