// The state of the interface, and what the interviewer can do to it.
import unicode
import ./classification { Classification }
import ./inquiry { Inquiry, Record }
import ./record
import ./synonyms { Region }
import ./tree { Id }

// A code that she's typing, and the last one that she entered in vain.
pub data Lookup { draft: Text = "", unknown: Text? = none }

// What a Browser shows. The others all open from `candidates`, and `back_out` returns there.
pub type Screen =
  | candidates
  | proposal(Record)  // She's being asked to confirm this record.
  | suggestions(row: Size)
  | lookup(Lookup)

// A list of candidates, and where she is in it.
pub type Browser {
  pub readonly inquiry: Inquiry,
  pub selected: Size = 0,
  pub readonly marked: Set<Id> = Set(),
  pub readonly screen: Screen = :candidates,
}
  // No mark or record is left over from an earlier list.
  claim every code in @marked { @inquiry.candidates.has(code) }
  claim if @screen is :proposal(finished) { finished.is_end_of(@inquiry) }
  claim if @screen is :proposal(finished) and finished.decision is :fallback(codes) {
    are_undecided(codes, @inquiry.candidates, @marked)
  }
  // The inquiry is never swapped for one that has other first words, or has lost a step.
  claim every method {
    @inquiry.original_words == old @inquiry.original_words
      and (old @inquiry.route).is_prefix_of(@inquiry.route)
  }

// Whether `codes` are the marked candidates, or all of them if fewer than two are marked.
spec fn are_undecided(codes: [Id], candidates: [Id], marked: Set<Id>) -> Bool {
  if marked.size < 2 { return codes == candidates }
  codes.all(code => marked.has(code)) and every code in marked { codes.has(code) }
}

pub data App {
  region: Region? = none,
  // The selected row of the list of regions, while that's shown.
  region_row: Size? = none,
  draft: Text = "",
  // This is none until the first words about a person have been entered.
  browser: Browser? = none,
  is_rewording: Bool = false,
  // A record that's waiting for main to print it.
  confirmed: Record? = none,
  notice: Text = "",
}

// Returns the rows of the list of regions.
pub fn region_choices(book: Classification) -> List<Region?> {
  var choices: List<Region?> = [none]
  for region in book.synonyms.regions { choices.push(region) }
  choices
}

// She's asked for her region first, unless it's been given or there are none.
pub fn App.new(book: Classification, region: Region?) -> App {
  var state = App { region }
  if region is none and not book.synonyms.regions.is_empty() { state.ask_for_region(book) }
  state
}

pub fn App.ask_for_region(edit self, book: Classification) {
  @region_row =
    region_choices(book).find(@region) else panic("a region comes from the classification")
}

// The words are searched again, so that nothing stays on offer from the old region's synonyms.
pub fn App.set_region(edit self, book: Classification, region: Region?) {
  claim @region == region and (@browser is none) == (old @browser is none)
  claim if old @browser is some(was) and @browser is some(now) {
    now.has_searched(book, was, was.inquiry.search.typed, region)
  }

  @region = region
  @region_row = none
  if edit @browser is some(current) and current.inquiry.search.region != region {
    current.search_again(book, current.inquiry.search.typed, region)
  }
}

pub fn App.submit_words(edit self, book: Classification) {
  claim if not unicode.trim(old @draft).is_empty() {
    @browser is some(now) and match old @browser {
      some(was) => now.has_searched(book, was, old @draft, old @region)
      none => now.inquiry.original_words == old @draft
        and now.inquiry.search.is_for(book, old @draft, old @region)
    }
  }

  if unicode.trim(@draft).is_empty() { return }
  @is_rewording = false
  if edit @browser is some(current) {
    current.search_again(book, @draft, @region)
  } else {
    @browser = Browser { inquiry: Inquiry.new(book, @draft, @region) }
  }
}

pub fn App.start_rewording(edit self) {
  current = @browser else return
  @draft = current.inquiry.search.typed
  @is_rewording = true
}

pub fn App.start_next_person(edit self) { self = App { region: @region } }

pub fn App.back_out(edit self) {
  if edit @browser is some(current) { current.back_out() }
}

// Confirms the record that she's being shown, if there is one.
pub fn App.confirm(edit self) {
  claim if old @browser?.screen is some(:proposal(finished)) {
    identical(@confirmed, some(finished)) and @browser is none
  } else {
    identical(self, old self)
  }

  some(:proposal(finished)) = copy @browser?.screen else return
  @start_next_person()
  @confirmed = finished
}

pub fn App.take_confirmed(edit self) -> Record? {
  claim identical(result, old @confirmed) and @confirmed is none

  @confirmed.take()
}

pub fn App.announce_printed(edit self, finished: Record, book: Classification) {
  remark = if finished.is_complete { "" } else { " (incomplete)" }
  @notice = "Printed {record.code_name(finished, book)}{remark}"
}

// Whether this goes on from `was`, with a search for these words in this region. The last search is
// kept only if it was for both.
spec fn Browser.has_searched(
  self,
  book: Classification,
  was: Browser,
  typed: Str,
  region: Region?,
) -> Bool {
  last = was.inquiry.search
  @inquiry.original_words == was.inquiry.original_words
    and was.inquiry.route.is_prefix_of(@inquiry.route)
    and if last.typed == typed and last.region == region {
      identical(@inquiry.search, last)
    } else {
      @inquiry.search.is_for(book, typed, region)
    }
}

pub fn Browser.selected_code(self) -> Id? { @inquiry.candidates.get(@selected) }

pub fn Browser.toggle_mark(edit self) {
  claim every code: Id {
    (@marked.has(code) != (old @marked).has(code)) == (code == @selected_code())
  }

  code = @selected_code() else return
  @back_out()
  if not @marked.add(code) { _ = @marked.swap_remove(code) }
}

pub fn Browser.is_comparing_marks(self) -> Bool { @marked.size >= 2 }

// Returns the candidates that she's deciding between, which are all of them until she marks two.
pub fn Browser.compared(self) -> List<Id> {
  claim are_undecided(result, @inquiry.candidates, @marked)

  @inquiry.candidates.filter(code => not @is_comparing_marks() or @marked.has(code))
}

pub fn Browser.choose(edit self, book: Classification) {
  claim if @selected_code() is some(code) {
    @screen is :proposal(finished)
      and finished.code == code
      and finished.is_complete == not book.tree.has_narrower(code)
  }

  if @selected_code() is some(code) { @screen = :proposal(@inquiry.choose(book, code)) }
}

// Returns the record that she'd get by giving up now. A lone candidate has nothing to be confused
// with.
pub fn Browser.fallback(self, book: Classification) -> Record? {
  claim (result is none) == (@inquiry.candidates.size == 1)
  claim if result is some(finished) { @falls_back_to(book, finished) }

  undecided = @compared()
  if undecided.size == 1 { none } else { @inquiry.fall_back(book, undecided) }
}

spec fn Browser.falls_back_to(self, book: Classification, finished: Record) -> Bool {
  finished.decision is :fallback(codes)
    and are_undecided(codes, @inquiry.candidates, @marked)
    and book.tree.is_nearest_holder(finished.code, codes)
}

pub fn Browser.give_up(edit self, book: Classification) {
  claim if @inquiry.candidates.size != 1 {
    @screen is :proposal(finished) and (old self).falls_back_to(book, finished)
  }

  if @fallback(book) is some(finished) { @screen = :proposal(finished) }
}

pub fn Browser.back_out(edit self) { @screen = :candidates }

pub fn Browser.show_suggestions(edit self) {
  claim identical(self, old self)
    or identical(self, Browser { ..old self, screen: :suggestions(0) })

  if not @inquiry.search.suggestions.is_empty() { @screen = :suggestions(0) }
}

pub fn Browser.select_suggestion(edit self, row: Size) {
  if @screen is :suggestions(_) { @screen = :suggestions(row) }
}

pub fn Browser.take_suggestion(edit self, book: Classification, row: Size) {
  require row < @inquiry.search.suggestions.size
  claim @inquiry.search.typed
    == (old @inquiry.search).suggestions[row].applied_to(old @inquiry.search.typed)
  claim @inquiry.candidates
    == Inquiry.new(book, @inquiry.search.typed, old @inquiry.search.region).candidates
  claim identical(
    @inquiry.route,
    old @inquiry.route
      + [:corrected((old @inquiry.search).suggestions[row]), :searched(@inquiry.search)],
  )

  @leave_list()
  @inquiry.correct(book, @inquiry.search.suggestions[row])
}

pub fn Browser.ask_for_code(edit self) {
  claim identical(self, Browser { ..old self, screen: :lookup(Lookup {}) })

  @screen = :lookup(Lookup {})
}

// Lets `input` edit the code that she's typing, and returns whether it says that she's finished.
pub fn Browser.edit_code(edit self, input: fn(edit Text) -> Bool) -> Bool {
  if edit @screen is :lookup(asked) { input(edit asked.draft) } else { false }
}

pub fn Browser.submit_code(edit self, book: Classification) {
  claim if old @screen is :lookup(asked)
      and not unicode.trim(asked.draft).is_empty()
      and book.tree.find(unicode.trim(asked.draft)) is some(code) {
    @selected_code() == code
      and @marked.is_empty()
      and @screen is :candidates
      and identical(@inquiry.route, old @inquiry.route + [:looked_up(code)])
  } else {
    identical(self, old self)
      or (old @screen is :lookup(_)
        and @screen is :lookup(_)
        and identical(self, Browser { ..old self, screen: @screen }))
  }

  :lookup(asked) = @screen else return
  typed = unicode.trim(asked.draft)
  if typed.is_empty() { return }
  match book.tree.find(typed) {
    some(code) => @add(book, code)
    none => @screen = :lookup(Lookup { draft: asked.draft, unknown: Text(typed) })
  }
}

fn Browser.add(edit self, book: Classification, code: Id) {
  @leave_list()
  @inquiry.look_up(book, code)
  @selected = @inquiry.candidates.find(code) else panic("an added code is among the matches")
}

pub fn Browser.go_narrower(edit self, book: Classification) {
  if @selected_code() is some(code) and book.tree.is_group(code) { @open(book, code) }
}

// Shows the open group among its siblings, or the selected match among its own.
pub fn Browser.go_broader(edit self, book: Classification) {
  code = @inquiry.group else @selected_code() else return @open(book, tree.root)
  if code == tree.root { return }
  @open(book, book.tree.categories[code].parent)
  @selected = @inquiry.candidates.find(code) else panic("a code is one of its parent's children")
}

pub fn Browser.open(edit self, book: Classification, group: Id) {
  claim @inquiry.group == group

  if @inquiry.group == group { return }
  @leave_list()
  @inquiry.open(book, group)
}

pub fn Browser.return_to_matches(edit self, book: Classification) {
  claim @inquiry.group is none

  if @inquiry.group is none { return }
  @leave_list()
  @inquiry.return_to_matches(book)
}

fn Browser.search_again(edit self, book: Classification, typed: Str, region: Region?) {
  claim @inquiry.group is none and @has_searched(book, old self, typed, region)

  if typed == @inquiry.search.typed and region == @inquiry.search.region {
    return @return_to_matches(book)
  }

  @leave_list()
  @inquiry.search_again(book, typed, region)
}

fn Browser.leave_list(edit self) {
  @back_out()
  @selected = 0
  @marked = Set()
}
