// These tests check the keys against a model of what README.md and NOTES.md say that they do.
import ./classification { Classification }
import ./inquiry { Inquiry }
import ./sample
import ./visits {
  Visit, ask_for_region, clear_line, down, escape, home, left, right, steps_taken, up,
}

table Saying | typed: Str {
  local_name | "catraieiro"
  with_note  | "Mariscador, for the family"
  by_ear     | "Mariscador, for the FAMLY"
  circle     | "fishes to eat and sells the catch"
  lone       | "trawler"
  unknown    | "astronaut"
}

table Place   | region: Str? {
  nowhere     | none
  upper_river | "Upper River"
  estuary     | "Estuary"
}

table Recalled  | code: Str {
  laborer       | "9216"
  fishery_group | "622"
  river_fisher  | "6222"
  sea_fisher    | "6223"
  subsistence   | "6340"
}

type Action =
  | reword(Saying)
  | abandon_rewording
  | move_to(Place)
  | next_row
  | mark
  | narrower
  | broader
  | top
  | matches
  | back_out
  | look_at_suggestions
  | take_suggestion
  | add(Recalled)
  | abandon_lookup

type Actions = List<Action> where it.size <= 12

// `group` is the open group's code, which is empty at the top of the tree.
data Model {
  saying: Saying,
  place: Place = :nowhere,
  group: Text? = none,
  marked: Set<Text> = Set(),
  added: Set<Text> = Set(),
  route: List<Text> = [],
}

fn Model.step(edit self, line: Str, group: Text?) {
  @route.push(line)
  @group = group
  @marked = Set()
}

fn Model.record_search(edit self) {
  place = if @place.region is some(region) { " in {region}" } else { "" }
  @step("Searched for \"{@saying.typed}\"{place}", none)
  @added = Set()
}

fn Model.return_to_matches(edit self) {
  if @group is not none { @step("Went back to the matches", none) }
}

fn Model.open(edit self, book: Classification, group: Str) {
  if @group == group { return }
  name = if group.is_empty() { "All occupations" } else { book.tree.name(sample.id(book, group)) }
  @step("Opened {name}", Text(group))
}

// In the sample, a group's code begins the code of everything in it.
fn nearest_group(book: Classification, is_wanted: fn(Str) -> Bool) -> Text {
  codes = book.tree.categories.map(category => category.code).filter(code => is_wanted(code))
  codes.max_by(code => code.size) else ""
}

// Takes the action in the model, and returns the keys that take it on the screen.
fn Model.act(edit self, action: Action, book: Classification, selected: Str?) -> Text {
  match action {
    :reword(saying) => {
      if saying == @saying {
        @return_to_matches()
      } else {
        @saying = saying
        @record_search()
      }

      "e{clear_line}{saying.typed}\r"
    }
    :abandon_rewording => "e pilot{escape}"
    :move_to(place) => {
      if place != @place {
        @place = place
        @record_search()
      }

      "{ask_for_region}{home}{down.repeat(Int(place))}\r"
    }
    :next_row => down
    :mark => {
      if selected is some(code) and not @marked.add(code) { _ = @marked.swap_remove(code) }
      " "
    }
    :narrower => {
      if selected is some(code) and code.size < 4 { @open(book, code) }
      right
    }
    :broader => {
      code = copy @group else Text(selected else "")
      @open(book, nearest_group(book, group => code.starts_with(group) and group != code))
      left
    }
    :top => {
      @open(book, "")
      "t"
    }
    :matches => {
      @return_to_matches()
      escape
    }
    :back_out => if selected is none { "u{escape}" } else { "\r{escape}" }
    :look_at_suggestions => if @saying is :by_ear { "s{down}{escape}" } else { "s" }
    :take_suggestion => {
      if @saying is not :by_ear { return "s" }
      @route.push(`Corrected "famly" to "family"`)
      @saying = :with_note
      @record_search()
      "s\r"
    }
    :add(recalled) => {
      @added.add(recalled.code)
      @step("Looked up {book.tree.name(sample.id(book, recalled.code))}", none)
      "c{recalled.code}\r"
    }
    :abandon_lookup => "c\r6229\r{escape}"
  }
}

// The matches are what the words find and the codes that she added, once each.
fn Model.check_matches(self, current: Inquiry, book: Classification) {
  found = Inquiry.new(book, @saying.typed, @place.region.map(region => Text(region)))
  wanted = Set.of(found.candidates + @added.map(code => sample.id(book, code)))
  expect current.candidates.sorted() == wanted.keys().sorted()
}

test "whatever she does, the record has the steps, the region and the code that a model expects" (
  first: Saying,
  actions: Actions,
  gives_up: Bool,
) {
  var visit = Visit.new(), model = Model { saying: first }
  book = sample.load()
  _ = visit.press("{first.typed}\r")
  model.record_search()
  for action in actions {
    selected = visit.browser().selected_code().map(id => Text(book.tree.code(id)))
    _ = visit.press(model.act(action, book, selected))
    if model.group is none { model.check_matches(visit.browser().inquiry, book) }
    if action is :add(recalled) {
      expect visit.browser().selected_code() == sample.id(book, recalled.code)
    }
  }

  browser = visit.browser()
  listed = browser.inquiry.candidates.map(id => Text(book.tree.code(id)))
  falls_back = listed.is_empty() or (gives_up and listed.size > 1)
  undecided = if model.marked.size >= 2 { model.marked.keys() } else { copy listed }
  code = if not falls_back {
    listed[browser.selected]
  } else if listed.is_empty() {
    ""
  } else {
    nearest_group(book, group => undecided.all(each => each.starts_with(group)))
  }

  printed = visit.print(if falls_back { "u" } else { "\r" })
  lines = printed.lines()
  expect lines[0].starts_with(if code.is_empty() { "Code:    no code" } else { "Code:    {code} " })
  expect (lines[1] == "Status:  complete") == (not falls_back and code.size == 4)
  expect lines[2] == "Words:   {first.typed}"
  expect lines[3] == "Region:  {model.place.region else "none"}"
  expect steps_taken(lines) == model.route
}
