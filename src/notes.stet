// Exclusion notes, which send certain cases out of a category, and the order that they give to a
// list of candidates.
import ./sheet
import ./tree { Id, Tree }
import ./words { Phrase }

// Work that's described by `words` doesn't belong anywhere in `category`, but in `destination`.
pub data Note { category: Id, words: Phrase, destination: Id, text: Text }

// Reads notes.csv.
pub fn parse(text: Str, codes: Tree, fillers: Set<Text>) -> List<Note> {
  sheet.rows("notes.csv", text, ["code", "words", "destination", "note"]).map(row => {
    category = codes.named_in(row, "code")
    destination = codes.named_in(row, "destination")
    if codes.is_within(destination, category) {
      fail row.mistake("the destination is inside the category that excludes it")
    }

    Note { category, words: row.phrase("words", fillers), destination, text: row.required("note") }
  })
}

pub fn Note.matches(self, heard: [Text]) -> Bool {
  claim result == @words.is_all_in(heard)

  @words.count_missing(heard) == 0
}

pub fn Note.excludes(self, codes: Tree, code: Id) -> Bool { codes.is_within(code, @category) }

// Whether each code in `trail`, after the first `start_count`, is where a note sends an earlier
// one.
spec fn is_trail(codes: Tree, matched: [Note], trail: [Id], start_count: Int) -> Bool {
  every at in max(start_count, 0)..trail.size {
    any note in matched {
      note.destination == trail[at]
        and any earlier in 0..at { codes.holds(note.category, trail[earlier]) }
    }
  }
}

spec fn leads(codes: Tree, matched: [Note], from: Id, to: Id) -> Bool {
  any trail: List<Id> {
    trail.first() == from and trail.has(to) and is_trail(codes, matched, trail, 1)
  }
}

// Returns `start`, followed by every code that the notes send those to, directly or not.
fn follow(codes: Tree, matched: [Note], start: [Id]) -> List<Id> {
  claim result.size >= start.size and result[..start.size] == start
  claim is_trail(codes, matched, result, start.size)
  claim if start.all_distinct(code => code) { result.all_distinct(code => code) }
  claim every code in result {
    every note in matched {
      if codes.holds(note.category, code) { result.has(note.destination) }
    }
  }

  var found = copy start, done = 0
  while done < found.size {
    code = found[done]
    for note in matched {
      if note.excludes(codes, code) { found.push_unique(note.destination) }
    }

    done += 1
  }

  found
}

// Returns whether the notes lead from this one's destination back to `code`, which it excludes.
pub fn Note.is_contradicted(self, codes: Tree, matched: [Note], code: Id) -> Bool {
  claim if result { leads(codes, matched, @destination, code) }

  follow(codes, matched, [@destination]).has(code)
}

// Whether each excluded code in `offered` has its destination above it. In a circle that can't hold
// for every note, so there the destination only has to be in the list.
pub spec fn are_obeyed(codes: Tree, matched: [Note], offered: [Id]) -> Bool {
  every at, code in offered {
    every note in matched {
      if codes.holds(note.category, code) {
        offered[..at].has(note.destination)
          or (offered.has(note.destination) and leads(codes, matched, note.destination, code))
      }
    }
  }
}

// Returns `listed` along with wherever the notes send those codes. The destinations come first, and
// the rest keep their order.
pub fn offer(codes: Tree, matched: [Note], listed: [Id]) -> List<Id> {
  claim are_obeyed(codes, matched, result)
  claim every code in listed { result.has(code) }
  claim if listed.all_distinct(code => code) { result.all_distinct(code => code) }
  claim every code in result {
    listed.has(code) or matched.any(note => note.destination == code)
  }

  all = follow(codes, matched, listed)
  destinations = in_order(codes, matched, all.filter(code => is_destination(matched, code)))
  prove every code in all {
    every note in matched {
      if codes.holds(note.category, code) { destinations.has(note.destination) }
    }
  }

  destinations + all.filter(code => not is_destination(matched, code))
}

// Returns `listed` with `code` added or moved to the top, or as near it as the notes allow. The
// rest keep their order.
pub fn raise(codes: Tree, matched: [Note], listed: [Id], code: Id) -> List<Id> {
  claim every other: Id { result.has(other) == (other == code or listed.has(other)) }
  claim if listed.all_distinct(each => each) { result.all_distinct(each => each) }
  claim apart_from(result, code) == apart_from(listed, code)
  claim if not matched.any(note => codes.holds(note.category, code)) { result.first() == code }
  claim if are_obeyed(codes, matched, listed)
      and matched.all(note => listed.has(note.destination)) {
    are_obeyed(codes, matched, result)
  }

  due = due_above(codes, matched, code)
  was_at = listed.find(code) else listed.size
  above = listed[..was_at]
  place = if above.find_last_where(each => due.has(each)) is some(lowest) { lowest + 1 } else { 0 }
  var raised = copy listed
  if was_at < listed.size { _ = raised.remove(was_at) }
  raised.insert(place, code)

  // Every other code still has above it all those that it had.
  prove every at, other in raised {
    if at != place {
      from = if place < at <= was_at { at - 1 } else { at }
      listed[from] == other and every earlier in listed[..from] { raised[..at].has(earlier) }
    }
  }

  prove every earlier in above {
    if due.has(earlier) { raised[..place].has(earlier) }
  }

  raised
}

spec fn apart_from(listed: [Id], code: Id) -> [Id] {
  if listed.find(code) is some(at) { listed.without(at) } else { listed }
}

// A code that can't be placed until those in `above` have been.
data Waiting { code: Id, above: List<Id> }

// A destination may be excluded too, and then it waits for its own destination.
fn in_order(codes: Tree, matched: [Note], destinations: [Id]) -> List<Id> {
  claim every code in destinations { result.has(code) }
  claim every code in result { destinations.has(code) }
  claim if destinations.all_distinct(code => code) { result.all_distinct(code => code) }
  claim every at, code in result { may_go_below(codes, matched, result[..at], code) }

  var waiting = destinations.map(code => Waiting { code, above: due_above(codes, matched, code) })
  var offered = List<Id>()
  while not waiting.is_empty() {
    invariant every code in destinations {
      offered.has(code) or waiting.any(each => each.code == code)
    }

    invariant every each in waiting {
      destinations.has(each.code) and may_go_below(codes, matched, each.above, each.code)
    }

    invariant if destinations.all_distinct(code => code) {
      offered.all_distinct(code => code)
        and waiting.all_distinct(each => each.code)
        and waiting.all(each => not offered.has(each.code))
    }

    // A code that's been placed stays right, since the rest go below it.
    invariant every at, code in offered { may_go_below(codes, matched, offered[..at], code) }

    next = waiting.find_where(each => each.above.all(code => offered.has(code)))
      else panic("only a circle could hold up every code, and a circle holds up none")
    offered.push(waiting.remove(next).code)
  }

  offered
}

fn is_destination(matched: [Note], code: Id) -> Bool {
  matched.any(note => note.destination == code)
}

spec fn may_go_below(codes: Tree, matched: [Note], above: [Id], code: Id) -> Bool {
  every note in matched {
    if codes.holds(note.category, code) {
      above.has(note.destination) or leads(codes, matched, note.destination, code)
    }
  }
}

// Returns where the notes send a code, apart from destinations that lead back to it.
fn due_above(codes: Tree, matched: [Note], code: Id) -> List<Id> {
  claim may_go_below(codes, matched, result, code)
  claim result.is_empty() or matched.any(note => codes.holds(note.category, code))

  matched
    .filter(note => note.excludes(codes, code) and not note.is_contradicted(codes, matched, code))
    .map(note => note.destination)
}
