// How the rows of the candidates' screen are shared out. From the top, it has:
//
//   the title bar and her words            a row each
//   the local names among them, if any     a row
//   the unused words, if any               at most `unused_rows`
//   the first suggestion, if any           a row
//   the list                               `list_share` of the rows that are left
//   the selected code's groups             a row
//   up to two of its notes                 at most `lone_note_rows`, or `paired_note_rows` each
//   that those disagree, if they do        a row
//   the comparison                         `comparison_share` of the rows that are left
//   the fallback, if any                   a row
//   the keys                               two rows, on 80 columns
//
// On 80 by 24, that has to leave room for three candidates and a feature, whatever else shows.
import ./search { Search }

pub data RowBudget {
  unused_rows: Size,
  lone_note_rows: Size,
  paired_note_rows: Size,
  list_share: u16,
  comparison_share: u16,
}

pub fn RowBudget.new(screen_rows: Int, found: Search) -> RowBudget {
  roomy = max(screen_rows / 7, 1)
  tight = max(roomy - 1, 1)
  has_unused = not found.unused.is_empty()
  RowBudget {
    unused_rows: tight,
    lone_note_rows: roomy,
    paired_note_rows: if has_unused { tight } else { roomy },
    list_share: list_share(found.notes.size, has_unused),
    comparison_share: 3,
  }
}

// Notes and unused words take up rows, so the list then needs a larger share of what's left.
table list_share(matching_notes: Size, has_unused: Bool) -> u16 {
  0 | _     => 2
  1 | false => 2
  1 | true  => 3
  _ | false => 3
  _ | true  => 4
}
