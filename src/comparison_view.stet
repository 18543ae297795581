// The candidates side by side, with the features that distinguish them.
import extra/term_ui as ui
import extra/tui { Style }
import ./app { Browser }
import ./classification { Classification }
import ./styles { dim }
import ./tree { Id }

const name_width = 10
const gap = 2
const narrowest_column = 19

// The panel's borders and padding, and a scroll bar.
const margins = 5

// The candidates that fit on the screen.
data Columns { codes: List<Id>, selected: Id?, width: Size }

pub fn show(browser: Browser, book: Classification, share: u16) {
  ui.with_size(height: :weighted(share), (screen_width, _) => {
    compared = browser.compared()
    room = screen_width - margins - name_width
    count = min(max(room / (narrowest_column + gap), 2), compared.size)
    first = first_shown(compared, browser.selected_code(), count)
    columns = Columns {
      codes: compared[first..first + count],
      selected: browser.selected_code(),
      width: max(room / count - gap, 1),
    }

    ui.panel(title(browser, first, count, compared.size), height: :fill, padding: (1, 0), () => {
      headings(columns, book)
      ui.scroll("features", () => feature_rows(columns, book))
    })
  })
}

// The columns turn a page at a time, to keep the selected candidate in view.
fn first_shown(compared: [Id], selected: Id?, count: Int) -> Int {
  position = compared.find_where(code => code == selected) else 0
  min(position / count * count, compared.size - count)
}

fn title(browser: Browser, first: Int, count: Int, total: Int) -> Text {
  if total == 1 { return "Features" }
  subject = if browser.is_comparing_marks() {
    "How the marked ones differ"
  } else {
    "How they differ"
  }

  if count < total { "{subject} ({first + 1} to {first + count} of {total})" } else { subject }
}

fn headings(columns: Columns, book: Classification) {
  table_row(
    "",
    () => for code in columns.codes {
      style = Style { ..columns.style_of(code), bold: true, underline: true }
      ui.label(book.tree.name(code), style: style, width: :fixed(columns.width))
    },
  )
}

fn feature_rows(columns: Columns, book: Classification) {
  lines = book.features.compare(book.tree, columns.codes)
  for line in lines {
    table_row(
      line.name,
      () => for column, value in line.values {
        style = columns.style_of(columns.codes[column])
        ui.text(value else "?", style: style, width: :fixed(columns.width))
      },
    )
  }

  if lines.is_empty() {
    ui.text(
      if columns.codes.size == 1 {
        "None are recorded."
      } else {
        "No recorded feature tells these apart."
      }
    )
  }
}

fn table_row(name: Str, cells: fn()) {
  ui.row(gap: gap, () => {
    ui.text(name, style: dim, width: :fixed(name_width))
    cells()
  })
}

fn Columns.style_of(self, code: Id) -> Style {
  Style { color: if code == @selected { :cyan } else { :usual } }
}
