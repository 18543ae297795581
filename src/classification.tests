import csv
import ./inquiry { Inquiry }
import ./record
import ./sample
import ./search
import ./sheet { Mistake }

fn sample_rows(file: Str) -> List<List<Text>> {
  copy csv.rows(sample.read_file(file).utf8_lossy(), ',')[1..]
}

// Rows and cells.

test "every row of the sample takes effect" {
  book = sample.load()
  for row in sample_rows("index.csv") {
    expect search.run(book, row[0], none).match_for(sample.id(book, row[1]))?.missing == 0
  }

  for row in sample_rows("synonyms.csv") {
    expect search.run(book, row[1], row[0]).synonyms.any(each => each.standard.text == row[2])
  }

  for row in sample_rows("notes.csv") {
    expect search.run(book, row[1], none).notes.any(note => {
      [book.tree.code(note.category), note.words.text, book.tree.code(note.destination), note.text]
        == row
    })
  }

  for row in sample_rows("features.csv") {
    lines = book.features.compare(book.tree, [sample.id(book, row[0])])
    expect lines.any(line => line.name == row[1] and line.values[0] == row[2])
  }

  for row in sample_rows("fillers.csv") { expect search.run(book, row[0], none).codes() == [] }
}

test "damage at the start, the middle or the end of any file is refused with its line" {
  (file, _) = sample.files[each(0..sample.files.size)]
  lines = sample.lines(file)
  line = each(1, 2, lines.size / 2, lines.size)
  damage = each(concat([[0xe9]]), concat(["a\"b"]), concat(["\ra"]))
  expect sample.load_with(file, :line(line, concat([lines[line - 1], damage]))) fails Mistake(at)
    and at.file == file
    and at.line == line
}

test "a last row with a cell that's blank or one too many is refused, and not skipped" {
  (file, _) = sample.files[each(0..sample.files.size)]
  lines = sample.lines(file)
  var cells = lines[lines.size - 1].split(',').map(cell => Text(cell))
  column = each(0..=cells.size)

  // A blank parent makes a top group, and a row that's all blank is no row.
  if (file == "codes.csv" and column == 1) or (cells.size == 1 and column == 0) { return }
  if column == cells.size { cells.push("extra") } else { cells[column] = " " }
  expect sample.load_with(file, :line(lines.size, cells.join(","))) fails Mistake(at)
    and at.file == file
    and at.line == lines.size
}

test "a quoted cell may have commas and doubled quotes, but no line break" {
  above = sample.lines("notes.csv").join("\r\n")
  book = sample.load_with(
    "notes.csv",
    :whole_text(above + "\r\n" + `835,tow*,9331,"Says ""tow"", with a comma"` + "\r\n"),
  )
  expect sample.offered_for(book, "deckhand towing") == "9331 8351"
  expect book.notes.last()?.text == `Says "tow", with a comma`

  broken = "{above}\r\n835,tow*,9331,\"Two{each("\r\n", "\n", "\r")}lines\"\r\n"
  expect sample.load_with("notes.csv", :whole_text(broken)) fails Mistake {
    file: "notes.csv",
    line: 14,
    ..,
  }
}

test "a code that isn't in the tree is refused wherever it's named" {
  (file, row) = each(
    ("codes.csv", "1,404,Title"),
    ("index.csv", "phrase,404"),
    ("notes.csv", "404,words,6,Why."),
    ("notes.csv", "6,words,404,Why."),
    ("features.csv", "404,Where,Docks"),
  )

  last = sample.lines(file).size
  expect sample.load_with(file, :line(last, row)) fails Mistake(at)
    and at == Mistake { file, line: last, message: "there's no code 404" }
}

// Ditto marks.

test "two ditto marks are refused at the first, and don't swallow the rows between them" {
  var lines = sample.lines("notes.csv")
  lines[2] = `622,fish* to eat,6340,"`
  lines[7] = `61,grow* for the family,6310,"`
  expect sample.load_with("notes.csv", :whole_text(lines.join("\n"))) fails Mistake {
    file: "notes.csv",
    line: 3,
    ..,
  }
}

test "a spreadsheet's ditto mark isn't a title, a note, a feature, a value or a filler" {
  (file, line, row) = each(
    ("codes.csv", 45, `9333,933,""""`),
    ("notes.csv", 3, `622,fish* to eat,6340,""""`),
    ("features.csv", 32, `6223,"""",Weeks`),
    ("features.csv", 32, `6223,Trips,""""`),
    ("fillers.csv", 3, `""""`),
  )

  expect sample.load_with(file, :line(line, row)) fails Mistake(at)
    and at.file == file
    and at.line == line
}

test "a value may be another sign, or have a quote in it" {
  (written, value) = each(("-", "-"), ("✓", "✓"), (`"2"" mesh"`, `2" mesh`))
  book = sample.load_with("features.csv", :line(32, "6223,Trips,{written}"))
  lines = book.features.compare(book.tree, [sample.id(book, "6223")])
  expect lines.any(line => line.name == "Trips" and line.values[0] == value)
}

const ditto_marks = "\"'“”„‘’\u{2033}\u{3003}"

test "any run of quote or ditto marks is refused at its line, in every column of every file" (
  picks: List<u8>,
  mark: u8,
  row: u8,
) {
  (file, _) = sample.files[each(0..sample.files.size)]
  rows = sample_rows(file)
  line = 2 + row % rows.size
  (marks, spaced) = (ditto_marks.char_list(), "{ditto_marks} \t\u{a0}".char_list())
  around = picks.first_items(3).map(pick => "{spaced[pick % spaced.size]}").join("")
  cell = "{around}{marks[mark % marks.size]}{around}"
  expect sample.load_with(file, :cell(line, each(0..rows[0].size), cell)) fails Mistake(at)
    and at.file == file
    and at.line == line
}

// Regions.

test "a region that's spelled with other accents or punctuation is refused, and not split in two" {
  expect sample.load_with(
    "synonyms.csv",
    :more_rows("Solimões,varejador,paddler\nSolimoes,juticultor,grows jute\n"),
  ) fails Mistake(at)
    and (at.file, at.line) == ("synonyms.csv", 20)
    and at.message.contains("\"Solimões\"")
    and at.message.contains("\"Solimoes\"")

  expect sample.load_with(
    "synonyms.csv",
    :more_rows("Upper-River,juticultor,grows jute\n"),
  ) fails Mistake { line: 19, .. }
}

test "a region that's spelled with other case or spacing is the same one" {
  book = sample.load_with("synonyms.csv", :more_rows("upper  river,juticultor,grows jute\n"))
  expect book.synonyms.regions == ["Upper River", "Estuary", "Lakes"]
  expect sample.offered_for(book, "juticultor", "Upper River").words().first() == "6111"
}

test "a ditto mark or a dash isn't a region, but a number or a name in any script is" {
  mark = each(`""""`, "”", "\u{3003}", "''", "-")
  expect sample.load_with("synonyms.csv", :line(16, "{mark},arpoador,harpooner")) fails Mistake(at)
    and (at.file, at.line) == ("synonyms.csv", 16)

  for region in ["7", "Λίμνες", "ditto"] {
    book = sample.load_with("synonyms.csv", :line(16, "{region},arpoador,harpooner"))
    expect sample.offered_for(book, "arpoador", region) == "6222"
  }
}

table Sign   | written: Str | is_letter_or_digit: Bool {
  latin      | "x"          | true
  greek      | "λ"          | true
  han        | "湖"         | true
  digit      | "7"          | true
  thai_digit | "\u{e57}"    | true
  dash       | "-"          | false
  quote      | "”"          | false
  guillemet  | "»"          | false
  arrow      | "↑"          | false
  space      | " "          | false
  accent     | "\u{301}"    | false
  vowel_sign | "\u{9be}"    | false
}

test "a region loads just if it has a letter or a digit, and its local name then applies in it" {
  signs = [each(Sign.all), each(Sign.all)]
  name = signs.map(sign => sign.written).join("")
  if signs.any(sign => sign.is_letter_or_digit) {
    book = sample.load_with("synonyms.csv", :cell(16, 0, name))
    expect sample.offered_for(book, "arpoador", book.synonyms.find_region(name)) == "6222"
  } else {
    expect sample.load_with("synonyms.csv", :cell(16, 0, name)) fails Mistake(at)
      and (at.file, at.line) == ("synonyms.csv", 16)
  }
}

// Stars.

test "a * that doesn't end a phrase's word is refused, and isn't read as something else" {
  (file, row) = each(
    ("notes.csv", "835,paddl* *man,9331,Why."),
    ("index.csv", "sell *fish,5211"),
    ("fillers.csv", "work*"),
  )

  expect sample.load_with(file, :line(2, row)) fails Mistake(at)
    and at.file == file
    and at.line == 2
}

test "a * is accepted just where it makes a stem, in every column of words" {
  (file, before, after, has_stems) = each(
    ("index.csv", "", ",5211", true),
    ("notes.csv", "622,", ",5211,Why.", true),
    ("synonyms.csv", "Lakes,", ",seller", false),
    ("synonyms.csv", "Lakes,feirante,", "", false),
    ("fillers.csv", "", "", false),
  )

  chars = "açaí (cut) net*".char_list()
  at = each(0..=chars.size)
  cell = (chars[..at] + ['*'] + chars[at..]).map(char => "{char}").join("")
  row = "{before}{cell}{after}"

  // These are the ends of "açaí" and "cut". The last word has its star already.
  if has_stems and at is 4 | 9 {
    expect sample.load_with(file, :line(2, row)) succeeds
  } else {
    expect sample.load_with(file, :line(2, row)) fails Mistake(found)
      and found.file == file
      and found.line == 2
  }
}

test "a footnote's star in a title matches no other words, and prints as it's written" {
  book = sample.load_with("codes.csv", :cell(45, 2, "Dock porters n.e.c.*"))
  slip = search.run(book, "captian", "Upper River")
  expect slip.codes() == [] and slip.unused.map(word => word.spelling) == ["captian"]
  expect slip.suggestions.map(found => found.meant) == ["captain", "captains"]

  cages = search.run(book, "fishing in cagse", "Upper River")
  expect sample.offered_for(book, cages.typed, "Upper River") == "6222 6223 6340"
  expect cages.unused.map(word => word.spelling) == ["cagse"]
  expect cages.suggestions is [only]
    and only.meant == "cages"
    and only.destination == sample.id(book, "6221")

  current = Inquiry.new(book, "porter", "Upper River")
  expect record.text(current.choose(book, current.candidates[0]), book).lines()[0]
    == "Code:    9333 Dock porters n.e.c.*"
}

test "a star in a title makes no stem of a word or a filler" {
  (title, typed) = each(
    ("Dock porters and other work *", "workshop"),
    ("Dock porters, grade A*", "artisan"),
    ("Dock* porters", "dockyard"),
  )

  found = search.run(sample.load_with("codes.csv", :cell(45, 2, title)), typed, "Upper River")
  expect found.codes() == [] and found.unused.map(word => word.spelling) == [typed]
}
