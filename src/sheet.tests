fn titles(text: Str) -> List<Text> {
  rows("x.csv", text, ["code", "title"]).map(row => row.required("title"))
}

fn mistake(line: Int, message: Str) -> Mistake { Mistake { file: "x.csv", line, message } }

test "a spreadsheet's export is read" {
  text = "\u{feff}Title, Code ,remarks\r\n\" Net,\t  makers \",1,x\r\n,,\r\n\r\nPilots,2,\r\n"
  expect titles(text) == ["Net, makers", "Pilots"]
}

test "a mistake says which line it's on" {
  expect titles("code,name\n") fails mistake(1, "there's no column called title")
  expect titles("\n\ncode,name\n") fails mistake(3, "there's no column called title")
  expect titles("") fails mistake(1, "there's no column called code")
  expect titles("code,title\n1,a\n\n2, \n") fails mistake(4, "the title column is blank")
  expect titles("code,title\n1,a\n2,b,c\n") fails Mistake { line: 3, .. }
}

test "no text makes the reader panic" (text: Text) {
  _ = titles("code,title\n{text}") catch _ { [] }
}

test "a file that isn't UTF-8 is refused at the first line that isn't" {
  // These are a Latin-1 "é", a character that's cut off, and the start of a UTF-16 file.
  bad = each(concat(["caf", [0xe9]]), concat([[0xe2, 0x82]]), concat([[0xff, 0xfe]]))
  expect decode("x.csv", bad) fails mistake(1, "the text isn't UTF-8")
  expect decode("x.csv", concat(["açaí\r\n\n\"a\nb\",", bad, each("", "\n"), bad])) fails mistake(
    4,
    "the text isn't UTF-8",
  )
}

test "a stray opening quote is reported at its own row, and not at the next quote" {
  expect titles("code,title\n1,\"Pilots\n2,Cooks\n3,\"Nets, lines\"\n") fails mistake(
    2,
    "a quote isn't closed on this line, and a cell can't have a line break",
  )
}

table Cell | written: Str {
  plain    | "Pilots"
  comma    | "\"Nets, lines\""
  inches   | "\"Nets of 2\"\"\""
  leading  | "\", and others\""
}

data Written { code: Cell, title: Cell, blank_line_above: Bool }

fn Written.text(self) -> Text {
  "{if @blank_line_above { "\n" } else { "" }}{@code.written},{@title.written}\n"
}

test "a quote that's added anywhere in a row is reported at that row" (
  above: List<Written>,
  below: List<Written>,
  has_crlf: Bool,
) {
  header = "code,title\n"
  (sound, row) =
    each(("\n", header), (header + above.map(each => each.text()).join(""), "1,Pilots\n"))

  at = each(0..row.size)
  text = "{sound}{row[..at]}\"{row[at..]}{below.map(each => each.text()).join("")}"
  expect titles(if has_crlf { text.replace("\n", "\r\n") } else { text }) fails Mistake(found)
    and found.line == sound.count("\n") + 1
}

// `read` is none for a cell that doesn't close its quote, or closes one that it didn't open.
table Piece | written: Str       | read: Str? {
  word      | `Pilots`           | `Pilots`
  quoted    | `"Nets, 2"" mesh"` | `Nets, 2" mesh`
  ditto     | `"`                | none
  opening   | `"Nets`            | none
  closing   | `lines"`           | none
}

table Break | written: Str {
  lf        | "\n"
  crlf      | "\r\n"
  cr        | "\r"
}

data Line { title: Piece, remarks: Piece, end: Break }

type Lines = List<Line> where it.size <= 5

test "each line is a row of its own, or the file is refused at the first that isn't" (
  sound_lines: u8,
  drawn: Lines,
) {
  // A quote may be left open in the header too, or in a column that isn't read.
  heading = Line { title: :word, remarks: each(:word, :ditto, :opening), end: :lf }
  lines = [heading] + List.filled(sound_lines % 3, Line { ..heading, remarks: :quoted }) + drawn
  var text = ""
  for at, line in lines {
    start = if at == 0 { "code,title" } else { "{at},{line.title.written}" }
    text.add("{start},{line.remarks.written}{line.end.written}")
  }

  unsound = lines.find_where(line => {
    line.title.read is none or line.remarks.read is none or line.end is :cr
  })

  if unsound is some(at) {
    expect titles(text) fails Mistake(found) and found.line == at + 1
  } else {
    expect titles(text) == lines[1..].filter_map(line => line.title.read).map(title => Text(title))
  }
}

test "a ditto mark is refused even in a column that isn't read" {
  expect titles("code,title,remarks\n1,a,b\n{each("2,c", ",")}, ” \n") fails mistake(3, only_dittos)
  expect titles("code,title,''\n1,a,b\n") fails mistake(1, only_dittos)
}
