fn titles(text: Str) -> List<Text> {
  rows("x.csv", text, ["code", "title"]).map(row => row.required("title"))
}

fn mistake(line: Int, message: Str) -> Mistake { Mistake { file: "x.csv", line, message } }

test "a spreadsheet's export is read" {
  text = "\u{feff}Title, Code ,remarks\r\n\" Net,\r\n  makers \",1,x\r\n,,\r\n\r\nPilots,2,\r\n"
  expect titles(text) == ["Net, makers", "Pilots"]
}

test "a mistake says which line it's on" {
  expect titles("code,name\n") fails mistake(1, "there's no column called title")
  expect titles("") fails mistake(1, "there's no column called code")
  expect titles("code,title\n1,a\n\n2, \n") fails mistake(4, "the title column is blank")
  expect titles("code,title\n1,a\n2,b,c\n") fails Mistake { line: 3, .. }
}

test "no text makes the reader panic" (text: Text) {
  _ = titles("code,title\n{text}") catch _ { [] }
}
