import ./sheet { Mistake }

const some_rows = "g,Where,River\nb,where,Sea\nc,Where,river\ng,Earns,Sales\na,Gear,Net\n"

// Each code is one letter. The group g holds a and b.
fn compared(letters: Str, rows: Str = some_rows) -> List<Text> {
  codes = tree.parse("code,parent,title\ng,,G\na,g,A\nb,g,B\nc,,C\nd,,D\ne,,E\n")
  ids = letters.char_list().map(code => codes.find("{code}") else panic("no {code}"))
  parse("code,feature,value\n{rows}", codes).compare(codes, ids).map(line => {
    "{line.name}: {line.values.map(value => value else "-").join(" ")}"
  })
}

test "only the features that differ are compared" {
  expect compared("ab") == ["Where: River Sea", "Gear: Net -"]
  expect compared("gc") == ["Earns: Sales -"]
  expect compared("de") == [] and compared("") == []
}

test "a single code has its own features, and its groups' others" {
  expect compared("b") == ["Where: Sea", "Earns: Sales"]
}

test "a code has one value for a feature" {
  expect compared("a", "a,Gear,Net\na,gear,Line\n") fails Mistake {
    file: "features.csv",
    line: 3,
    message: "a already has a value for gear",
  }
}
