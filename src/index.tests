import ./sheet { Mistake }

fn index_of(rows: Str) -> (Index, Tree) {
  codes = tree.parse("code,parent,title\n1,,Crews\n11,1,Deckhands\n12,1,Captains\n13,1,Aviators\n")
  (parse("phrase,code\n{rows}", codes, Set.of([Text("of")])), codes)
}

// Returns each code that the words find, with the phrase that found it.
fn found(typed: Str) -> List<Text> {
  (index, codes) = index_of("pilot,13\npilot,12\npilot of boat,12\nboat deck hand,11\n")
  index.find(words.split(typed)).map(each => "{codes.code(each.code)} {each.phrase}")
}

test "a longer phrase comes first, and a tie stays in the index's order" {
  expect found("boat pilot") == ["12 pilot of boat", "13 pilot"]
  expect found("pilot") == ["13 pilot", "12 pilot"]
}

test "part of a phrase is enough, unless another phrase has more of the words" {
  expect found("boat") == ["12 pilot of boat", "11 boat deck hand"]
  expect found("boat hand") == ["11 boat deck hand"]
  expect found("deck hand, pilot") == ["13 pilot", "12 pilot", "11 boat deck hand"]
}

test "part of a phrase isn't offered beside a whole one that's as long" {
  expect found("pilot, deck") == ["13 pilot", "12 pilot"]
}

test "a filler or an unknown word finds nothing" { expect found(each("of", "weaver", "")) == [] }

test "a title finds its code, unless that's a group" {
  expect found("captains") == ["12 Captains"] and found("crews") == []
}

test "an entry needs words and a code" {
  expect index_of("pilot,14\n") fails Mistake {
    file: "index.csv",
    line: 2,
    message: "there's no code 14",
  }

  expect index_of("of,12\n") fails Mistake { message: "\"of\" has no words to look for", .. }
}

type Word = boat | deck | hand | pilot
data Row { first: Word, rest: List<Word>, pick: u8 }

fn Row.phrase(self) -> Text { ([@first] + @rest).map(word => word.name).join(" ") }
fn Row.code(self) -> Text { "{11 + @pick % 3}" }

// The model goes through the phrases once for each rank that one can have, from the best down.
test "any index gives the codes that a plain model does, in its order" (
  rows: List<Row>,
  typed: List<Word>,
) {
  phrases = rows.map(row => Set.of([row.first] + row.rest).keys())
  heard = phrases.map(phrase => phrase.count(word => typed.has(word)))
  most = heard.max() else 0
  positions = List.filled_by(rows.size, at => at)
  has_whole = positions.any(at => heard[at] == most and phrases[at].size == most)

  var expected = List<Text>()
  for missing in 0..=3 {
    for count in reverse 1..5 {
      if missing > 0 and (has_whole or count < most) { continue }
      for at, row in rows {
        if heard[at] == count and phrases[at].size == count + missing {
          expected.push_unique(row.code())
        }
      }
    }
  }

  (index, codes) = index_of(rows.map(row => "{row.phrase()},{row.code()}\n").join(""))
  expect index.find(typed.map(word => Text(word.name))).map(each => Text(codes.code(each.code)))
    == expected
}

// Returns how the words match a lone code that has this title.
fn match_title(title: Str, typed: Str) -> Match? {
  codes = tree.parse("code,parent,title\n1,,{title}\n")
  parse("phrase,code\n", codes, Set.of([Text("of")])).find(words.split(typed)).first()
}

test "stars anywhere in a title match as other punctuation does, and show as they're written" {
  plain = "Cook of (deck)"
  second = each(0..=plain.size)
  first = each(0..=second)
  pieces = [plain[..first], plain[first..second], plain[second..]]
  (starred, dashed) = (pieces.join("*"), pieces.join("-"))
  for typed in words.split(dashed).flat_map(word => [word, "{word}s"]) + [Text(plain), dashed] {
    expect match_title(starred, typed)
      == match_title(dashed, typed).map(wanted => Match { ..wanted, phrase: starred })
  }
}
