import random
import ./sheet { Mistake }

fn tree_of(rows: Str) -> Tree { parse("code,parent,title\n{rows}") }

fn mistake(line: Int, message: Str) -> Mistake { Mistake { file: "codes.csv", line, message } }

fn Tree.names_below(self, id: Id) -> List<Text> {
  @categories[id].children.map(child => @name(child))
}

test "a child can come before its parent, and keeps its place among its siblings" {
  tree = tree_of("062,06,Nets\n06,,Fishing\n061,06,Lines\n9,,Labor\n")
  expect tree.names_below(root) == ["06 Fishing", "9 Labor"]
  expect tree.find("06") is some(id) and tree.names_below(id) == ["062 Nets", "061 Lines"]
  expect tree.find("6") is none and tree.find("") is none
}

test "codes that don't make a tree are refused" {
  expect tree_of("") fails mistake(1, "it has no codes")
  expect tree_of("1,,A\n1,,B\n") fails mistake(3, "the code 1 is listed twice")
  expect tree_of("1,,A\n2,7,B\n") fails mistake(3, "there's no code 7")
  expect tree_of("1,1,A\n") fails mistake(2, "the parents of 1 go round in a circle")
  expect tree_of("1,,A\n2,3,B\n3,2,C\n") fails mistake(3, "the parents of 2 go round in a circle")
  expect tree_of("1,,\n") fails mistake(2, "the title column is blank")
}

// Each code is one letter, and the root's is empty.
fn shared(letters: Str) -> Text {
  tree = tree_of("a,,A\nb,a,B\nc,b,C\nd,b,D\ne,a,E\nf,,F\n")
  ids = letters.char_list().map(code => tree.find("{code}") else panic("no {code}"))
  tree.code(tree.shared_parent(ids))
}

test "the shared parent is the nearest group that holds every code" {
  expect shared("cd") == "b" and shared("ce") == "a" and shared("cde") == "a"
  expect shared("cb") == "b" and shared("bc") == "b" and shared("cc") == "c"
  expect shared("cdf") == "" and shared("") == ""
}

test "a circle is reported at one of its own rows, and not at a sound one below it" {
  expect tree_of("5,4,E\n4,2,D\n1,,A\n2,3,B\n3,2,C\n") fails mistake(
    5,
    "the parents of 2 go round in a circle",
  )
}

type Picks = List<u8> where 1 <= it.size <= 12

test "the tree has each row's title and parent, whatever the order of the rows" (
  picks: Picks,
  seed: u64,
) {
  // The code n is below an earlier one, or is a top group.
  parents = List.filled_by(picks.size, n => {
    parent = picks[n] % (n + 1)
    if parent == n { "" } else { "{parent}" }
  })

  var rows = List.filled_by(picks.size, n => "{n},{parents[n]},Title {n}\n"), rng = random.new(seed)
  rng.shuffle(edit rows)
  tree = tree_of(rows.join(""))
  expect tree.categories.size == rows.size + 1
  for n, parent in parents {
    id = tree.find("{n}") else panic("no {n}")
    expect tree.name(id) == "{n} Title {n}" and tree.code(tree.categories[id].parent) == parent
    expect tree.is_group(id) == parents.has("{n}")
  }
}
