// The tree of occupation codes.
import ./sheet { Row }

// A position in a Tree's list of categories.
pub type Id = Size

// The category above the classification's top groups. It has no code.
pub const root: Id = 0

pub data Category { code: Text, title: Text, parent: Id, children: List<Id> = [] }

pub type Tree { pub readonly categories: List<Category>, ids: Map<Text, Id> }
  claim @categories.size > 0
  // A parent comes before its children, so every way up ends at the root.
  claim every id in 1..@categories.size { @categories[id].parent < id }
  // A category's children are exactly those that have it as their parent.
  claim every id in 1..@categories.size { @categories[@categories[id].parent].children.has(id) }
  claim every id, category in @categories {
    every child in category.children {
      0 < child < @categories.size and @categories[child].parent == id
    }
  }

// Reads codes.csv, whose rows may be in any order.
pub fn parse(text: Str) -> Tree {
  rows = sheet.rows("codes.csv", text, ["code", "parent", "title"])
  if rows.is_empty() {
    fail sheet.Mistake { file: "codes.csv", line: 1, message: "it has no codes" }
  }

  rows_below = group_by_parent(rows)

  top = Category { code: "", title: "All occupations", parent: root }
  var tree = Tree { categories: [top], ids: Map() }, parent = root
  while parent < tree.categories.size {
    if rows_below.get(tree.categories[parent].code) is some(children) {
      for row in children {
        tree.add(row.required("code"), row.required("title"), parent)
      }
    }

    parent += 1
  }

  for row in rows {
    if tree.find(row.required("code")) is none { fail circle_above(row, rows) }
  }

  tree
}

// A row that was left out of the tree is in a circle or below one, where it may be sound itself.
fn circle_above(left_out: Row, rows: [Row]) -> sheet.Mistake {
  by_code = Map.of(rows, row => (row.required("code"), row))
  var code = left_out.required("code"), seen = Set<Text>()
  while seen.add(code) { code = by_code[code].required("parent") }

  by_code[code].mistake("the parents of {code} go round in a circle")
}

// The top groups are under the root's code, which is empty.
fn group_by_parent(rows: [Row]) -> Map<Text, List<Row>> {
  var codes = Set<Text>()
  for row in rows {
    code = row.required("code")
    if not codes.add(code) { fail row.mistake("the code {code} is listed twice") }
  }

  var groups = Map<Text, List<Row>>()
  for row in rows {
    parent = row.optional("parent")
    if parent is some(code) and not codes.has(code) { fail row.mistake("there's no code {code}") }
    groups.get_or_insert(parent else "", []).push(row)
  }

  groups
}

fn Tree.add(edit self, code: Str, title: Str, parent: Id) {
  require parent < @categories.size

  id = @categories.size
  @categories.push(Category { code, title, parent })
  @categories[parent].children.push(id)
  @ids[code] = id
}

pub fn Tree.find(self, code: Str) -> Id? { @ids.get(code) }

// Returns the category whose code is in a cell of another file.
pub fn Tree.named_in(self, row: Row, column: Str) -> Id {
  code = row.required(column)
  @find(code) else fail row.mistake("there's no code {code}")
}

pub spec fn Tree.has_narrower(self, group: Int) -> Bool {
  any id in 1..@categories.size { @categories[id].parent == group }
}

pub fn Tree.is_group(self, id: Id) -> Bool {
  claim result == @has_narrower(id)

  not @categories[id].children.is_empty()
}

// Whether `id` is `group` itself, or is anywhere below it.
pub spec fn Tree.holds(self, group: Int, id: Int) -> Bool {
  claim if result { group <= id }
  decreases max(id, 0)

  id == group or (0 < id < @categories.size and @holds(group, @categories[id].parent))
}

pub fn Tree.is_within(self, id: Id, group: Id) -> Bool {
  claim result == @holds(group, id)

  var next = id
  while next > group { next = @categories[next].parent }

  next == group
}

// Whether `parent` holds all of these, and no category below it does. For none, it's the root.
pub spec fn Tree.is_nearest_holder(self, parent: Id, ids: [Id]) -> Bool {
  if ids.is_empty() { return parent == root }
  ids.all(id => @holds(parent, id)) and every group: Id {
    if ids.all(id => @holds(group, id)) { @holds(group, parent) }
  }
}

// Returns the nearest category that holds all of these. That's one of them if it holds the rest,
// and it's the root if they're in different top groups, or there are none.
pub fn Tree.shared_parent(self, ids: [Id]) -> Id {
  require every id in ids { id < @categories.size }
  claim result < @categories.size
  claim @is_nearest_holder(result, ids)

  var shared = ids.first() else return root
  for at, id in ids {
    invariant every group: Id {
      @holds(group, shared)
        == (@holds(group, ids[0]) and every done in ids[..at] { @holds(group, done) })
    }

    shared = @meeting_point(shared, id)
  }

  shared
}

// Returns where the ways up from two categories meet.
fn Tree.meeting_point(self, first: Id, second: Id) -> Id {
  require first < @categories.size, second < @categories.size
  claim result < @categories.size
  claim every group: Id {
    @holds(group, result) == (@holds(group, first) and @holds(group, second))
  }

  var a = first, b = second
  while a != b {
    invariant every group: Id {
      (@holds(group, a) and @holds(group, b)) == (@holds(group, first) and @holds(group, second))
    }

    if a > b { a = @categories[a].parent } else { b = @categories[b].parent }
  }

  a
}

// Returns the category, and then each group above it but the root, the nearest first.
pub fn Tree.lineage(self, id: Id) -> List<Id> {
  var found = List<Id>(), next = id
  while next != root {
    found.push(next)
    next = @categories[next].parent
  }

  found
}

pub fn Tree.code(self, id: Id) -> Str { @categories[id].code }

// Returns the code and its title, as in "6222 River and lake fishers".
pub fn Tree.name(self, id: Id) -> Text {
  category = @categories[id]
  if id == root { category.title } else { "{category.code} {category.title}" }
}
