// What distinguishes one code from another, such as where the work is done.
import unicode
import ./sheet
import ./tree { Id, Tree }

// `values` has only the codes that features.csv names. A code below one of those inherits its
// value.
type Feature { name: Text, values: Map<Id, Text> }

pub type Features { all: List<Feature> }

// A feature's value for each of the codes that are compared, or none where it isn't recorded.
pub data Line { name: Text, values: List<Text?> }

// Reads features.csv.
pub fn parse(text: Str, codes: Tree) -> Features {
  var by_name = Map<Text, Feature>()
  for row in sheet.rows("features.csv", text, ["code", "feature", "value"]) {
    code = codes.named_in(row, "code")
    name = row.required("feature")
    edit feature = by_name.get_or_insert(unicode.name_key(name), Feature { name, values: Map() })
    if feature.values.has(code) {
      fail row.mistake("{codes.code(code)} already has a value for {name}")
    }

    feature.values[code] = row.required("value")
  }

  Features { all: by_name.values() }
}

// Returns the features in which the codes differ. For a single code, returns all that it has.
pub fn Features.compare(self, codes: Tree, compared: [Id]) -> List<Line> {
  lineages = compared.map(code => codes.lineage(code))
  @all
    .map(feature => Line {
      name: feature.name,
      values: lineages.map(lineage => feature.nearest_value(lineage)),
    })
    .filter(line => if line.values is [only] { only is not none } else { line.has_difference() })
}

fn Feature.nearest_value(self, lineage: [Id]) -> Text? {
  @values.get(try lineage.first_where(code => @values.has(code)))
}

fn Line.has_difference(self) -> Bool {
  keys = @values.map(value => value.map(text => unicode.name_key(text)))
  keys.any(key => key != keys[0])
}
