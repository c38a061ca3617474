// Folds the repeats in the transition table, for --brief.
import ./conditions
import ./machine { Transition }

// A row of the brief table, which stands for `way_count` rows of the full one.
pub data Folded { row: Transition, way_count: Size }

fn parts_in(row: Transition) -> Set<Text> {
  Set.of(row.conditions.flat_map(guard => conditions.parts_of(guard)))
}

fn fold_into_one(ways: [Transition]) -> Folded {
  require ways.size > 0

  var row = ways[0]
  if ways.size > 1 {
    var shared = parts_in(row)
    for way in ways[1..] { shared.retain_all(parts_in(way)) }
    row.conditions = shared.into_list()
    row.site.calls = []
  }

  Folded { row, way_count: ways.size }
}

// Rows that cite different lines stay apart, since each transition has to cite the line that
// makes it.
pub fn fold(rows: [Transition]) -> List<Folded> {
  rows.group_by(row => (row.change, row.site.place)).map((_, ways) => fold_into_one(ways))
}
