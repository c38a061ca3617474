// Folds the repeats in the transition table, for --brief.
import ./conditions
import ./machine { Transition }

// A row of the brief table, which stands for `way_count` rows of the full one.
pub data Folded { row: Transition, way_count: Size }

spec fn Folded.stands_for(self, way: Transition) -> Bool {
  @row.change == way.change and @row.site.place == way.site.place
}

fn parts_in(row: Transition) -> Set<Text> {
  claim every part: Text {
    result.has(part) == any guard in row.conditions { conditions.parts_of(guard).has(part) }
  }

  Set.of(row.conditions.flat_map(guard => conditions.parts_of(guard)))
}

// Whether the row is the only way as it was, or has just the conditions that all the ways have.
spec fn Folded.sums_up(self, ways: [Transition]) -> Bool {
  @way_count == ways.size
    and ways.size > 0
    and @stands_for(ways[0])
    and if ways.size == 1 {
      @row == ways[0]
    } else {
      every part: Text {
        @row.conditions.has(part) == every way in ways { parts_in(way).has(part) }
      }
    }
}

fn fold_into_one(ways: [Transition]) -> Folded {
  require ways.size > 0
  claim result.sums_up(ways)

  var row = ways[0]
  if ways.size > 1 {
    var shared = parts_in(row)
    for index in 1..ways.size {
      invariant every part: Text {
        shared.has(part) == every way in ways[..index] { parts_in(way).has(part) }
      }

      shared.retain_all(parts_in(ways[index]))
    }

    row.conditions = shared.into_list()
    row.site.calls = []
  }

  Folded { row, way_count: ways.size }
}

// Rows that cite different lines stay apart, since each transition has to cite the line that
// makes it.
pub fn fold(rows: [Transition]) -> List<Folded> {
  claim every folded in result { folded.sums_up(rows.filter(way => folded.stands_for(way))) }

  // No change of mode is hidden, and nor is a line that makes one.
  claim every way in rows {
    any folded in result { folded.stands_for(way) }
  }

  // No row shows a condition that one of its ways lacks.
  claim every folded in result {
    every way in rows {
      if folded.stands_for(way) {
        every shown in folded.row.conditions {
          way.conditions.has(shown) or parts_in(way).has(shown)
        }
      }
    }
  }

  rows.group_by(row => (row.change, row.site.place)).map((_, ways) => fold_into_one(ways))
}
