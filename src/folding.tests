import ./flow { Place, Site }
import ./machine { Change }

type Bit = Int where 0 <= it <= 1

table Part | text: Str {
  cold     | "cold"
  colder   | "colder"
  home     | "home"
  either   | "(cold || late && home)"
}

type Guard = List<Part> where 1 <= it.size <= 3

// A row whose conditions are known part by part, so that the model needn't split any text.
data Way { from: Bit, to: Bit, file: Bit, line: Bit, calls: List<Bit>, guards: List<Guard> }

fn Way.row(self) -> Transition {
  place = Place { file: "{@file}.go", line: @line }
  Transition {
    change: Change { from: @from, to: @to },
    site: Site { place, calls: @calls.map(line => Place { file: "t.go", line }) },
    conditions: @guards.map(guard => guard.map(part => part.text).join(" && ")),
  }
}

fn Way.repeats(self, other: Way) -> Bool {
  (@from, @to, @file, @line) == (other.from, other.to, other.file, other.line)
}

fn Way.has(self, part: Part) -> Bool { @guards.any(guard => guard.has(part)) }

fn model(ways: [Way]) -> List<Folded> {
  var folded = List<Folded>()
  for index, first in ways {
    if ways[..index].any(way => way.repeats(first)) { continue }
    repeats = ways.filter(way => way.repeats(first))
    var shown = first
    if repeats.size > 1 {
      shown = Way { ..first, calls: [], guards: [] }
      for part in first.guards.flat_map(guard => guard) {
        if repeats.all(way => way.has(part)) and not shown.has(part) { shown.guards.push([part]) }
      }
    }

    folded.push(Folded { row: shown.row(), way_count: repeats.size })
  }

  folded
}

test "folding matches a plain model, in any order of rows" (ways: List<Way>) {
  expect fold(ways.map(way => way.row())) == model(ways)
}

test "so it does when all the rows fold into one" (guards: List<List<Guard>>) {
  ways = guards.map(own => Way { from: 0, to: 1, file: 0, line: 1, calls: [0], guards: own })
  expect fold(ways.map(way => way.row())) == model(ways)
}

test "shared conditions are shown once, in the first way's order" {
  first = Way { from: 0, to: 0, file: 0, line: 1, calls: [], guards: [] }
  ways = [
    Way { ..first, guards: [[:colder, :home, :either], [:home, :cold]] },
    Way { ..first, guards: [[:cold], [:either], [:home]] },
  ]
  expect fold(ways.map(way => way.row())).map(folded => folded.row.conditions)
    == [["home", "(cold || late && home)", "cold"]]
}
