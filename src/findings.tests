import ./flow { Place, Site }
import ./reader { Constant }

type Small = Int where 0 <= it <= 2

fn machine_of(changes: [(Small, Small)]) -> Machine {
  site = Site { place: Place { file: "t.go", line: 1 } }
  Machine {
    modes: ["A", "B", "C"].map(name => Constant { names: [name] }),
    transitions: changes.map(((from, to)) => Transition {
      change: Change { from, to },
      site,
      conditions: [],
    }),
  }
}

fn design_of(changes: [(Small, Small)]) -> Design {
  Design { allowed: Set.of(changes.map(((from, to)) => Change { from, to })) }
}

test "the findings match a plain model" (
  made: List<(Small, Small)>,
  allowed: List<(Small, Small)>,
) {
  found = compare(machine_of(made), design_of(allowed))
  for from in 0..3 {
    for to in 0..3 {
      is_made = made.has((from, to))
      is_allowed = allowed.has((from, to))
      change = Change { from, to }
      expect found.forbidden.any(row => row.change == change)
        == (is_made and not is_allowed and from != to)
      expect found.missing.has(change) == (is_allowed and not is_made)
    }

    expect found.dead_ends.has(from) == not made.any(((a, b)) => a == from and b != from)
  }
}

test "a mode with no way out is a fault unless it's final" {
  changes: List<(Small, Small)> = [(0, 1), (1, 2), (2, 2)]
  design = design_of(changes)
  found = compare(machine_of(changes), design)
  expect found.dead_ends == [2] and not found.is_clean(design) and not found.is_clean(none)
  expect found.is_clean(Design { ..design, finals: Set.of([2]) })
  expect not found.is_clean(Design { ..design, finals: Set.of([2, 3]), absent: ["D"] })
}
