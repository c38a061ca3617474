// Compares the transition table with the design.
import ./design { Design }
import ./machine { Change, Machine, Mode, Transition }

pub data Findings {
  forbidden: List<Transition>,
  missing: List<Change>,
  dead_ends: List<Mode>,  // the modes with no way out
}

spec fn is_made(machine: Machine, change: Change) -> Bool {
  any row in machine.transitions { row.change == change }
}

spec fn has_way_out(machine: Machine, mode: Int) -> Bool {
  any row in machine.transitions { row.change.from == mode and row.change.to != mode }
}

spec fn forbids(design: Design, change: Change) -> Bool {
  change.from != change.to and not design.allowed.has(change)
}

// With no design, nothing is forbidden or missing.
pub fn compare(machine: Machine, design: Design?) -> Findings {
  claim every row: Transition {
    result.forbidden.has(row)
      == (design is some(intended)
        and machine.transitions.has(row)
        and forbids(intended, row.change))
  }

  claim every change: Change {
    result.missing.has(change)
      == (design is some(intended)
        and intended.allowed.has(change)
        and not is_made(machine, change))
  }

  claim every mode: Mode {
    result.dead_ends.has(mode) == (mode < machine.modes.size and not has_way_out(machine, mode))
  }

  dead_ends = dead_ends_of(machine)
  allowed = design?.allowed else return Findings { forbidden: [], missing: [], dead_ends }
  made = Set.of(machine.transitions.map(row => row.change))
  Findings {
    forbidden: machine.transitions.filter(
      row => row.change.is_real() and not allowed.has(row.change)
    ),
    missing: allowed.keys().filter(change => not made.has(change)),
    dead_ends,
  }
}

fn dead_ends_of(machine: Machine) -> List<Mode> {
  exits = machine.transitions.filter(row => row.change.is_real())
  left = Set.of(exits.map(row => row.change.from))
  var dead_ends = List<Mode>()
  for mode in 0..machine.modes.size {
    if not left.has(mode) { dead_ends.push(mode) }
  }

  dead_ends
}

// A mode with no way out is always shown, but it's no fault if the design calls it final.
pub fn Findings.is_clean(self, design: Design?) -> Bool {
  intended = design else return @dead_ends.is_empty()
  @forbidden.is_empty()
    and @missing.is_empty()
    and intended.absent.is_empty()
    and @dead_ends.all(mode => intended.finals.has(mode))
}

// Code that passes makes just the design's changes, and can't get stuck unless the design says so.
pub proof fn clean_code_matches_its_design(machine: Machine, design: Design) {
  claim compare(machine, design).is_clean(design)
    == (design.absent.is_empty()
      and every row in machine.transitions { not forbids(design, row.change) }
      and every change in design.allowed { is_made(machine, change) }
      and every mode in 0..machine.modes.size {
        has_way_out(machine, mode) or design.finals.has(mode)
      })
}

pub proof fn clean_code_has_ways_out(machine: Machine) {
  claim compare(machine, none).is_clean(none)
    == every mode in 0..machine.modes.size { has_way_out(machine, mode) }
}
