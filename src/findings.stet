// Compares the transition table with the design.
import ./design { Design }
import ./machine { Change, Machine, Mode, Transition }

pub data Findings {
  forbidden: List<Transition>,
  missing: List<Change>,
  dead_ends: List<Mode>,  // the modes with no way out
}

// With no design, nothing is forbidden or missing.
pub fn compare(machine: Machine, design: Design?) -> Findings {
  dead_ends = dead_ends_of(machine)
  allowed = design?.allowed else return Findings { forbidden: [], missing: [], dead_ends }
  made = Set.of(machine.transitions.map(row => row.change))
  Findings {
    forbidden: machine.transitions.filter(
      row => row.change.is_real() and not allowed.has(row.change)
    ),
    missing: allowed.keys().filter(change => not made.has(change)),
    dead_ends,
  }
}

fn dead_ends_of(machine: Machine) -> List<Mode> {
  exits = machine.transitions.filter(row => row.change.is_real())
  left = Set.of(exits.map(row => row.change.from))
  var dead_ends = List<Mode>()
  for mode in 0..machine.modes.size {
    if not left.has(mode) { dead_ends.push(mode) }
  }

  dead_ends
}

// A mode with no way out is always shown, but it's no fault if the design calls it final.
pub fn Findings.is_clean(self, design: Design?) -> Bool {
  intended = design else return @dead_ends.is_empty()
  @forbidden.is_empty()
    and @missing.is_empty()
    and intended.absent.is_empty()
    and @dead_ends.all(mode => intended.finals.has(mode))
}
