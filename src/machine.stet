// Builds the transition table from the flows.
import ./flow { Flow, Site, Value }
import ./guards
import ./notes { Note }
import ./reader { Constant, Description }
import ./tracking { Move }

// A position in a Machine's modes.
pub type Mode = Size

pub data Change { from: Mode, to: Mode }

// Assigning the current mode again isn't a real change.
pub fn Change.is_real(self) -> Bool { @from != @to }

// `conditions` are those that every run passes on its way to making the transition.
pub data Transition { change: Change, site: Site, conditions: List<Text> }

pub data Machine {
  modes: List<Constant>,
  transitions: List<Transition>,
  notes: List<Note> = [],
  skipped: List<Text> = [],  // the files that build constraints leave out
}

fn stores_by_name(moves: [Move], value: Value) -> Bool {
  moves.any(move => move.to.value == value and move.to.chosen_at is not none)
}

fn values_where(constants: [Constant], is_wanted: fn(Value) -> Bool) -> List<Value> {
  var values = List<Value>()
  for value in 0..constants.size {
    if is_wanted(value) { values.push(value) }
  }

  values
}

// Whether a move between two of the modes has a row, which cites the move's own assignment.
spec fn shows(rows: [Transition], flow: Flow, move: Move, modes: Map<Value, Mode>) -> Bool {
  if modes.get(move.from) is some(from) and modes.get(move.to.value) is some(to) {
    flow.edges.get(move.edge) is some(edge)
      and edge.step is :assign(site, _)
      and any row in rows { row.change == Change { from, to } and row.site == site }
  }
}

// Whether one of the moves makes the row's change, by the assignment that the row cites.
spec fn backs(moves: [Move], flow: Flow, row: Transition, modes: Map<Value, Mode>) -> Bool {
  any move in moves {
    modes.get(move.from) == row.change.from
      and modes.get(move.to.value) == row.change.to
      and flow.edges.get(move.edge) is some(edge)
      and edge.step is :assign(site, _)
      and row.site == site
  }
}

fn transitions_of(flow: Flow, moves: [Move], modes: Map<Value, Mode>) -> List<Transition> {
  claim every move in moves { shows(result, flow, move, modes) }
  claim every row in result { backs(moves, flow, row, modes) }

  flow_guards = guards.of(flow)
  moves.filter_map(move => {
    change = Change { from: try modes.get(move.from), to: try modes.get(move.to.value) }
    node = flow.edges[move.edge].from
    conditions = flow_guards.before([move.to.chosen_at else node, node])
    Transition { change, site: flow.site_of(move.edge), conditions }
  })
}

// `moves` has a list for each flow.
fn table_of(flows: [Flow], moves: [List<Move>], modes: Map<Value, Mode>) -> List<Transition> {
  require moves.size == flows.size
  claim every index, flow in flows {
    every move in moves[index] { shows(result, flow, move, modes) }
  }

  claim every row in result {
    any index, flow in flows { backs(moves[index], flow, row, modes) }
  }

  var rows = List<Transition>()
  for index, flow in flows {
    invariant every done in 0..index {
      every move in moves[done] { shows(rows, flows[done], move, modes) }
    }

    invariant every row in rows {
      any done in 0..index { backs(moves[done], flows[done], row, modes) }
    }

    rows.append(transitions_of(flow, moves[index], modes))
  }

  var distinct = Set.of(rows).into_list()
  distinct.sort_by(
    row => (row.change.from, row.change.to, row.site.place.file[..], row.site.place.line)
  )
  distinct
}

pub fn extract(description: Description) -> Machine {
  constants = description.constants
  certain = values_where(constants, value => not constants[value].is_tentative)
  var moves = List<List<Move>>(), found = Set<Note>()
  for flow in description.flows {
    tracked = tracking.track(flow, constants.size)
    flow_moves = tracked.moves(flow)
    found.extend(notes.unknown_values(flow, flow_moves) + notes.lost_guards(flow, tracked, certain))
    moves.push(flow_moves)
  }

  values = values_where(
    constants,
    value => not constants[value].is_tentative
      or moves.any(of_flow => stores_by_name(of_flow, value)),
  )
  var modes = Map<Value, Mode>()
  for mode, value in values { modes[value] = mode }

  transitions = table_of(description.flows, moves, modes)
  cited = Set.of(transitions.map(row => row.site.place))
  for flow in description.flows { found.extend(notes.idle_assignments(flow, cited)) }
  for place in description.escapes { found.add(Note { place, reason: :escape }) }
  for place in description.unchecked_imports { found.add(Note { place, reason: :unchecked }) }

  Machine {
    modes: values.map(value => constants[value]),
    transitions,
    notes: notes.tidy(found),
    skipped: description.skipped,
  }
}
