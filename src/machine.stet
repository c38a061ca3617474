// Builds the transition table from the flows.
import ./flow { Flow, Site, Value }
import ./guards
import ./notes { Note }
import ./reader { Constant, Description }
import ./tracking { Move }

// A position in a Machine's modes.
pub type Mode = Size

pub data Change { from: Mode, to: Mode }

// Assigning the current mode again isn't a real change.
pub fn Change.is_real(self) -> Bool { @from != @to }

// `conditions` are those that every run passes on its way to making the transition.
pub data Transition { change: Change, site: Site, conditions: List<Text> }

pub data Machine {
  modes: List<Constant>,
  transitions: List<Transition>,
  notes: List<Note> = [],
  skipped: List<Text> = [],  // the files that build constraints leave out
}

fn stores_by_name(moves: [Move], value: Value) -> Bool {
  moves.any(move => move.to.value == value and move.to.chosen_at is not none)
}

fn values_where(constants: [Constant], is_wanted: fn(Value) -> Bool) -> List<Value> {
  var values = List<Value>()
  for value in 0..constants.size {
    if is_wanted(value) { values.push(value) }
  }

  values
}

// Whether `values` has each constant that's a mode, in rising order, and nothing else.
spec fn are_the_modes(values: [Value], constants: [Constant], moves: [List<Move>]) -> Bool {
  every value in values { 0 <= value < constants.size }
    and every later in 0..values.size {
      every earlier in 0..later { values[earlier] < values[later] }
    }
    and every value, constant in constants {
      values.has(value)
        == (not constant.is_tentative or any of_flow in moves {
          any move in of_flow { move.to.value == value and move.to.chosen_at is not none }
        })
    }
}

// Returns the value of each mode. `moves` has a list for each flow.
fn mode_values(constants: [Constant], moves: [List<Move>]) -> List<Value> {
  claim are_the_modes(result, constants, moves)

  values_where(
    constants,
    value => not constants[value].is_tentative
      or moves.any(of_flow => stores_by_name(of_flow, value)),
  )
}

spec fn is_numbering(modes: Map<Value, Mode>, values: [Value]) -> Bool {
  every value in values { modes.has(value) }
    and every value, mode in modes { values.get(mode) == value }
}

fn numbering(values: [Value]) -> Map<Value, Mode> {
  claim is_numbering(result, values)

  var modes = Map<Value, Mode>()
  for mode, value in values { modes[value] = mode }
  modes
}

// Whether the row has the move's two modes, and cites the move's own assignment.
spec fn Transition.shows(self, move: Move, flow: Flow, values: [Value]) -> Bool {
  values.get(@change.from) == move.from
    and values.get(@change.to) == move.to.value
    and flow.edges.get(move.edge) is some(edge)
    and edge.step is :assign(site, _)
    and @site == site
}

// Whether each move between two of the modes has a row.
spec fn show_all(rows: [Transition], moves: [Move], flow: Flow, values: [Value]) -> Bool {
  every move in moves {
    if values.has(move.from) and values.has(move.to.value) {
      any row in rows { row.shows(move, flow, values) }
    }
  }
}

spec fn Transition.shows_one_of(self, moves: [Move], flow: Flow, values: [Value]) -> Bool {
  any move in moves { @shows(move, flow, values) }
}

// Whether the rows show all of the flows' moves between modes, and nothing else.
spec fn is_table(rows: [Transition], flows: [Flow], moves: [List<Move>], values: [Value]) -> Bool {
  moves.size == flows.size
    and every index, flow in flows { show_all(rows, moves[index], flow, values) }
    and every row in rows {
      any index, flow in flows { row.shows_one_of(moves[index], flow, values) }
    }
}

fn transitions_of(flow: Flow, moves: [Move], modes: Map<Value, Mode>) -> List<Transition> {
  claim every values: List<Value> {
    if is_numbering(modes, values) {
      show_all(result, moves, flow, values)
        and every row in result { row.shows_one_of(moves, flow, values) }
    }
  }

  flow_guards = guards.of(flow)
  moves.filter_map(move => {
    change = Change { from: try modes.get(move.from), to: try modes.get(move.to.value) }
    node = flow.edges[move.edge].from
    conditions = flow_guards.before([move.to.chosen_at else node, node])
    Transition { change, site: flow.site_of(move.edge), conditions }
  })
}

fn table_of(flows: [Flow], moves: [List<Move>], values: [Value]) -> List<Transition> {
  require moves.size == flows.size
  claim is_table(result, flows, moves, values)

  modes = numbering(values)
  var rows = List<Transition>()
  for index, flow in flows {
    invariant every done in 0..index { show_all(rows, moves[done], flows[done], values) }
    invariant every row in rows {
      any done in 0..index { row.shows_one_of(moves[done], flows[done], values) }
    }

    rows.append(transitions_of(flow, moves[index], modes))
  }

  var distinct = Set.of(rows).into_list()
  distinct.sort_by(
    row => (row.change.from, row.change.to, row.site.place.file[..], row.site.place.line)
  )
  distinct
}

// What tracking finds. `moves` has a list for each flow.
data Survey { moves: List<List<Move>>, notes: Set<Note> }

fn survey(description: Description) -> Survey {
  claim result.moves.size == description.flows.size
  claim every index, flow in description.flows {
    result.moves[index] == tracking.track(flow, description.constants.size).moves(flow)
  }

  constants = description.constants
  certain = values_where(constants, value => not constants[value].is_tentative)
  var moves = List<List<Move>>(), found = Set<Note>()
  for flow in description.flows {
    tracked = tracking.track(flow, constants.size)
    flow_moves = tracked.moves(flow)
    found.extend(notes.unknown_values(flow, flow_moves) + notes.lost_guards(flow, tracked, certain))
    moves.push(flow_moves)
  }

  Survey { moves, notes: found }
}

pub fn extract(description: Description) -> Machine {
  spec tracked = survey(description).moves
  spec listed = mode_values(description.constants, tracked)
  claim result.modes.size == listed.size
  claim every mode, value in listed { result.modes.get(mode) == description.constants.get(value) }
  claim is_table(result.transitions, description.flows, tracked, listed)

  var surveyed = survey(description)
  values = mode_values(description.constants, surveyed.moves)
  transitions = table_of(description.flows, surveyed.moves, values)

  var found = take surveyed.notes
  cited = Set.of(transitions.map(row => row.site.place))
  for flow in description.flows { found.extend(notes.idle_assignments(flow, cited)) }
  for place in description.escapes { found.add(Note { place, reason: :escape }) }
  for place in description.unchecked_imports { found.add(Note { place, reason: :unchecked }) }

  Machine {
    modes: values.map(value => description.constants[value]),
    transitions,
    notes: notes.tidy(found),
    skipped: description.skipped,
  }
}
