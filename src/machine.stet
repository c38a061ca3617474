// Builds the transition table from the flows.
import ./flow { Flow, Site, Value }
import ./guards
import ./notes { Note }
import ./reader { Constant, Description }
import ./runs { Run }
import ./tracking { Move }

// A position in a Machine's modes.
pub type Mode = Size

pub data Change { from: Mode, to: Mode }

// Assigning the current mode again isn't a real change.
pub fn Change.is_real(self) -> Bool { @from != @to }

// `conditions` are those that every run passes on its way to making the transition.
pub data Transition { change: Change, site: Site, conditions: List<Text> }

pub data Machine {
  modes: List<Constant>,
  transitions: List<Transition>,
  notes: List<Note> = [],
  skipped: List<Text> = [],  // the files that build constraints leave out
}

fn stores_by_name(moves: [Move], value: Value) -> Bool {
  moves.any(move => move.to.value == value and move.to.chosen_at is not none)
}

fn values_where(constants: [Constant], is_wanted: fn(Value) -> Bool) -> List<Value> {
  var values = List<Value>()
  for value in 0..constants.size {
    if is_wanted(value) { values.push(value) }
  }

  values
}

spec fn is_stored_by_name(value: Int, moves: [List<Move>]) -> Bool {
  any of_flow in moves {
    any move in of_flow { move.to.value == value and move.to.chosen_at is not none }
  }
}

// Whether `values` has each constant that's a mode, in rising order, and nothing else.
spec fn are_the_modes(
  values: [Value],
  constants: [Constant],
  moves: [List<Move>],
  others: [List<Move>],
) -> Bool {
  every value in values { 0 <= value < constants.size }
    and every later in 0..values.size {
      every earlier in 0..later { values[earlier] < values[later] }
    }
    and every value, constant in constants {
      values.has(value)
        == (not constant.is_tentative
          or is_stored_by_name(value, moves)
          or is_stored_by_name(value, others))
    }
}

// Returns the value of each mode. `moves` has a list for each flow, and `others` for each flow
// of another controller.
fn mode_values(constants: [Constant], moves: [List<Move>], others: [List<Move>]) -> List<Value> {
  claim are_the_modes(result, constants, moves, others)

  values_where(
    constants,
    value => not constants[value].is_tentative
      or moves.any(of_flow => stores_by_name(of_flow, value))
      or others.any(of_flow => stores_by_name(of_flow, value)),
  )
}

spec fn is_numbering(modes: Map<Value, Mode>, values: [Value]) -> Bool {
  every value in values { modes.has(value) }
    and every value, mode in modes { values.get(mode) == value }
}

fn numbering(values: [Value]) -> Map<Value, Mode> {
  claim is_numbering(result, values)

  var modes = Map<Value, Mode>()
  for mode, value in values { modes[value] = mode }
  modes
}

// Whether the row has the move's two modes, cites the move's own assignment, and only has
// conditions that are on the way to that assignment or to where its value was chosen.
spec fn Transition.shows(self, move: Move, flow: Flow, values: [Value]) -> Bool {
  values.get(@change.from) == move.from
    and values.get(@change.to) == move.to.value
    and flow.edges.get(move.edge) is some(edge)
    and edge.step is :assign(site, _)
    and @site == site
    and every condition in @conditions {
      guards.is_on_the_way(flow, edge.from, condition)
        or move.to.chosen_at is some(node) and guards.is_on_the_way(flow, node, condition)
    }
}

// Whether each move between two of the modes has a row.
spec fn show_all(rows: [Transition], moves: [Move], flow: Flow, values: [Value]) -> Bool {
  every move in moves {
    if values.has(move.from) and values.has(move.to.value) {
      any row in rows { row.shows(move, flow, values) }
    }
  }
}

spec fn Transition.shows_one_of(self, moves: [Move], flow: Flow, values: [Value]) -> Bool {
  any move in moves { @shows(move, flow, values) }
}

// Whether the rows show all of the flows' moves between modes, and nothing else.
spec fn is_table(rows: [Transition], flows: [Flow], moves: [List<Move>], values: [Value]) -> Bool {
  moves.size == flows.size
    and every index, flow in flows { show_all(rows, moves[index], flow, values) }
    and every row in rows {
      any index, flow in flows { row.shows_one_of(moves[index], flow, values) }
    }
}

fn transitions_of(flow: Flow, moves: [Move], modes: Map<Value, Mode>) -> List<Transition> {
  claim every values: List<Value> {
    if is_numbering(modes, values) {
      show_all(result, moves, flow, values)
        and every row in result { row.shows_one_of(moves, flow, values) }
    }
  }

  flow_guards = guards.of(flow)
  moves.filter_map(move => {
    change = Change { from: try modes.get(move.from), to: try modes.get(move.to.value) }
    node = flow.edges[move.edge].from
    conditions = flow_guards.before([move.to.chosen_at else node, node])
    Transition { change, site: flow.site_of(move.edge), conditions }
  })
}

fn table_of(flows: [Flow], moves: [List<Move>], values: [Value]) -> List<Transition> {
  require moves.size == flows.size
  claim is_table(result, flows, moves, values)

  modes = numbering(values)
  var rows = List<Transition>()
  for index, flow in flows {
    invariant every done in 0..index { show_all(rows, moves[done], flows[done], values) }
    invariant every row in rows {
      any done in 0..index { row.shows_one_of(moves[done], flows[done], values) }
    }

    rows.append(transitions_of(flow, moves[index], modes))
  }

  var distinct = Set.of(rows).into_list()
  distinct.sort_by(
    row => (row.change.from, row.change.to, row.site.place.file[..], row.site.place.line)
  )
  distinct
}

// What tracking finds. `moves` has a list for each flow.
data Survey { moves: List<List<Move>>, notes: Set<Note>, losses: List<notes.Loss> }

fn survey(description: Description) -> Survey {
  claim result.moves.size == description.flows.size
  claim every index, flow in description.flows {
    result.moves[index] == tracking.track(flow, description.constants.size).moves(flow)
      and tracking.explain_all(result.moves[index], flow, description.constants.size)
  }

  constants = description.constants
  var moves = List<List<Move>>(), found = Set<Note>(), losses = List<notes.Loss>()
  for flow in description.flows {
    tracked = tracking.track(flow, constants.size)
    flow_moves = tracked.moves(flow)
    proof tracking.no_move_is_missed(flow, constants.size)
    found.extend(notes.unknown_values(flow, flow_moves))
    losses.append(notes.losses(flow, tracked))
    moves.push(flow_moves)
  }

  Survey { moves, notes: found, losses }
}

fn moves_of_others(description: Description) -> List<List<Move>> {
  claim result.size == description.other_flows.size
  claim every index, flow in description.other_flows {
    result[index] == tracking.track(flow, description.constants.size).moves(flow)
  }

  description.other_flows.map(flow => tracking.track(flow, description.constants.size).moves(flow))
}

// Whether the modes are the constants with these values, in the same order.
spec fn Machine.lists(self, values: [Value], constants: [Constant]) -> Bool {
  @modes.size == values.size
    and every mode, value in values { constants.get(value) == @modes[mode] }
}

// Whether a row names the run's two modes, cites its assignment, and only has conditions that the
// run has passed.
spec fn Machine.records(self, run: Run, flow: Flow, constants: [Constant]) -> Bool {
  any row in @transitions {
    @modes.get(row.change.from) is some(from)
      and constants.get(run.from()) == from
      and @modes.get(row.change.to) is some(to)
      and constants.get(run.to) == to
      and flow.edges.get(run.edge) is some(edge)
      and edge.step is :assign(site, _)
      and row.site == site
      and every condition in row.conditions { runs.passes(run.hops, condition) }
  }
}

pub fn extract(description: Description) -> Machine {
  spec tracked = survey(description).moves
  spec listed = mode_values(description.constants, tracked, moves_of_others(description))
  claim result.lists(listed, description.constants)
  claim is_table(result.transitions, description.flows, tracked, listed)
  claim every index, flow in description.flows {
    every run: Run {
      if run.is_possible(flow, description.constants.size)
          and listed.has(run.from())
          and listed.has(run.to) {
        result.records(run, flow, description.constants)
      }
    }
  } by {
    rows_record_runs(result, description.constants, listed, flow, tracked[index])
  }

  var surveyed = survey(description)
  values = mode_values(description.constants, surveyed.moves, moves_of_others(description))
  transitions = table_of(description.flows, surveyed.moves, values)

  var found = take surveyed.notes
  found.extend(notes.lost_guards(surveyed.losses, values))
  cited = Set.of(transitions.map(row => row.site.place))
  for flow in description.flows { found.extend(notes.idle_assignments(flow, cited)) }
  for place in description.escapes { found.add(Note { place, reason: :escape }) }
  for place in description.unattributed { found.add(Note { place, reason: :unattributed }) }
  for place in description.changeable_tables { found.add(Note { place, reason: :changeable }) }
  for place in description.unchecked_imports { found.add(Note { place, reason: :unchecked }) }

  Machine {
    modes: values.map(value => description.constants[value]),
    transitions,
    notes: notes.tidy(found),
    skipped: description.skipped,
  }
}

proof fn rows_record_runs(
  machine: Machine,
  constants: [Constant],
  values: [Value],
  flow: Flow,
  moves: [Move],
) {
  require tracking.explain_all(moves, flow, constants.size)
  require show_all(machine.transitions, moves, flow, values), machine.lists(values, constants)
  claim every run: Run {
    if run.is_possible(flow, constants.size) and values.has(run.from()) and values.has(run.to) {
      machine.records(run, flow, constants)
    }
  } by {
    guards.runs_pass_what_is_on_the_way(flow, constants.size, run.start, run.hops)
  }
}
