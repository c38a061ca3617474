// Builds the transition table from the flows.
import ./flow { Flow, Site, Value }
import ./guards
import ./reader { Constant, Description }
import ./tracking { Move }

// A position in a Machine's modes.
pub type Mode = Size

pub data Change { from: Mode, to: Mode }

// Assigning the current mode again isn't a real change.
pub fn Change.is_real(self) -> Bool { @from != @to }

// `conditions` are those that every run passes on its way to making the transition.
pub data Transition { change: Change, site: Site, conditions: List<Text> }

pub data Machine { modes: List<Constant>, transitions: List<Transition> }

fn stores_by_name(moves: [Move], value: Value) -> Bool {
  moves.any(move => move.to.value == value and move.to.chosen_at is not none)
}

fn modes_among(constants: [Constant], moves: [List<Move>]) -> List<Value> {
  var modes = List<Value>()
  for value, constant in constants {
    if not constant.is_tentative or moves.any(of_flow => stores_by_name(of_flow, value)) {
      modes.push(value)
    }
  }

  modes
}

fn transitions_of(flow: Flow, moves: [Move], modes: Map<Value, Mode>) -> List<Transition> {
  flow_guards = guards.of(flow)
  moves.filter_map(move => {
    change = Change { from: try modes.get(move.from), to: try modes.get(move.to.value) }
    edge = flow.edges[move.edge]
    :assign(site, _) = edge.step else panic("a move is made by an assignment")
    Transition {
      change,
      site,
      conditions: flow_guards.before([move.to.chosen_at else edge.from, edge.from]),
    }
  })
}

pub fn extract(description: Description) -> Machine {
  constants = description.constants
  moves = description.flows.map(flow => tracking.track(flow, constants.size).moves(flow))
  values = modes_among(constants, moves)
  var modes = Map<Value, Mode>()
  for mode, value in values { modes[value] = mode }

  var distinct = Set<Transition>()
  for index, flow in description.flows {
    distinct.extend(transitions_of(flow, moves[index], modes))
  }

  var transitions = distinct.into_list()
  transitions.sort_by(
    row => (row.change.from, row.change.to, row.site.place.file[..], row.site.place.line)
  )
  Machine { modes: values.map(value => constants[value]), transitions }
}
