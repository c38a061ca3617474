// Builds the transition table from the flows.
import ./flow { Flow, Site, other }
import ./guards
import ./reader { Constant, Description }
import ./tracking

// A mode is the position of its constant.
pub type Mode = Size

pub data Change { from: Mode, to: Mode }

// Assigning the current mode again isn't a real change.
pub fn Change.is_real(self) -> Bool { @from != @to }

// `conditions` are those that every run passes on its way to making the transition.
pub data Transition { change: Change, site: Site, conditions: List<Text> }

pub data Machine { modes: List<Constant>, transitions: List<Transition> }

fn transitions_of(flow: Flow, constant_count: Size) -> List<Transition> {
  flow_guards = guards.of(flow)
  var transitions = List<Transition>()
  for move in tracking.track(flow, constant_count).moves(flow) {
    edge = flow.edges[move.edge]
    :assign(site, _) = edge.step else panic("a move is made by an assignment")
    if move.from != other and move.to.value != other {
      conditions = flow_guards.before([move.to.chosen_at else edge.from, edge.from])
      change = Change { from: move.from, to: move.to.value }
      transitions.push(Transition { change, site, conditions })
    }
  }

  transitions
}

pub fn extract(description: Description) -> Machine {
  var distinct = Set<Transition>()
  for flow in description.flows {
    distinct.extend(transitions_of(flow, description.constants.size))
  }

  var transitions = distinct.into_list()
  transitions.sort_by(
    row => (row.change.from, row.change.to, row.site.place.file[..], row.site.place.line)
  )
  Machine { modes: description.constants, transitions }
}
