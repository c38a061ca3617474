// Finds the places where the table is wider or narrower than a reader would expect.
import ./flow { Flow, Place, Value, other }
import ./tracking { Move, Tracking }

pub table Reason | message: Str {
  unknown_value  | "the value isn't known, so it counts as every mode that the tests before it allow"
  forgotten      | "other code may change the mode here, so earlier guards don't hold after it"
  never_runs     | "this assignment makes no transition, as it never runs in any of the modes"
  escape         | "the field can be written unseen through this, so it counts as every transition"
  unattributed   | "this may change another controller than the one named, but it counts"
  changeable     | "this table may be changed, so it doesn't narrow the modes"
  unchecked      | "writes that use this import aren't seen"
}

pub data Note { place: Place, reason: Reason }

pub fn unknown_values(flow: Flow, moves: [Move]) -> List<Note> {
  unknown = moves.filter(move => move.to.value == other and move.to.chosen_at is none)
  unknown.map(move => Note { place: flow.site_of(move.edge).place, reason: :unknown_value })
}

// A place that forgets the mode ahead of an assignment, and the values that were possible there.
pub data Loss { place: Place, possible: Set<Value> }

pub fn losses(flow: Flow, tracked: Tracking) -> List<Loss> {
  var is_assigning = List.filled(flow.node_count, false)
  for edge in flow.edges {
    if edge.step is :assign(_, _) { is_assigning[edge.from] = true }
  }

  may_assign = flow.graph().ancestors(is_assigning)
  flow.edges.filter_map(edge => {
    :forget(place) = edge.step else return none
    possible = Set.of(tracked.modes_at(edge.from))
    if may_assign[edge.to] and not possible.is_empty() { Loss { place, possible } } else { none }
  })
}

pub fn lost_guards(all: [Loss], modes: [Value]) -> List<Note> {
  all.filter_map(loss => {
    is_narrowed = modes.any(mode => not loss.possible.has(mode))
    if is_narrowed { Note { place: loss.place, reason: :forgotten } } else { none }
  })
}

// `cited` has the places that make some transition.
pub fn idle_assignments(flow: Flow, cited: Set<Place>) -> List<Note> {
  flow.edges.filter_map(edge => {
    :assign(site, _) = edge.step else return none
    if cited.has(site.place) { none } else { Note { place: site.place, reason: :never_runs } }
  })
}

// Puts the notes in order, and drops those that add nothing.
pub fn tidy(notes: Set<Note>) -> List<Note> {
  var kept = notes.keys().filter(note => {
    note.reason is :escape | :unattributed | :changeable
      or not notes.has(Note { ..note, reason: :escape })
  })

  kept.sort_by(note => (note.place.file[..], note.place.line))
  kept
}
