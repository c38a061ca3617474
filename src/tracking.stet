// Works out which modes are possible at each node of a flow.
//
// The variables are tracked apart for each mode. That keeps the link between them in code such as
// `switch c.mode { case Idle: next = Heating … }; c.mode = next`, and the work stays polynomial.
import ./flow { Edge, Flow, Operand, Value, other }

// A value that an operand may have. If it came from a constant, `chosen_at` is that step's node.
pub data Choice { value: Value, chosen_at: Size? = none }

// A variable that isn't in the map may hold anything.
type Variables = Map<Size, Set<Choice>>

// One mode that's possible at some point, and what the variables may hold in that mode.
type Case { mode: Value, variables: Variables }

// The cases at one node, by their modes.
type Cases = Map<Value, Variables>

// A change that the assignment on the edge numbered `edge` can make.
pub data Move { edge: Size, from: Value, to: Choice }

pub type Tracking { constant_count: Size, nodes: List<Cases> }

fn anything(constant_count: Size) -> Set<Choice> {
  var choices = Set<Choice>()
  for value in other..constant_count { choices.add(Choice { value }) }
  choices
}

fn Case.choices(self, operand: Operand, node: Size, constant_count: Size) -> Set<Choice> {
  match operand {
    :constant(value) => Set.of([Choice { value, chosen_at: node }])
    :field => Set.of([Choice { value: @mode }])
    :variable(variable) => @variables.get(variable) else anything(constant_count)
    :unknown => anything(constant_count)
  }
}

fn Case.with_modes(self, modes: Set<Choice>) -> List<Case> {
  modes.map(choice => Case { mode: choice.value, variables: @variables })
}

// Returns the cases that this one can become by taking the edge.
fn Case.after(self, edge: Edge, constant_count: Size) -> List<Case> {
  var variables = copy @variables
  match edge.step {
    :pass | :guard(_) => {}
    :assign(_, operand) | :reset(operand) =>
      return @with_modes(@choices(operand, edge.from, constant_count))
    :forget(_) => return @with_modes(anything(constant_count))
    :set(variable, :unknown) => _ = variables.swap_remove(variable)
    :set(variable, operand) => variables[variable] = @choices(operand, edge.from, constant_count)
    :test(left, relation, right) => {
      lefts = @choices(left, edge.from, constant_count)
      rights = @choices(right, edge.from, constant_count)
      passing_lefts = lefts.filter(a => rights.any(b => relation.may_hold(a.value, b.value)))
      passing_rights = rights.filter(b => lefts.any(a => relation.may_hold(a.value, b.value)))
      if passing_lefts.is_empty() { return [] }
      if left is :variable(variable) { variables[variable] = passing_lefts }
      if right is :variable(variable) { variables[variable] = passing_rights }
    }
  }

  [Case { mode: @mode, variables }]
}

// Whether `cases` already allows all that `case` does.
fn includes(cases: Cases, case: Case) -> Bool {
  variables = cases.get(case.mode) else return false
  variables.all(
    (variable, known) => case.variables.get(variable) is some(new) and known.has_all(new)
  )
}

fn include(edit cases: Cases, take case: Case) {
  edit variables = cases.get(case.mode) else {
    cases[case.mode] = take case.variables
    return
  }

  variables.retain((variable, _) => case.variables.has(variable))
  for variable, new in case.variables {
    if edit variables.get(variable) is some(known) { known.add_all(new) }
  }
}

// Returns the cases that the edge leads to, and that its end doesn't have yet.
fn Tracking.new_cases(self, edge: Edge) -> List<Case> {
  var found = List<Case>()
  for mode, variables in @nodes[edge.from] {
    for next in Case { mode, variables }.after(edge, @constant_count) {
      if not includes(@nodes[edge.to], next) { found.push(next) }
    }
  }

  found
}

// A run may start in any mode, so an assignment with no guard is possible from every one.
pub fn track(flow: Flow, constant_count: Size) -> Tracking {
  var tracking = Tracking { constant_count, nodes: List.filled(flow.node_count, Cases()) }
  for mode in other..constant_count { tracking.nodes[0][mode] = Variables() }

  // The edges come in the source's order, so one pass settles all but the loops.
  loop {
    var is_settled = true
    for edge in flow.edges {
      for case in take tracking.new_cases(edge) {
        include(edit tracking.nodes[edge.to], case)
        is_settled = false
      }
    }

    if is_settled { return tracking }
  }
}

pub fn Tracking.modes_at(self, node: Size) -> List<Value> { @nodes[node].keys() }

pub fn Tracking.moves(self, flow: Flow) -> List<Move> {
  var moves = List<Move>()
  for index, edge in flow.edges {
    :assign(_, operand) = edge.step else continue
    for mode, variables in @nodes[edge.from] {
      for choice in Case { mode, variables }.choices(operand, edge.from, @constant_count) {
        moves.push(Move { edge: index, from: mode, to: choice })
      }
    }
  }

  moves
}
