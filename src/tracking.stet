// Works out which modes are possible at each node of a flow.
//
// The variables are tracked apart for each mode. That keeps the link between them in code such as
// `switch c.mode { case Idle: next = Heating … }; c.mode = next`, and the work stays polynomial.
import ./flow { Edge, Flow, Operand, Relation, Value, other }
import ./runs { Hop, Memory, Reading, Run }

// A value that an operand may have. If a constant names it, `chosen_at` is that step's node.
pub data Choice { value: Value, chosen_at: Size? = none }

// What a variable may hold. Its choices are kept even if it may hold anything, since they say which
// constants the code names.
type Holding { choices: Set<Choice> = Set(), may_be_any: Bool = false }

// A variable that isn't in the map is out of scope, and may hold anything.
type Variables = Map<Size, Holding>

// One mode that's possible at some point, and what the variables may hold in that mode.
type Case { mode: Value, variables: Variables }

// The cases at one node, by their modes.
type Cases = Map<Value, Variables>

// A change that the assignment on the edge numbered `edge` can make.
pub data Move { edge: Size, from: Value, to: Choice }

pub type Tracking { constant_count: Size, nodes: List<Cases> }

// Whether the choice is of this value, and names no node that's off the trail.
spec fn Choice.explains(self, value: Value, trail: SpecSet<Size>) -> Bool {
  @value == value and if @chosen_at is some(node) { trail.has(node) }
}

spec fn offers(choices: Set<Choice>, value: Value, trail: SpecSet<Size>) -> Bool {
  any choice in choices { choice.explains(value, trail) }
}

spec fn allows(variables: Variables, memory: Memory) -> Bool {
  every variable: Size {
    if variables.get(variable) is some(holding) and memory.held.get(variable) is some(value) {
      holding.may_be_any or offers(holding.choices, value, memory.trail)
    }
  }
}

spec fn Case.covers(self, memory: Memory) -> Bool {
  @mode == memory.mode and allows(@variables, memory)
}

spec fn cover(cases: Cases, memory: Memory) -> Bool {
  cases.get(memory.mode) is some(variables) and allows(variables, memory)
}

// Whether the edge, if it's taken from a memory that's covered, leads to one that's covered.
spec fn Tracking.follows(self, edge: Edge, memory: Memory, reading: Reading) -> Bool {
  edge.from < @nodes.size
    and edge.to < @nodes.size
    and if cover(@nodes[edge.from], memory)
        and memory.may_take(edge.step, reading, @constant_count) {
          cover(@nodes[edge.to], memory.after(edge, reading))
        }
}

spec fn Tracking.is_closed_under(self, edge: Edge) -> Bool {
  every memory: Memory, reading: Reading { @follows(edge, memory, reading) }
}

fn anything(constant_count: Size) -> Set<Choice> {
  claim every value in other..constant_count { result.has(Choice { value }) }

  var choices = Set<Choice>()
  for value in other..constant_count { choices.add(Choice { value }) }
  choices
}

fn Case.choices(self, operand: Operand, node: Size, constant_count: Size) -> Set<Choice> {
  claim every memory: Memory, value: Value {
    if @covers(memory) and memory.may_read(operand, value, constant_count) {
      offers(result, value, memory.trail.with_key(node))
    }
  }

  match operand {
    :constant(value) => Set.of([Choice { value, chosen_at: node }])
    :field => Set.of([Choice { value: @mode }])
    :variable(variable) => {
      holding = @variables.get(variable) else return anything(constant_count)
      if holding.may_be_any {
        holding.choices.union(anything(constant_count))
      } else {
        holding.choices
      }
    }
    :unknown => anything(constant_count)
  }
}

fn Case.with_modes(self, modes: Set<Choice>) -> List<Case> {
  modes.map(choice => Case { mode: choice.value, variables: @variables })
}

// A value that came from no constant is named by a test that finds it equal to one.
fn named_by(choices: Set<Choice>, relation: Relation, operand: Operand, node: Size) -> Set<Choice> {
  claim every value: Value, trail: SpecSet<Size> {
    if offers(choices, value, trail) and trail.has(node) { offers(result, value, trail) }
  }

  :constant(value) = operand else return choices
  if relation != :equal or value == other or not choices.has(Choice { value }) { return choices }

  var named = choices.filter(choice => choice != Choice { value })
  named.add(Choice { value, chosen_at: node })
  named
}

// Returns the cases that this one can become by taking the edge.
fn Case.after(self, edge: Edge, constant_count: Size) -> List<Case> {
  claim every memory: Memory, reading: Reading {
    if @covers(memory) and memory.may_take(edge.step, reading, constant_count) {
      any next in result { next.covers(memory.after(edge, reading)) }
    }
  }

  prove every memory: Memory {
    if @covers(memory) {
      allows(@variables, Memory { ..memory, trail: memory.trail.with_key(edge.from) })
    }
  }

  var variables = copy @variables
  match edge.step {
    :pass | :guard(_) => {}
    :assign(_, operand) | :reset(operand) =>
      return @with_modes(@choices(operand, edge.from, constant_count))
    :forget(_) => return @with_modes(anything(constant_count))
    :set(variable, :unknown) => variables[variable] = Holding { may_be_any: true }
    :set(variable, operand) => variables[variable] = Holding {
      choices: @choices(operand, edge.from, constant_count),
    }
    :test(left, relation, right) => {
      lefts = @choices(left, edge.from, constant_count)
      rights = @choices(right, edge.from, constant_count)
      passing_lefts = lefts.filter(a => rights.any(b => relation.may_hold(a.value, b.value)))
      passing_rights = rights.filter(b => lefts.any(a => relation.may_hold(a.value, b.value)))
      if passing_lefts.is_empty() { return [] }
      if left is :variable(variable) {
        variables[variable] = Holding {
          choices: named_by(passing_lefts, relation, right, edge.from),
        }
      }

      if right is :variable(variable) {
        variables[variable] = Holding {
          choices: named_by(passing_rights, relation, left, edge.from),
        }
      }
    }
  }

  [Case { mode: @mode, variables }]
}

fn Holding.includes(self, part: Holding) -> Bool {
  (@may_be_any or not part.may_be_any) and @choices.has_all(part.choices)
}

// Whether `cases` already allows all that `case` does.
fn includes(cases: Cases, case: Case) -> Bool {
  claim every memory: Memory {
    if result and case.covers(memory) { cover(cases, memory) }
  }

  variables = cases.get(case.mode) else return false
  variables.all(
    (variable, known) => case.variables.get(variable) is some(new) and known.includes(new)
  )
}

fn include(edit cases: Cases, take case: Case) {
  claim every memory: Memory {
    if cover(old cases, memory) { cover(cases, memory) }
  }

  edit variables = cases.get(case.mode) else {
    cases[case.mode] = take case.variables
    return
  }

  variables.retain((variable, _) => case.variables.has(variable))
  for variable, new in case.variables {
    if edit variables.get(variable) is some(known) {
      known.choices.add_all(new.choices)
      known.may_be_any = known.may_be_any or new.may_be_any
    }
  }
}

fn Tracking.cases_at(self, node: Size) -> List<Case> {
  require node < @nodes.size
  claim every memory: Memory {
    if cover(@nodes[node], memory) {
      any case in result { case.covers(memory) }
    }
  }

  @nodes[node].map((mode, variables) => Case { mode, variables })
}

// Returns the cases that the edge leads to, and that its end doesn't have yet.
fn Tracking.new_cases(self, edge: Edge) -> List<Case> {
  require edge.from < @nodes.size, edge.to < @nodes.size
  claim if result.is_empty() { @is_closed_under(edge) }

  @cases_at(edge.from).flat_map(
    case => case.after(edge, @constant_count).filter(next => not includes(@nodes[edge.to], next))
  )
}

// A run may start in any mode, so an assignment with no guard is possible from every one.
pub fn track(flow: Flow, constant_count: Size) -> Tracking {
  claim result.constant_count == constant_count and result.nodes.size == flow.node_count
  claim every memory: Memory {
    if memory.mode < constant_count { cover(result.nodes[0], memory) }
  }

  claim every edge in flow.edges { result.is_closed_under(edge) }

  var tracking = Tracking { constant_count, nodes: List.filled(flow.node_count, Cases()) }
  for mode in other..constant_count { tracking.nodes[0][mode] = Variables() }

  // The edges come in the source's order, so one pass settles all but the loops.
  loop {
    var is_settled = true
    for index, edge in flow.edges {
      invariant if is_settled {
        every done in flow.edges[..index] { tracking.is_closed_under(done) }
      }

      new = tracking.new_cases(edge)
      if new.is_empty() { continue }
      for case in take new { include(edit tracking.nodes[edge.to], case) }
      is_settled = false
    }

    if is_settled { return tracking }
  }
}

pub fn Tracking.modes_at(self, node: Size) -> List<Value> { @nodes[node].keys() }

spec fn has_move(moves: [Move], edge: Int, from: Value, to: Value, trail: SpecSet<Size>) -> Bool {
  any move in moves {
    move.edge == edge and move.from == from and move.to.explains(to, trail)
  }
}

// Whether the edge may assign the value in this memory, and the memory is covered.
spec fn Tracking.may_assign(self, edge: Edge, memory: Memory, value: Value) -> Bool {
  edge.from < @nodes.size
    and edge.step is :assign(_, operand)
    and cover(@nodes[edge.from], memory)
    and memory.may_read(operand, value, @constant_count)
}

spec fn Tracking.lists_moves(self, moves: [Move], index: Int, edge: Edge) -> Bool {
  every memory: Memory, value: Value {
    if @may_assign(edge, memory, value) {
      has_move(moves, index, memory.mode, value, memory.trail.with_key(edge.from))
    }
  }
}

fn Tracking.moves_on(self, index: Size, edge: Edge) -> List<Move> {
  claim @lists_moves(result, index, edge)

  :assign(_, operand) = edge.step else return []
  @cases_at(edge.from).flat_map(case => {
    choices = case.choices(operand, edge.from, @constant_count)
    choices.map(choice => Move { edge: index, from: case.mode, to: choice })
  })
}

pub fn Tracking.moves(self, flow: Flow) -> List<Move> {
  require @nodes.size == flow.node_count
  claim every index, edge in flow.edges { @lists_moves(result, index, edge) }

  var moves = List<Move>()
  for index, edge in flow.edges { moves.append(@moves_on(index, edge)) }

  moves
}

// Whether this is the run's assignment, and the run has been where the value was chosen.
pub spec fn Move.explains(self, run: Run) -> Bool {
  @edge == run.edge
    and @from == run.from()
    and @to.value == run.to
    and if @to.chosen_at is some(node) { runs.visits(run.hops, node) }
}

pub spec fn explain_all(moves: [Move], flow: Flow, constant_count: Int) -> Bool {
  every run: Run {
    if run.is_possible(flow, constant_count) {
      any move in moves { move.explains(run) }
    }
  }
}

// Whatever mode and variables a run starts with, each assignment that it makes is among the moves.
pub proof fn no_move_is_missed(flow: Flow, constant_count: Size) {
  claim explain_all(track(flow, constant_count).moves(flow), flow, constant_count)

  prove every run: Run {
    if run.is_possible(flow, constant_count) {
      any move in track(flow, constant_count).moves(flow) { move.explains(run) }
    }
  } by {
    runs_stay_covered(track(flow, constant_count), flow, run.start, run.hops)
  }
}

proof fn runs_stay_covered(tracking: Tracking, flow: Flow, start: Memory, hops: [Hop]) {
  require tracking.nodes.size == flow.node_count, start.may_run(flow, hops, tracking.constant_count)
  require if start.mode < tracking.constant_count { cover(tracking.nodes[0], start) }
  require every edge in flow.edges { tracking.is_closed_under(edge) }
  claim tracking.nodes.get(runs.node_after(hops)) is some(cases)
    and cover(cases, start.after_all(hops))

  if hops.last() is some(last) {
    earlier = hops[..hops.size - 1]
    runs_stay_covered(tracking, flow, start, earlier)
  }
}
