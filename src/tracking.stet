// Works out which modes are possible at each node of a flow.
//
// The variables are tracked apart for each mode. That keeps the link between them in code such as
// `switch c.mode { case Idle: next = Heating … }; c.mode = next`, and the work stays polynomial.
// They're also tracked apart for each way that the flow's linked variables may be set.
import ./flow { Edge, Flow, Operand, Relation, Value, other }
import ./liveness
import ./runs { Hop, Memory, Reading, Run }

// A value that an operand may have. If a constant names it, `chosen_at` is that step's node.
pub data Choice { value: Value, chosen_at: Size? = none }

// What a variable may hold. Its choices are kept even if it may hold anything, since they say which
// constants the code names.
type Holding { choices: Set<Choice> = Set(), may_be_any: Bool = false }

// A variable that isn't in the map is out of scope, and may hold anything. Most steps change
// few of the holdings, so cases share them.
type Variables = Map<Size, Frozen<Holding>>

// One mode that's possible at some point, and what the variables may hold in that mode.
type Case { mode: Value, variables: Variables }

// What keeps a case apart from the others at its node. `values` has those of each linked variable
// that's live there.
type CaseKey { mode: Value, values: List<List<Value>> = [] }

type Cases = Map<CaseKey, Case>

// A change that the assignment on the edge numbered `edge` can make.
pub data Move { edge: Size, from: Value, to: Choice }

pub type Tracking {
  constant_count: Size,
  nodes: List<Cases>,
  linked: Set<Size>,
  live: Map<Size, Set<Size>>,  // the linked variables that still matter at each node
}

// Whether the choice is of this value, and names no node but the start that's off the trail.
spec fn Choice.explains(self, value: Value, trail: SpecSet<Size>) -> Bool {
  @value == value and if @chosen_at is some(node) { node == 0 or trail.has(node) }
}

spec fn offers(choices: Set<Choice>, value: Value, trail: SpecSet<Size>) -> Bool {
  any choice in choices { choice.explains(value, trail) }
}

spec fn allows(variables: Variables, memory: Memory) -> Bool {
  every variable: Size {
    if variables.get(variable) is some(holding) and memory.held.get(variable) is some(value) {
      holding.may_be_any or offers(holding.choices, value, memory.trail)
    }
  }
}

spec fn Case.covers(self, memory: Memory) -> Bool {
  @mode == memory.mode and allows(@variables, memory)
}

spec fn cover(cases: Cases, memory: Memory) -> Bool {
  any _, case in cases { case.covers(memory) }
}

// Whether the edge, if it's taken from a memory that's covered, leads to one that's covered.
spec fn Tracking.follows(self, edge: Edge, memory: Memory, reading: Reading) -> Bool {
  edge.from < @nodes.size
    and edge.to < @nodes.size
    and if cover(@nodes[edge.from], memory)
        and memory.may_take(edge.step, reading, @constant_count) {
          cover(@nodes[edge.to], memory.after(edge, reading))
        }
}

spec fn Tracking.follows_case(self, case: Case, edge: Edge) -> Bool {
  edge.to < @nodes.size and every memory: Memory, reading: Reading {
    if case.covers(memory) and memory.may_take(edge.step, reading, @constant_count) {
      cover(@nodes[edge.to], memory.after(edge, reading))
    }
  }
}

spec fn Tracking.is_closed_under(self, edge: Edge) -> Bool {
  every memory: Memory, reading: Reading { @follows(edge, memory, reading) }
}

fn anything(constant_count: Size) -> Set<Choice> {
  claim every value in other..constant_count { result.has(Choice { value }) }

  var choices = Set<Choice>()
  for value in other..constant_count { choices.add(Choice { value }) }
  choices
}

fn Case.choices(self, operand: Operand, node: Size, constant_count: Size) -> Set<Choice> {
  claim every memory: Memory, value: Value {
    if @covers(memory) and memory.may_read(operand, value, constant_count) {
      offers(result, value, memory.trail.with_key(node))
    }
  }

  match operand {
    :constant(value) => Set.of([Choice { value, chosen_at: node }])
    :entry(value) => Set.of([Choice { value, chosen_at: 0 }])
    :field => Set.of([Choice { value: @mode }])
    :variable(variable) => {
      holding = @variables.get(variable) else return anything(constant_count)
      if holding.may_be_any {
        holding.choices.union(anything(constant_count))
      } else {
        holding.choices
      }
    }
    :unknown => anything(constant_count)
  }
}

fn Case.with_modes(self, modes: Set<Choice>) -> List<Case> {
  modes.map(choice => Case { mode: choice.value, variables: @variables })
}

// A value that came from no constant is named by a test that finds it equal to one.
fn named_by(choices: Set<Choice>, relation: Relation, operand: Operand, node: Size) -> Set<Choice> {
  claim every value: Value, trail: SpecSet<Size> {
    if offers(choices, value, trail) and trail.has(node) { offers(result, value, trail) }
  }

  :constant(value) = operand else return choices
  if relation != :equal or value == other or not choices.has(Choice { value }) { return choices }

  var named = choices.filter(choice => choice != Choice { value })
  named.add(Choice { value, chosen_at: node })
  named
}

// Returns what's left of this case after a test that the operand has one of the values.
fn Case.within(self, operand: Operand, values: Set<Value>) -> Case? {
  claim every memory: Memory, reading: Reading, constant_count: Size {
    if @covers(memory) and memory.may_take(:among(operand, values), reading, constant_count) {
      result is some(left) and left.covers(memory)
    }
  }

  match operand {
    :constant(value) | :entry(value) => if values.has(value) { self } else { none }
    :field => if values.has(@mode) { self } else { none }
    :unknown => if values.is_empty() { none } else { self }
    :variable(variable) => {
      var choices = Set<Choice>(), may_be_any = true
      if @variables.get(variable) is some(holding) {
        choices = holding.choices.filter(choice => values.has(choice.value))
        may_be_any = holding.may_be_any
      }

      if may_be_any { choices.extend(values.map(value => Choice { value })) }
      if choices.is_empty() { return none }

      var left = copy self
      left.variables[variable] = Frozen.of(Holding { choices })
      left
    }
  }
}

// Returns the cases that this one can become by taking the edge.
fn Case.after(self, edge: Edge, constant_count: Size) -> List<Case> {
  claim every memory: Memory, reading: Reading {
    if @covers(memory) and memory.may_take(edge.step, reading, constant_count) {
      any next in result { next.covers(memory.after(edge, reading)) }
    }
  }

  prove every memory: Memory {
    if @covers(memory) {
      allows(@variables, Memory { ..memory, trail: memory.trail.with_key(edge.from) })
    }
  }

  // Most cases fail a lookup's test, so this comes before the copy.
  if edge.step is :among(operand, values) {
    return if @within(operand, values) is some(left) { [left] } else { [] }
  }

  var variables = copy @variables
  match edge.step {
    :pass | :guard(_) | :among(_, _) => {}
    :assign(_, operand) | :reset(operand) =>
      return @with_modes(@choices(operand, edge.from, constant_count))
    :forget(_) => return @with_modes(anything(constant_count))
    :set(variable, :unknown) => variables[variable] = Frozen.of(Holding { may_be_any: true })
    :set(variable, operand) => variables[variable] =
      Frozen.of(Holding { choices: @choices(operand, edge.from, constant_count) })
    :test(left, relation, right) => {
      lefts = @choices(left, edge.from, constant_count)
      rights = @choices(right, edge.from, constant_count)
      passing_lefts = lefts.filter(a => rights.any(b => relation.may_hold(a.value, b.value)))
      passing_rights = rights.filter(b => lefts.any(a => relation.may_hold(a.value, b.value)))
      if passing_lefts.is_empty() { return [] }
      if left is :variable(variable) {
        variables[variable] =
          Frozen.of(Holding { choices: named_by(passing_lefts, relation, right, edge.from) })
      }

      if right is :variable(variable) {
        variables[variable] =
          Frozen.of(Holding { choices: named_by(passing_rights, relation, left, edge.from) })
      }
    }
  }

  [Case { mode: @mode, variables }]
}

fn Holding.includes(self, part: Holding) -> Bool {
  (@may_be_any or not part.may_be_any) and @choices.has_all(part.choices)
}

// Whether the case under this key already allows all that `case` does.
fn includes(cases: Cases, key: CaseKey, case: Case) -> Bool {
  claim every memory: Memory {
    if result and case.covers(memory) { cover(cases, memory) }
  }

  whole = cases.get(key) else return false
  whole.mode == case.mode
    and whole.variables.all(
      (variable, known) => case.variables.get(variable) is some(new) and known.includes(new)
    )
}

fn include(edit cases: Cases, key: CaseKey, take case: Case) {
  claim every memory: Memory {
    if cover(old cases, memory) { cover(cases, memory) }
  }

  edit whole = cases.get(key) else {
    cases[key] = case
    return
  }

  whole.variables.retain((variable, _) => case.variables.has(variable))
  for variable, new in case.variables {
    if edit whole.variables.get(variable) is some(known) and not known.includes(new) {
      known.edit_value(holding => {
        holding.choices.add_all(new.choices)
        holding.may_be_any = holding.may_be_any or new.may_be_any
      })
    }
  }
}

// Each linked variable could double a node's cases, so a node only has room for about this many for
// each mode, divided by the square of the number of those variables.
const room_for_cases = 8192

// Once a node is full, any other case is merged with those of its mode.
fn Tracking.key_of(self, case: Case, node: Size) -> CaseKey {
  merged = CaseKey { mode: case.mode }
  live = @live.get(node) else return merged
  values = live.map(variable => {
    holding = case.variables.get(variable) else return List<Value>()
    holding.choices.map(choice => choice.value).sorted()
  })

  own = CaseKey { mode: case.mode, values }
  has_room = @nodes[node].size / (@constant_count + 1) * live.size * live.size < room_for_cases
  if has_room or @nodes[node].has(own) { own } else { merged }
}

// Returns the cases that the edge leads to from this one, and that its end doesn't have yet.
fn Tracking.new_cases_from(self, case: Case, edge: Edge) -> List<Case> {
  require edge.to < @nodes.size
  claim if result.is_empty() { @follows_case(case, edge) }

  var found = case.after(edge, @constant_count)
  if not @linked.is_empty() {
    for edit next in found { @drop_dead_variables(edit next, edge.to) }
  }

  found.retain(next => not includes(@nodes[edge.to], @key_of(next, edge.to), next))
  found
}

fn Tracking.drop_dead_variables(self, edit case: Case, node: Size) {
  claim every memory: Memory {
    if (old case).covers(memory) { case.covers(memory) }
  }

  case.variables.retain(
    (variable, _) => not @linked.has(variable)
      or @live.get(node) is some(live) and live.has(variable)
  )
}

// The same, from each case at the edge's start.
fn Tracking.new_cases(self, edge: Edge) -> List<Case> {
  require edge.from < @nodes.size, edge.to < @nodes.size
  claim if result.is_empty() { @is_closed_under(edge) }

  var found = List<Case>()
  for _, case in @nodes[edge.from] { found.append(@new_cases_from(case, edge)) }
  found
}

// A loop over a table takes a turn for each entry, and a pass over the whole flow for each would be
// too slow. So this finishes each loop before it goes on, and only follows the cases that have
// changed. It needn't find them all.
fn Tracking.run_ahead(edit self, flow: Flow) {
  require @nodes.size == flow.node_count
  claim @constant_count == old @constant_count and @nodes.size == flow.node_count
  claim every memory: Memory {
    if cover((old @nodes)[0], memory) { cover(@nodes[0], memory) }
  }

  var first_leaving = List.filled(flow.node_count, flow.edges.size)
  var last_arriving = List.filled(flow.node_count, 0)
  for index, edge in flow.edges {
    first_leaving[edge.from] = min(first_leaving[edge.from], index)
    last_arriving[edge.to] = index
  }

  // Each node has a log of the positions of its changed cases, and each edge has read some of one.
  var logs = @nodes.map(cases => List.filled_by(cases.size, position => position))
  var read_counts = List.filled(flow.edges.size, 0), index = 0
  while flow.edges.get(index) is some(edge) {
    changed = Set.of(logs[edge.from][read_counts[index]..])
    read_counts[index] = logs[edge.from].size
    for position in changed {
      new = @new_cases_from(@nodes[edge.from].value_at(position), edge)
      for case in take new { logs[edge.to].push(@add(case, edge.to)) }
    }

    head = first_leaving[edge.to]
    goes_round =
      index == last_arriving[edge.to] and head <= index and read_counts[head] < logs[edge.to].size
    index = if goes_round { head } else { index + 1 }
  }
}

// Returns the position of the case that now includes this one.
fn Tracking.add(edit self, take case: Case, node: Size) -> ignorable Int {
  require node < @nodes.size
  claim @constant_count == old @constant_count and @nodes.size == old @nodes.size
  claim every memory: Memory {
    if cover((old @nodes)[0], memory) { cover(@nodes[0], memory) }
  }

  key = @key_of(case, node)
  include(edit @nodes[node], key, case)
  @nodes[node].position(key) else panic("the case was just included")
}

fn starting_cases(constant_count: Size) -> Cases {
  claim every memory: Memory {
    if memory.mode < constant_count { cover(result, memory) }
  }

  var cases = Cases()
  for mode in other..constant_count {
    invariant every key, case in cases { case.mode == key.mode and case.variables.is_empty() }

    cases[CaseKey { mode }] = Case { mode, variables: Variables() }
  }

  cases
}

// A run may start in any mode, so an assignment with no guard is possible from every one.
pub fn track(flow: Flow, constant_count: Size) -> Tracking {
  claim result.constant_count == constant_count and result.nodes.size == flow.node_count
  claim every memory: Memory {
    if memory.mode < constant_count { cover(result.nodes[0], memory) }
  }

  claim every edge in flow.edges { result.is_closed_under(edge) }

  nodes = List.filled(flow.node_count, Cases())
  var tracking = Tracking { constant_count, nodes, linked: flow.linked, live: liveness.of(flow) }
  tracking.nodes[0] = starting_cases(constant_count)
  if not flow.linked.is_empty() { tracking.run_ahead(flow) }

  // The edges come in the source's order, so one pass settles all but the loops.
  loop {
    var is_settled = true
    for index, edge in flow.edges {
      invariant if is_settled {
        every done in flow.edges[..index] { tracking.is_closed_under(done) }
      }

      new = tracking.new_cases(edge)
      if new.is_empty() { continue }
      for case in take new { tracking.add(case, edge.to) }
      is_settled = false
    }

    if is_settled { return tracking }
  }
}

pub fn Tracking.modes_at(self, node: Size) -> List<Value> {
  @nodes[node].map((_, case) => case.mode)
}

spec fn has_move(moves: [Move], edge: Int, from: Value, to: Value, trail: SpecSet<Size>) -> Bool {
  any move in moves {
    move.edge == edge and move.from == from and move.to.explains(to, trail)
  }
}

// Whether the edge may assign the value in this memory, and the memory is covered.
spec fn Tracking.may_assign(self, edge: Edge, memory: Memory, value: Value) -> Bool {
  edge.from < @nodes.size
    and edge.step is :assign(_, operand)
    and cover(@nodes[edge.from], memory)
    and memory.may_read(operand, value, @constant_count)
}

spec fn Tracking.lists_moves(self, moves: [Move], index: Int, edge: Edge) -> Bool {
  every memory: Memory, value: Value {
    if @may_assign(edge, memory, value) {
      has_move(moves, index, memory.mode, value, memory.trail.with_key(edge.from))
    }
  }
}

fn Tracking.moves_on(self, index: Size, edge: Edge) -> List<Move> {
  claim @lists_moves(result, index, edge)

  :assign(_, operand) = edge.step else return []
  @nodes[edge.from].values().flat_map(case => {
    choices = case.choices(operand, edge.from, @constant_count)
    choices.map(choice => Move { edge: index, from: case.mode, to: choice })
  })
}

pub fn Tracking.moves(self, flow: Flow) -> List<Move> {
  require @nodes.size == flow.node_count
  claim every index, edge in flow.edges { @lists_moves(result, index, edge) }

  var moves = List<Move>()
  for index, edge in flow.edges { moves.append(@moves_on(index, edge)) }

  moves
}

// Whether this is the run's assignment, and the run has been where the value was chosen.
pub spec fn Move.explains(self, run: Run) -> Bool {
  @edge == run.edge
    and @from == run.from()
    and @to.value == run.to
    and if @to.chosen_at is some(node) { runs.visits(run.hops, node) }
}

pub spec fn explain_all(moves: [Move], flow: Flow, constant_count: Int) -> Bool {
  every run: Run {
    if run.is_possible(flow, constant_count) {
      any move in moves { move.explains(run) }
    }
  }
}

// Whatever mode and variables a run starts with, each assignment that it makes is among the moves.
pub proof fn no_move_is_missed(flow: Flow, constant_count: Size) {
  claim if track(flow, constant_count) returns tracking and tracking.moves(flow) returns moves {
    explain_all(moves, flow, constant_count)
  }

  if track(flow, constant_count) returns tracking and tracking.moves(flow) returns moves {
    runs_are_explained(tracking, flow, moves)
  }
}

proof fn runs_are_explained(tracking: Tracking, flow: Flow, moves: [Move]) {
  require tracking.nodes.size == flow.node_count
  require every memory: Memory {
    if memory.mode < tracking.constant_count { cover(tracking.nodes[0], memory) }
  }

  require every edge in flow.edges { tracking.is_closed_under(edge) }
  require every index, edge in flow.edges { tracking.lists_moves(moves, index, edge) }
  claim every run: Run {
    if run.is_possible(flow, tracking.constant_count) {
      any move in moves { move.explains(run) }
    }
  } by {
    runs_stay_covered(tracking, flow, run.start, run.hops)
    last_move_is_listed(tracking, flow, moves, run)
  }
}

proof fn last_move_is_listed(tracking: Tracking, flow: Flow, moves: [Move], run: Run) {
  require flow.edges.get(run.edge) is some(edge)
    and edge.from == runs.node_after(run.hops)
    and tracking.may_assign(edge, run.start.after_all(run.hops), run.to)
    and tracking.lists_moves(moves, run.edge, edge)
  require run.start.trail.is_empty(), runs.visits(run.hops, 0)
  claim any move in moves { move.explains(run) }

  trail = run.start.after_all(run.hops).trail.with_key(flow.edges[run.edge].from)
  prove every node: Size {
    if trail.has(node) { runs.visits(run.hops, node) }
  }
}

proof fn runs_stay_covered(tracking: Tracking, flow: Flow, start: Memory, hops: [Hop]) {
  require tracking.nodes.size == flow.node_count, start.may_run(flow, hops, tracking.constant_count)
  require if start.mode < tracking.constant_count { cover(tracking.nodes[0], start) }
  require every edge in flow.edges { tracking.is_closed_under(edge) }
  claim tracking.nodes.get(runs.node_after(hops)) is some(cases)
    and cover(cases, start.after_all(hops))
  claim runs.visits(hops, 0)

  if hops.last() is some(last) {
    earlier = hops[..hops.size - 1]
    runs_stay_covered(tracking, flow, start, earlier)
  }
}
