import ./flow { Place, Relation, Site, Step }
import ./reader { Query, Reader }
import ./samples

const idle = 0
const heating = 1
const cooling = 2
const place = Place { file: "t.go", line: 1 }

fn assign(operand: Operand) -> Step { :assign(Site { place }, operand) }

// Returns (edge, from, to) for each move of a flow with three constants.
fn moves_of(flow: Flow) -> Set<(Int, Int, Int)> {
  Set.of(
    track(flow, 3).moves(flow).map(move => (Int(move.edge), Int(move.from), Int(move.to.value)))
  )
}

fn moves_along(steps: List<Step>) -> List<(Int, Int, Int)> {
  edges = List.filled_by(steps.size, at => Edge { from: at, to: at + 1, step: steps[at] })
  moves_of(Flow { node_count: steps.size + 1, edges }).keys().sorted()
}

test "an assignment with no guard is possible from every mode" {
  expect moves_along([assign(:constant(idle))])
    == [(0, other, idle), (0, idle, idle), (0, heating, idle), (0, cooling, idle)]
}

test "two assignments in a row are two moves" {
  guard = Step.test(:field, :equal, :constant(heating))
  expect moves_along([guard, assign(:constant(idle)), assign(:constant(cooling))])
    == [(1, heating, idle), (2, idle, cooling)]
}

test "a copy of the mode stands for it until the mode changes" {
  save = Step.set(0, :field)
  guard = Step.test(:variable(0), :equal, :constant(heating))
  expect moves_along([save, guard, assign(:constant(idle))]) == [(2, heating, idle)]
  expect moves_along([save, :reset(:constant(cooling)), guard, assign(:variable(0))])
    == [(3, cooling, heating)]
}

// The generated flows are small, so that their edges meet and form loops.
type Node = Int where 0 <= it <= 3
type Listed = Int where -1 <= it <= 2
type Term = low | middle | high | listed | stray | first | second | field | unknown

type Action =
  | pass
  | test(Term, Relation, Term)
  | among(Term, List<Listed>)
  | set_first(Term)
  | set_second(Term)
  | assign(Term)
  | reset(Term)
  | forget

fn Term.operand(self, variable_count: Size) -> Operand {
  match self {
    :low => :constant(0)
    :middle => :constant(1)
    :high => :constant(2)
    :listed => :entry(1)
    :stray => :constant(other)
    :first => if variable_count > 0 { :variable(0) } else { :unknown }
    :second => if variable_count > 1 { :variable(1) } else { :field }
    :field => :field
    :unknown => :unknown
  }
}

fn flow_of(actions: [(Node, Node, Action)], variable_count: Size) -> Flow {
  edges = actions.map(((from, to, action)) => {
    step: Step = match action {
      :pass => :pass
      :test(a, relation, b) => :test(a.operand(variable_count), relation, b.operand(variable_count))
      :among(term, values) =>
        :among(term.operand(variable_count), Set.of(values.map(value => Value(value))))
      :set_first(term) => :set(0, term.operand(variable_count))
      :set_second(term) => :set(1, term.operand(variable_count))
      :assign(term) => assign(term.operand(variable_count))
      :reset(term) => :reset(term.operand(variable_count))
      :forget => :forget(place)
    }

    Edge { from, to, step }
  })

  Flow { node_count: 4, edges }
}

// The model visits every state that a run can reach, one at a time.
data State { node: Int, mode: Int, variables: List<Int> }

const all_values: List<Int> = [-1, 0, 1, 2]

fn State.values(self, operand: Operand) -> List<Int> {
  match operand {
    :constant(value) | :entry(value) => [value]
    :variable(variable) => [@variables[variable]]
    :field => [@mode]
    :unknown => all_values
  }
}

// Here the constants are 0, 10 and 20, and other values lie around and between them.
fn numbers_for(value: Int) -> List<Int> {
  if value == -1 { [-5, 5, 15, 25] } else { [value * 10] }
}

fn can_pass(left: Int, relation: Relation, right: Int) -> Bool {
  numbers_for(left).any(a => numbers_for(right).any(b => match relation {
    :equal => a == b
    :unequal => a != b
    :less => a < b
    :at_most => a <= b
  }))
}

fn State.after(self, edge: Edge) -> List<State> {
  moved = State { ..self, node: edge.to }
  match edge.step {
    :pass | :guard(_) => [moved]
    :test(left, relation, right) => if @values(left)
        .any(a => @values(right).any(b => can_pass(a, relation, b))) {
      [moved]
    } else {
      []
    }
    :among(operand, values) => if @values(operand).any(value => values.has(value)) {
      [moved]
    } else {
      []
    }
    :set(variable, operand) => @values(operand).map(value => {
      var next = copy moved
      next.variables[variable] = value
      next
    })
    :assign(_, operand) | :reset(operand) => @values(operand).map(mode => State { ..moved, mode })
    :forget(_) => all_values.map(mode => State { ..moved, mode })
  }
}

fn model_moves(flow: Flow) -> Set<(Int, Int, Int)> {
  var pending = List<State>(), seen = Set<State>(), moves = Set<(Int, Int, Int)>()
  for mode in all_values {
    for a in all_values {
      for b in all_values { pending.push(State { node: 0, mode, variables: [a, b] }) }
    }
  }

  while pending.pop() is some(state) {
    if not seen.add(state) { continue }
    for index, edge in flow.edges {
      if edge.from != state.node { continue }
      for next in state.after(edge) {
        if edge.step is :assign(_, _) { moves.add((index, state.mode, next.mode)) }
        pending.push(next)
      }
    }
  }

  moves
}

test "no move of any run is missed" (actions: List<(Node, Node, Action)>) {
  linked: List<Size> = each([], [1], [0, 1])
  flow = Flow { ..flow_of(actions, variable_count: 2), linked: Set.of(linked) }
  expect moves_of(flow).has_all(model_moves(flow))
}

test "without variables, every move is one that some run makes" (
  actions: List<(Node, Node, Action)>,
) {
  flow = flow_of(actions, variable_count: 0)
  expect moves_of(flow) == model_moves(flow)
}

// These are the steps that a stored test is made of.
type FlagAction = check(Term, Listed) | raise(is_first: Bool) | assign(Listed) | forget

test "with linked variables that are only set and checked, every move is one that some run makes" (
  drawn: List<(Node, Node, FlagAction)>,
) {
  edges = drawn.map(((from, to, action)) => {
    step: Step = match action {
      :check(term, value) => :among(term.operand(2), Set.of([Value(value)]))
      :raise(is_first) => :set(if is_first { 0 } else { 1 }, :unknown)
      :assign(value) => assign(:constant(value))
      :forget => :forget(place)
    }

    Edge { from, to, step }
  })

  flow = Flow { node_count: 4, edges, linked: Set.of([0, 1]) }
  expect moves_of(flow) == model_moves(flow)
}

test "a linked variable stays with the value that was chosen beside it" {
  is_one = Step.among(:variable(1), Set.of([1]))
  edges: List<Edge> = [
    Edge { from: 0, to: 1, step: is_one },
    Edge { from: 1, to: 3, step: :set(0, :constant(heating)) },
    Edge { from: 0, to: 2, step: :among(:variable(1), Set.of([7])) },
    Edge { from: 2, to: 3, step: :set(0, :constant(cooling)) },
    Edge { from: 3, to: 4, step: is_one },
    Edge { from: 4, to: 5, step: assign(:variable(0)) },
  ]
  moves = moves_of(Flow { node_count: 6, edges, linked: Set.of([1]) })
  expect Set.of(moves.map(move => move.2)) == Set.of([heating])
}

// How many choices tracking keeps for a function that has this many copies of a statement.
fn choice_count(statement: Str, count: Size) -> Int {
  helpers = `func (t *T) set(m M) { t.mode = m }; func (t *T) is(m M) bool { return t.mode == m }`
  code = samples.controller("{helpers}\nfunc (t *T) F() \{ t.set(A)\n{statement.repeat(count)} }")
  [flow] = Reader.describe(code, Query { field: "T.mode" }).flows else panic("only F assigns")
  var total = 0
  for cases in track(flow, 3).nodes {
    for _, case in cases {
      for _, holding in case.variables { total += holding.choices.size }
    }
  }

  total
}

test "twice as many statements take about twice the memory" {
  inner = each(
    `t.set(B)`,
    `next := B; t.mode = next`,
    `t.mode, t.n = B, 1; m := A; m, t.mode = t.mode, m`,
    `if t.n > 0 && t.is(B) { t.mode = C }`,
    `for t.on { if next := B; t.n > 0 { t.mode = next; break } }`,
  )
  statement = "if t.on \{ {inner} }\n"
  expect choice_count(statement, 200) < 3 * choice_count(statement, 100)
}
