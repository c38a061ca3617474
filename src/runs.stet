// Says what a run of a flow is, one value at a time. The other modules' claims are about these
// runs, and nothing here is built.
import ./flow { Edge, Flow, Operand, Step, Value }

// `held` has the value of each variable, and `trail` the nodes that the run has left behind.
pub spec data Memory { mode: Value, held: SpecMap<Size, Value>, trail: SpecSet<Size> }

// The values that a step's operands turn out to have. Only a test looks at the second.
pub data Reading { first: Value, second: Value }

pub spec fn Memory.may_read(self, operand: Operand, value: Value, constant_count: Int) -> Bool {
  value < constant_count and match operand {
    :constant(constant) | :entry(constant) => value == constant
    :variable(variable) => @held.get(variable) == value
    :field => value == @mode
    :unknown => true
  }
}

pub spec fn Memory.may_take(self, step: Step, reading: Reading, constant_count: Int) -> Bool {
  match step {
    :pass | :guard(_) | :set(_, :unknown) => true
    :among(:variable(variable), values) =>
      @held.get(variable) == reading.first and values.has(reading.first)
    :among(operand, values) =>
      @may_read(operand, reading.first, constant_count) and values.has(reading.first)
    :forget(_) => reading.first < constant_count
    :set(_, operand) | :assign(_, operand) | :reset(operand) =>
      @may_read(operand, reading.first, constant_count)
    :test(left, relation, right) => @may_read(left, reading.first, constant_count)
      and @may_read(right, reading.second, constant_count)
      and relation.may_hold(reading.first, reading.second)
  }
}

pub spec fn Memory.after(self, edge: Edge, reading: Reading) -> Memory {
  moved = Memory { ..self, trail: @trail.with_key(edge.from) }
  match edge.step {
    :pass | :guard(_) | :test(_, _, _) | :among(_, _) => moved
    :set(variable, _) => Memory { ..moved, held: @held.with_entry(variable, reading.first) }
    :assign(_, _) | :reset(_) | :forget(_) => Memory { ..moved, mode: reading.first }
  }
}

// A run is a list of hops from node 0.
pub data Hop { edge: Edge, reading: Reading }

pub spec fn node_after(hops: [Hop]) -> Int { hops.last()?.edge.to else 0 }

pub spec fn visits(hops: [Hop], node: Int) -> Bool {
  node == node_after(hops) or any hop in hops { hop.edge.from == node }
}

pub spec fn passes(hops: [Hop], condition: Text) -> Bool {
  any hop in hops { hop.edge.step == :guard(condition) }
}

pub spec fn Memory.after_all(self, hops: [Hop]) -> Memory {
  claim every node: Size {
    if result.trail.has(node) {
      @trail.has(node) or any hop in hops { hop.edge.from == node }
    }
  }

  last = hops.last() else return self
  @after_all(hops[..hops.size - 1]).after(last.edge, last.reading)
}

pub spec fn Memory.may_run(self, flow: Flow, hops: [Hop], constant_count: Int) -> Bool {
  last = hops.last() else return @mode < constant_count
  earlier = hops[..hops.size - 1]
  @may_run(flow, earlier, constant_count)
    and flow.edges.has(last.edge)
    and last.edge.from == node_after(earlier)
    and @after_all(earlier).may_take(last.edge.step, last.reading, constant_count)
}

// A run that goes on to assign `to`, on the edge numbered `edge`.
pub spec data Run { start: Memory, hops: List<Hop>, edge: Size, to: Value }

// The mode just before that assignment.
pub spec fn Run.from(self) -> Value { @start.after_all(@hops).mode }

pub spec fn Run.is_possible(self, flow: Flow, constant_count: Int) -> Bool {
  @start.trail.is_empty()
    and @start.may_run(flow, @hops, constant_count)
    and flow.edges.get(@edge) is some(edge)
    and edge.from == node_after(@hops)
    and edge.step is :assign(_, operand)
    and @start.after_all(@hops).may_read(operand, @to, constant_count)
}
