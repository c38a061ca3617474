// Finds where a flow's linked variables still matter.
import ./flow { Flow, Operand, Step }

fn operands_of(step: Step) -> List<Operand> {
  match step {
    :pass | :guard(_) | :forget(_) => []
    :test(left, _, right) => [left, right]
    :among(operand, _) | :set(_, operand) | :assign(_, operand) | :reset(operand) => [operand]
  }
}

// Returns, for each node that has any, the linked variables that a run from there may read before
// it sets them.
pub fn of(flow: Flow) -> Map<Size, Set<Size>> {
  var live = Map<Size, Set<Size>>()
  if flow.linked.is_empty() { return live }

  var arriving = List.filled(flow.node_count, List<Size>()), pending = List<(Size, Size)>()
  for index, edge in flow.edges {
    if edge.step is :among(_, values) and values.is_empty() { continue }
    arriving[edge.to].push(index)
    for operand in operands_of(edge.step) {
      if operand is :variable(variable) and flow.linked.has(variable) {
        pending.push((edge.from, variable))
      }
    }
  }

  while pending.pop() is some((node, variable)) {
    if not live.get_or_insert(node, Set()).add(variable) { continue }
    for index in arriving[node] {
      edge = flow.edges[index]
      is_set_here = edge.step is :set(target, _) and target == variable
      if not is_set_here { pending.push((edge.from, variable)) }
    }
  }

  live
}
