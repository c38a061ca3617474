// Finds the conditions that every run has to pass to reach a node.
import ./flow { Flow }

// `earlier` is the guard that every path passes last before this one.
type Guard { condition: Text, earlier: Size? }

// `latest` has the guard that every path to each node passes last. A guard comes after its earlier
// ones.
pub type Guards { guards: List<Guard>, latest: List<Size?> }

pub fn of(flow: Flow) -> Guards {
  // A guard's edge is the only one that leads to its node.
  var conditions = Map<Size, Text>()
  for edge in flow.edges {
    if edge.step is :guard(condition) { conditions[edge.to] = condition }
  }

  tree = flow.graph().dominators(0).tree

  var guards = List<Guard>(), latest = List<Size?>.filled(flow.node_count, none)
  var pending: List<Size> = [0]
  while pending.pop() is some(node) {
    if conditions.get(node) is some(condition) {
      guards.push(Guard { condition, earlier: latest[node] })
      latest[node] = guards.size - 1
    }

    for child in tree.successors(node) {
      latest[child] = latest[node]
      pending.push(child)
    }
  }

  Guards { guards, latest }
}

// Returns the conditions on the way to each of the nodes in turn, with none repeated.
pub fn Guards.before(self, nodes: [Size]) -> List<Text> {
  var passed = Set<Size>()
  for node in nodes {
    var chain = List<Size>(), next = @latest[node]
    while next is some(index) and not passed.has(index) {
      chain.push(index)
      next = @guards[index].earlier
    }

    passed.extend(chain.reversed())
  }

  Set.of(passed.map(index => @guards[index].condition)).into_list()
}
