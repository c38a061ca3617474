// Finds the conditions that every run has to pass to reach a node.
import ./flow { Edge, Flow }
import ./runs { Hop, Memory }

// `earlier` is the guard that every path passes last before this one.
type Guard { condition: Text, earlier: Size? }

// `latest` has the guard that every path to each node passes last.
pub type Guards { guards: List<Guard>, latest: List<Size?>, is_reached: List<Bool> }
  where every index, guard in guards {
    if guard.earlier is some(earlier) { earlier < index }
  }

// Whether the condition is that of the guard numbered `last`, or of one of its earlier ones.
spec fn in_chain(guards: [Guard], last: Int, condition: Text) -> Bool {
  decreases last

  guard = guards.get(last) else return false
  guard.condition == condition
    or guard.earlier is some(earlier) and earlier < last and in_chain(guards, earlier, condition)
}

pub spec fn Guards.lists(self, node: Int, condition: Text) -> Bool {
  0 <= node < @latest.size and @latest[node] is some(last) and in_chain(@guards, last, condition)
}

spec fn Guards.reaches(self, node: Int) -> Bool { @is_reached.get(node) == true }

// Whether the edge's end lists no condition but the edge's own, and those of its start.
spec fn Guards.follows(self, edge: Edge) -> Bool {
  if @reaches(edge.from) {
    @reaches(edge.to) and every condition: Text {
      if @lists(edge.to, condition) {
        @lists(edge.from, condition) or edge.step == :guard(condition)
      }
    }
  }
}

pub spec fn Guards.fits(self, flow: Flow) -> Bool {
  @reaches(0)
    and every condition: Text { not @lists(0, condition) }
    and every edge in flow.edges { @follows(edge) }
}

pub spec fn is_on_the_way(flow: Flow, node: Int, condition: Text) -> Bool {
  any guards: Guards { guards.fits(flow) and guards.lists(node, condition) }
}

// Whether `wanted` is `last` or one of its earlier guards.
fn Guards.leads_back(self, last: Size?, wanted: Size?) -> Bool {
  claim every condition: Text {
    if result and wanted is some(part) and in_chain(@guards, part, condition) {
      last is some(whole) and in_chain(@guards, whole, condition)
    }
  }

  goal = wanted else return true
  start = last else return false
  var at = start
  while at > goal { at = @guards[at].earlier else return false }

  at == goal
}

fn Guards.agrees_with(self, edge: Edge) -> Bool {
  claim if result { @follows(edge) }

  if not @is_reached[edge.from] { return true }

  var inherited = @latest[edge.to]
  if inherited is some(last) and edge.step is :guard(own) and own == @guards[last].condition {
    inherited = @guards[last].earlier
  }

  @is_reached[edge.to] and @leads_back(@latest[edge.from], inherited)
}

fn from_dominators(flow: Flow) -> Guards {
  // A guard's edge is the only one that leads to its node.
  var conditions = Map<Size, Text>()
  for edge in flow.edges {
    if edge.step is :guard(condition) { conditions[edge.to] = condition }
  }

  tree = flow.graph().dominators(0).tree

  var guards = List<Guard>(), latest = List<Size?>.filled(flow.node_count, none)
  var is_reached = List.filled(flow.node_count, false)
  var pending: List<Size> = [0]
  while pending.pop() is some(node) {
    is_reached[node] = true
    if conditions.get(node) is some(condition) {
      guards.push(Guard { condition, earlier: latest[node] })
      latest[node] = guards.size - 1
    }

    for child in tree.successors(node) {
      latest[child] = latest[node]
      pending.push(child)
    }
  }

  Guards { guards, latest, is_reached }
}

// The dominators aren't proved, and nor is the shape of the flow that they rely on, so their answer
// is checked against each edge.
pub fn of(flow: Flow) -> Guards {
  claim result.fits(flow)

  found = from_dominators(flow)
  starts_bare = found.is_reached[0] and found.latest[0] is none
  if not (starts_bare and flow.edges.all(edge => found.agrees_with(edge))) {
    panic("a guard's edge is the only way to its node")
  }

  found
}

// Returns the conditions on the way to each of the nodes in turn, with none repeated.
pub fn Guards.before(self, nodes: [Size]) -> List<Text> {
  claim every condition in result {
    any node in nodes { @lists(node, condition) }
  }

  var passed = Set<Size>()
  for node in nodes {
    invariant every index in passed {
      index < @guards.size and any one in nodes { @lists(one, @guards[index].condition) }
    }

    var chain = List<Size>(), next = @latest[node]
    while next is some(index) and not passed.has(index) {
      invariant every link in chain {
        link < @guards.size and @lists(node, @guards[link].condition)
      }

      invariant every condition: Text {
        if next is some(rest) and in_chain(@guards, rest, condition) { @lists(node, condition) }
      }

      chain.push(index)
      next = @guards[index].earlier
    }

    passed.extend(chain.reversed())
  }

  Set.of(passed.map(index => @guards[index].condition)).into_list()
}

// A run has passed each condition that's on the way to a node that it has come to.
pub proof fn runs_pass_what_is_on_the_way(
  flow: Flow,
  constant_count: Size,
  start: Memory,
  hops: [Hop],
) {
  require start.may_run(flow, hops, constant_count)
  claim every node: Size, condition: Text {
    if runs.visits(hops, node) and is_on_the_way(flow, node, condition) {
      runs.passes(hops, condition)
    }
  }

  prove every guards: Guards, node: Size, condition: Text {
    if guards.fits(flow) and runs.visits(hops, node) and guards.lists(node, condition) {
      runs.passes(hops, condition)
    }
  } by {
    runs_pass_what_is_listed(guards, flow, constant_count, start, hops)
  }
}

proof fn runs_pass_what_is_listed(
  guards: Guards,
  flow: Flow,
  constant_count: Size,
  start: Memory,
  hops: [Hop],
) {
  require guards.fits(flow), start.may_run(flow, hops, constant_count)
  claim guards.reaches(runs.node_after(hops))
  claim every node: Size, condition: Text {
    if runs.visits(hops, node) and guards.lists(node, condition) { runs.passes(hops, condition) }
  }

  if hops.size > 0 {
    runs_pass_what_is_listed(guards, flow, constant_count, start, hops[..hops.size - 1])
  }
}
