// The generated flows are small, so that their edges meet and form loops.
type Node = Int where 0 <= it <= 4
type Label = hot | cold | late
data Link { from: Node, to: Node, label: Label? }

// As in the reader's flows, each guard leads to a node of its own.
fn flow_of(links: [Link]) -> Flow {
  var edges = List<Edge>()
  for index, link in links {
    middle = 5 + index
    edges.push(Edge {
      from: link.from,
      to: middle,
      step: if link.label is some(label) { :guard(label.name) } else { :pass },
    })

    edges.push(Edge { from: middle, to: link.to, step: :pass })
  }

  Flow { node_count: 5 + links.size, edges }
}

// Returns the fewest links that lead to the goal, when the one numbered `closed` can't be used.
fn distance(links: [Link], goal: Node, closed: Int? = none) -> Int? {
  var reached: List<Node> = [0]
  for count in 0..5 {
    if reached.has(goal) { return count }

    var further = copy reached
    for index, link in links {
      if closed != index and reached.has(link.from) { further.push_unique(link.to) }
    }

    reached = further
  }

  none
}

// A guard is on the way to a node if there's no way there without it.
fn model_conditions(links: [Link], nodes: [Node]) -> List<Text> {
  var conditions = List<Text>()
  for node in nodes {
    if distance(links, node) is none { continue }

    var needed = List<Link>()
    for index, link in links {
      if distance(links, node, closed: index) is none { needed.push(link) }
    }

    needed.sort_by(link => distance(links, link.from) else panic("it's on the way"))
    for link in needed {
      if link.label is some(label) { conditions.push_unique(label.name) }
    }
  }

  conditions
}

test "the conditions are just those that no path avoids, in the order that they're passed" (
  labels: [Label?; 3],
  shortcuts: List<Link>,
) {
  // A straight path comes first, since few drawn links would lead far from node 0.
  links = List.filled_by(3, at => Link { from: at, to: at + 1, label: labels[at] }) + shortcuts
  found = of(flow_of(links))
  for chosen in 0..5 {
    for node in 0..5 {
      expect found.before([chosen, node]) == model_conditions(links, [chosen, node])
    }
  }
}

test "the check refuses a guard that another edge gets round" {
  bypass = Edge { from: 0, to: 1, step: :pass }
  flow = Flow { node_count: 2, edges: [Edge { from: 0, to: 1, step: :guard("hot") }, bypass] }
  expect not from_dominators(flow).agrees_with(bypass)
}
