// A flow is what one starter does to one controller's mode, where a starter is a function that may
// be called in any mode. It's a graph whose edges are steps, and a run is any path from node 0
// whose tests pass.
import graph { Graph }

// The position of a constant among the package's constants, which are in rising order, or `other`.
// A variable that stands for something else, such as a bool, numbers its own values from 0.
pub type Value = Int where it >= -1

// Stands for every value that isn't one of those constants.
pub const other: Value = -1

pub type Operand =
  | constant(Value)
  | entry(Value)  // a constant in a lookup table's entry, which isn't chosen where it's read
  | variable(Size)
  | field
  | unknown

pub type Relation = equal | unequal | less | at_most

pub data Place { file: Text, line: Size }

// `calls` are the calls that lead from the starter to the assignment, outermost first.
pub data Site { place: Place, calls: List<Place> = [] }

pub type Step =
  | pass
  | guard(condition: Text)  // does nothing, but says in the source's words why a run came this way
  | test(left: Operand, relation: Relation, right: Operand)
  | among(operand: Operand, values: Set<Value>)  // a test that it has one of these values
  | set(variable: Size, operand: Operand)
  | assign(site: Site, operand: Operand)  // the only step that makes a transition
  | reset(operand: Operand)               // the mode is now this, as in a controller that's new
  | forget(place: Place)                  // the mode may be changed by code that isn't followed

pub data Edge { from: Size, to: Size, step: Step }

// `linked` has the variables whose values go together, as `next` and `ok` do after a lookup. That
// has no effect on the runs, but only on how closely they're tracked.
pub data Flow { node_count: Size, edges: List<Edge>, linked: Set<Size> = Set() }
  where node_count > 0, edges.all(edge => edge.from < node_count and edge.to < node_count)

pub fn Flow.graph(self) -> Graph {
  arcs = @edges.map(edge => (Int(edge.from), Int(edge.to)))
  Graph.from_edges(@node_count, arcs) else panic("a flow has under a billion steps")
}

pub fn Flow.site_of(self, edge: Size) -> Site {
  :assign(site, _) = @edges[edge].step else panic("the edge is an assignment")
  site
}

// Whether two values can be related in this way. `other` can be anywhere in the order, and two of
// them may differ or not.
pub fn Relation.may_hold(self, left: Value, right: Value) -> Bool {
  is_either_other = left == other or right == other
  match self {
    :equal => left == right
    :unequal => is_either_other or left != right
    :less => is_either_other or left < right
    :at_most => is_either_other or left <= right
  }
}

// A test that passes for two real values may hold for their positions, so no run is lost by them.
pub proof fn positions_lose_no_test(constants: [Int], a: Int, relation: Relation, b: Int) {
  require every j in 0..constants.size {
    every i in 0..j { constants[i] < constants[j] }
  }

  require match relation {
    :equal => a == b
    :unequal => a != b
    :less => a < b
    :at_most => a <= b
  }

  claim relation.may_hold(constants.find(a) else other, constants.find(b) else other)
}
