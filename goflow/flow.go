package goflow

import (
	"go/token"
	"slices"
)

// These types mirror those of src/flow.stet, which says what they mean.

type Flow struct {
	NodeCount int
	Edges     []Edge
	Linked    map[int]struct{}
}

// shortened leaves out each step that does nothing, if no other edge leads to its node, or none to its start.
func (f Flow) shortened() Flow {
	arrivals, liveArrivals := make([]int, f.NodeCount), make([]int, f.NodeCount)
	for _, edge := range f.Edges {
		arrivals[edge.To]++
	}
	isDead := func(edge Edge) bool { return edge.Kind == Pass && edge.From != 0 && arrivals[edge.From] == 0 }
	f.Edges = slices.DeleteFunc(f.Edges, isDead)
	for _, edge := range f.Edges {
		liveArrivals[edge.To]++
	}

	short, numbers := Flow{Edges: f.Edges[:0], Linked: f.Linked}, slices.Repeat([]int{none}, f.NodeCount)
	number := func(node int) int {
		if numbers[node] == none {
			numbers[node] = short.NodeCount
			short.NodeCount++
		}
		return numbers[node]
	}
	number(0)
	for _, edge := range f.Edges {
		edge.From = number(edge.From)
		if edge.Kind == Pass && liveArrivals[edge.To] == 1 && numbers[edge.To] == none {
			numbers[edge.To] = edge.From
		} else {
			edge.To = number(edge.To)
			short.Edges = append(short.Edges, edge)
		}
	}
	return short
}

type Edge struct {
	From, To int
	Step
}

type StepKind int

const (
	Pass   StepKind = iota
	Guard           // Condition
	Test            // Left, Relation, Right
	Among           // Left, Values
	Set             // Left is the variable, and Right its value
	Assign          // Place, Calls, Right
	Reset           // Right
	Forget          // Place
)

// A Step only uses the fields that are listed beside its kind.
type Step struct {
	Kind        StepKind
	Condition   string
	Left, Right Operand
	Relation    token.Token // EQL, NEQ, LSS or LEQ
	Values      []int
	keys        *keySet // stands for the Values of a mode until the constants are numbered
	Place       Place
	Calls       []Place
}

type OperandKind uint8

const (
	Unknown OperandKind = iota
	Literal
	Variable
	Field
)

// An Operand's Index numbers a variable or a constant. While flows are being built, a constant's is
// its position in flowStage.mentions.
type Operand struct {
	Kind      OperandKind
	IsEntry   bool // it's a Literal that was chosen earlier, with an entry of a table
	isSetOnce bool // it's a variable of the code's that's never assigned again
	Index     int
	serial    int   // tells apart the variables that use the same Index in turn
	fact      *fact // what's known of the value apart from which mode it is
	tuple     *tuple
}

// Other is the index of every constant that the field is never given.
const Other = -1

type Place struct {
	File string
	Line int
}

// placeOf ignores //line comments, so that it names a line of the files that were read.
func (s *loadStage) placeOf(pos token.Pos) Place {
	position := s.fset.PositionFor(pos, false)
	return Place{File: position.Filename, Line: position.Line}
}
