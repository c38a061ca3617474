package goflow

import (
	"go/token"
	"go/types"
	"slices"
)

// A builder turns one function into a flow. A flow follows one controller's field, its subject.
type builder struct {
	*program
	subject   path
	assigned  []path // every field that the function assigns
	flow      Flow
	at        int // the node that the next step starts from
	slotCount int // how many of the flow's variables are in use
	*frame
}

// A frame is the builder's state for the body of one function.
type frame struct {
	slots      map[*types.Var]Operand
	exits      []exit
	labels     map[string]int
	nextClause int // where fallthrough leads
}

// flows returns a flow for each field that each function assigns.
func (p *program) flows() (flows []Flow) {
	for _, r := range p.routines {
		for _, subject := range p.build(r, nil).assigned {
			flows = append(flows, p.build(r, subject).flow)
		}
	}
	return flows
}

func (p *program) build(r *routine, subject path) *builder {
	b := &builder{program: p, subject: subject, frame: newFrame()}
	b.at = b.newNode()
	for _, parameter := range parametersOf(r.signature) {
		b.declare(parameter)
	}
	b.body(r)
	return b
}

func newFrame() *frame { return &frame{slots: map[*types.Var]Operand{}, labels: map[string]int{}} }

func (b *builder) body(r *routine) {
	for index := range r.signature.Results().Len() {
		if result := r.signature.Results().At(index); result.Name() != "" {
			b.declare(result)
			b.defineZero(result)
		}
	}
	b.statement(r.body)
}

func (b *builder) newNode() int {
	b.flow.NodeCount++
	return b.flow.NodeCount - 1
}

// edge leaves the current node as it is, so that several edges can start there.
func (b *builder) edge(to int, step Step) {
	b.flow.Edges = append(b.flow.Edges, Edge{From: b.at, To: to, Step: step})
}

func (b *builder) step(step Step) {
	next := b.newNode()
	b.edge(next, step)
	b.at = next
}

// join goes on to a node that other edges may lead to as well.
func (b *builder) join(node int) {
	b.edge(node, Step{Kind: Pass})
	b.at = node
}

// stop makes the code that follows unreachable, up to the next join.
func (b *builder) stop() { b.at = b.newNode() }

// undergo forgets the mode if code that isn't followed may change it.
func (b *builder) undergo(effects effect, pos token.Pos) {
	if effects&changes != 0 || effects&relinks != 0 && b.isFragile(b.subject) {
		b.step(Step{Kind: Forget, Place: b.placeOf(pos)})
	}
}

func (b *builder) isSubject(place path) bool {
	return !place.isOpaque() && slices.Equal(place, b.subject)
}
