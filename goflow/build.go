package goflow

import (
	"go/ast"
	"go/token"
	"slices"
)

// A builder turns one function into a flow. A flow follows one controller's field, its subject.
type builder struct {
	*program
	subject  path
	assigned []path // every field that the function assigns
	flow     Flow
	at       int // the node that the next step starts from
	*frame
}

// A frame is the builder's state for the body of one function.
type frame struct {
	exits      []exit
	labels     map[string]int
	nextClause int // where fallthrough leads
}

// flows returns a flow for each field that each function assigns.
func (p *program) flows() (flows []Flow) {
	for _, r := range p.routines {
		for _, subject := range p.build(r.body, nil).assigned {
			flows = append(flows, p.build(r.body, subject).flow)
		}
	}
	return flows
}

func (p *program) build(body *ast.BlockStmt, subject path) *builder {
	b := &builder{program: p, subject: subject, frame: &frame{labels: map[string]int{}}}
	b.at = b.newNode()
	b.statement(body)
	return b
}

func (b *builder) newNode() int {
	b.flow.NodeCount++
	return b.flow.NodeCount - 1
}

// edge leaves the current node as it is, so that several edges can start there.
func (b *builder) edge(to int, step Step) {
	b.flow.Edges = append(b.flow.Edges, Edge{From: b.at, To: to, Step: step})
}

func (b *builder) step(step Step) {
	next := b.newNode()
	b.edge(next, step)
	b.at = next
}

// join goes on to a node that other edges may lead to as well.
func (b *builder) join(node int) {
	b.edge(node, Step{Kind: Pass})
	b.at = node
}

// stop makes the code that follows unreachable, up to the next join.
func (b *builder) stop() { b.at = b.newNode() }

// undergo forgets the mode if code that isn't followed may change it.
func (b *builder) undergo(effects effect, pos token.Pos) {
	if effects&changes != 0 || effects&relinks != 0 && b.isFragile(b.subject) {
		b.step(Step{Kind: Forget, Place: b.placeOf(pos)})
	}
}

func (b *builder) isSubject(place path) bool {
	return !place.isOpaque() && slices.Equal(place, b.subject)
}
