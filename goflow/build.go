package goflow

import (
	"go/ast"
	"go/token"
	"go/types"
	"slices"
)

// A builder turns one starter into a flow. A flow follows one controller's field, its subject.
type builder struct {
	*flowStage
	goal         path      // the subject as its assignments name it, which may be through pins
	subject      path      // the same at the current node
	isGoalPinned bool      // see pins.go
	owner        owner     // the subject's
	assigned     []subject // every field that the starter assigns
	flow         Flow
	at           int // the node that the next step starts from
	slotCount    int // how many of the flow's variables are in use
	slotsTouched int // how many have been in use at once, in the current statement
	followed     spending
	asked        spending // is apart, so that asking never uses up what a setter needs
	*frame
}

type subject struct {
	place         path
	owner         owner // the union of its assignments' owners
	includesOther bool  // one of those is known to be to another controller
}

// A frame is the builder's state for one call of a routine.
type frame struct {
	routine     *routine
	caller      *frame
	calls       []Place
	isAsked     bool      // this call is, or one that it's inside
	blamed      token.Pos // the call that a lost guard is noted at, inside a helper that doesn't see the mode
	outcome     outcome
	slots       map[*types.Var]Operand
	bound       map[*types.Var]path    // the parameters that stand for a caller's place
	pins        []pinning              // those of them that may be parted from it
	pinner      *frame                 // the innermost call, up to this one, that has pinned a parameter in the goal
	hasUsedMode bool                   // whether a pinner, or a call inside it, has read or assigned the mode
	given       map[*types.Var]trail   // the trails of the parameters' arguments
	results     map[ast.Expr][]Operand // see prepare
	exits       []exit
	labels      map[string]int
	nextClause  int // where fallthrough leads
}

func (p *flowStage) build(starter *routine, s subject) *builder {
	b := &builder{flowStage: p, goal: s.place, owner: s.owner, frame: newFrame(starter)}
	b.subject, b.isGoalPinned = b.now(b.goal), b.goal.hasPin()
	b.followed.built, b.asked.built = map[*routine]bool{starter: true}, map[*routine]bool{}
	b.at = b.newNode()
	for _, parameter := range parametersOf(starter.signature) {
		b.declare(parameter)
		b.give(parameter, Operand{})
	}
	b.body(outcome{yes: b.newNode()})
	return b
}

func newFrame(r *routine) *frame {
	return &frame{
		routine: r,
		slots:   map[*types.Var]Operand{},
		bound:   map[*types.Var]path{},
		results: map[ast.Expr][]Operand{},
		labels:  map[string]int{},
	}
}

func (b *builder) newNode() int {
	b.flow.NodeCount++
	return b.flow.NodeCount - 1
}

// edge leaves the current node as it is, so that several edges can start there.
func (b *builder) edge(to int, step Step) {
	b.flow.Edges = append(b.flow.Edges, Edge{From: b.at, To: to, Step: step})
	b.noticeUse(step)
}

func (b *builder) step(step Step) {
	next := b.newNode()
	b.edge(next, step)
	b.at = next
}

// join goes on to a node that other edges may lead to as well.
func (b *builder) join(node int) {
	b.edge(node, Step{Kind: Pass})
	b.at = node
}

// stop makes the code that follows unreachable, up to the next join.
func (b *builder) stop() { b.at = b.newNode() }

func (b *builder) isSubject(place path) bool {
	return !place.isOpaque() && slices.Equal(b.now(place), b.subject)
}
