package goflow

import "go/ast"

// A starter is a routine that a flow starts from, in any mode and with any arguments. The others are only built as
// part of their callers.

// A flowStage has the flows, and the constants that they refer to. It needs all of the other stages.
type flowStage struct {
	effectStage
	flows        []Flow
	otherFlows   []Flow // of other controllers
	constants    []Constant
	escaping     []Place
	unattributed []Place // the assignments that may be to either controller

	// The builders share these.
	pending   []*routine // the starters that are still to be built
	isStarter map[*routine]bool
	mentions  []mention          // the constants that the flows refer to, until they're numbered
	serials   int                // how many variables the flows have
	guesses   map[*routine]guess // a cache for guessErrors
}

func newFlowStage(effects *effectStage) *flowStage {
	p := &flowStage{effectStage: *effects, isStarter: map[*routine]bool{}, guesses: map[*routine]guess{}}
	p.flows, p.otherFlows = p.buildFlows()
	p.escaping = p.escapes()
	for _, place := range p.escaping {
		p.flows = append(p.flows, escapeFlow(place))
	}
	p.constants, p.otherFlows = p.chooseConstants(p.flows, p.otherFlows)
	return p
}

// buildFlows returns a flow for each field that each starter assigns. Those of other controllers are apart.
func (p *flowStage) buildFlows() (flows, others []Flow) {
	p.findStarters()
	isBuilt := map[*routine]bool{}
	buildPending := func() {
		for ; len(p.pending) > 0; p.pending = p.pending[1:] {
			survey := p.build(p.pending[0], subject{})
			for r := range survey.followed.built {
				isBuilt[r] = true
			}
			for _, subject := range survey.assigned {
				if subject.owner != other {
					flows = append(flows, p.build(p.pending[0], subject).flow.shortened())
				}
				if subject.owner = other; subject.includesOther {
					others = append(others, p.build(p.pending[0], subject).flow.shortened())
				}
			}
		}
	}
	buildPending()

	// What's left are routines that only call each other, and what they call.
	for _, r := range p.routines {
		if !isBuilt[r] {
			p.addStarter(r)
			buildPending()
		}
	}
	return flows, others
}

func (p *flowStage) addStarter(r *routine) {
	if !p.isStarter[r] && r.effects&stores != 0 {
		p.isStarter[r] = true
		p.pending = append(p.pending, r)
	}
}

// findStarters adds every routine but the unexported ones that are only ever called by name.
func (p *flowStage) findStarters() {
	isFollowable := map[ast.Node]bool{}
	hasCaller := map[*routine]bool{}
	for _, r := range p.routines {
		walkOutsideLiterals(r.body, func(node ast.Node) {
			if call, ok := node.(*ast.CallExpr); ok && p.staticCallee(call) != nil {
				isFollowable[call], hasCaller[p.staticCallee(call)] = true, true
			}
		})
	}
	for _, r := range p.routines {
		if r.isPublic || !hasCaller[r] {
			p.addStarter(r)
		}
	}
	for _, value := range p.values {
		p.addStarter(value.routine)
	}
	p.inspect(func(node ast.Node) {
		if _, callees := p.directEffects(node); !isFollowable[node] {
			for _, r := range callees {
				p.addStarter(r)
			}
		}
	})
}
