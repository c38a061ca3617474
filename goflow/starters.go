package goflow

import "go/ast"

// A starter is a routine that a flow starts from, in any mode and with any arguments. The others are only built as
// part of their callers.

// flows returns a flow for each field that each starter assigns. Those of other controllers are apart.
func (p *program) flows() (flows, others []Flow) {
	p.findStarters()
	isBuilt := map[*routine]bool{}
	buildPending := func() {
		for ; len(p.pending) > 0; p.pending = p.pending[1:] {
			survey := p.build(p.pending[0], subject{})
			for r := range survey.followed.built {
				isBuilt[r] = true
			}
			for _, subject := range survey.assigned {
				if subject.owner != other {
					flows = append(flows, p.build(p.pending[0], subject).flow.shortened())
				}
				if subject.owner = other; subject.includesOther {
					others = append(others, p.build(p.pending[0], subject).flow.shortened())
				}
			}
		}
	}
	buildPending()

	// What's left are routines that only call each other, and what they call.
	for _, r := range p.routines {
		if !isBuilt[r] {
			p.addStarter(r)
			buildPending()
		}
	}
	return flows, others
}

func (p *program) addStarter(r *routine) {
	if !r.isStarter && r.effects&stores != 0 {
		r.isStarter = true
		p.pending = append(p.pending, r)
	}
}

// findStarters adds every routine but the unexported ones that are only ever called by name.
func (p *program) findStarters() {
	isFollowable := map[ast.Node]bool{}
	hasCaller := map[*routine]bool{}
	for _, r := range p.routines {
		walkOutsideLiterals(r.body, func(node ast.Node) {
			if call, ok := node.(*ast.CallExpr); ok && p.staticCallee(call) != nil {
				isFollowable[call], hasCaller[p.staticCallee(call)] = true, true
			}
		})
	}
	for _, r := range p.routines {
		if r.isPublic || !hasCaller[r] {
			p.addStarter(r)
		}
	}
	for _, value := range p.values {
		p.addStarter(value.routine)
	}
	p.inspect(func(node ast.Node) {
		if _, callees := p.directEffects(node); !isFollowable[node] {
			for _, r := range callees {
				p.addStarter(r)
			}
		}
	})
}
