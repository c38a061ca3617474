package goflow

import (
	"go/ast"
	"go/token"
	"go/types"
	"maps"
	"slices"
)

// An effect is a set of things that some code may do.
type effect uint64

const (
	changes      effect = 1 << iota // changes a mode, unless that's known to be another controller's
	changesOther                    // changes the mode of another controller than the one named
	relinks                         // points a pointer, a slice or a map at another controller
	yields                          // runs the body of a loop that ranges over an iterator, which may do either
	recovers                        // stops a panic
	stores                          // has an assignment to the field
	reads                           // mentions the field
	halts                           // panics or exits on purpose

	// These write to cells. See cells.go.
	pointed  // elements, imported values, and all but structs that may be pointed at
	unlisted // the variables and the fields that have no other
	firstCell
	allCells = ^(pointed - 1)

	// Taking a lock or using a channel lets other goroutines' work show, so it may do all of these.
	disturbs = changes | changesOther | relinks | yields

	anything = ^effect(0)

	// These say whether a call is worth following, so they only pass through calls that can be.
	visible = stores | reads | halts
)

// An effectStage knows what each routine, and each call of outside code, may do to a mode or to a path. It needs the
// owners and the escapes for what's changed, the sources for what's handed out, and the tables for which calls only
// read one.
type effectStage struct {
	modeStage
	cells       map[any]effect        // see cells.go
	cellsOfType map[types.Type]effect // a cache for cellsIn
	isInIndex   map[*types.Var]bool   // the variables that a controller's index may come from
	uses        map[use]*routine
}

func newEffectStage(modes *modeStage) *effectStage {
	p := &effectStage{modeStage: *modes}
	p.examineCells()
	p.indexUses()
	p.findEffects() // Writing to a cell is an effect, and each use has effects as a routine does.
	return p
}

func changeOf(owner owner) effect {
	if owner == other {
		return changesOther
	}
	return changes
}

// findEffects gives each routine its own effects, and passes them up to all of its callers.
func (p *effectStage) findEffects() {
	type call struct {
		caller *routine
		passes effect
	}
	calls := map[*routine][]call{}
	for _, r := range p.routines {
		walkOutsideLiterals(r.body, func(node ast.Node) {
			own, callees := p.directEffects(node)
			r.effects |= own
			passes := ^visible
			if node, ok := node.(*ast.CallExpr); ok && p.staticCallee(node) != nil {
				passes |= visible
			}
			if node, ok := node.(*ast.RangeStmt); ok {
				passes &= p.passedToLoop(node)
			}
			for _, callee := range callees {
				calls[callee] = append(calls[callee], call{r, passes})
			}
		})
	}
	for u, r := range p.uses {
		own, callees := p.effectsIf(p.bundleOf(p.contentsOf(u.variable)...), u.manner)
		r.effects = own
		for _, callee := range callees {
			calls[callee] = append(calls[callee], call{r, ^visible})
		}
	}
	passUp := func(pending []*routine) {
		for ; len(pending) > 0; pending = pending[1:] {
			for _, call := range calls[pending[0]] {
				if added := pending[0].effects & call.passes &^ call.caller.effects; added != 0 {
					call.caller.effects |= added
					pending = append(pending, call.caller)
				}
			}
		}
	}
	for _, body := range p.loopBodies {
		body.effects = allCells
	}
	passUp(slices.Collect(maps.Keys(calls)))
	if p.anyLoopDisturbs() {
		for _, body := range p.loopBodies {
			body.effects |= yields
		}
		passUp(p.loopBodies)
	}
}

// effectsOf returns what one node may do, including what it calls, but not its children.
func (p *effectStage) effectsOf(node ast.Node) effect { return total(p.directEffects(node)) }

func total(own effect, callees []*routine) effect {
	for _, callee := range callees {
		own |= callee.effects
	}
	return own
}

// effectsIn returns what evaluating the expressions may do.
func (p *effectStage) effectsIn(expressions ...ast.Expr) (all effect) {
	for _, e := range expressions {
		walkOutsideLiterals(e, func(node ast.Node) { all |= p.effectsOf(node) })
	}
	return all
}

func (p *effectStage) directEffects(node ast.Node) (own effect, callees []*routine) {
	switch node := node.(type) {
	case *ast.CallExpr:
		own, callees = p.callEffects(node)
		if p.neverReturns(node) {
			own |= halts
		}
		if p.overwritesElements(node) && p.ownerOfEscape(node) == other {
			own &^= changes | yields
		}
	case *ast.SelectorExpr:
		if p.selectsField(node) {
			own = reads
		}
	case *ast.SendStmt:
		own = disturbs
	case *ast.UnaryExpr:
		if node.Op == token.ARROW {
			own = disturbs
		}
	case *ast.RangeStmt:
		own, callees = p.iterationEffects(node)
	}
	if p.isEscape(node) {
		own |= changeOf(p.ownerOfEscape(node))
	}
	for index, target := range targetsOf(node) {
		for _, route := range p.routesOverwritten(target, sourceFor(node, index)) {
			own |= changeOf(p.ownerOfStore(target, route, nil)) | stores
		}
		own |= p.movesBy(target)
	}
	return own, callees
}

// movesBy returns the effects of assigning to the target on where paths lead.
func (p *effectStage) movesBy(target ast.Expr) effect {
	if p.isRelink(target) {
		return relinks | p.cellsWritten(target)
	}
	return p.cellsWritten(target)
}

// isRelink reports whether assigning to the target may make a fragile path name another controller.
func (p *effectStage) isRelink(target ast.Expr) bool {
	return !p.isUnshared(p.variableOf(target)) && (p.linksToField(p.typeOf(target)) || p.lostMakeup(target)&controller != 0)
}

func (p *effectStage) callEffects(call *ast.CallExpr) (effect, []*routine) {
	name := p.calledName(call)
	if builtin, ok := p.info.Uses[name].(*types.Builtin); ok {
		return p.builtinEffects(builtin.Name(), call.Args), nil
	}
	if p.searchesTable(call) { // It only compares values, so it calls none of their methods.
		return 0, nil
	}
	var own effect
	var callees []*routine
	if p.mayLeavePackage(call) {
		own, callees = p.outsideEffects(call)
	}
	selector, isSelector := ast.Unparen(call.Fun).(*ast.SelectorExpr)
	if !isSelector || p.info.Uses[selector.Sel] != nil || p.mayBeOwnMember(selector) {
		callees = append(callees, p.calleesOf(call)...)
	}
	return own, callees
}

func (p *effectStage) builtinEffects(name string, arguments []ast.Expr) effect {
	switch name {
	case "recover":
		return recovers
	case "append", "clear", "copy", "delete":
		t, lost := p.typeOf(arguments[0]), p.lostMakeup(arguments[0])
		cells := pointed | p.cellsIn(elementType(t)) | p.lostCells(arguments[0])
		if p.holdsField(elementType(t)) || lost&inPlace != 0 {
			return cells | disturbs
		} else if p.linksToField(t) || lost&controller != 0 {
			return cells | relinks
		}
		return cells
	}
	return 0
}
