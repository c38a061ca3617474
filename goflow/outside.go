package goflow

import (
	"go/ast"
	"go/types"
)

// Outside code is what another package declares. This file works out what a call of it may do to this package, from
// what the call is given. What's assumed of particular imports is in imported.go.

// outsideEffects assumes that outside code only reaches this package through the call's arguments, and
// through what the package has put in those or in the receiver.
func (p *effectStage) outsideEffects(call *ast.CallExpr) (own effect, callees []*routine) {
	name := p.calledName(call)
	ofCallee, ofArguments := handed, handed
	if p.isPrinting(call) {
		ofArguments = printed
	} else if name == nil || p.info.Uses[name] != nil {
		ofCallee = called
	}
	if ofArguments == handed || p.setsThroughPointer(call) {
		own = pointed
	}
	if name != nil && isWaitingName(name.Name) {
		own = disturbs
	}
	inCallee, fromCallee := p.effectsIf(p.inside(call.Fun), ofCallee)
	inArguments, fromArguments := p.effectsIf(p.bundleOf(call.Args...), ofArguments)
	return own | inCallee | inArguments, append(fromCallee, fromArguments...)
}

// mayLeavePackage is true of an exported method of an interface, and of most function values.
func (p *routineStage) mayLeavePackage(call *ast.CallExpr) bool {
	switch object := p.info.Uses[p.calledName(call)].(type) {
	case *types.Builtin:
		return false
	case *types.Func:
		return p.staticCallee(call) == nil && (object.Exported() || object.Signature().Recv() == nil)
	case *types.Var:
		return !p.usageOf(object).startsAsLiteral || !p.keepsFirstValue(object)
	}
	_, isLiteral := ast.Unparen(call.Fun).(*ast.FuncLit)
	return !isLiteral && !p.info.Types[call.Fun].IsType()
}

// mayRecoverOutside reports whether a deferred call may be of outside code that stops a panic.
func (p *routineStage) mayRecoverOutside(call *ast.CallExpr) bool {
	return p.mayLeavePackage(call) && !p.neverRecovers(call)
}

// A manner is how a value takes part in a call that may leave the package.
type manner int

const (
	handed  manner = iota // outside code may do anything with it
	printed               // outside code only formats it
	called                // it's the callee, so it only leaves the package if it's an imported value
)

// A use stands for all that outside code may do with a variable's contents. Each has a routine with no
// body, so that its effects are found once, along with those of the real ones.
type use struct {
	variable *types.Var
	manner   manner
}

func (p *effectStage) indexUses() {
	p.uses = map[use]*routine{}
	for v := range p.sources {
		if len(p.contentsOf(v)) == 0 {
			continue
		}
		for _, manner := range []manner{handed, printed, called} {
			p.uses[use{v, manner}] = &routine{}
		}
	}
}

// effectsIf returns what outside code may do with a bundle.
func (p *effectStage) effectsIf(given *bundle, manner manner) (own effect, callees []*routine) {
	for _, v := range given.variables {
		if r := p.uses[use{v, manner}]; r != nil {
			callees = append(callees, r)
		}
	}
	for _, part := range given.parts {
		var more effect
		var callbacks []*routine
		if manner != called {
			more, callbacks = p.effectsIfGiven(part, manner == printed)
		} else if p.isLost(part) {
			more, callbacks = p.effectsIf(p.inside(part), handed)
		}
		if p.isWaitingMethod(part) {
			more |= disturbs
		}
		own, callees = own|more, append(callees, callbacks...)
	}
	return own, callees
}

// isWaitingMethod is true of a method value such as mu.Lock.
func (p *effectStage) isWaitingMethod(e ast.Expr) bool {
	selector, ok := ast.Unparen(e).(*ast.SelectorExpr)
	return ok && p.variableOf(selector.Sel) == nil && isWaitingName(selector.Sel.Name)
}

// effectsIfGiven returns what outside code may do with one value, going by its type.
func (p *effectStage) effectsIfGiven(value ast.Expr, isPrinting bool) (own effect, callees []*routine) {
	t := p.typeOf(value)
	if literal, ok := ast.Unparen(value).(*ast.FuncLit); ok && !isPrinting {
		callees = append(callees, p.literals[literal])
	} else if !isPrinting {
		for _, signature := range signaturesIn(t) {
			callees = append(callees, p.valuesOfType(signature)...)
		}
	}
	if method, ok := ast.Unparen(value).(*ast.SelectorExpr); ok && p.mayBeOwnMember(method) {
		callees = append(callees, p.methodsSelected(method)...)
	}
	if !isPrinting && p.linksToField(t) || isPointer(t) && p.mayBePointedField(pointee(t)) {
		own = disturbs
	}
	if own |= p.lostCells(value); !isPrinting { // Printing a lost value may call methods that aren't known.
		own |= p.cellsBehind(value)
	}
	methods := types.NewMethodSet(t)
	for index := range methods.Len() {
		method := methods.At(index).Obj().(*types.Func)
		if method.Exported() && (!isPrinting || isCalledByPrinting(method.Name())) {
			callees = append(callees, p.implementations(method)...)
		}
	}
	return own, callees
}
