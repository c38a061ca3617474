package goflow

import (
	"go/ast"
	"go/token"
	"go/types"
	"slices"
)

// routesOverwritten returns the steps from an assignment's target to each mode field that it sets.
// That's no steps for c.mode, and one for *c. The source is nil if there's none of its own.
func (p *ownerStage) routesOverwritten(target, source ast.Expr) []path {
	if ident, ok := ast.Unparen(target).(*ast.Ident); ok && p.info.Uses[ident] == nil {
		return nil // It's a new variable, or _.
	}
	if p.countsAsField(target) {
		return []path{{}}
	}
	if p.mayBeField(target) {
		return []path{{anyElement}}
	}
	if route := p.namedPointerRoute(target); route != nil {
		return []path{route}
	}
	t := p.typeOf(target)
	if isLostType(t) && source != nil {
		t = p.typeOf(source)
	}
	if isLostType(t) && p.lostTargetMayHoldField(target) {
		return []path{{anyElement}}
	}
	return p.routesIn(t)
}

// mayBeField reports whether an expression may be the field, though it doesn't plainly select it.
func (p *ownerStage) mayBeField(e ast.Expr) bool {
	_, isPointed := ast.Unparen(e).(*ast.StarExpr)
	return p.sharesFieldsName(e) || isPointed && p.mayBePointedField(p.typeOf(ast.Unparen(e)))
}

// namedPointerRoute returns nil unless an expression selects one of the pointers in the field's chain.
func (p *ownerStage) namedPointerRoute(e ast.Expr) path {
	if selector, ok := ast.Unparen(e).(*ast.SelectorExpr); ok {
		if field, ok := p.info.Uses[selector.Sel].(*types.Var); ok {
			return p.namedPointers[field.Origin()]
		}
		for _, field := range p.fields[selector.Sel.Name] {
			if p.namedPointers[field] != nil && p.mayBeOwnMember(selector) {
				return p.namedPointers[field]
			}
		}
	}
	return nil
}

// storeUpdates returns an update for each mode field that's set by assigning to the target.
func (b *builder) storeUpdates(target, source ast.Expr, value Operand, meanwhile effect) (updates []update) {
	for _, route := range b.routesOverwritten(target, source) {
		place := b.pathOf(target).then(route...)
		// Go doesn't say whether a target's pointers are followed before or after the calls.
		if slices.Contains(route, any(anyElement)) || meanwhile&disturbs != 0 && b.isFragile(place) ||
			meanwhile&b.movesOf(place) != 0 {
			place = path{target}
		}
		stored := value
		if !b.selectsField(target) && !b.mayBeField(target) {
			stored = b.modeWithin(source, route, b.isDisturbedBy(meanwhile))
		}
		owner := b.ownerOfStore(target, route, b.given)
		updates = append(updates, update{stored, func(value Operand) { b.store(place, owner, value, target.Pos()) }})
	}
	return updates
}

// modeWithin returns the mode at the end of a route into the value of an evaluated expression.
func (b *builder) modeWithin(e ast.Expr, route path, isStale bool) Operand {
	if e == nil {
		return Operand{}
	}
	if len(route) == 0 {
		return b.peek(e, isStale)
	}
	switch e := ast.Unparen(e).(type) {
	case *ast.UnaryExpr:
		if e.Op == token.AND && route[0] == (deref{}) {
			return b.modeWithin(e.X, route[1:], isStale)
		}
	case *ast.CallExpr:
		if b.callsBuiltin(e, "new") && b.info.Types[e.Args[0]].IsType() && route[0] == (deref{}) {
			return b.zeroWithin(route[1:])
		}
	case *ast.CompositeLit:
		structure, isStruct := b.typeOf(e).Underlying().(*types.Struct)
		if name, isMember := route[0].(member); isStruct && isMember {
			if element := elementFor(e, structure, string(name)); element != nil {
				return b.modeWithin(element, route[1:], isStale)
			}
			return b.zeroWithin(route[1:])
		}
	}
	if !isStale && b.isSubject(b.pathOf(e).then(route...)) {
		return Operand{Kind: Field}
	}
	return Operand{}
}

// zeroWithin returns the mode at the end of a route into a zero value.
func (b *builder) zeroWithin(route path) Operand {
	if slices.Contains(route, any(deref{})) {
		return Operand{}
	}
	return b.zero()
}
