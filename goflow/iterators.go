package goflow

import (
	"go/ast"
	"go/token"
	"go/types"
	"slices"
)

// iterationEffects returns what may happen between two turns of a range loop.
func (p *routineStage) iterationEffects(s *ast.RangeStmt) (own effect, callees []*routine) {
	t := p.typeOf(s.X)
	if isChannel(t) || isVague(t) && s.Value == nil {
		own = disturbs
	}
	if isFunction(t) || isVague(t) {
		callees = p.valuesWhere(isIterator)
	}
	return own, callees
}

// iteratorEffects returns what a loop's iterator may do, if it has one.
func (p *effectStage) iteratorEffects(s *ast.RangeStmt) effect {
	_, iterators := p.iterationEffects(s)
	return total(0, iterators) & p.passedToLoop(s)
}

// passedToLoop leaves out an iterator's yielding, since that runs this loop's own body. But inside
// another iterator, it may run the body of that one's loop.
func (p *effectStage) passedToLoop(s *ast.RangeStmt) effect {
	if slices.ContainsFunc(p.yielding, func(r *routine) bool { return r.body.Pos() < s.Pos() && s.Pos() < r.body.End() }) {
		return anything
	}
	return ^yields
}

// addLoopBodies adds a function value for the yield of each iterator. It stands for any loop's body.
func (p *routineStage) addLoopBodies() {
	for _, value := range p.values {
		if isIterator(value.signature) && isYield(value.signature.Params().At(0).Type()) {
			yield := value.signature.Params().At(0).Type().Underlying().(*types.Signature)
			body := &routine{signature: yield}
			p.loopBodies, p.values = append(p.loopBodies, body), append(p.values, functionValue{body, yield})
		}
	}
	for _, r := range p.routines {
		if slices.ContainsFunc(parametersOf(r.signature), func(v *types.Var) bool { return isYield(v.Type()) }) {
			p.yielding = append(p.yielding, r)
		}
	}
}

// anyLoopDisturbs reports whether a loop over an iterator may change a mode, or a pointer or an index
// that the iterator can see.
func (p *effectStage) anyLoopDisturbs() (found bool) {
	p.inspect(func(node ast.Node) {
		loop, ok := node.(*ast.RangeStmt)
		if !ok || found {
			return
		}
		if _, iterators := p.iterationEffects(loop); iterators == nil {
			return
		}
		walkOutsideLiterals(loop, func(node ast.Node) {
			found = found || (node != loop || loop.Tok == token.ASSIGN) && p.effectsOf(node)&disturbs != 0
			for _, target := range targetsOf(node) {
				v := p.variableOf(target)
				found = found || v != nil && v.Pos() < loop.Pos() && (p.linksToField(v.Type()) || p.isInIndex[v])
			}
		})
	})
	return found
}

func isIterator(signature *types.Signature) bool {
	return signature.Params().Len() == 1 && signature.Results().Len() == 0 && isFunction(signature.Params().At(0).Type())
}

// isYield reports whether an iterator's parameter may have this type.
func isYield(t types.Type) bool {
	signature, ok := t.Underlying().(*types.Signature)
	return ok && signature.Params().Len() <= 2 && signature.Results().Len() == 1 &&
		types.Identical(signature.Results().At(0).Type(), types.Typ[types.Bool])
}
