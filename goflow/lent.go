package goflow

import (
	"go/ast"
	"go/constant"
	"go/token"
	"go/types"
	"slices"
)

// Another controller lends its constants to the named one's modes if they have the field's own type, or if
// they may get to the named one, as by p.heater = p.fan.

// chooseConstants also returns the other controllers' flows, if tracking them may find another mode.
func (p *flowStage) chooseConstants(flows, others []Flow) ([]Constant, []Flow) {
	listed := slices.Clone(p.listed)
	stored, storesAny := p.storedConstants(flows)
	lent, _ := p.storedConstants(others)
	switch {
	case !p.hasOthers || storesAny || p.mayStartWithAny():
	case p.hasOwnType(): // The zero that p.fan = Unit{} stores isn't a constant of the code's.
		lent = slices.DeleteFunc(lent, func(m mention) bool {
			return m.name == "" && constant.Compare(m.value, token.EQL, p.zeroValue())
		})
	default:
		listed, lent, others = slices.DeleteFunc(listed, func(m mention) bool { return m.isForOther }), nil, nil
	}
	constants := p.numberConstants(listed, append(stored, lent...), slices.Concat(flows, others))
	if !slices.ContainsFunc(constants, func(c Constant) bool { return c.IsTentative }) {
		return constants, nil
	}
	return constants, others
}

// mayStartWithAny reports whether the named controller is ever made with a mode that isn't written out.
func (p *flowStage) mayStartWithAny() (found bool) {
	route := slices.Clone(p.chainSteps)
	for index, step := range route {
		if field, ok := step.(*types.Var); ok {
			route[index] = member(field.Name())
		}
	}
	b := &builder{flowStage: p, frame: newFrame(nil)}
	makesIt := func(e ast.Expr) bool {
		return slices.Contains(fieldsOf(pointee(p.typeOf(e))), p.chainSteps[0].(*types.Var))
	}
	p.inspect(func(node ast.Node) {
		switch e := node.(type) {
		case *ast.CompositeLit:
			found = found || makesIt(e) && b.modeWithin(e, route, false).Kind != Literal
		case *ast.CallExpr:
			found = found || p.info.Types[e.Fun].IsType() && makesIt(e) && !p.info.Types[e.Args[0]].IsNil()
		}
	})
	return found
}

// markOthersValues finds the code that's only given to another controller, or compared with its mode.
func (p *sourceStage) markOthersValues() {
	p.isForOther = map[ast.Node]bool{}
	mark := func(user owner, values ...ast.Expr) {
		for _, value := range values {
			if value != nil && (user == other || user == named) { // The innermost use is the last.
				walkOutsideLiterals(value, func(part ast.Node) { p.isForOther[part] = user == other })
			}
		}
	}
	p.inspect(func(node ast.Node) {
		switch node := node.(type) {
		case *ast.AssignStmt:
			for index, target := range node.Lhs {
				mark(p.ownerInside(p.trailOf(target, nil)), sourceFor(node, index))
			}
		case *ast.BinaryExpr:
			mark(p.ownerOfValue(node.X), node.Y)
			mark(p.ownerOfValue(node.Y), node.X)
		case *ast.SwitchStmt:
			for _, clause := range node.Body.List {
				mark(p.ownerOfValue(node.Tag), clause.(*ast.CaseClause).List...)
			}
		case *ast.CallExpr:
			mark(p.ownerOfValue(node), node.Args...)
		case *ast.CompositeLit:
			if structure, ok := pointee(p.typeOf(node)).Underlying().(*types.Struct); ok {
				for index, field := range fieldsOf(structure) {
					mark(p.ownerInside(unknownTrail(structure).through(index)), elementFor(node, structure, field.Name()))
				}
			}
		}
	})
}

// ownerOfValue says whose mode an expression reads, or for a call, whose controllers it's given.
func (p *sourceStage) ownerOfValue(e ast.Expr) (found owner) {
	if contents := p.contentsOf(p.variableOf(e)); len(contents) == 1 {
		e = contents[0]
	}
	call, isCall := ast.Unparen(e).(*ast.CallExpr)
	if !isCall || p.staticCallee(call) == nil {
		return p.ownerInside(p.trailOf(e, nil))
	}
	for _, argument := range p.trailsGiven(call, p.staticCallee(call), nil) {
		found |= p.ownerInside(argument)
	}
	return found
}

// ownerInside looks through pointers and collections. It returns no owner if there's no mode there.
func (p *ownerStage) ownerInside(t trail) owner {
	for range typesWithin(t.valueType) {
		if p.holdsField(t.valueType) || t.steps[len(t.steps)-1] == p.field {
			return p.ownerOf(t)
		} else if isPointer(t.valueType) {
			t = t.pointee()
		} else {
			t = t.element()
		}
	}
	return 0
}
