package goflow

import (
	"go/ast"
	"go/types"
)

// Once the field's address is taken, a write through any pointer of its type may be an assignment. This file finds where
// that happens. Each such place is an escape too.

// examineAddresses notes whose modes a pointer may point at.
func (p *ownerStage) examineAddresses() {
	if p.promotesPointerMethod() {
		p.addressed = either
	}
	p.inspect(func(node ast.Node) {
		if p.takesAddress(node) {
			p.addressed |= p.ownerOfAddress(node)
		}
	})
}

// takesAddress is true of &c.mode, and of selecting a method that takes a pointer to the mode. It's
// true of &c.state too, if that's a pointer in the field's chain.
func (p *ownerStage) takesAddress(node ast.Node) bool {
	operand := p.addressTakenBy(node)
	if p.selectsField(operand) || p.mayBeField(operand) || p.namedPointerRoute(operand) != nil {
		return true
	}
	selector, _ := node.(*ast.SelectorExpr)
	selection := p.info.Selections[selector]
	if selection == nil || selection.Kind() == types.FieldVal || len(selection.Index()) == 1 {
		return false
	}
	// The method is promoted, perhaps from the field itself.
	method := selection.Obj().(*types.Func)
	return p.field.Embedded() && hasPointerReceiver(method) && p.isModeType(pointee(method.Signature().Recv().Type()))
}

// ownerOfAddress takes a node of which takesAddress is true.
func (p *ownerStage) ownerOfAddress(node ast.Node) owner {
	if !p.hasOthers {
		return named
	} else if address, ok := node.(*ast.UnaryExpr); ok {
		return p.ownerOf(p.trailOf(address.X, nil))
	}
	return p.ownerOf(p.receiverTrail(node.(*ast.SelectorExpr), nil).pointee())
}

// promotesPointerMethod reports whether the field is embedded, and has a method that takes its address.
// Other packages and interfaces can call that without the package selecting it.
func (p *ownerStage) promotesPointerMethod() bool {
	t := p.field.Type()
	return p.field.Embedded() && types.NewMethodSet(types.NewPointer(t)).Len() > types.NewMethodSet(t).Len()
}

// mayBePointedField reports whether a pointer to this type may point at the field. It may have been
// converted, or passed to generic code.
func (p *ownerStage) mayBePointedField(t types.Type) bool {
	return p.addressed != 0 && (isTypeParameter(t) || types.Identical(t.Underlying(), p.field.Type().Underlying()))
}
