package goflow

import (
	"go/ast"
	"go/types"
	"slices"
)

// A type that stays lost, such as that of slices.Clone(all), can only be made of the types that went into working it
// out. This file finds those. lost.go says when they're needed.

// A makeup says which of the package's types another type may be made of.
type makeup uint8

const (
	ownType    makeup = 1 << iota // one that the package declares, and that isn't a number or a string
	controller                    // one that holds the field, or leads to it
	inPlace                       // one that holds the field, and isn't behind a pointer
	decodable                     // as controller, but not by way of a call that only looks at it, such as json.Marshal
)

// lostMakeup is 0 for an expression whose type is known.
func (p *fieldStage) lostMakeup(e ast.Expr) makeup {
	if !p.isLost(e) {
		return 0
	}
	return p.makeupOf(e)
}

func (p *fieldStage) makeupOf(root ast.Node) (all makeup) {
	ast.Inspect(root, func(node ast.Node) bool {
		e, isExpression := node.(ast.Expr)
		if !isExpression {
			return true
		}
		found, isPartlyLost := p.makeupOfType(p.typeOf(e), map[types.Type]bool{})
		if all |= found; !isPartlyLost {
			return false
		}
		switch e := e.(type) {
		case *ast.Ident:
			all |= p.makeupOfName(p.info.Uses[e])
		case *ast.SelectorExpr:
			all |= p.makeupOfMember(e)
		case *ast.TypeAssertExpr:
			if e.Type != nil {
				all |= p.makeupOf(e.Type)
			}
		case *ast.CompositeLit:
			if e.Type != nil {
				all |= p.makeupOf(e.Type)
			}
		case *ast.FuncLit:
			all |= p.makeupOf(e.Type)
		case *ast.CallExpr:
			for _, argument := range e.Args {
				found |= p.makeupOf(argument)
			}
			if !p.mayReturnArgument(e) {
				found &^= decodable
			}
			all |= found | p.makeupOf(e.Fun)
		default:
			return true
		}
		return false
	})
	return all
}

func (p *fieldStage) makeupOfMember(selector *ast.SelectorExpr) (all makeup) {
	t, fields := p.typeOf(selector.X), p.fields[selector.Sel.Name]
	switch {
	case p.info.Uses[selector.Sel] != nil:
		return p.makeupOf(selector.Sel)
	case !hidesContents(t): // It's promoted from an imported type.
		fields = fieldsIn(t, (*types.Var).Embedded)
		fields = slices.DeleteFunc(fields, func(field *types.Var) bool { return !isLostType(field.Type()) })
	case selector.Sel.IsExported() || fields == nil:
		return p.makeupOf(selector.X)
	}
	for _, field := range fields {
		all |= p.makeupOfName(field)
	}
	return all
}

func (p *fieldStage) makeupOfName(object types.Object) makeup {
	switch instance := object.(type) {
	case *types.Var:
		object = instance.Origin()
	case *types.Func:
		object = instance.Origin()
	}
	if _, ok := p.makeups[object]; !ok && p.typedBy[object] != nil {
		p.makeups[object] = 0 // A type may refer to itself.
		p.makeups[object] = p.makeupOf(p.typedBy[object])
	}
	return p.makeups[object]
}

func (p *fieldStage) makeupOfType(t types.Type, seen map[types.Type]bool) (found makeup, isPartlyLost bool) {
	if isLostType(t) || seen[t] {
		return 0, isLostType(t)
	}
	seen[t] = true
	if _, isBasic := t.Underlying().(*types.Basic); isBasic {
		return 0, false
	}
	if named, ok := types.Unalias(t).(*types.Named); ok && named.Obj().Pkg() == p.pkg || isTypeParameter(t) {
		found |= ownType
	}
	if p.holdsField(t) {
		found |= controller | decodable | inPlace
	} else if p.linksToField(t) {
		found |= controller | decodable
	}

	var inner []types.Type
	switch shape := t.Underlying().(type) {
	case *types.Signature:
		inner = []types.Type{shape.Params(), shape.Results()}
	case *types.Map:
		inner = []types.Type{shape.Key(), shape.Elem()}
	case *types.Tuple:
		for index := range shape.Len() {
			inner = append(inner, shape.At(index).Type())
		}
	default:
		inner = []types.Type{elementType(t)}
	}
	for _, part := range inner {
		more, isLost := p.makeupOfType(part, seen)
		if isPointer(t) {
			more &^= inPlace
		}
		found, isPartlyLost = found|more, isPartlyLost || isLost
	}
	return found, isPartlyLost
}

// lostTypeArguments returns the code that gives a generic function or type of ours its type arguments,
// if go/types couldn't work all of them out.
func (p *fieldStage) lostTypeArguments(node ast.Node) []ast.Expr {
	var generic ast.Expr
	var arguments []ast.Expr
	switch node := node.(type) {
	case *ast.CallExpr:
		generic, arguments = p.calledName(node), node.Args
	case *ast.IndexExpr:
		generic, arguments = node.X, []ast.Expr{node.Index}
	case *ast.IndexListExpr:
		generic, arguments = node.X, node.Indices
	}
	name, _ := generic.(*ast.Ident)
	if _, isKnown := p.info.Instances[name]; isKnown || p.info.Uses[name] == nil || p.variableOf(name) != nil {
		return nil
	}
	if t, ok := p.info.Uses[name].Type().(interface{ TypeParams() *types.TypeParamList }); ok && t.TypeParams().Len() > 0 {
		return arguments
	}
	return nil
}

// mayReturnArgument is false of an imported call whose result is known not to be a controller that it's given.
// That of a method or a function value can't have its argument's type, as those aren't generic.
func (p *fieldStage) mayReturnArgument(call *ast.CallExpr) bool {
	name, path := p.outsideName(call.Fun), p.calledPackage(call)
	_, isSelector := ast.Unparen(call.Fun).(*ast.SelectorExpr)
	if name != "" && isSelector && path == "" || p.variableOrField(call.Fun) != nil {
		return false
	}
	return !neverReturnsArgument(path, name)
}
