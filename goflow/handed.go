package goflow

import (
	"go/ast"
	"go/token"
	"go/types"
)

// A callback can be handed to imported code inside another value. An imported type or an interface
// doesn't show what it holds, so this file looks at what the package puts in it.

func hidesContents(t types.Type) bool {
	return isUnknown(t) || types.IsInterface(t) || isUnknown(elementType(t)) || types.IsInterface(elementType(t))
}

// containerOf returns the variable or field that an expression is a part of, if it hides its contents.
func (p *program) containerOf(e ast.Expr) *types.Var {
	switch e := ast.Unparen(e).(type) {
	case *ast.IndexExpr:
		return p.containerOf(e.X)
	case *ast.StarExpr:
		return p.containerOf(e.X)
	case *ast.SelectorExpr:
		if p.info.Uses[e.Sel] == nil {
			return p.containerOf(e.X)
		}
		return p.containerOf(e.Sel)
	}
	if v := p.variableOf(e); v != nil && hidesContents(v.Type()) {
		return v
	}
	return nil
}

// examineContainers notes all that's put in each one, anywhere in the package.
func (p *program) examineContainers() {
	p.contents = map[*types.Var][]ast.Expr{}
	put := func(targets, sources []ast.Expr) {
		for index, target := range targets {
			if v := p.containerOf(target); v != nil && len(sources) == len(targets) {
				p.contents[v] = append(p.contents[v], sources[index])
			}
		}
	}
	p.inspect(func(node ast.Node) {
		switch node := node.(type) {
		case *ast.AssignStmt:
			put(node.Lhs, node.Rhs)
		case *ast.ValueSpec:
			put(namesOf(node), node.Values)
		case *ast.KeyValueExpr:
			put([]ast.Expr{node.Key}, []ast.Expr{node.Value})
		}
	})
}

// partsOf returns the values that the package has put inside these, at any depth.
func (p *program) partsOf(values ...ast.Expr) []ast.Expr {
	found, seen := append([]ast.Expr{}, values...), map[*types.Var]bool{}
	for index := 0; index < len(found); index++ {
		switch e := ast.Unparen(found[index]).(type) {
		case *ast.CompositeLit:
			found = append(found, e.Elts...)
		case *ast.KeyValueExpr:
			found = append(found, e.Value)
		case *ast.UnaryExpr:
			if e.Op == token.AND {
				found = append(found, e.X)
			}
		case *ast.CallExpr:
			if p.info.Types[e.Fun].IsType() || p.info.Uses[p.calledName(e)] == types.Universe.Lookup("append") {
				found = append(found, e.Args...)
			}
		default:
			if v := p.containerOf(e); !seen[v] {
				seen[v], found = true, append(found, p.contents[v]...)
			}
		}
	}
	return found[len(values):]
}

// signaturesIn returns the types of the functions that another package can get out of a value.
func signaturesIn(t types.Type, seen map[types.Type]bool) (found []*types.Signature) {
	if seen[t] {
		return nil
	}
	seen[t] = true
	switch shape := t.Underlying().(type) {
	case *types.Signature:
		return []*types.Signature{shape}
	case *types.Struct:
		for index := range shape.NumFields() {
			if field := shape.Field(index); field.Exported() || field.Embedded() {
				found = append(found, signaturesIn(field.Type(), seen)...)
			}
		}
		return found
	}
	return signaturesIn(elementType(t), seen)
}
