package goflow

import (
	"go/ast"
	"go/types"
	"slices"
)

// A value's origins are the variables that it may have come from, by way of their sources. They show which tables meet
// the mode (see changeable.go), and which variables an index may be made of (see cells.go).

// originsOf follows values back through variables, and through the expressions that inner picks out.
func (p *sourceStage) originsOf(values []ast.Expr, inner func(ast.Expr) []ast.Expr) map[*types.Var]bool {
	seen := map[*types.Var]bool{}
	for pending := slices.Clone(values); len(pending) > 0; pending = pending[1:] {
		if v := p.variableReadBy(pending[0]); v != nil && !seen[v] {
			seen[v], pending = true, append(pending, p.sourcesOf(v)...)
		}
		if inner != nil {
			pending = append(pending, inner(pending[0])...)
		}
	}
	return seen
}

// variableReadBy returns the variable, the field or the result that an expression reads, or nil.
func (p *sourceStage) variableReadBy(e ast.Expr) *types.Var {
	v := p.variableOrField(e)
	if call, ok := ast.Unparen(e).(*ast.CallExpr); ok {
		v = p.resultOf(call)
	}
	if v == nil || p.isField(v) {
		return nil
	}
	return v.Origin()
}

// resultOf returns nil unless an expression calls one of the package's functions that has one result.
func (p *routineStage) resultOf(e ast.Expr) *types.Var {
	if call, ok := ast.Unparen(e).(*ast.CallExpr); ok {
		if r := p.staticCallee(call); r != nil && r.signature.Results().Len() == 1 {
			return r.signature.Results().At(0)
		}
	}
	return nil
}

// wholesOf returns what a value is taken out of, unless that's a controller.
func (p *sourceStage) wholesOf(e ast.Expr) []ast.Expr {
	switch e := ast.Unparen(e).(type) {
	case *ast.IndexExpr:
		return []ast.Expr{e.X}
	case *ast.SliceExpr:
		return []ast.Expr{e.X}
	case *ast.StarExpr:
		return []ast.Expr{e.X}
	case *ast.UnaryExpr:
		return []ast.Expr{e.X}
	case *ast.CompositeLit:
		if !isCollection(p.typeOf(e)) { // Each field of a struct has sources of its own.
			return nil
		}
	case *ast.SelectorExpr:
		if !p.holdsField(pointee(p.typeOf(e.X))) {
			return []ast.Expr{e.X}
		}
	}
	return p.ingredientsOf(e)
}

// ingredientsOf returns the operands of a literal, a conversion or some arithmetic.
func (p *sourceStage) ingredientsOf(e ast.Expr) []ast.Expr {
	switch e := ast.Unparen(e).(type) {
	case *ast.CompositeLit:
		return e.Elts
	case *ast.KeyValueExpr:
		return []ast.Expr{e.Value}
	case *ast.BinaryExpr:
		if !isComparison(e.Op) {
			return []ast.Expr{e.X, e.Y}
		}
	case *ast.CallExpr:
		if p.info.Types[e.Fun].IsType() {
			return e.Args
		}
	}
	return nil
}
