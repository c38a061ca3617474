package goflow

import (
	"go/ast"
	"go/types"
)

// examineVariables notes how each variable can change.
func (p *program) examineVariables() {
	p.shared, p.reassigned = map[*types.Var]bool{}, map[*types.Var]bool{}
	p.closures, p.changedInPart = map[*types.Var]bool{}, map[*types.Var]bool{}
	p.inspect(func(node ast.Node) {
		p.changedInPart[p.wholeOf(p.addressTakenBy(node))] = true
		if slice, ok := node.(*ast.SliceExpr); ok { // Slicing an array takes its address.
			p.changedInPart[p.wholeOf(slice)] = true
		}
		p.shared[p.variableOf(p.addressTakenBy(node))] = true
		for index, target := range targetsOf(node) {
			v := p.variableOf(target)
			p.changedInPart[p.wholeOf(target)] = true
			_, isLiteral := sourceFor(node, index).(*ast.FuncLit)
			p.reassigned[v], p.closures[v] = true, isLiteral && v != nil && v.Pos() == target.Pos()
		}
		if closure, ok := node.(*ast.FuncLit); ok {
			for inner := range ast.Preorder(closure) {
				for _, target := range targetsOf(inner) {
					if v := p.variableOf(target); v != nil && (v.Pos() < closure.Pos() || v.Pos() >= closure.End()) {
						p.shared[v] = true
					}
				}
			}
		}
	})
	delete(p.changedInPart, nil)
}

// isPrivate reports whether a variable only changes by assignments in its own function.
func (p *program) isPrivate(v *types.Var) bool {
	return v != nil && v.Parent() != p.pkg.Scope() && !p.shared[v]
}

// isFixed reports whether a parameter keeps its argument's value.
func (p *program) isFixed(parameter *types.Var) bool {
	return p.isPrivate(parameter) && !p.reassigned[parameter]
}
