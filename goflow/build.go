package goflow

import (
	"go/ast"
	"go/token"
)

// flows returns a flow for each assignment to the field. No guard is known yet.
func (p *program) flows() (flows []Flow) {
	p.inspect(func(node ast.Node) {
		for index, target := range targetsOf(node) {
			if !p.selectsField(target) {
				continue
			}
			step := Step{Kind: Assign, Place: p.placeOf(target.Pos())}
			if s, ok := node.(*ast.AssignStmt); ok && s.Tok == token.ASSIGN && len(s.Lhs) == len(s.Rhs) {
				if mode, ok := p.mentionIn(s.Rhs[index]); ok {
					step.Right = p.literal(mode)
				}
			}
			flows = append(flows, Flow{NodeCount: 2, Edges: []Edge{{From: 0, To: 1, Step: step}}})
		}
	})
	return flows
}

// targetsOf returns what a statement assigns to, or declares with :=.
func targetsOf(node ast.Node) []ast.Expr {
	switch node := node.(type) {
	case *ast.AssignStmt:
		return node.Lhs
	case *ast.IncDecStmt:
		return []ast.Expr{node.X}
	case *ast.RangeStmt:
		if node.Value != nil {
			return []ast.Expr{node.Key, node.Value}
		} else if node.Key != nil {
			return []ast.Expr{node.Key}
		}
	}
	return nil
}
