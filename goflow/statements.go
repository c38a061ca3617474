package goflow

import (
	"go/ast"
	"go/token"
)

func (b *builder) statements(list []ast.Stmt) {
	for _, s := range list {
		b.statement(s)
	}
}

func (b *builder) statement(s ast.Stmt) {
	switch s := s.(type) {
	case nil, *ast.EmptyStmt:
	case *ast.BlockStmt:
		b.statements(s.List)
	case *ast.ExprStmt:
		b.evaluate(s.X)
	case *ast.AssignStmt:
		if s.Tok == token.ASSIGN || s.Tok == token.DEFINE {
			b.assign(s.Lhs, s.Rhs)
		} else {
			b.evaluate(s.Rhs...)
			b.assign(s.Lhs, nil)
		}
	case *ast.IncDecStmt:
		b.assign([]ast.Expr{s.X}, nil)
	case *ast.IfStmt:
		b.ifStatement(s)
	case *ast.ReturnStmt:
		b.evaluate(s.Results...)
		b.stop()
	default:
		// Other statements aren't followed yet, so each of their assignments has no known guard.
		for node := range ast.Preorder(s) {
			b.forget(s.Pos())
			b.assign(targetsOf(node), nil)
		}
	}
}

func (b *builder) ifStatement(s *ast.IfStmt) {
	b.statement(s.Init)
	yes, no, end := b.newNode(), b.newNode(), b.newNode()
	b.branch(s.Cond, yes, no)
	b.at = yes
	b.statement(s.Body)
	b.join(end)
	b.at = no
	b.statement(s.Else)
	b.join(end)
}
