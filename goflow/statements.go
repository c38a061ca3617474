package goflow

import (
	"fmt"
	"go/ast"
	"go/token"
)

func (b *builder) statements(list []ast.Stmt) {
	for _, s := range list {
		b.statement(s)
	}
}

func (b *builder) statement(s ast.Stmt) {
	label := ""
	for labeled, ok := s.(*ast.LabeledStmt); ok; labeled, ok = s.(*ast.LabeledStmt) {
		label, s = labeled.Label.Name, labeled.Stmt
		b.part(anything)
		b.join(b.labelNode(label))
	}

	b.declareAll(s)
	defer b.release(b.slotCount, b.slotsTouched)
	b.slotsTouched = b.slotCount

	switch s := s.(type) {
	case nil, *ast.EmptyStmt:
	case *ast.BlockStmt:
		b.statements(s.List)
	case *ast.ExprStmt:
		b.evaluate(s.X)
	case *ast.AssignStmt:
		if s.Tok == token.ASSIGN || s.Tok == token.DEFINE {
			b.assign(s.Lhs, s.Rhs)
		} else {
			b.evaluate(s.Rhs...)
			b.assign(s.Lhs, nil)
		}
	case *ast.IncDecStmt:
		b.assign([]ast.Expr{s.X}, nil)
	case *ast.IfStmt:
		b.ifStatement(s)
	case *ast.ReturnStmt:
		b.returnStatement(s)
	case *ast.DeclStmt:
		b.declaration(s)
	case *ast.SendStmt:
		b.evaluate(s.Chan, s.Value)
		b.undergo(disturbs, s.Pos())
	case *ast.GoStmt:
		b.postpone(s.Call)
	case *ast.DeferStmt:
		b.postpone(s.Call)
	case *ast.BranchStmt:
		b.jump(s)
	case *ast.ForStmt:
		b.forStatement(s, label)
	case *ast.RangeStmt:
		b.rangeStatement(s, label)
	case *ast.SwitchStmt:
		b.switchStatement(s, label)
	case *ast.TypeSwitchStmt:
		b.typeSwitch(s, label)
	case *ast.SelectStmt:
		b.selectStatement(s, label)
	default:
		panic(fmt.Sprintf("%T is a statement that isn't known", s))
	}
}

func (b *builder) declaration(s *ast.DeclStmt) {
	for _, spec := range variableSpecs(s) {
		if spec.Values != nil {
			b.assign(namesOf(spec), spec.Values)
			continue
		}
		for _, name := range spec.Names {
			b.defineZero(b.variableOf(name))
		}
	}
}

func (b *builder) ifStatement(s *ast.IfStmt) {
	b.statement(s.Init)
	yes, no, end := b.newNode(), b.newNode(), b.newNode()
	b.branch(s.Cond, yes, no)
	b.at = yes
	b.guard(affirmed(s.Cond))
	b.statement(s.Body)
	b.join(end)
	b.at = no
	b.guard(denied(s.Cond))
	b.statement(s.Else)
	b.join(end)
}
