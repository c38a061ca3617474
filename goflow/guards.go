package goflow

import (
	"go/ast"
	"go/token"
	"go/types"
	"strings"
)

// guard labels the current node with a condition, worded so that it can be joined to others by &&.
func (b *builder) guard(condition string) {
	if !b.isAsked {
		b.step(Step{Kind: Guard, Condition: condition})
	}
}

func affirmed(condition ast.Expr) string {
	condition = ast.Unparen(condition)
	if either, ok := condition.(*ast.BinaryExpr); ok && either.Op == token.LOR {
		return "(" + types.ExprString(condition) + ")"
	}
	return types.ExprString(condition)
}

// denied doesn't turn < into >=, which would be wrong for a float that's NaN.
func denied(condition ast.Expr) string {
	switch e := ast.Unparen(condition).(type) {
	case *ast.UnaryExpr:
		if e.Op == token.NOT {
			return affirmed(e.X)
		}
	case *ast.BinaryExpr:
		if e.Op == token.EQL || e.Op == token.NEQ {
			return types.ExprString(&ast.BinaryExpr{X: e.X, Op: opposite[e.Op], Y: e.Y})
		}
		return "!(" + types.ExprString(e) + ")"
	}
	return "!" + types.ExprString(condition)
}

// caseCondition spells out what a switch tests for one of a clause's values.
func caseCondition(s *ast.SwitchStmt, value ast.Expr) ast.Expr {
	if s.Tag == nil {
		return value
	}
	return &ast.BinaryExpr{X: compared(s.Tag), Op: token.EQL, Y: compared(value)}
}

// compared adds the parentheses that an expression needs beside ==, as ExprString adds none.
func compared(e ast.Expr) ast.Expr {
	if binary, ok := e.(*ast.BinaryExpr); ok && binary.Op.Precedence() <= token.EQL.Precedence() {
		return &ast.ParenExpr{X: e}
	}
	return e
}

func (b *builder) guardClause(s *ast.SwitchStmt, values []ast.Expr) {
	var either ast.Expr
	for _, value := range values {
		if condition := caseCondition(s, value); either == nil {
			either = condition
		} else {
			either = &ast.BinaryExpr{X: either, Op: token.LOR, Y: condition}
		}
	}
	b.guard(affirmed(either))
}

func (b *builder) guardTypeClause(s *ast.TypeSwitchStmt, clause *ast.CaseClause) {
	var names []string
	for _, t := range clause.List {
		names = append(names, types.ExprString(t))
	}
	if names != nil {
		b.guard(types.ExprString(switchedValue(s)) + " is " + strings.Join(names, " or "))
	}
}

func (b *builder) guardCommunication(comm ast.Stmt) {
	switch comm := comm.(type) {
	case *ast.SendStmt:
		b.guard(types.ExprString(comm.Chan) + " <- " + types.ExprString(comm.Value))
	case *ast.ExprStmt:
		b.guard(types.ExprString(comm.X))
	case *ast.AssignStmt:
		b.guard(types.ExprString(comm.Rhs[0]))
	}
}
