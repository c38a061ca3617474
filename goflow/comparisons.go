package goflow

import (
	"cmp"
	"go/ast"
	"go/constant"
	"go/token"
)

// sidesOf returns what a comparison that has been prepared compares. They're only modes if both are.
func (b *builder) sidesOf(e *ast.BinaryExpr, isStale bool) (left, right Operand) {
	left, right = b.peek(e.X, isStale), b.peek(e.Y, isStale)
	if !b.isModeType(b.typeOf(e.X)) || !b.isModeType(b.typeOf(e.Y)) {
		left.Kind, right.Kind = Unknown, Unknown
	}
	return left, right
}

// comparison returns the fact about the answer of a comparison that has been prepared.
func (b *builder) comparison(e *ast.BinaryExpr, isStale bool) *fact {
	left, right := b.sidesOf(e, isStale)
	areModes := left.Kind != Unknown && right.Kind != Unknown
	if !areModes && !canCompare(left.fact, right.fact) && cmp.Or(left.tuple, right.tuple) == nil {
		return nil
	}
	return b.decide(func(yes, no int) { b.compare(left, e.Op, right, yes, no) })
}

func canCompare(left, right *fact) bool {
	return left != nil && right != nil && !(left.isWritten && right.isWritten)
}

func (b *builder) compare(left Operand, op token.Token, right Operand, yes, no int) {
	if written := cmp.Or(left.tuple, right.tuple); written != nil {
		if op == token.NEQ {
			yes, no = no, yes
		}
		b.compareItems(left, right, written.shape, yes, no)
		return
	}
	start := b.at
	b.require(left, op, right, yes)
	b.at = start
	b.require(left, opposite[op], right, no)
}

// require tests the facts about two values, and then the values as modes.
func (b *builder) require(left Operand, op token.Token, right Operand, next int) {
	b.requireForms(left.fact, op, right.fact)
	if op == token.EQL && left.Kind == Variable && right.Kind == Variable {
		b.name(left, right.fact)
		b.name(right, left.fact)
	}
	b.edge(next, test(left, op, right))
}

// name tests a variable for the constant in an entry that it's equal to. See needsNaming.
func (b *builder) name(variable Operand, entry *fact) {
	if entry == nil || entry.isWritten {
		return
	}
	unlisted := entry.mapped(func(f *form) *form {
		if b.needsNaming(variable, f) {
			return f
		}
		return nil
	})
	b.forEachForm(unlisted, func(f *form) {
		if f != nil {
			b.step(test(variable, token.EQL, b.literal(f.mention)))
		}
	})
}

// requireForms only lets a run go on if the values' forms may be related in this way.
func (b *builder) requireForms(left *fact, op token.Token, right *fact) {
	switch {
	case !canCompare(left, right):
	case len(left.forms) < len(right.forms):
		b.forEachForm(left, func(l *form) { b.step(right.where(func(r *form) bool { return mayHold(l, op, r) })) })
	default:
		b.forEachForm(right, func(r *form) { b.step(left.where(func(l *form) bool { return mayHold(l, op, r) })) })
	}
}

func mayHold(left *form, op token.Token, right *form) bool {
	if left == bareNil {
		left, right = right, left
	}
	if right == bareNil && left != nil && !left.isConstant() {
		return left.isNil == (op == token.EQL)
	}
	if op == token.EQL && (left.excludes(right) || right.excludes(left)) {
		return false
	}
	if left.isConstant() && right.isConstant() && left.value.Kind() == right.value.Kind() {
		isOrdered := op != token.EQL && op != token.NEQ
		return isOrdered && left.value.Kind() == constant.Bool || constant.Compare(left.value, op, right.value)
	}
	return true
}

func test(left Operand, op token.Token, right Operand) Step {
	switch {
	case left.Kind == Unknown && right.Kind == Unknown:
		return Step{Kind: Pass}
	case op == token.GTR:
		return test(right, token.LSS, left)
	case op == token.GEQ:
		return test(right, token.LEQ, left)
	}
	return Step{Kind: Test, Left: left, Relation: op, Right: right}
}
