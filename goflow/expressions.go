package goflow

import (
	"go/ast"
	"go/constant"
	"go/token"
)

// evaluate adds the steps for the expressions' side effects, in the order that Go runs them.
func (b *builder) evaluate(expressions ...ast.Expr) {
	for _, e := range expressions {
		ast.Inspect(e, b.evaluateNode)
	}
}

// evaluateNode returns true if the node's children are still to be evaluated.
func (b *builder) evaluateNode(node ast.Node) bool {
	switch e := node.(type) {
	case *ast.FuncLit:
		return false
	case *ast.CallExpr:
		b.call(e, false)
		return false
	case *ast.UnaryExpr:
		b.evaluate(e.X)
		b.undergo(b.effectsOf(e), e.Pos())
		return false
	case *ast.BinaryExpr:
		if isLogical(e.Op) {
			end := b.newNode()
			b.branch(e, end, end)
			b.at = end
			return false
		}
	}
	return true
}

// operands evaluates expressions that give count values between them. Unless facts are wanted, it only
// finds those that are modes.
func (b *builder) operands(expressions []ast.Expr, count int, isStale, wantsFacts bool) []Operand {
	var unread []int
	for index, e := range expressions {
		isWanted := len(expressions) < count || b.isModeType(b.typeOf(e))
		if call, r := b.calleeToFollow(e, isWanted); r != nil {
			b.results[call] = b.followForResults(call, r, wantsFacts, outcome{})
		} else if isWanted || wantsFacts {
			b.prepare(e)
		} else {
			b.evaluate(e)
			continue
		}
		unread = append(unread, index)
	}
	values := make([]Operand, count)
	for _, index := range unread {
		e := ast.Unparen(expressions[index])
		if len(expressions) == count {
			values[index] = b.peek(expressions[index], isStale)
		} else if lookup, ok := e.(*ast.IndexExpr); ok && count == 2 {
			values[0], values[1] = b.index(lookup, isStale)
		} else {
			copy(values, b.results[e])
		}
	}
	return values
}

// peek returns the value of an expression that has been evaluated. Go doesn't say whether a field
// is read before or after the calls beside it, so isStale says that those may change the mode.
func (b *builder) peek(e ast.Expr, isStale bool) Operand {
	if mode, ok := b.mentionIn(e); ok {
		value := b.literal(mode)
		value.fact = b.writtenFact(mode)
		return value
	}
	if slot, ok := b.slots[b.variableOf(e)]; ok {
		slot.isSetOnce = !b.usageOf(b.variableOf(e)).isReassigned
		return slot
	}
	if !isStale && b.isSubject(b.pathOf(e)) {
		return Operand{Kind: Field}
	}
	return b.read(e, isStale)
}

// branch leads from the current node to yes where a condition may be true, and to no where it may
// be false. The caller has to set the current node afterwards.
func (b *builder) branch(condition ast.Expr, yes, no int) {
	if value := b.info.Types[condition].Value; value != nil && value.Kind() == constant.Bool {
		if constant.BoolVal(value) {
			b.join(yes)
		} else {
			b.join(no)
		}
		return
	}
	switch e := ast.Unparen(condition).(type) {
	case *ast.UnaryExpr:
		if e.Op == token.NOT {
			b.branch(e.X, no, yes)
			return
		}
	case *ast.BinaryExpr:
		if isLogical(e.Op) {
			second := b.newNode()
			if e.Op == token.LAND {
				b.branch(e.X, second, no)
			} else {
				b.branch(e.X, yes, second)
			}
			b.at = second
			b.branch(e.Y, yes, no)
			return
		}
		if b.isModeType(b.typeOf(e.X)) && b.isModeType(b.typeOf(e.Y)) {
			sides := b.operands([]ast.Expr{e.X, e.Y}, 2, b.mayDisturb(e), true)
			b.compare(sides[0], e.Op, sides[1], yes, no)
			return
		}
		if isComparison(e.Op) {
			b.prepare(e)
			left, right := b.sidesOf(e, b.mayDisturb(e))
			b.compare(left, e.Op, right, yes, no)
			return
		}
	}
	if call, r := b.calleeToFollow(condition, true); r != nil {
		b.follow(call, r, outcome{isCondition: true, yes: yes, no: no})
		return
	}
	b.prepare(condition)
	b.branchOn(b.peek(condition, b.mayDisturb(condition)).fact, yes, no)
}
