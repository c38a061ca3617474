package goflow

import (
	"go/ast"
	"go/constant"
	"go/token"
)

// The fact about an expression is found in two passes. Go makes its calls in order, but may read the rest
// before or after them.

func isLogical(op token.Token) bool { return op == token.LAND || op == token.LOR }

func isComparison(op token.Token) bool { return opposite[op] != token.ILLEGAL }

// prepare is evaluate, but it keeps the answers of the calls and the logical operators for peek.
func (b *builder) prepare(e ast.Expr) {
	if b.info.Types[e].Value != nil {
		b.evaluate(e)
		return
	}
	switch e := ast.Unparen(e).(type) {
	case *ast.CallExpr:
		b.results[e] = b.call(e, true)
		return
	case *ast.UnaryExpr:
		if e.Op == token.NOT {
			b.prepare(e.X)
			return
		}
	case *ast.BinaryExpr:
		if isLogical(e.Op) && b.mayTell(e) {
			b.results[e] = []Operand{{fact: b.decide(func(yes, no int) { b.branch(e, yes, no) })}}
			return
		} else if isComparison(e.Op) {
			b.prepare(e.X)
			b.prepare(e.Y)
			return
		}
	}
	b.evaluate(e)
}

// mayTell is false of an expression in which nothing is followed.
func (b *builder) mayTell(e ast.Expr) (found bool) {
	ast.Inspect(e, func(node ast.Node) bool {
		switch node := node.(type) {
		case *ast.FuncLit:
			return false
		case *ast.Ident:
			v := b.variableOf(node)
			found = found || b.slots[v].Kind == Variable || b.slots[v].fact != nil || v != nil && b.isField(v)
		case *ast.CallExpr:
			r := b.staticCallee(node)
			found = found || r != nil && (b.seesMode(r) || b.isOneSided(r))
		}
		if e, ok := node.(ast.Expr); ok {
			found = found || b.isNeverNil(e)
		}
		return !found
	})
	return found
}

// read is peek for an expression that's neither the subject, a mode's constant nor a local variable.
func (b *builder) read(e ast.Expr, isStale bool) Operand {
	if value := b.info.Types[e].Value; value != nil {
		return Operand{fact: only(constantForm(mention{value: value}))}
	}
	if b.isNil(e) {
		return Operand{fact: only(bareNil)}
	} else if b.isNeverNil(e) {
		return Operand{fact: only(someError)}
	}
	switch e := ast.Unparen(e).(type) {
	case *ast.UnaryExpr:
		if e.Op == token.NOT {
			return Operand{fact: b.peek(e.X, isStale).fact.mapped(negated)}
		}
	case *ast.BinaryExpr:
		if isComparison(e.Op) {
			return Operand{fact: b.comparison(e, isStale)}
		}
	}
	if results := b.results[ast.Unparen(e)]; len(results) == 1 {
		return results[0]
	}
	return Operand{}
}

func constantForm(m mention) *form {
	switch {
	case m.value.Kind() != constant.Bool:
		return nil
	case constant.BoolVal(m.value):
		return isTrue
	}
	return isFalse
}

func negated(f *form) *form {
	switch f {
	case isTrue:
		return isFalse
	case isFalse:
		return isTrue
	}
	return nil
}
