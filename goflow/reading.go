package goflow

import (
	"go/ast"
	"go/constant"
	"go/token"
	"go/types"
)

// The fact about an expression is found in two passes. Go makes its calls in order, but may read the rest
// before or after them.

// prepare is evaluate, but it keeps the answers of the calls and the logical operators for peek.
func (b *builder) prepare(e ast.Expr) {
	if b.info.Types[e].Value != nil {
		b.evaluate(e)
		return
	}
	switch e := ast.Unparen(e).(type) {
	case *ast.CallExpr:
		if b.callsLen(e) {
			b.prepare(e.Args[0])
		} else if b.searchesTable(e) {
			b.prepare(e.Args[0])
			b.prepare(e.Args[1])
			b.results[e] = []Operand{{fact: b.contains(e, b.mayDisturb(e.Args...))}}
		} else {
			b.results[e] = b.call(e, true)
		}
		return
	case *ast.CompositeLit:
		if b.tupleItems(e) != nil {
			for _, element := range e.Elts {
				b.prepare(element)
			}
			return
		}
	case *ast.KeyValueExpr:
		b.prepare(e.Value)
		return
	case *ast.IndexExpr:
		if b.formsAt(e.X) != nil {
			b.prepare(e.X)
			b.prepare(e.Index)
			return
		}
	case *ast.SelectorExpr:
		if b.formsAt(e.X) != nil {
			b.prepare(e.X)
			return
		}
	case *ast.UnaryExpr:
		if e.Op == token.NOT {
			b.prepare(e.X)
			return
		}
	case *ast.BinaryExpr:
		if isLogical(e.Op) && b.mayTell(e) {
			b.results[e] = []Operand{{fact: b.decide(func(yes, no int) { b.branch(e, yes, no) })}}
			return
		} else if isComparison(e.Op) {
			b.prepare(e.X)
			b.prepare(e.Y)
			return
		}
	}
	b.evaluate(e)
}

// mayTell is false of an expression in which nothing is followed.
func (b *builder) mayTell(e ast.Expr) (found bool) {
	ast.Inspect(e, func(node ast.Node) bool {
		switch node := node.(type) {
		case *ast.FuncLit:
			return false
		case *ast.Ident:
			v := b.variableOf(node)
			isFollowed := b.slots[v] != Operand{} || b.formsIn(v) != nil
			found = found || isFollowed || v != nil && b.isField(v)
		case *ast.CallExpr:
			r := b.staticCallee(node)
			found = found || r != nil && (b.seesMode(r) || b.isOneSided(r) || b.returnsEntry(r))
		}
		if e, ok := node.(ast.Expr); ok {
			found = found || b.isNeverNil(e)
		}
		return !found
	})
	return found
}

// read is peek for an expression that's neither the subject, a mode's constant nor a local variable.
func (b *builder) read(e ast.Expr, isStale bool) Operand {
	if value := b.info.Types[e].Value; value != nil {
		return Operand{fact: b.writtenFact(mention{value: value})}
	}
	if b.isNil(e) {
		return Operand{fact: only(bareNil)}
	} else if b.isNeverNil(e) {
		return Operand{fact: only(someError)}
	}
	switch e := ast.Unparen(e).(type) {
	case *ast.UnaryExpr:
		if e.Op == token.NOT {
			return Operand{fact: b.peek(e.X, isStale).fact.mapped(negated)}
		}
	case *ast.BinaryExpr:
		if isComparison(e.Op) {
			return Operand{fact: b.comparison(e, isStale)}
		}
	case *ast.Ident:
		if v := b.variableOf(e); !b.isUnshared(v) && b.forms[v] != nil {
			return Operand{fact: only(b.forms[v][0])}
		}
	case *ast.CompositeLit:
		return Operand{tuple: b.tupleOf(e, isStale)}
	case *ast.IndexExpr:
		value, _ := b.index(e, isStale)
		return value
	case *ast.SelectorExpr:
		if b.hasFixedTable {
			return b.entryValue(e, b.peek(e.X, isStale).fact.mapped(func(f *form) *form { return b.selected(f, e) }))
		}
	case *ast.CallExpr:
		if b.callsLen(e) {
			return b.entryValue(e, b.peek(e.Args[0], isStale).fact.mapped((*form).size))
		}
	}
	if results := b.results[ast.Unparen(e)]; len(results) == 1 {
		return results[0]
	}
	return Operand{}
}

// writtenFact returns the fact about a constant. A number or a string is only of use to a fixed table.
func (p *tableStage) writtenFact(m mention) *fact {
	if m.value.Kind() == constant.Bool {
		return only(constantForm(m))
	} else if !p.hasFixedTable {
		return nil
	}
	return fact{isWritten: true}.with([]*form{constantForm(m)})
}

// selected returns the field that a selector takes from a struct.
func (s *loadStage) selected(whole *form, selector *ast.SelectorExpr) *form {
	if selection := s.info.Selections[selector]; selection != nil && selection.Kind() == types.FieldVal {
		return whole.member(selection.Index()...)
	}
	return nil
}
