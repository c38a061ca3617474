package goflow

import (
	"go/ast"
	"go/token"
	"go/types"
)

// An exit is where break and continue lead in one loop, switch or select.
type exit struct {
	label      string
	onBreak    int
	onContinue int    // none in a switch or a select
	onLeaving  effect // what an iterator may still do after a jump out of its loop
}

const none = -1

// within builds the inside of a statement that can be left by break, and goes on after it.
func (b *builder) within(label string, onContinue int, build func(end int)) {
	end := b.newNode()
	b.exits = append(b.exits, exit{label: label, onBreak: end, onContinue: onContinue})
	build(end)
	b.exits = b.exits[:len(b.exits)-1]
	b.at = end
}

func (b *builder) labelNode(label string) int {
	if _, ok := b.labels[label]; !ok {
		b.labels[label] = b.newNode()
	}
	return b.labels[label]
}

// leaveLoops comes before a jump. It doesn't ask which of the loops that really leaves.
func (b *builder) leaveLoops(pos token.Pos) {
	for _, exit := range b.exits {
		b.undergo(exit.onLeaving, pos)
	}
}

func (b *builder) jump(s *ast.BranchStmt) {
	b.leaveLoops(s.Pos())
	b.join(b.destination(s))
	b.stop()
}

func (b *builder) destination(s *ast.BranchStmt) int {
	switch s.Tok {
	case token.GOTO:
		return b.labelNode(s.Label.Name)
	case token.FALLTHROUGH:
		return b.nextClause
	}
	for index := len(b.exits) - 1; index >= 0; index-- {
		exit := b.exits[index]
		if s.Label != nil && s.Label.Name != exit.label {
			continue
		}
		if s.Tok == token.BREAK {
			return exit.onBreak
		}
		if exit.onContinue != none {
			return exit.onContinue
		}
	}
	panic("go/types accepted a jump that leads nowhere")
}

func (b *builder) forStatement(s *ast.ForStmt, label string) {
	b.statement(s.Init)
	b.part(anything)
	head, body, post := b.newNode(), b.newNode(), b.newNode()
	b.within(label, post, func(end int) {
		b.join(head)
		if s.Cond == nil {
			b.join(body)
		} else {
			done := b.newNode()
			b.branch(s.Cond, body, done)
			b.at = done
			if s.Post == nil { // That a counter has run out says nothing to a reader.
				b.guard(denied(s.Cond))
			}
			b.join(end)
			b.at = body
			b.guard(affirmed(s.Cond))
		}
		b.statement(s.Body)
		b.join(post)
		b.statement(s.Post)
		b.join(head)
	})
}

func (b *builder) rangeStatement(s *ast.RangeStmt, label string) {
	cursor := b.startLoop(s)
	b.part(anything)
	head, post := b.newNode(), b.newNode()
	own, _ := b.iterationEffects(s)
	ofIterator := b.iteratorEffects(s)
	b.within(label, post, func(end int) {
		b.exits[len(b.exits)-1].onLeaving = ofIterator
		b.join(head)
		b.undergo(own|ofIterator, s.Pos())
		b.leaveOrStay(cursor, end)
		edgeCount := len(b.flow.Edges)
		meanwhile := b.effectsIn(targetsOf(s)...)
		b.evaluate(targetsOf(s)...)
		b.assignValues(targetsOf(s), nil, b.turnValues(cursor, s), meanwhile)
		b.statement(s.Body)
		b.join(post)
		b.advance(cursor, b.flow.Edges[edgeCount:], head)
	})
}

func (b *builder) switchStatement(s *ast.SwitchStmt, label string) {
	b.statement(s.Init)
	tag := b.switchTag(s)
	b.within(label, none, func(end int) {
		bodies := b.chooseClause(s, tag, end)
		outer := b.nextClause
		bodies = append(bodies, end)
		for index, clause := range s.Body.List {
			b.at, b.nextClause = bodies[index], bodies[index+1]
			b.statements(clause.(*ast.CaseClause).Body)
			b.join(end)
		}
		b.nextClause = outer
	})
}

// chooseClause adds the tests of a switch, and returns the node at which each clause's body starts.
func (b *builder) chooseClause(s *ast.SwitchStmt, tag Operand, end int) (bodies []int) {
	otherwise := end
	var unmatched []ast.Expr
	for _, clause := range s.Body.List {
		body, values := b.newNode(), clause.(*ast.CaseClause).List
		bodies = append(bodies, body)
		if values == nil {
			otherwise = body
			continue
		}
		matched := b.newNode()
		for _, value := range values {
			next := b.newNode()
			b.matchCase(s, tag, value, matched, next)
			b.at = next
			if s.Tag == nil {
				b.guard(denied(value))
			} else {
				// With a tag, a match implies that the earlier ones failed, so only the default says so.
				unmatched = append(unmatched, value)
			}
		}
		next := b.at
		b.at = matched
		b.guardClause(s, values)
		b.join(body)
		b.at = next
	}
	for _, value := range unmatched {
		b.guard(denied(caseCondition(s, value)))
	}
	b.join(otherwise)
	return bodies
}

func (b *builder) switchTag(s *ast.SwitchStmt) Operand {
	if s.Tag == nil {
		return Operand{}
	}
	isStale := b.mayDisturb(s.Tag)
	for _, clause := range s.Body.List {
		isStale = isStale || b.mayDisturb(clause.(*ast.CaseClause).List...)
	}
	return b.operands([]ast.Expr{s.Tag}, 1, isStale, true)[0]
}

func (b *builder) matchCase(s *ast.SwitchStmt, tag Operand, value ast.Expr, yes, no int) {
	if s.Tag == nil {
		b.branch(value, yes, no)
		return
	}
	b.compare(tag, token.EQL, b.operands([]ast.Expr{value}, 1, b.mayDisturb(value), true)[0], yes, no)
}

func (b *builder) typeSwitch(s *ast.TypeSwitchStmt, label string) {
	b.statement(s.Init)
	b.evaluate(switchedValue(s))
	start := b.at
	b.within(label, none, func(end int) {
		hasDefault := false
		for _, clause := range s.Body.List {
			clause := clause.(*ast.CaseClause)
			hasDefault = hasDefault || clause.List == nil
			b.at = start
			b.guardTypeClause(s, clause)
			if v, ok := b.info.Implicits[clause].(*types.Var); ok {
				b.declare(v)
				b.define(v, Operand{}, Operand{})
			}
			b.statements(clause.Body)
			b.join(end)
		}
		if !hasDefault {
			b.at = start
			b.join(end)
		}
	})
}

func (b *builder) selectStatement(s *ast.SelectStmt, label string) {
	// Go evaluates every clause's channel and sent value before it chooses a clause.
	for _, clause := range s.Body.List {
		if receive, ok := clause.(*ast.CommClause).Comm.(*ast.AssignStmt); ok {
			b.evaluate(receive.Rhs...)
		} else {
			b.statement(clause.(*ast.CommClause).Comm)
		}
	}
	start := b.at
	b.within(label, none, func(end int) {
		for _, clause := range s.Body.List {
			clause := clause.(*ast.CommClause)
			b.at = start
			b.guardCommunication(clause.Comm)
			b.declareAll(clause.Comm)
			b.assign(targetsOf(clause.Comm), nil)
			b.statements(clause.Body)
			b.join(end)
		}
	})
}
