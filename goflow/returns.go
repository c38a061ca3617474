package goflow

import (
	"go/ast"
	"go/types"
	"slices"
)

// body builds the current frame's routine, whose parameters have their values already.
func (b *builder) body(want outcome) {
	for _, result := range resultsOf(b.routine.signature) {
		if result.Name() != "" {
			b.declare(result)
			b.defineZero(result)
		}
	}
	b.outcome = outcome{slots: want.slots, isCondition: want.isCondition, yes: b.newNode(), no: b.newNode()}
	atEnd := b.effectsAtReturn(b.routine)
	if atEnd&recovers != 0 {
		// It may return from a panic at any point, with whatever it has done by then.
		start := b.at
		b.undergo(b.routine.effects, b.routine.body.Rbrace)
		b.deliver(nil)
		b.at = start
	}
	b.statement(b.routine.body)
	if b.routine.signature.Results().Len() == 0 {
		b.deliver(nil)
	}

	finish := func(from, to int) {
		b.at = from
		b.undergo(atEnd, b.routine.body.Rbrace)
		b.unpin()
		b.join(to)
	}
	finish(b.outcome.yes, want.yes)
	if want.isCondition {
		finish(b.outcome.no, want.no)
	}
}

// effectsAtReturn returns what deferred calls and unfinished iterators may do after a return.
func (p *effectStage) effectsAtReturn(r *routine) (all effect) {
	walkOutsideLiterals(r.body, func(node ast.Node) {
		switch node := node.(type) {
		case *ast.DeferStmt:
			all |= p.effectsOf(node.Call)
			if p.mayRecoverOutside(node.Call) {
				all |= recovers
			}
		case *ast.RangeStmt:
			all |= p.iteratorEffects(node)
		}
	})
	return all
}

func (b *builder) returnStatement(s *ast.ReturnStmt) {
	results := resultsOf(b.routine.signature)
	switch {
	case slices.ContainsFunc(results, func(v *types.Var) bool { return !b.isUnshared(v) }):
		// A deferred closure may still change a named result.
		b.evaluate(s.Results...)
		b.deliver(nil)
	case b.outcome.isCondition && s.Results != nil:
		b.branch(s.Results[0], b.outcome.yes, b.outcome.no)
	case s.Results != nil:
		wantsFacts := slices.ContainsFunc(b.outcome.slots, func(slot Operand) bool { return slot.fact != nil })
		b.deliver(b.operands(s.Results, len(results), b.mayDisturb(s.Results...), wantsFacts))
	default:
		var values []Operand
		for _, result := range results {
			values = append(values, b.slots[result])
		}
		b.deliver(values)
	}
	b.stop()
}

// deliver hands the results to the caller. It takes nil if they aren't known.
func (b *builder) deliver(values []Operand) {
	if values == nil {
		values = make([]Operand, b.routine.signature.Results().Len())
	}
	for index, slot := range b.outcome.slots {
		if slot.Kind == Variable {
			b.set(slot, values[index])
		}
		if slot.fact != nil {
			b.record(slot.fact, b.convert(values[index].fact, b.routine.signature.Results().At(index)))
		}
	}
	if b.outcome.isCondition {
		b.branchOn(values[0].fact, b.outcome.yes, b.outcome.no)
	} else {
		b.join(b.outcome.yes)
	}
}
