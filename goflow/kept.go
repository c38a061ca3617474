package goflow

import (
	"go/types"
	"slices"
)

// This file keeps facts in variables, parameters and results. A variable that's only set once stands for the
// fact that it's given. Any other has a flag of its own.

// formsFor returns the forms for the flag of a variable or a result, or nil if it needs no flag.
func (p *tableStage) formsFor(v *types.Var) []*form {
	switch t := p.keptType(v); {
	case isBool(t):
		return []*form{nil, isFalse, isTrue}
	case isErrorType(t):
		return []*form{p.zeroOf(t), someError}
	case isLostType(t) && p.usageOf(v).meetsNil:
		return []*form{typedNil, noError, someError}
	case isLostType(t):
		return []*form{nil, isFalse, isTrue, noError, someError}
	case p.keys[v] != nil:
		return p.formsForKey(v)
	case p.formsIn(v) != nil:
		return append([]*form{nil}, distinct(append([]*form{p.zeroOf(t)}, p.formsIn(v)...))...)
	}
	return nil
}

// learns is true of a variable whose tests are worth following though its value isn't known. That makes the
// error in `if err != nil { return err }` one that isn't nil, and makes a key pick the same entry twice.
func (p *tableStage) learns(v *types.Var) bool {
	return p.keys[v] != nil || p.usageOf(v).meetsNil && (isErrorType(v.Type()) || isLostType(v.Type()))
}

// convert returns what's still known of a value once it has a variable's type.
func (p *tableStage) convert(value *fact, v *types.Var) *fact {
	t := p.keptType(v)
	mayBeInterface := types.IsInterface(t) || isLostType(t)
	return value.mapped(func(f *form) *form {
		switch {
		case f == bareNil && p.formsFor(v) == nil:
		case f == bareNil && isLostType(t):
			return typedNil
		case f == bareNil:
			return p.zeroOf(t)
		case !mayBeInterface, f == noError, f == someError, isLostType(t) && negated(f) != nil:
			return f
		}
		return nil
	})
}

// keep gives a variable the fact about its new value.
func (b *builder) keep(v *types.Var, value Operand) {
	if !b.canCarryFact(v) {
		return
	}
	slot, known := b.slots[v], b.convert(value.fact, v)
	switch {
	case b.usageOf(v).isReassigned:
		b.record(slot.fact, known)
	case b.learns(v) && (known == nil || slices.Contains(known.forms, nil)):
		slot.fact = b.newFact(b.formsFor(v)...)
		b.record(slot.fact, known)
	default:
		slot.fact = b.lasting(known)
	}
	if !b.usageOf(v).isReassigned && itemTypes(v.Type()) != nil {
		slot.tuple = b.lastingTuple(value.tuple)
	}
	b.slots[v] = slot
}
