package goflow

import (
	"go/ast"
	"go/token"
	"go/types"
	"slices"
)

// An update is one of the changes that a statement makes at once.
type update struct {
	value Operand
	apply func(Operand)
}

// assign takes no sources if the values aren't known.
func (b *builder) assign(targets, sources []ast.Expr) {
	meanwhile := b.effectsIn(targets...) | b.effectsIn(sources...)
	b.evaluate(targets...)
	isKept := slices.ContainsFunc(targets, func(target ast.Expr) bool { return b.canCarryFact(b.variableOf(target)) })
	b.assignValues(targets, sources, b.operands(sources, len(targets), b.isDisturbedBy(meanwhile), isKept), meanwhile)
}

// assignValues takes targets and sources that have been evaluated, with these effects.
func (b *builder) assignValues(targets, sources []ast.Expr, values []Operand, meanwhile effect) {
	isStale := b.isDisturbedBy(meanwhile)
	for _, target := range targets {
		b.part(b.movesBy(target))
	}

	// Go finds every target before it assigns any, so what the paths depend on changes last.
	var stores, variables []update
	for index, target := range targets {
		var source ast.Expr
		if len(sources) == len(targets) {
			source = sources[index]
		}
		stores = append(stores, b.storeUpdates(target, source, values[index], meanwhile)...)
		if v := b.variableOf(target); v != nil {
			var mode Operand
			if b.subject.startsAt(v) && !slices.ContainsFunc(targets, b.isSubjectsKey) {
				mode = b.modeWithin(source, b.subject[1:], isStale)
			}
			variables = append(variables, b.variableUpdates(v, values[index], mode)...)
		}
	}
	updates := append(stores, variables...)
	if len(updates) > 1 {
		for index := range updates {
			updates[index].value = b.snapshot(updates[index].value)
		}
	}
	for _, update := range updates {
		update.apply(update.value)
	}
	if len(targets) == 1 && !isStale && b.holdsSubject(targets[0]) {
		return // Any pointer that it set leads to the mode that was just stored.
	}
	for _, target := range targets {
		b.undergo(b.movesBy(target), target.Pos())
	}
}

func (b *builder) isSubjectsKey(target ast.Expr) bool {
	v := b.variableOf(target)
	return v != nil && b.subject.isIndexedBy(v)
}

// holdsSubject reports whether assigning to the target sets the subject, and can't move the target.
func (b *builder) holdsSubject(target ast.Expr) bool {
	return slices.ContainsFunc(b.routesOverwritten(target, nil), func(route path) bool {
		place := b.pathOf(target)
		return !b.isFragile(place) && b.movesOf(place)&b.cellsWritten(target) == 0 && b.isSubject(place.then(route...))
	})
}

// variableUpdates gives a variable a value. If the subject's path depends on the variable, it then
// names another controller, which is in the given mode.
func (b *builder) variableUpdates(v *types.Var, value, mode Operand) (updates []update) {
	if b.isUnshared(v) {
		updates = append(updates, update{value, func(value Operand) { b.give(v, value) }})
	}
	if b.subject.dependsOn(v) {
		updates = append(updates, update{mode, b.reset})
	}
	return updates
}

// define is variableUpdates for a variable that changes alone.
func (b *builder) define(v *types.Var, value, mode Operand) {
	for _, update := range b.variableUpdates(v, value, mode) {
		update.apply(update.value)
	}
}

func (b *builder) defineZero(v *types.Var) {
	var mode Operand
	if b.subject.startsAt(v) {
		mode = b.zeroWithin(b.subject[1:])
	}
	zero := b.zero()
	if b.formsFor(v) != nil {
		zero.fact = only(b.zeroOf(v.Type()))
	}
	b.define(v, zero, mode)
}

// give sets all that's followed of a variable.
func (b *builder) give(v *types.Var, value Operand) {
	if slot := b.slots[v]; slot.Kind == Variable {
		b.set(slot, value)
	}
	b.keep(v, value)
}

// set links a copy of a linked variable too, so that an entry's modes stay together wherever they're kept.
func (b *builder) set(slot, value Operand) {
	if _, isLinked := b.flow.Linked[value.Index]; isLinked && value.Kind == Variable {
		b.link(slot)
	}
	b.step(Step{Kind: Set, Left: slot, Right: value})
}

func (b *builder) reset(mode Operand) { b.step(Step{Kind: Reset, Right: mode}) }

// snapshot returns an operand that keeps the current value, whatever is assigned next.
func (b *builder) snapshot(value Operand) Operand {
	value.fact, value.tuple = b.lasting(value.fact), b.lastingTuple(value.tuple)
	if value.Kind != Field && value.Kind != Variable {
		return value
	}
	slot := b.newSlot()
	b.set(slot, value)
	slot.fact = value.fact
	return slot
}

// newSlot returns a variable of the flow. Its number is used again once its statement has ended.
func (b *builder) newSlot() Operand {
	b.slotCount++
	b.slotsTouched = max(b.slotsTouched, b.slotCount)
	b.serials++
	return Operand{Kind: Variable, Index: b.slotCount - 1, serial: b.serials}
}

// release ends a statement, given the counts from before it. Its variables are emptied, or else their
// constants would pile up in all the code that follows.
func (b *builder) release(slotCount, slotsTouched int) {
	for index := slotCount; index < b.slotsTouched; index++ {
		b.set(Operand{Kind: Variable, Index: index}, Operand{})
	}
	b.slotCount, b.slotsTouched = slotCount, max(b.slotsTouched, slotsTouched)
}

// declare gives a slot to a variable, if it can hold a mode and all of its changes can be seen. It may
// give it a flag too.
func (b *builder) declare(v *types.Var) {
	if !b.isUnshared(v) {
		return
	}
	var slot Operand
	if b.isModeType(v.Type()) {
		slot = b.newSlot()
	}
	if b.usageOf(v).isReassigned && b.canCarryFact(v) {
		if slot.fact = b.newFact(b.formsFor(v)...); slot.fact != nil {
			slot.fact.isMutable = true
		}
	}
	b.slots[v] = slot
}

// declareAll declares the variables that a statement introduces.
func (b *builder) declareAll(s ast.Stmt) {
	names := targetsOf(s)
	for _, spec := range variableSpecs(s) {
		names = append(names, namesOf(spec)...)
	}
	for _, name := range names {
		if ident, ok := name.(*ast.Ident); ok && b.info.Defs[ident] != nil {
			b.declare(b.variableOf(ident))
		}
	}
}

// store gives a value to the mode field of some controller.
func (b *builder) store(place path, owner owner, value Operand, pos token.Pos) {
	index := slices.IndexFunc(b.assigned, func(seen subject) bool { return slices.Equal(seen.place, place) })
	if index < 0 {
		index, b.assigned = len(b.assigned), append(b.assigned, subject{place: place})
	}
	seen := &b.assigned[index]
	seen.owner, seen.includesOther = seen.owner|owner, seen.includesOther || owner == other
	if owner == either && b.subject == nil {
		b.unattributed = append(b.unattributed, b.placeOf(pos))
	}
	switch {
	case owner == other && b.owner == named: // It can't be the subject, however alike their paths are.
	case owner == other && b.owner == either && slices.Equal(place, b.goal),
		!slices.Equal(place, b.goal) && b.isSubject(place): // Its transition is in another flow.
		b.reset(value)
	case slices.Equal(place, b.goal):
		if place.isOpaque() {
			b.reset(Operand{}) // It may be another controller than last time.
		}
		b.step(Step{Kind: Assign, Place: b.placeOf(pos), Calls: b.calls, Right: value})
		if value.Kind == Variable && b.flow.Linked != nil { // A fact may stand for several of its values.
			b.step(test(Operand{Kind: Field}, token.EQL, value))
		}
	case mayBeSame(b.now(place), b.subject):
		// That controller's own flow has the transition. Here it's only a change that may happen.
		next := b.newNode()
		b.edge(next, Step{Kind: Reset, Right: value})
		b.join(next)
	}
}
