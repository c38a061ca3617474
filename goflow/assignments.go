package goflow

import (
	"go/ast"
	"go/token"
	"go/types"
	"slices"
)

// assign takes no sources if the values aren't known.
func (b *builder) assign(targets, sources []ast.Expr) {
	isStale := b.disturbs(targets...) || b.disturbs(sources...)
	b.evaluate(targets...)
	b.evaluate(sources...)
	for index, target := range targets {
		if !b.selectsField(target) {
			continue
		}
		var value Operand
		if len(sources) == len(targets) {
			value = b.peek(sources[index], isStale || len(targets) > 1)
		}
		b.store(b.pathOf(target), value, target.Pos())
	}

	// Go finds every target before it assigns any, so what the paths depend on changes last.
	for _, target := range targets {
		if v := b.variableOf(target); v != nil && b.subject.dependsOn(v) {
			b.step(Step{Kind: Reset})
		} else if !b.isPrivate(v) && !b.selectsField(target) && b.isFragile(b.subject) {
			b.forget(target.Pos())
		}
	}
}

// define gives a variable a value that isn't known.
func (b *builder) define(object types.Object) {
	if v, ok := object.(*types.Var); ok && b.subject.dependsOn(v) {
		b.step(Step{Kind: Reset})
	}
}

// store gives a value to the mode field of some controller.
func (b *builder) store(place path, value Operand, pos token.Pos) {
	if !slices.ContainsFunc(b.assigned, func(seen path) bool { return slices.Equal(seen, place) }) {
		b.assigned = append(b.assigned, place)
	}
	switch {
	case slices.Equal(place, b.subject):
		if place.isOpaque() {
			b.step(Step{Kind: Reset}) // It may be another controller than last time.
		}
		b.step(Step{Kind: Assign, Place: b.placeOf(pos), Right: value})
	case mayBeSame(place, b.subject):
		// That controller's own flow has the transition. Here it's only a change that may happen.
		next := b.newNode()
		b.edge(next, Step{Kind: Reset, Right: value})
		b.join(next)
	}
}
