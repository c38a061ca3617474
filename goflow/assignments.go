package goflow

import (
	"go/ast"
	"go/token"
	"go/types"
	"slices"
)

// assign takes no sources if the values aren't known.
func (b *builder) assign(targets, sources []ast.Expr) {
	isStale := b.mayDisturb(targets...) || b.mayDisturb(sources...)
	b.evaluate(targets...)
	b.evaluate(sources...)
	for index, target := range targets {
		if !b.selectsField(target) {
			continue
		}
		var value Operand
		if len(sources) == len(targets) {
			value = b.peek(sources[index], isStale || len(targets) > 1)
		}
		place := b.pathOf(target)
		if isStale && b.isFragile(place) {
			// Go doesn't say whether its pointers are followed before or after the calls.
			place = path{target}
		}
		b.store(place, value, target.Pos())
	}

	// Go finds every target before it assigns any, so what the paths depend on changes last.
	for _, target := range targets {
		if b.isRelink(target) {
			b.undergo(relinks, target.Pos())
		}
		b.define(b.variableOf(target))
	}
}

// define gives a variable a value that isn't known.
func (b *builder) define(object types.Object) {
	if v, _ := object.(*types.Var); v != nil && b.subject.dependsOn(v) {
		b.step(Step{Kind: Reset})
	}
}

// store gives a value to the mode field of some controller.
func (b *builder) store(place path, value Operand, pos token.Pos) {
	if !slices.ContainsFunc(b.assigned, func(seen path) bool { return slices.Equal(seen, place) }) {
		b.assigned = append(b.assigned, place)
	}
	switch {
	case slices.Equal(place, b.subject):
		if place.isOpaque() {
			b.step(Step{Kind: Reset}) // It may be another controller than last time.
		}
		b.step(Step{Kind: Assign, Place: b.placeOf(pos), Right: value})
	case mayBeSame(place, b.subject):
		// That controller's own flow has the transition. Here it's only a change that may happen.
		next := b.newNode()
		b.edge(next, Step{Kind: Reset, Right: value})
		b.join(next)
	}
}
