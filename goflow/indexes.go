package goflow

import (
	"go/ast"
	"go/types"
	"slices"
)

// An element's index is a constant's text, an unseen name of an import, or one of these. Two that are written
// alike are equal.
type (
	// A reading is the value at a path, which is kept as a list so that it can be compared.
	reading struct{ before, last any }

	operation struct {
		operator    string
		left, right any
	}
)

func readingOf(place path) (value any) {
	for _, step := range place {
		value = reading{value, step}
	}
	return value
}

func (r reading) place() path {
	if before, ok := r.before.(reading); ok {
		return append(before.place(), r.last)
	}
	return path{r.last}
}

// mapReadings replaces each place that a step's index reads.
func mapReadings(step any, replace func(path) path) any {
	switch step := step.(type) {
	case element:
		return element{mapReadings(step.index, replace)}
	case operation:
		return operation{step.operator, mapReadings(step.left, replace), mapReadings(step.right, replace)}
	case reading:
		return readingOf(replace(step.place()))
	}
	return step
}

// readings returns the places that the path's own indexes read.
func (p path) readings() (places []path) {
	for _, step := range p {
		mapReadings(step, func(place path) path {
			places = append(places, place)
			return place
		})
	}
	return places
}

func (p path) isIndexedBy(v *types.Var) bool {
	return slices.ContainsFunc(p.readings(), func(place path) bool { return place.dependsOn(v) })
}

// indexOf fails unless the expression has the same value until one of its cells is written.
func (b *builder) indexOf(e ast.Expr) (index any, ok bool) {
	if value := b.info.Types[e].Value; value != nil {
		return value.ExactString(), true
	}
	switch e := ast.Unparen(e).(type) {
	case *ast.BinaryExpr:
		left, isLeftKnown := b.indexOf(e.X)
		right, isRightKnown := b.indexOf(e.Y)
		return operation{e.Op.String(), left, right}, isLeftKnown && isRightKnown
	case *ast.CallExpr:
		if b.info.Types[e.Fun].IsType() || b.callsLen(e) && isSlice(b.typeOf(e.Args[0])) {
			operand, ok := b.indexOf(e.Args[0])
			isCopy := !b.callsLen(e) && isSlice(b.typeOf(e.Args[0])) // As in string(bytes), whose elements may change.
			return operation{types.ExprString(e.Fun), operand, nil}, ok && !isCopy
		}
	case *ast.SelectorExpr:
		if b.packageOf(e) != "" {
			return unseen{b.packageOf(e) + "." + e.Sel.Name}, true
		}
	}
	place := b.pathOf(e)
	mayBeOwnStruct := b.lostMakeup(e)&ownType != 0 && b.cellsRead(place) != 0
	return readingOf(place), !place.isOpaque() && !mayBeOwnStruct
}
