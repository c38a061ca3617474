package goflow

import (
	"go/ast"
	"go/token"
	"go/types"
	"slices"
)

// A tuple is a struct or an array that's written out to be looked up, as edge{t.mode, m} is.
type tuple struct {
	shape types.Type
	items []Operand
}

// tupleItems returns nil unless a literal has the type of some table's keys or entries. An item that's left
// out is nil.
func (p *tableStage) tupleItems(literal *ast.CompositeLit) []ast.Expr {
	t := p.typeOf(literal)
	isSame := func(other types.Type) bool { return types.Identical(t, other) }
	if !slices.ContainsFunc(p.tupleTypes, isSame) || p.holdsField(t) {
		return nil
	}
	items := make([]ast.Expr, len(itemTypes(t)))
	structure, isStruct := t.Underlying().(*types.Struct)
	for index := range items {
		if isStruct && structure.Field(index).Name() == "_" {
			return nil // Go doesn't compare it.
		} else if isStruct {
			items[index] = elementFor(literal, structure, structure.Field(index).Name())
		} else if index < len(literal.Elts) {
			items[index] = literal.Elts[index]
		}
		if _, isKeyed := items[index].(*ast.KeyValueExpr); isKeyed {
			return nil
		}
	}
	return items
}

// tupleOf takes a literal that has been prepared.
func (b *builder) tupleOf(literal *ast.CompositeLit, isStale bool) *tuple {
	written := b.tupleItems(literal)
	if written == nil {
		return nil
	}
	whole := &tuple{b.typeOf(literal), make([]Operand, len(written))}
	for index, t := range itemTypes(whole.shape) {
		switch item := &whole.items[index]; {
		case !b.zeroOf(t).isConstant() && itemTypes(t) == nil:
		case written[index] == nil:
			*item = b.entryOfType(t, only(b.zeroOf(t)), false)
		default:
			if *item = b.peek(written[index], isStale); item.Kind == Field {
				*item = b.lastingItem(*item)
			}
		}
	}
	return whole
}

// lastingTuple returns a tuple that keeps the current items, whatever is assigned next.
func (b *builder) lastingTuple(t *tuple) *tuple {
	if t == nil {
		return nil
	}
	kept := &tuple{shape: t.shape}
	for _, item := range t.items {
		kept.items = append(kept.items, b.lastingItem(item))
	}
	return kept
}

func (b *builder) lastingItem(item Operand) Operand {
	kept := item
	if item.Kind == Field || item.Kind == Variable && !item.isSetOnce {
		kept = b.newLinked()
		b.set(kept, item)
	}
	kept.fact, kept.tuple = b.lasting(item.fact), b.lastingTuple(item.tuple)
	return kept
}

// item returns a field of a struct, or an element of an array.
func (p *tableStage) item(whole *form, index int) *form {
	if !whole.isCollection() {
		return whole.member(index)
	}
	for _, entry := range whole.entries {
		if mayHold(entry.key, token.EQL, numberForm(int64(index))) {
			return entry.value
		}
	}
	return p.zeroOf(elementType(whole.shape))
}

func (p *tableStage) itemOf(whole Operand, index int) Operand {
	if whole.tuple != nil {
		return whole.tuple.items[index]
	}
	return Operand{fact: whole.fact.mapped(func(f *form) *form { return p.item(f, index) })}
}

// leavesOf takes a value apart, as far as its type goes.
func leavesOf[V any](whole V, t types.Type, item func(V, int) V) (leaves []V) {
	for index, inner := range itemTypes(t) {
		leaves = append(leaves, leavesOf(item(whole, index), inner, item)...)
	}
	if leaves == nil {
		return []V{whole}
	}
	return leaves
}

// compareItems tests whether two values of the tuple's type are equal.
func (b *builder) compareItems(left, right Operand, shape types.Type, equal, unequal int) {
	for index, t := range itemTypes(shape) {
		sides := []Operand{b.itemOf(left, index), b.itemOf(right, index)}
		for at, side := range sides {
			if side.Kind == Unknown && side.tuple == nil {
				sides[at] = b.entryOfType(t, side.fact, true)
			}
		}
		next := b.newNode()
		b.compare(sides[0], token.EQL, sides[1], next, unequal)
		b.at = next
	}
	b.join(equal)
}
