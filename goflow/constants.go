package goflow

import (
	"go/constant"
	"go/token"
	"slices"
)

// While the flows are built, each constant in them is a mention. This file then numbers those that may be modes.

// A Constant is one value that the field may hold.
type Constant struct {
	Names       []string // the first is the one to show
	IsTentative bool     // it's only a mode if some run stores it
}

// literal returns the operand for a constant.
func (p *flowStage) literal(m mention) Operand {
	p.mentions = append(p.mentions, m)
	return Operand{Kind: Literal, Index: len(p.mentions) - 1}
}

func (p *flowStage) zero() Operand { return p.literal(mention{value: p.zeroValue()}) }

// storedConstants returns the constants that the flows' assignments may get, even through variables.
// That includes those that such a variable is tested for, unless they're excluded. storesAny says that
// one may get a value that isn't a constant.
func (p *flowStage) storedConstants(flows []Flow) (stored []mention, storesAny bool) {
	var pending []Operand
	sources := map[int][]Operand{}
	tested := func(variable, value Operand) {
		if variable.Kind == Variable && value.Kind == Literal && !slices.Contains(p.excluded, p.mentions[value.Index].name) {
			sources[variable.serial] = append(sources[variable.serial], value)
		}
	}
	for _, flow := range flows {
		for _, edge := range flow.Edges {
			if edge.Kind == Assign {
				pending = append(pending, edge.Right)
			} else if edge.Kind == Set {
				sources[edge.Left.serial] = append(sources[edge.Left.serial], edge.Right)
			} else if edge.Kind == Test && edge.Relation == token.EQL {
				tested(edge.Left, edge.Right)
				tested(edge.Right, edge.Left)
			}
		}
	}
	for ; len(pending) > 0; pending = pending[1:] {
		if operand := pending[0]; operand.Kind == Literal {
			stored = append(stored, p.mentions[operand.Index])
		} else if operand.Kind == Variable {
			pending = append(pending, sources[operand.serial]...)
			delete(sources, operand.serial)
		} else {
			storesAny = true
		}
	}
	return stored, storesAny
}

// numberConstants returns the listed and the stored constants in rising order, and makes the flows
// refer to them by their positions.
func (p *flowStage) numberConstants(listed, stored []mention, flows []Flow) []Constant {
	constants, values := rank(slices.Concat(listed, stored))

	// A variable may start as zero or as a marker, and be given a real mode before it's stored.
	for index := range constants {
		constants[index].IsTentative = true
	}
	for _, mode := range listed {
		position, _ := slices.BinarySearchFunc(values, mode.value, compareValues)
		constants[position].IsTentative = false
	}

	var forms []*form
	for _, value := range values {
		forms = append(forms, constantForm(mention{value: value}))
	}
	for _, flow := range flows {
		for index := range flow.Edges {
			if keys := flow.Edges[index].keys; keys != nil {
				flow.Edges[index].Values = keys.positionsIn(forms)
			}
			for _, operand := range []*Operand{&flow.Edges[index].Left, &flow.Edges[index].Right} {
				if operand.Kind != Literal {
					continue
				}
				position, found := slices.BinarySearchFunc(values, p.mentions[operand.Index].value, compareValues)
				if operand.Index = position; !found {
					operand.Index = Other
				}
			}
		}
	}
	return constants
}

// rank returns a Constant for each value, in rising order.
func rank(mentions []mention) (constants []Constant, values []constant.Value) {
	slices.SortStableFunc(mentions, func(a, b mention) int { return compareValues(a.value, b.value) })
	for len(mentions) > 0 {
		value := mentions[0].value
		var names []string
		for ; len(mentions) > 0 && compareValues(mentions[0].value, value) == 0; mentions = mentions[1:] {
			if name := mentions[0].name; name != "" && !slices.Contains(names, name) {
				names = append(names, name)
			}
		}
		constants = append(constants, Constant{Names: append(names, value.ExactString())})
		values = append(values, value)
	}
	return constants, values
}

func compareValues(a, b constant.Value) int {
	switch {
	case constant.Compare(a, token.LSS, b):
		return -1
	case constant.Compare(b, token.LSS, a):
		return 1
	}
	return 0
}
