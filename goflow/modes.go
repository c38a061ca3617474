package goflow

import (
	"cmp"
	"fmt"
	"go/ast"
	"go/constant"
	"go/token"
	"go/types"
	"slices"
)

// A Constant is one value that the field may hold.
type Constant struct {
	Names       []string // the first is the one to show
	IsTentative bool     // it's only a mode if some run stores it
}

// A mention is a constant as the code spells it in one place.
type mention struct {
	value      constant.Value
	name       string // empty for a literal or an expression
	isForOther bool   // only another controller uses it here
}

func (p *sourceStage) mentionIn(e ast.Expr) (mention, bool) {
	found := mention{value: p.info.Types[e].Value, isForOther: p.isForOther[e]}
	if ident, ok := ast.Unparen(e).(*ast.Ident); ok {
		found.name = ident.Name
	}
	isConstant := found.value != nil && found.value.Kind() != constant.Unknown
	return found, isConstant && p.isModeType(p.typeOf(e))
}

// declaredModes returns the package's constants of the field's own type, in source order.
func (p *program) declaredModes() []mention {
	if !p.hasOwnType() {
		return nil
	}
	var declared []*types.Const
	for _, name := range p.pkg.Scope().Names() {
		c, ok := p.pkg.Scope().Lookup(name).(*types.Const)
		if ok && p.isModeType(c.Type()) && c.Val().Kind() != constant.Unknown {
			declared = append(declared, c)
		}
	}
	slices.SortFunc(declared, func(a, b *types.Const) int { return cmp.Compare(a.Pos(), b.Pos()) })
	var modes []mention
	for _, c := range declared {
		modes = append(modes, mention{value: c.Val(), name: c.Name()})
	}
	return modes
}

// importedModes returns the names of the declared modes whose values depend on an import.
func (p *program) importedModes() (names []string) {
	var values []ast.Expr // A constant with no value repeats the one before it.
	p.inspect(func(node ast.Node) {
		spec, ok := node.(*ast.ValueSpec)
		if !ok || !p.hasOwnType() {
			return
		}
		if spec.Values != nil {
			values = spec.Values
		}
		for index, name := range spec.Names {
			c, ok := p.info.Defs[name].(*types.Const)
			if !ok || c.Val().Kind() != constant.Unknown || c.Parent() != p.pkg.Scope() {
				continue
			}
			// go/types gives Mode(hw.Heat) no type.
			conversion, isCall := ast.Unparen(values[index]).(*ast.CallExpr)
			if p.isModeType(c.Type()) || isCall && p.isModeType(p.typeOf(conversion.Fun)) {
				names = append(names, c.Name())
			}
		}
	})
	return names
}

// listedModes returns the declared and the used modes, apart from those with an excluded name.
func (p *program) listedModes(excluded []string) ([]mention, error) {
	modes, imported := append(p.declaredModes(), p.usedModes()...), p.importedModes()
	for _, name := range imported {
		if !slices.Contains(excluded, name) {
			return nil, fmt.Errorf("the value of %s is imported, so the package isn't self-contained", name)
		}
	}
	for _, name := range excluded {
		if !slices.Contains(imported, name) && !slices.ContainsFunc(modes, func(m mention) bool { return m.name == name }) {
			return nil, fmt.Errorf("%s can't be excluded, as it isn't one of the modes", name)
		}
	}
	return slices.DeleteFunc(modes, func(m mention) bool { return slices.Contains(excluded, m.name) }), nil
}

// literal returns the operand for a constant.
func (p *program) literal(m mention) Operand {
	p.mentions = append(p.mentions, m)
	return Operand{Kind: Literal, Index: len(p.mentions) - 1}
}

func (p *program) zero() Operand { return p.literal(mention{value: p.zeroValue()}) }

// storedConstants returns the constants that the flows' assignments may get, even through variables.
// That includes those that such a variable is tested for, unless they're excluded. storesAny says that
// one may get a value that isn't a constant.
func (p *program) storedConstants(flows []Flow, excluded []string) (stored []mention, storesAny bool) {
	var pending []Operand
	sources := map[int][]Operand{}
	tested := func(variable, value Operand) {
		if variable.Kind == Variable && value.Kind == Literal && !slices.Contains(excluded, p.mentions[value.Index].name) {
			sources[variable.serial] = append(sources[variable.serial], value)
		}
	}
	for _, flow := range flows {
		for _, edge := range flow.Edges {
			if edge.Kind == Assign {
				pending = append(pending, edge.Right)
			} else if edge.Kind == Set {
				sources[edge.Left.serial] = append(sources[edge.Left.serial], edge.Right)
			} else if edge.Kind == Test && edge.Relation == token.EQL {
				tested(edge.Left, edge.Right)
				tested(edge.Right, edge.Left)
			}
		}
	}
	for ; len(pending) > 0; pending = pending[1:] {
		if operand := pending[0]; operand.Kind == Literal {
			stored = append(stored, p.mentions[operand.Index])
		} else if operand.Kind == Variable {
			pending = append(pending, sources[operand.serial]...)
			delete(sources, operand.serial)
		} else {
			storesAny = true
		}
	}
	return stored, storesAny
}

// numberConstants returns the listed and the stored constants in rising order, and makes the flows
// refer to them by their positions.
func (p *program) numberConstants(listed, stored []mention, flows []Flow) []Constant {
	constants, values := rank(slices.Concat(listed, stored))

	// A variable may start as zero or as a marker, and be given a real mode before it's stored.
	for index := range constants {
		constants[index].IsTentative = true
	}
	for _, mode := range listed {
		position, _ := slices.BinarySearchFunc(values, mode.value, compareValues)
		constants[position].IsTentative = false
	}

	var forms []*form
	for _, value := range values {
		forms = append(forms, constantForm(mention{value: value}))
	}
	for _, flow := range flows {
		for index := range flow.Edges {
			if keys := flow.Edges[index].keys; keys != nil {
				flow.Edges[index].Values = keys.positionsIn(forms)
			}
			for _, operand := range []*Operand{&flow.Edges[index].Left, &flow.Edges[index].Right} {
				if operand.Kind != Literal {
					continue
				}
				position, found := slices.BinarySearchFunc(values, p.mentions[operand.Index].value, compareValues)
				if operand.Index = position; !found {
					operand.Index = Other
				}
			}
		}
	}
	return constants
}

// rank returns a Constant for each value, in rising order.
func rank(mentions []mention) (constants []Constant, values []constant.Value) {
	slices.SortStableFunc(mentions, func(a, b mention) int { return compareValues(a.value, b.value) })
	for len(mentions) > 0 {
		value := mentions[0].value
		var names []string
		for ; len(mentions) > 0 && compareValues(mentions[0].value, value) == 0; mentions = mentions[1:] {
			if name := mentions[0].name; name != "" && !slices.Contains(names, name) {
				names = append(names, name)
			}
		}
		constants = append(constants, Constant{Names: append(names, value.ExactString())})
		values = append(values, value)
	}
	return constants, values
}

func compareValues(a, b constant.Value) int {
	switch {
	case constant.Compare(a, token.LSS, b):
		return -1
	case constant.Compare(b, token.LSS, a):
		return 1
	}
	return 0
}
