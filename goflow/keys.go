package goflow

import (
	"go/ast"
	"go/constant"
	"go/token"
	"go/types"
	"math"
	"slices"
)

// A keySet is some constants, or all the rest of a collection's keys.
type keySet struct {
	identities map[any]bool
	restOf     *form
}

func keySetOf(keys []*form, restOf *form) *keySet {
	set := &keySet{map[any]bool{}, restOf}
	for _, key := range keys {
		set.identities[key.identity()] = true
	}
	return set
}

func (s *keySet) has(key *form) bool {
	if s.restOf == nil {
		return s.identities[key.identity()]
	} else if s.restOf.isMap() {
		return !s.identities[key.identity()]
	}
	index, fits := constant.Int64Val(constant.ToInt(key.value))
	return fits && 0 <= index && index < s.restOf.length && !s.identities[key.identity()]
}

func (s *keySet) size() int64 {
	if s.restOf == nil {
		return int64(len(s.identities))
	} else if s.restOf.isMap() {
		return math.MaxInt64
	}
	return s.restOf.length - int64(len(s.identities))
}

// positionsIn returns the values that stand for the set's keys in a flow.
func (s *keySet) positionsIn(constants []*form) (positions []int) {
	for position, key := range constants {
		if s.has(key) {
			positions = append(positions, position)
		}
	}
	if int64(len(positions)) < s.size() {
		positions = append(positions, Other)
	}
	return positions
}

// A leaf is a key that isn't a struct, or an item of one that is. It has its flag's values by their forms.
type leaf struct {
	Operand
	ofConstant map[any][]int
	ofOthers   []group
}

func newLeaf(key Operand) leaf {
	made := leaf{Operand: key, ofConstant: map[any][]int{}}
	for _, group := range key.fact.groups() {
		if group.form.isConstant() {
			made.ofConstant[group.form.identity()] = group.values
		} else {
			made.ofOthers = append(made.ofOthers, group)
		}
	}
	return made
}

func (l leaf) isMode() bool { return l.Kind == Field || l.Kind == Variable }

func (l leaf) isTestable() bool { return l.isMode() || l.fact != nil }

// valuesFor returns those of the flag's values in which the leaf may be one of the keys.
func (l leaf) valuesFor(keys []*form) (values []int) {
	for _, key := range distinct(keys) {
		values = append(values, l.ofConstant[key.identity()]...)
	}
	for _, group := range l.ofOthers {
		if slices.ContainsFunc(keys, func(key *form) bool { return !group.form.excludes(key) }) {
			values = append(values, group.values...)
		}
	}
	return values
}

// needsNaming is true if a constant only becomes a mode once a variable is found equal to it, and stored.
func (p *modeStage) needsNaming(variable Operand, f *form) bool {
	return variable.Kind == Variable && f.isConstant() && !p.isListed[f.identity()]
}

// keyTests returns the steps that a key passes if it's one of these, or with restOf, if it's none of them.
// A constant that needs naming has to come alone.
func (b *builder) keyTests(key leaf, keys []*form, restOf *form) (steps []Step, mayPass bool) {
	set := keySetOf(keys, restOf)
	if key.fact != nil {
		step := key.fact.among(key.valuesFor(keys)...)
		if restOf != nil {
			step = key.fact.where(func(f *form) bool { return !f.isConstant() || set.has(f) })
		}
		if isConstant := len(key.fact.forms) == 1 && key.ofOthers == nil; isConstant || step.Values == nil {
			return nil, step.Values != nil
		}
		steps = append(steps, step)
	}
	if b.link(key.Operand); restOf == nil && b.needsNaming(key.Operand, keys[0]) {
		steps = append(steps, test(key.Operand, token.EQL, b.literal(keys[0].mention)))
	} else if key.isMode() {
		steps = append(steps, Step{Kind: Among, Left: key.Operand, keys: set})
	}
	return steps, set.size() > 0
}

// examineKeys finds the variables that a fixed table is looked up by, and those that they get their values
// from. One of the field's own type needs no flag, as it's tracked as a mode.
func (p *tableStage) examineKeys() {
	var add func(key ast.Expr, whole *form)
	add = func(key ast.Expr, whole *form) {
		v := p.variableOf(key)
		if !p.isUnshared(v) || !p.zeroOf(v.Type()).isConstant() || p.isModeType(v.Type()) && p.hasOwnType() {
			return
		}
		if !isBool(v.Type()) && !slices.Contains(p.keys[v], whole) {
			p.keys[v] = append(p.keys[v], whole)
			for _, source := range p.sourcesOf(v) {
				add(source, whole)
			}
		}
	}
	p.inspect(func(node ast.Node) {
		if lookup, ok := node.(*ast.IndexExpr); ok {
			for _, whole := range p.collectionsAt(lookup.X) {
				add(lookup.Index, whole)
			}
		}
	})
}

// formsForKey returns each constant that such a variable is known to meet, and a form for all the others.
func (p *tableStage) formsForKey(v *types.Var) []*form {
	if p.keyForms[v] == nil {
		met := slices.Clone(p.formsIn(v))
		for _, whole := range p.keys[v] {
			for _, entry := range whole.entries {
				met = append(met, entry.key)
			}
		}
		met = slices.DeleteFunc(distinct(met), func(f *form) bool { return !f.isConstant() })
		p.keyForms[v] = append(met, &form{noneOf: keySetOf(met, nil)})
	}
	return p.keyForms[v]
}
