package goflow

import "slices"

// A flow's values are modes. But a guard may also pass through a bool, an error or a part of a lookup table.
// A fact follows such a value by a flag, which is a variable of the flow that says which form it has.

// A fact says which forms a value may have. A nil one says nothing.
type fact struct {
	flag      Operand // there's none if the value only has one form
	forms     []*form // for each value of the flag
	isMutable bool    // the flag is that of a variable which may be assigned again
	isWritten bool    // it's a number or a string that comes from no table
}

func only(f *form) *fact {
	if f == nil {
		return nil
	}
	return &fact{forms: []*form{f}}
}

// mapped returns the fact about a value that follows from this one. They share the flag.
func (f *fact) mapped(derive func(*form) *form) *fact {
	if f == nil {
		return nil
	}
	derived := make([]*form, len(f.forms))
	for index, form := range f.forms {
		derived[index] = derive(form)
	}
	return f.with(derived)
}

func (f fact) with(forms []*form) *fact {
	if !slices.ContainsFunc(forms, func(f *form) bool { return f != nil }) {
		return nil
	}
	f.forms = forms
	return &f
}

// A group is the values of a flag that stand for the same form.
type group struct {
	form   *form
	values []int
}

func (f *fact) groups() (groups []group) {
	if f == nil {
		return []group{{nil, []int{0}}}
	}
	positions := map[any]int{}
	for value, form := range f.forms {
		position, isSeen := positions[form.identity()]
		if !isSeen {
			position, groups = len(groups), append(groups, group{form: form})
			positions[form.identity()] = position
		}
		groups[position].values = append(groups[position].values, value)
	}
	return groups
}

// among returns a step that tests the flag. With no flag, that passes unless there are no values.
func (f *fact) among(values ...int) Step {
	if f == nil {
		return Step{Kind: Among, Values: values}
	}
	return Step{Kind: Among, Left: f.flag, Values: values}
}

func (f *fact) isTestedBy(step Step) bool {
	return f.flag.Kind == Variable && step.Left.serial == f.flag.serial
}

func (f *fact) where(passes func(*form) bool) Step {
	var values []int
	for value, form := range f.forms {
		if passes(form) {
			values = append(values, value)
		}
	}
	return f.among(values...)
}

// firstLinked is above the number of any slot.
const firstLinked = 1 << 32

// newLinked returns a variable that's tracked together with the others of its kind. Unlike a slot, it
// outlasts its statement, and tracking drops it after its last use.
func (b *builder) newLinked() Operand {
	b.serials++
	variable := Operand{Kind: Variable, Index: firstLinked + b.serials, serial: b.serials}
	b.link(variable)
	return variable
}

func (b *builder) link(value Operand) {
	if value.Kind != Variable {
		return
	}
	if b.flow.Linked == nil {
		b.flow.Linked = map[int]struct{}{}
	}
	b.flow.Linked[value.Index] = struct{}{}
}

func (b *builder) newFact(forms ...*form) *fact {
	if forms == nil {
		return nil
	}
	return &fact{flag: b.newLinked(), forms: forms}
}

// mark gives a flag any of the values.
func (b *builder) mark(f *fact, values ...int) {
	b.step(Step{Kind: Set, Left: f.flag})
	if len(values) < len(f.forms) {
		b.step(f.among(values...))
	}
}

// forEachForm builds a branch for each form that a value may have, and then joins them.
func (b *builder) forEachForm(f *fact, build func(*form)) {
	groups := f.groups()
	if len(groups) == 1 {
		build(groups[0].form)
		return
	}
	start, end := b.at, b.newNode()
	for _, group := range groups {
		b.at = start
		b.step(f.among(group.values...))
		build(group.form)
		b.join(end)
	}
}

// record sets the target's flag to the source's form. A target that has no nil form for the rest has to
// have a form for every value that it can be given.
func (b *builder) record(target, source *fact) {
	if target == nil {
		return
	}
	values := map[any]int{}
	for value, form := range target.forms {
		values[form.identity()] = value
	}
	b.forEachForm(source, func(f *form) {
		if value, ok := values[f.identity()]; ok {
			b.mark(target, value)
		} else if rest := slices.Index(target.forms, nil); rest >= 0 {
			b.mark(target, rest)
		} else {
			b.step(Step{Kind: Set, Left: target.flag})
		}
	})
}

// lasting returns a fact that still holds after any variable is assigned.
func (b *builder) lasting(f *fact) *fact {
	if f == nil || !f.isMutable {
		return f
	}
	copied := b.newFact(f.forms...)
	b.record(copied, f)
	return copied
}

// decide returns the fact about a bool, given a function that branches on it.
func (b *builder) decide(branch func(yes, no int)) *fact {
	no, yes, end := b.newNode(), b.newNode(), b.newNode()
	branch(yes, no)
	answer := b.newFact(isFalse, isTrue)
	for value, node := range []int{no, yes} {
		b.at = node
		b.mark(answer, value)
		b.join(end)
	}
	return answer
}

// branchOn adds both edges even if no run can take one, so that a fact never changes a row's conditions.
func (b *builder) branchOn(answer *fact, yes, no int) {
	if answer == nil {
		b.edge(yes, Step{Kind: Pass})
		b.edge(no, Step{Kind: Pass})
		return
	}
	b.edge(yes, answer.where(func(f *form) bool { return f != isFalse }))
	b.edge(no, answer.where(func(f *form) bool { return f != isTrue }))
}
