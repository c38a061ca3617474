package goflow

import (
	"go/ast"
	"slices"
)

// A finding is one answer that a lookup may give.
type finding struct{ value, isFound *form }

// A way is the steps that a run passes to get any of these findings.
type way struct {
	steps    []Step
	findings []finding
}

// index returns the value of an index expression that has been prepared, and whether that was found.
func (b *builder) index(e *ast.IndexExpr, isStale bool) (value, isFound Operand) {
	if b.formsAt(e.X) == nil {
		return value, isFound
	}
	value.fact, isFound.fact = b.lookUp(b.peek(e.X, isStale).fact, b.peek(e.Index, isStale))
	return b.entryValue(e, value.fact), isFound
}

// lookUp ends the runs in which an index is out of range.
func (b *builder) lookUp(whole *fact, key Operand) (value, isFound *fact) {
	if whole == nil {
		return nil, nil
	}
	var ways []way
	for _, group := range whole.groups() {
		var steps []Step
		if len(group.values) < len(whole.forms) {
			steps = append(steps, whole.among(group.values...))
		}
		if group.form.isCollection() {
			ways = append(ways, b.waysInto(group.form, key, steps)...)
		} else {
			ways = append(ways, way{steps, []finding{{}}})
		}
	}
	for _, known := range []*fact{whole, key.fact} {
		if findings := b.findingsBy(known, ways); findings != nil {
			return split(*known, findings)
		}
	}
	return b.takeWays(ways)
}

// waysInto returns the ways to look a key up in one collection. They all start with the steps.
func (b *builder) waysInto(whole *form, key Operand, steps []Step) (ways []way) {
	add := func(more []Step, entries []entry, mayMiss bool) {
		var findings []finding
		for _, entry := range entries {
			findings = append(findings, finding{entry.value, isTrue})
		}
		if mayMiss && whole.hasGaps() {
			findings = append(findings, finding{b.zeroOf(elementType(whole.shape)), isFalse})
		}
		if findings != nil {
			ways = append(ways, way{slices.Concat(steps, more), findings})
		}
	}
	if !isTestable(key) {
		add(nil, whole.entries, true)
		return ways
	}

	// Keys that have the same value share a way.
	var all []*form
	var vague []entry
	var choices []choice
	positions := map[any]int{}
	for _, one := range whole.entries {
		if !one.key.isConstant() {
			vague = append(vague, one)
			continue
		}
		identity := one.value.identity()
		if b.needsNaming(key, one.key) {
			identity = one.key
		}
		if _, ok := positions[identity]; !ok {
			positions[identity], choices = len(choices), append(choices, choice{entries: []entry{one}})
		}
		chosen := &choices[positions[identity]]
		all, chosen.keys = append(all, one.key), append(chosen.keys, one.key)
	}
	for _, choice := range choices {
		if more, mayPass := b.keyTests(key, choice.keys, nil); mayPass {
			add(more, slices.Concat(choice.entries, vague), false)
		}
	}
	if more, mayPass := b.keyTests(key, all, whole); mayPass {
		add(more, vague, true)
	}
	return ways
}

// A choice is some keys, and the entries that any of them leads to.
type choice struct {
	keys    []*form
	entries []entry
}

// findingsBy returns the finding for each value of a flag, or nil unless that flag alone settles it.
func (b *builder) findingsBy(known *fact, ways []way) []finding {
	if known == nil || ways == nil {
		return nil
	}
	findings, isSettled := make([]finding, len(known.forms)), make([]bool, len(known.forms))
	var inRange []int
	for _, way := range ways {
		if len(way.steps) != 1 || len(way.findings) != 1 || !known.isTestedBy(way.steps[0]) {
			return nil
		}
		for _, value := range way.steps[0].Values {
			if isSettled[value] {
				return nil
			}
			findings[value], isSettled[value], inRange = way.findings[0], true, append(inRange, value)
		}
	}
	if len(inRange) < len(findings) {
		b.step(known.among(inRange...))
	}
	for value := range findings {
		if !isSettled[value] { // No run has this value any more.
			findings[value] = ways[0].findings[0]
		}
	}
	return findings
}

// takeWays branches, and keeps the finding in a new flag.
func (b *builder) takeWays(ways []way) (value, isFound *fact) {
	var findings []finding
	numbers, marks := map[[2]any]int{}, make([][]int, len(ways))
	for index, way := range ways {
		for _, finding := range way.findings {
			identity := [2]any{finding.value.identity(), finding.isFound}
			if _, ok := numbers[identity]; !ok {
				numbers[identity], findings = len(findings), append(findings, finding)
			}
			marks[index] = append(marks[index], numbers[identity])
		}
		slices.Sort(marks[index])
	}
	found := fact{forms: make([]*form, len(findings))}
	if len(findings) > 1 {
		found.flag = b.newLinked()
	}
	start, end := b.at, b.newNode()
	for index, way := range ways {
		b.at = start
		for _, step := range way.steps {
			b.step(step)
		}
		if len(findings) > 1 {
			b.mark(&found, slices.Compact(marks[index])...)
		}
		b.join(end)
	}
	b.at = end
	return split(found, findings)
}

// split takes a finding for each value of a fact's flag.
func split(by fact, findings []finding) (value, isFound *fact) {
	var values, answers []*form
	for _, finding := range findings {
		values, answers = append(values, finding.value), append(answers, finding.isFound)
	}
	by.isWritten = false
	return by.with(values), by.with(answers)
}

// entryValue returns the operand for a part of a table, which may be a mode.
func (b *builder) entryValue(e ast.Expr, known *fact) Operand {
	if known == nil || !b.isModeType(b.typeOf(e)) {
		return Operand{fact: known}
	}
	mode := b.newLinked()
	b.forEachForm(known, func(f *form) {
		var value Operand
		if f.isConstant() {
			value = b.literal(f.mention)
			value.IsEntry = b.isInKeptEntry(e)
		}
		b.set(mode, value)
	})
	mode.fact = known
	return mode
}

// isInKeptEntry is true of r.to and pair[1], whose values were chosen along with the entry and not here.
func (b *builder) isInKeptEntry(e ast.Expr) bool {
	switch e := ast.Unparen(e).(type) {
	case *ast.SelectorExpr:
		return b.isInKeptEntry(e.X)
	case *ast.IndexExpr:
		return b.info.Types[e.Index].Value != nil && b.isInKeptEntry(e.X)
	}
	return b.isPrivate(b.variableOf(e))
}
