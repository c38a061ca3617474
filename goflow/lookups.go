package goflow

import (
	"go/ast"
	"go/types"
	"slices"
)

// A finding is one answer that a lookup may give.
type finding struct{ value, isFound *form }

// An alternative is the steps that a run passes to get any of these findings.
type alternative struct {
	steps    []Step
	findings []finding
}

// index returns the value of an index expression that has been prepared, and whether that was found.
func (b *builder) index(e *ast.IndexExpr, isStale bool) (value, isFound Operand) {
	if b.formsAt(e.X) == nil {
		return value, isFound
	}
	value.fact, isFound.fact = b.lookUp(b.peek(e.X, isStale).fact, b.peek(e.Index, isStale))
	return b.entryValue(e, value.fact), isFound
}

// lookUp ends the runs in which an index is out of range.
func (b *builder) lookUp(whole *fact, key Operand) (value, isFound *fact) {
	if whole == nil {
		return nil, nil
	}
	var alternatives []alternative
	for _, group := range whole.groups() {
		var steps []Step
		if len(group.values) < len(whole.forms) {
			steps = append(steps, whole.among(group.values...))
		}
		if group.form.isCollection() {
			alternatives = append(alternatives, b.alternativesIn(group.form, key, steps)...)
		} else {
			alternatives = append(alternatives, alternative{steps, []finding{{}}})
		}
	}
	for _, known := range []*fact{whole, key.fact} {
		if findings := b.findingsBy(known, alternatives); findings != nil {
			return split(*known, findings)
		}
	}
	return b.takeAlternatives(alternatives)
}

// A candidate is an entry, with the leaves of its key that are still to be matched.
type candidate struct {
	leaves    []*form
	value     *form
	isCertain bool // the others are known to have matched
}

// alternativesIn returns those for looking a key up in one collection. They all start with the steps.
func (b *builder) alternativesIn(whole *form, key Operand, steps []Step) []alternative {
	t := keyType(whole.shape)
	candidates := make([]candidate, len(whole.entries))
	for index, entry := range whole.entries {
		candidates[index] = candidate{leavesOf(entry.key, t, b.item), entry.value, true}
	}
	var leaves []leaf
	for _, item := range leavesOf(key, t, b.itemOf) {
		leaves = append(leaves, newLeaf(item))
	}
	return b.match(whole, leaves, candidates, steps)
}

// match goes through a key one leaf at a time.
func (b *builder) match(whole *form, leaves []leaf, candidates []candidate, steps []Step) (found []alternative) {
	if len(leaves) == 0 {
		return b.conclude(whole, candidates, steps)
	}
	var all []*form
	choices, vague := b.choicesAmong(candidates, leaves[0])
	for _, choice := range choices {
		all = append(all, choice.keys...)
		if more, mayPass := b.keyTests(leaves[0], choice.keys, nil); mayPass {
			left := slices.Concat(choice.candidates, vague)
			found = append(found, b.match(whole, leaves[1:], left, slices.Concat(steps, more))...)
		}
	}
	if more, mayPass := b.keyTests(leaves[0], all, whole); mayPass {
		found = append(found, b.match(whole, leaves[1:], vague, slices.Concat(steps, more))...)
	}
	return found
}

// A choice is some values of a leaf, and the candidates that are left by any of them.
type choice struct {
	keys       []*form
	candidates []candidate
}

// choicesAmong sorts the candidates by their next leaves. The vague ones may be left by any value.
func (b *builder) choicesAmong(candidates []candidate, leaf leaf) (choices []choice, vague []candidate) {
	type byValue struct{ identity any }
	positions := map[any]int{}
	for _, one := range candidates {
		key := one.leaves[0]
		one.leaves = one.leaves[1:]
		if !key.isConstant() || !leaf.isTestable() {
			one.isCertain = false
			vague = append(vague, one)
			continue
		}
		identity := key.identity()
		if len(one.leaves) == 0 && one.isCertain && !b.needsNaming(leaf.Operand, key) {
			identity = byValue{one.value.identity()}
		}
		if _, ok := positions[identity]; !ok {
			positions[identity], choices = len(choices), append(choices, choice{})
		}
		chosen := &choices[positions[identity]]
		chosen.keys, chosen.candidates = append(chosen.keys, key), append(chosen.candidates, one)
	}
	return choices, vague
}

// conclude returns no alternative if the lookup panics.
func (b *builder) conclude(whole *form, candidates []candidate, steps []Step) []alternative {
	var findings []finding
	mayMiss := whole.hasGaps()
	for _, one := range candidates {
		findings, mayMiss = append(findings, finding{one.value, isTrue}), mayMiss && !one.isCertain
	}
	if mayMiss {
		findings = append(findings, finding{b.zeroOf(elementType(whole.shape)), isFalse})
	}
	if findings == nil {
		return nil
	}
	return []alternative{{steps, findings}}
}

// contains returns the fact about a call of slices.Contains that has been prepared.
func (b *builder) contains(call *ast.CallExpr, isStale bool) *fact {
	sets := b.peek(call.Args[0], isStale).fact.mapped(func(list *form) *form {
		if !list.isCollection() {
			return nil
		}
		t := elementType(list.shape)
		set := &form{shape: types.NewMap(t, types.Typ[types.Bool])}
		for _, element := range list.entries {
			set.entries = append(set.entries, entry{element.value, isTrue})
		}
		if list.hasGaps() {
			set.entries = append(set.entries, entry{b.zeroOf(t), isTrue})
		}
		return set
	})
	_, isFound := b.lookUp(sets, b.peek(call.Args[1], isStale))
	return isFound
}

func (p *tableStage) searchesTable(call *ast.CallExpr) bool {
	return p.callsContains(call) && len(call.Args) == 2 && p.formsAt(call.Args[0]) != nil
}

// findingsBy returns the finding for each value of a flag, or nil unless that flag alone settles it.
func (b *builder) findingsBy(known *fact, alternatives []alternative) []finding {
	if known == nil || alternatives == nil {
		return nil
	}
	findings, isSettled := make([]finding, len(known.forms)), make([]bool, len(known.forms))
	var inRange []int
	for _, one := range alternatives {
		if len(one.steps) != 1 || len(one.findings) != 1 || !known.isTestedBy(one.steps[0]) {
			return nil
		}
		for _, value := range one.steps[0].Values {
			if isSettled[value] {
				return nil
			}
			findings[value], isSettled[value], inRange = one.findings[0], true, append(inRange, value)
		}
	}
	if len(inRange) < len(findings) {
		b.step(known.among(inRange...))
	}
	for value := range findings {
		if !isSettled[value] { // No run has this value any more.
			findings[value] = alternatives[0].findings[0]
		}
	}
	return findings
}

// takeAlternatives branches, and keeps the finding in a new flag.
func (b *builder) takeAlternatives(alternatives []alternative) (value, isFound *fact) {
	var findings []finding
	numbers, marks := map[[2]any]int{}, make([][]int, len(alternatives))
	for index, alternative := range alternatives {
		for _, finding := range alternative.findings {
			identity := [2]any{finding.value.identity(), finding.isFound}
			if _, ok := numbers[identity]; !ok {
				numbers[identity], findings = len(findings), append(findings, finding)
			}
			marks[index] = append(marks[index], numbers[identity])
		}
		slices.Sort(marks[index])
	}
	found := fact{forms: make([]*form, len(findings))}
	if len(findings) > 1 {
		found.flag = b.newLinked()
	}
	start, end := b.at, b.newNode()
	for index, alternative := range alternatives {
		b.at = start
		for _, step := range alternative.steps {
			b.step(step)
		}
		if len(findings) > 1 {
			b.mark(&found, slices.Compact(marks[index])...)
		}
		b.join(end)
	}
	b.at = end
	return split(found, findings)
}

// split takes a finding for each value of a fact's flag.
func split(by fact, findings []finding) (value, isFound *fact) {
	var values, answers []*form
	for _, finding := range findings {
		values, answers = append(values, finding.value), append(answers, finding.isFound)
	}
	by.isWritten = false
	return by.with(values), by.with(answers)
}

// entryValue returns the operand for a part of a table, which may be a mode.
func (b *builder) entryValue(e ast.Expr, known *fact) Operand {
	return b.entryOfType(b.typeOf(e), known, b.isInKeptEntry(e))
}

func (b *builder) entryOfType(t types.Type, known *fact, isKept bool) Operand {
	if known == nil || !b.isModeType(t) {
		return Operand{fact: known}
	}
	mode := b.newLinked()
	b.forEachForm(known, func(f *form) {
		var value Operand
		if f.isConstant() {
			value = b.literal(f.mention)
			value.IsEntry = isKept
		}
		b.set(mode, value)
	})
	mode.fact = known
	return mode
}

// isInKeptEntry is true of r.to and pair[1], whose values were chosen along with the entry and not here.
func (b *builder) isInKeptEntry(e ast.Expr) bool {
	switch e := ast.Unparen(e).(type) {
	case *ast.SelectorExpr:
		return b.isInKeptEntry(e.X)
	case *ast.IndexExpr:
		return b.info.Types[e.Index].Value != nil && b.isInKeptEntry(e.X)
	}
	return b.isUnshared(b.variableOf(e))
}
