package goflow

import (
	"go/ast"
	"go/constant"
	"slices"
)

// A loop over a fixed table has a flag that says which entry it has come to.

// maxOrdered is the length of the longest list whose entries are taken one by one, which costs a pass over
// the loop's body for each. A longer one is treated as a map is: any entry may come next, or none.
const maxOrdered = 128

// ended is the flag's value once there's no entry left.
const ended = 0

// A cursor says where a loop is. A nil one stands for a loop over anything else.
type cursor struct {
	fact
	turns  []entry // for each value of the flag
	passes []pass
}

// A pass has the flag's values for one of the collections that the loop may range over.
type pass struct {
	turns     []int
	isOrdered bool
}

func (p pass) first() []int {
	if p.isOrdered {
		return p.after(-1)
	}
	return p.any()
}

func (p pass) after(position int) []int { return p.any()[position+1:][:1] }

func (p pass) any() []int { return append(slices.Clone(p.turns), ended) }

// turnsOver returns what a loop gets from a collection.
func (p *tableStage) turnsOver(whole *form) (turns []entry, isOrdered bool) {
	if !whole.isCollection() {
		return []entry{{}}, false
	}
	zero := p.zeroOf(elementType(whole.shape))
	if whole.isMap() || whole.length > maxOrdered {
		if turns = slices.Clone(whole.entries); !whole.isMap() && whole.hasGaps() {
			turns = append(turns, entry{nil, zero})
		}
		return turns, false
	}
	for index := range whole.length {
		turns = append(turns, entry{numberForm(index), zero})
	}
	for _, entry := range whole.entries {
		index, _ := constant.Int64Val(entry.key.value)
		turns[index] = entry
	}
	return turns, true
}

// startLoop evaluates what a loop ranges over.
func (b *builder) startLoop(s *ast.RangeStmt) *cursor {
	if len(b.collectionsAt(s.X)) == 0 {
		b.evaluate(s.X)
		return nil
	}
	b.prepare(s.X)
	whole := only(b.zeroOf(b.typeOf(s.X))) // Go needn't read an array to count its indexes.
	if !isArray(b.typeOf(s.X)) || !isBlank(s.Value) {
		whole = b.peek(s.X, b.mayDisturb(s.X)).fact
	}
	c, passOver := &cursor{turns: []entry{ended: {}}}, map[*form]pass{}
	for _, group := range whole.groups() {
		turns, isOrdered := b.turnsOver(group.form)
		one := pass{isOrdered: isOrdered}
		for _, turn := range turns {
			one.turns, c.turns = append(one.turns, len(c.turns)), append(c.turns, turn)
		}
		passOver[group.form], c.passes = one, append(c.passes, one)
	}
	c.fact = *b.newFact(make([]*form, len(c.turns))...)
	b.forEachForm(whole, func(f *form) { b.mark(&c.fact, passOver[f].first()...) })
	return c
}

// leaveOrStay leads to the loop's end if there's no entry left, and goes on if there's one.
func (b *builder) leaveOrStay(c *cursor, end int) {
	if c == nil {
		b.edge(end, Step{Kind: Pass})
		return
	}
	var going []int
	for _, pass := range c.passes {
		going = append(going, pass.turns...)
	}
	b.edge(end, c.among(ended))
	b.step(c.among(going...))
}

// turnValues returns the values of a loop's two variables.
func (b *builder) turnValues(c *cursor, s *ast.RangeStmt) []Operand {
	given := make([]Operand, 2)
	if c == nil {
		return given
	}
	var keys, values []*form
	for _, turn := range c.turns {
		keys, values = append(keys, turn.key), append(values, turn.value)
	}
	keys[ended], values[ended] = keys[len(keys)-1], values[len(values)-1] // No run has that value here.
	t := b.typeOf(s.X)
	if !isBlank(s.Key) {
		given[0] = b.entryOfType(keyType(t), c.with(keys), false)
	}
	if !isBlank(s.Value) {
		given[1] = b.entryOfType(elementType(t), c.with(values), false)
	}
	return given
}

// advance ends a turn. The order only matters if these edges of the turn look at the entry.
func (b *builder) advance(c *cursor, turn []Edge, head int) {
	if c == nil {
		b.join(head)
		return
	}
	start := b.at
	move := func(from, to []int) {
		b.at = start
		b.step(c.among(from...))
		b.mark(&c.fact, to...)
		b.join(head)
	}
	looks := slices.ContainsFunc(turn, func(edge Edge) bool { return c.isTestedBy(edge.Step) })
	for _, pass := range c.passes {
		if !pass.isOrdered || !looks {
			move(pass.turns, pass.any())
			continue
		}
		for position := range pass.turns {
			move(pass.turns[position:][:1], pass.after(position))
		}
	}
}
