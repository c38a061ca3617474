package goflow

import (
	"go/types"
	"slices"
)

// A parameter may stand for its caller's place, so that a guard on one holds of the other. There are three cases:
//
//   - It's a place of its own, if its argument has no path, or it may be assigned, or it's a copy that the call changes.
//   - It's the caller's place throughout, if nothing that the callee does can part the two.
//   - It's pinned. In p.heater.set(m), the receiver starts as p.heater, but the callee may point p.heater elsewhere.
//     Until then they're one place. From then on they're parted, and the receiver keeps what was known of its
//     controller.

// A bond says which of those a parameter is in, for one call.
type bond struct {
	place    path   // nil if it's a place of its own
	partedBy effect // what the callee may do that parts them, so it's pinned unless there's nothing
}

// A pinning follows a pinned parameter through its call.
type pinning struct {
	parameter *types.Var
	partedBy  effect
	isParted  bool // one of those effects may have happened by the current node
}

// A pin is a step to the value that a place had when it was given to a parameter.
type pin struct{ parameter *types.Var }

// bondFor takes the argument's place, and what may happen before the callee starts and while it runs.
func (p *effectStage) bondFor(parameter *types.Var, place path, before, during effect) bond {
	if place == nil || place.isOpaque() || !p.mayStandFor(parameter, place) {
		return bond{}
	}
	parting := p.whatParts(parameter, place)
	isCopyWithOwnMode := parting&during&(changes|changesOther) != 0
	if parting&before != 0 || isCopyWithOwnMode {
		return bond{}
	}
	return bond{place, parting & during}
}

// mayStandFor is true of a parameter that's never assigned, and that may be a part of a controller's path.
func (p *effectStage) mayStandFor(parameter *types.Var, place path) bool {
	if !p.keepsFirstValue(parameter) {
		return false
	}
	switch t := parameter.Type(); t.Underlying().(type) {
	case *types.Pointer, *types.Slice, *types.Map:
		return p.linksToField(t)
	case *types.Struct, *types.Array:
		return true
	case *types.Basic: // It may be an index. A mode is passed as a value.
		mayBeMode := len(place) > 1 && (place[len(place)-1] == member(p.field.Name()) || p.mayBePointedField(t))
		return p.isInIndex[parameter] && p.onlyChangesAsWhole(parameter) && !mayBeMode
	}
	return false
}

// whatParts returns the effects after which such a parameter may no longer have the value at the place.
func (p *effectStage) whatParts(parameter *types.Var, place path) effect {
	switch parameter.Type().Underlying().(type) {
	case *types.Struct, *types.Array:
		return p.whatPartsCopy(parameter, place)
	case *types.Basic:
		return p.whatPartsIndex(place)
	}
	return p.movesOf(place.then(deref{}))
}

// whatPartsCopy returns what may change either the copy or the original, where that matters to a guard.
func (p *effectStage) whatPartsCopy(parameter *types.Var, place path) effect {
	parting := relinks | yields | p.movesOf(place)
	if p.isInIndex[parameter] {
		parting |= pointed | p.cellsIn(parameter.Type()) | p.cellsRead(place.parted())
	}
	if p.holdsField(parameter.Type()) {
		parting |= disturbs
	}
	return parting
}

func (p *effectStage) whatPartsIndex(place path) effect {
	if cells := p.cellsRead(place.parted()); cells != 0 {
		return cells | yields
	}
	return 0
}

// bindPlace begins a call, for one parameter.
func (b *builder) bindPlace(parameter *types.Var, given bond) {
	switch {
	case given.place == nil:
		b.resetIfNamedBy(parameter)
	case given.partedBy == 0:
		b.bound[parameter] = given.place
	default:
		b.resetIfNamedBy(parameter)
		b.bound[parameter] = given.place.then(pin{parameter})
		b.pins = append(b.pins, pinning{parameter: parameter, partedBy: given.partedBy})
		if b.goal.parted().dependsOn(parameter) {
			b.pinner = b.frame
		}
	}
}

// part comes before code with these effects. It also comes before a loop, whose later code isn't known yet.
func (b *builder) part(effects effect) {
	for frame := b.frame; frame != nil; frame = frame.caller {
		for index, pinned := range frame.pins {
			if !pinned.isParted && pinned.partedBy&effects != 0 {
				frame.pins[index].isParted = true
				b.subject = b.now(b.goal)
			}
		}
	}
}

// unpin ends a call. If the subject was parted from the caller's place, nothing is known of what's there now.
func (b *builder) unpin() {
	for _, pinned := range b.pins {
		b.resetIfNamedBy(pinned.parameter)
	}
}

// resetIfNamedBy comes where a parameter gets a new value, or goes away.
func (b *builder) resetIfNamedBy(parameter *types.Var) {
	if b.subject.dependsOn(parameter) {
		b.reset(Operand{})
	}
}

// now returns the path that a place has at the current node. A pin whose call isn't running is passed over.
func (b *builder) now(place path) path {
	return place.unpinned(func(upToPin path, parameter *types.Var) bool {
		for frame := b.frame; frame != nil; frame = frame.caller {
			for _, pinned := range frame.pins {
				if pinned.parameter == parameter && slices.Equal(frame.bound[parameter], upToPin) {
					return pinned.isParted
				}
			}
		}
		return false
	})
}

// unpinned starts a path afresh at each pin that's parted from its place, and passes over the others.
func (p path) unpinned(isParted func(pinned path, parameter *types.Var) bool) path {
	if !p.hasPin() {
		return p
	}
	var plain path
	for index, step := range p {
		if pin, ok := step.(pin); !ok {
			plain = plain.then(mapReadings(step, func(place path) path { return place.unpinned(isParted) }))
		} else if isParted(p[:index+1], pin.parameter) {
			plain = path{pin.parameter}
		}
	}
	return plain
}

func (p path) hasPin() bool { return slices.ContainsFunc(p, hasPin) }

func hasPin(step any) bool {
	switch step := step.(type) {
	case pin:
		return true
	case element:
		return hasPin(step.index)
	case operation:
		return hasPin(step.left) || hasPin(step.right)
	case reading:
		return hasPin(step.before) || hasPin(step.last)
	}
	return false
}

// parted returns the path that a place has for as long as its calls last.
func (p path) parted() path { return p.unpinned(func(path, *types.Var) bool { return true }) }
