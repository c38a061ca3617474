package goflow

import (
	"go/types"
	"slices"
)

// In p.heater.set(m), the receiver starts as p.heater, but the callee may point p.heater elsewhere. Until then
// they're one place. From then on they're parted, and the receiver keeps what was known of its controller.

// A pin is a step to the value that a place had when it was given to a parameter.
type pin struct{ parameter *types.Var }

// unpinned starts a path afresh at each pin that's parted from its place, and passes over the others.
func (p path) unpinned(isParted func(pinned path, parameter *types.Var) bool) path {
	if !slices.ContainsFunc(p, hasPin) {
		return p
	}
	var plain path
	for index, step := range p {
		if pin, ok := step.(pin); !ok {
			plain = plain.then(mapReadings(step, func(place path) path { return place.unpinned(isParted) }))
		} else if isParted(p[:index+1], pin.parameter) {
			plain = path{pin.parameter}
		}
	}
	return plain
}

func hasPin(step any) bool {
	switch step := step.(type) {
	case pin:
		return true
	case element:
		return hasPin(step.index)
	case operation:
		return hasPin(step.left) || hasPin(step.right)
	case reading:
		return hasPin(step.before) || hasPin(step.last)
	}
	return false
}

// parted returns the path that a place has for as long as its calls last.
func (p path) parted() path { return p.unpinned(func(path, *types.Var) bool { return true }) }

// now returns the path that a place has at the current node.
func (b *builder) now(place path) path {
	return place.unpinned(func(pinned path, parameter *types.Var) bool {
		for frame := b.frame; frame != nil; frame = frame.caller {
			if slices.Equal(frame.bound[parameter], pinned) {
				return frame.partedBy[parameter] == 0
			}
		}
		return false
	})
}

// part comes before code with these effects. It also comes before a loop, whose later code isn't known yet.
func (b *builder) part(effects effect) {
	for frame := b.frame; frame != nil; frame = frame.caller {
		for parameter, moves := range frame.partedBy {
			if moves&effects != 0 {
				frame.partedBy[parameter] = 0
				b.subject = b.now(b.goal)
			}
		}
	}
}

// unpin ends a call. If the subject was parted from the caller's place, nothing is known of what's there now.
func (b *builder) unpin() {
	for parameter := range b.partedBy {
		if b.subject.dependsOn(parameter) {
			b.reset(Operand{})
		}
	}
}
