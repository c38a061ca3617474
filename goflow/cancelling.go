package goflow

import (
	"cmp"
	"go/ast"
	"go/token"
)

// A guard is cancelled when code that isn't followed may change the subject's mode, or may make its path name another
// controller. The flow then takes the mode to be any. lossBy says whether that gets a note, and no other code gives
// one. So there's none where the flow itself sees the subject become another controller: when a variable in its path is
// assigned (see variableUpdates), when a call begins or ends (see pins.go), or in a go or a defer (see postpone).
//
// src/notes.stet then only prints the note if the mode had been narrowed, and an assignment may follow.

// A loss is what some code does to the guards on the subject.
type loss int

const (
	noLoss     loss = iota
	silentLoss      // a Reset
	notedLoss       // a Forget
)

// undergo adds the step for code with these effects, if it needs one.
func (b *builder) undergo(effects effect, pos token.Pos) {
	b.part(effects)
	switch b.lossBy(effects) {
	case silentLoss:
		b.reset(Operand{})
	case notedLoss:
		b.step(Step{Kind: Forget, Place: b.placeOf(cmp.Or(b.blamed, pos))})
	}
}

func (b *builder) lossBy(effects effect) loss {
	mayChangeMode := effects&(changes|yields) != 0 || effects&changesOther != 0 && b.owner != named
	moves := effects & b.movesOf(b.subject)
	switch {
	case !mayChangeMode && moves == 0:
		return noLoss
	case !mayChangeMode && moves&relinks == 0: // It only has another index, as it would after i++.
		return silentLoss
	case b.hasOnlyCallersGuards():
		return silentLoss
	}
	return notedLoss
}

// hasOnlyCallersGuards is true of a pinned subject, but for the part of a pinning call that comes after a use of the
// mode. That subject's flow is only there for the callee's assignments, so it doesn't note what the caller does before
// and after them. The caller's guards are noted in another flow, if the caller has assignments of its own.
func (b *builder) hasOnlyCallersGuards() bool {
	if b.pinner == nil {
		return b.isGoalPinned
	}
	return !b.pinner.hasUsedMode
}

// noticeUse comes with each step of the flow.
func (b *builder) noticeUse(step Step) {
	if b.pinner != nil && (step.Kind == Assign || step.Left.Kind == Field || step.Right.Kind == Field) {
		b.pinner.hasUsedMode = true
	}
}

// isDisturbedBy reports whether code with these effects may change a mode, or where the subject's path leads.
func (b *builder) isDisturbedBy(effects effect) bool {
	return effects&(disturbs|b.movesOf(b.subject)) != 0
}

// mayDisturb asks that of evaluating the expressions.
func (b *builder) mayDisturb(expressions ...ast.Expr) bool {
	return b.isDisturbedBy(b.effectsIn(expressions...))
}
