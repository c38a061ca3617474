package goflow

import (
	"go/ast"
	"go/types"
	"slices"
)

// A helper that's only followed for the sake of a fact is said to be asked. Its conditions aren't shown,
// since the caller's own test of its answer stands for them.

// helperToAsk returns nil if asking the callee is of no use, or can't be done.
func (b *builder) helperToAsk(call *ast.CallExpr, isAnswerWanted bool) *routine {
	r := b.staticCallee(call)
	if r == nil || r.effects&stores != 0 || b.subject == nil { // With no subject, only assignments are wanted.
		return nil
	}
	answers := isAnswerWanted && slices.ContainsFunc(resultsOf(r.signature), b.isAnswer)
	if !answers && r.effects&halts == 0 {
		return nil
	}
	mayTell := b.seesMode(r) || answers && (b.isOneSided(r) || b.returnsEntry(r)) || b.isGivenFact(call, r)
	if !mayTell || !b.mayEnter(r, &b.asked) {
		return nil
	}
	return r
}

// isAnswer reports whether the caller may learn something from a result.
func (p *tableStage) isAnswer(result *types.Var) bool {
	return p.isModeType(result.Type()) || !isLostType(result.Type()) && p.formsFor(result) != nil
}

func (p *tableStage) returnsEntry(r *routine) bool {
	return slices.ContainsFunc(resultsOf(r.signature), func(v *types.Var) bool { return p.formsIn(v) != nil })
}

func (b *builder) isGivenFact(call *ast.CallExpr, r *routine) bool {
	return slices.ContainsFunc(parametersOf(r.signature), b.isAnswer) &&
		(b.mayTell(call.Fun) || slices.ContainsFunc(call.Args, b.mayTell))
}
