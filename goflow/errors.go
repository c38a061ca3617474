package goflow

import (
	"go/ast"
	"go/token"
	"go/types"
	"slices"
)

// These are the forms of an error.
var (
	someError = &form{}
	noError   = &form{isNil: true} // a nil interface
	typedNil  = &form{isNil: true} // one that may be a pointer, and so may not be nil in an interface
	bareNil   = &form{isNil: true} // the word nil, which has no type until it's stored
)

// typeOfNewError returns nil unless the expression makes an error that's never nil. A literal of an imported
// type may be one.
func (s *loadStage) typeOfNewError(e ast.Expr) types.Type {
	if s.callsErrorMaker(e) {
		return errorType
	}
	t := s.typeOf(e)
	if address, ok := ast.Unparen(e).(*ast.UnaryExpr); ok && address.Op == token.AND {
		e, t = address.X, types.NewPointer(s.typeOf(address.X))
	}
	if _, isLiteral := ast.Unparen(e).(*ast.CompositeLit); !isLiteral {
		return nil
	}
	method, _, _ := types.LookupFieldOrMethod(t, false, nil, "Error")
	if isStruct(s.typeOf(e)) && method != nil || embedsLost(t, map[types.Type]bool{}) {
		return t
	}
	return nil
}

func (p *variableStage) findSentinels() {
	p.sentinels = map[*types.Var]bool{}
	for v, value := range p.globals() {
		mayChange := p.usageOf(v).isReassigned || p.usageOf(v).isShared || p.mayChangeItself(v)
		p.sentinels[v] = p.typeOfNewError(value) != nil && !mayChange
	}
}

func (p *variableStage) isNeverNil(e ast.Expr) bool {
	return p.sentinels[p.variableOf(e)] || p.typeOfNewError(e) != nil
}

// A guess says what a routine's errors look like. It only decides whether the routine is asked.
type guess uint8

const (
	succeeds guess = 1 << iota
	fails
)

// isOneSided is true of a routine that seems to always fail, or to never fail.
func (p *flowStage) isOneSided(r *routine) bool {
	return p.guessErrors(r) == succeeds || p.guessErrors(r) == fails
}

func (p *flowStage) guessErrors(r *routine) guess {
	if known, ok := p.guesses[r]; ok {
		return known
	}
	p.guesses[r] = 0 // It may call itself.
	index := slices.IndexFunc(resultsOf(r.signature), func(v *types.Var) bool { return isErrorType(v.Type()) })
	walkOutsideLiterals(r.body, func(node ast.Node) {
		s, isReturn := node.(*ast.ReturnStmt)
		if !isReturn || index < 0 {
			return
		}
		returned := p.sourcesOf(r.signature.Results().At(index))
		if s.Results != nil {
			returned = []ast.Expr{s.Results[min(index, len(s.Results)-1)]}
		}
		for _, e := range returned {
			p.guesses[r] |= p.guessError(e)
		}
	})
	return p.guesses[r]
}

func (p *flowStage) guessError(e ast.Expr) guess {
	if call, ok := ast.Unparen(e).(*ast.CallExpr); ok && p.staticCallee(call) != nil {
		return p.guessErrors(p.staticCallee(call))
	} else if p.isNil(e) {
		return succeeds
	} else if p.isNeverNil(e) || p.isUnshared(p.variableOf(e)) {
		return fails
	}
	return succeeds | fails
}
