package goflow

import (
	"cmp"
	"go/ast"
	"go/types"
	"slices"
)

// A call is followed by building the callee's body in its place, so each caller's guards and
// arguments apply to the callee's assignments.

// repeatBudget is how many bytes of source a flow may build for a second time. Without it, functions
// that each call the next one twice would make a flow of exponential size.
const repeatBudget = 256 << 10

// A spending is how much of repeatBudget a flow has used.
type spending struct {
	built    map[*routine]bool
	repeated int
}

// An outcome says what a caller wants of a call's results.
type outcome struct {
	slots       []Operand // a variable for each result that's a mode, and a flag for each whose fact is wanted
	isAsked     bool
	isCondition bool
	yes, no     int // where a condition leads. Any other call goes on at yes.
}

// An argument has been evaluated, and is ready for its parameter.
type argument struct {
	value Operand
	bond
}

// calleeToFollow returns nil if following the call is of no use, or can't be done.
func (b *builder) calleeToFollow(e ast.Expr, isResultWanted bool) (*ast.CallExpr, *routine) {
	call, ok := ast.Unparen(e).(*ast.CallExpr)
	if !ok {
		return nil, nil
	}
	r := b.staticCallee(call)
	if r == nil || !b.isWorthFollowing(r, isResultWanted) || !b.mayEnter(r, &b.followed) {
		return nil, nil
	}
	return call, r
}

// mayEnter is false if the routine is being built already, or has been repeated too often.
func (b *builder) mayEnter(r *routine, spent *spending) bool {
	for frame := b.frame; frame != nil; frame = frame.caller {
		if frame.routine == r {
			return false
		}
	}
	if b.isAsked {
		spent = &b.asked
	}
	if spent.built[r] {
		size := int(r.body.End() - r.body.Pos())
		if spent.repeated+size > repeatBudget {
			return false
		}
		spent.repeated += size
	}
	spent.built[r] = true
	return true
}

// isWorthFollowing is true of a callee that assigns the mode, and of one that looks at a mode and
// then answers or panics.
func (p *effectStage) isWorthFollowing(r *routine, isResultWanted bool) bool {
	return r.effects&stores != 0 || p.seesMode(r) && (isResultWanted || r.effects&halts != 0)
}

func (p *effectStage) seesMode(r *routine) bool {
	return r.effects&reads != 0 || p.anyIsMode(parametersOf(r.signature)) || p.anyIsMode(resultsOf(r.signature))
}

func (p *effectStage) anyIsMode(variables []*types.Var) bool {
	return slices.ContainsFunc(variables, func(v *types.Var) bool { return p.isModeType(v.Type()) })
}

// call returns no results if it doesn't follow the callee.
func (b *builder) call(call *ast.CallExpr, wantsFacts bool) []Operand {
	if _, r := b.calleeToFollow(call, false); r != nil {
		return b.followForResults(call, r, wantsFacts, outcome{})
	}
	if r := b.helperToAsk(call, wantsFacts); r != nil {
		return b.followForResults(call, r, wantsFacts, outcome{isAsked: true})
	}
	b.skip(call)
	b.undergo(b.effectsOf(call), call.Pos())
	if b.neverReturns(call) {
		b.stop()
	}
	return nil
}

// skip evaluates the operands of a call that isn't followed. The callee gets flows of its own.
func (b *builder) skip(call *ast.CallExpr) {
	b.evaluate(call.Fun)
	b.evaluate(call.Args...)
	if r := b.staticCallee(call); r != nil {
		b.addStarter(r)
	}
}

// postpone handles the call in a go or a defer statement. Its operands are evaluated now, and its
// body runs on a side branch, where the mode may be any.
func (b *builder) postpone(call *ast.CallExpr) {
	_, r := b.calleeToFollow(call, false)
	if r == nil {
		b.skip(call)
		return
	}
	arguments := b.arguments(call, r, anything)
	b.part(anything)
	now := b.at
	b.reset(Operand{})
	b.enter(call, r, arguments, outcome{yes: b.newNode()})
	b.at = now
}

func (b *builder) followForResults(call *ast.CallExpr, r *routine, wantsFacts bool, want outcome) []Operand {
	want.yes = b.newNode()
	for _, result := range resultsOf(r.signature) {
		var slot Operand
		if b.isModeType(result.Type()) {
			slot = b.newSlot()
		}
		if wantsFacts {
			slot.fact = b.newFact(b.formsFor(result)...)
		}
		want.slots = append(want.slots, slot)
	}
	b.follow(call, r, want)
	b.at = want.yes
	return want.slots
}

// follow leaves it to its caller to set the current node afterwards.
func (b *builder) follow(call *ast.CallExpr, r *routine, want outcome) {
	slotCount := b.slotCount
	b.enter(call, r, b.arguments(call, r, 0), want)
	b.slotCount = slotCount
}

// arguments returns one for each parameter. meanwhile is what may happen until the callee starts.
func (b *builder) arguments(call *ast.CallExpr, r *routine, meanwhile effect) []argument {
	expressions, count := call.Args, len(call.Args)
	if count == 1 { // It may be a call with several results.
		if tuple, ok := b.typeOf(call.Args[0]).(*types.Tuple); ok {
			count = tuple.Len()
		} else if b.isLost(call.Args[0]) {
			count = r.signature.Params().Len()
		}
	}
	own := b.effectsIn(call.Fun) | b.effectsIn(expressions...)
	isStale := b.isDisturbedBy(own)

	var arguments []argument
	if r.signature.Recv() != nil {
		arguments = append(arguments, b.receiver(ast.Unparen(call.Fun).(*ast.SelectorExpr), r, isStale))
	}
	for index, value := range b.operands(expressions, count, isStale, true) {
		arguments = append(arguments, argument{value: value})
		if count == len(expressions) {
			arguments[len(arguments)-1].place = b.pathOf(expressions[index])
		}
	}

	parameters := parametersOf(r.signature)
	if r.signature.Variadic() {
		arguments = append(arguments[:len(parameters)-1], argument{})
	}
	for index, parameter := range parameters {
		if arguments[index].value.Kind == Field {
			arguments[index].value = b.snapshot(arguments[index].value)
		}
		arguments[index].bond = b.bondFor(parameter, arguments[index].place, own|meanwhile, r.effects)
	}
	return arguments
}

func (b *builder) receiver(method *ast.SelectorExpr, r *routine, isStale bool) argument {
	value := b.operands([]ast.Expr{method.X}, 1, isStale, true)[0]
	embedding := b.info.Selections[method].Index()
	place, t := b.pathThrough(method.X, embedding[:len(embedding)-1])
	if wantsPointer := isPointer(r.signature.Recv().Type()); wantsPointer && !isPointer(t) {
		return argument{bond: bond{place: place.then(address{})}}
	} else if !wantsPointer && isPointer(t) {
		place = place.then(deref{})
	}
	if !isStale && b.isSubject(place) {
		value = Operand{Kind: Field}
	} else if fields := embedding[:len(embedding)-1]; len(fields) > 0 {
		value = b.entryOfType(t, value.fact.mapped(func(f *form) *form { return f.member(fields...) }), true)
	}
	return argument{value, bond{place: place}}
}

func (b *builder) enter(call *ast.CallExpr, r *routine, arguments []argument, want outcome) {
	callee := newFrame(r)
	callee.caller, callee.calls = b.frame, append(slices.Clone(b.calls), b.placeOf(call.Lparen))
	callee.isAsked, callee.blamed = b.isAsked || want.isAsked, b.blamed
	callee.pinner = b.pinner
	if want.isAsked && !b.seesMode(r) {
		callee.blamed = cmp.Or(b.blamed, call.Pos())
	}
	if b.hasOthers {
		callee.given = b.trailsGiven(call, r, b.given)
	}
	if want.isAsked { // No run takes this edge, but it leaves the caller's conditions as if it hadn't asked.
		b.edge(want.yes, Step{Kind: Among})
	}
	b.frame = callee
	for index, parameter := range parametersOf(r.signature) {
		b.bindValue(parameter, arguments[index].value)
		b.bindPlace(parameter, arguments[index].bond)
	}
	b.body(want)
	b.frame = callee.caller
	b.subject = b.now(b.goal)
}

// bindValue gives a parameter its mode and its fact.
func (b *builder) bindValue(parameter *types.Var, value Operand) {
	if value.fact != nil { // The caller can't assign its variables until the call returns.
		frozen := *value.fact
		frozen.isMutable, value.fact = false, &frozen
	}
	if value.Kind == Variable && b.keepsFirstValue(parameter) && b.isModeType(parameter.Type()) {
		// Sharing the caller's variable lets the callee's tests narrow that too.
		b.slots[parameter] = value
	} else {
		b.declare(parameter)
		b.give(parameter, value)
	}
}
