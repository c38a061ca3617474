package goflow

import (
	"go/ast"
	"go/token"
	"go/types"
	"slices"
)

// A variable's sources are all that the package may give it, wherever and whenever it does so. Fields, parameters and
// results count as variables. This is the only record of that.
type sources struct {
	values     []ast.Expr
	hasLoopKey bool
}

// A sourceStage knows where each variable's values come from, and which values are only for another controller. It
// needs the routines for the first, and the owners for the second.
type sourceStage struct {
	ownerStage
	sources    map[*types.Var]sources
	isForOther map[ast.Node]bool // see markOthersValues
}

func newSourceStage(owners *ownerStage) *sourceStage {
	p := &sourceStage{ownerStage: *owners}
	p.examineSources()
	if p.hasOthers {
		p.markOthersValues()
	}
	return p
}

// loopKey makes up the source of k in `for k := range collection`.
func loopKey(collection ast.Expr) ast.Expr { return &ast.UnaryExpr{Op: token.RANGE, X: collection} }

func isLoopKey(e ast.Expr) bool {
	made, ok := e.(*ast.UnaryExpr)
	return ok && made.Op == token.RANGE
}

func (p *sourceStage) sourcesOf(v *types.Var) []ast.Expr { return p.sources[v].values }

// contentsOf returns the sources of a variable that may hold a mode, or whose type doesn't show what it holds. Any
// other has none. A loop's key is left out, since it stands for no one value.
func (p *sourceStage) contentsOf(v *types.Var) []ast.Expr {
	if v == nil || !p.isModeType(v.Type()) && !hidesContents(v.Origin().Type()) {
		return nil
	}
	all := p.sources[v.Origin()]
	if all.hasLoopKey {
		return slices.DeleteFunc(slices.Clone(all.values), isLoopKey)
	}
	return all.values
}

// A filler collects the sources, from each transfer.
type filler struct {
	*sourceStage
	insertions []insertion
	yielded    []ast.Expr   // the keys of maps, and what iterators yield
	ranging    []*types.Var // the loop variables that may get any of those
}

// An insertion puts a value inside another one, as h.Tick = f does.
type insertion struct{ whole, value ast.Expr }

func (p *sourceStage) examineSources() {
	p.sources = map[*types.Var]sources{}
	f := &filler{sourceStage: p}
	p.forEachTransfer(f.follow)
	for _, v := range f.ranging {
		f.put(v, f.yielded...)
	}
	f.shareInsertions()
}

// shareInsertions gives what's inserted into a value to each variable that the value came from, since it
// may be a pointer to that one. A variable that's made up for each of those collects its insertions.
func (f *filler) shareInsertions() {
	collectors := map[*types.Var]*types.Var{}
	var sharers []*types.Var
	share := func(whole, value ast.Expr) {
		for _, v := range f.inside(whole).variables {
			if collectors[v] == nil {
				collectors[v], sharers = types.NewVar(token.NoPos, f.pkg, "", anyType), append(sharers, v)
			}
			f.put(collectors[v], value)
		}
	}
	for _, insertion := range f.insertions {
		share(insertion.whole, insertion.value)
	}
	for index := 0; index < len(sharers); index++ {
		v := sharers[index]
		inserted := f.identFor(collectors[v])
		for _, source := range f.contentsOf(v) {
			share(source, inserted)
		}
		f.put(v, inserted)
	}
}

// identFor makes up an expression for a variable that has no name.
func (s *loadStage) identFor(v *types.Var) ast.Expr {
	ident := ast.NewIdent("_")
	s.info.Uses[ident] = v
	return ident
}

func (f *filler) follow(t transfer) {
	switch at := t.at.(type) {
	case *ast.AssignStmt, *ast.ValueSpec:
		f.assign(t.targets, t.values)
	case *ast.CompositeLit:
		if t.takers != nil {
			f.put(t.takers[0], t.values...)
		} else if hasHiddenKeys(pointee(f.typeOf(at))) {
			f.yielded = append(f.yielded, t.values...)
		}
	case *ast.FuncDecl, *ast.FuncLit:
		f.putEach(t.takers, t.values)
	case *ast.TypeSwitchStmt:
		f.put(t.takers[0], t.values...)
	case *ast.CallExpr:
		f.pass(at)
	case *ast.SendStmt:
		f.insert(t.targets[0], t.values...)
	case *ast.SelectorExpr:
		for _, method := range f.methodsSelected(at) {
			f.put(method.signature.Recv(), at.X)
		}
	case *ast.RangeStmt:
		f.iterate(at)
	}
}

func (f *filler) put(v *types.Var, values ...ast.Expr) {
	if v != nil {
		known := f.sources[v.Origin()]
		hasLoopKey := known.hasLoopKey || slices.ContainsFunc(values, isLoopKey)
		f.sources[v.Origin()] = sources{append(known.values, values...), hasLoopKey}
	}
}

// putEach gives any values that are left over to the last variable, as a variadic call does.
func (f *filler) putEach(variables []*types.Var, given []ast.Expr) {
	for index, values := range f.spread(given, len(variables)) {
		if len(variables) > 0 {
			f.put(variables[min(index, len(variables)-1)], values...)
		}
	}
}

// spread returns what each value of a list may be, where one call may stand for count of them.
func (f *filler) spread(given []ast.Expr, count int) (values [][]ast.Expr) {
	for _, source := range given {
		values = append(values, []ast.Expr{source})
	}
	if !f.mayGiveSeveral(given) {
		return values
	}
	call := ast.Unparen(given[0]).(*ast.CallExpr)
	if tuple, ok := f.typeOf(call).(*types.Tuple); ok {
		values = make([][]ast.Expr, tuple.Len())
	}
	for len(values) < count {
		values = append(values, []ast.Expr{call})
	}
	for _, r := range f.calleesOf(call) {
		for index, result := range resultsOf(r.signature) {
			if index < len(values) {
				values[index] = append(values[index], f.identFor(result))
			}
		}
	}
	return values
}

func (f *filler) assign(targets, given []ast.Expr) {
	for index, values := range f.spread(given, len(targets)) {
		if index < len(targets) {
			f.store(targets[index], values...)
		}
	}
}

func (f *filler) store(target ast.Expr, values ...ast.Expr) {
	if element, ok := ast.Unparen(target).(*ast.IndexExpr); ok && hasHiddenKeys(f.typeOf(element.X)) {
		f.yielded = append(f.yielded, element.Index)
	}
	if v := f.variableOrField(target); v != nil {
		f.put(v, values...)
	} else if hidesContents(f.typeOf(target)) {
		f.insert(target, values...)
	}
}

func (f *filler) insert(whole ast.Expr, values ...ast.Expr) {
	for _, value := range values {
		if f.info.Types[value].Value == nil {
			f.insertions = append(f.insertions, insertion{whole, value})
		}
	}
}

func (f *filler) pass(call *ast.CallExpr) {
	if f.callsBuiltin(call, "copy") {
		f.insert(call.Args[0], call.Args[1:]...)
	}
	if f.staticCallee(call) == nil && isYield(f.typeOf(call.Fun)) {
		for _, argument := range call.Args {
			if hidesContents(f.typeOf(argument)) {
				f.yielded = append(f.yielded, argument)
			}
		}
	}
	signature, isKnown := f.typeOf(call.Fun).Underlying().(*types.Signature)
	for _, r := range f.calleesOf(call) {
		parameters := parametersOf(r.signature)
		if isReceiverFirst := isKnown && signature.Params().Len() == len(parameters); !isReceiverFirst {
			parameters = parameters[len(parameters)-r.signature.Params().Len():]
		}
		f.putEach(parameters, call.Args)
	}
}

func (f *filler) iterate(s *ast.RangeStmt) {
	t := f.typeOf(s.X)
	for _, target := range targetsOf(s) {
		isKey := isMap(t) && target == s.Key
		if isKey || isFunction(t) || isLostType(t) {
			f.ranging = append(f.ranging, f.variableOrField(target))
		}
		if target == s.Key {
			f.put(f.variableOrField(target), loopKey(s.X))
		}
		if !isKey && !isFunction(t) {
			element := &ast.IndexExpr{X: s.X, Index: &ast.BadExpr{}}
			f.info.Types[element] = types.TypeAndValue{Type: f.typeOf(target)}
			f.store(target, element)
		}
	}
}
