package goflow

import (
	"go/ast"
	"go/token"
	"go/types"
)

// An imported type, an interface or a function doesn't show what it holds. So this file notes all that
// the package puts in each such variable, field, parameter and result, wherever and whenever it does so.
// It does the same for those of the field's type. A variable's sources are the same, whatever its type.

// A filler collects a program's contents.
type filler struct {
	*program
	insertions []insertion
	yielded    []ast.Expr   // the keys of maps, and what iterators yield
	ranging    []*types.Var // the loop variables that may get any of those
}

// An insertion puts a value inside another one, as h.Tick = f does.
type insertion struct{ whole, value ast.Expr }

func (p *program) examineContents() {
	p.contents, p.sources = map[*types.Var][]ast.Expr{}, map[*types.Var][]ast.Expr{}
	f := &filler{program: p}
	p.inspect(f.examine)
	for _, r := range p.routines {
		walkOutsideLiterals(r.body, func(node ast.Node) {
			if s, ok := node.(*ast.ReturnStmt); ok {
				f.putEach(resultsOf(r.signature), s.Results)
			}
		})
	}
	for _, v := range f.ranging {
		f.put(v, f.yielded...)
	}
	f.shareInsertions()
}

// shareInsertions gives what's inserted into a value to each variable that the value came from, since it
// may be a pointer to that one. A variable that's made up for each of those collects its insertions.
func (f *filler) shareInsertions() {
	collectors := map[*types.Var]*types.Var{}
	var sharers []*types.Var
	share := func(whole, value ast.Expr) {
		for _, v := range f.inside(whole).variables {
			if collectors[v] == nil {
				collectors[v], sharers = types.NewVar(token.NoPos, f.pkg, "", anyType), append(sharers, v)
			}
			f.put(collectors[v], value)
		}
	}
	for _, insertion := range f.insertions {
		share(insertion.whole, insertion.value)
	}
	for index := 0; index < len(sharers); index++ {
		v := sharers[index]
		inserted := f.identFor(collectors[v])
		for _, source := range f.contents[v] {
			share(source, inserted)
		}
		f.put(v, inserted)
	}
}

// identFor makes up an expression for a variable that has no name.
func (s *source) identFor(v *types.Var) ast.Expr {
	ident := ast.NewIdent("_")
	s.info.Uses[ident] = v
	return ident
}

func (f *filler) examine(node ast.Node) {
	switch node := node.(type) {
	case *ast.AssignStmt:
		f.assign(node.Lhs, node.Rhs)
	case *ast.ValueSpec:
		f.assign(namesOf(node), node.Values)
	case *ast.SendStmt:
		f.insert(node.Chan, node.Value)
	case *ast.CompositeLit:
		f.construct(node)
	case *ast.CallExpr:
		f.pass(node)
	case *ast.SelectorExpr:
		for _, method := range f.methodsSelected(node) {
			f.put(method.signature.Recv(), node.X)
		}
	case *ast.RangeStmt:
		f.iterate(node)
	case *ast.TypeSwitchStmt:
		for _, clause := range node.Body.List {
			v, _ := f.info.Implicits[clause].(*types.Var)
			f.put(v, switchedValue(node))
		}
	}
}

func (f *filler) put(v *types.Var, values ...ast.Expr) {
	if v == nil {
		return
	}
	f.sources[v.Origin()] = append(f.sources[v.Origin()], values...)
	if hidesContents(v.Origin().Type()) || f.isModeType(v.Type()) {
		f.contents[v.Origin()] = append(f.contents[v.Origin()], values...)
	}
}

// putEach gives any values that are left over to the last variable, as a variadic call does.
func (f *filler) putEach(variables []*types.Var, sources []ast.Expr) {
	for index, values := range f.spread(sources, len(variables)) {
		if len(variables) > 0 {
			f.put(variables[min(index, len(variables)-1)], values...)
		}
	}
}

// spread returns what each value of a list may be, where one call may stand for count of them.
func (f *filler) spread(sources []ast.Expr, count int) (values [][]ast.Expr) {
	for _, source := range sources {
		values = append(values, []ast.Expr{source})
	}
	if !f.mayGiveSeveral(sources) {
		return values
	}
	call := ast.Unparen(sources[0]).(*ast.CallExpr)
	if tuple, ok := f.typeOf(call).(*types.Tuple); ok {
		values = make([][]ast.Expr, tuple.Len())
	}
	for len(values) < count {
		values = append(values, []ast.Expr{call})
	}
	for _, r := range f.calleesOf(call) {
		for index, result := range resultsOf(r.signature) {
			if index < len(values) {
				values[index] = append(values[index], f.identFor(result))
			}
		}
	}
	return values
}

func (f *filler) assign(targets, sources []ast.Expr) {
	for index, values := range f.spread(sources, len(targets)) {
		if index < len(targets) {
			f.store(targets[index], values...)
		}
	}
}

func (f *filler) store(target ast.Expr, values ...ast.Expr) {
	if element, ok := ast.Unparen(target).(*ast.IndexExpr); ok && hasHiddenKeys(f.typeOf(element.X)) {
		f.yielded = append(f.yielded, element.Index)
	}
	if v := f.variableOrField(target); v != nil {
		f.put(v, values...)
	} else if hidesContents(f.typeOf(target)) {
		f.insert(target, values...)
	}
}

func (f *filler) insert(whole ast.Expr, values ...ast.Expr) {
	for _, value := range values {
		if f.info.Types[value].Value == nil {
			f.insertions = append(f.insertions, insertion{whole, value})
		}
	}
}

func (f *filler) construct(literal *ast.CompositeLit) {
	t := pointee(f.typeOf(literal))
	structure, isStruct := t.Underlying().(*types.Struct)
	for index, element := range literal.Elts {
		pair, isKeyed := element.(*ast.KeyValueExpr)
		switch {
		case isStruct && isKeyed:
			f.put(f.variableOf(pair.Key), pair.Value)
		case isStruct:
			f.put(structure.Field(index), element)
		case isKeyed && hasHiddenKeys(t):
			f.yielded = append(f.yielded, pair.Key)
		}
	}
}

func (f *filler) pass(call *ast.CallExpr) {
	if f.callsBuiltin(call, "copy") {
		f.insert(call.Args[0], call.Args[1:]...)
	}
	if f.staticCallee(call) == nil && isYield(f.typeOf(call.Fun)) {
		for _, argument := range call.Args {
			if hidesContents(f.typeOf(argument)) {
				f.yielded = append(f.yielded, argument)
			}
		}
	}
	signature, isKnown := f.typeOf(call.Fun).Underlying().(*types.Signature)
	for _, r := range f.calleesOf(call) {
		parameters := parametersOf(r.signature)
		if isReceiverFirst := isKnown && signature.Params().Len() == len(parameters); !isReceiverFirst {
			parameters = parameters[len(parameters)-r.signature.Params().Len():]
		}
		f.putEach(parameters, call.Args)
	}
}

func (f *filler) iterate(s *ast.RangeStmt) {
	t := f.typeOf(s.X)
	for _, target := range targetsOf(s) {
		isKey := isMap(t) && target == s.Key
		if isKey || isFunction(t) || isLostType(t) {
			f.ranging = append(f.ranging, f.variableOrField(target))
		}
		if v := f.variableOrField(target); v != nil && target == s.Key {
			f.sources[v.Origin()] = append(f.sources[v.Origin()], &ast.UnaryExpr{Op: token.RANGE, X: s.X})
		}
		if !isKey && !isFunction(t) {
			element := &ast.IndexExpr{X: s.X, Index: &ast.BadExpr{}}
			f.info.Types[element] = types.TypeAndValue{Type: f.typeOf(target)}
			f.store(target, element)
		}
	}
}
