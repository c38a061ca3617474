package goflow

import (
	"fmt"
	"go/ast"
	"go/parser"
	"go/token"
	"go/types"
	"maps"
	"slices"
)

// The code often shows what a lost type has to be. This file restores it, by checking the package again with a stand-in
// of that type for the lost expression, so that go/types works out all that follows from it. Nothing is guessed.

// standIns has what go/types is to see at some places in the syntax.
type standIns map[*ast.Expr]ast.Expr

// swap puts them in, or takes them out again.
func (s standIns) swap() {
	for place, e := range s {
		*place, s[place] = e, *place
	}
}

// hints are what one more check of the package is told.
type hints struct {
	standIns          standIns
	isMode            map[token.Pos]bool // the lost variables that have the field's type, by where they're declared
	usesAtomicPointer bool               // so its declaration is needed
}

// hintsAfter returns what the package's types show, now that it has been checked with the earlier hints.
func (s *loadStage) hintsAfter(earlier hints, field *types.Var) hints {
	found := hints{standIns{}, map[token.Pos]bool{}, earlier.usesAtomicPointer}
	maps.Copy(found.isMode, earlier.isMode)
	for _, v := range s.lostVariablesStoredIn(field) {
		found.isMode[v.Pos()] = true
	}
	s.inspect(func(node ast.Node) {
		s.typeModes(node, found.isMode, found.standIns)
		s.typeResults(node, found.standIns)
		if selector, ok := node.(*ast.SelectorExpr); ok && s.namesAtomicPointer(selector) {
			found.usesAtomicPointer = true
		}
	})
	return found
}

func (h hints) addNothingTo(earlier hints) bool {
	hasSamePlaces := maps.EqualFunc(h.standIns, earlier.standIns, func(_, _ ast.Expr) bool { return true })
	return hasSamePlaces && len(h.isMode) == len(earlier.isMode) && h.usesAtomicPointer == earlier.usesAtomicPointer
}

// modeAlias is a name for the field's type that no variable hides.
const modeAlias = "_statemapMode"

// withTypesRestored goes on until there are no new hints, since one type may show the next. It leaves the types lost if
// the package can't be checked with them.
func (s *loadStage) withTypesRestored(fieldName string) *loadStage {
	var tried hints
	for {
		chain, err := s.findField(fieldName)
		if err != nil {
			return s
		}
		field := chain[len(chain)-1]
		found := s.hintsAfter(tried, field)
		if found.addNothingTo(tried) {
			return s
		}

		name := types.TypeString(field.Type(), types.RelativeTo(s.pkg))
		declaration := fmt.Sprintf("package %s; type %s = %s", s.pkg.Name(), modeAlias, name)
		alias, err := parser.ParseFile(s.fset, "", declaration, 0)
		again := &loadStage{fset: s.fset, files: s.files, skipped: s.skipped}
		if err != nil || again.check(found, alias) != nil {
			return s
		}
		s, tried = again, found
	}
}

// typedAs returns (func(...any) T)(nil)(e), which has the results' types whatever e's is.
func typedAs(e ast.Expr, results ...ast.Expr) ast.Expr {
	anything := &ast.Field{Type: &ast.Ellipsis{Elt: emptyInterface()}}
	signature := &ast.FuncType{Func: e.Pos(), Params: &ast.FieldList{List: []*ast.Field{anything}}, Results: &ast.FieldList{}}
	for _, t := range results {
		signature.Results.List = append(signature.Results.List, &ast.Field{Type: t})
	}
	function := &ast.CallExpr{Fun: signature, Args: []ast.Expr{ast.NewIdent("nil")}}
	return &ast.CallExpr{Fun: function, Args: []ast.Expr{e}, Rparen: e.End() - 1}
}

func emptyInterface() ast.Expr { return &ast.InterfaceType{Methods: &ast.FieldList{}} }

// typeResults adds the stand-ins for what comes out of an assertion or a standard iterator.
func (s *loadStage) typeResults(node ast.Node, found standIns) {
	switch node := node.(type) {
	case *ast.TypeAssertExpr:
		if node.Type != nil && !s.isLost(node.Type) && s.isLost(node.X) {
			found[&node.X] = typedAs(node.X, emptyInterface())
		}
	case *ast.RangeStmt:
		call, ok := ast.Unparen(node.X).(*ast.CallExpr)
		if !ok || node.Tok != token.DEFINE || len(call.Args) != 1 || !isCollection(s.typeOf(call.Args[0])) {
			return
		}
		if s.iteratesLikeRange(call) {
			found[&node.X] = call.Args[0]
		} else if s.iteratesOverValues(call) {
			found[&node.Key], found[&node.Value], found[&node.X] = ast.NewIdent("_"), node.Key, call.Args[0]
		}
	}
}

// typeModes adds a stand-in for what the variables at these positions are declared from.
func (s *loadStage) typeModes(node ast.Node, isMode map[token.Pos]bool, found standIns) {
	isWanted := func(name ast.Expr) bool { return name != nil && isMode[name.Pos()] }
	typeFor := func(name ast.Expr) ast.Expr {
		if isWanted(name) {
			return ast.NewIdent(modeAlias)
		}
		return &ast.BadExpr{} // It stays lost.
	}
	if loop, ok := node.(*ast.RangeStmt); ok && (isWanted(loop.Key) || isWanted(loop.Value)) && s.isLost(loop.X) {
		found[&loop.X] = typedAs(loop.X, &ast.MapType{Key: typeFor(loop.Key), Value: typeFor(loop.Value)})
	}
	names, values := targetsAndValues(node)
	for index, value := range values {
		declared := names
		if len(values) > 1 {
			declared = names[index:][:1]
		}
		if !slices.ContainsFunc(declared, isWanted) {
			continue
		}
		var results []ast.Expr
		for _, name := range declared {
			results = append(results, typeFor(name))
		}
		if receive, ok := ast.Unparen(value).(*ast.UnaryExpr); ok && receive.Op == token.ARROW && s.isLost(receive.X) {
			found[&receive.X] = typedAs(receive.X, &ast.ChanType{Dir: ast.RECV, Value: results[0]}) // A select needs the <-.
		} else if s.isLost(value) {
			found[&values[index]] = typedAs(value, results...)
		}
	}
}

// lostVariablesStoredIn returns those whose values get to the field with no conversion. Go only allows that if
// they have the field's type. It can't go by their sources, which need the final types, and include what only may be
// given.
func (s *loadStage) lostVariablesStoredIn(field *types.Var) (lost []*types.Var) {
	copiedTo := map[*types.Var][]*types.Var{}
	s.forEachTransfer(func(t transfer) {
		takers := s.certainTakers(t)
		if len(takers) == 0 {
			return
		}
		for index, v := range s.variablesIn(t.values) {
			if index < len(takers) && takers[index] != nil && v != nil {
				copiedTo[takers[index].Origin()] = append(copiedTo[takers[index].Origin()], v.Origin())
			}
		}
	})
	for pending := []*types.Var{field}; len(pending) > 0; pending = pending[1:] {
		v := pending[0]
		if isLostType(v.Type()) {
			lost = append(lost, v)
		} else if !types.Identical(v.Type(), field.Type()) {
			continue
		}
		pending = append(pending, copiedTo[v]...)
		delete(copiedTo, v)
	}
	return lost
}

// certainTakers returns the variables that a transfer is known to copy its values to, just as they are.
func (s *loadStage) certainTakers(t transfer) []*types.Var {
	switch at := t.at.(type) {
	case *ast.AssignStmt, *ast.ValueSpec:
		targets, _ := targetsAndValues(at) // There are none for += and its like.
		return s.variablesIn(targets)
	case *ast.CompositeLit, *ast.FuncDecl:
		return t.takers
	case *ast.CallExpr:
		if signature, ok := s.typeOf(at.Fun).(*types.Signature); ok {
			parameters := parametersOf(signature)
			return parameters[len(parameters)-signature.Params().Len():]
		}
	}
	return nil
}

// variablesIn returns the variable, the field or the results that each expression is, or nil in its place.
func (s *loadStage) variablesIn(values []ast.Expr) (found []*types.Var) {
	for _, value := range values {
		switch e := ast.Unparen(value).(type) {
		case *ast.CallExpr:
			if signature, ok := s.typeOf(e.Fun).(*types.Signature); ok && !s.info.Types[e.Fun].IsType() {
				found = append(found, resultsOf(signature)...)
				continue
			}
		case *ast.SelectorExpr:
			if field := s.onlyFieldNamed(e.Sel); s.info.Uses[e.Sel] == nil && field != nil {
				found = append(found, field)
				continue
			}
		}
		found = append(found, s.variableOrField(value))
	}
	return found
}
