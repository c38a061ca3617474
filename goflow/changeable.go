package goflow

import (
	"go/ast"
	"go/types"
	"maps"
	"slices"
)

// A table that may be changed gets a note if it meets the mode. That may happen in code that has no flow, so
// this file goes by all that each variable is ever given.

// changeableTables returns the declarations of those that are looked up by the mode, and of those whose
// entries the mode is compared with or given.
func (p *program) changeableTables() (places []Place) {
	if !slices.ContainsFunc(p.tables, func(t *table) bool { return t.mayChange }) {
		return nil
	}
	met := p.metBy(nil)
	for _, t := range p.tables {
		if t.mayChange && met[t.variable] {
			places = append(places, p.placeOf(t.variable.Pos()))
		}
	}
	return places
}

func (p *program) givenToMode() []ast.Expr {
	return slices.DeleteFunc(slices.Clone(p.sourcesOf(p.field)), func(e ast.Expr) bool { return p.isForOther[e] })
}

// otherModes returns the variables whose values the mode may be given, and all that have its own type.
func (p *program) otherModes() map[*types.Var]bool {
	found := p.originsOf(p.givenToMode(), nil)
	for v := range p.sources {
		if p.hasOwnType() && p.isModeType(v.Type()) {
			found[v] = true
		}
	}
	return found
}

// metBy returns the variables that meet the mode in those ways, or that meet these other variables.
func (p *program) metBy(others map[*types.Var]bool) map[*types.Var]bool {
	met, carriers := p.givenToMode(), p.modeCarriers(others)
	meet := func(a, b ast.Expr) {
		if p.hasMode(a, carriers) {
			met = append(met, b)
		}
	}
	compare := func(a, b ast.Expr) {
		meet(a, b)
		meet(b, a)
	}
	p.inspect(func(node ast.Node) {
		switch node := node.(type) {
		case *ast.IndexExpr:
			meet(node.Index, node.X)
		case *ast.BinaryExpr:
			if isComparison(node.Op) {
				compare(node.X, node.Y)
			}
		case *ast.SwitchStmt:
			for _, clause := range node.Body.List {
				for _, value := range clause.(*ast.CaseClause).List {
					compare(node.Tag, value)
				}
			}
		case *ast.CallExpr:
			if p.maySearchSlice(node) {
				meet(node.Args[1], node.Args[0])
			}
		}
	})
	return p.originsOf(met, p.wholesOf)
}

// keeperOf returns the variable, the field or the result that an expression reads, or nil.
func (p *program) keeperOf(e ast.Expr) *types.Var {
	v := p.variableOrField(e)
	if call, ok := ast.Unparen(e).(*ast.CallExpr); ok {
		v = p.resultOf(call)
	}
	if v == nil || p.isField(v) {
		return nil
	}
	return v.Origin()
}

// originsOf follows values back through variables, and through the expressions that inner picks out.
func (p *program) originsOf(values []ast.Expr, inner func(ast.Expr) []ast.Expr) map[*types.Var]bool {
	seen := map[*types.Var]bool{}
	for pending := slices.Clone(values); len(pending) > 0; pending = pending[1:] {
		if v := p.keeperOf(pending[0]); v != nil && !seen[v] {
			seen[v], pending = true, append(pending, p.sourcesOf(v)...)
		}
		if inner != nil {
			pending = append(pending, inner(pending[0])...)
		}
	}
	return seen
}

// wholesOf returns what a value is taken out of, unless that's a controller.
func (p *program) wholesOf(e ast.Expr) []ast.Expr {
	switch e := ast.Unparen(e).(type) {
	case *ast.IndexExpr:
		return []ast.Expr{e.X}
	case *ast.SliceExpr:
		return []ast.Expr{e.X}
	case *ast.StarExpr:
		return []ast.Expr{e.X}
	case *ast.UnaryExpr:
		return []ast.Expr{e.X}
	case *ast.CompositeLit:
		if !isCollection(p.typeOf(e)) { // Each field of a struct has sources of its own.
			return nil
		}
	case *ast.SelectorExpr:
		if !p.holdsField(pointee(p.typeOf(e.X))) {
			return []ast.Expr{e.X}
		}
	}
	return p.ingredientsOf(e)
}

// ingredientsOf returns the operands of a literal, a conversion or some arithmetic.
func (p *program) ingredientsOf(e ast.Expr) []ast.Expr {
	switch e := ast.Unparen(e).(type) {
	case *ast.CompositeLit:
		return e.Elts
	case *ast.KeyValueExpr:
		return []ast.Expr{e.Value}
	case *ast.BinaryExpr:
		if !isComparison(e.Op) {
			return []ast.Expr{e.X, e.Y}
		}
	case *ast.CallExpr:
		if p.info.Types[e.Fun].IsType() {
			return e.Args
		}
	}
	return nil
}

// modeCarriers returns the variables that may be given the mode, or one of the others.
func (p *program) modeCarriers(others map[*types.Var]bool) map[*types.Var]bool {
	pending := slices.Collect(maps.Keys(others))
	givenTo := map[*types.Var][]*types.Var{}
	for v, given := range p.sources {
		for parts := slices.Clone(given.values); len(parts) > 0 && !v.IsField(); parts = parts[1:] {
			if p.readsNamedMode(parts[0]) {
				pending = append(pending, v)
			} else if giver := p.keeperOf(parts[0]); giver != nil {
				givenTo[giver] = append(givenTo[giver], v)
			}
			parts = append(parts, p.ingredientsOf(parts[0])...)
		}
	}
	carriers := map[*types.Var]bool{}
	for ; len(pending) > 0; pending = pending[1:] {
		if v := pending[0]; !carriers[v] {
			carriers[v], pending = true, append(pending, givenTo[v]...)
		}
	}
	return carriers
}

func (p *program) readsNamedMode(e ast.Expr) bool {
	return p.countsAsField(e) && (!p.hasOthers || p.ownerOfValue(e) != other)
}

func (p *program) hasMode(e ast.Expr, carriers map[*types.Var]bool) bool {
	return p.readsNamedMode(e) || carriers[p.keeperOf(e)] ||
		slices.ContainsFunc(p.ingredientsOf(e), func(part ast.Expr) bool { return p.hasMode(part, carriers) })
}
