package goflow

import (
	"go/ast"
	"go/types"
	"maps"
	"slices"
)

// A table that may be changed gets a note if it meets the mode. That may happen in code that has no flow, so
// this file goes by all that each variable is ever given.

// changeableTables returns the declarations of those that are looked up by the mode, and of those whose
// entries the mode is compared with or given.
func (p *tableStage) changeableTables() (places []Place) {
	if !slices.ContainsFunc(p.tables, func(t *table) bool { return t.mayChange }) {
		return nil
	}
	met := p.metBy(nil)
	for _, t := range p.tables {
		if t.mayChange && met[t.variable] {
			places = append(places, p.placeOf(t.variable.Pos()))
		}
	}
	return places
}

func (p *sourceStage) givenToMode() []ast.Expr {
	return slices.DeleteFunc(slices.Clone(p.sourcesOf(p.field)), func(e ast.Expr) bool { return p.isForOther[e] })
}

// otherModes returns the variables whose values the mode may be given, and all that have its own type.
func (p *sourceStage) otherModes() map[*types.Var]bool {
	found := p.originsOf(p.givenToMode(), nil)
	for v := range p.sources {
		if p.hasOwnType() && p.isModeType(v.Type()) {
			found[v] = true
		}
	}
	return found
}

// metBy returns the variables that meet the mode in those ways, or that meet these other variables.
func (p *sourceStage) metBy(others map[*types.Var]bool) map[*types.Var]bool {
	met, carriers := p.givenToMode(), p.modeCarriers(others)
	meet := func(a, b ast.Expr) {
		if p.hasMode(a, carriers) {
			met = append(met, b)
		}
	}
	compare := func(a, b ast.Expr) {
		meet(a, b)
		meet(b, a)
	}
	p.inspect(func(node ast.Node) {
		switch node := node.(type) {
		case *ast.IndexExpr:
			meet(node.Index, node.X)
		case *ast.BinaryExpr:
			if isComparison(node.Op) {
				compare(node.X, node.Y)
			}
		case *ast.SwitchStmt:
			for _, clause := range node.Body.List {
				for _, value := range clause.(*ast.CaseClause).List {
					compare(node.Tag, value)
				}
			}
		case *ast.CallExpr:
			if p.maySearchSlice(node) {
				meet(node.Args[1], node.Args[0])
			}
		}
	})
	return p.originsOf(met, p.wholesOf)
}

// modeCarriers returns the variables that may be given the mode, or one of the others.
func (p *sourceStage) modeCarriers(others map[*types.Var]bool) map[*types.Var]bool {
	pending := slices.Collect(maps.Keys(others))
	givenTo := map[*types.Var][]*types.Var{}
	for v, given := range p.sources {
		for parts := slices.Clone(given.values); len(parts) > 0 && !v.IsField(); parts = parts[1:] {
			if p.readsNamedMode(parts[0]) {
				pending = append(pending, v)
			} else if giver := p.variableReadBy(parts[0]); giver != nil {
				givenTo[giver] = append(givenTo[giver], v)
			}
			parts = append(parts, p.ingredientsOf(parts[0])...)
		}
	}
	carriers := map[*types.Var]bool{}
	for ; len(pending) > 0; pending = pending[1:] {
		if v := pending[0]; !carriers[v] {
			carriers[v], pending = true, append(pending, givenTo[v]...)
		}
	}
	return carriers
}

func (p *sourceStage) readsNamedMode(e ast.Expr) bool {
	return p.countsAsField(e) && (!p.hasOthers || p.ownerOfValue(e) != other)
}

func (p *sourceStage) hasMode(e ast.Expr, carriers map[*types.Var]bool) bool {
	return p.readsNamedMode(e) || carriers[p.variableReadBy(e)] ||
		slices.ContainsFunc(p.ingredientsOf(e), func(part ast.Expr) bool { return p.hasMode(part, carriers) })
}
