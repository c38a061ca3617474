package goflow

import (
	"go/ast"
	"go/constant"
	"go/token"
	"go/types"
	"slices"
)

// usedModes returns the constants that the code gives the field, or tests it for. Those that it only
// assigns through variables are left to tracking.
func (p *tableStage) usedModes() (modes []mention) {
	copies := map[*types.Var]bool{}
	assigned := map[ast.Node]bool{} // the code that gives an assignment its mode
	compare := func(field, value ast.Expr) {
		if p.isCopyOfField(field, copies) {
			modes = append(modes, p.constantsIn(value, p.isFollowedFromTest)...)
		}
	}
	p.inspect(func(node ast.Node) {
		forEachEquality(node, compare)
		switch node := node.(type) {
		case *ast.AssignStmt:
			for index, target := range node.Lhs {
				source := sourceFor(node, index)
				if node.Tok != token.ASSIGN || source == nil || p.routesOverwritten(target, source) == nil {
					continue
				}
				if mode, ok := p.mentionIn(source); ok && p.countsAsField(target) {
					modes = append(modes, mode)
				}
				walkOutsideLiterals(source, func(part ast.Node) { assigned[part] = true })
			}
		case *ast.CompositeLit:
			if structure, ok := pointee(p.typeOf(node)).Underlying().(*types.Struct); ok && p.declaresField(structure) {
				start := elementFor(node, structure, p.field.Name())
				modes = append(modes, p.constantsIn(start, func(v *types.Var) bool { return !assigned[node] && !p.isField(v) })...)
				if !assigned[node] {
					modes = append(modes, p.entriesIn(start)...)
				}
			}
		}
	})
	return modes
}

// isFollowedFromTest is true of the variables whose constants are modes if the field is compared with them: a
// parameter, or one that's declared with var, if it's never assigned again.
func (p *tableStage) isFollowedFromTest(v *types.Var) bool {
	return p.keepsFirstValue(v) && !p.usageOf(v).isShortDeclared && !v.IsField()
}

// isCopyOfField is true of the field, and of a local variable or a result that's never given anything
// else. known is a cache.
func (p *tableStage) isCopyOfField(e ast.Expr, known map[*types.Var]bool) bool {
	if p.countsAsField(e) {
		return true
	}
	v := p.variableOf(e)
	if result := p.resultOf(e); result != nil {
		v = result
	}
	if _, ok := known[v]; !ok && p.isUnshared(v) {
		known[v] = false // It may be given itself.
		contents := p.contentsOf(v)
		known[v] = len(contents) > 0 &&
			!slices.ContainsFunc(contents, func(source ast.Expr) bool { return !p.isCopyOfField(source, known) })
	}
	return known[v]
}

// constantsIn returns the constant that an expression is, or those that are put in the variables that it
// comes from. A zero that comes by a variable is left out, as it usually means that there's no value.
func (p *tableStage) constantsIn(e ast.Expr, isFollowed func(*types.Var) bool) (found []mention) {
	if mode, ok := p.mentionIn(e); ok {
		return []mention{mode}
	}
	add := func(source ast.Expr) {
		if mode, ok := p.mentionIn(source); ok && constant.Compare(mode.value, token.NEQ, p.zeroValue()) {
			found = append(found, mode)
		}
	}
	seen := map[*types.Var]bool{}
	for pending := []ast.Expr{e}; len(pending) > 0; pending = pending[1:] {
		add(pending[0])
		if v := p.variableOrField(pending[0]); v != nil && isFollowed(v) && !seen[v] {
			seen[v], pending = true, append(pending, p.contentsOf(v)...)
		}
		// A function's parameters aren't followed from its result, as other callers may give it anything.
		for _, returned := range p.contentsOf(p.resultOf(pending[0])) {
			add(returned)
		}
	}
	return found
}

// entriesIn returns the constants other than zero that an expression may take from fixed tables.
func (p *tableStage) entriesIn(e ast.Expr) (found []mention) {
	for _, f := range p.formsAt(e) {
		if f.isConstant() && f.value.Kind() == p.zeroValue().Kind() && compareValues(f.value, p.zeroValue()) != 0 {
			found = append(found, mention{f.value, f.name, p.isForOther[e]})
		}
	}
	return found
}
