package goflow

import (
	"go/ast"
	"go/types"
)

// This file says how each variable can change. sources.go says what it's given.

// A variableStage knows how each name is declared and used. It only needs the loaded package.
type variableStage struct {
	loadStage
	usages    map[*types.Var]*usage
	typedBy   map[types.Object]ast.Node // the code that each name gets its type from
	sentinels map[*types.Var]bool       // the globals that always hold an error
}

func newVariableStage(loaded *loadStage) *variableStage {
	p := &variableStage{loadStage: *loaded}
	p.examineUsages()
	p.examineDeclarations()
	p.findSentinels() // This needs both of those.
	return p
}

// A usage is what the package's code does with one variable.
type usage struct {
	isShortDeclared bool // by :=
	startsAsLiteral bool // that gives it a function literal
	isReassigned    bool // as a whole, after its declaration
	isChangedInPart bool // a field or an element of it may be set
	isShared        bool // its address is taken, or a closure assigns it
	hasMembers      bool // a field or a method is selected from it, other than Error
	meetsNil        bool // it's compared with nil
}

func (p *variableStage) usageOf(v *types.Var) usage {
	if known := p.usages[v]; known != nil {
		return *known
	}
	return usage{}
}

func (p *variableStage) examineUsages() {
	p.usages = map[*types.Var]*usage{}
	of := func(v *types.Var) *usage {
		if p.usages[v] == nil {
			p.usages[v] = &usage{}
		}
		return p.usages[v]
	}
	p.inspect(func(node ast.Node) {
		if pointed := p.addressTakenBy(node); pointed != nil {
			of(p.variableOf(pointed)).isShared = true
			of(p.wholeOf(pointed)).isChangedInPart = true
		}
		for index, target := range targetsOf(node) {
			of(p.wholeOf(target)).isChangedInPart = true
			if v := p.variableOf(target); v != nil && v.Pos() == target.Pos() {
				of(v).isShortDeclared = true
				_, of(v).startsAsLiteral = sourceFor(node, index).(*ast.FuncLit)
			} else {
				of(v).isReassigned = true
			}
		}
		switch node := node.(type) {
		case *ast.SliceExpr: // Slicing an array takes its address.
			of(p.wholeOf(node)).isChangedInPart = true
		case *ast.SelectorExpr:
			if node.Sel.Name != "Error" {
				of(p.variableOf(node.X)).hasMembers = true
			}
		case *ast.BinaryExpr:
			if p.isNil(node.X) || p.isNil(node.Y) {
				of(p.variableOf(node.X)).meetsNil, of(p.variableOf(node.Y)).meetsNil = true, true
			}
		case *ast.FuncLit:
			for _, v := range p.outerVariablesAssignedIn(node) {
				of(v).isShared = true
			}
		}
	})
	delete(p.usages, nil) // That stood for every expression that's no variable.
}

func (s *loadStage) outerVariablesAssignedIn(closure *ast.FuncLit) (found []*types.Var) {
	for node := range ast.Preorder(closure) {
		for _, target := range targetsOf(node) {
			if v := s.variableOf(target); v != nil && (v.Pos() < closure.Pos() || v.Pos() >= closure.End()) {
				found = append(found, v)
			}
		}
	}
	return found
}

func (p *variableStage) examineDeclarations() {
	p.typedBy = map[types.Object]ast.Node{}
	declare := func(name ast.Expr, source ast.Node) {
		if ident, ok := name.(*ast.Ident); ok && p.info.Defs[ident] != nil {
			p.typedBy[p.info.Defs[ident]] = source
		}
	}
	declareEach := func(names, sources []ast.Expr) {
		for index, name := range names {
			declare(name, sources[min(index, len(sources)-1)])
		}
	}
	p.inspect(func(node ast.Node) {
		switch node := node.(type) {
		case *ast.Field:
			for _, name := range node.Names {
				declare(name, node.Type)
			}
			if node.Names == nil { // An embedded field is declared by the name of its type.
				for inner := range ast.Preorder(node.Type) {
					if name, ok := inner.(*ast.Ident); ok {
						declare(name, node.Type)
					}
				}
			}
		case *ast.TypeSpec:
			declare(node.Name, node.Type)
		case *ast.FuncDecl:
			declare(node.Name, node.Type)
		case *ast.ValueSpec:
			if node.Type != nil {
				declareEach(namesOf(node), []ast.Expr{node.Type})
			} else if node.Values != nil {
				declareEach(namesOf(node), node.Values)
			}
		case *ast.AssignStmt:
			declareEach(node.Lhs, node.Rhs)
		case *ast.RangeStmt:
			declareEach(targetsOf(node), []ast.Expr{node.X})
		case *ast.CaseClause:
			if v := p.info.Implicits[node]; v != nil && len(node.List) == 1 {
				p.typedBy[v] = node.List[0]
			}
		}
	})
}

// A flow only trusts a variable as far as it can see its changes. These four say how far that is. Each of the others
// implies isUnshared, which is false of nil.

// isUnshared is true if it's no global, and only its own function's statements can assign it. So it can hold a mode.
func (p *variableStage) isUnshared(v *types.Var) bool {
	return v != nil && v.Parent() != p.pkg.Scope() && !p.usageOf(v).isShared
}

// keepsFirstValue is true if it's never assigned again. So a parameter can stand for its argument.
func (p *variableStage) keepsFirstValue(v *types.Var) bool {
	return p.isUnshared(v) && !p.usageOf(v).isReassigned
}

// onlyChangesAsWhole is true if no field or element of it is set. So an index that's read from it needs no cell.
func (p *variableStage) onlyChangesAsWhole(v *types.Var) bool {
	return p.isUnshared(v) && !p.usageOf(v).isChangedInPart
}

// canCarryFact is true if it only changes as a whole, and no imported method may change it either.
func (p *variableStage) canCarryFact(v *types.Var) bool {
	return p.onlyChangesAsWhole(v) && !p.mayChangeItself(v)
}

// mayChangeItself is true if a method of an imported type may take the variable's address.
func (p *variableStage) mayChangeItself(v *types.Var) bool {
	return p.usageOf(v).hasMembers && isLostType(p.keptType(v))
}
