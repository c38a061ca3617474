package goflow

import (
	"go/ast"
	"go/types"
	"slices"
	"sync"
)

// A tableStage knows which lookup tables are fixed, and what's in them. It needs the sources, to follow a table's parts
// through variables, and to see which tables meet the mode.
type tableStage struct {
	escapeStage
	tables        []*table
	hasFixedTable bool
	forms         map[*types.Var][]*form // each fixed table's, and a cache for formsIn
	tupleTypes    []types.Type           // the structs and the short arrays that are tables' keys or entries
	keys          map[*types.Var][]*form // the collections that each variable is a key of
	keyForms      map[*types.Var][]*form // a cache for formsForKey
	zeros         map[types.Type]*form   // a cache for zeroOf
}

func newTableStage(escapes *escapeStage) *tableStage {
	p := &tableStage{
		escapeStage: *escapes,
		forms:       map[*types.Var][]*form{},
		keys:        map[*types.Var][]*form{},
		keyForms:    map[*types.Var][]*form{},
		zeros:       map[types.Type]*form{},
	}
	p.examineTables()
	if p.hasFixedTable {
		p.examineKeys()
	}
	return p
}

// A table is one of the package's variables that's declared with a map, an array or a slice literal.
type table struct {
	variable    *types.Var
	content     *form // nil if its indexes are imported
	shape       types.Type
	size        int  // how many keys, entries and fields are written
	hasPointers bool // to literals of its own
	mayChange   bool
}

// An alias is a table's variable, or a local one that may share memory with it.
type alias struct {
	variable *types.Var
	table    *table
	held     types.Type // that of the table's part, which needn't be the variable's own
}

// A tableSearch looks at each use of each alias.
type tableSearch struct {
	*tableStage
	parents map[ast.Node]ast.Node
	named   map[types.Object][]*ast.Ident
	seen    map[alias]bool
}

// examineTables finds the tables, and which of them may be changed.
func (p *tableStage) examineTables() {
	for v, value := range p.globals() {
		if literal, ok := ast.Unparen(value).(*ast.CompositeLit); ok && isCollection(p.typeOf(literal)) {
			t := &table{variable: v, shape: p.typeOf(literal), mayChange: v.Exported() || p.mayChangeItself(v)}
			t.content, p.tables = p.formOf(t, literal, t.shape), append(p.tables, t)
		}
	}
	if p.tables == nil {
		return
	}
	s := p.newTableSearch()
	for _, t := range p.tables {
		s.examine(alias{t.variable, t, t.shape})
	}
	nearMode := sync.OnceValue(func() map[*types.Var]bool { return p.metBy(p.otherModes()) })
	for _, t := range p.tables {
		if !t.mayChange && t.content != nil && (t.size <= smallTable || nearMode()[t.variable]) {
			p.forms[t.variable], p.hasFixedTable = []*form{t.content}, true
		}
	}
}

// A table of more than this size, such as one of messages, is only worth following if it meets a mode.
const smallTable = 64

func (p *tableStage) newTableSearch() *tableSearch {
	s := &tableSearch{p, map[ast.Node]ast.Node{}, map[types.Object][]*ast.Ident{}, map[alias]bool{}}
	for _, file := range p.files {
		stack := []ast.Node{nil}
		ast.Inspect(file, func(node ast.Node) bool {
			if node == nil {
				stack = stack[:len(stack)-1]
				return true
			}
			if name, ok := node.(*ast.Ident); ok {
				s.named[p.info.Uses[name]] = append(s.named[p.info.Uses[name]], name)
			}
			s.parents[node], stack = stack[len(stack)-1], append(stack, node)
			return true
		})
	}
	return s
}

// parentOf passes over parentheses.
func (s *tableSearch) parentOf(e ast.Expr) ast.Node {
	if parentheses, ok := s.parents[e].(*ast.ParenExpr); ok {
		return s.parentOf(parentheses)
	}
	return s.parents[e]
}

func (s *tableSearch) examine(a alias) {
	if s.seen[a] {
		return
	}
	s.seen[a] = true
	for _, name := range s.named[a.variable] {
		if !s.onlyReads(a.table, name, a.held, a.variable == a.table.variable) {
			a.table.mayChange = true
		}
	}
}

// onlyReads judges the code around a part of a table. isOwn is false of a local variable's copy.
func (s *tableSearch) onlyReads(of *table, part ast.Expr, t types.Type, isOwn bool) bool {
	parent := s.parentOf(part)
	isPart := func(e ast.Expr) bool { return ast.Unparen(e) == part }
	if slices.ContainsFunc(targetsOf(parent), isPart) {
		return !isOwn
	}
	slice, isSliced := parent.(*ast.SliceExpr)
	if isOwn && (s.addressTakenBy(parent) != nil || isSliced && isPart(slice.X) && isCollection(t)) {
		return false
	}
	switch parent := parent.(type) {
	case *ast.IndexExpr:
		if isPart(parent.X) && isCollection(t) {
			return s.onlyReads(of, parent, elementType(t), isOwn || !isArray(t))
		}
	case *ast.SelectorExpr:
		found, _, isIndirect := types.LookupFieldOrMethod(t, true, s.pkg, parent.Sel.Name)
		if field, ok := found.(*types.Var); ok && (of.hasPointers || !isIndirect) {
			return s.onlyReads(of, parent, field.Type(), isOwn || isIndirect)
		}
		if method, ok := found.(*types.Func); ok && isOwn && hasPointerReceiver(method) && !isPointer(t) {
			return false // go/types misses this if an alias's type is imported.
		}
	}
	if of.isPlain(t) {
		return true
	}
	switch parent := parent.(type) {
	case *ast.AssignStmt:
		return s.staysLocal(of, parent.Lhs[slices.IndexFunc(parent.Rhs, isPart)], t)
	case *ast.ValueSpec:
		return s.staysLocal(of, parent.Names[slices.IndexFunc(parent.Values, isPart)], t)
	case *ast.RangeStmt:
		return parent.Value == nil || of.isPlain(elementType(t)) || s.staysLocal(of, parent.Value, elementType(t))
	case *ast.BinaryExpr:
		return s.isNil(parent.X) || s.isNil(parent.Y)
	case *ast.CallExpr:
		return s.callsLen(parent) || s.callsContains(parent)
	}
	return false
}

// staysLocal goes on to examine the variable that a part is put in. A named result hands it to the caller.
func (s *tableSearch) staysLocal(of *table, target ast.Expr, t types.Type) bool {
	if isBlank(target) {
		return true
	}
	v := s.variableOf(target)
	if v == nil || v.Parent() == s.pkg.Scope() || s.isResult(v) {
		return false
	}
	s.examine(alias{v, of, t})
	return true
}

func (s *tableSearch) isResult(v *types.Var) bool {
	list := s.parents[s.parents[s.typedBy[v]]]
	function, ok := s.parents[list].(*ast.FuncType)
	return ok && list == function.Results
}

// isPlain reports whether a copy of a part of this type shares no memory with the table.
func (of *table) isPlain(t types.Type) bool {
	switch shape := t.Underlying().(type) {
	case *types.Map, *types.Slice:
		return false
	case *types.Pointer:
		return !of.hasPointers
	case *types.Array:
		return of.isPlain(shape.Elem())
	case *types.Struct:
		for index := range shape.NumFields() {
			if !of.isPlain(shape.Field(index).Type()) {
				return false
			}
		}
	}
	return true
}
