package goflow

import (
	"cmp"
	"go/ast"
	"go/token"
	"go/types"
	"iter"
)

// This file has the plain questions about the code, which need nothing but its syntax and what go/types made of it.

// inspect visits every node of the package in source order.
func (s *loadStage) inspect(visit func(ast.Node)) {
	for _, file := range s.files {
		for node := range ast.Preorder(file) {
			visit(node)
		}
	}
}

func walkOutsideLiterals(root ast.Node, visit func(ast.Node)) {
	ast.Inspect(root, func(node ast.Node) bool {
		_, isLiteral := node.(*ast.FuncLit)
		if node != nil && !isLiteral {
			visit(node)
		}
		return !isLiteral
	})
}

// globals yields each of the package's variables that's declared with a value of its own.
func (s *loadStage) globals() iter.Seq2[*types.Var, ast.Expr] {
	return func(yield func(*types.Var, ast.Expr) bool) {
		for _, file := range s.files {
			for _, declaration := range file.Decls {
				if _, isFunction := declaration.(*ast.FuncDecl); isFunction {
					continue
				}
				for _, spec := range variableSpecs(&ast.DeclStmt{Decl: declaration}) {
					for index, name := range spec.Names {
						if len(spec.Values) == len(spec.Names) && !yield(s.variableOf(name), spec.Values[index]) {
							return
						}
					}
				}
			}
		}
	}
}

func (s *loadStage) methodsWithBodies() map[*types.Func]bool {
	found := map[*types.Func]bool{}
	for _, file := range s.files {
		for _, declaration := range file.Decls {
			if function, ok := declaration.(*ast.FuncDecl); ok && function.Recv != nil && function.Body != nil {
				method, _ := s.info.Defs[function.Name].(*types.Func)
				found[method] = true
			}
		}
	}
	return found
}

func variableSpecs(s ast.Stmt) (specs []*ast.ValueSpec) {
	if s, ok := s.(*ast.DeclStmt); ok && s.Decl.(*ast.GenDecl).Tok == token.VAR {
		for _, spec := range s.Decl.(*ast.GenDecl).Specs {
			specs = append(specs, spec.(*ast.ValueSpec))
		}
	}
	return specs
}

func namesOf(spec *ast.ValueSpec) (names []ast.Expr) {
	for _, name := range spec.Names {
		names = append(names, name)
	}
	return names
}

// targetsOf returns what a statement assigns to, or declares with :=.
func targetsOf(node ast.Node) []ast.Expr {
	switch node := node.(type) {
	case *ast.AssignStmt:
		return node.Lhs
	case *ast.IncDecStmt:
		return []ast.Expr{node.X}
	case *ast.RangeStmt:
		if node.Value != nil {
			return []ast.Expr{node.Key, node.Value}
		} else if node.Key != nil {
			return []ast.Expr{node.Key}
		}
	}
	return nil
}

// sourceFor returns nil unless the statement has an expression for that target alone.
func sourceFor(node ast.Node, index int) ast.Expr {
	if s, ok := node.(*ast.AssignStmt); ok && len(s.Lhs) == len(s.Rhs) {
		return s.Rhs[index]
	}
	return nil
}

// targetsAndValues returns nothing unless the node is an assignment or a declaration.
func targetsAndValues(node ast.Node) (targets, values []ast.Expr) {
	switch node := node.(type) {
	case *ast.ValueSpec:
		return namesOf(node), node.Values
	case *ast.AssignStmt:
		if node.Tok == token.ASSIGN || node.Tok == token.DEFINE {
			return node.Lhs, node.Rhs
		}
	}
	return nil, nil
}

// elementFor returns what a struct literal gives one of its fields, or nil if it leaves that zero.
func elementFor(literal *ast.CompositeLit, structure *types.Struct, name string) ast.Expr {
	for index, element := range literal.Elts {
		if pair, isKeyed := element.(*ast.KeyValueExpr); isKeyed {
			if pair.Key.(*ast.Ident).Name == name {
				return pair.Value
			}
		} else if structure.Field(index).Name() == name {
			return element
		}
	}
	return nil
}

func switchedValue(s *ast.TypeSwitchStmt) ast.Expr {
	if assignment, ok := s.Assign.(*ast.AssignStmt); ok {
		return ast.Unparen(assignment.Rhs[0]).(*ast.TypeAssertExpr).X
	}
	return ast.Unparen(s.Assign.(*ast.ExprStmt).X).(*ast.TypeAssertExpr).X
}

// isBlank is true of _, and of a target that's left out.
func isBlank(target ast.Expr) bool {
	name, isName := ast.Unparen(target).(*ast.Ident)
	return target == nil || isName && name.Name == "_"
}

// forEachEquality visits the sides of == or != both ways round, and a switch's tag with each of its cases.
func forEachEquality(node ast.Node, visit func(tested, value ast.Expr)) {
	switch node := node.(type) {
	case *ast.BinaryExpr:
		if node.Op == token.EQL || node.Op == token.NEQ {
			visit(node.X, node.Y)
			visit(node.Y, node.X)
		}
	case *ast.SwitchStmt:
		for _, clause := range node.Body.List {
			for _, value := range clause.(*ast.CaseClause).List {
				visit(node.Tag, value)
			}
		}
	}
}

func isLogical(op token.Token) bool { return op == token.LAND || op == token.LOR }

func isComparison(op token.Token) bool { return opposite[op] != token.ILLEGAL }

var opposite = map[token.Token]token.Token{
	token.EQL: token.NEQ, token.NEQ: token.EQL,
	token.LSS: token.GEQ, token.GEQ: token.LSS,
	token.GTR: token.LEQ, token.LEQ: token.GTR,
}

// typeOf returns the invalid type for an expression whose type depends on an import.
func (s *loadStage) typeOf(e ast.Expr) types.Type {
	t := s.info.TypeOf(e)
	if t == nil {
		return types.Typ[types.Invalid]
	}
	if pair, isPair := t.(*types.Tuple); isPair {
		if _, isCall := ast.Unparen(e).(*ast.CallExpr); !isCall {
			return pair.At(0).Type() // This is v in v, ok := e.
		}
	}
	return t
}

func (s *loadStage) isNil(e ast.Expr) bool {
	name, _ := ast.Unparen(e).(*ast.Ident)
	_, isNil := s.info.Uses[name].(*types.Nil)
	return isNil
}

// variableOf returns the variable that an expression names or declares, or nil.
func (s *loadStage) variableOf(e ast.Expr) *types.Var {
	ident, ok := ast.Unparen(e).(*ast.Ident)
	if !ok {
		return nil
	}
	variable, _ := s.info.ObjectOf(ident).(*types.Var)
	return variable
}

// variableOrField is variableOf, but also returns the field that an expression selects.
func (s *loadStage) variableOrField(e ast.Expr) *types.Var {
	if selector, ok := ast.Unparen(e).(*ast.SelectorExpr); ok {
		return s.variableOf(selector.Sel)
	}
	return s.variableOf(e)
}

// wholeOf returns k for k.floor, k[0] and k[:], if k may be a struct or an array.
func (s *loadStage) wholeOf(part ast.Expr) *types.Var {
	var whole ast.Expr
	switch part := ast.Unparen(part).(type) {
	case *ast.SelectorExpr:
		whole = part.X
	case *ast.IndexExpr:
		whole = part.X
	case *ast.SliceExpr:
		whole = part.X
	default:
		return nil
	}
	switch s.typeOf(whole).Underlying().(type) {
	case *types.Pointer, *types.Slice, *types.Map:
		return nil
	case *types.Basic:
		if !s.isLost(whole) {
			return nil
		}
	}
	return cmp.Or(s.variableOf(whole), s.wholeOf(whole))
}

// addressTakenBy returns x for &x, and for x.f where the method f takes a pointer to x or into it.
func (s *loadStage) addressTakenBy(node ast.Node) ast.Expr {
	switch node := node.(type) {
	case *ast.UnaryExpr:
		if node.Op == token.AND {
			return node.X
		}
	case *ast.SelectorExpr:
		selection := s.info.Selections[node]
		if selection != nil && selection.Kind() == types.MethodVal &&
			hasPointerReceiver(selection.Obj().(*types.Func)) && !isPointer(s.typeOf(node.X)) {
			return node.X
		}
	}
	return nil
}

// calledName returns f for f(), f[T]() and x.f(). It's nil for T.f(x), which counts as calling a value.
func (s *loadStage) calledName(call *ast.CallExpr) *ast.Ident {
	callee := ast.Unparen(call.Fun)
	switch instance := callee.(type) {
	case *ast.IndexExpr:
		callee = instance.X
	case *ast.IndexListExpr:
		callee = instance.X
	}
	switch callee := callee.(type) {
	case *ast.Ident:
		return callee
	case *ast.SelectorExpr:
		if !s.info.Types[callee.X].IsType() {
			return callee.Sel
		}
	}
	return nil
}

func (s *loadStage) callsBuiltin(call *ast.CallExpr, name string) bool {
	return s.info.Uses[s.calledName(call)] == types.Universe.Lookup(name)
}

func (s *loadStage) callsLen(call *ast.CallExpr) bool { return s.callsBuiltin(call, "len") }

// mayGiveSeveral reports whether a call's arguments may be the results of one other call.
func (s *loadStage) mayGiveSeveral(arguments []ast.Expr) bool {
	if len(arguments) != 1 {
		return false
	}
	_, isCall := ast.Unparen(arguments[0]).(*ast.CallExpr)
	_, isTuple := s.typeOf(arguments[0]).(*types.Tuple)
	return isTuple || isCall && s.isLost(arguments[0])
}
