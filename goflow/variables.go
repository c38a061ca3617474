package goflow

import (
	"cmp"
	"go/ast"
	"go/token"
	"go/types"
	"iter"
)

// targetsOf returns what a statement assigns to, or declares with :=.
func targetsOf(node ast.Node) []ast.Expr {
	switch node := node.(type) {
	case *ast.AssignStmt:
		return node.Lhs
	case *ast.IncDecStmt:
		return []ast.Expr{node.X}
	case *ast.RangeStmt:
		if node.Value != nil {
			return []ast.Expr{node.Key, node.Value}
		} else if node.Key != nil {
			return []ast.Expr{node.Key}
		}
	}
	return nil
}

func variableSpecs(s ast.Stmt) (specs []*ast.ValueSpec) {
	if s, ok := s.(*ast.DeclStmt); ok && s.Decl.(*ast.GenDecl).Tok == token.VAR {
		for _, spec := range s.Decl.(*ast.GenDecl).Specs {
			specs = append(specs, spec.(*ast.ValueSpec))
		}
	}
	return specs
}

// globals yields each of the package's variables that's declared with a value of its own.
func (s *source) globals() iter.Seq2[*types.Var, ast.Expr] {
	return func(yield func(*types.Var, ast.Expr) bool) {
		for _, file := range s.files {
			for _, declaration := range file.Decls {
				if _, isFunction := declaration.(*ast.FuncDecl); isFunction {
					continue
				}
				for _, spec := range variableSpecs(&ast.DeclStmt{Decl: declaration}) {
					for index, name := range spec.Names {
						if len(spec.Values) == len(spec.Names) && !yield(s.variableOf(name), spec.Values[index]) {
							return
						}
					}
				}
			}
		}
	}
}

// isBlank is true of _, and of a target that's left out.
func isBlank(target ast.Expr) bool {
	name, isName := ast.Unparen(target).(*ast.Ident)
	return target == nil || isName && name.Name == "_"
}

func namesOf(spec *ast.ValueSpec) (names []ast.Expr) {
	for _, name := range spec.Names {
		names = append(names, name)
	}
	return names
}

// variableOf returns the variable that an expression names or declares, or nil.
func (s *source) variableOf(e ast.Expr) *types.Var {
	ident, ok := ast.Unparen(e).(*ast.Ident)
	if !ok {
		return nil
	}
	variable, _ := s.info.ObjectOf(ident).(*types.Var)
	return variable
}

// variableOrField is variableOf, but also returns the field that an expression selects.
func (s *source) variableOrField(e ast.Expr) *types.Var {
	if selector, ok := ast.Unparen(e).(*ast.SelectorExpr); ok {
		return s.variableOf(selector.Sel)
	}
	return s.variableOf(e)
}

// addressTakenBy returns x for &x, and for x.f where the method f takes a pointer to x or into it.
func (s *source) addressTakenBy(node ast.Node) ast.Expr {
	switch node := node.(type) {
	case *ast.UnaryExpr:
		if node.Op == token.AND {
			return node.X
		}
	case *ast.SelectorExpr:
		selection := s.info.Selections[node]
		if selection != nil && selection.Kind() == types.MethodVal &&
			hasPointerReceiver(selection.Obj().(*types.Func)) && !isPointer(s.typeOf(node.X)) {
			return node.X
		}
	}
	return nil
}

// wholeOf returns k for k.floor, k[0] and k[:], if k may be a struct or an array.
func (s *source) wholeOf(part ast.Expr) *types.Var {
	var whole ast.Expr
	switch part := ast.Unparen(part).(type) {
	case *ast.SelectorExpr:
		whole = part.X
	case *ast.IndexExpr:
		whole = part.X
	case *ast.SliceExpr:
		whole = part.X
	default:
		return nil
	}
	switch s.typeOf(whole).Underlying().(type) {
	case *types.Pointer, *types.Slice, *types.Map:
		return nil
	case *types.Basic:
		if !s.isLost(whole) {
			return nil
		}
	}
	return cmp.Or(s.variableOf(whole), s.wholeOf(whole))
}

// examineVariables notes how each variable can change.
func (p *program) examineVariables() {
	p.shared, p.reassigned = map[*types.Var]bool{}, map[*types.Var]bool{}
	p.closures, p.changedInPart = map[*types.Var]bool{}, map[*types.Var]bool{}
	p.inspect(func(node ast.Node) {
		p.changedInPart[p.wholeOf(p.addressTakenBy(node))] = true
		if slice, ok := node.(*ast.SliceExpr); ok { // Slicing an array takes its address.
			p.changedInPart[p.wholeOf(slice)] = true
		}
		p.shared[p.variableOf(p.addressTakenBy(node))] = true
		for index, target := range targetsOf(node) {
			v := p.variableOf(target)
			p.changedInPart[p.wholeOf(target)] = true
			_, isLiteral := sourceFor(node, index).(*ast.FuncLit)
			p.reassigned[v], p.closures[v] = true, isLiteral && v != nil && v.Pos() == target.Pos()
		}
		if closure, ok := node.(*ast.FuncLit); ok {
			for inner := range ast.Preorder(closure) {
				for _, target := range targetsOf(inner) {
					if v := p.variableOf(target); v != nil && (v.Pos() < closure.Pos() || v.Pos() >= closure.End()) {
						p.shared[v] = true
					}
				}
			}
		}
	})
	delete(p.changedInPart, nil)
}

// isPrivate reports whether a variable only changes by assignments in its own function.
func (p *program) isPrivate(v *types.Var) bool {
	return v != nil && v.Parent() != p.pkg.Scope() && !p.shared[v]
}

// isFixed reports whether a parameter keeps its argument's value.
func (p *program) isFixed(parameter *types.Var) bool {
	return p.isPrivate(parameter) && !p.reassigned[parameter]
}
