package goflow

import (
	"go/ast"
	"go/types"
)

// A routine is a function, a method or a function literal.
type routine struct {
	body      *ast.BlockStmt
	signature *types.Signature
	effects   effect // its own, and those of all that it may call. The effect stage fills this in.
	isPublic  bool   // it can be called from outside the package
}

// A routineStage knows which routines a call may reach. It needs the makeups, to tell whether a method of a lost value
// may be ours.
type routineStage struct {
	fieldStage
	routines    []*routine // in source order
	declared    map[*types.Func]*routine
	literals    map[*ast.FuncLit]*routine
	methods     map[string][]*routine
	values      []functionValue
	loopBodies  []*routine // see addLoopBodies
	yielding    []*routine // those with a parameter that may be an iterator's yield
	hasGenerics bool
}

func newRoutineStage(field *fieldStage) *routineStage {
	p := &routineStage{fieldStage: *field}
	p.indexRoutines()
	p.addLoopBodies()
	return p
}

// A functionValue is a routine that's used other than by calling it.
type functionValue struct {
	routine   *routine
	signature *types.Signature // for T.f, it has T as its first parameter
}

func (p *routineStage) indexRoutines() {
	p.declared, p.literals = map[*types.Func]*routine{}, map[*ast.FuncLit]*routine{}
	p.methods = map[string][]*routine{}
	isCalled := map[ast.Node]bool{}
	p.inspect(func(node ast.Node) {
		switch node := node.(type) {
		case *ast.FuncDecl:
			if function, ok := p.info.Defs[node.Name].(*types.Func); ok && node.Body != nil {
				p.declared[function] = p.addRoutine(node.Body, function.Signature())
				p.declared[function].isPublic = function.Exported() || function.Name() == "main"
				if node.Recv != nil {
					p.methods[function.Name()] = append(p.methods[function.Name()], p.declared[function])
				}
			}
		case *ast.FuncLit:
			p.literals[node] = p.addRoutine(node.Body, p.typeOf(node).Underlying().(*types.Signature))
			if !isCalled[node] {
				p.values = append(p.values, functionValue{p.literals[node], p.literals[node].signature})
			}
		case *ast.CallExpr:
			isCalled[ast.Unparen(node.Fun)] = true
			isCalled[p.calledName(node)] = true
		case *ast.Ident:
			p.hasGenerics = p.hasGenerics || isTypeParameter(p.typeOf(node))
		}
	})
	p.inspect(func(node ast.Node) {
		switch node := node.(type) {
		case *ast.Ident:
			if function, ok := p.info.Uses[node].(*types.Func); ok && !isCalled[node] && function.Signature().Recv() == nil {
				p.addValues(node, p.implementations(function))
			}
		case *ast.SelectorExpr:
			if !isCalled[node.Sel] && (p.info.Uses[node.Sel] != nil || p.mayBeOwnMember(node)) {
				p.addValues(node, p.methodsSelected(node))
			}
		}
	})
}

// addValues notes that an expression may be any of the routines.
func (p *routineStage) addValues(e ast.Expr, routines []*routine) {
	for _, r := range routines {
		signature, isKnown := p.typeOf(e).(*types.Signature)
		if !isKnown {
			signature = r.signature
		}
		p.values = append(p.values, functionValue{r, signature})
	}
}

func (p *routineStage) addRoutine(body *ast.BlockStmt, signature *types.Signature) *routine {
	p.routines = append(p.routines, &routine{body: body, signature: signature})
	return p.routines[len(p.routines)-1]
}

// staticCallee returns nil unless the call names one of the package's functions or methods.
func (p *routineStage) staticCallee(call *ast.CallExpr) *routine {
	if function, ok := p.info.Uses[p.calledName(call)].(*types.Func); ok {
		return p.declared[function.Origin()]
	}
	return nil
}

// implementations returns a function itself, or for an interface's method, each one of that name.
func (p *routineStage) implementations(function *types.Func) []*routine {
	if r := p.declared[function.Origin()]; r != nil {
		return []*routine{r}
	} else if p.isImported(function) {
		return nil
	}
	return p.methods[function.Name()]
}

// methodsSelected goes by the name alone if the receiver's type isn't known.
func (p *routineStage) methodsSelected(selector *ast.SelectorExpr) []*routine {
	switch object := p.info.Uses[selector.Sel].(type) {
	case *types.Func:
		return p.implementations(object)
	case nil:
		if p.packageOf(selector) == "" {
			return p.methods[selector.Sel.Name]
		}
	}
	return nil
}

// calleesOf returns the routines that a call may give its arguments to.
func (p *routineStage) calleesOf(call *ast.CallExpr) []*routine {
	callee, name := ast.Unparen(call.Fun), p.calledName(call)
	switch object := p.info.Uses[name].(type) {
	case *types.Builtin, *types.TypeName:
		return nil
	case *types.Func:
		return p.implementations(object)
	case nil:
		if selector, ok := callee.(*ast.SelectorExpr); ok && name != nil {
			return p.methodsSelected(selector)
		} else if name != nil || p.info.Types[callee].IsType() {
			return nil
		}
	}
	if literal, ok := callee.(*ast.FuncLit); ok {
		return []*routine{p.literals[literal]}
	}
	if signature, ok := p.typeOf(callee).Underlying().(*types.Signature); ok {
		return p.valuesOfType(signature)
	}
	// This is a function value of an imported type, such as context.CancelFunc.
	return p.valuesWhere(func(s *types.Signature) bool {
		return s.Variadic() || s.Params().Len() == len(call.Args) || s.Params().Len() > 1 && p.mayGiveSeveral(call.Args)
	})
}

// valuesOfType returns the routines that a function value of this type may be.
func (p *routineStage) valuesOfType(signature *types.Signature) []*routine {
	return p.valuesWhere(func(other *types.Signature) bool {
		if p.hasGenerics { // Either may be written with type parameters.
			return other.Params().Len() == signature.Params().Len() && other.Results().Len() == signature.Results().Len()
		}
		return types.Identical(other, signature)
	})
}

func (p *routineStage) valuesWhere(matches func(*types.Signature) bool) (found []*routine) {
	for _, value := range p.values {
		if matches(value.signature) {
			found = append(found, value.routine)
		}
	}
	return found
}
