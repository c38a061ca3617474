package goflow

import (
	"go/ast"
	"go/token"
	"go/types"
	"slices"
)

// A trail says which fields lead to a value. A path has to name one place, but a trail doesn't, so it's
// still known for all()[i+1].fan, or after a pointer on the way may have been set.
// It starts with nil, or with a variable, which if it's a pointer stands for what it points to.
type trail struct {
	steps     path // has a *types.Var for each field
	valueType types.Type
}

// mapElement is a step to a place that no pointer can point at. Other elements are anyElement.
type mapElement struct{}

func unknownTrail(t types.Type) trail { return trail{path{nil}, t} }

func (t trail) address() trail { return trail{t.steps.then(address{}), types.NewPointer(t.valueType)} }

// pointee returns the trail of what a pointer points to, and any other as it is.
func (t trail) pointee() trail {
	if !isPointer(t.valueType) {
		return t
	}
	return trail{t.steps.then(deref{}), pointee(t.valueType)}
}

func (t trail) element() trail {
	if isMap(t.valueType) {
		return trail{t.steps.then(mapElement{}), elementType(t.valueType)}
	}
	return trail{t.steps.then(anyElement), elementType(pointee(t.valueType))}
}

// through follows the fields that a selection lists.
func (t trail) through(fields ...int) trail {
	for _, index := range fields {
		t = t.pointee()
		field := t.valueType.Underlying().(*types.Struct).Field(index)
		t = trail{t.steps.then(field.Origin()), field.Type()}
	}
	return t
}

// along follows a route as far as what's overwritten, which is the mode or a pointer on the way to it.
func (t trail) along(route path) trail {
	for _, step := range route {
		switch shape := t.valueType.Underlying().(type) {
		case *types.Array:
			t = t.element()
		case *types.Struct:
			for index := range shape.NumFields() {
				if step == member(shape.Field(index).Name()) {
					t = t.through(index)
					break
				}
			}
		}
	}
	return t
}

// trailOf takes the trails that a call has given to the parameters.
func (p *ownerStage) trailOf(e ast.Expr, given map[*types.Var]trail) trail {
	t := unknownTrail(p.typeOf(e))
	switch e := ast.Unparen(e).(type) {
	case *ast.Ident:
		if v := p.variableOf(e); given[v].steps != nil {
			t = given[v]
		} else if t.steps = (path{v}); isPointer(t.valueType) {
			t.steps = t.steps.then(address{})
		}
	case *ast.StarExpr:
		if pointer := p.trailOf(e.X, given); isPointer(pointer.valueType) {
			t = pointer.pointee()
		}
	case *ast.UnaryExpr:
		if e.Op == token.AND {
			t = p.trailOf(e.X, given).address()
		}
	case *ast.IndexExpr:
		t = p.trailOf(e.X, given).element()
	case *ast.SliceExpr:
		t = p.trailOf(e.X, given)
	case *ast.SelectorExpr:
		if selection := p.info.Selections[e]; selection == nil {
			t = p.trailOfLostMember(p.trailOf(e.X, given), e.Sel)
		} else if selection.Kind() == types.FieldVal {
			t = p.trailOf(e.X, given).through(selection.Index()...)
		}
	}
	// Where the code's own type is lost or generic, the trail may know a better one.
	if own := p.typeOf(e); !isVague(own) && (!isVague(elementType(own)) || isVague(t.valueType)) {
		t.valueType = own
	}
	return t
}

// receiverTrail returns the trail of what a selector gives its method as the receiver.
func (p *ownerStage) receiverTrail(method *ast.SelectorExpr, given map[*types.Var]trail) trail {
	selection := p.info.Selections[method]
	embedding := selection.Index()
	t := p.trailOf(method.X, given).through(embedding[:len(embedding)-1]...).pointee()
	if hasPointerReceiver(selection.Obj().(*types.Func)) {
		return t.address()
	}
	return t
}

// trailsGiven returns a trail for each of the parameters of a call's static callee.
func (p *ownerStage) trailsGiven(call *ast.CallExpr, r *routine, given map[*types.Var]trail) map[*types.Var]trail {
	trails, parameters := map[*types.Var]trail{}, r.signature.Params()
	if receiver := r.signature.Recv(); receiver != nil {
		trails[receiver] = p.keptBy(receiver, p.receiverTrail(ast.Unparen(call.Fun).(*ast.SelectorExpr), given))
	}
	for index := range parameters.Len() {
		v, isRest := parameters.At(index), r.signature.Variadic() && index == parameters.Len()-1
		if trails[v] = unknownTrail(v.Type()); !isRest && index < len(call.Args) {
			trails[v] = p.keptBy(v, p.trailOf(call.Args[index], given))
		}
	}
	return trails
}

// keptBy returns an argument's trail if its parameter stands for it throughout the call. A struct is a
// copy, and stays one whatever it's given. But unlike a map's element, it may be pointed at.
func (p *ownerStage) keptBy(parameter *types.Var, argument trail) trail {
	isCopy := isStruct(parameter.Type())
	if isCopy && !slices.Contains(argument.steps, any(mapElement{})) || !isCopy && p.keepsFirstValue(parameter) {
		return argument
	}
	return unknownTrail(parameter.Type())
}

// examineArguments notes all that each parameter is given. That's for the code which isn't built as part
// of one call, such as a closure in a helper.
func (p *ownerStage) examineArguments() {
	p.passed = map[*types.Var][]trail{}
	pass := func(parameter *types.Var, argument trail) {
		if isPointer(parameter.Type()) {
			argument.steps = argument.steps.then(deref{})
		}
		p.passed[parameter] = append(p.passed[parameter], argument)
	}
	passAnything := func(parameters []*types.Var) {
		for _, parameter := range parameters {
			pass(parameter, unknownTrail(parameter.Type()))
		}
	}
	for _, r := range p.routines {
		if r.isPublic {
			passAnything(parametersOf(r.signature))
		}
	}
	for _, value := range p.values { // A method value's receiver is given by its selector.
		parameters := parametersOf(value.routine.signature)
		passAnything(parameters[len(parameters)-value.routine.signature.Params().Len():])
	}
	p.inspect(func(node ast.Node) {
		switch node := node.(type) {
		case *ast.CallExpr:
			if r := p.staticCallee(node); r != nil {
				for parameter, argument := range p.trailsGiven(node, r, nil) {
					pass(parameter, argument)
				}
			}
		case *ast.SelectorExpr:
			selection := p.info.Selections[node]
			for _, r := range p.methodsSelected(node) {
				receiver := r.signature.Recv()
				if selection != nil && selection.Kind() == types.MethodVal &&
					p.declared[selection.Obj().(*types.Func).Origin()] == r {
					pass(receiver, p.keptBy(receiver, p.receiverTrail(node, nil)))
				} else {
					passAnything(parametersOf(r.signature))
				}
			}
		}
	})
}
