package goflow

import (
	"go/ast"
	"go/token"
	"go/types"
	"slices"
)

// A trail says which fields lead to a value. A path has to name one place, but a trail doesn't, so it's
// still known for all()[i+1].fan, or after a pointer on the way may have been set.
type trail struct {
	steps     path // starts with a variable or nil, and has a *types.Var for each field
	valueType types.Type
}

// mapElement is a step to a place that no pointer can point at. Other elements are anyElement.
type mapElement struct{}

func unknownTrail(t types.Type) trail { return trail{path{nil}, t} }

// isVague is true of a type that may stand for any other.
func isVague(t types.Type) bool { return isUnknown(t) || isTypeParameter(t) }

func (t trail) address() trail { return trail{t.steps.then(address{}), types.NewPointer(t.valueType)} }

// pointee returns the trail of what a pointer points to, and any other as it is.
func (t trail) pointee() trail {
	if !isPointer(t.valueType) {
		return t
	}
	return trail{t.steps.then(deref{}), pointee(t.valueType)}
}

func (t trail) element() trail {
	if _, isMap := t.valueType.Underlying().(*types.Map); isMap {
		return trail{t.steps.then(mapElement{}), elementType(t.valueType)}
	}
	return trail{t.steps.then(anyElement), elementType(pointee(t.valueType))}
}

// through follows the fields that a selection lists.
func (t trail) through(fields ...int) trail {
	for _, index := range fields {
		t = t.pointee()
		field := t.valueType.Underlying().(*types.Struct).Field(index)
		t = trail{t.steps.then(field.Origin()), field.Type()}
	}
	return t
}

// along follows a route as far as what's overwritten, which is the mode or a pointer on the way to it.
func (t trail) along(route path) trail {
	for _, step := range route {
		switch shape := t.valueType.Underlying().(type) {
		case *types.Array:
			t = t.element()
		case *types.Struct:
			for index := range shape.NumFields() {
				if step == member(shape.Field(index).Name()) {
					t = t.through(index)
					break
				}
			}
		}
	}
	return t
}

// trailOf takes the trails that a call has given to the parameters.
func (p *program) trailOf(e ast.Expr, given map[*types.Var]trail) trail {
	t := unknownTrail(p.typeOf(e))
	switch e := ast.Unparen(e).(type) {
	case *ast.Ident:
		if argument, ok := given[p.variableOf(e)]; ok {
			t = argument
		}
	case *ast.StarExpr:
		if pointer := p.trailOf(e.X, given); isPointer(pointer.valueType) {
			t = pointer.pointee()
		}
	case *ast.UnaryExpr:
		if e.Op == token.AND {
			t = p.trailOf(e.X, given).address()
		}
	case *ast.IndexExpr:
		t = p.trailOf(e.X, given).element()
	case *ast.SliceExpr:
		t = p.trailOf(e.X, given)
	case *ast.SelectorExpr:
		if selection := p.info.Selections[e]; selection == nil {
			t = p.lostMember(p.trailOf(e.X, given), e.Sel)
		} else if selection.Kind() == types.FieldVal {
			t = p.trailOf(e.X, given).through(selection.Index()...)
		}
	}
	// Where the code's own type is lost or generic, the trail may know a better one.
	if own := p.typeOf(e); !isVague(own) && (!isVague(elementType(own)) || isVague(t.valueType)) {
		t.valueType = own
	}
	return t
}

// lostMember finds a field that go/types couldn't, because its struct came out of imported code.
func (p *program) lostMember(whole trail, name *ast.Ident) trail {
	found, indexes, _ := types.LookupFieldOrMethod(whole.valueType, true, p.pkg, name.Name)
	if _, isField := found.(*types.Var); isField {
		return whole.through(indexes...)
	}
	if fields := p.fields[name.Name]; len(fields) == 1 && !name.IsExported() {
		return trail{path{nil, fields[0]}, fields[0].Type()}
	}
	return unknownTrail(types.Typ[types.Invalid])
}

// receiverTrail returns the trail of what a selector gives its method as the receiver.
func (p *program) receiverTrail(method *ast.SelectorExpr, given map[*types.Var]trail) trail {
	selection := p.info.Selections[method]
	embedding := selection.Index()
	t := p.trailOf(method.X, given).through(embedding[:len(embedding)-1]...).pointee()
	if hasPointerReceiver(selection.Obj().(*types.Func)) {
		return t.address()
	}
	return t
}

// keepsTrail reports whether a parameter stands for its argument throughout the call. A struct is a copy,
// and stays one whatever it's given. But unlike a map's element, it may be pointed at.
func (p *program) keepsTrail(parameter *types.Var, argument trail) bool {
	_, isStruct := parameter.Type().Underlying().(*types.Struct)
	return p.isFixed(parameter) || isStruct && !slices.Contains(argument.steps, any(mapElement{}))
}
