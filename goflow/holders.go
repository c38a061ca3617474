package goflow

import (
	"go/ast"
	"go/types"
	"slices"
)

// anyElement stands in a route for all the elements of an array.
var anyElement = element{}

// pointersIn returns the pointer fields in a chain such as Thermostat.state.mode, each with its
// route to the mode. Setting one changes the mode that the user asked about.
func pointersIn(chain []*types.Var) map[*types.Var]path {
	pointers := map[*types.Var]path{}
	var route path
	for _, field := range slices.Backward(chain) {
		if isPointer(field.Type()) {
			route = path{deref{}}.then(route...)
			pointers[field] = route
		}
		route = path{member(field.Name())}.then(route...)
	}
	return pointers
}

// routesIn returns the steps to each mode field that's stored inside a value of this type.
func (p *fieldStage) routesIn(t types.Type) []path {
	if routes, ok := p.routes[t]; ok {
		return routes
	}
	var routes []path
	extend := func(step any, inner types.Type) {
		for _, route := range p.routesIn(inner) {
			routes = append(routes, append(path{step}, route...))
		}
	}
	switch shape := t.Underlying().(type) {
	case *types.Array:
		extend(anyElement, shape.Elem())
	case *types.Struct:
		for index := range shape.NumFields() {
			if field := shape.Field(index); p.isField(field) {
				routes = append(routes, path{member(field.Name())})
			} else if route := p.namedPointers[field.Origin()]; route != nil {
				routes = append(routes, path{member(field.Name())}.then(route...))
			} else {
				extend(member(field.Name()), field.Type())
			}
		}
	}
	if isTypeParameter(t) && p.parametersMayHold {
		routes = append(routes, path{anyElement, member(p.field.Name())})
	}
	p.routes[t] = routes
	return routes
}

func (p *fieldStage) holdsField(t types.Type) bool { return len(p.routesIn(t)) > 0 }

// linksToField reports whether a type leads to a mode field through a pointer, a slice or a map.
func (p *fieldStage) linksToField(t types.Type) bool {
	if _, ok := p.links[t]; !ok {
		p.links[t] = p.searchLinks(t, map[types.Type]bool{})
	}
	return p.links[t]
}

func (p *fieldStage) searchLinks(t types.Type, seen map[types.Type]bool) bool {
	if seen[t] {
		return false
	}
	seen[t] = true
	switch shape := t.Underlying().(type) {
	case *types.Array:
		return p.searchLinks(shape.Elem(), seen)
	case *types.Pointer, *types.Slice, *types.Map:
		return p.holdsField(elementType(shape)) || p.searchLinks(elementType(shape), seen)
	case *types.Struct:
		for index := range shape.NumFields() {
			if p.searchLinks(shape.Field(index).Type(), seen) {
				return true
			}
		}
	}
	return isTypeParameter(t) && p.parametersMayLink
}

// searchTypeArguments reports whether generic code is ever given a controller, or a link to one. If so, any type
// parameter may stand for that.
func (p *fieldStage) searchTypeArguments() (mayHold, mayLink bool) {
	for name, instance := range p.info.Instances {
		if p.isImported(p.info.Uses[name]) {
			continue
		}
		for index := range instance.TypeArgs.Len() {
			mayHold = mayHold || p.holdsField(instance.TypeArgs.At(index))
			mayLink = mayLink || p.linksToField(instance.TypeArgs.At(index))
		}
	}
	p.inspect(func(node ast.Node) {
		for _, argument := range p.lostTypeArguments(node) {
			if p.makeupOf(argument)&controller != 0 {
				mayHold, mayLink = true, true
			}
		}
	})
	return mayHold, mayLink
}
