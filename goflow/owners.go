package goflow

import (
	"cmp"
	"go/ast"
	"go/types"
	"slices"
)

// A field such as Plant.heater.mode names one of the controllers that have the same struct. This file tells
// it from the others, by comparing the end of a trail with the chain of fields that FIELD names.

// An owner says whose mode some code changes. Code that stands for several cases has their union.
type owner uint8

const (
	other  owner = 1 << iota // not the named controller's
	named                    // the named controller's
	either = other | named
)

// An ownerStage knows whose mode an assignment or a pointer may change. It needs the routines, to follow a controller
// from each call to its parameter.
type ownerStage struct {
	routineStage
	chainSteps path  // each field of the chain, and a deref after each pointer
	hasOthers  bool  // whether a field outside the chain holds a controller too
	addressed  owner // of the modes whose addresses are taken, if any are

	// These are only made if it has others.
	converted map[*types.Var]bool    // the fields of the structs that a pointer is converted to
	unnamed   map[*types.Var]bool    // those of the structs with no name, which may be declared again
	passed    map[*types.Var][]trail // see examineArguments
	answers   map[comparison]owner   // a cache for compareWithChain
}

func newOwnerStage(routines *routineStage) *ownerStage {
	p := &ownerStage{routineStage: *routines}
	p.examineChain()
	if p.hasOthers {
		p.answers = map[comparison]owner{}
		p.examineStructs()
		p.examineArguments()
	}
	p.examineAddresses() // This asks for owners, so it needs all of those.
	return p
}

func (p *ownerStage) examineChain() {
	for _, field := range p.chain {
		if p.chainSteps = append(p.chainSteps, field); isPointer(field.Type()) {
			p.chainSteps = append(p.chainSteps, deref{})
		}
	}
	for _, fields := range p.fields {
		for _, field := range fields {
			p.hasOthers = p.hasOthers || !slices.Contains(p.chain, field) && p.mentionsPart(field, p.chain, nil)
		}
	}
}

// mentionsPart reports whether a field or a type holds, in any form, what one of the chain's fields does.
// It doesn't look into other structs, since their fields are asked about in turn.
func (p *ownerStage) mentionsPart(object types.Object, chain []*types.Var, seen []types.Object) (found bool) {
	if p.typedBy[object] == nil || slices.Contains(seen, object) {
		return false
	}
	ast.Inspect(p.typedBy[object], func(node ast.Node) bool {
		switch node := node.(type) {
		case *ast.FuncType, *ast.InterfaceType:
			return false
		case *ast.StructType:
			found = found || slices.ContainsFunc(chain[1:], func(field *types.Var) bool {
				return slices.Contains(fieldsOf(p.typeOf(node)), field)
			})
			return false
		case *ast.Ident:
			name, isType := p.info.Uses[node].(*types.TypeName)
			isLinked := func(field *types.Var) bool { return pointee(field.Type()) == name.Type() }
			found = found || isType && (slices.ContainsFunc(chain[:len(chain)-1], isLinked) ||
				p.mentionsPart(name, chain, append(seen, object)))
		}
		return !found
	})
	return found
}

// examineStructs finds the fields that a pointer may confuse with those of another struct.
func (p *ownerStage) examineStructs() {
	p.converted, p.unnamed = map[*types.Var]bool{}, map[*types.Var]bool{}
	hasName := map[ast.Node]bool{}
	p.inspect(func(node ast.Node) {
		switch node := node.(type) {
		case *ast.TypeSpec:
			hasName[node.Type] = !node.Assign.IsValid()
		case *ast.StructType:
			for _, field := range fieldsOf(p.typeOf(node)) {
				p.unnamed[field] = !hasName[node]
			}
		case *ast.CallExpr:
			if !p.info.Types[node.Fun].IsType() || len(node.Args) != 1 || p.info.Types[node.Args[0]].IsNil() {
				return
			}
			for _, to := range choicesOf(p.typeOf(node.Fun)) {
				if isPointer(to) && pointee(to).Underlying() != pointee(p.typeOf(node.Args[0])).Underlying() {
					for _, field := range fieldsOf(pointee(to)) {
						p.converted[field] = true
					}
				}
			}
		}
	})
}

// mayBeSameField is true of a field and itself, and of those that (*Fan)(heater) would confuse.
func (p *ownerStage) mayBeSameField(step, wanted any) bool {
	a, _ := step.(*types.Var)
	b, _ := wanted.(*types.Var)
	return a != nil && b != nil && a.Name() == b.Name() &&
		(a == b || p.converted[a] || p.converted[b] || p.unnamed[a] && p.unnamed[b])
}

// ownerOfStore says whose mode is at the end of one of an assignment's routes.
func (p *ownerStage) ownerOfStore(target ast.Expr, route path, given map[*types.Var]trail) owner {
	if !p.hasOthers {
		return named
	}
	if _, isPointed := ast.Unparen(target).(*ast.StarExpr); isPointed && p.addressed == other {
		if t := p.typeOf(target); !isVague(t) && p.mayBePointedField(t) {
			return other
		}
	}
	if len(route) > 0 && route[0] == anyElement { // It may stand for any route.
		route = nil
	}
	return p.ownerOf(p.trailOf(target, given).along(route))
}

// ownerOf says whose modes are set by overwriting a place. It's only other if all of them are.
func (p *ownerStage) ownerOf(place trail) (found owner) {
	for _, route := range p.routesIn(place.valueType) {
		found = max(found, p.ownerOfPart(place.along(route)))
	}
	if found == 0 {
		return p.ownerOfPart(place)
	}
	return found
}

// ownerOfPart takes the trail of a mode, or of a pointer on the way to one.
func (p *ownerStage) ownerOfPart(part trail) (found owner) {
	if isVague(part.valueType) {
		return either
	}
	for index, wanted := range p.chainSteps {
		if p.mayBeSameField(part.steps[len(part.steps)-1], wanted) {
			found |= p.compareWithChain(part, comparison{left: index + 1})
		}
	}
	if found == 0 {
		return p.compareWithChain(part, comparison{left: len(p.chainSteps)})
	}
	return found
}

// A comparison goes backwards along a trail and the chain.
type comparison struct {
	reached    *types.Var // the variable that the trail starts with, once its steps have run out
	left       int        // how many of the chain's steps are still to be matched
	isIndirect bool       // both have passed a pointer, so what comes before can't tell them apart
	isElement  bool       // the trail has an element where the chain has none, so any field before is another
	isConfused bool       // they only match if a pointer has confused two structs
}

// compareWithChain goes on from a parameter to each argument that it's ever given.
func (p *ownerStage) compareWithChain(t trail, start comparison) owner {
	found, first := p.compareSteps(t, start)
	if found = cmp.Or(found, p.answers[first]); found != 0 {
		return found
	}
	seen := map[comparison]bool{first: true}
	for pending := []comparison{first}; len(pending) > 0; pending = pending[1:] {
		for _, argument := range p.passed[pending[0].reached] {
			if owner, next := p.compareSteps(argument, pending[0]); owner != 0 {
				found |= owner
			} else if !seen[next] {
				seen[next], pending = true, append(pending, next)
			}
		}
	}
	p.answers[first] = cmp.Or(found, either) // Routines that only call each other are given nothing.
	return p.answers[first]
}

// compareSteps returns no owner if that depends on the parameter that it has reached.
func (p *ownerStage) compareSteps(t trail, c comparison) (owner, comparison) {
	for _, step := range slices.Backward(t.steps[1:]) {
		_, isField := step.(*types.Var)
		switch wanted := p.chainSteps[c.left-1]; {
		case c.isElement:
			if isField {
				return other, c
			}
		case step == wanted || p.mayBeSameField(step, wanted):
			c.isIndirect, c.isConfused = c.isIndirect || !isField, c.isConfused || step != wanted
			if c.left--; c.left == 0 && c.isConfused {
				return either, c
			} else if c.left == 0 {
				return named, c
			}
		case c.isIndirect, step == deref{}, wanted == deref{} && step != mapElement{}:
			return either, c
		case isField:
			return other, c
		default:
			c.isElement = true
		}
	}
	if c.reached, _ = t.steps[0].(*types.Var); p.passed[c.reached] == nil {
		return either, c
	}
	return 0, c
}
