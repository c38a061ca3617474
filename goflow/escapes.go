package goflow

import (
	"go/ast"
	"go/types"
	"slices"
	"strings"
)

// An escape lets the field be written in a way that can't be followed. It counts as an assignment of
// any mode in any mode, so that no transition is missed.

// An escapeStage knows which calls may overwrite a controller unseen. It needs the sources, to see which function a
// value may be, and what's inside its arguments.
type escapeStage struct {
	sourceStage
	mapFillers     map[*ast.Ident]bool // see examineMapFillers
	hasFillerValue bool                // whether one of those is used other than by calling it
	openParameters map[*types.Var]bool // see examineOpenParameters
	decodes        map[any]bool        // a cache for callsDecoder
}

func newEscapeStage(sources *sourceStage) *escapeStage {
	p := &escapeStage{sourceStage: *sources, decodes: map[any]bool{}}
	p.examineMapFillers()
	p.examineOpenParameters()
	return p
}

// escapes also covers the code that's outside every function. It leaves out those of other controllers.
func (p *escapeStage) escapes() (places []Place) {
	p.inspect(func(node ast.Node) {
		if p.isEscape(node) && p.ownerOfEscape(node) != other {
			places = append(places, p.placeOf(node.Pos()))
		}
	})
	return places
}

func escapeFlow(place Place) Flow {
	return Flow{NodeCount: 2, Edges: []Edge{{From: 0, To: 1, Step: Step{Kind: Assign, Place: place}}}}
}

// uncheckedImports returns those whose writes to the field are never seen.
func (s *loadStage) uncheckedImports() (places []Place) {
	for _, file := range s.files {
		for _, spec := range file.Imports {
			if isUnchecked(strings.Trim(spec.Path.Value, "\"`")) {
				places = append(places, s.placeOf(spec.Pos()))
			}
		}
	}
	return places
}

func (p *escapeStage) isEscape(node ast.Node) bool {
	call, isCall := node.(*ast.CallExpr)
	if !isCall || len(call.Args) == 0 {
		return p.takesAddress(node)
	}
	first := p.typeOf(call.Args[0])
	if converted := p.info.Types[call.Fun]; converted.IsType() {
		// The same memory is given another struct type, whose field isn't known as the mode.
		return isPointer(first) && isPointer(converted.Type) &&
			p.holdsField(pointee(first)) != p.holdsField(pointee(converted.Type))
	}
	return p.overwritesElements(call) || len(p.decodedBy(call)) > 0
}

// ownerOfEscape says whose mode an escape lets be written.
func (p *escapeStage) ownerOfEscape(escape ast.Node) (found owner) {
	if !p.hasOthers {
		return named
	}
	call, isCall := escape.(*ast.CallExpr)
	if !isCall {
		return p.ownerOfAddress(escape)
	} else if p.info.Types[call.Fun].IsType() {
		return p.ownerOf(p.trailOf(call.Args[0], nil).pointee())
	} else if p.overwritesElements(call) {
		return p.ownerOf(p.trailOf(call.Args[0], nil).element())
	}
	for _, argument := range p.decodedBy(call) { // A decoder may follow any pointer in what it's given.
		if p.linksToField(pointee(p.typeOf(argument))) || p.inside(argument).variables != nil {
			return either
		}
		found |= p.ownerOf(p.trailOf(argument, nil).pointee())
	}
	return found
}

// overwritesElements reports whether a call may overwrite controllers in its first argument, which is a
// slice or a map.
func (p *escapeStage) overwritesElements(call *ast.CallExpr) bool {
	builtin, isBuiltin := p.info.Uses[p.calledName(call)].(*types.Builtin)
	fillsSlice := isBuiltin && (builtin.Name() == "copy" || builtin.Name() == "clear")
	if !fillsSlice && !p.mayFillMap(call) {
		return false
	}
	first := p.typeOf(call.Args[0])
	if results, ok := first.(*types.Tuple); ok {
		first = results.At(0).Type()
	}
	return p.lostMakeup(call.Args[0])&inPlace != 0 || slices.ContainsFunc(choicesOf(first), func(t types.Type) bool {
		return (fillsSlice && isSlice(t) || !fillsSlice && isMap(t)) && p.holdsField(elementType(t))
	})
}

// examineMapFillers finds each mention of an imported function that fills a map.
func (p *escapeStage) examineMapFillers() {
	p.mapFillers = map[*ast.Ident]bool{}
	isCalled := map[*ast.Ident]bool{}
	p.inspect(func(node ast.Node) {
		switch node := node.(type) {
		case *ast.CallExpr:
			isCalled[p.calledName(node)] = true
		case *ast.SelectorExpr:
			if p.namesMapFiller(node) {
				p.mapFillers[node.Sel] = true
				p.hasFillerValue = p.hasFillerValue || !isCalled[node.Sel]
			}
		}
	})
}

// mayFillMap is true of a call of one of those, or of a function value that may be one.
func (p *escapeStage) mayFillMap(call *ast.CallExpr) bool {
	name := p.calledName(call)
	mayBeValue := p.hasFillerValue && (name == nil || p.variableOf(name) != nil) && p.mayLeavePackage(call)
	return (p.mapFillers[name] || mayBeValue) && (len(call.Args) == 2 || p.mayGiveSeveral(call.Args))
}
