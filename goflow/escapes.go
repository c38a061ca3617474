package goflow

import (
	"go/ast"
	"go/types"
	"slices"
	"strings"
)

// An escape lets the field be written in a way that can't be followed. It counts as an assignment of
// any mode in any mode, so that no transition is missed.

// escapes also covers the code that's outside every function. It leaves out those of other controllers.
func (p *program) escapes() (places []Place) {
	p.inspect(func(node ast.Node) {
		if p.isEscape(node) && p.ownerOfEscape(node) != other {
			places = append(places, p.placeOf(node.Pos()))
		}
	})
	return places
}

func escapeFlow(place Place) Flow {
	return Flow{NodeCount: 2, Edges: []Edge{{From: 0, To: 1, Step: Step{Kind: Assign, Place: place}}}}
}

// uncheckedImports returns those whose writes to the field are never seen.
func (s *loadStage) uncheckedImports() (places []Place) {
	for _, file := range s.files {
		for _, spec := range file.Imports {
			if isUnchecked(strings.Trim(spec.Path.Value, "\"`")) {
				places = append(places, s.placeOf(spec.Pos()))
			}
		}
	}
	return places
}

func (p *program) isEscape(node ast.Node) bool {
	call, isCall := node.(*ast.CallExpr)
	if !isCall || len(call.Args) == 0 {
		return p.takesAddress(node)
	}
	first := p.typeOf(call.Args[0])
	if converted := p.info.Types[call.Fun]; converted.IsType() {
		// The same memory is given another struct type, whose field isn't known as the mode.
		return isPointer(first) && isPointer(converted.Type) &&
			p.holdsField(pointee(first)) != p.holdsField(pointee(converted.Type))
	}
	return p.overwritesElements(call) || len(p.decodedBy(call)) > 0
}

// ownerOfEscape says whose mode an escape lets be written.
func (p *program) ownerOfEscape(escape ast.Node) (found owner) {
	if !p.hasOthers {
		return named
	}
	switch e := escape.(type) {
	case *ast.UnaryExpr:
		return p.ownerOf(p.trailOf(e.X, nil))
	case *ast.SelectorExpr:
		return p.ownerOf(p.receiverTrail(e, nil).pointee())
	}
	call := escape.(*ast.CallExpr)
	if p.info.Types[call.Fun].IsType() {
		return p.ownerOf(p.trailOf(call.Args[0], nil).pointee())
	} else if p.overwritesElements(call) {
		return p.ownerOf(p.trailOf(call.Args[0], nil).element())
	}
	for _, argument := range p.decodedBy(call) { // A decoder may follow any pointer in what it's given.
		if p.linksToField(pointee(p.typeOf(argument))) || p.inside(argument).variables != nil {
			return either
		}
		found |= p.ownerOf(p.trailOf(argument, nil).pointee())
	}
	return found
}

// examineAddresses notes whose modes a pointer may point at.
func (p *program) examineAddresses() {
	if p.promotesPointerMethod() {
		p.addressed = either
	}
	p.inspect(func(node ast.Node) {
		if p.takesAddress(node) {
			p.addressed |= p.ownerOfEscape(node)
		}
	})
}

// overwritesElements reports whether a call may overwrite controllers in its first argument, which is a
// slice or a map.
func (p *program) overwritesElements(call *ast.CallExpr) bool {
	builtin, isBuiltin := p.info.Uses[p.calledName(call)].(*types.Builtin)
	fillsSlice := isBuiltin && (builtin.Name() == "copy" || builtin.Name() == "clear")
	if !fillsSlice && !p.mayFillMap(call) {
		return false
	}
	first := p.typeOf(call.Args[0])
	if results, ok := first.(*types.Tuple); ok {
		first = results.At(0).Type()
	}
	return p.lostMakeup(call.Args[0])&inPlace != 0 || slices.ContainsFunc(choicesOf(first), func(t types.Type) bool {
		return (fillsSlice && isSlice(t) || !fillsSlice && isMap(t)) && p.holdsField(elementType(t))
	})
}

// takesAddress is true of &c.mode, and of selecting a method that takes a pointer to the mode. It's
// true of &c.state too, if that's a pointer in the field's chain.
func (p *program) takesAddress(node ast.Node) bool {
	operand := p.addressTakenBy(node)
	if p.selectsField(operand) || p.mayBeField(operand) || p.namedPointerRoute(operand) != nil {
		return true
	}
	selector, _ := node.(*ast.SelectorExpr)
	selection := p.info.Selections[selector]
	if selection == nil || selection.Kind() == types.FieldVal || len(selection.Index()) == 1 {
		return false
	}
	// The method is promoted, perhaps from the field itself.
	method := selection.Obj().(*types.Func)
	return p.field.Embedded() && hasPointerReceiver(method) && p.isModeType(pointee(method.Signature().Recv().Type()))
}

// promotesPointerMethod reports whether the field is embedded, and has a method that takes its address.
// Other packages and interfaces can call that without the package selecting it.
func (p *program) promotesPointerMethod() bool {
	t := p.field.Type()
	return p.field.Embedded() && types.NewMethodSet(types.NewPointer(t)).Len() > types.NewMethodSet(t).Len()
}

// examineMapFillers finds each mention of an imported function that fills a map.
func (p *program) examineMapFillers() {
	p.mapFillers = map[*ast.Ident]bool{}
	isCalled := map[*ast.Ident]bool{}
	p.inspect(func(node ast.Node) {
		switch node := node.(type) {
		case *ast.CallExpr:
			isCalled[p.calledName(node)] = true
		case *ast.SelectorExpr:
			if p.namesMapFiller(node) {
				p.mapFillers[node.Sel] = true
				p.hasFillerValue = p.hasFillerValue || !isCalled[node.Sel]
			}
		}
	})
}

// mayFillMap is true of a call of one of those, or of a function value that may be one.
func (p *program) mayFillMap(call *ast.CallExpr) bool {
	name := p.calledName(call)
	mayBeValue := p.hasFillerValue && (name == nil || p.variableOf(name) != nil) && p.mayLeavePackage(call)
	return (p.mapFillers[name] || mayBeValue) && (len(call.Args) == 2 || p.mayGiveSeveral(call.Args))
}
