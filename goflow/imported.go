package goflow

import (
	"go/ast"
	"go/types"
	"slices"
	"strings"
)

// Imports aren't read, so this file holds all that's assumed of them.

var (
	waitingMethods    = []string{"Lock", "RLock", "TryLock", "TryRLock", "Wait", "Acquire"}
	printingPackages  = []string{"errors", "fmt", "log"}
	methodsOfPrinting = []string{"Error", "Format", "GoString", "String", "Write"}
)

// importedEffects assumes that imported code only reaches this package through the call's arguments, and
// through what the package has put in those or in the receiver.
func (p *program) importedEffects(call *ast.CallExpr, name *ast.Ident) (own effect, callees []*routine) {
	if slices.Contains(waitingMethods, name.Name) {
		own = disturbs
	}

	// It may be a method of ours after all, if its receiver comes from an import or is an interface.
	selector, _ := ast.Unparen(call.Fun).(*ast.SelectorExpr)
	if !name.IsExported() || selector != nil && types.IsInterface(p.typeOf(selector.X)) {
		callees = slices.Clone(p.calleesOf(call))
	}

	given := p.inside(call.Fun)
	given.add(call.Args...)
	more, callbacks := given.effectsIfUsed(slices.Contains(printingPackages, p.calledPackage(call)))
	return own | more, append(callees, callbacks...)
}

// A use stands for all that imported code may do with a variable's contents. Each has a routine with no
// body, so that its effects are found once, along with those of the real ones.
type use struct {
	variable   *types.Var
	isPrinting bool
}

func (p *program) indexUses() {
	p.uses = map[use]*routine{}
	for v := range p.contents {
		p.uses[use{v, false}], p.uses[use{v, true}] = &routine{}, &routine{}
	}
}

func (p *program) useEffects(u use) (effect, []*routine) {
	contents := p.inside()
	contents.add(p.contents[u.variable]...)
	return contents.effectsIfUsed(u.isPrinting)
}

// effectsIfUsed returns what imported code may do with the bundle.
func (b *bundle) effectsIfUsed(isPrinting bool) (own effect, callees []*routine) {
	for _, v := range b.variables {
		if r := b.uses[use{v, isPrinting}]; r != nil {
			callees = append(callees, r)
		}
	}
	for _, argument := range b.parts {
		t := b.typeOf(argument)
		if literal, ok := ast.Unparen(argument).(*ast.FuncLit); ok {
			callees = append(callees, b.literals[literal])
		} else if _, isFunction := t.Underlying().(*types.Signature); isFunction || !isPrinting {
			for _, signature := range signaturesIn(t) {
				callees = append(callees, b.valuesOfType(signature)...)
			}
		}
		if !isPrinting && b.linksToField(t) || isPointer(t) && b.mayBePointedField(pointee(t)) {
			own = disturbs
		}
		methods := types.NewMethodSet(t)
		for index := range methods.Len() {
			method := methods.At(index).Obj().(*types.Func)
			if method.Exported() && (!isPrinting || slices.Contains(methodsOfPrinting, method.Name())) {
				callees = append(callees, b.implementations(method)...)
			}
		}
	}
	return own, callees
}

// calledPackage returns the import path for a call such as fmt.Println(), or else "".
func (s *source) calledPackage(call *ast.CallExpr) string {
	if selector, ok := ast.Unparen(call.Fun).(*ast.SelectorExpr); ok {
		return s.packageOf(selector)
	}
	return ""
}

func (s *source) packageOf(selector *ast.SelectorExpr) string {
	name, _ := selector.X.(*ast.Ident)
	if imported, ok := s.info.Uses[name].(*types.PkgName); ok {
		return imported.Imported().Path()
	}
	return ""
}

func (s *source) neverReturns(call *ast.CallExpr) bool {
	name := s.calledName(call)
	if builtin, ok := s.info.Uses[name].(*types.Builtin); ok {
		return builtin.Name() == "panic"
	}
	switch s.calledPackage(call) {
	case "os":
		return name.Name == "Exit"
	case "log":
		return strings.HasPrefix(name.Name, "Fatal") || strings.HasPrefix(name.Name, "Panic")
	}
	return false
}
