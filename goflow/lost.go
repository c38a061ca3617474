package goflow

import (
	"go/ast"
	"go/token"
	"go/types"
	"slices"
)

// Imports aren't read, so go/types loses the type of whatever depends on one. Three things make up for that, in this
// order, and each only sees what the ones before it have left.
//
//  1. restoring.go checks the package again with each type that the code shows for certain, such as that of
//     ctx.Value(k).(*T) or of what's in an atomic.Pointer[T]. Those aren't lost any more, and need nothing below.
//  2. typeLostFields gives the field's type to x.mode where x is still lost and may be a controller, and to the
//     constants that meet it. After that, no expression's type is changed.
//  3. What's still lost is judged where it's used. A value goes by its makeup (see makeups.go), and a selector by its
//     name, as the rest of this file says.
//
// So a selector with the field's name is one of these, from the most certain to the least:
//
//   - selectsField: go/types looked it up.
//   - selectsLostField: it's unexported, or it's taken from something that may be ours. It's read and assigned as the
//     field is, and countsAsField is true of both.
//   - sharesFieldsName: it may just as well be an import's, as a tar.Header's Mode is. It never narrows, but assigning
//     it still counts.

func (s *loadStage) isLost(e ast.Expr) bool { return isLostType(s.typeOf(e)) }

// typeLostFields is the second of those.
func (p *fieldStage) typeLostFields() {
	hasAny := false
	p.inspect(func(node ast.Node) {
		if e, ok := node.(ast.Expr); ok && p.selectsLostField(e) {
			p.info.Types[e], hasAny = types.TypeAndValue{Type: p.field.Type()}, true
		}
	})
	if !hasAny {
		return
	}
	meet := func(field, value ast.Expr) {
		if p.selectsLostField(field) {
			p.typeAsMode(value)
		}
	}
	p.inspect(func(node ast.Node) {
		forEachEquality(node, meet)
		if s, ok := node.(*ast.AssignStmt); ok && s.Tok == token.ASSIGN {
			for index, target := range s.Lhs {
				meet(target, sourceFor(s, index))
			}
		}
	})
}

// typeAsMode gives the field's type to an untyped constant of its kind, as go/types would have.
func (p *fieldStage) typeAsMode(value ast.Expr) {
	known := p.info.Types[value]
	basic, isBasic := known.Type.(*types.Basic)
	isUntyped := isBasic && basic.Info()&types.IsUntyped != 0 && known.Value != nil
	if isUntyped && known.Value.Kind() == p.zeroValue().Kind() {
		known.Type = p.field.Type()
		p.info.Types[value] = known
	}
}

// mayBeOwnMember reports whether a selector that go/types couldn't look up may name something of ours.
func (p *fieldStage) mayBeOwnMember(selector *ast.SelectorExpr) bool {
	return p.info.Uses[selector.Sel] == nil &&
		(!selector.Sel.IsExported() || types.IsInterface(p.typeOf(selector.X)) || p.lostMakeup(selector.X) != 0)
}

// outsideName returns "" unless an expression names an imported function, or a method that may be imported.
func (p *fieldStage) outsideName(e ast.Expr) string {
	if instance, ok := ast.Unparen(e).(*ast.IndexExpr); ok {
		e = instance.X
	}
	selector, ok := ast.Unparen(e).(*ast.SelectorExpr)
	if !ok || !selector.Sel.IsExported() || p.variableOf(selector.Sel) != nil {
		return ""
	}
	method, isMethod := p.info.Uses[selector.Sel].(*types.Func)
	if isMethod && p.ownMethods[method.Origin()] || p.mayBeOwnMember(selector) && p.fields[selector.Sel.Name] != nil {
		return ""
	}
	return selector.Sel.Name
}

// onlyFieldNamed returns nil unless the name is unexported, and just one of the package's structs has such a field.
func (s *loadStage) onlyFieldNamed(name *ast.Ident) *types.Var {
	if fields := s.fields[name.Name]; len(fields) == 1 && !name.IsExported() {
		return fields[0]
	}
	return nil
}

func (p *fieldStage) selectsLostField(e ast.Expr) bool {
	selector, ok := ast.Unparen(e).(*ast.SelectorExpr)
	return ok && selector.Sel.Name == p.field.Name() && p.mayBeOwnMember(selector)
}

func (p *fieldStage) countsAsField(e ast.Expr) bool {
	return p.selectsField(e) || p.selectsLostField(e)
}

func (p *fieldStage) sharesFieldsName(e ast.Expr) bool {
	selector, ok := ast.Unparen(e).(*ast.SelectorExpr)
	return ok && selector.Sel.Name == p.field.Name() && p.info.Uses[selector.Sel] == nil && p.packageOf(selector) == ""
}

// Each of the rest answers one later question, for a value, a selector or a variable that's still lost.

// lostTargetMayHoldField says what an assignment overwrites. It's true of a controller, or a part with the field.
func (p *fieldStage) lostTargetMayHoldField(target ast.Expr) bool {
	switch e := ast.Unparen(target).(type) {
	case *ast.StarExpr:
		return p.lostMakeup(e)&controller != 0
	case *ast.IndexExpr:
		return p.lostMakeup(e)&inPlace != 0
	case *ast.SelectorExpr:
		return p.mayBeOwnMember(e) && slices.ContainsFunc(p.fields[e.Sel.Name], func(field *types.Var) bool {
			return p.holdsField(field.Type())
		})
	}
	return false
}

// pathOfLostMember says which place a selector names, for a guard. It may go through any embedded pointer.
func (b *builder) pathOfLostMember(e *ast.SelectorExpr) path {
	whole := b.pathOf(e.X)
	if v := b.variableOf(e.X); v != nil && b.isLost(e.X) {
		whole = path{v} // A parameter may be a copy that its own methods have changed.
	}
	if b.mayBeOwnMember(e) {
		return whole.then(deref{}, unseen{}, deref{}, member(e.Sel.Name))
	}
	return whole.then(deref{}, unseen{e.Sel.Name})
}

// trailOfLostMember says which field a selector takes, for telling controllers apart.
func (p *fieldStage) trailOfLostMember(whole trail, name *ast.Ident) trail {
	found, indexes, _ := types.LookupFieldOrMethod(whole.valueType, true, p.pkg, name.Name)
	if _, isField := found.(*types.Var); isField {
		return whole.through(indexes...)
	}
	if field := p.onlyFieldNamed(name); field != nil {
		return trail{path{nil, field}, field.Type()}
	}
	return unknownTrail(types.Typ[types.Invalid])
}

// lostCells says which indexes a value may hold or lead to. See cells.go.
func (p *fieldStage) lostCells(e ast.Expr) effect {
	if p.lostMakeup(e)&ownType != 0 {
		return allCells
	}
	return 0
}

// keptType says which facts a variable can keep. It's its type, even if that's lost in err := errors.New("") or
// err := ErrBusy.
func (p *variableStage) keptType(v *types.Var) types.Type {
	if value, ok := p.typedBy[v].(ast.Expr); ok && isLostType(v.Type()) {
		if sentinel := p.variableOf(value); p.sentinels[sentinel] {
			return p.keptType(sentinel)
		} else if t := p.typeOfNewError(value); t != nil {
			return t
		}
	}
	return v.Type()
}
