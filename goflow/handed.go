package goflow

import (
	"go/ast"
	"go/token"
	"go/types"
)

// A callback can be handed to imported code inside another value. This file finds what's inside one.

// A bundle is what's inside some values.
type bundle struct {
	*sourceStage
	parts     []ast.Expr
	variables []*types.Var // whose contents are inside too
	isCallee  bool         // only the functions that it may be are wanted, and not what their receivers hold
}

func (p *sourceStage) bundleOf(values ...ast.Expr) *bundle {
	b := &bundle{sourceStage: p}
	b.add(values...)
	return b
}

// inside leaves out the values themselves.
func (p *sourceStage) inside(values ...ast.Expr) *bundle {
	b := &bundle{sourceStage: p}
	for _, value := range values {
		b.open(value)
	}
	return b
}

func (b *bundle) add(values ...ast.Expr) {
	for _, value := range values {
		b.parts = append(b.parts, value)
		b.open(value)
	}
}

func (b *bundle) addContents(variables ...*types.Var) {
	for _, v := range variables {
		if hidesContents(v.Origin().Type()) {
			b.variables = append(b.variables, v.Origin())
		}
	}
}

// unpack adds the contents of its variables, and theirs in turn.
func (b *bundle) unpack() {
	seen := map[*types.Var]bool{}
	for index := 0; index < len(b.variables); index++ {
		if v := b.variables[index]; !seen[v] {
			seen[v] = true
			b.add(b.contentsOf(v)...)
		}
	}
}

// open adds the parts of a value, but not the value itself.
func (b *bundle) open(value ast.Expr) {
	b.addContents(fieldsIn(b.typeOf(value), isVisible)...)
	switch e := ast.Unparen(value).(type) {
	case *ast.CompositeLit:
		for _, element := range e.Elts {
			if pair, isKeyed := element.(*ast.KeyValueExpr); isKeyed {
				element = pair.Value
			}
			b.add(element)
		}
	case *ast.UnaryExpr:
		if e.Op == token.AND {
			b.add(e.X)
		} else if e.Op == token.ARROW {
			b.openWhole(e, e.X)
		}
	case *ast.CallExpr:
		if b.info.Types[e.Fun].IsType() || b.callsBuiltin(e, "append") {
			b.add(e.Args...)
		} else if hidesContents(b.typeOf(e)) {
			for _, r := range b.calleesOf(e) {
				b.addContents(resultsOf(r.signature)...)
			}
		}
	case *ast.IndexExpr:
		b.openWhole(e, e.X)
	case *ast.SliceExpr:
		b.openWhole(e, e.X)
	case *ast.StarExpr:
		b.openWhole(e, e.X)
	case *ast.TypeAssertExpr:
		b.openWhole(e, e.X)
	case *ast.SelectorExpr:
		if b.isCallee && b.variableOf(e.Sel) == nil {
			if b.mayBeOwnMember(e) {
				b.addContents(b.fields[e.Sel.Name]...)
			}
		} else if method, ok := b.info.Uses[e.Sel].(*types.Func); ok {
			if b.declared[method.Origin()] == nil { // It's an interface's.
				b.open(e.X)
			}
		} else if b.info.Uses[e.Sel] != nil {
			b.open(e.Sel)
		} else if t := b.typeOf(e.X); hidesContents(t) {
			b.open(e.X)
		} else {
			b.addContents(fieldsIn(t, (*types.Var).Embedded)...)
		}
	case *ast.Ident:
		if v := b.variableOf(e); v != nil {
			b.addContents(v)
		}
	}
}

// openWhole handles a value that's taken out of another, and so may hold whatever that does.
func (b *bundle) openWhole(part, whole ast.Expr) {
	if hidesContents(b.typeOf(part)) {
		b.open(whole)
	}
}
