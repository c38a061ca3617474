package goflow

import (
	"cmp"
	"fmt"
	"go/ast"
	"go/constant"
	"go/types"
	"slices"
)

// A modeStage knows the modes that the code lists, by declaring or using them. Any others are left to tracking. It needs
// the tables, since a controller may be made with one's entry.
type modeStage struct {
	tableStage
	excluded []string
	listed   []mention
	isListed map[any]bool // by their identities as forms
}

func newModeStage(tables *tableStage, excluded []string) (*modeStage, error) {
	listed, err := tables.listedModes(excluded)
	if err != nil {
		return nil, err
	}
	p := &modeStage{*tables, excluded, listed, map[any]bool{}}
	for _, mode := range listed {
		p.isListed[constantForm(mode).identity()] = true
	}
	return p, nil
}

// A mention is a constant as the code spells it in one place.
type mention struct {
	value      constant.Value
	name       string // empty for a literal or an expression
	isForOther bool   // only another controller uses it here
}

func (p *sourceStage) mentionIn(e ast.Expr) (mention, bool) {
	found := mention{value: p.info.Types[e].Value, isForOther: p.isForOther[e]}
	if ident, ok := ast.Unparen(e).(*ast.Ident); ok {
		found.name = ident.Name
	}
	isConstant := found.value != nil && found.value.Kind() != constant.Unknown
	return found, isConstant && p.isModeType(p.typeOf(e))
}

// declaredModes returns the package's constants of the field's own type, in source order.
func (p *tableStage) declaredModes() []mention {
	if !p.hasOwnType() {
		return nil
	}
	var declared []*types.Const
	for _, name := range p.pkg.Scope().Names() {
		c, ok := p.pkg.Scope().Lookup(name).(*types.Const)
		if ok && p.isModeType(c.Type()) && c.Val().Kind() != constant.Unknown {
			declared = append(declared, c)
		}
	}
	slices.SortFunc(declared, func(a, b *types.Const) int { return cmp.Compare(a.Pos(), b.Pos()) })
	var modes []mention
	for _, c := range declared {
		modes = append(modes, mention{value: c.Val(), name: c.Name()})
	}
	return modes
}

// importedModes returns the names of the declared modes whose values depend on an import.
func (p *tableStage) importedModes() (names []string) {
	var values []ast.Expr // A constant with no value repeats the one before it.
	p.inspect(func(node ast.Node) {
		spec, ok := node.(*ast.ValueSpec)
		if !ok || !p.hasOwnType() {
			return
		}
		if spec.Values != nil {
			values = spec.Values
		}
		for index, name := range spec.Names {
			c, ok := p.info.Defs[name].(*types.Const)
			if !ok || c.Val().Kind() != constant.Unknown || c.Parent() != p.pkg.Scope() {
				continue
			}
			// go/types gives Mode(hw.Heat) no type.
			conversion, isCall := ast.Unparen(values[index]).(*ast.CallExpr)
			if p.isModeType(c.Type()) || isCall && p.isModeType(p.typeOf(conversion.Fun)) {
				names = append(names, c.Name())
			}
		}
	})
	return names
}

// listedModes returns the declared and the used modes, apart from those with an excluded name.
func (p *tableStage) listedModes(excluded []string) ([]mention, error) {
	modes, imported := append(p.declaredModes(), p.usedModes()...), p.importedModes()
	for _, name := range imported {
		if !slices.Contains(excluded, name) {
			return nil, fmt.Errorf("the value of %s is imported, so the package isn't self-contained", name)
		}
	}
	for _, name := range excluded {
		if !slices.Contains(imported, name) && !slices.ContainsFunc(modes, func(m mention) bool { return m.name == name }) {
			return nil, fmt.Errorf("%s can't be excluded, as it isn't one of the modes", name)
		}
	}
	return slices.DeleteFunc(modes, func(m mention) bool { return slices.Contains(excluded, m.name) }), nil
}
