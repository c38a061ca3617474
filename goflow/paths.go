package goflow

import (
	"go/ast"
	"go/token"
	"go/types"
	"slices"
)

// A path names a place in memory, such as s.zones[i].mode, so that a test of one controller isn't
// taken as a guard for another. It starts with a *types.Var, or with an ast.Node if it's opaque,
// which means that nothing is known of the place. The rest are pins, or of the types below.
type path []any

type (
	member  string
	element struct{ index any } // see indexes.go
	deref   struct{}
	address struct{}
	unseen  struct{ name string } // a part of a value whose type is lost, which outside code may change
)

func (p path) then(steps ...any) path {
	p = slices.Clone(p)
	for _, step := range steps {
		if step == (deref{}) && p[len(p)-1] == (address{}) {
			p = p[:len(p)-1]
		} else {
			p = append(p, step)
		}
	}
	return p
}

func (p path) isOpaque() bool {
	_, isVariable := p[0].(*types.Var)
	return !isVariable
}

func (p path) startsAt(v *types.Var) bool { return len(p) > 0 && p[0] == v }

// dependsOn reports whether the path names another place once the variable is set.
func (p path) dependsOn(v *types.Var) bool {
	return p.startsAt(v) || p.isIndexedBy(v)
}

// mayBeSame is false only if the paths end in different variables, or in different fields.
func mayBeSame(a, b path) bool {
	isStorage := func(step any) bool {
		switch step.(type) {
		case member, *types.Var:
			return true
		}
		return false
	}
	for i, j := len(a)-1, len(b)-1; i >= 0 && j >= 0 && isStorage(a[i]) && isStorage(b[j]); i, j = i-1, j-1 {
		if a[i] != b[j] {
			return false
		}
	}
	return true
}

// isFragile reports whether a path follows a pointer that other code could point elsewhere.
func (p *effectStage) isFragile(place path) bool {
	if place = place.parted(); len(place) < 2 {
		return false
	}
	root, _ := place[0].(*types.Var)
	return place[1] == (deref{}) && !p.isUnshared(root) || slices.Contains(place[2:], any(deref{}))
}

// movesOf returns the effects that may make a path name another place.
func (p *effectStage) movesOf(place path) effect {
	cells := p.cellsDeciding(place.parted())
	if p.isFragile(place) {
		return cells | relinks | yields
	} else if cells != 0 {
		return cells | yields
	}
	return 0
}

func (b *builder) pathOf(e ast.Expr) path {
	switch e := ast.Unparen(e).(type) {
	case *ast.Ident:
		if v := b.variableOf(e); b.bound[v] != nil {
			return b.bound[v]
		} else if v != nil {
			return path{v}
		}
	case *ast.StarExpr:
		return b.pathOf(e.X).then(deref{})
	case *ast.UnaryExpr:
		if e.Op == token.AND {
			return b.pathOf(e.X).then(address{})
		}
	case *ast.SelectorExpr:
		if selection := b.info.Selections[e]; selection != nil && selection.Kind() == types.FieldVal {
			place, _ := b.pathThrough(e.X, selection.Index())
			return place
		} else if b.info.Uses[e.Sel] == nil {
			return b.pathOfLostMember(e)
		}
	case *ast.IndexExpr:
		if index, ok := b.indexOf(e.Index); ok {
			if isArray(b.typeOf(e.X)) {
				return b.pathOf(e.X).then(element{index})
			}
			return b.pathOf(e.X).then(deref{}, element{index})
		}
	}
	return path{e}
}

// pathThrough follows the fields that a selection lists, which include the embedded ones.
func (b *builder) pathThrough(base ast.Expr, fields []int) (path, types.Type) {
	place, t := b.pathOf(base), b.typeOf(base)
	for _, index := range fields {
		if isPointer(t) {
			place = place.then(deref{})
		}
		field := pointee(t).Underlying().(*types.Struct).Field(index)
		place, t = place.then(member(field.Name())), field.Type()
	}
	return place, t
}
