package goflow

import (
	"cmp"
	"go/ast"
	"go/types"
	"slices"
)

// An index such as p.cur is read from memory. A cell is a part of that memory, such as one variable or all the
// fields of one name, and writing to it is an effect. Parts may share a cell, which only cancels more guards.

// examineCells gives a cell to each variable and field that a controller's index may come from.
func (p *effectStage) examineCells() {
	p.cells, p.cellsOfType = map[any]effect{}, map[types.Type]effect{}
	var indexes []ast.Expr
	p.inspect(func(node ast.Node) {
		if e, ok := node.(*ast.IndexExpr); ok && p.makeupOf(e)&controller != 0 {
			indexes = append(indexes, e.Index)
		}
		if e := p.addressTakenBy(node); e != nil && fieldsOf(p.typeOf(e)) == nil { // A struct's fields have cells.
			p.cells[p.stepTo(e)] = pointed
		}
	})
	for name, fields := range p.fields {
		if slices.ContainsFunc(fields, func(v *types.Var) bool { return v.Embedded() && fieldsOf(pointee(v.Type())) == nil }) {
			p.cells[member(name)] = pointed // A promoted method may take its address.
		}
	}
	next := firstCell
	list := func(step any) {
		if step != nil && p.cells[step] == 0 {
			p.cells[step], next = next, cmp.Or(next<<1, firstCell)
		}
	}
	for _, key := range indexes {
		for _, field := range fieldsOf(p.typeOf(key)) {
			list(member(field.Name()))
		}
	}
	p.isInIndex = p.originsOf(indexes, func(e ast.Expr) []ast.Expr {
		if !p.isUnshared(p.variableOf(e)) {
			list(p.stepTo(e))
		}
		switch e := ast.Unparen(e).(type) {
		case *ast.SelectorExpr:
			return []ast.Expr{e.X}
		case *ast.IndexExpr:
			return []ast.Expr{e.X, e.Index}
		case *ast.CallExpr:
			if p.callsLen(e) {
				return e.Args
			}
		}
		return p.wholesOf(e)
	})
}

// stepTo returns the variable or the member that an expression's path ends in, or nil.
func (s *loadStage) stepTo(e ast.Expr) any {
	if selector, ok := ast.Unparen(e).(*ast.SelectorExpr); ok {
		return member(selector.Sel.Name)
	} else if v := s.variableOf(e); v != nil {
		return v
	}
	return nil
}

func (p *effectStage) cellOf(step any) effect { return cmp.Or(p.cells[step], unlisted) }

// cellsIn returns those of the fields and the elements that are stored inside a value.
func (p *effectStage) cellsIn(t types.Type) effect {
	cells, ok := p.cellsOfType[t]
	if ok {
		return cells
	}
	if array, isArray := t.Underlying().(*types.Array); isArray {
		cells = pointed | p.cellsIn(array.Elem())
	} else if isTypeParameter(t) {
		cells = allCells
	}
	for _, field := range fieldsOf(t) {
		cells |= p.cellOf(member(field.Name())) | p.cellsIn(field.Type())
	}
	p.cellsOfType[t] = cells
	return cells
}

// cellsBehind returns those that can be written by code that's given a copy of a value.
func (p *effectStage) cellsBehind(value ast.Expr) effect {
	cells := p.lostCells(value)
	if len(p.isInIndex) == 0 {
		return cells
	}
	add := func(t types.Type) {
		for _, inner := range typesWithin(t)[1:] {
			cells |= p.cellsIn(inner)
		}
		if isTypeParameter(t) {
			cells = allCells
		}
	}
	add(p.typeOf(value))
	for _, field := range fieldsIn(p.typeOf(value), isVisible) {
		add(field.Type())
	}
	return cells
}

// cellsWritten returns those that are changed by assigning to the target.
func (p *effectStage) cellsWritten(target ast.Expr) effect {
	if isBlank(target) || p.onlyChangesAsWhole(p.variableOf(target)) {
		return 0
	}
	cells := p.cellsIn(p.typeOf(target)) | p.lostCells(target)
	switch e := ast.Unparen(target).(type) {
	case *ast.StarExpr:
		if fieldsOf(p.typeOf(e)) == nil { // Another package may have pointed it at anything that's exported.
			return allCells
		}
		return cells | pointed
	case *ast.IndexExpr:
		return cells | pointed
	case *ast.SelectorExpr:
		if p.info.Uses[e.Sel] == nil && e.Sel.IsExported() && !p.selectsLostField(e) {
			cells |= pointed
		}
	}
	return cells | p.cellOf(p.stepTo(target))
}

// cellsRead returns those that the value at a place depends on.
func (p *effectStage) cellsRead(place path) effect {
	root, isVariable := place[0].(*types.Var)
	cells := p.cellsDeciding(place)
	if !isVariable || p.onlyChangesAsWhole(root) && !slices.Contains(place, any(deref{})) {
		return cells
	}
	t := root.Type()
	if !p.isUnshared(root) {
		cells |= p.cellOf(root)
	}
	for _, step := range place[1:] {
		switch step := step.(type) {
		case member:
			field, _, _ := types.LookupFieldOrMethod(t, false, p.pkg, string(step))
			if cells, t = cells|p.cellOf(step), types.Typ[types.Invalid]; field != nil {
				t = field.Type()
			}
		case element:
			cells, t = cells|pointed, elementType(t)
		case deref:
			if t = pointee(t); fieldsOf(t) == nil {
				cells |= pointed
			}
		}
	}
	if isArray(t) || fieldsOf(t) != nil || isVague(t) {
		cells |= pointed | p.cellsIn(t) // It may have imported parts.
	}
	return cells
}

// cellsDeciding returns those that decide which place a path names, apart from its pointers.
func (p *effectStage) cellsDeciding(place path) (cells effect) {
	var add func(steps ...any)
	add = func(steps ...any) {
		for _, step := range steps {
			switch step := step.(type) {
			case unseen:
				cells |= pointed
			case element:
				add(step.index)
			case operation:
				add(step.left, step.right)
			case reading:
				cells |= p.cellsRead(step.place())
			}
		}
	}
	add(place...)
	return cells
}
