package goflow

import (
	"cmp"
	"go/ast"
	"go/constant"
	"go/token"
	"go/types"
	"slices"
)

// A form is a value that's known: a constant, an error, or a part of a fixed table. Where a value isn't
// known, its form is nil. A pointer to a struct has the form of the struct.
type form struct {
	mention     // if it's a constant
	text    any // a constant's exact text
	isNil   bool
	shape   types.Type // the underlying type of a struct, a map, an array or a slice
	fields  []*form
	entries []entry // those that are written out
	length  int64   // of an array or a slice
	noneOf  *keySet // if all that's known of it is that it's none of these constants
}

type entry struct{ key, value *form }

var (
	isFalse = &form{mention: mention{value: constant.MakeBool(false)}}
	isTrue  = &form{mention: mention{value: constant.MakeBool(true)}}
)

func constantForm(m mention) *form {
	switch {
	case m.value.Kind() == constant.Int || m.value.Kind() == constant.String:
		return &form{mention: m, text: m.value.ExactString()}
	case m.value.Kind() != constant.Bool:
		return nil
	case constant.BoolVal(m.value):
		return isTrue
	}
	return isFalse
}

func numberForm(n int64) *form { return constantForm(mention{value: constant.MakeInt64(n)}) }

func negated(f *form) *form {
	switch f {
	case isTrue:
		return isFalse
	case isFalse:
		return isTrue
	}
	return nil
}

func (f *form) isConstant() bool { return f != nil && f.value != nil }

func (f *form) excludes(other *form) bool {
	return f != nil && f.noneOf != nil && other.isConstant() && f.noneOf.has(other)
}

func (f *form) isCollection() bool { return f != nil && f.shape != nil && isCollection(f.shape) }

func (f *form) isMap() bool { return f.shape != nil && isMap(f.shape) }

// hasGaps reports whether some key gives a zero that isn't written out.
func (f *form) hasGaps() bool { return f.isMap() || f.length > int64(len(f.entries)) }

// identity is the same for constants of equal value.
func (f *form) identity() any {
	if f != nil && f.text != nil {
		return f.text
	}
	return f
}

// member follows the fields that a selection lists.
func (f *form) member(indexes ...int) *form {
	for _, index := range indexes {
		if f == nil || f.fields == nil {
			return nil
		}
		f = f.fields[index]
	}
	return f
}

// size returns what len gives. A map's keys may be repeated unless they're constants.
func (f *form) size() *form {
	if !f.isCollection() {
		return nil
	} else if !f.isMap() {
		return numberForm(f.length)
	}
	for _, entry := range f.entries {
		if !entry.key.isConstant() {
			return nil
		}
	}
	return numberForm(int64(len(f.entries)))
}

// zeroOf returns the form of a type's zero value.
func (p *tableStage) zeroOf(t types.Type) *form {
	if zero, ok := p.zeros[t]; ok || isTypeParameter(t) {
		return zero
	}
	var zero *form
	switch shape := t.Underlying().(type) {
	case *types.Basic:
		if shape.Info()&types.IsBoolean != 0 {
			zero = isFalse
		} else if shape.Info()&types.IsInteger != 0 {
			zero = numberForm(0)
		} else if shape.Info()&types.IsString != 0 {
			zero = constantForm(mention{value: constant.MakeString("")})
		}
	case *types.Interface:
		zero = noError
	case *types.Pointer, *types.Signature:
		zero = typedNil
	case *types.Map, *types.Slice:
		zero = &form{shape: shape, isNil: true}
	case *types.Array:
		zero = &form{shape: shape, length: shape.Len()}
	case *types.Struct:
		zero = &form{shape: shape}
		for index := range shape.NumFields() {
			zero.fields = append(zero.fields, p.zeroOf(shape.Field(index).Type()))
		}
	}
	p.zeros[t] = zero
	return zero
}

// formOf reads a part of a table's literal. It goes by the type that's expected there, since go/types passes
// over an entry whose key is imported.
func (p *tableStage) formOf(of *table, e ast.Expr, t types.Type) *form {
	of.size++
	e, zero := ast.Unparen(e), p.zeroOf(t)
	if zero.isConstant() {
		return p.constantOfKind(e, zero.value.Kind())
	} else if p.isNil(e) {
		return zero
	}
	if address, ok := e.(*ast.UnaryExpr); ok && address.Op == token.AND {
		e = ast.Unparen(address.X)
	}
	literal, isLiteral := e.(*ast.CompositeLit)
	if structure, isStruct := pointee(t).Underlying().(*types.Struct); isLiteral && isStruct {
		of.hasPointers = of.hasPointers || isPointer(t)
		return p.structForm(of, literal, structure)
	} else if isLiteral && isCollection(t) {
		return p.collectionForm(of, literal, t)
	}
	return nil
}

func (p *tableStage) constantOfKind(e ast.Expr, kind constant.Kind) *form {
	found, _ := p.mentionIn(e)
	if literal, ok := e.(*ast.BasicLit); ok && found.value == nil {
		found.value = constant.MakeFromLiteral(literal.Value, literal.Kind, 0)
	}
	if found.value == nil || found.value.Kind() != kind {
		return nil
	}
	return constantForm(found)
}

func (p *tableStage) structForm(of *table, literal *ast.CompositeLit, structure *types.Struct) *form {
	written := map[any]ast.Expr{}
	for index, element := range literal.Elts {
		if pair, isKeyed := element.(*ast.KeyValueExpr); isKeyed {
			written[types.ExprString(pair.Key)] = pair.Value
		} else {
			written[index] = element
		}
	}
	whole := &form{shape: structure}
	for index := range structure.NumFields() {
		field := structure.Field(index)
		if element := cmp.Or(written[index], written[field.Name()]); element != nil {
			whole.fields = append(whole.fields, p.formOf(of, element, field.Type()))
		} else {
			whole.fields = append(whole.fields, p.zeroOf(field.Type()))
		}
	}
	return whole
}

func (p *tableStage) collectionForm(of *table, literal *ast.CompositeLit, t types.Type) *form {
	whole := &form{shape: t.Underlying(), length: p.zeroOf(t).length}
	for _, inner := range []types.Type{keyType(t), elementType(t)} {
		if itemTypes(inner) != nil && !slices.Contains(p.tupleTypes, inner) {
			p.tupleTypes = append(p.tupleTypes, inner)
		}
	}
	var index int64
	for _, element := range literal.Elts {
		key := numberForm(index)
		if pair, isKeyed := element.(*ast.KeyValueExpr); isKeyed {
			key, element = p.formOf(of, pair.Key, keyType(t)), pair.Value
		}
		if !whole.isMap() {
			if key == nil {
				return nil
			}
			index, _ = constant.Int64Val(key.value)
			index++
			whole.length = max(whole.length, index)
		}
		whole.entries = append(whole.entries, entry{key, p.formOf(of, element, elementType(t))})
	}
	return whole
}

// formsAt returns the parts of fixed tables that an expression may be, anywhere and at any time. One that
// it misses is only taken as unknown.
func (p *tableStage) formsAt(e ast.Expr) (found []*form) {
	switch e := ast.Unparen(e).(type) {
	case *ast.Ident:
		return p.formsIn(p.variableOf(e))
	case *ast.CallExpr:
		return p.formsIn(p.resultOf(e))
	case *ast.SelectorExpr:
		for _, whole := range p.formsAt(e.X) {
			found = append(found, p.selected(whole, e))
		}
	case *ast.IndexExpr:
		wanted := p.info.Types[e.Index].Value
		for _, whole := range p.collectionsAt(e.X) {
			found = append(found, p.zeroOf(elementType(whole.shape)))
			for _, entry := range whole.entries {
				if wanted == nil || mayHold(entry.key, token.EQL, constantForm(mention{value: wanted})) {
					found = append(found, entry.value)
				}
			}
		}
	case *ast.UnaryExpr: // See loopKey.
		for _, whole := range p.collectionsAt(e.X) {
			for _, entry := range whole.entries {
				found = append(found, entry.key)
			}
		}
	}
	return distinct(found)
}

func (p *tableStage) collectionsAt(e ast.Expr) []*form {
	return slices.DeleteFunc(slices.Clone(p.formsAt(e)), func(f *form) bool { return !f.isCollection() })
}

// formsIn is formsAt for a variable or a result.
func (p *tableStage) formsIn(v *types.Var) []*form {
	if _, ok := p.forms[v]; !ok && p.hasFixedTable && p.isUnshared(v) {
		p.forms[v] = nil // It may be given itself.
		var found []*form
		for _, source := range p.sourcesOf(v) {
			found = append(found, p.formsAt(source)...)
		}
		p.forms[v] = distinct(found)
	}
	return p.forms[v]
}

// distinct leaves out nil too.
func distinct(forms []*form) (kept []*form) {
	for _, group := range (&fact{forms: forms}).groups() {
		if group.form != nil {
			kept = append(kept, group.form)
		}
	}
	return kept
}
