package goflow

import (
	"fmt"
	"go/ast"
	"go/types"
	"strings"
)

// findField accepts Type.field, a longer chain such as Type.state.mode, or the bare name of a field
// that only one struct has. It returns each field of that chain, and the last one holds the mode.
func (s *source) findField(name string) ([]*types.Var, error) {
	find := s.fieldByChain
	if !strings.Contains(name, ".") {
		find = s.fieldByName
	}
	chain, err := find(name)
	if err != nil {
		return nil, err
	}
	field := chain[len(chain)-1]
	if isLostType(field.Type()) {
		return nil, fmt.Errorf("the type of %s is imported, so the package isn't self-contained", name)
	}
	basic, isBasic := field.Type().Underlying().(*types.Basic)
	if !isBasic || basic.Info()&(types.IsInteger|types.IsString) == 0 {
		return nil, fmt.Errorf("%s has type %s, but a mode must be an integer or a string", name, field.Type())
	}
	return chain, nil
}

func (s *source) fieldByChain(chain string) (fields []*types.Var, err error) {
	names := strings.Split(chain, ".")
	owner := s.pkg.Scope().Lookup(names[0])
	if owner == nil {
		return nil, fmt.Errorf("the package has no type %s", names[0])
	}
	for _, name := range names[1:] {
		found, indexes, _ := types.LookupFieldOrMethod(owner.Type(), true, s.pkg, name)
		if _, isField := found.(*types.Var); !isField {
			return nil, fmt.Errorf("%s has no field %s", owner.Name(), name)
		}
		for _, index := range indexes {
			field := pointee(owner.Type()).Underlying().(*types.Struct).Field(index)
			owner, fields = field, append(fields, field.Origin())
		}
	}
	return fields, nil
}

func (s *source) fieldByName(name string) ([]*types.Var, error) {
	fields := s.fields[name]
	switch len(fields) {
	case 0:
		return nil, fmt.Errorf("no struct has a field %s", name)
	case 1:
		return fields, nil
	}
	return nil, fmt.Errorf("%d structs have a field %s, so name one, as in Type.%[2]s", len(fields), name)
}

func (s *source) indexFields() {
	s.fields = map[string][]*types.Var{}
	s.inspect(func(node ast.Node) {
		if ident, ok := node.(*ast.Ident); ok {
			if field, ok := s.info.Defs[ident].(*types.Var); ok && field.IsField() {
				s.fields[ident.Name] = append(s.fields[ident.Name], field)
			}
		}
	})
}

// isField reports whether an object is the mode field, in any instance of a generic struct.
func (p *program) isField(object types.Object) bool {
	variable, ok := object.(*types.Var)
	return ok && variable.Origin() == p.field
}

func (p *program) declaresField(structure *types.Struct) bool {
	for index := range structure.NumFields() {
		if p.isField(structure.Field(index)) {
			return true
		}
	}
	return false
}

func (p *program) selectsField(e ast.Expr) bool {
	selector, ok := ast.Unparen(e).(*ast.SelectorExpr)
	return ok && p.isField(p.info.Uses[selector.Sel])
}

func (p *program) isModeType(t types.Type) bool { return types.Identical(t, p.field.Type()) }
