package goflow

import (
	"fmt"
	"go/ast"
	"go/constant"
	"go/types"
	"strings"
)

// A fieldStage knows which field holds the mode, and which types hold it or lead to it, even if they're lost. It needs
// the declarations, to see what a lost type is made of.
type fieldStage struct {
	variableStage
	chain         []*types.Var        // the fields that FIELD names, outermost first
	field         *types.Var          // the last of those
	namedPointers map[*types.Var]path // see pointersIn
	ownMethods    map[*types.Func]bool

	parametersMayHold, parametersMayLink bool // what type parameters may stand for

	routes  map[types.Type][]path   // a cache for routesIn
	links   map[types.Type]bool     // a cache for linksToField
	makeups map[types.Object]makeup // a cache for makeupOfName
}

func newFieldStage(variables *variableStage, name string) (*fieldStage, error) {
	chain, err := variables.findField(name)
	if err != nil {
		return nil, err
	}
	p := &fieldStage{variableStage: *variables, chain: chain, field: chain[len(chain)-1], namedPointers: pointersIn(chain)}
	p.emptyCaches()
	p.parametersMayHold, p.parametersMayLink = p.searchTypeArguments()
	p.emptyCaches() // They were filled as if no type parameter could be a controller.

	// The makeups that typeLostFields leaves in the cache take every exported method for an import's, since ownMethods
	// is still empty. That's one of README.md's known limits, and swapping these two lines changes some answers.
	p.typeLostFields()
	p.ownMethods = p.methodsWithBodies()
	return p, nil
}

func (p *fieldStage) emptyCaches() {
	p.routes, p.links, p.makeups = map[types.Type][]path{}, map[types.Type]bool{}, map[types.Object]makeup{}
}

// findField accepts Type.field, a longer chain such as Type.state.mode, or the bare name of a field
// that only one struct has. It returns each field of that chain, and the last one holds the mode.
func (s *loadStage) findField(name string) ([]*types.Var, error) {
	find := s.fieldByChain
	if !strings.Contains(name, ".") {
		find = s.fieldByName
	}
	chain, err := find(name)
	if err != nil {
		return nil, err
	}
	field := chain[len(chain)-1]
	if isLostType(field.Type()) {
		return nil, fmt.Errorf("the type of %s is imported, so the package isn't self-contained", name)
	}
	basic, isBasic := field.Type().Underlying().(*types.Basic)
	if !isBasic || basic.Info()&(types.IsInteger|types.IsString) == 0 {
		return nil, fmt.Errorf("%s has type %s, but a mode must be an integer or a string", name, field.Type())
	}
	return chain, nil
}

func (s *loadStage) fieldByChain(chain string) (fields []*types.Var, err error) {
	names := strings.Split(chain, ".")
	owner := s.pkg.Scope().Lookup(names[0])
	if owner == nil {
		return nil, fmt.Errorf("the package has no type %s", names[0])
	}
	for _, name := range names[1:] {
		found, indexes, _ := types.LookupFieldOrMethod(owner.Type(), true, s.pkg, name)
		if _, isField := found.(*types.Var); !isField {
			return nil, fmt.Errorf("%s has no field %s", owner.Name(), name)
		}
		for _, index := range indexes {
			field := pointee(owner.Type()).Underlying().(*types.Struct).Field(index)
			owner, fields = field, append(fields, field.Origin())
		}
	}
	return fields, nil
}

func (s *loadStage) fieldByName(name string) ([]*types.Var, error) {
	fields := s.fields[name]
	switch len(fields) {
	case 0:
		return nil, fmt.Errorf("no struct has a field %s", name)
	case 1:
		return fields, nil
	}
	return nil, fmt.Errorf("%d structs have a field %s, so name one, as in Type.%[2]s", len(fields), name)
}

func (s *loadStage) indexFields() {
	s.fields = map[string][]*types.Var{}
	s.inspect(func(node ast.Node) {
		if ident, ok := node.(*ast.Ident); ok {
			if field, ok := s.info.Defs[ident].(*types.Var); ok && field.IsField() {
				s.fields[ident.Name] = append(s.fields[ident.Name], field)
			}
		}
	})
}

// isField reports whether an object is the mode field, in any instance of a generic struct.
func (p *fieldStage) isField(object types.Object) bool {
	variable, ok := object.(*types.Var)
	return ok && variable.Origin() == p.field
}

func (p *fieldStage) declaresField(structure *types.Struct) bool {
	for index := range structure.NumFields() {
		if p.isField(structure.Field(index)) {
			return true
		}
	}
	return false
}

func (p *fieldStage) selectsField(e ast.Expr) bool {
	selector, ok := ast.Unparen(e).(*ast.SelectorExpr)
	return ok && p.isField(p.info.Uses[selector.Sel])
}

func (p *fieldStage) isModeType(t types.Type) bool { return types.Identical(t, p.field.Type()) }

// hasOwnType is false if the field has a plain type such as int, whose constants may mean anything.
func (p *fieldStage) hasOwnType() bool {
	_, isNamed := types.Unalias(p.field.Type()).(*types.Named)
	return isNamed
}

func (p *fieldStage) zeroValue() constant.Value {
	if p.field.Type().Underlying().(*types.Basic).Info()&types.IsString != 0 {
		return constant.MakeString("")
	}
	return constant.MakeInt64(0)
}
