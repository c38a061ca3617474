package goflow

import (
	"go/types"
	"slices"
)

// This file has the plain questions about a type, which need nothing but that type.

var (
	anyType   = types.Universe.Lookup("any").Type()
	errorType = types.Universe.Lookup("error").Type()
)

// hasShape reports whether the underlying type is of one kind, such as *types.Map.
func hasShape[Shape types.Type](t types.Type) bool {
	_, ok := t.Underlying().(Shape)
	return ok
}

func isPointer(t types.Type) bool  { return hasShape[*types.Pointer](t) }
func isArray(t types.Type) bool    { return hasShape[*types.Array](t) }
func isSlice(t types.Type) bool    { return hasShape[*types.Slice](t) }
func isMap(t types.Type) bool      { return hasShape[*types.Map](t) }
func isStruct(t types.Type) bool   { return hasShape[*types.Struct](t) }
func isChannel(t types.Type) bool  { return hasShape[*types.Chan](t) }
func isFunction(t types.Type) bool { return hasShape[*types.Signature](t) }

func isCollection(t types.Type) bool { return isMap(t) || isArray(t) || isSlice(t) }

func isBool(t types.Type) bool {
	basic, ok := t.Underlying().(*types.Basic)
	return ok && basic.Info()&types.IsBoolean != 0
}

func isTypeParameter(t types.Type) bool {
	_, ok := types.Unalias(t).(*types.TypeParam)
	return ok
}

func isInterface(t types.Type) bool { return types.IsInterface(t) && !isTypeParameter(t) }

// isErrorType is true of the interfaces and the pointers that have an Error method.
func isErrorType(t types.Type) bool {
	if !isInterface(t) && !isPointer(t) {
		return false
	}
	method, _, _ := types.LookupFieldOrMethod(t, false, nil, "Error")
	return method != nil
}

// isLostType is true of a type that depends on an import. See lost.go.
func isLostType(t types.Type) bool { return t.Underlying() == types.Typ[types.Invalid] }

// isVague is true of a type that may stand for any other.
func isVague(t types.Type) bool { return isLostType(t) || isTypeParameter(t) }

// embedsLost reports whether a type is lost, or may have members that are promoted from one that is.
func embedsLost(t types.Type, seen map[types.Type]bool) bool {
	t = pointee(t).Underlying()
	if seen[t] {
		return false
	}
	seen[t] = true
	switch t := t.(type) {
	case *types.Struct:
		for index := range t.NumFields() {
			if field := t.Field(index); field.Embedded() && embedsLost(field.Type(), seen) {
				return true
			}
		}
	case *types.Interface:
		for index := range t.NumEmbeddeds() {
			if embedsLost(t.EmbeddedType(index), seen) {
				return true
			}
		}
	}
	return isLostType(t)
}

// hidesContents is true of a type that doesn't show what it holds, even as an element.
func hidesContents(t types.Type) bool {
	return slices.ContainsFunc(typesWithin(t), func(t types.Type) bool {
		return isLostType(t) || types.IsInterface(t) || isFunction(t)
	})
}

func hasHiddenKeys(t types.Type) bool {
	shape, isMap := t.Underlying().(*types.Map)
	return isMap && hidesContents(shape.Key())
}

// pointee returns what a pointer type points to, and any other type as it is.
func pointee(t types.Type) types.Type {
	if pointer, ok := t.Underlying().(*types.Pointer); ok {
		return pointer.Elem()
	}
	return t
}

// elementType returns the type of what a pointer or a collection holds, and any other type as it is.
func elementType(t types.Type) types.Type {
	if container, ok := t.Underlying().(interface{ Elem() types.Type }); ok {
		return container.Elem()
	}
	return t
}

func keyType(collection types.Type) types.Type {
	if shape, isMap := collection.Underlying().(*types.Map); isMap {
		return shape.Key()
	}
	return types.Typ[types.Int]
}

// typesWithin returns a type, the type of what it points to or collects, and so on.
func typesWithin(t types.Type) (found []types.Type) {
	for ; !slices.Contains(found, t); t = elementType(t) {
		found = append(found, t)
	}
	return found
}

// choicesOf returns the types that a type parameter's constraint lists, and any other type as it is.
func choicesOf(t types.Type) (choices []types.Type) {
	switch shape := t.Underlying().(type) {
	case *types.Interface:
		for index := range shape.NumEmbeddeds() {
			choices = append(choices, choicesOf(shape.EmbeddedType(index))...)
		}
	case *types.Union:
		for index := range shape.Len() {
			choices = append(choices, choicesOf(shape.Term(index).Type())...)
		}
	default:
		return []types.Type{t}
	}
	return choices
}

// fieldsOf returns nil unless the type is a struct.
func fieldsOf(t types.Type) (fields []*types.Var) {
	if structure, ok := t.Underlying().(*types.Struct); ok {
		for index := range structure.NumFields() {
			fields = append(fields, structure.Field(index).Origin())
		}
	}
	return fields
}

// itemTypes returns nil unless a type is a struct, or an array that's short enough to serve as one.
func itemTypes(t types.Type) (items []types.Type) {
	switch shape := t.Underlying().(type) {
	case *types.Struct:
		for index := range shape.NumFields() {
			items = append(items, shape.Field(index).Type())
		}
	case *types.Array:
		if 0 < shape.Len() && shape.Len() <= 16 {
			items = slices.Repeat([]types.Type{shape.Elem()}, int(shape.Len()))
		}
	}
	return items
}

// isVisible reports whether another package can get at a field, or at its members.
func isVisible(field *types.Var) bool { return field.Exported() || field.Embedded() }

// fieldsIn returns the wanted fields of the struct that a type is or leads to, and theirs in turn.
func fieldsIn(t types.Type, isWanted func(*types.Var) bool) (found []*types.Var) {
	seen := map[types.Type]bool{}
	for pending := []types.Type{t}; len(pending) > 0; pending = pending[1:] {
		within := typesWithin(pending[0])
		structure, isStruct := within[len(within)-1].Underlying().(*types.Struct)
		if !isStruct || seen[structure] {
			continue
		}
		seen[structure] = true
		for index := range structure.NumFields() {
			if field := structure.Field(index); isWanted(field) {
				found, pending = append(found, field), append(pending, field.Type())
			}
		}
	}
	return found
}

// signaturesIn returns the types of the functions that another package can get out of a value.
func signaturesIn(t types.Type) (found []*types.Signature) {
	within := typesWithin(t)
	for _, field := range fieldsIn(t, isVisible) {
		within = append(within, typesWithin(field.Type())...)
	}
	for _, t := range within {
		if signature, ok := t.Underlying().(*types.Signature); ok {
			found = append(found, signature)
		}
	}
	return found
}

// parametersOf starts with the receiver, if there is one.
func parametersOf(signature *types.Signature) (parameters []*types.Var) {
	if signature.Recv() != nil {
		parameters = append(parameters, signature.Recv())
	}
	for index := range signature.Params().Len() {
		parameters = append(parameters, signature.Params().At(index))
	}
	return parameters
}

func resultsOf(signature *types.Signature) (results []*types.Var) {
	for index := range signature.Results().Len() {
		results = append(results, signature.Results().At(index))
	}
	return results
}

func hasPointerReceiver(method *types.Func) bool {
	receiver := method.Signature().Recv()
	return receiver != nil && isPointer(receiver.Type())
}
