package goflow

import (
	"go/ast"
	"go/types"
	"slices"
)

// A decoder, such as json.Unmarshal, can set an exported field. README.md says what's taken for one.

// decodedBy returns the arguments through which a call may decode into a controller.
func (p *escapeStage) decodedBy(call *ast.CallExpr) []ast.Expr {
	if !p.field.Exported() || !p.mayLeavePackage(call) || !p.callsDecoder(call) {
		return nil
	}
	targets := slices.Clone(call.Args)
	if p.onlyDecodesIntoLast(call) {
		targets = targets[len(targets)-1:]
	}
	return slices.DeleteFunc(targets, func(target ast.Expr) bool { return !p.mayLeadToField(target) })
}

func (p *escapeStage) callsDecoder(call *ast.CallExpr) bool {
	var callee any = call
	if v := p.variableOrField(call.Fun); v != nil {
		callee = v
	}
	if _, ok := p.decodes[callee]; !ok {
		p.decodes[callee] = p.searchDecoders(call)
	}
	return p.decodes[callee]
}

func (p *escapeStage) searchDecoders(call *ast.CallExpr) bool {
	name := p.calledName(call)
	isNamedSo := name != nil && isDecoderName(name.Name)
	if isNamedSo && name.IsExported() {
		return true
	}
	held := &bundle{sourceStage: &p.sourceStage, isCallee: true}
	held.add(call.Fun)
	held.unpack()
	looksSo := isNamedSo || isDecoderType(p.typeOf(call.Fun)) && (name == nil || !isEncoderName(name.Name))
	for _, part := range held.parts {
		if own := p.outsideName(part); own != "" {
			if isNamedSo || isDecoderName(own) {
				return true
			}
		} else if looksSo && part != call.Fun && p.isLost(part) && p.variableOrField(part) == nil {
			return true // An import has returned it.
		}
	}
	return slices.ContainsFunc(held.variables, p.isSuppliedDecoder)
}

// isSuppliedDecoder reports whether another package may put a function in a variable that looks like a decoder.
func (p *escapeStage) isSuppliedDecoder(v *types.Var) bool {
	isOpen := p.openParameters[v] || v.Exported() && (v.IsField() || v.Parent() == p.pkg.Scope())
	isSupplied := isOpen || len(p.contentsOf(v)) == 0
	return isSupplied && !isEncoderName(v.Name()) &&
		(isDecoderName(v.Name()) || slices.ContainsFunc(typesWithin(v.Type()), isDecoderType))
}

// examineOpenParameters finds those of the routines that other packages may call.
func (p *escapeStage) examineOpenParameters() {
	p.openParameters = map[*types.Var]bool{}
	open := slices.DeleteFunc(slices.Clone(p.routines), func(r *routine) bool { return !r.isPublic })
	for _, value := range p.values {
		open = append(open, value.routine)
	}
	for _, r := range open {
		for _, parameter := range parametersOf(r.signature) {
			p.openParameters[parameter] = true
		}
	}
}

// mayLeadToField also looks at what the package has put inside the value.
func (p *escapeStage) mayLeadToField(value ast.Expr) bool {
	given := p.bundleOf(value)
	given.unpack()
	return slices.ContainsFunc(given.parts, func(part ast.Expr) bool {
		return p.linksToField(p.typeOf(part)) || p.lostMakeup(part)&decodable != 0
	})
}
