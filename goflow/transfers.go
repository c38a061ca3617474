package goflow

import (
	"go/ast"
	"go/types"
)

// This file has the one walk that finds where values are given to variables. restoring.go follows those that keep a
// value's type, and sources.go all of them.

// A transfer is some code that gives values away. Which of its fields are set depends on where it's at:
//
//	an assignment or a declaration   targets and values
//	a struct literal                 one field as the taker, and its value
//	any other literal                one of its keys as the value
//	a function                       its results as the takers, and the values of one return statement
//	a type switch                    one clause's variable as the taker, and the value that's switched on
//	a call                           its arguments as the values
//	a send                           its channel as the target, and its value
//	a selector or a range loop       none
type transfer struct {
	at      ast.Node
	targets []ast.Expr
	takers  []*types.Var
	values  []ast.Expr
}

// forEachTransfer goes in source order, but leaves the return statements until last.
func (s *loadStage) forEachTransfer(visit func(transfer)) {
	var returns []transfer
	s.inspect(func(node ast.Node) {
		switch node := node.(type) {
		case *ast.AssignStmt:
			visit(transfer{at: node, targets: node.Lhs, values: node.Rhs})
		case *ast.ValueSpec:
			visit(transfer{at: node, targets: namesOf(node), values: node.Values})
		case *ast.CompositeLit:
			s.forEachElement(node, visit)
		case *ast.FuncDecl:
			returns = append(returns, returnsIn(node, s.typeOf(node.Name), node.Body)...)
		case *ast.FuncLit:
			returns = append(returns, returnsIn(node, s.typeOf(node), node.Body)...)
		case *ast.TypeSwitchStmt:
			for _, clause := range node.Body.List {
				v, _ := s.info.Implicits[clause].(*types.Var)
				visit(transfer{at: node, takers: []*types.Var{v}, values: []ast.Expr{switchedValue(node)}})
			}
		case *ast.CallExpr:
			visit(transfer{at: node, values: node.Args})
		case *ast.SendStmt:
			visit(transfer{at: node, targets: []ast.Expr{node.Chan}, values: []ast.Expr{node.Value}})
		case *ast.SelectorExpr, *ast.RangeStmt:
			visit(transfer{at: node})
		}
	})
	for _, one := range returns {
		visit(one)
	}
}

func (s *loadStage) forEachElement(literal *ast.CompositeLit, visit func(transfer)) {
	structure, isStruct := pointee(s.typeOf(literal)).Underlying().(*types.Struct)
	for index, element := range literal.Elts {
		pair, isKeyed := element.(*ast.KeyValueExpr)
		switch {
		case isStruct && isKeyed:
			visit(transfer{at: literal, takers: []*types.Var{s.variableOf(pair.Key)}, values: []ast.Expr{pair.Value}})
		case isStruct:
			visit(transfer{at: literal, takers: []*types.Var{structure.Field(index)}, values: []ast.Expr{element}})
		case isKeyed:
			visit(transfer{at: literal, values: []ast.Expr{pair.Key}})
		}
	}
}

func returnsIn(function ast.Node, t types.Type, body *ast.BlockStmt) (found []transfer) {
	signature, ok := t.Underlying().(*types.Signature)
	if !ok || body == nil || signature.Results().Len() == 0 {
		return nil
	}
	results := resultsOf(signature)
	walkOutsideLiterals(body, func(node ast.Node) {
		if statement, ok := node.(*ast.ReturnStmt); ok {
			found = append(found, transfer{at: function, takers: results, values: statement.Results})
		}
	})
	return found
}
