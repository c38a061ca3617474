// The Go side of reader.stet. It only converts between Stet's types and goflow's.
package main

import (
	"go/token"
	"statemap/goflow"
	"strings"
)

func Describe(sources []Source, query Query) (Description, error) {
	found, err := goflow.Describe(convert(sources, fileOf), goflow.Query(query))
	if err != nil {
		return Description{}, refusalOf(err)
	}
	return Description{
		Constants:        convert(found.Constants, func(c goflow.Constant) Constant { return Constant(c) }),
		Flows:            convert(found.Flows, flowOf),
		OtherFlows:       convert(found.OtherFlows, flowOf),
		Escapes:          convert(found.Escapes, placeOf),
		Unattributed:     convert(found.Unattributed, placeOf),
		ChangeableTables: convert(found.ChangeableTables, placeOf),
		UncheckedImports: convert(found.UncheckedImports, placeOf),
		Skipped:          found.Skipped,
	}, nil
}

func CheckAlone(file Source, beside []Source, tags []string) error {
	if err := goflow.CheckAlone(fileOf(file), convert(beside, fileOf), tags); err != nil {
		return refusalOf(err)
	}
	return nil
}

func fileOf(source Source) goflow.File { return goflow.File(source) }

func refusalOf(err error) Refused {
	return Refused{Message: strings.ToValidUTF8(err.Error(), "\uFFFD")}
}

func flowOf(flow goflow.Flow) Flow {
	edges := convert(flow.Edges, func(edge goflow.Edge) Edge {
		return Edge{From: edge.From, To: edge.To, Step: stepOf(edge.Step)}
	})
	return Flow{NodeCount: flow.NodeCount, Edges: edges, Linked: flow.Linked}
}

func setOf(numbers []int) map[int]struct{} {
	set := make(map[int]struct{}, len(numbers))
	for _, number := range numbers {
		set[number] = struct{}{}
	}
	return set
}

var relations = map[token.Token]Relation{
	token.EQL: RelationEqual,
	token.NEQ: RelationUnequal,
	token.LSS: RelationLess,
	token.LEQ: RelationAtMost,
}

func stepOf(step goflow.Step) Step {
	left, right := operandOf(step.Left), operandOf(step.Right)
	switch step.Kind {
	case goflow.Pass:
		return StepPass{}
	case goflow.Guard:
		return StepGuard{step.Condition}
	case goflow.Test:
		return StepTest{left, relations[step.Relation], right}
	case goflow.Among:
		return StepAmong{left, setOf(step.Values)}
	case goflow.Set:
		return StepSet{step.Left.Index, right}
	case goflow.Assign:
		return StepAssign{Site{placeOf(step.Place), convert(step.Calls, placeOf)}, right}
	case goflow.Reset:
		return StepReset{right}
	case goflow.Forget:
		return StepForget{placeOf(step.Place)}
	}
	panic("a step has no kind")
}

func operandOf(operand goflow.Operand) Operand {
	switch operand.Kind {
	case goflow.Unknown:
		return OperandUnknown{}
	case goflow.Literal:
		if operand.IsEntry {
			return OperandEntry{operand.Index}
		}
		return OperandConstant{operand.Index}
	case goflow.Variable:
		return OperandVariable{operand.Index}
	case goflow.Field:
		return OperandField{}
	}
	panic("an operand has no kind")
}

func placeOf(place goflow.Place) Place { return Place(place) }

func convert[From, To any](items []From, one func(From) To) []To {
	converted := make([]To, len(items))
	for index, item := range items {
		converted[index] = one(item)
	}
	return converted
}
