package goflow

import "go/types"

// A Query says what to look for in a package.
type Query struct {
	Field    string
	Tags     []string // build tags
	Excluded []string // constants that aren't modes
}

// A Description is what a package does to the field.
type Description struct {
	Constants        []Constant
	Flows            []Flow
	OtherFlows       []Flow
	Escapes          []Place
	Unattributed     []Place
	ChangeableTables []Place
	UncheckedImports []Place
	Skipped          []string
}

// A program is a package together with the field that holds its mode.
type program struct {
	*modeStage
	mentions []mention  // the constants that the flows refer to
	serials  int        // how many variables the flows have
	pending  []*routine // the starters that are still to be built

	guesses map[*routine]guess // a cache for guessErrors

	uses map[use]*routine

	cells       map[any]effect        // see cells.go
	cellsOfType map[types.Type]effect // a cache for cellsIn
	isInIndex   map[*types.Var]bool   // the variables that a controller's index may come from

	unattributed []Place // the assignments that may be to either controller

}

// Describe fails if the package doesn't compile, or has no such field.
func Describe(files []File, query Query) (Description, error) {
	loaded, err := load(files, query.Tags)
	if err != nil {
		return Description{}, err
	}
	variables := newVariableStage(loaded.withTypesRestored(query.Field))
	field, err := newFieldStage(variables, query.Field)
	if err != nil {
		return Description{}, err
	}
	routines := newRoutineStage(field)
	owners := newOwnerStage(routines)
	sources := newSourceStage(owners)
	tables := newTableStage(newEscapeStage(sources))
	modes, err := newModeStage(tables, query.Excluded)
	if err != nil {
		return Description{}, err
	}
	p := &program{modeStage: modes, guesses: map[*routine]guess{}}
	p.examineCells()
	p.indexUses()
	p.findEffects()

	flows, others := p.flows()
	escapes := p.escapes()
	for _, place := range escapes {
		flows = append(flows, escapeFlow(place))
	}
	constants, others := p.chooseConstants(flows, others)
	return Description{
		Constants:        constants,
		Flows:            flows,
		OtherFlows:       others,
		Escapes:          escapes,
		Unattributed:     p.unattributed,
		ChangeableTables: p.changeableTables(),
		UncheckedImports: p.uncheckedImports(),
		Skipped:          p.skipped,
	}, nil
}
