package goflow

import "go/types"

// A Query says what to look for in a package.
type Query struct {
	Field    string
	Tags     []string // build tags
	Excluded []string // constants that aren't modes
}

// A Description is what a package does to the field.
type Description struct {
	Constants        []Constant
	Flows            []Flow
	OtherFlows       []Flow
	Escapes          []Place
	Unattributed     []Place
	ChangeableTables []Place
	UncheckedImports []Place
	Skipped          []string
}

// A program is a package together with the field that holds its mode.
type program struct {
	*escapeStage
	mentions []mention  // the constants that the flows refer to
	serials  int        // how many variables the flows have
	pending  []*routine // the starters that are still to be built

	tables        []*table
	hasFixedTable bool
	forms         map[*types.Var][]*form // each fixed table's, and a cache for formsIn
	zeros         map[types.Type]*form   // a cache for zeroOf
	tupleTypes    []types.Type           // the structs and the short arrays that are tables' keys or entries
	keys          map[*types.Var][]*form // the collections that each variable is a key of
	keyForms      map[*types.Var][]*form // a cache for formsForKey
	isListed      map[any]bool           // the identities of the modes that tracking needn't find

	guesses map[*routine]guess // a cache for guessErrors

	uses map[use]*routine

	cells       map[any]effect        // see cells.go
	cellsOfType map[types.Type]effect // a cache for cellsIn
	isInIndex   map[*types.Var]bool   // the variables that a controller's index may come from

	unattributed []Place // the assignments that may be to either controller

}

// Describe fails if the package doesn't compile, or has no such field.
func Describe(files []File, query Query) (Description, error) {
	loaded, err := load(files, query.Tags)
	if err != nil {
		return Description{}, err
	}
	variables := newVariableStage(loaded.withTypesRestored(query.Field))
	field, err := newFieldStage(variables, query.Field)
	if err != nil {
		return Description{}, err
	}
	routines := newRoutineStage(field)
	owners := newOwnerStage(routines)
	sources := newSourceStage(owners)
	p := &program{escapeStage: newEscapeStage(sources), guesses: map[*routine]guess{}}
	if p.examineTables(); p.hasFixedTable {
		p.examineKeys()
	}
	listed, err := p.listedModes(query.Excluded)
	if err != nil {
		return Description{}, err
	}
	p.isListed = map[any]bool{}
	for _, mode := range listed {
		p.isListed[constantForm(mode).identity()] = true
	}
	p.examineCells()
	p.indexUses()
	p.findEffects()

	flows, others := p.flows()
	escapes := p.escapes()
	for _, place := range escapes {
		flows = append(flows, escapeFlow(place))
	}
	constants, others := p.chooseConstants(listed, flows, others, query.Excluded)
	return Description{
		Constants:        constants,
		Flows:            flows,
		OtherFlows:       others,
		Escapes:          escapes,
		Unattributed:     p.unattributed,
		ChangeableTables: p.changeableTables(),
		UncheckedImports: p.uncheckedImports(),
		Skipped:          p.skipped,
	}, nil
}
