package goflow

// A Query says what to look for in a package.
type Query struct {
	Field    string
	Tags     []string // build tags
	Excluded []string // constants that aren't modes
}

// A Description is what a package does to the field.
type Description struct {
	Constants        []Constant
	Flows            []Flow
	OtherFlows       []Flow
	Escapes          []Place
	Unattributed     []Place
	ChangeableTables []Place
	UncheckedImports []Place
	Skipped          []string
}

// Describe fails if the package doesn't compile, or has no such field. doc.go says what each stage does.
func Describe(files []File, query Query) (Description, error) {
	loaded, err := load(files, query.Tags)
	if err != nil {
		return Description{}, err
	}
	variables := newVariableStage(loaded.withTypesRestored(query.Field))
	field, err := newFieldStage(variables, query.Field)
	if err != nil {
		return Description{}, err
	}
	routines := newRoutineStage(field)
	owners := newOwnerStage(routines)
	sources := newSourceStage(owners)
	escapes := newEscapeStage(sources)
	tables := newTableStage(escapes)
	modes, err := newModeStage(tables, query.Excluded)
	if err != nil {
		return Description{}, err
	}
	effects := newEffectStage(modes)
	built := newFlowStage(effects)

	return Description{
		Constants:        built.constants,
		Flows:            built.flows,
		OtherFlows:       built.otherFlows,
		Escapes:          built.escaping,
		Unattributed:     built.unattributed,
		ChangeableTables: tables.changeableTables(),
		UncheckedImports: loaded.uncheckedImports(),
		Skipped:          loaded.skipped,
	}, nil
}
