// Package goflow reads a Go package, and describes what its code does to one struct field.
//
// Start at Describe, in describe.go. Its result is mostly flows (flow.go), which are graphs of the tests and the
// assignments of the mode. src/reader.go hands those to the Stet code, which tracks the modes through them.
//
// # The stages
//
// Describe runs these in order. Each is a type that embeds the one before it, and whose constructor makes its state. So
// a method's receiver says how much has to be known before it's called, and the compiler keeps it from using more. The
// stage is declared in the first of its files, with what it needs. A file goes by topic, so a few of its methods may
// belong to another stage. They're embedded by value, so that the builder follows no chain of pointers.
//
//	stage     what it makes                              files
//	load      the syntax and its types                   load.go, restoring.go
//	variable  how each variable is declared and used     variables.go, errors.go
//	field     which types hold or lead to the mode       field.go, holders.go, lost.go, makeups.go
//	routine   what each call may reach                   routines.go
//	owner     whose mode an assignment changes           owners.go, trails.go, addresses.go, overwrites.go
//	source    what each variable is given                sources.go, origins.go, handed.go
//	escape    what may write the field unseen            escapes.go, decoders.go
//	table     the lookup tables, and which are fixed     tables.go, forms.go, keys.go, changeable.go
//	mode      the constants that are listed as modes     modes.go, used.go
//	effect    what each routine may do to a guard        effects.go, cells.go, outside.go, iterators.go
//	flow      the flows, and their numbered constants    starters.go, constants.go, lent.go
//
// Any stage may use types.go and syntax.go for plain questions, transfers.go for where values are given, and
// imported.go for what's assumed of imports.
//
// # Building a flow
//
// The flow stage makes a builder (build.go) for each starter and each controller that it assigns. The builder walks the
// starter's code, and builds each call that matters in its place.
//
//	statements            statements.go, jumps.go, assignments.go, returns.go
//	expressions           expressions.go, comparisons.go, reading.go
//	calls                 calls.go, asking.go
//	a row's conditions    guards.go
//	which place is meant  paths.go, indexes.go, pins.go
//	when a guard is lost  cancelling.go
//	bools and errors      facts.go, kept.go
//	lookup tables         lookups.go, loops.go, tuples.go
//
// # Words
//
//	routine  a function, a method or a function literal
//	starter  a routine that a flow starts from
//	subject  the one controller's mode that a flow follows
//	chain    the fields that the command's FIELD names, as heater and mode in Plant.heater.mode
//	route    the steps from a value to a mode that's stored inside it
//	path     the steps that name one place, so that a guard on it can be matched with an assignment
//	trail    the fields that lead to a value, which say whose mode it is even if it has no path
//	entry    a key and its value in a lookup table
//	form     a value that's known, such as a constant or an entry's part
//	fact     the forms that a value may have
//	lost     said of a type that depends on an import, and that may then be restored
package goflow
