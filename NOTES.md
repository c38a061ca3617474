# Notes

## Open questions
None about the spec. Some of README.md's known limits are bugs against the rules below, above all the first.

## Rules that must always hold
1. No transition that the named controller can make is left out of the table, however it's reached, given what
   README.md assumes. So none loses its row to a lookup table, an error or a stored test, and a table that may be
   changed never rules one out.
2. An assignment with no known guard counts as possible from every mode.
3. Two assignments in a row are two transitions, so an intermediate mode is never hidden.
4. Each transition cites the line that makes it.
5. A change of mode is called forbidden exactly when the design doesn't allow it, and missing exactly when the design
   allows it and the table lacks it.
6. A mode is said to have no way out exactly when no transition leads from it to another mode.
7. A package or a design that can't be understood, or that was only read in part, is refused and gets no verdict.
8. There's no row for an assignment that's known to change only another controller, or for a transition that a fixed
   table, a returned error or a stored test rules out in one of README.md's forms. So neither can be called forbidden,
   hide a missing transition or give a mode a way out.
9. A guard is only cancelled by what may run between its test and the assignment.
10. `--brief` never changes the findings, the notes or the exit code, and a folded row never shows a condition that
    one of its ways lacks.

## Other rules

### Input
- The field has to be an integer or a string. It's refused if it has no modes, or if its own type or a declared mode's
  value is imported.
- A package that can't be type-checked without its imports, as with a dot import, is refused.
- A named file is refused if its folder, or the package clause of a Go file in it, can't be read.
- A Go file that's a link to somewhere outside the package's folder is refused.
- Build constraints are matched for the machine that runs the command.

### Modes
- Constants of equal value are one mode, which is shown by its first name. A value that isn't a mode has no rows.
- A constant that isn't declared with the field's own type is a mode if it's known to get to the field:
  - by a variable, even as its zero or as a marker, if it can get past the known guards to an assignment. Such a
    variable has the field's type, even if it's declared from an imported call;
  - by a constructor's argument for the field, unless it's zero;
  - by a fixed table, even as the zero that a map gives for a key that it lacks, but not in an unknown value, as from a
    table that may be changed;
  - by another controller that uses it, but only if the named one is ever given, or made with, a value that isn't a
    known constant.
- `--exclude` doesn't leave out a constant that the code is known to store.

### Transitions
- Assigning the current mode again is listed, but it's never forbidden, and it isn't a way out.
- Making a controller isn't a transition, and nor is moving one by `append` or a sort. Overwriting one is, and so is
  setting a pointer that FIELD goes through, as `state` in `Thermostat.state.mode`.
- Taking the address of the field or of such a pointer, using `copy` or `clear` on a slice of controllers, or using the
  standard `maps.Copy` or `maps.Insert` on a map that holds them by value, counts as every transition.
- Once such an address is taken, any write through a pointer to the field's underlying type, or to a type parameter,
  counts as an assignment. The first doesn't if only another controller's address is taken.
- The result of an encoder, an imported method, a function value, `context`, `errors`, `fmt` or `log` isn't taken for a
  controller that's decoded into, just because the call was given one.
- An exported function, a function value, a deferred call and a goroutine may start in any mode. So may a recursive
  call, and a helper that's called again after one entry point has repeated 256 KB of source. The helpers that are only
  followed for an error or a stored test have 256 KB of their own, and after that their answers aren't known.
- A deferred call of outside code may recover from a panic, so its function may stop partway. That isn't so of `fmt`
  and `log`, or of a name that ends in cancel, close, done, flush, release, stop or unlock.

### Cancelled guards
- Taking a lock or using a channel cancels a guard.
- A call that may be outside code, as a function value or an interface's exported method may, cancels a guard if it's
  given a pointer to the controller, even in `fmt.Scan` or `hw.Set(t, T{})`. So it does if the package has put a
  callback that may change the mode in its arguments or receiver, even by way of parameters, results and channels.
- Fields of one name count as one when an index may change. If the index is an element, is imported or has its address
  taken, so do all such values, and any outside call but printing may change it.
- A guard that's cancelled in a helper that's only followed for its error or for a stored test is noted there if the
  helper sees a mode, and otherwise at the call.

### Tables, errors and stored tests
- A table or an error variable is assumed to have its declared value before any code reads it.
- A table's entry may be a pointer to a struct literal. Handing that pointer on counts as changing the table.
- A table that may be changed gets no note for being looked up by another controller's mode, or by a value that's only
  stored in the field later.
- A value that a fixed table narrows to constants has no "isn't known" note.
- A key that isn't a mode is known if it's a constant, even one that's passed to a helper. A local variable picks the
  same entry until it's changed.
- A fixed table of more than 64 keys, entries and fields is only followed if it meets a mode.
- A `bool` parameter is a local `bool`, and `true` and `false` are known guards. So `t.power(true)` only has the rows of
  that branch.
- Once an error has been compared with `nil`, it keeps that answer, whoever made it. A nil pointer that's returned as an
  `error` may be nil or not.

### Several controllers
- An element of another field's array, slice or map is another controller. A variable isn't a field, so
  `spare.mode = On` counts, and so does `u := &p.fan; u.mode = On`.
- A write that counts as every transition is left out if it can only reach another controller. Otherwise it has just its
  own note.
- A closure, a recursive call, a method value and a write that counts as every transition go by all of their helper's
  callers together. They're only left out if each of those gives it another controller.
- Converting a pointer, as in `(*Fan)(heater)`, may make two structs' fields of the same name one.

### Conditions
- The conditions inside a helper that's only followed for its error or for a stored test aren't shown. A value from a
  table has the conditions on the way to its lookup.
- A folded row shows a shared condition once, even if its first way has it twice.
- The send in a `select`, as in `ch <- a && b`, is one condition, since `a` and `b` needn't hold.
