# Notes

## Open questions
None.

## Rules that must always hold
1. No transition that the named controller can make is left out of the table, however it's reached, given
   what README.md assumes.
2. An assignment with no known guard counts as possible from every mode.
3. Two assignments in a row are two transitions, so an intermediate mode is never hidden.
4. Each transition cites the line that makes it.
5. A change of mode is called forbidden exactly when the design doesn't allow it, and missing exactly
   when the design allows it and the table lacks it.
6. A mode is said to have no way out exactly when no transition leads from it to another mode.
7. A package or a design that can't be understood is refused, and never reported as clean.
8. An assignment that's known to change only another controller never makes a row, so it can't be called
   forbidden, hide a missing transition or give a mode a way out.
9. No transition that the controller can make loses its row to a lookup table, an error or a stored test.
10. A lookup table that may be changed never rules out a transition.
11. A transition that a fixed table, a returned error or a stored test rules out has no row, so it's never
    called forbidden, and hides no fault. README.md gives the forms.
12. `--brief` never changes the findings, the notes or the exit code.
13. A folded row never shows a condition that one of its ways lacks.
14. A package that was only read in part never gets a verdict.
15. A guard is only cancelled by what may run between its test and the assignment.

## Other rules
- Imports are accepted, but nothing outside the package is read. A field whose own type is imported is
  refused.
- Imported code is assumed not to overwrite a controller, apart from `maps.Copy`, `maps.Insert` and
  decoders. A call such as `hw.Set(t, T{})` cancels a guard, but has no row.
- A callback cancels a guard if the package has put it in the call's arguments or receiver, even by way of
  parameters, results and channels. One that's handed over as a map's key, or that imported code keeps or
  wraps, as in `bus.Subscribe(t.Reset)` or `w := hw.Wrap(t.Reset)`, is assumed not to run in the middle of
  a function. So `bus.Publish()` and `w.Fire()` keep a guard.
- A function value or an interface's exported method may be outside code, so giving one a pointer to the
  controller cancels a guard.
- Taking a lock or using a channel cancels a guard. Anywhere else, other goroutines are assumed to leave
  the mode alone.
- A caller's guard that's cancelled before a setter's assignment gets no note if the controller is behind a pointer
  field, a slice, a map or a global pointer, and the setter may point that elsewhere, as it may by a send or a lock.
- A guard that's cancelled because its index may change gets no note. Fields of one name count as one for that.
  If the index is an element, is imported or has its address taken, so do all such values, and any outside call
  but printing may change it.
- `fmt.Scan` and its like may change what they're given, as other outside code may.
- Assigning the current mode again is listed, but it's never forbidden, and it isn't a way out.
- With `--brief`, each line that makes a change keeps its own row.
- A folded row shows a shared condition once, even if its first way has it twice.
- The send in a `select`, as in `ch <- a && b`, is one condition, since `a` and `b` needn't hold.
- The design's format is the one in README.md.
- The field has to be an integer or a string. One with no modes is refused, and so is a declared mode
  whose value is imported.
- Constants of equal value are one mode, which is shown by its first name.
- A value that isn't a mode has no rows. A variable's zero, or a marker that's put in one, is only a mode
  if it can get past the known guards to an assignment. A constant that only gets there in an unknown
  value, as from a table that may be changed, isn't a mode unless it's declared with the field's own type.
  Each constant but zero that's passed to a constructor for the field is a mode.
- A variable whose value gets to the field has the field's type, even if it's declared from an imported call.
- A constant that a fixed table can store in the field is a mode, and so is the zero that a map gives for
  a key that it lacks.
- A value that a fixed table narrows to constants has no "isn't known" note.
- A stored test, error or entry only tells of the mode when it was made. Later assignments still count, and
  whatever cancels a guard cancels these.
- A table's entry may be a pointer to a struct literal. Handing that pointer on counts as changing the table.
- A table that may be changed gets no note for being looked up by another controller's mode, or by a value
  that's only stored in the field later.
- A key that isn't a mode is known if it's a constant, even one that's passed to a helper. A local variable
  picks the same entry until it's changed.
- A fixed table of more than 64 keys, entries and fields is only followed if it meets a mode.
- A table or an error variable is assumed to have its declared value before any code reads it.
- A `bool` parameter is a local `bool`, and `true` and `false` are known guards. So `t.power(true)` only has
  the rows of that branch.
- Once an error has been compared with `nil`, it keeps that answer, whoever made it. A nil pointer that's
  returned as an `error` may be nil or not.
- The conditions inside a helper that's only followed for its error or for a stored test aren't shown. A
  value from a table has the conditions on the way to its lookup.
- A guard that's lost inside such a helper is noted there if the helper sees a mode, and otherwise at the call.
- `--exclude` doesn't leave out a constant that the code is known to store.
- Making a controller isn't a transition, and nor is moving one by `append` or a sort. Overwriting one
  is, and so is setting a pointer that FIELD goes through, as `state` in `Thermostat.state.mode`.
- Taking the address of the field or of such a pointer, using `copy` or `clear` on a slice of controllers,
  using the standard `maps.Copy` or `maps.Insert` on a map that holds them by value, or decoding into an
  exported field counts as every transition.
- An `any` that only outside code fills, as in `json.Unmarshal(b, ctx.Value(k))`, isn't taken for a controller.
  Nor is the result of an encoder, an imported method, a function value, `context`, `errors`, `fmt` or `log`, just
  for being given one.
- Once such an address is taken, any write through a pointer to the field's underlying type, or to a type
  parameter, counts as an assignment. The first doesn't if only another controller's address is taken.
- An element of another field's array, slice or map is another controller. A variable isn't a field, so
  `spare.mode = On` counts, and so does `u := &p.fan; u.mode = On`.
- A write that counts as every transition is left out if it can only reach another controller. Otherwise
  it has just its own note.
- A closure, a recursive call, a method value and a write that counts as every transition go by all of
  their helper's callers together. They're only left out if each of those gives it another controller.
- Converting a pointer, as in `(*Fan)(heater)`, may make two structs' fields of the same name one.
- A constant that only another controller uses, and that hasn't the field's own type, is only a mode if the
  named controller is ever given, or made with, a value that isn't a known constant.
- A deferred call of outside code may recover from a panic, so its function may stop partway. That isn't
  so of `fmt` and `log`, or of a name that ends in cancel, close, done, flush, release, stop or unlock.
- An exported function, a function value, a deferred call and a goroutine may start in any mode. So may
  a recursive call, and a helper that's called again after one entry point has repeated 256 KB of source.
  The helpers that are only followed for an error or a stored test have 256 KB of their own, and after that
  their answers aren't known.
- `_test.go` files aren't read. Build constraints are matched for the machine that runs the command.
- A named file is also refused if its folder, or the package clause of a Go file in it, can't be read.
- A Go file that's a link to somewhere outside the package's folder is refused.
- A package that can't be type-checked without its imports, as with a dot import, is refused.
- A mode that only the design has is a fault.
