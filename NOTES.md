# Notes

## Open questions
- **Does "self-contained" forbid imports?** Real controllers import `sync` and `fmt`, so imports are
  accepted, but nothing outside the package is read. A field whose own type is imported is refused.
- **Can code outside the package change the mode in the middle of a function,** as a listener that
  calls back into the controller would? It's assumed not to. Otherwise every call of a relay or a
  logger would cancel the guard before it. A callback does cancel it if the package has put it in the
  call's arguments or receiver, even by way of parameters, results and channels, but not as a map's key.
  One that imported code keeps or wraps, as in `bus.Subscribe(t.Reset)` or `w := hw.Wrap(t.Reset)`, is a
  listener, so `bus.Publish()` and `w.Fire()` keep a guard. A function value or an interface's exported
  method may be outside code, so giving one a pointer to the controller cancels a guard too.
- **Should `Plant.heater.mode` leave out `Plant.fan.mode`,** if both are the same field of one struct type?
  It doesn't, since a method of that type may be given either. The table has both machines, so one's
  transition can show as forbidden for the other, or hide one that it lacks.
- **Can imported code overwrite a controller,** as `maps.Copy` or a generic `hw.Set(t, T{})` would? Such a
  call cancels a guard, but has no row. The alternative is to count every call that's given a pointer to
  the controller as every transition.
- **Is assigning the current mode again a transition?** It's listed, but it's never forbidden, and it
  isn't a way out.
- **Is a guard still known after a lock is taken or a channel is used?** No, since another goroutine
  may have changed the mode. Anywhere else, other goroutines are assumed to leave it alone.
- The spec gives no format for the design, so README.md defines one.

## Rules that must always hold
1. No transition that the code can make is left out of the table, given what README.md assumes.
2. An assignment with no known guard counts as possible from every mode.
3. Two assignments in a row are two transitions, so an intermediate mode is never hidden.
4. Each transition cites the line that makes it.
5. A change of mode is called forbidden exactly when the design doesn't allow it, and missing exactly
   when the design allows it and the table lacks it.
6. A mode is said to have no way out exactly when no transition leads from it to another mode.
7. A package or a design that can't be understood is refused, and never reported as clean.

## Other rules
- The field has to be an integer or a string. One with no modes is refused, and so is a declared mode
  whose value is imported.
- Constants of equal value are one mode, which is shown by its first name.
- A value that isn't a mode has no rows. A variable's zero, or a marker that's put in one, is only a mode
  if it can get past the known guards to an assignment. A constant that only gets there in an unknown
  value, as from a lookup table, isn't a mode unless it's declared with the field's own type. Each
  constant but zero that's passed to a constructor for the field is a mode.
- `--exclude` doesn't leave out a constant that the code is known to store.
- Making a controller isn't a transition, and nor is moving one by `append` or a sort. Overwriting one
  is, and so is setting a pointer that FIELD goes through, as `state` in `Thermostat.state.mode`.
- Taking the address of the field or of such a pointer, using `copy` or `clear` on a slice of controllers,
  using the standard `maps.Copy` or `maps.Insert` on a map that holds them by value, or decoding into an
  exported field counts as every transition.
- Once such an address is taken, any write through a pointer to the field's underlying type, or to a type
  parameter, counts as an assignment.
- A deferred call of outside code may recover from a panic, so its function may stop partway. That isn't
  so of `fmt` and `log`, or of a name that ends in cancel, close, done, flush, release, stop or unlock.
- An exported function, a function value, a deferred call and a goroutine may start in any mode. So may
  a recursive call, and a helper that's called again after one entry point has repeated 256 KB of source.
- `_test.go` files aren't read. Build constraints are matched for the machine that runs the command.
- A Go file that's a link to somewhere outside the package's folder is refused.
- A package that can't be type-checked without its imports, as with a dot import, is refused.
- A mode that only the design has is a fault.
