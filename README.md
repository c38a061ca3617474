# statemap

Recovers the state machine in a Go controller's code, and compares it with the design. It prints each
transition with its line and its guarding conditions, and then the forbidden transitions, the missing
ones and the modes with no way out.

## Running it
Building needs Stet, Go 1.23 or later and a C compiler. Keep `main.foreign` beside the program.

```sh
stet build
tmp/main example Thermostat.mode --design example/design.txt
```
```text
...
Transitions: 13
  Off      -> Idle     thermostat.go:64                       when t.mode == Off
  Idle     -> Off      thermostat.go:66                       when t.mode != Off && t.isRunning()
  Idle     -> Heating  thermostat.go:30                       when t.mode == Idle && temp < t.low
  ...

Forbidden transitions: 1
  Heating  -> Cooling  thermostat.go:72 via thermostat.go:54  when t.isRunning()

Missing transitions: 1
  Fault -> Off

Modes with no way out: 1
  Fault
```
A row cites the assignment, and after `via` the calls that lead to it. Each condition held when it was
tested, which may be before an earlier assignment.

The operands are the package's folder, or its only file, and the field. The modes are the constants of
the field's own type, and any others that it's given or tested for. `--exclude numModes` leaves out a
constant that isn't a mode, and `--tag TAG` sets a build tag. Without `--design` you get the table and
the modes with no way out.

It exits with 0 if it finds no fault, 1 if it finds any, and 2 if it can't understand its input.

## The design
```text
Idle -> Heating, Cooling   # either side may be a list
* -> Off                   # from every other mode
final Fault                # is meant to have no way out
```

## What the table means
It errs toward too many rows. An assignment with no known guard counts as possible from every mode, and
a value that isn't known counts as every mode. An extra row can show as forbidden, and can hide a missing
transition or a mode with no way out, so read the notes at the end of the report.

Known guards are comparisons and switches on the field, on a local copy of it, or inside the package's
own predicates, getters and setters. A test that goes through a lookup table, a conversion, a stored
`bool` or a returned `error` is shown, but doesn't narrow the modes.

Imports aren't read. It's assumed that outside code only reaches the controller through a call's
arguments, that other goroutines only interfere at locks and channels, and that nothing writes the field
by `reflect` or `unsafe`.

## What's proved and what's tested
The Go code in goflow/ uses go/parser and go/types to turn the package into flow graphs. The Stet code in
src/ tracks the modes through those graphs, and does the rest.

**Proved:**
- Tracking misses no assignment on any run through a flow graph, whatever mode the run starts in. Each is
  found with the mode just before it, so an intermediate mode is never hidden.
- Each one found between two listed modes gets a row, with the place that the graph gives for it.
- A row is forbidden exactly when it changes the mode in a way that the design doesn't allow, and a
  transition is missing exactly when the design allows it and no row has it.
- A mode has no way out exactly when no row leads from it to another.
- Against a design, the verdict is clean exactly when nothing is forbidden or missing, the code has all of
  the design's modes, and each mode has a way out or is final.

**Only tested:** that the graphs match the Go code and cite the right lines, which modes are listed, that
guards rule modes out, that tracking ends, reading the design, passing results between those stages, and
the printed report. test/real_runs.py runs random Go packages, and checks that every transition that
really happens is in the table. test/large.py checks packages of up to 30,000 assignments.
