# statemap

Recovers the state machine in a Go controller's code, and compares it with the design. It prints each
transition with its line and its guarding conditions, and then the forbidden transitions, the missing
ones and the modes with no way out.

## Running it
Building needs Stet, Go 1.23 or later and a C compiler. Keep `main.foreign` beside the program.

```sh
stet build
tmp/main example Thermostat.mode --design example/design.txt
```
```text
...
Transitions: 13
  Off      -> Idle     thermostat.go:64                       when t.mode == Off
  Idle     -> Off      thermostat.go:66                       when t.mode != Off && t.isRunning()
  Idle     -> Heating  thermostat.go:30                       when t.mode == Idle && temp < t.low
  ...

Forbidden transitions: 1
  Heating  -> Cooling  thermostat.go:72 via thermostat.go:54  when t.isRunning()

Missing transitions: 1
  Fault -> Off

Modes with no way out: 1
  Fault
```
A row cites the assignment, and after `via` the calls that lead to it. Each condition held when it was
tested, which may be before an earlier assignment.

The operands are the package's folder, or its only file, and the field. The modes are the constants of
the field's own type, and any others that it's given or tested for. `--exclude numModes` leaves out a
constant that isn't a mode, and `--tag TAG` sets a build tag. Without `--design` you get the table and
the modes with no way out.

A file is refused if naming its folder would read another file of the same package. Tests, other packages'
files and those that build constraints leave out don't count.

It exits with 0 if it finds no fault, 1 if it finds any, and 2 if it can't understand its input.

## A brief table
Each chain of calls gets a row of its own. With `--brief`, the rows under "Transitions" that have the same
two modes and assignment fold into one, which stands where the first of them stood:
```text
  Idle  -> Heating  stat.go:13 (2 ways)  when s.mode == Idle
```
It says how many rows it stands for, and has the conditions that all of them have, in the first one's
order. Conditions are compared by their text, between one `&&` and the next, and one in parentheses counts
as a whole. A row with no repeat keeps its calls and conditions, and the heading counts the rows shown.

Assignments on different lines don't fold together, so each line that makes a change is still cited. The
other sections and the exit code stay as they are, and "Forbidden transitions" has every row in full.

## The design
```text
Idle -> Heating, Cooling   # either side may be a list
* -> Off                   # from every other mode
final Fault                # is meant to have no way out
```

## What the table means
It errs toward too many rows. An assignment with no known guard counts as possible from every mode, and
a value that isn't known counts as every mode. An extra row can show as forbidden, and can hide a missing
transition or a mode with no way out, so read the notes at the end of the report.

A run may start in a value that is no mode, such as a zero that has no name. No row starts from that value,
but it explains some others: the `default` of a switch on every mode can still run, and so can what follows
it.

Known guards are comparisons and switches on the field, on a local copy of it, or inside the package's
own predicates, getters and setters. So are the lookup tables, returned errors and stored tests below. A
test that goes through a conversion is shown, but doesn't narrow the modes. Nor does `<` or `>` with a
constant that isn't a mode.

The controller may be an element. Its index may be made of variables, fields, elements, arithmetic, conversions and
`len`, as in `p.zones[p.cur]`, but of no other call. The guard holds until the index may change.

Imports aren't read, so the type of what they return is only known from an assertion, an `atomic.Pointer`, or a loop
over `All`, `Backward`, `Keys` or `Values` of `slices` or `maps`. A comparison also narrows any other controller that
they put in a variable. But that guard doesn't pass through a helper or a local copy, and an outside call or a write
to an element may cancel it, with no note.

It's assumed that outside code only reaches the controller, or an index, through a call's arguments or
receiver, that other goroutines only interfere at locks and channels, and that nothing writes the field
by `reflect` or `unsafe`. Apart from `maps.Copy`, `maps.Insert` and decoders, it's assumed not to
overwrite a controller. NOTES.md says which callbacks that leaves unseen. Outside code is also assumed to
leave the package's error variables alone, even if they're exported.

## Decoders
If the field is exported, giving the controller to a decoder counts as every transition, with a note. **A decoder
is outside code that goes by a decoder's name:** `Read`, or one that starts with `unmarshal` or `decode` in either
case. That may be its own name, however far it has been passed, or the one that it's called by.

A function that another package passes in, sets or returns has no name here but its variable's. It's also a decoder
if its type is `func(…, any) error`, unless it arrives under a name that starts with `marshal` or `encode`. So
`parse := json.Unmarshal` and the parameter of `UnmarshalYAML` are decoders, but `conn.ReadJSON` and a hook of type
`func(*T)` aren't.

What an import hands back is taken for the controller if the code gives it that type, as `ctx.Value(k).(*T)` and
`atomic.Pointer[T]` do, or if a function may have made it from one, as in `cmp.Or(t, spare)`.

## Lookup tables, returned errors and stored tests
These may be combined, and may pass through the package's helpers. Each only tells of the mode when it was
made. Later assignments still count, and whatever cancels a guard cancels these. A test of another
controller tells nothing about the named one.

**A table** is a package-level variable that's declared with a map, array or slice literal. Its constants
and nested literals are known, and any other part isn't. It's *fixed* if it's unexported and only read, by
indexing, `len`, `range`, `slices.Contains` or a comparison with `nil`, also through local variables.
```go
if allowed[t.mode][m] { t.mode = m }
if _, ok := edges[edge{t.mode, m}]; ok { t.mode = m }
if slices.Contains(next[t.mode], m) { t.mode = m }
t.mode = on[t.mode][event]
for _, r := range rules { if r.from == t.mode { t.mode = r.to } }
```
A key that isn't known may pick any entry, or none. A key that a map lacks gives zero, which may be a mode,
and an index out of range panics. A constant that a fixed table can store in the field is a mode. A plain
string or number that's only a table's key isn't a mode, so no row starts from it.

A table that's sliced, as in `slices.Contains(live[:], m)`, or handed to a helper, even one of your own that
only reads it, isn't fixed. Nor is one that's exported, written, pointed at or handed to other code, even in
part. Handing on a plain copy, such as an array of modes, does no harm. A table that isn't fixed doesn't
narrow. If the mode looks it up, or is compared with or given one of its entries, it gets this note, which
doesn't change the exit code:
```text
stat.go:21: this table may be changed, so it doesn't narrow the modes
```

**An error** from one of the package's helpers narrows where it's compared with `nil`, also after it's been
kept in a local variable, passed on or wrapped. A mode that's returned beside it stays with it.
```go
if err := t.need(Idle); err != nil { return err }
if next, err := t.plan(); err == nil { t.mode = next }
```
These are never nil: a result of the standard `errors.New` or `fmt.Errorf`, a struct literal or its address,
and a package-level variable that's declared as one of those, if the package never assigns it or takes its
address. Any other error may be nil or not. `errors.Is` and `err == ErrBusy` don't narrow.

**A stored test** is a local `bool` that holds a known guard, as in `running := idle || t.mode == Heating`.
A `bool` or an error doesn't narrow if it's kept in a field, or if a closure or a pointer may change it.

**Where extra rows are still left:**
- A closure knows nothing of the tests, errors and entries that it captures.
- A loop over a map, or over more than 128 entries, is taken to visit any of them and to stop after any. So
  is a loop that counts its own index. The code after it isn't narrowed by the entries that didn't match.
- If more than about seven stored tests, errors and entries are in use at once, and they vary apart from the
  mode, each still narrows by itself, but what they say together may be lost.
- Testing a copy of a value that isn't known, as after `next := m`, doesn't narrow the original.

## Several controllers
If a `Plant` has `heater, fan Unit`, then `Unit.mode` and `mode` mean every unit, and `Plant.heater.mode`
means the heater. Its table leaves out what's written through `fan`, or in a helper that's called on `fan`,
and overwriting only the fan. Embedded fields work the same way, as in `Heater.mode`. A constant of the
field's own type is a mode whichever controller uses it.

**The limit:** where the code doesn't show which controller is meant, the assignment counts. That's so in an
exported method of `Unit`, and of `heater, fan *Unit`, which may point to one unit. Such a row may really be
the fan's, and so may be called forbidden or hide a fault of the heater's. If another field holds a `Unit`
in any form, its line gets this note, which doesn't change the exit code:
```text
plant.go:27: this may change another controller than the one named, but it counts
```

## What's proved and what's tested
The Go code in goflow/ uses go/parser and go/types to turn the package into flow graphs, which hold its tests
and assignments of the mode. The Stet code in src/ tracks the modes through those graphs, and does the rest.

The proofs start from the graphs and the design as they were read. Reading them is only tested, and that
includes finding the assignments and guards, following tables, errors and stored tests, and telling controllers
apart. So a clean verdict doesn't prove that the Go code meets the design, and REVIEWS.md has cases where it
doesn't. That the printed report shows each row and finding is only tested too.

**Proved,** whenever the command finishes:
- Each assignment that a run through the graphs can make, from one listed mode to another, has a row with those
  two modes, its line and its calls. So a listed mode is never hidden between two assignments. The row only
  has conditions that the run has passed.
- Each row cites an assignment in the graphs, with two modes that tracking found there. It isn't proved that
  any run makes that transition, so the table may have extra rows.
- The listed modes are the constants that the Go code found, in order. One that only reaches the field through
  a variable is listed exactly when tracking finds it stored in a controller. That tracking finds each of
  those is only tested.
- A row is forbidden exactly when it changes the mode in a way that the design doesn't allow, and a
  transition is missing exactly when the design allows it and no row has it.
- A mode has no way out exactly when no row leads from it to another.
- Against a design, the verdict is clean exactly when nothing is forbidden or missing, the code has all of
  the design's modes, and each mode has a way out or is final. With no design, it's clean exactly when each
  mode has a way out.
- The command exits with 0 if the verdict is clean, and with 1 if it isn't. It gives no verdict, and exits with
  2, if reading a file fails, the package or the design is refused, or there are no modes.
- Given the same graphs and design, `--brief` doesn't change the findings, the notes or the exit code.
- Folding keeps a row for each change of mode and each line that makes it. A row with no repeat is unchanged.
  A folded one has the number of its ways, and exactly the conditions whose printed text all of them share.
  Different conditions can print alike, since a literal is shortened, as in `[]int{…}`. Splitting a guard at
  `&&` is only tested, and so is showing rows and conditions in order and once each.

**Checked on every run:** the search for the conditions on the way to each step isn't proved. Its answer
is checked against the graph, and the command panics if that fails. The proof about conditions rests on
that check.

**Only tested:**

| What | How |
|-|-|
| The graphs and constants match the Go code, with its lines, calls and conditions | test/real_runs.py runs random Go packages. Each transition that happens needs a row with its line, its calls and conditions that really held. The packages vary their modes, files and layout, and overwrite controllers, point at the field and call back through an import |
| Known guards rule modes out | test/known_guards.py draws packages for each kind, with tables, errors and stored tests among them, and runs them on all their inputs. The table has to be exactly what happens. Where kinds, aliases and calls are mixed, extra rows are only bounded by a ratio |
| No real transition loses its row to a table, an error or a stored test | test/real_runs.py also runs random packages that mix the three, and that change a table or clear an error as they run |
| Which tables are fixed, and which errors and bools narrow | src/changeable.tests crosses the ways to reach a table's part with the ways to change it. src/lookups.tests, src/errors.tests and src/stored.tests have the other forms |
| A guard is dropped when the mode may have changed | test/hidden_changes.py runs packages with one indirect change each: by a callback that has travelled, an interface, a function value, a type that depends on an import, a loop's body, a recovered panic or a changed key. A harmless callback has to keep the guard |
| A guard is only cancelled by what runs before its assignment | test/moved_controllers.py runs packages that change a pointer or an index before, inside or after a setter. The table has to be exactly what happens. src/places.tests has loops, copies and local indexes |
| Which calls decode into the controller | src/decoders.tests crosses the ways to come by a function with the ways to come by a controller |
| Modes and guards survive a type that depends on an import | src/lost.tests crosses the ways to declare such a variable with its uses |
| A file is refused if its package has another | src/main.tests compares its verdict with its folder's, for each kind of file beside it |
| The named controller is told from others, and the note says where it can't be | test/other_controllers.py runs packages that hold a heater and a fan in each pair of forms. Each real change of the heater needs a row. Where no pointer can join the two, deleting the fan's code mustn't change the report. src/owners.tests has the rarer cases |
| Filling a map of controllers is seen | src/machine.tests crosses the calls with the types of map and element, and compares each with a loop |
| Which constants are modes | src/machine.tests and src/owners.tests cross the ways to choose, check, compare and store one |
| No condition on the way is left out | src/guards.tests compares drawn graphs with a plain search |
| Reading the design, and the report's text | src/main.tests takes drawn designs from their text to the report and the exit code |
| The brief table | src/folding.tests compares drawn rows with a plain model, src/conditions.tests splits guards with brackets, quotes and sends, and src/brief.tests has whole reports. test/real_runs.py checks that a folded row's conditions really held, and that nothing else in the report changes |
| Tracking ends, and large packages work | test/large.py checks whole tables of up to 30,000 assignments, and lookup tables of 3,000 rules |
| Choosing the files, passing the options on, accepting good input and refusing bad Go, the notes, and goroutines, locks, channels, type switches and generic controllers | Written examples |

Give any of the first five scripts `COUNT FIRST_SEED` to search further. Run it in an empty folder, with
the built command's path in `PROGRAM`.
