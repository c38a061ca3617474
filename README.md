# statemap

statemap checks that a controller written in Go changes its mode only as its design allows.

A thermostat's design may say that heating has to pass through idle before cooling, while its code assigns the mode in
thirty places. You give statemap the package and the field that holds the mode. It prints each transition that the code
can make, with its line and its conditions. Then it lists the transitions that the design forbids, those that the design
has and the code lacks, and the modes with no way out.

## Running it
You need Stet, Go 1.23 or later and a C compiler. From the top of this project, build the command and run it on the
example, which is a thermostat that has drifted from its design:

```sh
stet build
tmp/main example Thermostat.mode --design example/design.txt
```
```text
Modes: 5
  Off
  Idle
  Heating
  Cooling
  Fault

Transitions: 13
  Off      -> Idle     thermostat.go:64                       when t.mode == Off
  Idle     -> Off      thermostat.go:66                       when t.mode != Off && t.isRunning()
  Idle     -> Heating  thermostat.go:30                       when t.mode == Idle && temp < t.low
  Idle     -> Cooling  thermostat.go:72 via thermostat.go:32  when t.mode == Idle && !(temp < t.low) && temp > t.high
  Idle     -> Cooling  thermostat.go:72 via thermostat.go:39  when t.mode == Heating && !(temp > 60) && temp > t.high
  Idle     -> Cooling  thermostat.go:72 via thermostat.go:54  when t.isRunning()
  Heating  -> Off      thermostat.go:66                       when t.mode != Off && t.isRunning()
  Heating  -> Idle     thermostat.go:38                       when t.mode == Heating && !(temp > 60) && temp > t.high
  Heating  -> Cooling  thermostat.go:72 via thermostat.go:54  when t.isRunning()
  Heating  -> Fault    thermostat.go:36                       when t.mode == Heating && temp > 60
  Cooling  -> Off      thermostat.go:66                       when t.mode != Off && t.isRunning()
  Cooling  -> Idle     thermostat.go:43                       when t.mode == Cooling && temp <= t.high
  Cooling  -> Cooling  thermostat.go:72 via thermostat.go:54  when t.isRunning()

Forbidden transitions: 1
  Heating  -> Cooling  thermostat.go:72 via thermostat.go:54  when t.isRunning()

Missing transitions: 1
  Fault -> Off

Modes with no way out: 1
  Fault
```

Each row cites the assignment, and after `via` the calls that lead to it. So the forbidden row says that the call on
line 54 can go straight from heating to cooling, by the assignment on line 72. Each condition held when it was tested,
which may be before an earlier assignment. If the report ends with notes, read them, since they say where the table may
have extra rows.

The command exits with 0 if it finds no fault, with 1 if it finds any, as it does here, and with 2 if it can't
understand its input. If you move the program, keep the folder `main.foreign` beside it.

To check your own code, give the package's folder, or its only file, and then the field. Write the design as a text file
of lines like these:
```text
Idle -> Heating, Cooling   # either side may be a list
* -> Off                   # from every other mode
final Fault                # is meant to have no way out
```
Without `--design` you get the table and the modes with no way out. `--tag TAG` sets a build tag, `--exclude numModes`
leaves out a constant that isn't a mode, and `--brief` shortens the table.

**The files that it reads** are the design and the `.go` files directly in the package's folder, apart from `_test.go`
files and those whose names start with `.` or `_`. If you name one file, it also reads those beside it, to see whether
they're in the same package. It doesn't read imports, `go.mod` or other folders, it never runs your code, and it writes
no file.

## What's proved and what's only tested
The command works in two halves. Go code in goflow/ turns your package into flow graphs, which hold its tests and
assignments of the mode. Stet code in src/ then tracks the modes through those graphs, and compares the result with the
design.

The second half is mostly proved: the table has each transition between listed modes that the graphs allow, and the
findings and the exit code follow from the table and the design. **The first half is only tested.** That includes
finding the assignments and guards, following lookup tables, errors and stored tests, and telling controllers apart. So
a clean verdict doesn't prove that your code meets its design, and "Known limits" has cases where it doesn't. Reading
the design is only tested too, and so is printing each row and finding. "How it's tested", at the end, says how.

**Proved,** whenever the command finishes:
- Each assignment that a run through the graphs can make, from one listed mode to another, has a row with those
  two modes, its line and its calls. So a listed mode is never hidden between two assignments. The row only
  has conditions that the run has passed.
- Each row cites an assignment in the graphs, with two modes that tracking found there. It isn't proved that
  any run makes that transition, so the table may have extra rows.
- The listed modes are the constants that the Go code found, in order. One that only reaches the field through
  a variable is listed exactly when tracking finds it stored in a controller. That tracking finds each of
  those is only tested.
- A row is forbidden exactly when it changes the mode in a way that the design doesn't allow, and a
  transition is missing exactly when the design allows it and no row has it.
- A mode has no way out exactly when no row leads from it to another.
- Against a design, the verdict is clean exactly when nothing is forbidden or missing, the code has all of
  the design's modes, and each mode has a way out or is final. With no design, it's clean exactly when each
  mode has a way out.
- The command exits with 0 if the verdict is clean, and with 1 if it isn't. It gives no verdict, and exits with
  2, if reading a file fails, the package or the design is refused, or there are no modes.
- Given the same graphs and design, `--brief` doesn't change the findings, the notes or the exit code.
- Folding keeps a row for each change of mode and each line that makes it. A row with no repeat is unchanged.
  A folded one has the number of its ways, and exactly the conditions whose printed text all of them share.
  Different conditions can print alike, since a literal is shortened, as in `[]int{…}`. Splitting a guard at
  `&&` is only tested, and so is showing rows and conditions in order and once each.

**Checked on every run:** the search for the conditions on the way to each step isn't proved. Its answer
is checked against the graph, and the command panics if that fails. The proof about conditions rests on
that check.

## Known limits

**These can give faulty code exit 0, because a row is lost.** None gets a note unless it says so.
- Overwriting or decoding an array of controllers isn't seen if its length is imported, as in `[time.Saturday + 1]T`.
- Setting a global pointer that the field starts with isn't seen, as in `stat = &T{mode: Cooling}` for `stat.mode`.
- If the field's struct has no name, a write isn't seen where that type is spelled again, as in `*struct{ mode Mode }`.
- `p.zones = append(p.zones[:0], T{mode: Cooling})` overwrites a controller, but has no row.
- An import that overwrites a controller, as `hw.Set(t, T{})` may, isn't seen unless it's a decoder, `maps.Copy` or
  `maps.Insert`.
- A decoder that doesn't go by a decoder's name isn't seen, as in `conn.ReadJSON(t)`.
- Decoding into an `any` that only outside code fills isn't seen, as in `json.Unmarshal(b, ctx.Value(k))`.
- Decoding into `hw.Same(v)` isn't seen if the code also uses `v.Mode`, where `v` is an imported value that one of your
  exported methods made from the controller.
- Writes by `reflect` or `unsafe` aren't seen. The import gets a note.
- `fmt.Appendf(b[:0], …)` counts as printing, so a guard on `zones[b[0]]` outlasts it, and a row is lost.
- Other goroutines are assumed to interfere only at locks and channels, so a guard outlasts `time.Sleep`.
- Outside code is assumed to reach the controller, or an index, only through a call's arguments or receiver.
- A guard outlasts an exported hook such as `t.OnIdle()`, though another package may have set that to `t.Heat`.
- A guard outlasts a callback that an import keeps or wraps, as in `bus.Publish()` after `bus.Subscribe(t.Reset)`, or
  `w.Fire()` after `w := hw.Wrap(t.Reset)`.
- A guard outlasts a callback that's handed to an import as a map's key.
- Outside code is assumed to leave the package's error variables alone, even if they're exported.

**These can give it exit 0, because a mode isn't listed,** so entering it isn't forbidden. They only affect a
constant that isn't declared with the field's own type, and there's only the "isn't known" note.
- A constant is missed if it goes by another field, as in `t.next = "fault"` and a later `t.mode = t.next`.
- A constant is missed if its setter assigns inside a closure, as in `t.locked(func() { t.mode = m })`.
- A constant is missed if a setter passes it to itself, as in a recursive `t.set("fault")`.
- A constant is missed if it goes through an import, as in `t.mode = cmp.Or(m, "fault")`.
- A constant is missed if it's only a bound, as in `if m >= Idle && m <= Fault { t.mode = m }` or `t.mode >= Fault`.
- A constant is missed if it only arrives through an exported setter, as the untyped `Cooling` may in
  `const ( Idle Mode = "idle"; Cooling = "cooling" )`.

**These can give it exit 0, because an extra row hides a missing transition or gives a mode a way out.** Such a row can
also be called forbidden, and fail correct code. Most get no note.
- An assignment to a copy counts, as in `func (t T) Stop()` or `for _, z := range p.zones { z.mode = Idle }`.
- An unexported function that nothing calls counts, from every mode.
- A guard doesn't pass between a local alias and its place, as in `h := &p.h; if h.mode == Heating { p.h.mode = Idle }`.
- A test of `z.mode` doesn't guard `zs[i].mode` in `for i, z := range zs`.
- A guard on an element doesn't narrow if its index calls a function, as in `p.zones[p.current()]`.
- A guard that's cancelled because its index may change gets no note.
- A caller's guard that's cancelled before a setter's assignment gets no note, if the controller is behind a pointer
  field, a slice, a map or a global pointer, and the setter may point that elsewhere, as it may by a send or a lock.
- A guard on a controller whose type an import hides, as `slices.Clone` does, doesn't pass through a helper or a local
  copy, and an outside call or a write to an element may cancel it.
- A test that goes through a conversion doesn't narrow, and nor does `<` or `>` with a constant that isn't a mode.
- A test of bits, as in `t.mode&Heating != 0`, doesn't narrow.
- A search of a literal, as in `slices.Contains([]Mode{Heating}, t.mode)`, doesn't narrow.
- A predicate doesn't narrow if it's variadic, generic or a local closure.
- A `*log.Logger`'s `Fatalf` isn't known to stop the program, so a test that ends in it doesn't narrow.
- A deferred outside call such as `defer slog.Debug("checked")` stops its function's error from narrowing.
- `errors.Is` and `err == ErrBusy` don't narrow.
- A table doesn't narrow if it's sliced, or handed to a helper that only reads it. That gets a note.
- A table doesn't narrow a struct parameter's field, as in `if allowed[t.mode][r.to] { t.mode = r.to }`.
- A closure knows nothing of the tests, errors and entries that it captures.
- A loop over a map, over more than 128 entries or by its own index is taken to visit any entries and to stop after any,
  so the code after it isn't narrowed by those that didn't match.
- If more than about seven stored tests, errors and entries are in use at once, and they vary apart from the mode, each
  still narrows by itself, but what they say together may be lost.
- Testing a copy of a value that isn't known, as after `next := m`, doesn't narrow the original.
- An assignment counts for the named controller wherever the code doesn't show that it's another's. That gets a note.
- `heater.mode` for `var heater, fan T`, and `Heater.mode` for `type Heater T; type Fan T`, have the fan's rows too.

**These fail or stop correct code.**
- A supplied hook such as `Publish func(string, any) error` counts as a decoder, so it has every transition.
- An imported struct's field counts as the controller's if it has the same name, as a `tar.Header`'s `Mode` may.
- If `String` has a `*Mode` receiver, `t.mode.String()` counts as every transition.
- A constant loses its name in a conversion, as in `int32(Idle)`, `string(Heating)` or an untyped constant's
  `Mode(Heating)`, so the design's name for it doesn't match.
- Two local constants of one name and different values are two modes that are both shown by that name.
- The design line `Idle, Heating -> Heating, Idle` asks for `Heating -> Heating` too, which is then missing.
- Valid Go is refused as if it were wrong when it needs an import's type, as `v < lo` does for a `cmp.Ordered`, or
  `Delay(5)` for `type Delay time.Duration`.

**These mislead or are slow.**
- A literal in a condition is shortened, as in `[]int{…}`, so `--brief` can take two different conditions for one.
- A row can seem to contradict itself, by such literals or by tests made at different times.
- `--brief` does little for code that assigns the mode on many different lines, since those don't fold together.
- A plain `int` field can be slow, above all beside lookup tables. One in 134 KB of Go's library took 92 s and 3.9 GB.

## What the table means
The modes are the constants of the field's own type, and any others that it's given or tested for.

The table errs toward too many rows. An assignment with no known guard counts as possible from every mode, and a value
that isn't known counts as every mode.

A run may start in a value that is no mode, such as a zero that has no name. No row starts from that value,
but it explains some others: the `default` of a switch on every mode can still run, and so can what follows
it.

Known guards are comparisons and switches on the field, on a local copy of it, or inside the package's own predicates,
getters and setters. So are the lookup tables, returned errors and stored tests below. Any other test is shown, but
doesn't narrow the modes.

The controller may be an element. Its index may be made of variables, fields, elements, arithmetic, conversions and
`len`, as in `p.zones[p.cur]`. The guard holds until the index may change.

Imports aren't read, so the type of what they return is only known from an assertion, an `atomic.Pointer`, or a loop
over `All`, `Backward`, `Keys` or `Values` of `slices` or `maps`. A comparison also narrows any other controller that
they put in a variable.

A single file is refused if naming its folder would read another file of the same package. Tests, other packages' files
and those that build constraints leave out don't count.

## A brief table
Each chain of calls gets a row of its own. With `--brief`, the rows under "Transitions" that have the same two modes and
assignment fold into one, which stands where the first of them stood. The example's three rows from Idle to Cooling
become this one:
```text
  Idle     -> Cooling  thermostat.go:72 (3 ways)
```
It says how many rows it stands for, and has the conditions that all of them have, in the first one's order. Here they
share none. Conditions are compared by their text, between one `&&` and the next, and one in parentheses counts as a
whole. A row with no repeat keeps its calls and conditions, and the heading counts the rows shown.

Assignments on different lines don't fold together, so each line that makes a change is still cited. The
other sections and the exit code stay as they are, and "Forbidden transitions" has every row in full.

## Decoders
If the field is exported, giving the controller to a decoder counts as every transition, with a note. **A decoder
is outside code that goes by a decoder's name:** `Read`, or one that starts with `unmarshal` or `decode` in either
case. That may be its own name, however far it has been passed, or the one that it's called by.

A function that another package passes in, sets or returns has no name here but its variable's. It's also a decoder
if its type is `func(…, any) error`, unless it arrives under a name that starts with `marshal` or `encode`. So
`parse := json.Unmarshal` and the parameter of `UnmarshalYAML` are decoders, but `conn.ReadJSON` and a hook of type
`func(*T)` aren't.

What an import hands back is taken for the controller if the code gives it that type, as `ctx.Value(k).(*T)` and
`atomic.Pointer[T]` do, or if a function may have made it from one, as in `cmp.Or(t, spare)`.

## Lookup tables, returned errors and stored tests
These may be combined, and may pass through the package's helpers. Each only tells of the mode when it was
made. Later assignments still count, and whatever cancels a guard cancels these. A test of another
controller tells nothing about the named one.

**A table** is a package-level variable that's declared with a map, array or slice literal. Its constants
and nested literals are known, and any other part isn't. It's *fixed* if it's unexported and only read, by
indexing, `len`, `range`, `slices.Contains` or a comparison with `nil`, also through local variables.
```go
if allowed[t.mode][m] { t.mode = m }
if _, ok := edges[edge{t.mode, m}]; ok { t.mode = m }
if slices.Contains(next[t.mode], m) { t.mode = m }
t.mode = on[t.mode][event]
for _, r := range rules { if r.from == t.mode { t.mode = r.to } }
```
A key that isn't known may pick any entry, or none. A key that a map lacks gives zero, which may be a mode,
and an index out of range panics. A constant that a fixed table can store in the field is a mode. A plain
string or number that's only a table's key isn't a mode, so no row starts from it.

A table that's sliced, as in `slices.Contains(live[:], m)`, or handed to a helper, even one of your own that
only reads it, isn't fixed. Nor is one that's exported, written, pointed at or handed to other code, even in
part. Handing on a plain copy, such as an array of modes, does no harm. A table that isn't fixed doesn't
narrow. If the mode looks it up, or is compared with or given one of its entries, it gets this note, which
doesn't change the exit code:
```text
stat.go:21: this table may be changed, so it doesn't narrow the modes
```

**An error** from one of the package's helpers narrows where it's compared with `nil`, also after it's been
kept in a local variable, passed on or wrapped. A mode that's returned beside it stays with it.
```go
if err := t.need(Idle); err != nil { return err }
if next, err := t.plan(); err == nil { t.mode = next }
```
These are never nil: a result of the standard `errors.New` or `fmt.Errorf`, a struct literal or its address,
and a package-level variable that's declared as one of those, if the package never assigns it or takes its
address. Any other error may be nil or not.

**A stored test** is a local `bool` that holds a known guard, as in `running := idle || t.mode == Heating`.
A `bool` or an error doesn't narrow if it's kept in a field, or if a closure or a pointer may change it.

## Several controllers
If a `Plant` has `heater, fan Unit`, then `Unit.mode` and `mode` mean every unit, and `Plant.heater.mode`
means the heater. Its table leaves out what's written through `fan`, or in a helper that's called on `fan`,
and overwriting only the fan. Embedded fields work the same way, as in `Heater.mode`. A constant of the
field's own type is a mode whichever controller uses it.

Where the code doesn't show which controller is meant, the assignment counts. That's so in an exported method of `Unit`,
and of `heater, fan *Unit`, which may point to one unit. If another field holds a `Unit` in any form, its line gets this
note, which doesn't change the exit code:
```text
plant.go:27: this may change another controller than the one named, but it counts
```

## How it's tested
To change the program, start with src/main.stet for the Stet half, and goflow/doc.go for the Go half. NOTES.md has the
rules that must always hold, and the finest ones. `stet prove` checks the proofs, and `stet test --scripts` runs all of
these tests.

| What | How |
|-|-|
| The graphs and constants match the Go code, with its lines, calls and conditions | test/real_runs.py runs random Go packages. Each transition that happens needs a row with its line, its calls and conditions that really held. The packages vary their modes, files and layout, and overwrite controllers, point at the field and call back through an import |
| Known guards rule modes out | test/known_guards.py draws packages for each kind, with tables, errors and stored tests among them, and runs them on all their inputs. The table has to be exactly what happens. Where kinds, aliases and calls are mixed, extra rows are only bounded by a ratio |
| No real transition loses its row to a table, an error or a stored test | test/real_runs.py also runs random packages that mix the three, and that change a table or clear an error as they run |
| Which tables are fixed, and which errors and bools narrow | src/changeable.tests crosses the ways to reach a table's part with the ways to change it. src/lookups.tests, src/errors.tests and src/stored.tests have the other forms |
| A guard is dropped when the mode may have changed | test/hidden_changes.py runs packages with one indirect change each: by a callback that has travelled, an interface, a function value, a type that depends on an import, a loop's body, a recovered panic or a changed key. A harmless callback has to keep the guard. src/cancelling.tests has the forms one by one |
| A guard is only cancelled by what runs before its assignment | test/moved_controllers.py runs packages that change a pointer or an index before, inside or after a setter. The table has to be exactly what happens. src/places.tests has loops, copies and local indexes |
| Which calls decode into the controller | src/decoders.tests crosses the ways to come by a function with the ways to come by a controller |
| Modes and guards survive a type that depends on an import | src/lost.tests crosses the ways to declare such a variable with its uses |
| A file is refused if its package has another | src/main.tests compares its verdict with its folder's, for each kind of file beside it |
| The named controller is told from others, and the note says where it can't be | test/other_controllers.py runs packages that hold a heater and a fan in each pair of forms. Each real change of the heater needs a row. Where no pointer can join the two, deleting the fan's code mustn't change the report. src/owners.tests has the rarer cases |
| Filling a map of controllers is seen | src/overwrites.tests crosses the calls with the types of map and element, and compares each with a loop |
| Which constants are modes | src/modes.tests and src/owners.tests cross the ways to choose, check, compare and store one |
| No condition on the way is left out | src/guards.tests compares drawn graphs with a plain search |
| Reading the design, and the report's text | src/main.tests takes drawn designs from their text to the report and the exit code |
| The brief table | src/folding.tests compares drawn rows with a plain model, src/conditions.tests splits guards with brackets, quotes and sends, and src/brief.tests has whole reports. test/real_runs.py checks that a folded row's conditions really held, and that nothing else in the report changes |
| Tracking ends, and large packages work | test/large.py checks whole tables of up to 30,000 assignments, and lookup tables of 3,000 rules |
| The example's report and its brief row, as this file shows them | test/run.sh compares them with what the command prints |
| Choosing the files, passing the options on, accepting good input and refusing bad Go, the notes, and goroutines, locks, channels, type switches and generic controllers | Written examples |

Give any of the first five scripts `COUNT FIRST_SEED` to search further. Run it in an empty folder, with
the built command's path in `PROGRAM`.
