# Reviews
Still open: bugs 5 and 6 of the first review, and bugs 1, 4, 5 and 8 of the second, with the local alias in its bug 3.

## 2027-01-08, at 66745eb
I read the code, and ran the built command on about 50 small packages that Go compiles. They had tables,
errors, stored tests, decoders, several controllers, values from imports, and `--brief`. I also tried links,
files cut short, a file twice, a package inside another, a piped design, one with a BOM and CRLF, and a report
as the design. Nothing panicked. 300 modes took 0.5 s, 120 rules fired from 200 places 11 s, and two nested
loops over those rules 16 s.

Unless a case says otherwise, the command is `tmp/main . T.mode --design d.txt`, with these and the imports:
```go
type Mode int
const ( Idle Mode = iota; Heating; Cooling )
type T struct{ mode Mode }
```
```text
Idle -> Heating, Cooling
* -> Idle
```

### Bugs, worst first
**1. Some decoding into the controller has no row and no note, so forbidden code passes.** Here the field is
exported, as `T.Mode`.
```go
func (t *T) Set(m Mode) { if t.Mode == Idle || m == Idle { t.Mode = m } }
func (t *T) Load(b []byte) error { parse := json.Unmarshal; return parse(b, t) }
```
- Right: `Heating -> Cooling` and `Cooling -> Heating` are forbidden, and it exits with 1, as it does for
  `json.Unmarshal(b, t)`. NOTES.md has rule 1, and says that decoding into an exported field counts as every
  transition. In a real run, loading `{"Mode":2}` took Heating to Cooling.
- Got: nothing about `Load`, "Forbidden transitions: none", and exit 0. Each of these in its place does the same:
```go
func (t *T) UnmarshalYAML(unmarshal func(any) error) error { type plain T; return unmarshal((*plain)(t)) }
func Load(ctx context.Context, b []byte) error { t := ctx.Value("stat").(*T); return json.Unmarshal(b, t) }
var live atomic.Pointer[T]; func Load(b []byte) error { return json.Unmarshal(b, live.Load()) }
```

**2. A plain comparison on the field is ignored with no note, which hides a mode with no way out.**
```go
type Plant struct{ zones []T; cur int }
func (t *T) Start(hot bool) { if t.mode != Idle { return }; if hot { t.mode = Cooling } else { t.mode = Heating } }
func (p *Plant) Stop() { if p.zones[p.cur].mode == Heating { p.zones[p.cur].mode = Idle } }
```
- Right: `Cooling -> Idle` is missing, Cooling has no way out, and it exits with 1, as it does with `i := p.cur`
  for the index. README.md calls a comparison on the field a known guard, and nothing runs between this one and
  its assignment. It sends the reader to the notes for extra rows, and doesn't list this limit.
- Got: the row `Cooling -> Idle  when p.zones[p.cur].mode == Heating`, no finding, no note, and exit 0.
- The guard is also lost without a note on `p.zones[e.Zone].mode`, and on `t.mode` after
  `t := ctx.Value("k").(*T)` or in `for _, t := range slices.Backward(all)`.

**3. A mode is lost if its variable was declared from an imported call.** Here `mode` is a `string`, and the
design is `idle -> heating` and `heating -> idle`.
```go
func (t *T) Command(s string) { cmd := strings.ToLower(s); if cmd == "cooling" { t.mode = cmd } }
func (t *T) Tick() { if t.mode == "idle" { t.mode = "heating" } else { t.mode = "idle" } }
```
- Right: `"cooling"` is a mode, three transitions are forbidden, and it exits with 1, as it does for the same
  program written with `var cmd string = strings.ToLower(s)` (rule 1). A real run went from heating to cooling.
- Got: two modes, "Forbidden transitions: none", and exit 0. The one note says that the value counts as every mode.

**4. A fixed table doesn't narrow some local variables, so correct code fails.**
```go
var allowed = map[Mode]map[Mode]bool{Idle: {Heating: true, Cooling: true}, Heating: {Idle: true}, Cooling: {Idle: true}}
func (t *T) Set(s string) { n, _ := strconv.Atoi(s); m := Mode(n); if allowed[t.mode][m] { t.mode = m } }
```
- Right: four rows and exit 0, as with `var m Mode = Mode(n)`. This is README.md's first form of table (rule 11).
- Got: all nine rows, two of them forbidden, the "isn't known" note, and exit 1. So does the `m` of
  `switch m := v.(type) { case Mode: … }`, in a package with no imports.

**5. An imported struct's field of the same name counts as the controller's.** Take `T.Mode` and `Set` from bug 1.
```go
func Header() *tar.Header { h := &tar.Header{}; h.Mode = 0o644; return h }
```
- Right: no row for this line, and exit 0, since a `tar.Header` isn't a `T`.
- Got: nine rows cite it, two of them are forbidden, and it exits with 1.

**6. `--brief` takes different conditions for a shared one.** Run with `--brief` and no design.
```go
func (t *T) heat() { t.mode = Heating }
func (t *T) A(day int) { if slices.Contains([]int{6, 7}, day) { t.heat() } }
func (t *T) B(day int) { if slices.Contains([]int{1, 2}, day) { t.heat() } }
```
- Right: `(2 ways)` with no `when`, since each way lacks the other's condition (rule 13).
- Got: `(2 ways)  when slices.Contains([]int{…}, day)`.

### For the owner to decide
I saw each of these. Most are named in README.md or NOTES.md, but each could hurt a user.

These exit with 0 on faulty code:
- Naming one file of a package that has several reads just that file. Another file's forbidden transitions get no
  row and no note.
- `func (t T) Stop() { t.mode = Idle }` only changes a copy, but counts as every mode's way out, with no note.
- With a `string` field, `t.next = "fault"` and a later `t.mode = t.next` don't make `"fault"` a mode, so entering
  it isn't forbidden. There's only the "isn't known" note.
- `c.ReadJSON(t)` has no row or note, though the field is exported. Nothing says which calls count as decoders.
- A guard outlasts `time.Sleep` while a goroutine may set the mode, and a call of an exported hook such as
  `t.OnIdle()`, which its user may have set to `t.Heat`. Neither has a note.

These give rows that mislead:
- `heater.mode` is accepted for `var heater, fan T`, and `Heater.mode` for `type Heater T; type Fan T`. Both tables
  have the fan's transitions, without the note about another controller.
- `if allowed[t.mode][r.to] { t.mode = r.to }`, where `r` is a struct parameter, gives every transition, with a note.
- A variadic predicate, as in `t.in(Idle)`, doesn't narrow. Nor does a test of `z.mode` before setting `zs[i].mode`
  in `for i, z := range zs`. Neither has a note.
- A row can seem to contradict itself, as in `!slices.Contains([]int{…}, day) && slices.Contains([]int{…}, day)`, or
  `t.mode != m && !t.is(Heating) && t.mode == m && t.is(Idle)`.
- `--brief` doesn't fold assignments on different lines, though the ticket asks for each change of mode once. So it
  does little for SPEC.md's controller, which assigns the mode in thirty places. This is NOTES.md's open question.

## 2027-01-08, a second review, at fd05eda
I read the code, and ran the built command on about 120 small packages that Go compiles. They had setters,
aliases, overwrites, callbacks, generics, plain `int` and `string` fields, converted constants, `--exclude`, and odd
names in the design. I also ran it on about 800 fields of Go's own library and tools, looking only for panics,
refusals and slowness. Nothing panicked. The first review's bugs aren't repeated here.

The command, the design, `Mode` and `T` are as above. Each case but 6 also has `Start`, and cases 1, 4, 5, 7 and 8
have `Stop`:
```go
func (t *T) Start(hot bool) { if t.mode != Idle { return }; if hot { t.mode = Cooling } else { t.mode = Heating } }
func (t *T) Stop() { t.mode = Idle }
```

### Bugs, worst first
**1. Overwriting an array of controllers has no row and no note, if its length uses an imported constant.**
```go
type Plant struct{ zones [time.Saturday + 1]T }
func (p *Plant) Restore(saved *Plant) { *p = *saved }
```
- Right: `Heating -> Cooling` and `Cooling -> Heating` are forbidden, and it exits with 1, as it does for `[7]T`
  (rule 1). Or else the package is refused (rule 7). A real run took a zone from Heating to Cooling.
- Got: nothing about `Restore`, and exit 0. So it is for `p.zones = saved.zones`, and for `json.Unmarshal(b, p)`
  where both fields are exported.

**2. A send that comes after a setter's assignment cancels the caller's guard, with no note.**
```go
type Plant struct{ heater *T }
var events = make(chan Mode, 8)
func (t *T) set(m Mode) { t.mode = m; events <- m }
func (p *Plant) Stop() { if p.heater.mode == Heating { p.heater.set(Idle) } }
```
- Right: `Cooling -> Idle` is missing, Cooling has no way out, and it exits with 1, as it does without the send, or
  with `h := p.heater`. Nothing runs between this known guard and its assignment.
- Got: the row `Cooling -> Idle  when p.heater.mode == Heating`, no finding, no note, and exit 0.
- It also fails correct code. `if p.heater.mode == Idle { p.heater.set(Cooling) }` gets a forbidden
  `Heating -> Cooling`.
- The guard is lost on a package's `var stat = &T{}` too, whether the setter ends with a send or with a hook such
  as `t.on(t)`.

**3. A guard is lost with no note when a wrapper that points to the controller is passed by value.**
```go
type Panel struct{ t *T }
func (p Panel) set(m Mode) { p.t.mode = m }
func (p Panel) Stop() { if p.t.mode == Heating { p.set(Idle) } }
```
- Right: as in bug 2, which is what it gives with `*Panel` receivers.
- Got: the row `Cooling -> Idle  when p.t.mode == Heating`, no finding, no note, and exit 0.
- So does `h := &p.h; if h.mode == Heating { p.h.mode = Idle }`, where the field `h` is a `T`.

**4. Setting the pointer that FIELD starts with has no row and no note.** Here FIELD is `stat.mode`.
```go
var stat = &T{}
func Cool() { stat = &T{mode: Cooling} }
```
- Right: `Heating -> Cooling` is forbidden, and it exits with 1, as it does for `Plant.stat.mode`, and for
  `stat.mode` with `var stat = T{}`. NOTES.md says that setting a pointer that FIELD goes through is a transition.
  Or else that FIELD is refused. In a real run, `stat.mode` went from Heating to Cooling.
- Got: nothing about `Cool`, and exit 0.

**5. An assignment has no row and no note if the field's struct has no name, and its type is written out again.**
Here FIELD is `T.state.mode`, and `Start` and `Stop` use `t.state.mode`.
```go
type T struct{ state struct{ mode Mode } }
func cool(s *struct{ mode Mode }) { s.mode = Cooling }
func (t *T) Cool() { cool(&t.state) }
```
- Right: `Heating -> Cooling` is forbidden, and it exits with 1, as it does once the struct has a name (rule 1). A
  real run made that transition.
- Got: nothing about `cool`, and exit 0.

**6. A constant that's passed to a setter isn't a mode, if the controller came from an imported call.** Here `mode`
is a `string`, and the design is `idle -> heating` and `heating -> idle`.
```go
func (t *T) Tick() { if t.mode == "idle" { t.mode = "heating" } else { t.mode = "idle" } }
func (t *T) set(m string) { t.mode = m }
func Trip(all map[string]*T) { for t := range maps.Values(all) { t.set("fault") } }
```
- Right: `"fault"` is a mode, three transitions are forbidden, and it exits with 1, as it does for
  `for _, t := range all`. README.md says that a constant that the field is given is a mode. A real run went from
  heating to fault.
- Got: two modes, no finding, and exit 0. The one note says that the value counts as every mode.

**7. A guard outlasts a call of `fmt` that's given the controller, and changes its mode.**
```go
func (t *T) Scan(s fmt.ScanState, r rune) error { if t.mode == Idle { t.mode = Heating }; return nil }
func (t *T) Cool(s string) { if t.mode == Idle { fmt.Sscan(s, t); t.mode = Cooling } }
```
- Right: `Heating -> Cooling` is forbidden, and it exits with 1 (rule 1). README.md lets outside code reach the
  controller through a call's arguments. A real run made that transition.
- Got: only `Idle -> Cooling` for that line, no note, and exit 0.

**8. A constant loses its name in a conversion, so correct code fails.** Here `mode` is an `int32`, and `Start` and
`Stop` have `int32(Idle)`, `int32(Heating)` and `int32(Cooling)`.
- Right: the modes are Idle, Heating and Cooling, and it exits with 0, since the code makes just the design's changes.
- Got: the modes `0`, `1` and `2`, four forbidden transitions, five missing ones, all three names under "Modes that
  only the design has", and exit 1.
- The name is also lost in `string(Heating)`, and in `Mode(Heating)` where `Heating` is untyped. With an `int` field,
  `const target = Heating` in one function and `const target = Cooling` in another give two modes named `target`.

### For the owner to decide
I saw each of these. They may be deliberate, but each could hurt a user.

These exit with 0 on faulty code:
- Bug 6's `"fault"` is also lost if the setter assigns inside a closure, as in `t.locked(func() { t.mode = m })`, if
  it calls itself with `t.set("fault")`, or in `t.mode = cmp.Or(m, "fault")`. There's only the "isn't known" note.
- With an `int` field, `if m >= Idle && m <= Fault { t.mode = m }` and `t.mode >= Fault` don't make `Fault` a mode.
  Nor is `Cooling` one in `const ( Idle Mode = "idle"; Heating = "heating"; Cooling = "cooling" )`, if it only
  arrives through an exported setter.
- In `if t.mode == Heating { t.mode = Idle }`, each of these in the guard's place gives Cooling a way out, with no
  note: `slices.Contains([]Mode{Heating}, t.mode)`, `t.mode&Heating != 0`, a generic `is(t.mode, Heating)`, a local
  closure `heating()`, and an earlier test that ends in a `*log.Logger`'s `Fatalf`.
- Adding `defer slog.Debug("checked")` to README.md's `t.need` stops its error from narrowing, with no note.
- An unexported `stop` that nothing calls counts as every mode's way out, with no note. So does
  `for _, z := range p.zones { z.mode = Idle }`, which only changes copies.
- `p.zones = append(p.zones[:0], T{mode: Cooling})` overwrites a controller, with no row and no note.

These stop or fail correct code:
- One unrelated helper such as `func clamp[N cmp.Ordered](v, lo, hi N) N` has the whole package refused, with
  "invalid operation: v < lo (type parameter N cannot use operator <)". So does `Delay(5)` for
  `type Delay time.Duration`. NOTES.md allows that, but the message reads as if the Go were wrong.
- If `String` has a `*Mode` receiver, `t.mode.String()` counts as every transition, with a note.
- The design line `Idle, Heating -> Heating, Idle` makes `Heating -> Heating` a missing transition.
- A plain `int` field can be slow. Thirty methods that read a 60-entry sensor table through helpers took 3.4 s,
  against under 0.1 s with a `Mode` field. `decimal.nd` in Go's internal/strconv, which is 134 KB, took 92 s and
  3.9 GB, though that field isn't a real mode.
