# Reviews

## 2027-01-08, at 66745eb
I read the code, and ran the built command on about 50 small packages that Go compiles. They had tables,
errors, stored tests, decoders, several controllers, values from imports, and `--brief`. I also tried links,
files cut short, a file twice, a package inside another, a piped design, one with a BOM and CRLF, and a report
as the design. Nothing panicked. 300 modes took 0.5 s, 120 rules fired from 200 places 11 s, and two nested
loops over those rules 16 s.

Unless a case says otherwise, the command is `tmp/main . T.mode --design d.txt`, with these and the imports:
```go
type Mode int
const ( Idle Mode = iota; Heating; Cooling )
type T struct{ mode Mode }
```
```text
Idle -> Heating, Cooling
* -> Idle
```

### Bugs, worst first
**1. Some decoding into the controller has no row and no note, so forbidden code passes.** Here the field is
exported, as `T.Mode`.
```go
func (t *T) Set(m Mode) { if t.Mode == Idle || m == Idle { t.Mode = m } }
func (t *T) Load(b []byte) error { parse := json.Unmarshal; return parse(b, t) }
```
- Right: `Heating -> Cooling` and `Cooling -> Heating` are forbidden, and it exits with 1, as it does for
  `json.Unmarshal(b, t)`. NOTES.md has rule 1, and says that decoding into an exported field counts as every
  transition. In a real run, loading `{"Mode":2}` took Heating to Cooling.
- Got: nothing about `Load`, "Forbidden transitions: none", and exit 0. Each of these in its place does the same:
```go
func (t *T) UnmarshalYAML(unmarshal func(any) error) error { type plain T; return unmarshal((*plain)(t)) }
func Load(ctx context.Context, b []byte) error { t := ctx.Value("stat").(*T); return json.Unmarshal(b, t) }
var live atomic.Pointer[T]; func Load(b []byte) error { return json.Unmarshal(b, live.Load()) }
```

**2. A plain comparison on the field is ignored with no note, which hides a mode with no way out.**
```go
type Plant struct{ zones []T; cur int }
func (t *T) Start(hot bool) { if t.mode != Idle { return }; if hot { t.mode = Cooling } else { t.mode = Heating } }
func (p *Plant) Stop() { if p.zones[p.cur].mode == Heating { p.zones[p.cur].mode = Idle } }
```
- Right: `Cooling -> Idle` is missing, Cooling has no way out, and it exits with 1, as it does with `i := p.cur`
  for the index. README.md calls a comparison on the field a known guard, and nothing runs between this one and
  its assignment. It sends the reader to the notes for extra rows, and doesn't list this limit.
- Got: the row `Cooling -> Idle  when p.zones[p.cur].mode == Heating`, no finding, no note, and exit 0.
- The guard is also lost without a note on `p.zones[e.Zone].mode`, and on `t.mode` after
  `t := ctx.Value("k").(*T)` or in `for _, t := range slices.Backward(all)`.

**3. A mode is lost if its variable was declared from an imported call.** Here `mode` is a `string`, and the
design is `idle -> heating` and `heating -> idle`.
```go
func (t *T) Command(s string) { cmd := strings.ToLower(s); if cmd == "cooling" { t.mode = cmd } }
func (t *T) Tick() { if t.mode == "idle" { t.mode = "heating" } else { t.mode = "idle" } }
```
- Right: `"cooling"` is a mode, three transitions are forbidden, and it exits with 1, as it does for the same
  program written with `var cmd string = strings.ToLower(s)` (rule 1). A real run went from heating to cooling.
- Got: two modes, "Forbidden transitions: none", and exit 0. The one note says that the value counts as every mode.

**4. A fixed table doesn't narrow some local variables, so correct code fails.**
```go
var allowed = map[Mode]map[Mode]bool{Idle: {Heating: true, Cooling: true}, Heating: {Idle: true}, Cooling: {Idle: true}}
func (t *T) Set(s string) { n, _ := strconv.Atoi(s); m := Mode(n); if allowed[t.mode][m] { t.mode = m } }
```
- Right: four rows and exit 0, as with `var m Mode = Mode(n)`. This is README.md's first form of table (rule 11).
- Got: all nine rows, two of them forbidden, the "isn't known" note, and exit 1. So does the `m` of
  `switch m := v.(type) { case Mode: … }`, in a package with no imports.

**5. An imported struct's field of the same name counts as the controller's.** Take `T.Mode` and `Set` from bug 1.
```go
func Header() *tar.Header { h := &tar.Header{}; h.Mode = 0o644; return h }
```
- Right: no row for this line, and exit 0, since a `tar.Header` isn't a `T`.
- Got: nine rows cite it, two of them are forbidden, and it exits with 1.

**6. `--brief` takes different conditions for a shared one.** Run with `--brief` and no design.
```go
func (t *T) heat() { t.mode = Heating }
func (t *T) A(day int) { if slices.Contains([]int{6, 7}, day) { t.heat() } }
func (t *T) B(day int) { if slices.Contains([]int{1, 2}, day) { t.heat() } }
```
- Right: `(2 ways)` with no `when`, since each way lacks the other's condition (rule 13).
- Got: `(2 ways)  when slices.Contains([]int{…}, day)`.

### For the owner to decide
I saw each of these. Most are named in README.md or NOTES.md, but each could hurt a user.

These exit with 0 on faulty code:
- Naming one file of a package that has several reads just that file. Another file's forbidden transitions get no
  row and no note.
- `func (t T) Stop() { t.mode = Idle }` only changes a copy, but counts as every mode's way out, with no note.
- With a `string` field, `t.next = "fault"` and a later `t.mode = t.next` don't make `"fault"` a mode, so entering
  it isn't forbidden. There's only the "isn't known" note.
- `c.ReadJSON(t)` has no row or note, though the field is exported. Nothing says which calls count as decoders.
- A guard outlasts `time.Sleep` while a goroutine may set the mode, and a call of an exported hook such as
  `t.OnIdle()`, which its user may have set to `t.Heat`. Neither has a note.

These give rows that mislead:
- `heater.mode` is accepted for `var heater, fan T`, and `Heater.mode` for `type Heater T; type Fan T`. Both tables
  have the fan's transitions, without the note about another controller.
- `if allowed[t.mode][r.to] { t.mode = r.to }`, where `r` is a struct parameter, gives every transition, with a note.
- A variadic predicate, as in `t.in(Idle)`, doesn't narrow. Nor does a test of `z.mode` before setting `zs[i].mode`
  in `for i, z := range zs`. Neither has a note.
- A row can seem to contradict itself, as in `!slices.Contains([]int{…}, day) && slices.Contains([]int{…}, day)`, or
  `t.mode != m && !t.is(Heating) && t.mode == m && t.is(Idle)`.
- `--brief` doesn't fold assignments on different lines, though the ticket asks for each change of mode once. So it
  does little for SPEC.md's controller, which assigns the mode in thirty places. This is NOTES.md's open question.
