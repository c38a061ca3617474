// A type that depends on an import is lost to go/types. These tests check that modes, guards and
// assignments are still found in code that has one.
import server/scenarios
import ./machine { Machine }
import ./reports { expect_report }
import ./samples {
  every_pair, keeps_guard, machine_from, mode_names, package, pairs, pairs_with, sets_a,
  starting_modes,
}

// The machine of a package that has this code, and imports all that it may need.
fn importing(code: Str, field: Str = "T.mode") -> Machine {
  imports = `import ("context"; "encoding/json"; "fmt"; "hw"; "maps"; "slices"; "sync/atomic")`
  machine_from(package("{imports}; {code}"), field)
}

test "a variable lets the same modes in, however it's declared" {
  (go_type, literal) = each(("= string", `"eco"`), ("= int", "7"), ("string", `"eco"`))
  use = each(
    `if v == K { t.mode = v }`,
    `switch v { case K: t.set(v) }`,
    `if K != (v) { return }; w := v; var x M; x = w; t.mode = x`,
    `if isK(v) { *t = T{mode: v} }`,
    `if v == K { *t = T{v, true} }`,
    `if ok := v == K; ok { t.mode, t.on = v, ok }`,
    `if t.on { v = K }; t.mode = v`,
  )
  code = """
    type M {go_type}; type T struct\{ mode M; on bool }
    func (t *T) set(m M) \{ t.mode = m }; func isK(m M) bool \{ return m == K }; const K = {literal}
    func (t *T) F(given any) \{ BODY }
    """
  plain = importing(code.replace("BODY", "var v M = hw.Get(); {use}"))
  expect mode_names(plain) == ["K"]

  declarations = [
    `v := hw.Get(); USE`,
    `var v = hw.Get() + hw.More; USE`,
    `v, err := hw.Port.Get(func() {}); _ = err; USE`,
    `var _, v = hw.Get(); USE`,
    `v := M(hw.Get()); USE`,
    `v, _ := hw.Get().(M); USE`,
    `all := hw.All(); first := all[0]; v := first; USE`,
    `if v := hw.Get(); true { USE }`,
    `for _, v := range hw.All() { USE; break }`,
    `for v := range hw.All() { USE; break }`,
    `select { case v := <-hw.Commands: USE }`,
    `switch v := hw.Get().(type) { case M: USE }`,
    `switch v := given.(type) { case M: USE }`,
  ]
  for declaration in declarations {
    found = importing(code.replace("BODY", declaration.replace("USE", use)))
    expect found.modes == plain.modes
    expect found.transitions.map(row => row.change) == plain.transitions.map(row => row.change)
  }
}

test "such a variable may be returned by a helper" {
  found = importing(`
    type T struct{ mode string }
    func parse() (string, bool) { v := hw.Get(); return v, v == "eco" }
    func (t *T) F() { if m, ok := parse(); ok { t.mode = m } }
    `)
  expect mode_names(found) == [`"eco"`]
}

test "one that never gets to the field lets no mode in" {
  use = each(`if v == "eco" { t.mode = m }`, `if v != "eco" { t.mode = v }`)
  code = "type T struct\{ mode string }; func (t *T) F(m string) \{ v := hw.Get(); {use} }"
  expect importing(code).modes == []
}

// The modes that the rows to C start from, where USE in the source stands for the body.
fn modes_before_c(source: Str, body: Str) -> Text {
  declarations = `
    type M int; const (A M = iota; B; C); type T struct{ mode M; n int }; type Zone struct{ *T }
    var (ctx context.Context; live atomic.Pointer[T]; all []*T; events chan M)
    func (t *T) Reset() { t.mode = A }; func (t *T) String() string { t.Reset(); return "" }
    func (t *T) set(m M) { t.mode = m }; func init() { new(T).set(A) }
    `
  found = importing("{declarations}\nfunc F() \{ {source.replace("USE", body)} }")
  starting_modes(found, row => row.change.to == 2)
}

const restored: List<Text> = [
  `t := ctx.Value(0).(*T); USE`,
  `if t, ok := ctx.Value(0).(Zone); ok { USE }`,
  `t := live.Load(); USE`,
  `for _, t := range slices.Backward(all) { USE }`,
  `for t := range slices.Values([]Zone{}) { USE }`,
  `for t := range maps.Keys(map[*T]int{}) { USE }`,
  `for _, t := range maps.All(map[hw.Key]*T{}) { USE }`,
]

test "a guard holds until the mode may change, wherever its controller came from" {
  others: List<Text> = [`t := hw.First(all); USE`, `for _, t := range slices.Clone(all) { USE }`]
  source = each(restored + others)
  kept = [
    `if t.mode == B { t.n++; fmt.Println(1); t.mode = C }`,
    `switch t.mode { case B: t.mode = C }`,
  ]
  for body in kept { expect modes_before_c(source, body) == "B" }
  for change in ["t.Reset()", "all[0].mode = A", "hw.Poke(t)", "fmt.Println(t)", "events <- A"] {
    expect modes_before_c(source, "if t.mode == B \{ {change}; t.mode = C }").has('A')
  }
}

test "where its type is restored, a guard also outlasts outside code and reaches a setter" {
  expect modes_before_c(each(restored), `if t.mode == B { hw.Off(t.n); t.set(C) }`) == "B"
}

test "two assignments in a row are two transitions, though the controller's type stays lost" {
  found = importing(
    `
      type T struct{ Mode int }
      func F(all []*T) { if t := hw.First(all); t.Mode == 1 { t.Mode = 2; t.Mode = 3 } }
      `,
    "T.Mode",
  )
  expect found.transitions.map(row => (row.change.from, row.change.to)) == [(0, 1), (1, 2)]
}

test "a fixed table narrows a variable that's converted from an import's result" {
  found = importing(`
    type M int; const (A M = iota; B); type T struct{ mode M }
    var allowed = map[M]map[M]bool{A: {B: true}}
    func (t *T) F() { n, _ := hw.Get(); m := M(n); if allowed[t.mode][m] { t.mode = m } }
    `)
  expect found.transitions.map(row => (row.change.from, row.change.to)) == [(0, 1)]
}

test "a constant that's passed to the setter of a controller from an iterator is a mode" {
  found = importing(`
    type T struct{ mode string }; func (t *T) set(m string) { t.mode = m }
    func F(all map[int]*T) { for t := range maps.Values(all) { t.set("fault") } }
    `)
  expect mode_names(found) == [`"fault"`]
}

test "a controller that comes out of imported code is still seen" {
  held = `import "sync/atomic"; var held atomic.Pointer[T]; `
  expect pairs(held + `func F() { held.Load().mode = B }`) == "AB BB CB"
  expect pairs(held + `func F() { *held.Load() = T{mode: B} }`) == "AB BB CB"
  expect pairs(held + `func (t *T) b() { t.mode = B }; func F() { held.Load().b(); (&T{}).b() }`)
    == "AB BB CB"
}

test "an exported method of such a controller may change the mode" {
  expect not keeps_guard(
    each(
      `hw.Load().(*T).Reset()`,
      `var held hw.Pointer[T]; held.Load().Reset()`,
      `for _, u := range hw.Sorted([]*T{t}) { u.Reset() }`,
      `var all [hw.Count]T; hw.Call(all[0].Reset)`,
    ),
    sets_a,
  )
}

test "an imported value beside a controller isn't taken for one" {
  declarations =
    `type U struct{ T; hw.Port; log []hw.Time; timer *hw.Timer }; var all [hw.Count]U; `
  expect keeps_guard(
    each(
      `all[0].timer.Reset()`,
      `all[0].log[0] = hw.Now()`,
      `u := new(U); u.Pins[0] = hw.High; u.Line.Reset()`,
      `timer := hw.NewTimer(t.n, t.mode); timer.Reset()`,
    ),
    sets_a + declarations,
  )
}

test "such a controller may be given an untyped constant" {
  (go_type, literal) = each(("string", `"eco"`), ("int", "7"))
  target = each("held.Load()", "all[0]", "hw.Load().(*T)")
  sources = package("""
    import "hw"; type T struct\{ mode {go_type} }; var held hw.Pointer[T]; var all [hw.Count]T
    func F() \{ {target}.mode = {literal} }
    """)
  machine = machine_from(sources, "mode")
  expect mode_names(machine) == [literal] and machine.notes == []
}

test "an untyped constant is a mode exactly when it meets such a controller's field" {
  (target, is_field) = each(("held.Load()", true), ("all[0]", true), ("hw.Port", false))
  use = each(
    `X.Mode = "eco"`,
    `_ = X.Mode == "eco"`,
    `_ = "eco" != X.Mode`,
    `switch X.Mode { case "eco": }`,
  )
  sources = package("""
    import "hw"; type T struct\{ Mode string }; var held hw.Pointer[T]; var all [hw.Count]T
    func F() \{ {use.replace("X", target)} }
    """)
  expect machine_from(sources, "Mode").modes.is_empty() != is_field
}

test "such a controller may be overwritten" {
  head = `import "hw"; type S struct{ now *T }; func put[V any](p *V, v V, _ hw.Time) { *p = v }; `
  body = each(
    `var a, b hw.Pointer[T]; *a.Load() = *b.Load()`,
    `var all [hw.Count]T; all[0] = all[1]`,
    `clear(make([]T, hw.Count))`,
    `put(t, T{}, hw.Now())`,
  )
  expect pairs_with(head, body) == every_pair
  expect pairs(head + `func F() { hw.Load().(*S).now = &T{mode: B} }`, "S.now.mode") == "AB BB CB"
}

test "code beside an imported value is read, though go/types skips it" {
  step = sets_a + `func step(t *T) int { t.Reset(); return 1 }`
  expect not keeps_guard(each(`_ = hw.Buffer[:step(t)]`, `_ = hw.Table{step(t): 1}`), step)
  expect pairs_with(`import "hw"`, `m = B; for _, m = range hw.Modes() {}; t.mode = m`)
    == every_pair
}

test "one imported call may give a helper all of its arguments" {
  helper = "import \"hw\"; func set(t *T, m M{each("", ", rest ...int")}) \{ t.mode = m }"
  expect pairs_with(helper, `set(hw.Next())`) == every_pair
}

test "a string that an imported call's result is tested for is a mode" with scenarios {
  code = `
    package stat

    import (
      "strings"
    )

    type T struct{ mode string }

    func (t *T) Tick() {
      if t.mode == "idle" {
        t.mode = "heating"
      } else {
        t.mode = "idle"
      }
    }

    func (t *T) Command(s string) {
      cmd := strings.ToLower(s)
      if cmd == "cooling" {
        t.mode = cmd
      }
    }
    `
  report = """
    Modes: 3
      "cooling"
      "heating"
      "idle"

    Transitions: 6
      "cooling"  -> "cooling"  stat.go:20  when cmd == "cooling"
      "cooling"  -> "idle"     stat.go:13  when t.mode != "idle"
      "heating"  -> "cooling"  stat.go:20  when cmd == "cooling"
      "heating"  -> "idle"     stat.go:13  when t.mode != "idle"
      "idle"     -> "cooling"  stat.go:20  when cmd == "cooling"
      "idle"     -> "heating"  stat.go:11  when t.mode == "idle"

    Forbidden transitions: 3
      "cooling"  -> "idle"     stat.go:13  when t.mode != "idle"
      "heating"  -> "cooling"  stat.go:20  when cmd == "cooling"
      "idle"     -> "cooling"  stat.go:20  when cmd == "cooling"

    Missing transitions: none

    Modes with no way out: none
    """
  expect_report("stat.go", code, "T.mode", 1, report, "idle -> heating\nheating -> idle\n")
}
