// These tests take guards that are kept in bools from Go code to the table.
import ./samples { conditions_with, pairs_with }

const from_any: Str = "AB BB CB"

test "a bool that holds a guard narrows where it's tested" {
  helpers = `
    func (t *T) is(m M) bool { return t.mode == m }; func (t *T) get() M { return t.mode }
    func (t *T) both() (n int, ok bool) { ok = t.mode == A; return }
    func (t *T) named() (ok bool) { ok = t.mode == A; return }
    func and(a, b bool) bool { return a && b }
    `
  store = each(
    `ok := t.mode == A`,
    `var ok = !(t.get() != A)`,
    `ok := t.is(A)`,
    `_, ok := t.both()`,
    `ok := t.on && t.named()`,
    `high := t.mode == C; busy := high || t.mode == B; ok := !busy`,
    `ok := t.mode != B; ok = ok && t.mode != C`,
    `var ok bool; if t.mode == A { ok = true }`,
    `ok, other := t.mode == C, t.mode == A; ok, other = other, ok`,
    `was := t.mode == A; ok := was; was = true`,
    `ok := and(t.on, t.mode == A)`,
  )
  use = each(
    `if ok { t.mode = B }`,
    `if ok == false { return }; t.mode = B`,
    `switch ok { case true: t.mode = B }`,
    `switch { case !ok: default: t.mode = B }`,
  )
  expect pairs_with(helpers, "{store}; {use}") == "AB"
}

test "a stored test narrows inside a helper that it's passed to" {
  expect pairs_with(`func (t *T) heatIf(ok bool) { if ok { t.mode = B } }`, `t.heatIf(t.mode == A)`)
    == "AB"
  expect pairs_with(`func must(ok bool) { if !ok { panic(0) } }`, `must(t.mode == A); t.mode = B`)
    == "AB"
}

test "a stored test narrows the value too" {
  expect pairs_with(
    "",
    `ok := t.mode == A && m == B || t.mode == B && m == C; if ok { t.mode = m }`,
  ) == "AB BC"
}

test "a bool that may have changed, or that isn't about this controller, narrows nothing" {
  helpers = `import "hw"; var kept bool; type flag bool; func (f *flag) set() { *f = true }`
  store = each(
    `ok := t.mode == A; func() { ok = true }()`,
    `ok := t.mode == A; hw.Read(&ok)`,
    `ok := t.mode == A; if t.on { ok = hw.Ready() }`,
    `ok := t.mode == A; for _, ok = range hw.All {}`,
    `var ok flag = t.mode == A; ok.set()`,
    `var ok hw.Flag = t.mode == A; ok.Set()`,
    `t.on = t.mode == A; ok := t.on`,
    `kept = t.mode == A; ok := kept`,
    `ok := u.mode == A`,
    `ok := t.mode == A; t = u`,
    `ok := t.mode == A; <-hw.Ticks`,
  )
  expect pairs_with(helpers, "{store}; if ok \{ t.mode = B }") == from_any
}

test "a test beside a call that changes the mode may come before it or after" {
  helpers = `func (t *T) trip() int { t.mode = C; return 0 }`
  expect pairs_with(helpers, `ok, _ := t.mode == A, t.trip(); if ok { t.mode = B }`).contains("CB")
  expect pairs_with(helpers, `t.mode = A; ok, _ := t.mode == A, t.trip(); if !ok { t.mode = B }`)
    .contains("CB")
}

test "a stored test doesn't guard code that runs later" {
  later = each(`defer func() { if ok { t.mode = B } }()`, `go t.heatIf(ok)`)
  helpers = `func (t *T) heatIf(ok bool) { if ok { t.mode = B } }`
  expect pairs_with(helpers, "ok := t.mode == A; t.heatIf(false); {later}") == from_any
}

test "a stored test adds no conditions of its own" {
  helpers = `func (t *T) can(m M) bool { if t.on { return false }; return m == B }`
  expect conditions_with(helpers, `ok := t.can(m); if ok { t.mode = m }`) == ["ok"]
  expect conditions_with("", `ok := true; if ok { t.n++ }; t.mode = B`) == [""]
}
