// These tests follow guards and modes through the package's own functions.
import ./reader { Query, Reader }
import ./samples { controller, every_pair, machine_of, pairs, pairs_with }

const setter: Str = `func (t *T) set(m M) { t.mode = m }; `

test "a helper's assignment has its callers' guards and arguments" {
  expect pairs_with(setter, `if t.mode == A { t.set(B); t.set(C) }`) == "AB BC"
  expect pairs_with(setter, `if t.mode == A { u.set(B) }`) == "AB BB CB"
  expect pairs_with(`func set(n int, t *T, m ...M) { t.mode = B }`, `if t.mode == A { set(1, t) }`)
    == "AB"
  expect pairs_with(`func set(t, u *T) { t = u; t.mode = B }`, `if t.mode == A { set(t, u) }`)
    == "AB BB CB"
}

test "a transition in a helper cites the assignment, and the calls that lead there" {
  machine = machine_of(`
    func (t *T) set(m M) { t.mode = m }
    func (t *T) heat() { t.set(B) }
    func (t *T) F() { if t.mode == A { t.heat() } }
    `)
  expect machine.transitions.map(
    row => (row.site.place.line, row.site.calls.map(call => call.line))
  ) == [(1, [3, 2])]
}

test "a helper that can be reached in another way may start in any mode" {
  guarded = `func (t *T) heat() { t.mode = B }; func (t *T) F() { if t.mode == A { t.heat() } }; `
  expect pairs(guarded) == "AB"
  expect pairs(guarded.replace("heat", "Heat")) == "AB BB CB"
  expect pairs(guarded + each(`var f = new(T).heat`, `func G(h interface{ heat() }) { h.heat() }`))
    == "AB BB CB"
  expect pairs(`func ping(t *T) { t.mode = B; pong(t) }; func pong(t *T) { ping(t) }`) == "AB BB CB"
  expect pairs(
    `func f(t *T) int { t.mode = B; return 1 }; var x = f(nil); func F(t *T) { if t.mode == A { f(t) } }`
  ) == "AB BB CB"
}

test "a recursive call may start and end in any mode" {
  walk = `func (t *T) walk() { if t.on { t.mode = B; t.walk(); if t.mode == B { t.mode = C } } }`
  expect pairs_with(walk, `if t.mode == A { t.walk() }`) == "AB BB BC CB"
}

test "a predicate or a getter is a known guard" {
  expect pairs_with(`func (t T) idle() bool { return t.mode == A }`, `if t.idle() { t.mode = B }`)
    == "AB"
  expect pairs_with(
    `func (t *T) Mode() M { return t.mode }`,
    `switch t.Mode() { case A: t.mode = B }`,
  ) == "AB"
  expect pairs_with(`func (m M) busy() bool { return m != A }`, `if !t.mode.busy() { t.mode = B }`)
    == "AB"
  expect pairs_with(
    `func (t *T) must(m M) { if t.mode != m { panic(m) } }`,
    `t.must(A); t.mode = B`,
  ) == "AB"
  allowed = `func ok(from, to M) bool { switch from { case A: return to != A }; return to == A }`
  expect pairs_with(allowed, `if ok(t.mode, m) { t.mode = m }`) == "AB AC BA CA"
}

test "a check that's given the mode and panics is a known guard" {
  must = `func must(have, want M) { if have != want { panic(have) } }`
  expect pairs_with(must, `must(t.mode, A); t.mode = B`) == "AB"
}

fn step_count(code: Str) -> Int {
  Reader.describe(controller(code), Query { field: "T.mode" }).flows.sum(flow => flow.edges.size)
}

test "a call that can't tell anything about the mode isn't followed" {
  code = `func (t *T) show() { if t.mode == A { print(1) } }; func (t *T) F() { t.mode = B; `
  expect step_count(code + "t.show() }") == step_count(code + "}")
}

test "a function may choose the next mode" {
  next = `func next(m M) (n M, ok bool) { if m == A { return B, true }; n = A; return }`
  expect pairs_with(next, `t.mode, _ = next(t.mode)`) == "AB BA CA"
  expect pairs_with(`func next() (m M) { defer func() { m = C }(); return B }`, `t.mode = next()`)
    == every_pair
}

test "a copy of a controller doesn't change the original" {
  expect pairs_with(
    `func (t T) try() { t.mode = B }`,
    `if t.mode == A { t.try(); if t.mode == A { t.mode = C } }`,
  ) == "AB AC BB CB"
}

test "a deferred call or a goroutine may run in any mode, but has its arguments" {
  expect pairs_with(setter, "if t.mode == A \{ {each("defer", "go")} t.set(B); t.mode = C }")
    == "AB AC BB CB"
  expect pairs_with(
    setter + `func (t *T) pulse() { defer t.set(A); t.mode = B }`,
    `t.pulse(); t.mode = C`,
  ).contains("AC")
}

test "a function that recovers may stop partway" {
  risky = `func (t *T) risky() { defer func() { recover() }(); t.mode = B; t.n /= t.n; t.mode = A }`
  expect pairs_with(risky, `if t.mode == A { t.risky(); t.mode = C }`).contains("BC")
}

test "deferred imported code may recover too, unless it only cleans up" {
  risky = `import "hw"; func (t *T) risky() { DEFER; t.mode = B; t.n /= t.n; t.mode = A }`
  body = `t.risky(); t.mode = C`
  expect pairs_with(risky.replace("DEFER", "defer hw.HandleCrash()"), body).contains("BC")
  expect not pairs_with(risky.replace("DEFER", "defer hw.Bus.Unlock()"), body).contains("BC")
}

test "a generic controller is followed" {
  code = `type G[V any] struct{ mode M }; func (g *G[V]) set(m M) { g.mode = m }; `
  expect machine_of(
    code + `func F(g *G[int]) { if g.mode == A { g.set(B) } }`,
    "G.mode",
  ).transitions.size == 1
}
