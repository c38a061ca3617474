// These tests say which constants are modes, where the field's type doesn't declare them.
import ./samples { controller, machine_from, mode_names, package, pairs_in }

fn plain_modes(body: Str) -> List<Text> {
  sources = package("type T struct\{ mode string }; func (t *T) F(on bool) \{ {body} }")
  mode_names(machine_from(sources, "mode"))
}

test "an unnamed constant is a mode if it can be stored" {
  expect plain_modes(`{ s := "note"; print(s) }; next := "heat"; t.mode = next`) == [`"heat"`]
  expect plain_modes(`var next string; if on { next = "heat" }; t.mode = next`) == [`""`, `"heat"`]
  expect plain_modes(`var next string; if on { next = "heat" } else { return }; t.mode = next`)
    == [`"heat"`]
}

test "a zero is a mode though its variable may also hold an unknown value" {
  expect plain_modes(`var next string; if on { next = t.mode + "x" }; t.mode = next`) == [`""`]
}

test "a constant that only stands for no change isn't a mode" {
  choice = `next := NONE; if t.on { next = B }; if next != NONE { t.mode = next }`
  expect pairs_in(choice.replace("NONE", "M(-1)")) == "AB BB CB"

  code = controller("const Stay M = -1; func (t *T) F() \{ {choice.replace("NONE", "Stay")} }")
  expect machine_from(code, excluded: ["Stay"]).modes.size == 3
}

// Whether the constant K is a mode of a plain field, for each type, and for zero and another value.
// The code may use `unknown`, a variable of the field's type.
fn is_listed(code: Str, is_zero: Bool) -> Bool {
  (go_type, zero, nonzero) = each(("string", `""`, `"eco"`), ("int", "0", "-7"))
  literal = if is_zero { zero } else { nonzero }
  head = "type M = {go_type}; const K = {literal}; type T struct\{ mode M; on bool }; var unknown M"
  machine = machine_from(package("{head}\n{code}"), "mode")
  machine.modes.any(mode => mode.names.has(literal))
}

test "a variable's constant is a mode exactly when it can get to the field" {
  chooses = each(
    `next = K`,
    `if t.on { next = K }`,
    `next = K; if t.on { next = unknown }`,
    `next = unknown; for t.on { next = K }`,
    `switch { case t.on: next = m; default: next = K }`,
    `next = choose(t.on)`,
  )
  (checks, gets_there) = each(
    ("", true),
    (`if next != K { return }`, true),
    (`if next == t.mode { return }`, true),
    (`if next == K { return }`, false),
    (`if next == K { next = t.mode }`, false),
    (`if isK(next) { return }`, false),
    (`next = m`, false),
  )
  stores = each(`t.mode = next`, `t.set(next)`, `*t = T{mode: next}`)
  helpers = `
    func (t *T) set(m M) { t.mode = m }; func isK(m M) bool { return m == K }
    func choose(on bool) M { if on { return K }; return unknown }
    `
  code = "{helpers}\nfunc (t *T) F(m, next M) \{ {chooses}\n{checks}\n{stores} }"
  expect is_listed(code, each(true, false)) == gets_there
}

test "a plain field's modes include those that it's given or tested for indirectly" {
  code = each(
    `func (t *T) get() M { return t.mode }; func (t *T) F() bool { return t.get() == K }`,
    `func newT(m M) *T { return &T{mode: m} }; var t = newT(K)`,
    `func (t *T) Set(m M) { switch m { case K: t.mode = m } }`,
  )
  expect is_listed(code, false)
}

test "a constant is a mode exactly when what it's compared with is the field" {
  is_field = each(true, false)
  source = if is_field { "t.mode" } else { "unknown" }
  reads = each(`now := S`, `now := t.get()`, `was := t.get(); var now = was`, `now, _ := t.both()`)
  compares = each(
    `_ = now == K`,
    `_ = K != now`,
    `switch now { case K: }`,
    `_ = isK(now)`,
    `_ = same(now, K)`,
    `_ = t.is(K, now)`,
  )
  helpers = `
    func (t *T) get() M { return S }; func (t *T) both() (M, bool) { return S, t.on }
    func isK(m M) bool { return m == K }; func same(a, b M) bool { return a == b }
    func (t *T) is(m, _ M) bool { return S == m }
    `
  code = "{helpers}\nfunc (t *T) F() \{ {reads}; {compares} }".replace("S", source)
  expect is_listed(code, false) == is_field
}

test "a constant is a mode exactly when a constructor or a setter lets it in" {
  (code, gets_there) = each(
    (`func newT(m M) T { return T{m, true} }; var t = newT(K)`, true),
    (`func newT(m M) T { if m == unknown { m = K }; return T{mode: m} }`, true),
    (`type C struct{ start M }; var c = C{K}; var t = T{mode: c.start}`, true),
    (`func start() M { return K }; var t = T{mode: start()}`, true),
    (`func newT(m, name M) T { return T{mode: m} }; var t = newT(unknown, K)`, false),
    (
      `func or(m, n M) M { return n }; var name, t = or(unknown, K), T{mode: or(unknown, unknown)}`,
      false,
    ),
    (`func (t *T) F(m M) { if m == K { t.mode = m } }`, true),
    (`func (t *T) F(m M) { if K != m { return }; next := m; t.mode = next }`, true),
    (`func ok(m M) bool { return m == K }; func (t *T) F(m M) { if ok(m) { t.mode = m } }`, true),
    (`func (t *T) F(m M) { if m != K { t.mode = m } }`, false),
    (`func (t *T) F(m, name M) { if name == K { t.mode = m } }`, false),
  )
  expect is_listed(code, false) == gets_there
}

test "a zero that stands for a constructor's default isn't a mode" {
  code = `func newT(m M) T { if m == K { m = unknown }; return T{mode: m} }; var t = newT(K)`
  expect not is_listed(code, true)
}

test "excluding a constant that the code stores doesn't hide it" {
  code = controller(`func (t *T) F() { if t.mode == A { t.mode = B; t.mode = C } }`)
  machine = machine_from(code, excluded: ["B"])
  expect machine.transitions.map(row => mode_names(machine)[row.change.to]) == ["B", "C"]
}
