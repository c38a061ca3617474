// These tests take Go code through the real reader to the table.
import ./reader { Query, Reader }
import ./samples {
  conditions_of, controller, every_pair, machine_of, pairs, pairs_in, pairs_in_zones, pairs_with,
}

test "an assignment with no known guard is possible from every mode" {
  expect pairs_in("t.mode = B") == "AB BB CB"
  expect pairs_in("if t.on \{ (t.mode) = B }") == "AB BB CB"
}

test "a value that isn't known may be every mode" {
  body =
    each("t.mode = m", "t.mode++", "t.mode += B", "t.mode = M(t.n)", "for t.mode = range m \{}")
  expect pairs_in(body) == every_pair
}

test "a constant with no name is a mode too" { expect pairs_in("t.mode = 7") == "A7 B7 C7 77" }

test "a field of the same name in another struct is left out" {
  expect pairs(`type U struct{ mode M }; func (u *U) F() { u.mode = B }`) == ""
}

test "each transition cites its own line" {
  machine = machine_of(`
    func (t *T) F() { t.mode = A }
    //line other.go:100
    func (t *T) G() { t.n,
      t.mode = 1, B }
    `)
  expect machine.transitions.size == 6
  for row in machine.transitions {
    expect row.site.place.file == "t.go"
      and row.site.place.line == if row.change.to == 0 { 1 } else { 4 }
  }
}

test "two assignments in a row are two transitions" {
  expect pairs_in(`if t.mode == A { t.mode = B; t.mode = C }`) == "AB BC"
}

test "a condition narrows the modes on both of its sides" {
  expect pairs_in(`if t.mode == A { t.mode = B } else { t.mode = A }`) == "AB BA CA"
  expect pairs_in(`if A != t.mode { return }; t.mode = C`) == "AC"
  expect pairs_in(`if t.mode > A && !(t.mode >= C) { t.mode = A }`) == "BA"
  expect pairs_in(`if t.mode < B || t.mode == C && t.on { t.mode = B }`) == "AB CB"
  expect pairs_in(`if t.mode == A || t.on { t.mode = B }`) == "AB BB CB"
  expect pairs_in(`if t.mode <= B { if t.on { t.mode = A } }; if false { t.mode = C }`) == "AA BA"
}

test "a switch narrows the modes in each clause" {
  expect pairs_in(`switch t.mode { case A: t.mode = B; case B, C: t.mode = A }`) == "AB BA CA"
  expect pairs_in(`switch t.mode { default: t.mode = A; case A, B: }`) == "CA"
  expect pairs_in(`switch { case t.mode == A: case t.on, t.mode == B: t.mode = A }`) == "BA CA"
  expect pairs_in(`switch t.mode { case A: t.mode = B; fallthrough; case C: t.mode = A }`)
    == "AB BA CA"
  expect pairs_in(`switch t.mode { case A: if t.on { break }; return; case B: return }; t.mode = B`)
    == "AB CB"
}

test "a loop carries its modes round to the next turn" {
  expect pairs_in(`if t.mode == A { for t.on { t.mode = B } }`) == "AB BB"
  expect pairs_in(`if t.mode == A { for range 3 { t.mode = B; t.mode = C } }`) == "AB BC CB"
  expect pairs_in(`if t.mode == A { for ; t.on; t.mode = C { t.mode = B; continue } }`)
    == "AB BC CB"
  expect pairs_in(`for t.mode != A { }; t.mode = B`) == "AB"
  expect pairs_in_zones(
    `for i = range s.all { if j > 0 { s.all[i].mode = B } else if s.all[i].mode != A { return } }`
  ) == "AB BB CB"
}

test "labels and goto are followed" {
  expect pairs_in(`out: for { switch t.mode { case A: break out; default: break } }; t.mode = B`)
    == "AB"
  expect pairs_in(`if t.mode != A { return }; again: t.mode = B; if t.on { goto again }`) == "AB BB"
  expect pairs_in(`if t.mode == A { goto set }; return; set: t.mode = C`) == "AC"
  expect pairs_in(`next: for { for t.mode != A { continue next }; t.mode = B }`) == "AB"
}

test "each clause of a select or a type switch starts from the same modes" {
  expect pairs_in(
    `if t.mode == A { switch any(m).(type) { case int: t.mode = B; case M: t.mode = C } }`
  ) == "AB AC"
  expect pairs_in(`var c chan M; select { case <-c: t.mode = B; case t.mode = <-c: }`) == every_pair
}

// Returns the distinct conditions of the transitions to B.
fn conditions_in(body: Str) -> List<Text> {
  found = machine_of("func (t *T) F(x any, c chan M) \{ {body} }")
  conditions_of(found.transitions.filter(row => row.change.to == 1))
}

test "a transition has the conditions that every run passes on the way to it" {
  expect conditions_in(`t.mode = B`) == [""]
  expect conditions_in(`if t.on { t.n++ }; t.mode = B`) == [""]
  expect conditions_in(`if t.mode == A || t.on { if t.n < 3 { t.mode = B } }`)
    == ["(t.mode == A || t.on) && t.n < 3"]
  expect conditions_in(
    `if !t.on { return }; if t.n < 3 {} else if t.mode != A {} else { t.mode = B }`
  ) == ["t.on && !(t.n < 3) && t.mode == A"]
  expect conditions_in(`for i := 0; i < 3; i++ {}; for t.on {}; for t.n > 0 { t.mode = B }`)
    == ["!t.on && t.n > 0"]
}

test "the clauses of a switch or a select are conditions too" {
  expect conditions_in(`switch t.mode { case B: case A, C: t.mode = B }`)
    == ["(t.mode == A || t.mode == C)"]
  expect conditions_in(`switch t.n { default: t.mode = B; case 1, 2: }`) == ["t.n != 1 && t.n != 2"]
  expect conditions_in(`switch { case t.on: case t.n > 1: t.mode = B }`) == ["!t.on && t.n > 1"]
  expect conditions_in(`switch t.n { case 1: fallthrough; case 2: t.mode = B }`) == [""]
  expect conditions_in(`switch x.(type) { case int, M: t.mode = B }`) == ["x is int or M"]
  expect conditions_in(`select { case <-c: t.mode = B; default: }`) == ["<-c"]
}

test "a switch on a bool keeps each side of its comparison together" {
  expect conditions_in(`switch t.on { case t.n > 1 && t.n < 5: t.mode = B }`)
    == ["t.on == (t.n > 1 && t.n < 5)"]
  expect conditions_in(`switch t.on || t.n > 1 { case t.n < 5: default: t.mode = B }`)
    == ["(t.on || t.n > 1) != (t.n < 5)"]
  expect conditions_in(`switch t.n + 1 { case 2: t.mode = B }`) == ["t.n + 1 == 2"]
}

test "a local variable carries a mode to the assignment" {
  expect pairs_in(`next := B; if t.on { next = C }; if t.mode == A { t.mode = next }`) == "AB AC"
  expect pairs_in(`var next M; switch t.mode { case A: next = B; case B: next = C }; t.mode = next`)
    == "AB BC CA"
  expect pairs_in(`if now := t.mode; now == A { t.mode = B; t.mode = now }`) == "AB BA"
  expect pairs_in(`if t.mode == A { m = C; m, t.mode = t.mode, m; t.mode = m }`) == "AC CA"
  expect pairs_in(`if m != t.mode && m != A && t.mode != A { t.mode = m }`) == "BC CB"
}

test "an old copy of the mode is no guard" {
  expect pairs_in(
    `if t.mode == C { return }; was := t.mode; t.mode = B; if was == A { t.mode = C }`
  ) == "AB BB BC"
}

test "a variable that can change unseen isn't trusted" {
  change = each(`p := &m; *p = C`, `func() { m = C }()`, `m.bump()`, `m++`, `for m = range C {}`)
  expect pairs(
    "func (m *M) bump() \{}; func (t *T) F() \{ m := B; {change}; if t.mode == A \{ t.mode = m } }"
  ) == "AA AB AC"
}

test "an argument may be none of the modes" {
  expect pairs_in(`switch m { case A, B, C: default: t.mode = A }`) == "AA BA CA"
}

test "a value's conditions include those under which it was chosen" {
  expect conditions_in(`next := A; if t.n < 18 { next = B }; if t.on { t.mode = next }`)
    == ["t.n < 18 && t.on"]
}

const setter: Str = `func (t *T) set(m M) { t.mode = m }; `

test "a helper's assignment has its callers' guards and arguments" {
  expect pairs_with(setter, `if t.mode == A { t.set(B); t.set(C) }`) == "AB BC"
  expect pairs_with(setter, `if t.mode == A { u.set(B) }`) == "AB BB CB"
  expect pairs_with(`func set(n int, t *T, m ...M) { t.mode = B }`, `if t.mode == A { set(1, t) }`)
    == "AB"
  expect pairs_with(`func set(t, u *T) { t = u; t.mode = B }`, `if t.mode == A { set(t, u) }`)
    == "AB BB CB"
}

test "a transition in a helper cites the assignment, and the calls that lead there" {
  machine = machine_of(`
    func (t *T) set(m M) { t.mode = m }
    func (t *T) heat() { t.set(B) }
    func (t *T) F() { if t.mode == A { t.heat() } }
    `)
  expect machine.transitions.map(
    row => (row.site.place.line, row.site.calls.map(call => call.line))
  ) == [(1, [3, 2])]
}

test "a helper that can be reached in another way may start in any mode" {
  guarded = `func (t *T) heat() { t.mode = B }; func (t *T) F() { if t.mode == A { t.heat() } }; `
  expect pairs(guarded) == "AB"
  expect pairs(guarded.replace("heat", "Heat")) == "AB BB CB"
  expect pairs(guarded + each(`var f = new(T).heat`, `func G(h interface{ heat() }) { h.heat() }`))
    == "AB BB CB"
  expect pairs(`func ping(t *T) { t.mode = B; pong(t) }; func pong(t *T) { ping(t) }`) == "AB BB CB"
  expect pairs(
    `func f(t *T) int { t.mode = B; return 1 }; var x = f(nil); func F(t *T) { if t.mode == A { f(t) } }`
  ) == "AB BB CB"
}

test "a recursive call may start and end in any mode" {
  walk = `func (t *T) walk() { if t.on { t.mode = B; t.walk(); if t.mode == B { t.mode = C } } }`
  expect pairs_with(walk, `if t.mode == A { t.walk() }`) == "AB BB BC CB"
}

test "a predicate or a getter is a known guard" {
  expect pairs_with(`func (t T) idle() bool { return t.mode == A }`, `if t.idle() { t.mode = B }`)
    == "AB"
  expect pairs_with(
    `func (t *T) Mode() M { return t.mode }`,
    `switch t.Mode() { case A: t.mode = B }`,
  ) == "AB"
  expect pairs_with(`func (m M) busy() bool { return m != A }`, `if !t.mode.busy() { t.mode = B }`)
    == "AB"
  expect pairs_with(
    `func (t *T) must(m M) { if t.mode != m { panic(m) } }`,
    `t.must(A); t.mode = B`,
  ) == "AB"
  allowed = `func ok(from, to M) bool { switch from { case A: return to != A }; return to == A }`
  expect pairs_with(allowed, `if ok(t.mode, m) { t.mode = m }`) == "AB AC BA CA"
}

test "a check that's given the mode and panics is a known guard" {
  must = `func must(have, want M) { if have != want { panic(have) } }`
  expect pairs_with(must, `must(t.mode, A); t.mode = B`) == "AB"
}

fn step_count(code: Str) -> Int {
  Reader.describe(controller(code), Query { field: "T.mode" }).flows.sum(flow => flow.edges.size)
}

test "a call that can't tell anything about the mode isn't followed" {
  code = `func (t *T) show() { if t.mode == A { print(1) } }; func (t *T) F() { t.mode = B; `
  expect step_count(code + "t.show() }") == step_count(code + "}")
}

test "a function may choose the next mode" {
  next = `func next(m M) (n M, ok bool) { if m == A { return B, true }; n = A; return }`
  expect pairs_with(next, `t.mode, _ = next(t.mode)`) == "AB BA CA"
  expect pairs_with(`func next() (m M) { defer func() { m = C }(); return B }`, `t.mode = next()`)
    == every_pair
}

test "a copy of a controller doesn't change the original" {
  expect pairs_with(
    `func (t T) try() { t.mode = B }`,
    `if t.mode == A { t.try(); if t.mode == A { t.mode = C } }`,
  ) == "AB AC BB CB"
}

test "a deferred call or a goroutine may run in any mode, but has its arguments" {
  expect pairs_with(setter, "if t.mode == A \{ {each("defer", "go")} t.set(B); t.mode = C }")
    == "AB AC BB CB"
  expect pairs_with(
    setter + `func (t *T) pulse() { defer t.set(A); t.mode = B }`,
    `t.pulse(); t.mode = C`,
  ).contains("AC")
}

test "a function that recovers may stop partway" {
  risky = `func (t *T) risky() { defer func() { recover() }(); t.mode = B; t.n /= t.n; t.mode = A }`
  expect pairs_with(risky, `if t.mode == A { t.risky(); t.mode = C }`).contains("BC")
}

test "deferred imported code may recover too, unless it only cleans up" {
  risky = `import "hw"; func (t *T) risky() { DEFER; t.mode = B; t.n /= t.n; t.mode = A }`
  body = `t.risky(); t.mode = C`
  expect pairs_with(risky.replace("DEFER", "defer hw.HandleCrash()"), body).contains("BC")
  expect not pairs_with(risky.replace("DEFER", "defer hw.Bus.Unlock()"), body).contains("BC")
}

test "replacing a whole controller assigns its mode" {
  expect pairs_in(`if t.mode == A { *t = T{mode: B}; t.mode = C }`) == "AB BC"
  expect pairs_in(`if t.mode == B { *t = T{n: 1} }`) == "BA"
  expect pairs_in(`if t.mode == B { *t = T{t.mode, true, 0} }`) == "BB"
  expect pairs_in(`*t = *u`) == every_pair
  expect pairs_in_zones(`if s.mode == A { *s = S{T: T{mode: C}} }`) == "AC"
  expect pairs(`func F(a *[2]T) { *a = [2]T{} }`) == every_pair
  expect pairs(`func put[V any](p *V, v V) { *p = v }; func F(t *T) { put(t, T{}) }`) == every_pair
}

test "replacing a pointer in the field's chain assigns the mode" {
  head = `type S struct{ now *T }; func (s *S) F() { if s.now.mode == A { `
  code = head + each(`s.now = &T{mode: C} } }`, `*s = S{&T{mode: C}} } }`)
  expect pairs(code, "S.now.mode") == "AC"
  expect pairs(code, "T.mode") == ""
}

test "the mode is known after replacing that pointer, unless that may move its owner too" {
  head = `type S struct{ now *T; next *S }; func (s *S) F() { `
  code = head + each(`s.now = &T{mode: C}`, `*s = S{now: &T{mode: C}}`) + `; s.now.mode = B }`
  expect pairs(code, "S.now.mode") == "AC BC CB CC"
  moving = head + `*s.next = S{&T{mode: C}, &S{now: new(T)}}; s.next.now.mode = B }`
  expect pairs(moving, "S.now.mode").contains("AB")
}

test "a new controller starts in the mode that it's made with" {
  expect pairs_in(`v := &T{mode: B}; v.mode = C`) == "BC"
  expect pairs_in(each(`v := new(T); v.mode = C`, `var v T; v.mode = C`)) == "AC"
  expect pairs_in(`_ = *t; v := *t; v.n++; _ = []T{{mode: B}}`) == ""
}

test "a write that can't be followed counts as every transition" {
  body = each(
    `_ = &t.mode`,
    `copy(make([]T, 1), []T{*t})`,
    `clear([]T{})`,
    `_ = (*struct{ mode M; on bool; n int })(t)`,
  )
  expect pairs_in(body) == every_pair
  expect pairs(`func F[S ~[]T](to, from S) { copy(to, from) }`) == every_pair
  expect pairs(`func (m *M) Next() {}; var next = new(T).mode.Next`) == every_pair
  expect pairs(`import "encoding/json"; func F(t *T) { json.Unmarshal(nil, t) }`) == ""
}

test "filling a map in one call is every transition, exactly when a loop that does it has rows" {
  map_type = each("map[int]E", "map[hw.Key]E", "Named", "G")
  element = each("T", "[1]T", "struct\{ T }", "*T", "[]T", "map[int]T", "M", "hw.Value")
  fill = each(
    "maps.Copy(to, from)",
    "maps.Insert(to, maps.All(from))",
    "defer std.Copy(to, from)",
    "(maps.Copy[X, X])(to, from)",
    "maps.Copy(func() (X, X) \{ return to, from }())",
    "fill := maps.Copy[X, X]; fill(to, from)",
    "var fill func(X, X) = maps.Copy; fill(to, from)",
  )
  head = `
    import ("hw"; "maps"; std "maps"); type Named map[int]E
    func F[G ~map[int]E](to, from X) { BODY }
    `
  code = "{head}\ntype E = {element}"
  looped =
    machine_of(code.replace("BODY", `for k, v := range from { to[k] = v }`).replace("X", map_type))
  filled = machine_of(code.replace("BODY", fill).replace("X", map_type))
  is_overwritten = not looped.transitions.is_empty()
  expect filled.transitions.size == if is_overwritten { 9 } else { 0 }
  expect filled.notes.any(note => note.reason == :escape) == is_overwritten
}

test "a map of controllers may be filled by generic code, or after its type is lost" {
  head = `import "maps"; func fill[V any](to, from map[int]V) { maps.Copy(to, from) }; `
  body = each(`fill(m, m)`, `maps.Copy(maps.Clone(m), m)`)
  expect pairs("{head}func F(m map[int]T) \{ {body} }") == every_pair
}

test "reading a map of controllers, or removing them from it, is no transition" {
  body = each(
    `_ = maps.Clone(m)`,
    `_ = maps.Equal(m, m)`,
    `_ = maps.Collect(maps.All(m))`,
    `maps.DeleteFunc(m, nil)`,
    `clear(m)`,
    `other.Copy(m, m)`,
    `_ = maps.Copy[map[int]int, map[int]int]; size(m); other.Copy(m, m)`,
  )
  head = `import ("maps"; other "hw/maps"); func size(m map[int]T) int { return len(m) }; `
  expect pairs("{head}func F(m map[int]T) \{ {body} }") == ""
}

test "an exported or embedded field can be written in more ways" {
  decoded =
    `import "encoding/json"; type U struct{ Mode M }; func F(u *U) { json.Unmarshal(nil, u) }`
  expect machine_of(decoded, "U.Mode").transitions.size == 9
  expect machine_of(
    `type U struct{ M }; func (m *M) Next() {}; func F(u *U) { u.Next() }`,
    "U.M",
  ).transitions.size == 9
}

test "an embedded field's pointer method writes it, even if it isn't called by name" {
  method = each(`func (m *M) Halt() { *m = C }`, `func (m *M) Halt() { set(m) }`)
  caller = each(
    "",
    `func F(u *U) { interface{ Halt() }(u).Halt() }`,
    `func F(u *U) { (*U).Halt(u) }`,
    `func F(u *U) { hw.Run(u) }`,
  )
  code = "import \"hw\"; type U struct\{ M }; func set(p *M) \{ *p = C }; {method}\n{caller}"
  written = machine_of(code, "U.M").transitions.filter(row => row.site.place.line == 1)
  expect Set.of(written.map(row => row.change)).size == 3
}

test "a write through a pointer to the field cites its own line" {
  rows = machine_of("func F(t *T) \{ p := &t.mode\n*p = B }").transitions
  expect rows.count(row => row.site.place.line == 2) == 3
}

test "a pointer to the field may be written by imported or generic code, or after a conversion" {
  write = each(`hw.Set(p)`, `fmt.Scan(p)`, `put(p, B)`, `*(*int)(p) = 1`)
  head =
    `import ("fmt"; "hw"); func put[V any](p *V, v V) { *p = v }; func F(t *T) { p := &t.mode; `
  rows = machine_of("{head}if t.mode == A \{ {write}\nt.mode = C } }").transitions
  expect rows.count(row => row.site.place.line == 2) == 3
}

test "taking the address of a pointer in the field's chain counts as every transition" {
  code = `type S struct{ now *T }; func (s *S) F() { p := &s.now; *p = &T{mode: C} }`
  expect pairs(code, "S.now.mode") == every_pair
  expect pairs(code, "T.mode") == ""
}

test "a generic controller is followed" {
  code = `type G[V any] struct{ mode M }; func (g *G[V]) set(m M) { g.mode = m }; `
  expect machine_of(
    code + `func F(g *G[int]) { if g.mode == A { g.set(B) } }`,
    "G.mode",
  ).transitions.size == 1
}
