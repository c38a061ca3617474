// These tests are about places that may come to name another controller.
import ./samples { machine_with, pairs, pairs_in, pairs_in_zones, pairs_with, starting_modes }

const globals: Str = `var heater, fan *T; var events chan M; `

// The rows of F, which may call a method that has this body and then announces its change.
fn pairs_with_setter(setter: Str, body: Str = "heater.set()") -> Text {
  pairs_with("{globals}func (t *T) set() \{ {setter}; events <- A }", body)
}

test "a receiver is its caller's place until that may be pointed elsewhere" {
  (tested, assigned) = each(("t", "heater"), ("heater", "t"))
  change = "if {tested}.mode == A \{ {assigned}.mode = B }"
  expect pairs_with_setter("{change}; heater = fan") == "AB"
  moved = each(
    `heater = fan; X`,
    `for range 2 { X; heater = fan }`,
    `for ; t.on; heater = fan { X }`,
    `again: X; heater = fan; if t.on { goto again }`,
  )
  expect pairs_with_setter(moved.replace("X", change)) == "AB BB CB"
}

test "a deferred call may run after the place was pointed elsewhere" {
  helpers = `
    func (t *T) set() { defer t.late(); heater = fan }
    func (t *T) late() { if heater.mode == A { t.mode = B } }
    `
  expect pairs_with(globals + helpers, "heater.set()") == "AB BB CB"
}

test "a guard isn't carried to the same setter's call on another controller" {
  stops = `heater = heater; if t.mode != A { panic(0) }; t.mode = B`
  expect pairs_with_setter("t.mode = B", `if heater.mode == A { fan.set() }`) == "AB BB CB"
  found = machine_with(
    "{globals}func (t *T) set() \{ {stops} }",
    "if heater.mode == C \{ fan.set()\nheater.set() }",
  )
  expect found.transitions.map(row => row.site.calls[0].line) == [2, 3]
}

test "a setter's own send cancels the guard only if it comes first" {
  body = `if heater.mode == A { heater.set() }`
  expect pairs_with_setter(`t.mode = B; t.mode = C`, body) == "AB BC"
  expect pairs_with_setter(`events <- B; t.mode = B`, body) == "AB BB CB"
}

test "each call of a setter has its own guard" {
  body = `if heater.mode == A { heater.set() }; if heater.mode == C { heater.set() }`
  expect pairs_with_setter(`t.mode = B`, each(body, "for t.on \{ {body} }")) == "AB CB"
}

test "a setter's own guard that's cancelled is noted" {
  helpers = globals + `func (t *T) set() { if t.mode == A { events <- B; t.mode = B } }`
  expect machine_with(helpers, "heater.set()").notes.map(note => note.reason.name) == ["forgotten"]
}

test "a copy of a struct points to the same controller" {
  helpers = `type Panel struct{ t *T }; func (p Panel) set() { MOVE; p.t.mode = B; events <- B }`
  body = `p := Panel{t}; if p.t.mode == A { p.set() }`
  expect pairs_with(globals + helpers.replace("MOVE", ""), body) == "AB"
  expect pairs_with(globals + helpers.replace("MOVE", "p.t = fan"), body) == "AB BB CB"
}

const zones: Str = `
  import ("fmt"; "hw")
  type Event struct{ Zone int }; type P struct{ zones []T; cur, next int; last Event }
  func (p *P) set(i int) { p.zones[i].mode = B; p.cur++ }
  func (p *P) on(e Event) { p.zones[e.Zone].mode = B }
  func (p *P) was(i int) bool { p.cur++; return p.zones[i].mode == A }
  func (p *P) above(e Event) bool { e.Zone++; return p.zones[e.Zone].mode == A }
  func (p *P) after(e hw.Event) bool { e.Next(); return p.zones[e.Zone].mode == A }
  func (p P) ahead() bool { p.cur++; return p.zones[p.cur].mode == A }
  func (p P) idle() bool { return p.zones[p.cur].mode == A }
  func (p *P) step(m M) M { p.cur++; return m }
  `

// The modes that the rows of G, which has this body, start from.
fn modes_left_by(body: Str) -> Text {
  found = machine_with("{zones}\nfunc (p *P) G(e Event, h hw.Event, i int) \{ {body} }", "")
  line = zones.count("\n") + 2
  starting_modes(found, row => (row.site.calls.first() else row.site.place).line == line)
}

test "an index narrows while other things change" {
  index = each("p.cur", "e.Zone", "h.Zone", "i+1", "len(p.zones)-1", "hw.Hall")
  between = each("", "p.next = p.cur", "p.last = e", "fmt.Println(p, e, h)", "j := i; j++")
  expect modes_left_by("if p.zones[{index}].mode == A \{ {between}; p.zones[{index}].mode = B }")
    == "A"
}

test "outside code leaves an index alone if it can't reach it" {
  zone = "p.zones[{each("p.cur", "e.Zone")}]"
  expect modes_left_by("if {zone}.mode == A \{ hw.Log(e, p.cur); {zone}.mode = B }") == "A"
}

test "an index that's made of a local variable changes with it" {
  (index, change) = each(
    ("i+1", "i++"),
    ("i+1", "func() \{ i++ }()"),
    ("e.Zone", "e.Zone++"),
    ("e.Zone", "e = p.last"),
    ("e.Zone", "hw.Fill(&e)"),
    ("h.Zone", "h = hw.Next()"),
    ("h.Zone", "h.Next()"),
    ("hw.Current", "hw.Next()"),
    ("hw.Current", "hw.Current++"),
    ("hw.Next()", ""),
  )
  expect modes_left_by("if p.zones[{index}].mode == A \{ {change}; p.zones[{index}].mode = B }")
    == "ABC"
}

test "an index may be passed to a helper" {
  body = each(
    `if p.zones[p.cur].mode == A { p.set(p.cur) }`,
    `if p.zones[e.Zone].mode == A { p.set(e.Zone) }`,
    `if p.zones[e.Zone].mode == A { p.on(e) }`,
    `if p.idle() { p.zones[p.cur].mode = B }`,
  )
  expect modes_left_by(body) == "A"
}

test "a test by another index, or by an old or a changed copy of it, is no guard" {
  body = each(
    `if p.zones[p.next].mode == A { p.zones[p.cur].mode = B }`,
    `if p.zones[p.cur+1].mode == A { p.zones[p.cur-1].mode = B }`,
    `if p.was(p.cur) { p.zones[p.cur].mode = B }`,
    `if p.above(e) { p.zones[e.Zone].mode = B }`,
    `if p.after(h) { p.zones[h.Zone].mode = B }`,
    `if p.ahead() { p.zones[p.cur].mode = B }`,
    `if p.zones[p.cur].mode == p.step(A) { p.zones[p.cur].mode = B }`,
    `for range func(y func() bool) { if p.zones[i+1].mode == A { y(); p.zones[i+1].mode = B } } { i++ }`,
    `for range func(y func() bool) { if p.idle() { y(); p.zones[p.cur].mode = B } } { p.cur++ }`,
  )
  expect modes_left_by(body) == "ABC"
}

test "a test of one controller doesn't guard another" {
  expect pairs_in(`if u.mode == A { t.mode = B }`) == "AB BB CB"
  expect pairs_in(`if t.mode == A { t = u; t.mode = B }`) == "AB BB CB"
  expect pairs_in(`p := &t; if t.mode == A { *p = u; t.mode = B }`) == "AB BB CB"
  expect pairs_in(`if t.mode == A { t, t.mode = u, B; t.mode = C }`) == "AB AC BC CC"
}

test "two pointers may be the same controller, but two fields can't" {
  expect pairs_in(`if t.mode == A && u.mode == A { u.mode = B; t.mode = C }`) == "AB AC BC"
  expect pairs(`
    type S struct{ up, down T }
    func (s *S) F() { if s.up.mode == A && s.down.mode == A { s.down.mode = B; s.up.mode = C } }
    `)
    == "AB AC"
}

test "a controller may be embedded, an element, or behind a pointer" {
  expect pairs_in_zones(`if s.mode == A { (*s).T.mode = B }`) == "AB"
  expect pairs_in_zones(`if s.all[i].mode == A { s.all[i].mode = B }`) == "AB"
  expect pairs_in_zones(`if s.now.mode == A { s.now.mode = B }`) == "AB"
  expect pairs_in_zones(`if s.all[i].mode == A { s.all[j].mode = B }`) == "AB BB CB"
  expect pairs_in_zones(`if s.all[i].mode == A { i++; s.all[i].mode = B }`) == "AB BB CB"
  expect pairs_in_zones(`if s.all[s.n].mode == A { s.n++; s.all[s.n].mode = B }`) == "AB BB CB"
  expect pairs_in_zones(`if s.now.mode == A { s.now = u; s.now.mode = B }`) == "AB BB CB"
}

test "a key or an index that changes names another controller" {
  head = `type K struct{ n int }; func F(all map[K]*T, k K, list []T, i int) { `
  body = each(
    `if all[k].mode == A { k.n++; all[k].mode = B } }`,
    `p := &k.n; if all[k].mode == A { *p = 1; all[k].mode = B } }`,
    `if list[i].mode == A { i, list = 0, list; list[i].mode = B } }`,
  )
  expect pairs(head + body) == "AB BB CB"
  expect pairs(head + `if all[k].mode == A { all[k].mode = B } }`) == "AB"
  above = `; func above(all map[K]*T, k K) M { k.n++; return all[k].mode }`
  expect pairs(head + `if above(all, k) == A { all[k].mode = B } }` + above) == "AB BB CB"
}

test "a call may point a field at another controller" {
  code = `type S struct{ now, next *T }; func (s *S) turn() M { s.now = s.next; return B }; `
  expect pairs(code + `func (s *S) F() { if s.now.mode == A { s.turn(); s.now.mode = B } }`)
    == "AB BB CB"
  expect pairs(code + `func (s *S) F(t *T) { if t.mode == A { s.turn(); t.mode = B } }`) == "AB"
}
