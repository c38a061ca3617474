// These tests tell the named controller from others of its struct, where test/other_controllers.py
// doesn't.
import ./reader { Source }
import ./samples { controller, machine_from, machine_of, mode_names, package }

// Says how the first line of `code` shows in the report.
fn treatment(code: Str, field: Str = "P.heater.mode") -> Text {
  found = machine_of(code, field)
  notes = found.notes.filter(note => note.place.line == 1)
  if not found.transitions.any(row => row.site.place.line == 1) {
    return if notes.is_empty() { "left out" } else { "only noted" }
  }

  if notes.any(note => note.reason == :unattributed) { "noted" } else { "counts" }
}

// The same for the body of a method of P, which has these fields.
fn in_plant(fields: Str, body: Str, field: Str = "P.heater.mode") -> Text {
  head = `import ("hw"; "maps"); func (p *P) F(u *T) {`
  types = `type Side struct{ T }; type Link struct{ unit *T }; type Box[V any] struct{ a, b V }`
  treatment("{head} {body} }\ntype P struct\{ {fields} }; {types}", field)
}

test "each field of a longer chain tells controllers apart" {
  code = `; type P struct{ heater, fan T }; type Site struct{ north, south P; spare *P }`
  in_site = [
    ("s.north.heater.mode = B", "counts"),
    ("s.north = P\{}", "counts"),
    ("s.north.fan.mode = B", "left out"),
    ("s.south.heater.mode = B", "left out"),
    ("s.south = P\{}", "left out"),
    ("s.spare.fan.mode = B", "left out"),
    ("s.spare.heater.mode = B", "noted"),
  ]
  for (body, expected) in in_site {
    expect treatment("func (s *Site) F() \{ {body} }{code}", "Site.north.heater.mode") == expected
  }
}

test "overwriting a struct only sets the heater to its own part of the value" {
  code = `
    type P struct{ heater, fan T; more [2]T }
    func (p *P) F() { *p = P{heater: T{mode: B}, fan: T{mode: C}} }
    `
  found = machine_of(code, "P.heater.mode")
  expect found.transitions.map(row => row.change.to) == [1, 1, 1] and found.notes.is_empty()
  expect in_plant("heater, fan T", "var all [2]P; all = [2]P\{*p}; _ = all") == "counts"
}

test "setting the fan's own pointer is left out, though its unit may be the heater's" {
  field = "P.heater.unit.mode"
  expect in_plant("heater, fan Link", each("p.fan = Link\{u}", "p.fan.unit = u"), field)
    == "left out"
  expect in_plant("heater, fan Link", each("p.heater = Link\{u}", "p.heater.unit = u"), field)
    == "counts"
  expect in_plant("heater, fan Link", "p.fan.unit.mode = B", field) == "noted"
  expect in_plant("heater, fan *Link", "p.fan.unit = u", field) == "noted"
}

test "no pointer can make the heater a map's element, but it can a copy of one" {
  expect in_plant("heater *T; saved map[int]T", "p.saved[0] = *p.heater") == "left out"
  expect treatment(`
    func (t T) adopt(p *P) { defer func() { p.heater.n++ }(); use(p, &t); t.mode = B }
    func use(p *P, t *T) { p.heater = t }
    type P struct{ heater *T; saved map[int]T }; func (p *P) F() { p.saved[0].adopt(p) }
    `)
    == "noted"
}

test "a converted pointer may make one struct's field another's" {
  code = `func (f *Fan) Stop() { f.mode = A }; type Heater struct{ T }; type Fan struct{ T }; `
  converting = each(
    `func F(h *Heater) { (*Fan)(h).Stop() }`,
    `func F(f *Fan) *Heater { return (*Heater)(f) }`,
    `func F[H *Heater, X *Fan](h H) X { return X(h) }`,
  )
  expect treatment(code + converting, "Heater.mode") == "noted"
  harmless =
    `var _ any = (*Fan)(nil); type plain Fan; func F(f *Fan) { _ = (*plain)(f); _ = Heater(*f) }`
  expect treatment(code + harmless, "Heater.mode") == "left out"
}

test "a struct with no name may be declared again" {
  code = `; type P struct{ zone struct{ heater, fan T } }`
  head = `func F(z *struct{ heater, fan T }) `
  expect treatment(head + `{ z.heater.mode = B }` + code, "P.zone.heater.mode") == "noted"
  expect treatment(head + `{ z.fan.mode = B }` + code, "P.zone.heater.mode") == "left out"
  expect in_plant("heater struct\{ T }; fan struct\{ T }", "p.fan.mode = B") == "left out"
}

test "a field is known though its struct is generic, or came out of imported code" {
  expect in_plant("units Box[T]", "p.units.a.mode = B", "P.units.a.mode") == "counts"
  expect in_plant("units Box[T]", "p.units.b.mode = B", "P.units.a.mode") == "left out"
  expect in_plant("heater, fan Side", "hw.Same(p).heater.mode = B") == "counts"
  expect in_plant("heater, fan Side", "hw.Same(p).fan.mode = B") == "left out"
  expect in_plant("heater, fan T", "hw.Same(u).mode = B") == "noted"
}

test "one helper may be called on both, where neither has a path" {
  code = `
    type P struct{ heater, fan T }; func get() *P; func (t *T) set(m M) { t.mode = m }
    func F() { get().heater.set(B); get().fan.set(C) }
    `
  found = machine_of(code, "P.heater.mode")
  expect found.transitions.map(row => row.change.to) == [1, 1, 1] and found.notes.is_empty()
}

test "the note is given exactly when another field holds the struct, in any form" {
  body = each("u.mode = B", "*u = T\{}", "var v T; v.mode = B", "p := &u.mode; *p = B")
  holding = ["T", "*T", "[2]T", "map[*T]bool", "chan T", "Box[T]", "hw.Pointer[T]", "Units"]
  for form in holding[..] + ["int", "*P", "func(*T)", "any"] {
    code = "import \"hw\"; func F(u *T) \{ {body} }\ntype P struct\{ heater T; x {form} }"
    types = `; type Box[V any] struct{ v V }; type Units []*T`
    expect treatment(code + types) == if holding.has(form) { "noted" } else { "counts" }
    expect treatment(code + types, "T.mode") == "counts"
  }
}

test "a closure, a recursive call or a method value changes the controller that its helper is given" {
  helper = each(
    `func (t *T) h() { hw.After(func() { t.mode = B }) }`,
    `func (t *T) h() { t.mode = B; if t.on { t.h() } }`,
    `func (t *T) set() { t.mode = B }; func (t *T) h() { hw.After(t.set) }`,
  )
  uses = [
    ("p.heater.h()", "counts"),
    ("p.fan.h()", "left out"),
    ("hw.After(p.fan.h)", "left out"),
    ("p.fan.h(); u.h()", "noted"),
    ("p.fan.h(); (*T).h(u)", "noted"),
    ("p.fan.h(); hw.Same(u).h()", "noted"),
    ("p.fan.h(); p.heater.h()", "noted"),
    ("", "noted"),
  ]
  for (body, expected) in uses {
    caller = "type P struct\{ heater, fan T }; func (p *P) F(u *T) \{ {body} }"
    expect treatment("import \"hw\"; {helper}\n{caller}") == expected
  }
}

test "a field whose type is imported may be a pointer to the heater" {
  helper = "import \"hw\"; func h(t *T) \{ {each("t.mode = B", "func() \{ t.mode = B }()")} }"
  caller = `type P struct{ heater T; fan hw.Pointer[T] }; func (p *P) F() { h(p.fan) }`
  expect treatment("{helper}\n{caller}") == "noted"
}

test "a write that can't be followed is left out if it can only reach the fan" {
  write = each(
    "_ = &p.fan.one.mode",
    "_ = (*struct\{ mode M; on bool; n int })(&p.fan.one)",
    "clear(p.fan.list)",
    "copy(p.fan.row[:], p.fan.list)",
    "maps.Copy(p.fan.byKey, nil)",
    "maps.Insert(p.fan.byKey, hw.All)",
  )
  fields = "fan struct\{ one T; list []T; row [2]T; byKey map[int]T }; heater "
  expect in_plant(fields + "T", write) == "left out"
  may_be_pointed_at = not write.starts_with("maps")
  expect in_plant(fields + "*T", write) == if may_be_pointed_at { "counts" } else { "left out" }
}

test "overwriting the structs that hold the heater still counts" {
  body = each("copy(all, all)", "maps.Copy(map[int]P\{}, nil)", "_ = &p.heater.mode", "_ = &u.mode")
  expect in_plant("heater, fan T", "var all []P; {body}") == "counts"
}

test "a decoder is left out if nothing that it's given leads to the heater" {
  decodings = [
    ("", "&p.fan", "left out"),
    ("", "&p.heater", "counts"),
    ("", "&p.fan, p", "counts"),
    ("Peer *U", "&p.fan", "counts"),
    ("Any any", "&p.fan", "counts"),
  ]
  for (field, arguments, expected) in decodings {
    types = "type U struct\{ Mode M; {field} }; type P struct\{ heater, fan U }"
    code = "import \"hw\"; func (p *P) F() \{ hw.Unmarshal(nil, {arguments}) }\n{types}"
    expect treatment(code, "P.heater.Mode") == expected
  }
}

test "a write through a pointer to a mode is left out if only the fan's address is taken" {
  code = "func (m *M) Next() \{ *m++ }\ntype P struct\{ heater, fan T }; func (p *P) F() "
  expect treatment(code + `{ p.fan.mode.Next() }`) == "left out"
  expect treatment(code + `{ p.fan.mode.Next(); p.heater.mode.Next() }`) == "noted"
}

test "changing the fan keeps the heater's guard, but not that of a unit which may be the fan" {
  change = each(
    "p.fans[p.n].mode = A",
    "func() \{ p.fans[0] = T\{} }()",
    "clear(p.fans)",
    "maps.Copy(p.saved, nil)",
  )
  for unit in ["p.heater", "u"] {
    code = `
      import "maps"; type P struct{ heater T; fans []T; saved map[int]T; n int }
      func (p *P) F(u *T) { if UNIT.mode == B { CHANGE; UNIT.mode = C } }
      `
    found = machine_of(code.replace("UNIT", unit).replace("CHANGE", change), "P.heater.mode")
    expect if unit == "u" {
      found.transitions.any(row => row.change.from == 0)
    } else {
      found.transitions.size == 1 and found.notes.is_empty()
    }
  }
}

fn modes_of(sources: [Source]) -> Text {
  mode_names(machine_from(sources, "P.heater.mode")).join(" ")
}

test "a constant of the field's own type is a mode whichever controller uses it" {
  head = `type P struct{ heater, fan T }; func (t *T) set(m M) { t.mode = m }; func (p *P) F() `
  use = each("p.fan.mode = D", "p.fan.set(D)", "_ = p.fan.mode == D")
  expect modes_of(controller("{head}\{ const D M = 7; {use} }")) == "A B C D"
}

test "the zero that overwrites the fan isn't one of the heater's modes" {
  code = `
    type M int; const A M = 1; type T struct{ mode M }; type P struct{ heater, fan T }
    func (p *P) F() { p.UNIT = T{} }
    `
  expect modes_of(package(code.replace("UNIT", "fan"))) == "A"
  expect modes_of(package(code.replace("UNIT", "heater"))) == "0 A"
}

test "a plain constant of the fan's is a mode exactly when the heater may get it" {
  use = each(
    `p.UNIT.mode = "x"`,
    `p.UNIT = T{"x"}`,
    `_ = P{UNIT: T{"x"}}`,
    `_ = "x" == p.UNIT.mode`,
    `switch now := p.UNIT.mode; now { case "x": }`,
    `_ = p.UNIT.get() == "x"`,
    `p.UNIT.move("a", "x")`,
    `p.UNIT.move("x", "a")`,
    `next := ""; if p.UNIT.mode == "a" { next = "x" }; if next != "" { p.UNIT.mode = next }`,
  )
  unit = each("heater", "fan")
  passing = each(
    "",
    "p.heater = p.fan",
    "p.heater.mode = p.fan.get()",
    "_ = &P\{heater: p.fan}",
    "_ = P(struct\{ heater, fan T }\{heater: p.fan})",
  )
  code = `
    type T struct{ mode string }; type P struct{ heater, fan T }
    func (t *T) get() string { return t.mode }
    func (t *T) move(from, to string) { if t.mode == from { t.mode = to } }
    func (p *P) Start() { p.heater.move("a", "b") }
    `
  functions = "func (p *P) F() \{ {use.replace("UNIT", unit)} }; func (p *P) G() \{ {passing} }"
  is_mode = unit == "heater" or passing != ""
  expect modes_of(package("{code}\n{functions}")) == if is_mode { `"a" "b" "x"` } else { `"a" "b"` }
}
