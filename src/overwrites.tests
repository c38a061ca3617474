// These tests are about the writes to a mode that don't name its field, such as by a pointer.
import server/scenarios
import ./reports { expect_report }
import ./samples { every_pair, machine_of, pairs, pairs_in, pairs_in_zones }

test "replacing a whole controller assigns its mode" {
  expect pairs_in(`if t.mode == A { *t = T{mode: B}; t.mode = C }`) == "AB BC"
  expect pairs_in(`if t.mode == B { *t = T{n: 1} }`) == "BA"
  expect pairs_in(`if t.mode == B { *t = T{t.mode, true, 0} }`) == "BB"
  expect pairs_in(`*t = *u`) == every_pair
  expect pairs_in_zones(`if s.mode == A { *s = S{T: T{mode: C}} }`) == "AC"
  expect pairs(`func F(a *[2]T) { *a = [2]T{} }`) == every_pair
  expect pairs(`func put[V any](p *V, v V) { *p = v }; func F(t *T) { put(t, T{}) }`) == every_pair
}

test "replacing a pointer in the field's chain assigns the mode" {
  head = `type S struct{ now *T }; func (s *S) F() { if s.now.mode == A { `
  code = head + each(`s.now = &T{mode: C} } }`, `*s = S{&T{mode: C}} } }`)
  expect pairs(code, "S.now.mode") == "AC"
  expect pairs(code, "T.mode") == ""
}

test "the mode is known after replacing that pointer, unless that may move its owner too" {
  head = `type S struct{ now *T; next *S }; func (s *S) F() { `
  code = head + each(`s.now = &T{mode: C}`, `*s = S{now: &T{mode: C}}`) + `; s.now.mode = B }`
  expect pairs(code, "S.now.mode") == "AC BC CB CC"
  moving = head + `*s.next = S{&T{mode: C}, &S{now: new(T)}}; s.next.now.mode = B }`
  expect pairs(moving, "S.now.mode").contains("AB")
}

test "a new controller starts in the mode that it's made with" {
  expect pairs_in(`v := &T{mode: B}; v.mode = C`) == "BC"
  expect pairs_in(each(`v := new(T); v.mode = C`, `var v T; v.mode = C`)) == "AC"
  expect pairs_in(`_ = *t; v := *t; v.n++; _ = []T{{mode: B}}`) == ""
}

test "a write that can't be followed counts as every transition" {
  body = each(
    `_ = &t.mode`,
    `copy(make([]T, 1), []T{*t})`,
    `clear([]T{})`,
    `_ = (*struct{ mode M; on bool; n int })(t)`,
  )
  expect pairs_in(body) == every_pair
  expect pairs(`func F[S ~[]T](to, from S) { copy(to, from) }`) == every_pair
  expect pairs(`func (m *M) Next() {}; var next = new(T).mode.Next`) == every_pair
  expect pairs(`import "encoding/json"; func F(t *T) { json.Unmarshal(nil, t) }`) == ""
}

test "filling a map in one call is every transition, exactly when a loop that does it has rows" {
  map_type = each("map[int]E", "map[hw.Key]E", "Named", "G")
  element = each("T", "[1]T", "struct\{ T }", "*T", "[]T", "map[int]T", "M", "hw.Value")
  fill = each(
    "maps.Copy(to, from)",
    "maps.Insert(to, maps.All(from))",
    "defer std.Copy(to, from)",
    "(maps.Copy[X, X])(to, from)",
    "maps.Copy(func() (X, X) \{ return to, from }())",
    "fill := maps.Copy[X, X]; fill(to, from)",
    "var fill func(X, X) = maps.Copy; fill(to, from)",
  )
  head = `
    import ("hw"; "maps"; std "maps"); type Named map[int]E
    func F[G ~map[int]E](to, from X) { BODY }
    `
  code = "{head}\ntype E = {element}"
  looped =
    machine_of(code.replace("BODY", `for k, v := range from { to[k] = v }`).replace("X", map_type))
  filled = machine_of(code.replace("BODY", fill).replace("X", map_type))
  is_overwritten = not looped.transitions.is_empty()
  expect filled.transitions.size == if is_overwritten { 9 } else { 0 }
  expect filled.notes.any(note => note.reason == :escape) == is_overwritten
}

test "a map of controllers may be filled by generic code, or after its type is lost" {
  head = `import "maps"; func fill[V any](to, from map[int]V) { maps.Copy(to, from) }; `
  body = each(`fill(m, m)`, `maps.Copy(maps.Clone(m), m)`)
  expect pairs("{head}func F(m map[int]T) \{ {body} }") == every_pair
}

test "reading a map of controllers, or removing them from it, is no transition" {
  body = each(
    `_ = maps.Clone(m)`,
    `_ = maps.Equal(m, m)`,
    `_ = maps.Collect(maps.All(m))`,
    `maps.DeleteFunc(m, nil)`,
    `clear(m)`,
    `other.Copy(m, m)`,
    `_ = maps.Copy[map[int]int, map[int]int]; size(m); other.Copy(m, m)`,
  )
  head = `import ("maps"; other "hw/maps"); func size(m map[int]T) int { return len(m) }; `
  expect pairs("{head}func F(m map[int]T) \{ {body} }") == ""
}

test "an exported or embedded field can be written in more ways" {
  decoded =
    `import "encoding/json"; type U struct{ Mode M }; func F(u *U) { json.Unmarshal(nil, u) }`
  expect machine_of(decoded, "U.Mode").transitions.size == 9
  expect machine_of(
    `type U struct{ M }; func (m *M) Next() {}; func F(u *U) { u.Next() }`,
    "U.M",
  ).transitions.size == 9
}

test "an embedded field's pointer method writes it, even if it isn't called by name" {
  method = each(`func (m *M) Halt() { *m = C }`, `func (m *M) Halt() { set(m) }`)
  caller = each(
    "",
    `func F(u *U) { interface{ Halt() }(u).Halt() }`,
    `func F(u *U) { (*U).Halt(u) }`,
    `func F(u *U) { hw.Run(u) }`,
  )
  code = "import \"hw\"; type U struct\{ M }; func set(p *M) \{ *p = C }; {method}\n{caller}"
  written = machine_of(code, "U.M").transitions.filter(row => row.site.place.line == 1)
  expect Set.of(written.map(row => row.change)).size == 3
}

test "a write through a pointer to the field cites its own line" {
  rows = machine_of("func F(t *T) \{ p := &t.mode\n*p = B }").transitions
  expect rows.count(row => row.site.place.line == 2) == 3
}

test "a pointer to the field may be written by imported or generic code, or after a conversion" {
  write = each(`hw.Set(p)`, `fmt.Scan(p)`, `put(p, B)`, `*(*int)(p) = 1`)
  head =
    `import ("fmt"; "hw"); func put[V any](p *V, v V) { *p = v }; func F(t *T) { p := &t.mode; `
  rows = machine_of("{head}if t.mode == A \{ {write}\nt.mode = C } }").transitions
  expect rows.count(row => row.site.place.line == 2) == 3
}

test "taking the address of a pointer in the field's chain counts as every transition" {
  code = `type S struct{ now *T }; func (s *S) F() { p := &s.now; *p = &T{mode: C} }`
  expect pairs(code, "S.now.mode") == every_pair
  expect pairs(code, "T.mode") == ""
}

test "restoring a map of controllers counts as every transition" with scenarios {
  code = `
    package plant

    import "maps"

    type Mode int

    const (
      Off Mode = iota
      On
    )

    type Unit struct{ mode Mode }

    type House struct{ zones, saved map[string]Unit }

    func (u *Unit) Start() {
      if u.mode == Off {
        u.mode = On
      }
    }

    func (h *House) Restore() { maps.Copy(h.zones, h.saved) }
    `
  report = """
    Modes: 2
      Off
      On

    Transitions: 5
      Off  -> Off  plant.go:22
      Off  -> On   plant.go:18  when u.mode == Off
      Off  -> On   plant.go:22
      On   -> Off  plant.go:22
      On   -> On   plant.go:22

    Forbidden transitions: 1
      On  -> Off  plant.go:22

    Missing transitions: none

    Modes with no way out: none

    Notes: 1
      plant.go:22: the field can be written unseen through this, so it counts as every transition
    """
  expect_report("plant.go", code, "Unit.mode", 1, report, "Off -> On\nfinal On\n")
}
