// These tests tell the lookup tables that may be changed from those that are fixed.
import ./samples { machine_of, machine_with }

fn is_noted(declarations: Str, body: Str) -> Bool {
  found = machine_with(`import ("hw"; "maps"; "slices"); ` + declarations, body)
  found.notes.any(note => note.reason == :changeable and note.place.line == 1)
}

// Whether a table that guards the only assignment may be changed, given this code in a function.
fn may_change(use: Str) -> Bool {
  declarations = """
    var rules = map[M]rule\{A: \{on: true, to: []M\{B}, more: &rule\{}}}
    type rule struct\{ on bool; to []M; pair [2]M; more *rule; wait hw.Duration }
    func (m M) show() \{}; func (m *M) bump() \{}; func (r rule) show() \{}
    type list []M; func (l list) fill() \{ l[0] = C }
    var kept []M; func G(t *T) (out []M) \{ {use}; return }
    """
  is_noted(declarations, `if rules[t.mode].on { t.mode = B }`)
}

test "a table may be changed if it's written, pointed at or handed on, even in part" {
  part = each(
    `USE(rules[A].to)`,
    `row := (rules[A]).to; USE(row)`,
    `r, _ := rules[A]; var again = r; func() { USE(again.to) }()`,
    `for _, r := range rules { USE(r.more.to) }`,
  )
  use = each(
    `X[0] = C`,
    `X[0]++`,
    `for _, X[0] = range hw.All {}`,
    `X[0].bump()`,
    `_ = &X[0]`,
    `_ = X[:]`,
    `_ = append(X, C)`,
    `clear(X)`,
    `slices.Sort(X)`,
    `kept = X`,
    `out = X`,
    `hw.Rows <- X`,
    `_ = [][]M{X}`,
    `var boxed any = X; hw.Fill(boxed)`,
    `var l list = X; l.fill()`,
    `var l hw.List[M] = X; l[0].bump()`,
  )
  (before, some(rest)) = part.cut_text("USE(") else panic("each part is used")
  (name, some(after)) = rest.cut(')') else panic("the use ends")
  expect may_change(before + use.replace("X", name) + after)
}

test "a table may be changed as a whole, or through a struct" {
  expect may_change(
    each(
      `rules = nil`,
      `rules[B] = rule{}`,
      `delete(rules, A)`,
      `maps.Copy(rules, hw.Rules)`,
      `_ = &rules`,
      `rules[A].show()`,
      `rules[A].more.on = true`,
      `*rules[A].more = rule{}`,
      `r := rules[A]; hw.Fill(&r)`,
    )
  )
}

test "an array is changed through a slice of it, but not through a copy" {
  guard = `if live[t.mode] { t.mode = B }; `
  expect is_noted(`var live = [3]bool{}`, guard + each(`hw.Fill(live[:])`, `live[A] = true`))
  expect is_noted(`var live hw.Flags = [3]bool{}`, guard + `live.Fill()`)
  expect not is_noted(`var live = [3]bool{}`, guard + `own := live; hw.Fill(own[:], live)`)
}

test "a table isn't fixed if it's sliced or handed to a helper, even to be read" {
  expect is_noted(`var live = [1]M{A}`, `if slices.Contains(live[:], t.mode) { t.mode = B }`)
  helper = `var live = map[M]bool{A: true}; func has(set map[M]bool, m M) bool { return set[m] }`
  expect is_noted(helper, `if has(live, t.mode) { t.mode = B }`)
}

test "a table is fixed if it's only read, or only a plain copy is handed on" {
  expect not may_change(
    each(
      `_ = len(rules) + len(rules[A].to)`,
      `for m := range rules { hw.Show(m) }`,
      `row := rules[A].to; for _, m := range row { m.bump() }; row = nil`,
      `_ = slices.Contains(rules[A].to, B) && rules[B].to != nil`,
      `hw.Show(rules[A].pair, rules[A].to[0], rules[A].wait.Seconds())`,
      `rules[A].to[0].show()`,
      `r := rules[A]; r.on, r.to, r.pair[0] = false, nil, C; hw.Fill(&r.pair)`,
      `rules := map[M]bool{}; rules[A] = true`,
    )
  )
}

const exported: Str = `
  var Next = map[M]M{A: B}; type key struct{ from M }; var held struct{ next map[M]M }
  func (t *T) get() M { return t.mode }; func (t *T) set(m M) { t.mode = m }
  func at(table map[M]M, m M) (M, bool) { to, ok := table[m]; return to, ok }
  `

test "such a table is noted if the mode looks it up, or meets one of its entries" {
  body = each(
    `_ = Next[t.mode]`,
    `was := t.get(); _ = Next[was+1]`,
    `at(Next, t.mode)`,
    `held.next = Next; _ = held.next[t.mode]`,
    `_ = Next[m] != t.mode`,
    `for from := range Next { switch t.mode { case from: } }`,
    `_ = slices.Contains([]M{Next[A]}, t.mode)`,
    `t.set(Next[m])`,
    `to, _ := at(Next, A); *t = T{mode: to}`,
  )
  expect is_noted(exported, body)
}

test "it isn't noted if it has nothing to do with the mode" {
  expect not is_noted(exported, each(`if Next[m] == B { t.mode = B }`, `at(Next, m); t.set(m)`))
  expect not is_noted(exported, `job := struct{ to, spare M }{B, Next[m]}; t.mode = job.to`)
  expect not is_noted(`var Zones = []T{{}}`, `was := Zones[0].mode; Zones[t.n].mode = was`)

  code = `var Next = map[M]M{}; type P struct{ heater, fan T }; func (p *P) F() { `
  expect machine_of(code + `p.fan.mode = Next[p.fan.mode] }`, "P.heater.mode").notes == []
}
