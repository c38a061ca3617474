// These tests take guards in fixed lookup tables from Go code to the table of transitions.
import ./samples { conditions_with, machine_from, machine_with, mode_names, package, pairs_with }

test "a key that isn't known may pick any entry, or none" {
  helpers =
    `import "hw"; var byName = map[string]M{"x": B}; var byIndex = []M{B, C}; var gaps = [3]M{1: C}`
  expect pairs_with(helpers, `if t.mode == C { t.mode = byName[hw.Name] }`) == "CA CB"
  expect pairs_with(helpers, `if t.mode == C { t.mode = byName["x"] }`) == "CB"
  expect pairs_with(helpers, `if t.mode == C { t.mode = byIndex[u.mode] }`) == "CB CC"
  expect pairs_with(helpers, `if t.mode == C { t.mode = gaps[t.n] }`) == "CA CC"
}

test "an index out of range panics" {
  helpers = `var next = []M{B, C}; var live = [2]bool{B: true}; var rows = map[M][]M{A: {C}}`
  expect pairs_with(helpers, `t.mode = next[t.mode]`) == "AB BC"
  expect pairs_with(helpers, `if !live[t.mode] { t.mode = C }`) == "AC"
  expect pairs_with(helpers, `t.mode = rows[t.mode][0]`) == "AC"
}

test "a call beside a lookup may run before it panics, or change its key" {
  helpers = `var next = []M{B, C}; func (t *T) set(m M) int { t.mode = m; return 0 }`
  expect pairs_with(helpers, `if t.mode == A { n, _ := next[m], t.set(m); print(n) }`) == "AA AB AC"
  expect pairs_with(helpers, `if t.mode == A { n, _ := next[t.mode], t.set(B); t.mode = n }`)
    == "AB BB BC"
}

test "a part of a table that isn't a constant or a literal is unknown" {
  head = `import "hw"; var some M; var row map[M]bool; `
  expect pairs_with(head + `var next = []M{B, some, B}`, `t.mode = next[t.mode]`)
    == "AB BA BB BC CB"
  expect pairs_with(head + `var ok = map[M]map[M]bool{A: row}`, `if ok[t.mode][m] { t.mode = m }`)
    == "AA AB AC"

  lookup = `if to, ok := next[t.mode]; ok { t.mode = to }`
  expect pairs_with(head + "var next = map[M]M\{A: B, {each("some", "hw.Key")}: C}", lookup)
    == "AB AC BC CC"
  expect pairs_with(head + `var live = []bool{hw.Key: true}`, `if live[t.mode] { t.mode = A }`)
    == "AA BA CA"
}

test "a table's known parts narrow, though its other types are imported" {
  helpers = `
    import "hw"; type rule struct{ wait hw.Duration; to M }
    var on = map[M]map[hw.Event]rule{A: {hw.Cold: {hw.Second, B}}, B: {hw.Hot: {to: C}}}
    `
  expect pairs_with(
    helpers,
    `if r, ok := on[t.mode][hw.Next()]; ok { hw.Sleep(r.wait); t.mode = r.to }`,
  ) == "AB BC"
}

test "an entry may be kept in variables, and pass through helpers" {
  helpers = `
    type rule struct{ to M }; var rules = map[M]rule{A: {B}, B: {C}}
    var pointers = map[M]*rule{A: {B}, B: &rule{C}}; var lists = map[M][]M{A: {B}, B: {C}, C: {}}
    func find(m M) (rule, bool) { r, ok := rules[m]; return r, ok }
    func (t *T) get() M { return t.mode }
    func target(r rule) M { return r.to }; func (r rule) target() M { return r.to }
    `
  body = each(
    `if r, ok := find(t.mode); ok { t.mode = target(r) }`,
    `var r rule; var ok bool; if t.on { r, ok = rules[t.get()] }; if ok { t.mode = r.target() }`,
    `if _, ok := rules[t.mode]; ok { *t = T{mode: rules[t.mode].to} }`,
    `if r := pointers[t.mode]; r != nil { t.mode = r.to }`,
    `if row := lists[t.mode]; len(row) > 0 { t.mode = row[0] }`,
    `switch to := rules[t.mode].to; to { case B, C: t.mode = to }`,
  )
  expect pairs_with(helpers, body) == "AB BC" and machine_with(helpers, body).notes == []
}

test "a copy of an entry that's changed is unknown" {
  helpers = `type rule struct{ to M }; var rules = []rule{{B}}; func (r *rule) turn() { r.to = C }`
  change = each(`r.to = C`, `r.turn()`, `func() { r = rule{C} }()`, `r = rule{m}`)
  expect pairs_with(helpers, "r := rules[0]; {change}; if t.mode == A \{ t.mode = r.to }")
    == "AA AB AC"
}

test "a table that may be changed rules nothing out" {
  (name, more) = each(("Next", ""), ("next", `func init() { next[B] = A }`))
  expect pairs_with("var {name} = map[M]M\{A: B}; {more}", "t.mode = {name}[t.mode]")
    == "AA AB AC BA BB BC CA CB CC"
}

test "both keys of a lookup stay together" {
  helpers = `
    var ok = map[M]map[M]bool{A: {B: true}, B: {C: true}}
    func can(a, b M) bool { return ok[a][b] }
    `
  expect pairs_with(helpers, `from := u.mode; if can(from, m) && t.mode == from { t.mode = m }`)
    == "AB BC"
}

test "a key may be a struct or an array, however it's made" {
  helpers = `
    import "slices"; type edge struct{ from, to M }; type deep struct{ e edge; on bool }
    var edges = map[edge]bool{{to: B}: true, {B, C}: true, {C, A}: false}
    var list = []edge{{A, B}, {B, C}}
    var pairs = map[[2]M]bool{{1: B}: true, {B, C}: true}
    var deeps = map[deep]bool{{e: edge{A, B}}: true, {e: edge{B, C}}: true, {edge{C, A}, true}: true}
    func has(e edge) bool { return edges[e] }; func (t *T) get() M { return t.mode }
    `
  guard = each(
    `edges[edge{to: m, from: t.get()}]`,
    `key := (edge{t.mode, m}); edges[key]`,
    `has(edge{t.mode, m})`,
    `pairs[[2]M{t.mode, m}]`,
    `deeps[deep{e: edge{t.mode, m}}]`,
    `slices.Contains(list, edge{t.mode, m})`,
    `list[t.n] == (edge{t.mode, m})`,
  )
  expect pairs_with(helpers, "if {guard} \{ t.mode = m }") == "AB BC"
}

test "a key that's kept has the values that it was made with" {
  helpers = `type edge struct{ from, to M }; var edges = map[edge]bool{{A, B}: true}`
  body = `key := edge{t.mode, m}; t.mode, m = C, A; if edges[key] { t.mode = m }`
  expect pairs_with(helpers, body) == "AC BC CA CC"
}

test "a key of interface type only matches one of its own type" {
  helpers = `var byAny = map[any]bool{0: true, B: true}`
  expect pairs_with(helpers, `if !byAny[t.mode] { t.mode = C }`).contains("AC")
}

test "a variable picks the same entry until it's changed" {
  helpers =
    `var next = map[int]M{1: B, 2: C}; func known(n int) bool { _, ok := next[n]; return ok }`
  start = `if t.mode != C { return }; n := t.n; `
  expect pairs_with(helpers, start + `if known(n) { t.mode = next[n] }`) == "CB CC"
  expect pairs_with(helpers, start + `if n == 1 { t.mode = next[n] }`) == "CB"
  expect pairs_with(helpers, start + `n = 1; if t.on { n = 2 }; t.mode = next[n]`) == "CB CC"
  change = each(`n++`, `func() { n = 0 }()`, `n = u.n`)
  expect pairs_with(helpers, "{start}if known(n) \{ {change}; t.mode = next[n] }") == "CA CB CC"
}

test "each entry's from stays with its own to, in any loop over a table" {
  long = `{A, B}, `.repeat(200)
  helpers = """
    type rule struct\{ from, to M }; var rules = []rule\{\{A, B}, \{B, C}}
    var long = [...]rule\{{long}\{B, C}}; var next = map[M]M\{A: B, B: C}
    var lists = map[M][]M\{A: \{B}, B: \{C}}
    """
  body = each(
    `for from, to := range next { if from == t.mode { t.mode = to; break } }`,
    `for from, row := range lists { for _, to := range row { if t.mode == from { t.mode = to } } }`,
    `for i := 0; i < len(rules); i++ { if rules[i].from == t.mode { t.mode = rules[i].to } }`,
    `for _, r := range long { if r.from != t.mode { continue }; t.mode = r.to }`,
    `for _, r := range rules { if r == (rule{t.mode, m}) { t.mode = m } }`,
    `
      var best rule; ok := false
      for _, r := range rules { if r.from == t.mode && t.on { best, ok = r, true } }
      if ok { t.mode = best.to }
      `,
  )
  expect pairs_with(helpers, body) == "AB BC" and machine_with(helpers, body).notes == []
}

test "a loop gets the zeros between an array's entries, and anything from a row that's unknown" {
  helpers =
    `var short = [3]M{1: B}; var long = [1 << 30]M{1: B}; var row []M; var rows = [][]M{row}`
  expect pairs_with(
    helpers,
    "for _, to := range {each("short", "long")} \{ if t.on && t.mode == C \{ t.mode = to } }",
  ) == "CA CB"
  expect pairs_with(helpers, `for _, to := range rows[0] { if t.mode == C { t.mode = to } }`)
    == "CA CB CC"
}

test "a loop over an array's indexes doesn't read the array, so it can't panic" {
  body = "for i{each("", ", _")} := range grid[t.mode] \{ print(i); t.mode = A; break }"
  expect pairs_with(`var grid = [][2]M{{B, C}}`, body) == "AA BA CA"
}

test "a promoted method gets the part of the entry that it's declared on" {
  helpers = `
    type edge struct{ to M }; func (e edge) target() M { return e.to }
    func (m M) same() M { return m }
    var rules = []struct{ from M; edge; M }{{A, edge{B}, C}}
    `
  expect pairs_with(helpers, `t.mode = rules[t.mode].target()`) == "AB"
  expect pairs_with(helpers, `t.mode = rules[t.mode].same()`) == "AC"
}

test "a value has the conditions of its lookup, and not those of a later use of its entry" {
  helpers = `
    type rule struct{ to M; on bool }; var rules = []rule{{B, true}}
    func plan(m M) (M, bool) { if r := rules[m]; r.on { return r.to, true }; return A, false }
    `
  expect conditions_with(helpers, `if to, ok := plan(t.mode); ok { t.mode = to }`) == ["ok"]
  expect conditions_with(helpers, `m = A; if t.on { m = rules[0].to }; if m != A { t.mode = m }`)
    == ["t.on && m != A"]
}

test "a table's constant is a mode exactly when it can get to the field" {
  head = `
    const hot = "h"; var next = map[string]string{"a": hot, "k": "b"}; var list = []string{"c", hot}
    var ok = map[string]bool{"b": true, hot: true, "no": false}; var start = T{"a"}
    `
  (body, expected) = each(
    (`t.mode = next[t.mode]`, `"" "a" "b" hot`),
    (`t.mode = next["a"]`, `"a" hot`),
    (`if to := next[m]; to != "" && to != "b" { t.mode = to }`, `"a" hot`),
    (`if ok[m] { t.mode = m }`, `"a" "b" hot`),
    (`if to, found := next[t.mode]; found && m == to { t.mode = m }`, `"a" "b" hot`),
    (`if slices.Contains(list, m) { t.mode = m }`, `"a" "c" hot`),
    (`for _, to := range list { if m == to { t.mode = m } }`, `"a" "c" hot`),
    (`first := next[m]; _ = &T{mode: first}`, `"a" "b" hot`),
    (`if ok[next[m]] { t.mode = "a" }`, `"a"`),
  )
  code = "{head}\nfunc (t *T) F(m string) \{ {body} }"
  found = machine_from(package("import \"slices\"; type T struct\{ mode string }\n{code}"), "mode")
  expect mode_names(found).join(" ") == expected and found.notes == []
}
