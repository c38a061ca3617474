// A type that depends on an import is lost to go/types. These tests compare code that has one with
// the same code whose types are written out.
import ./machine { Machine }
import ./reader { Query, Reader }
import ./samples { package }

fn machine_of(code: Str, field: Str = "T.mode") -> Machine {
  imports = `import ("context"; "encoding/json"; "fmt"; "hw"; "maps"; "slices"; "sync/atomic")`
  machine.extract(Reader.describe(package("{imports}; {code}"), Query { field }))
}

test "a variable lets the same modes in, however it's declared" {
  (go_type, literal) = each(("= string", `"eco"`), ("= int", "7"), ("string", `"eco"`))
  use = each(
    `if v == K { t.mode = v }`,
    `switch v { case K: t.set(v) }`,
    `if K != (v) { return }; w := v; var x M; x = w; t.mode = x`,
    `if isK(v) { *t = T{mode: v} }`,
    `if v == K { *t = T{v, true} }`,
    `if ok := v == K; ok { t.mode, t.on = v, ok }`,
    `if t.on { v = K }; t.mode = v`,
  )
  code = """
    type M {go_type}; type T struct\{ mode M; on bool }
    func (t *T) set(m M) \{ t.mode = m }; func isK(m M) bool \{ return m == K }; const K = {literal}
    func (t *T) F(given any) \{ BODY }
    """
  plain = machine_of(code.replace("BODY", "var v M = hw.Get(); {use}"))
  expect plain.modes.map(mode => mode.names[0]) == ["K"]

  declarations = [
    `v := hw.Get(); USE`,
    `var v = hw.Get() + hw.More; USE`,
    `v, err := hw.Port.Get(func() {}); _ = err; USE`,
    `var _, v = hw.Get(); USE`,
    `v := M(hw.Get()); USE`,
    `v, _ := hw.Get().(M); USE`,
    `all := hw.All(); first := all[0]; v := first; USE`,
    `if v := hw.Get(); true { USE }`,
    `for _, v := range hw.All() { USE; break }`,
    `for v := range hw.All() { USE; break }`,
    `select { case v := <-hw.Commands: USE }`,
    `switch v := hw.Get().(type) { case M: USE }`,
    `switch v := given.(type) { case M: USE }`,
  ]
  for declaration in declarations {
    found = machine_of(code.replace("BODY", declaration.replace("USE", use)))
    expect found.modes == plain.modes
    expect found.transitions.map(row => row.change) == plain.transitions.map(row => row.change)
  }
}

test "such a variable may be returned by a helper" {
  found = machine_of(`
    type T struct{ mode string }
    func parse() (string, bool) { v := hw.Get(); return v, v == "eco" }
    func (t *T) F() { if m, ok := parse(); ok { t.mode = m } }
    `)
  expect found.modes.map(mode => mode.names[0]) == [`"eco"`]
}

test "one that never gets to the field lets no mode in" {
  use = each(`if v == "eco" { t.mode = m }`, `if v != "eco" { t.mode = v }`)
  code = "type T struct\{ mode string }; func (t *T) F(m string) \{ v := hw.Get(); {use} }"
  expect machine_of(code).modes == []
}
