// These tests call the real Go code.
import ./samples { package, source }

fn modes(code: Str, field: Str = "T.mode", excluded: List<Text> = []) -> List<Text> {
  description = Reader.describe(package(code), Query { field, excluded })
  description.constants.map(constant => constant.names.join("="))
}

fn refusal(code: Str, field: Str = "T.mode") -> Text {
  _ = modes(code, field) catch e { return e.message }
  "accepted"
}

const declared: Str =
  `type M int; const (B M = 2; A M = 1; Same = A; limit = 9); type T struct{ mode M }`

test "the modes are the constants of the field's type, in order of value" {
  expect modes(declared) == ["A=Same=1", "B=2"]
  expect modes(declared, excluded: ["B"]) == ["A=Same=1"]
  expect modes(declared, excluded: ["C"]) fails Refused { .. }
}

test "a plain field's modes are the constants that it's given or tested for" {
  code = `
    const heat, other = "heat", "x"; type T struct{ mode string }
    var start = []*T{{"off"}, {mode: "idle"}}
    func f(t *T) { if t.mode != "fan" { t.mode = heat }; switch t.mode { case "eco": } }
    `
  expect modes(code) == [`"eco"`, `"fan"`, `heat="heat"`, `"idle"`, `"off"`]
}

test "a field can be named alone, through embedding, or by a chain" {
  code = declared + `; type Outer struct{ *T; inner T }`
  expect modes(code, each("mode", "Outer.mode", "Outer.inner.mode")).size == 2
}

test "a field that's missing, ambiguous or no mode is refused" {
  expect refusal(declared, "U.mode") == "the package has no type U"
  expect refusal(declared, "T.state") == "T has no field state"
  expect refusal(declared, "state") == "no struct has a field state"
  expect refusal(declared + `; type U struct{ mode M }`, "mode")
    == "2 structs have a field mode, so name one, as in Type.mode"
  expect refusal(`type T struct{ mode float64 }`)
    == "T.mode has type float64, but a mode must be an integer or a string"
  expect refusal(`import "os"; type T struct{ mode os.FileMode }`)
    == "the type of T.mode is imported, so the package isn't self-contained"
}

test "a mode whose value is imported is refused, unless it's excluded" {
  code = `import "hw"; ` + declared + each(`; const H M = hw.Heat`, `; const H = M(hw.Heat)`)
  expect refusal(code) == "the value of H is imported, so the package isn't self-contained"
  expect modes(code, excluded: ["H"]).size == 2
}

test "a package that doesn't compile is refused" {
  expect refusal("func (").starts_with("t.go:1:")
  expect refusal(`import "fmt"; ` + declared + "\nvar x = fmt.Sprint(C)")
    == "t.go:2:20: undefined: C"
  expect Reader.describe([], Query { field: "mode" }) fails Refused { .. }
}

test "imports are accepted without being read" {
  imports = `import ("sync"; "math/rand/v2"; "example.com/go-gpio"); `
  uses = `
    ; type U struct{ sync.Mutex }
    type Pin interface{ gpio.Pin }
    func f(u *U, p Pin) int { u.Lock(); p.High(); panic(rand.Int()) }
    `
  expect modes(imports + declared + uses).size == 2
}

test "a function that go/types skips is refused" {
  expect refusal(`import "hw"; ` + declared + "\nvar x = hw.Map\{func() int \{ return 1 }(): 2}")
    == "t.go:2:16: this function can't be checked without the imports"
}

test "an error in code that go/types skips is refused" {
  expect refusal(`import "hw"; ` + declared + "\nvar x = hw.Buffer[:y]")
    == "t.go:2:20: undefined: y"
}

test "build constraints choose the files" {
  sources = package(declared) + [source("x.go", "//go:build board\n\npackage p; const C M = 3")]
  expect Reader.describe(sources, Query { field: "mode" }).skipped == ["x.go"]
  expect Reader.describe(sources, Query { field: "mode", tags: ["board"] }).constants.size == 3
}
