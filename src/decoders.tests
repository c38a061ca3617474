// These tests say which calls decode into a controller. Most cross the ways to come by a function
// with the ways to come by what it's given.
import server/scenarios
import ./reports { expect_report, through_idle }
import ./samples { machine_of }

const head: Str = `
  import ("cmp"; "context"; "encoding/json"; "fmt"; "hw"; "maps"; "slices"; "sync/atomic")
  type U struct{ Mode M; Limit int; Raw []byte; Limits *Config }; type plain U
  type Config struct{ Low int }; type Fill = func([]byte, any) error
  type Plant struct{ live atomic.Pointer[U]; config atomic.Pointer[Config]; in, out Fill }
  var (ctx context.Context; live atomic.Pointer[U]; p Plant; all []*U; box hw.Box[*U])
  `

// Whether the code counts as every transition, with its note. If it doesn't, it has to have no row.
fn counts(body: Str, helpers: Str = "") -> Bool {
  found = machine_of("{head}\n{helpers}\nfunc F(u *U, b []byte) \{ {body} }", "U.Mode")
  is_noted = found.notes.any(note => note.reason == :escape)
  expect found.transitions.size == if is_noted { 9 } else { 0 }
  is_noted
}

test "a function decodes by way of a value exactly when it does by its own name" {
  (function, decodes) = each(
    ("json.Unmarshal", true),
    ("hw.NewCodec().Decode", true),
    ("hw.Codec\{Back: json.Unmarshal}.Encode", false),
    ("hw.Send", false),
    ("func([]byte, any) error \{ return nil }", false),
  )
  (call, helpers) = each(
    (`FN(b, X)`, ""),
    (`f := FN; f(b, X)`, ""),
    (`var f Fill = FN; g := f; defer g(b, X)`, ""),
    (`kept(b, X)`, `var kept = FN`),
    (`p.in = FN; p.out = json.Unmarshal; p.in(b, X)`, ""),
    (`p.in = FN; hw.Same(&p).in(b, X)`, ""),
    (`byName["json"](b, X)`, `var byName = map[string]Fill{"json": FN}`),
    (`for _, f := range []Fill{FN} { f(b, X) }`, ""),
    (`pick()(b, X)`, `func pick() Fill { return FN }`),
    (`apply(FN, X)`, `func apply(f Fill, v any) { f(nil, v) }`),
  )
  (body, declared) = (call.replace("FN", function), helpers.replace("FN", function))
  expect counts(body.replace("X", "u"), declared) == decodes
  expect not counts(body.replace("X", "&u.Limit"), declared)
}

test "a function that another package supplies goes by its variable's name, or else its type" {
  (name, go_type, decodes) = each(
    ("unmarshal", "func(any) error", true),
    ("fill", "func(interface\{}) error", true),
    ("decode", "func(*plain)", true),
    ("unmarshal", "hw.Func", true),
    ("encode", "func(any) error", false),
    ("save", "func(any) ([]byte, error)", false),
    ("publish", "func(any)", false),
    ("log", "func(...any) error", false),
    ("check", "func(*plain) error", false),
  )
  code = each(
    `func (u *U) Load(NAME TYPE) { NAME(X) }`,
    `func (u *U) Load(NAME TYPE) { NAME(X) }; func init() { new(U).Load(nil) }`,
    `func (u *U) Load(NAME TYPE) { u.load(NAME) }; func (u *U) load(f TYPE) { f(X) }`,
    `var kept TYPE; func Use(NAME TYPE) { kept = NAME }; func (u *U) Load() { kept(X) }`,
    `func (u *U) Offer() { hw.Register(func(NAME TYPE) { NAME(X) }) }`,
    `func (u *U) Load() { var NAME TYPE = hw.Pick(); NAME(X) }`,
    `var UPPER TYPE; func (u *U) Load() { UPPER(X) }`,
    `type Options struct{ UPPER TYPE }; func (u *U) Load(o Options) { o.UPPER(X) }`,
  )
  filled = code.replace("NAME", name).replace("UPPER", name.upper_ascii()).replace("TYPE", go_type)
  expect counts("", filled.replace("X", "(*plain)(u)")) == decodes
  expect not counts("", filled.replace("X", "nil"))
}

test "wherever a controller comes from, only decoding into it counts" {
  source = each(
    `v := u; USE`,
    `v := ctx.Value(0).(*U); USE`,
    `if v, ok := ctx.Value(0).(*U); ok { USE }`,
    `switch v := ctx.Value(0).(type) { case *U: USE }`,
    `v := live.Load(); USE`,
    `v := p.live.Swap(nil); USE`,
    `v := ctx.Value(0).(*Plant).live.Load(); USE`,
    `for _, v := range slices.Backward(all) { USE }`,
    `for v := range maps.Values(map[int]*U{}) { USE }`,
  )
  into_it = [
    `json.Unmarshal(b, v)`,
    `json.Unmarshal(b, &v)`,
    `parse := json.Unmarshal; parse(b, (*plain)(v))`,
    `var x any = v; json.NewDecoder(nil).Decode(x)`,
    `hw.Decode(v, hw.Form)`,
  ]
  others = [
    `json.NewEncoder(nil).Encode(v)`,
    `json.Unmarshal(b, &v.Limit)`,
    `json.Unmarshal(v.Raw, v.Limits)`,
    `text, _ := json.Marshal(v); hw.Unmarshal(text, &Config{})`,
    `save := json.Marshal; text, _ := save(v); hw.Unmarshal(text, &Config{})`,
    `hw.Unmarshal([]byte(fmt.Sprint(v)), p.config.Load())`,
    `hw.Unmarshal(hw.Client.Fetch(v), ctx.Value(v).(*Config))`,
    `hw.Unmarshal(hw.Fetch(context.WithValue(ctx, 0, v)), &Config{})`,
    `json.Unmarshal(hw.Fetch(v), &Config{})`,
  ]
  expect into_it.filter(use => not counts(source.replace("USE", use))) == []
  expect others.filter(use => counts(source.replace("USE", use))) == []
}

test "what other imported code makes of a controller may be that controller" {
  target = each("live.Load()", "box.Get()", "hw.Same(u)", "cmp.Or(u, nil)", "slices.Clone(all)[0]")
  use = each(`json.Unmarshal(b, X)`, `v := X; hw.Decode(v, hw.Form)`, `load(X)`)
  expect counts(use.replace("X", target), `func load(v any) { json.Unmarshal(nil, v) }`)
}

test "a decoder may be given the controller by a helper" {
  load = `import "hw"; type U struct{ Mode M }; func load(v any) { hw.Unmarshal(nil, v) }; `
  expect machine_of(load + `func F(u *U) { load(u) }`, "U.Mode").transitions.size == 9
}

test "any decoder can write an exported field, exactly when it's given the controller" {
  is_given = each(true, false)
  target = if is_given { "u" } else { "new(int)" }
  passed =
    each("X", "any(X)", "same(X)", "[]any\{X}[0]", "&struct\{ In any }\{X}").replace("X", target)
  call = each(
    "hw.Unmarshal(nil, X)",
    "hw.Unmarshal(X, hw.Strict)",
    "hw.NewDecoder().Decode(X)",
    "codec.Decode(X)",
    "Unmarshal(X)",
  )
  declarations = `
    import "hw"; type U struct{ Mode M }; func same(v any) any { return v }
    var codec interface{ Decode(any) }; var Unmarshal func(any)
    `
  code = "{declarations}\nfunc F(u *U) \{ {call.replace("X", passed)} }"
  expect machine_of(code, "U.Mode").transitions.size == if is_given { 9 } else { 0 }
}

test "the decoder that UnmarshalYAML is given counts as every transition" with scenarios {
  code = `
    package stat

    type Mode int

    const (
      Idle Mode = iota
      Heating
      Cooling
    )

    type T struct{ Mode Mode }

    func (t *T) Stop() { t.Mode = Idle }

    func (t *T) UnmarshalYAML(unmarshal func(any) error) error {
      type plain T
      return unmarshal((*plain)(t))
    }
    `
  report = """
    Modes: 3
      Idle
      Heating
      Cooling

    Transitions: 12
      Idle     -> Idle     stat.go:13
      Idle     -> Idle     stat.go:17
      Idle     -> Heating  stat.go:17
      Idle     -> Cooling  stat.go:17
      Heating  -> Idle     stat.go:13
      Heating  -> Idle     stat.go:17
      Heating  -> Heating  stat.go:17
      Heating  -> Cooling  stat.go:17
      Cooling  -> Idle     stat.go:13
      Cooling  -> Idle     stat.go:17
      Cooling  -> Heating  stat.go:17
      Cooling  -> Cooling  stat.go:17

    Forbidden transitions: 2
      Heating  -> Cooling  stat.go:17
      Cooling  -> Heating  stat.go:17

    Missing transitions: none

    Modes with no way out: none

    Notes: 1
      stat.go:17: the field can be written unseen through this, so it counts as every transition
    """
  expect_report("stat.go", code, "T.Mode", 1, report, through_idle)
}

test "a decoder in a variable counts, and so does decoding into what an import hands back"
    with scenarios {
  code = `
    package stat

    import (
      "context"
      "encoding/json"
      "sync/atomic"
    )

    type Mode int

    const (
      Idle Mode = iota
      Heating
      Cooling
    )

    type T struct{ Mode Mode }

    func (t *T) Stop() { t.Mode = Idle }

    func (t *T) Load(b []byte) error {
      parse := json.Unmarshal
      return parse(b, t)
    }

    func Put(ctx context.Context, b []byte) error {
      t := ctx.Value("stat").(*T)
      return json.Unmarshal(b, t)
    }

    var live atomic.Pointer[T]

    func Reload(b []byte) error { return json.Unmarshal(b, live.Load()) }

    func Save() ([]byte, error) { return json.Marshal(live.Load()) }

    func Limit(b []byte) (n int, err error) {
      parse := json.Unmarshal
      err = parse(b, &n)
      return
    }
    `
  report = """
    Modes: 3
      Idle
      Heating
      Cooling

    Transitions: 30
      Idle     -> Idle     stat.go:19
      Idle     -> Idle     stat.go:23
      Idle     -> Idle     stat.go:28
      Idle     -> Idle     stat.go:33
      Idle     -> Heating  stat.go:23
      Idle     -> Heating  stat.go:28
      Idle     -> Heating  stat.go:33
      Idle     -> Cooling  stat.go:23
      Idle     -> Cooling  stat.go:28
      Idle     -> Cooling  stat.go:33
      Heating  -> Idle     stat.go:19
      Heating  -> Idle     stat.go:23
      Heating  -> Idle     stat.go:28
      Heating  -> Idle     stat.go:33
      Heating  -> Heating  stat.go:23
      Heating  -> Heating  stat.go:28
      Heating  -> Heating  stat.go:33
      Heating  -> Cooling  stat.go:23
      Heating  -> Cooling  stat.go:28
      Heating  -> Cooling  stat.go:33
      Cooling  -> Idle     stat.go:19
      Cooling  -> Idle     stat.go:23
      Cooling  -> Idle     stat.go:28
      Cooling  -> Idle     stat.go:33
      Cooling  -> Heating  stat.go:23
      Cooling  -> Heating  stat.go:28
      Cooling  -> Heating  stat.go:33
      Cooling  -> Cooling  stat.go:23
      Cooling  -> Cooling  stat.go:28
      Cooling  -> Cooling  stat.go:33

    Forbidden transitions: 6
      Heating  -> Cooling  stat.go:23
      Heating  -> Cooling  stat.go:28
      Heating  -> Cooling  stat.go:33
      Cooling  -> Heating  stat.go:23
      Cooling  -> Heating  stat.go:28
      Cooling  -> Heating  stat.go:33

    Missing transitions: none

    Modes with no way out: none

    Notes: 3
      stat.go:23: the field can be written unseen through this, so it counts as every transition
      stat.go:28: the field can be written unseen through this, so it counts as every transition
      stat.go:33: the field can be written unseen through this, so it counts as every transition
    """
  expect_report("stat.go", code, "T.Mode", 1, report, through_idle)
}
