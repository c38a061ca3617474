// These tests take guards that are returned as errors from Go code to the table.
import ./samples { conditions_with, machine_with, pairs_with }

const from_any: Str = "AB BB CB"

const head: Str = `
  import ("errors"; "fmt"; "hw"; other "hw/errors")
  type refusal struct{ n int }; func (refusal) Error() string { return "" }
  type list []error; func (list) Error() string { return "" }
  func (t *T) need(m M) error { if t.mode != m { return errors.New("") }; return nil }
  `

// The pairs behind a check that runs this code in every mode but A.
fn behind_check(refusing: Str, declarations: Str = "") -> Text {
  check = "func (t *T) check() (err error) \{ if t.mode != A \{ {refusing} }; return nil }"
  pairs_with("{head}\n{check}\n{declarations}", `if t.check() == nil { t.mode = B }`)
}

test "some errors are never nil, however they get to the caller" {
  made = each(`errors.New("")`, `fmt.Errorf("%w", nil)`, `refusal{}`, `&refusal{1}`, `&hw.Error{}`)
  expect behind_check(each("return X", "e := X; return e", "err = X; return").replace("X", made))
    == "AB"
  expect behind_check("return Err", "var Err {each("", "error")} = {made}") == "AB"
  expect behind_check("return refuse()", "func refuse() error \{ return {made} }") == "AB"
  expect behind_check("return refuse()", "func refuse() (e error) \{ e = {made}; return }") == "AB"
}

test "an error that has been found not to be nil is passed on" {
  refusing = each(
    `if e := hw.Do(); e != nil { return e }; return refusal{}`,
    `if _, err = hw.Do(); nil != err { return }; return refusal{}`,
    `e := hw.Do(); if e == nil { e = t.need(A) }; print(e.Error()); return e`,
  )
  expect behind_check(refusing) == "AB"
}

test "any other error may be nil or not" {
  (refusing, declarations) = each(
    (`return hw.Do()`, ""),
    (`return hw.Err`, ""),
    (`return other.New("")`, ""),
    (`return errors.Join(nil)`, ""),
    (`return errors.Unwrap(t.need(A))`, ""),
    (`return list{}`, ""),
    (`return Err`, `var Err error`),
    (`return Err`, `var Err = errors.New(""); func Quiet() { Err = nil }`),
    (`return Err`, `var Err = errors.New(""); var p = &Err`),
    (`return Err`, `var Err error = refusal{}; func G(all []error) { for _, Err = range all {} }`),
    (`e := errors.New(""); func() { e = nil }(); return e`, ""),
    (`e := t.need(A); hw.Clear(&e); return e`, ""),
    (`defer func() { err = nil }(); return refusal{}`, ""),
    (`defer func() { recover() }(); panic(0)`, ""),
    (`var s struct{ e error }; s.e = refusal{}; return s.e`, ""),
  )
  expect behind_check(refusing, declarations) == from_any
}

test "a nil that may be a pointer isn't taken for a nil error" {
  passing = each(
    `var e *refusal; return e`,
    `return t.exact()`,
    `if e := hw.Do(); e == nil { return e }; panic(0)`,
    `e := hw.Do(); e = nil; return e`,
  )
  helpers = """
    {head}
    func (t *T) exact() *refusal \{ if t.mode != A \{ return &refusal\{} }; return nil }
    func (t *T) check() error \{ if t.mode == A \{ {passing} }; return refusal\{} }
    """
  expect pairs_with(helpers, `if t.check() != nil { t.mode = B }`) == from_any
  expect pairs_with(helpers, `if t.exact() != nil { t.mode = B }`) == "BB CB"
}

test "an error may be stored, passed on or wrapped before it's compared" {
  helpers = `
    func wrap(e error) error { if e != nil { e = fmt.Errorf("%w", e) }; return e }
    func failed(e error) bool { return e != nil }; func must(e error) { if e != nil { panic(e) } }
    func check(ok bool) error { if ok { return nil }; return refusal{} }
    `
  guard = each(
    `if err := t.need(A); err != nil { return }`,
    `var err error; if err = wrap(t.need(A)); err != nil { return }`,
    `err := hw.Do(); if err == nil { err = t.need(A) }; if err != nil { return }`,
    `err := errors.New(""); if t.mode == A { err = nil }; if wrap(err) != nil { return }`,
    `ok := t.need(A) == nil; if !ok { return }`,
    `if failed(t.need(A)) { return }`,
    `must(t.need(A))`,
    `switch t.need(A) { case nil: default: return }`,
    `if check(t.mode == A) != nil { return }`,
    `if t.need(B) == nil || t.need(C) == nil { return }`,
  )
  expect pairs_with("{head}\n{helpers}", "{guard}; t.mode = B") == "AB"
}

test "an error tells nothing of another controller, or after the guard is lost" {
  made = each(`err := u.need(A)`, `err := t.need(A); hw.Lock()`, `err := t.need(A); t = u`)
  expect pairs_with(head, "{made}; if err == nil \{ t.mode = B }") == from_any
}

test "a mode stays with its error, even if the failure doesn't depend on the mode" {
  helpers = `
    func plan(t *T) (M, error) { if e := hw.Do(); e != nil { return C, e }; return B, t.need(A) }
    func again(t *T) (M, error) { return plan(t) }
    `
  expect pairs_with("{head}\n{helpers}", `if next, err := again(t); err == nil { t.mode = next }`)
    == "AB"
}

test "an error adds no conditions of its own" {
  helpers = `
    func (t *T) check(m M) error { if t.on { if m == B { return nil } }; return refusal{} }
    `
  expect conditions_with("{head}\n{helpers}", `if t.check(m) == nil { t.mode = m }`)
    == ["t.check(m) == nil"]

  fatal = `func fatal(err error) { panic(err) }`
  body = `if err := t.need(A); err != nil { fatal(err) }; t.mode = B`
  expect conditions_with("{head}\n{fatal}", body) == [""]
}

test "a guard that's lost in a helper which doesn't see the mode is noted at the call" {
  helper = `import "hw"; func save() error { hw.Lock(); return nil }`
  found = machine_with(helper, `if t.mode == A && save() == nil { t.mode = B }`)
  expect found.notes.map(note => "{note.place.line} {note.reason.name}") == ["2 forgotten"]
}
