// These tests are about places that may come to name another controller.
import ./samples { machine_with, pairs_with }

const globals: Str = `var heater, fan *T; var events chan M; `

// The rows of F, which may call a method that has this body and then announces its change.
fn pairs_with_setter(setter: Str, body: Str = "heater.set()") -> Text {
  pairs_with("{globals}func (t *T) set() \{ {setter}; events <- A }", body)
}

test "a receiver is its caller's place until that may be pointed elsewhere" {
  (tested, assigned) = each(("t", "heater"), ("heater", "t"))
  change = "if {tested}.mode == A \{ {assigned}.mode = B }"
  expect pairs_with_setter("{change}; heater = fan") == "AB"
  moved = each(
    `heater = fan; X`,
    `for range 2 { X; heater = fan }`,
    `for ; t.on; heater = fan { X }`,
    `again: X; heater = fan; if t.on { goto again }`,
  )
  expect pairs_with_setter(moved.replace("X", change)) == "AB BB CB"
}

test "a deferred call may run after the place was pointed elsewhere" {
  helpers = `
    func (t *T) set() { defer t.late(); heater = fan }
    func (t *T) late() { if heater.mode == A { t.mode = B } }
    `
  expect pairs_with(globals + helpers, "heater.set()") == "AB BB CB"
}

test "a guard isn't carried to the same setter's call on another controller" {
  stops = `heater = heater; if t.mode != A { panic(0) }; t.mode = B`
  expect pairs_with_setter("t.mode = B", `if heater.mode == A { fan.set() }`) == "AB BB CB"
  found = machine_with(
    "{globals}func (t *T) set() \{ {stops} }",
    "if heater.mode == C \{ fan.set()\nheater.set() }",
  )
  expect found.transitions.map(row => row.site.calls[0].line) == [2, 3]
}

test "a setter's own send cancels the guard only if it comes first" {
  body = `if heater.mode == A { heater.set() }`
  expect pairs_with_setter(`t.mode = B; t.mode = C`, body) == "AB BC"
  expect pairs_with_setter(`events <- B; t.mode = B`, body) == "AB BB CB"
}

test "a setter's own guard that's cancelled is noted" {
  helpers = globals + `func (t *T) set() { if t.mode == A { events <- B; t.mode = B } }`
  expect machine_with(helpers, "heater.set()").notes.map(note => note.reason.name) == ["forgotten"]
}

test "a copy of a struct points to the same controller" {
  helpers = `type Panel struct{ t *T }; func (p Panel) set() { MOVE; p.t.mode = B; events <- B }`
  body = `p := Panel{t}; if p.t.mode == A { p.set() }`
  expect pairs_with(globals + helpers.replace("MOVE", ""), body) == "AB"
  expect pairs_with(globals + helpers.replace("MOVE", "p.t = fan"), body) == "AB BB CB"
}
