// Builds small Go packages for the tests, and takes them through the real reader to their tables.
import ./machine { Machine, Transition }
import ./reader { Query, Reader, Source }

pub fn source(name: Str, text: Str) -> Source { Source { name, content: copy text.bytes } }

// A package of one file, t.go, in which `code` starts on line 1.
pub fn package(code: Str) -> List<Source> { [source("t.go", "package p; {code}\n")] }

// A package in which T.mode is A, B or C. These are declared after `code`, to keep its lines.
pub fn controller(code: Str) -> List<Source> {
  declarations = `type M int; const (A M = iota; B; C); type T struct{ mode M; on bool; n int }`
  package("{code}\n{declarations}")
}

pub fn machine_from(
  sources: [Source],
  field: Str = "T.mode",
  excluded: List<Text> = [],
) -> Machine {
  machine.extract(Reader.describe(sources, Query { field, excluded }))
}

// The machine of a controller that has this code.
pub fn machine_of(code: Str, field: Str = "T.mode") -> Machine {
  machine_from(controller(code), field)
}

// The code for the helpers, and on the next line one method with this body.
fn method(helpers: Str, body: Str) -> Text { "{helpers}\nfunc (t *T) F(u *T, m M) \{ {body} }" }

pub fn machine_with(helpers: Str, body: Str) -> Machine { machine_of(method(helpers, body)) }

pub fn mode_names(found: Machine) -> List<Text> { found.modes.map(mode => mode.names[0]) }

// Returns the pairs of modes in the table, as in "AB BC" for A to B and B to C.
pub fn pairs(code: Str, field: Str = "T.mode") -> Text {
  found = machine_of(code, field)
  names = mode_names(found)
  var changes = found.transitions.map(row => names[row.change.from] + names[row.change.to])
  changes.dedup()
  changes.join(" ")
}

pub fn pairs_with(helpers: Str, body: Str) -> Text { pairs(method(helpers, body)) }

pub fn pairs_in(body: Str) -> Text { pairs_with("", body) }

pub const every_pair: Str = "AA AB AC BA BB BC CA CB CC"

// Returns the mode that each of the wanted rows starts from, as in "AB" for two rows.
pub fn starting_modes(found: Machine, is_wanted: fn(Transition) -> Bool) -> Text {
  names = mode_names(found)
  found.transitions.filter(row => is_wanted(row)).map(row => names[row.change.from]).join("")
}

// Returns the distinct conditions of the rows.
pub fn conditions_of(rows: [Transition]) -> List<Text> {
  Set.of(rows.map(row => row.conditions.join(" && "))).into_list()
}

pub fn conditions_with(helpers: Str, body: Str) -> List<Text> {
  conditions_of(machine_with(helpers, body).transitions)
}

// The pairs for the body of a method of S, which holds controllers in three forms.
pub fn pairs_in_zones(body: Str) -> Text {
  pairs(`type S struct{ T; all []T; now *T }; func (s *S) F(i, j int, u *T) {` + body + "}")
}

// Whether a guard still holds after `middle`. The declarations may assign A, but not C.
pub fn keeps_guard(middle: Str, declarations: Str = "") -> Bool {
  imports = `import ("context"; "fmt"; "hw"; "log"; "sort"; "sync"; "time"); `
  head = `func (t *T) F(c chan int, mu *sync.Mutex) { if t.mode != B { return }; `
  not pairs("{imports}{head}{middle}; t.mode = C }\n{declarations}").contains("AC")
}

pub const sets_a: Str = `func (t *T) Reset() { t.mode = A }; `
