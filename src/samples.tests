// Builds small Go packages for the tests.
import ./machine { Machine }
import ./reader { Query, Reader, Source }

pub fn source(name: Str, text: Str) -> Source { Source { name, content: copy text.bytes } }

// A package of one file, t.go, in which `code` starts on line 1.
pub fn package(code: Str) -> List<Source> { [source("t.go", "package p; {code}\n")] }

// A package in which T.mode is A, B or C. These are declared after `code`, to keep its lines.
pub fn controller(code: Str) -> List<Source> {
  declarations = `type M int; const (A M = iota; B; C); type T struct{ mode M; on bool; n int }`
  package("{code}\n{declarations}")
}

// The machine of a controller that has the helpers, and on the next line one method with this body.
pub fn machine_with(helpers: Str, body: Str) -> Machine {
  code = controller("{helpers}\nfunc (t *T) F(u *T, m M) \{ {body} }")
  machine.extract(Reader.describe(code, Query { field: "T.mode" }))
}

// Returns the pairs of modes in its table, as in "AB BC" for A to B and B to C.
pub fn pairs_with(helpers: Str, body: Str) -> Text {
  found = machine_with(helpers, body)
  names = found.modes.map(mode => mode.names[0])
  var pairs = found.transitions.map(row => names[row.change.from] + names[row.change.to])
  pairs.dedup()
  pairs.join(" ")
}

// Returns the distinct conditions of its rows.
pub fn conditions_with(helpers: Str, body: Str) -> List<Text> {
  Set.of(machine_with(helpers, body).transitions.map(row => row.conditions.join(" && ")))
    .into_list()
}
