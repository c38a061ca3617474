// Builds small Go packages for the tests.
import ./reader { Source }

pub fn source(name: Str, text: Str) -> Source { Source { name, content: copy text.bytes } }

// A package of one file, t.go, in which `code` starts on line 1.
pub fn package(code: Str) -> List<Source> { [source("t.go", "package p; {code}\n")] }

// A package in which T.mode is A, B or C. These are declared after `code`, to keep its lines.
pub fn controller(code: Str) -> List<Source> {
  declarations = `type M int; const (A M = iota; B; C); type T struct{ mode M; on bool; n int }`
  package("{code}\n{declarations}")
}
