// Builds small Go packages for the tests.
import ./reader { Source }

pub fn source(name: Str, text: Str) -> Source { Source { name, content: copy text.bytes } }

// A package of one file, t.go, in which `code` starts on line 1.
pub fn package(code: Str) -> List<Source> { [source("t.go", "package p; {code}\n")] }
