import ./samples { machine_with }

// The parts of the guards on the way to the first row's assignment.
fn parts_in(body: Str) -> List<Text> {
  helpers = `import "hw"; var a, b, c bool; var s string; var r rune; var ch chan bool`
  machine_with(helpers, body).transitions[0].conditions.flat_map(guard => parts_of(guard))
}

const wholes: List<Text> = [
  `a`,
  `(a || b && c)`,
  `(a && b)`,
  `!(a && (b || c) && c)`,
  `hw.Is(a && b, c)`,
  `hw.Table[a && b]`,
  `[]bool{…}[0]`,
  `<-ch`,
  `t.n < <-hw.Ticks`,
  `s == "é && b"`,
  `s == " <- "`,
  `s == "("`,
  `s == "\" && )"`,
  `s == "\\"`,
  "s == `\\`",
  "s == `\" && '`",
  `r == '"'`,
  `r == '\''`,
  `r == ']'`,
]

test "a guard is split at each && that's outside brackets and quotes" {
  parts: List<Text> = [each(wholes), each(wholes), "c"]
  expect parts_of(parts.join(" && ")) == parts
}

test "Go's own text of a guard is split in the same way" {
  condition = wholes.join("&&").replace("…", "a && b")
  expect parts_in("if {condition} \{ t.mode = B }") == wholes
}

test "a guard's parts are the conditions that have to hold" {
  expect parts_in(`if !(a && b) { return }; if (c && !a) { t.mode = B }`) == ["a", "b", "c", "!a"]
  expect parts_in(`if a && b { return }; t.mode = B`) == ["!(a && b)"]
  expect parts_in(`if a && b || c { t.mode = B }`) == ["(a && b || c)"]
  expect parts_in(`switch { case a && b, c: t.mode = B }`) == ["(a && b || c)"]
  expect parts_in(`switch a && b { case c: t.mode = B }`) == ["(a && b) == c"]
  expect parts_in(`select { case ch <- a && b: t.mode = B }`) == ["ch <- a && b"]
}
