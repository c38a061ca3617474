fn modes() -> List<Constant> {
  [
    Constant { names: ["Idle", "Resting", "-1"] },
    Constant { names: ["Heat", `"heat"`] },
    Constant { names: [`"a, \"b\" -> #c"`] },
  ]
}

fn allowed(text: Str) -> List<(Int, Int)> {
  parse(text, modes()).allowed.map(change => (Int(change.from), Int(change.to)))
}

test "a line allows each change from its left to its right" {
  expect allowed("") == []
  expect allowed("\u{feff}# none\r\n\n\tIdle->Heat # one\r\nIdle -> Heat") == [(0, 1)]
  expect allowed("Idle, Heat -> Heat,Idle") == [(0, 1), (0, 0), (1, 1), (1, 0)]
}

test "a star is every other mode" {
  expect allowed("* -> Idle") == [(1, 0), (2, 0)]
  expect allowed("Heat -> *") == [(1, 0), (1, 2)]
}

test "a mode goes by any of its names" {
  expect allowed(each("Resting -> heat", `-1->"heat"`)) == [(0, 1)]
  expect allowed(`Idle -> "a, \"b\" -> #c"`) == [(0, 2)]
}

test "modes that the code lacks are numbered after its own" {
  design = parse("final Fault, Idle\nDefrost -> Fault\nfinal -> Idle", modes())
  expect design.absent == ["Fault", "Defrost", "final"]
  expect design.finals == Set.of([3, 0])
  expect design.allowed == Set.of([Change { from: 4, to: 3 }, Change { from: 5, to: 0 }])
}

test "a malformed line is refused with its number" {
  line =
    each("Idle", "Idle ->", "-> Idle", "Idle -> Heat,", "Idle Heat -> Idle", "A -> B -> C", "final")
  expect parse("Idle -> Heat\n{line}", modes()) fails InvalidLine { number: 2, problem: :malformed }
  expect parse(each(`Idle -> "heat`, `"\`), modes()) fails InvalidLine {
    number: 1,
    problem: :unclosed_quote,
  }
}

test "any text is read or refused" (text: Text) {
  _ = parse(text, modes()) catch _ { return }
}
