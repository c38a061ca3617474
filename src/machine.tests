// These tests take one function's statements through the real reader to the table.
import ./samples { conditions_of, every_pair, machine_of, pairs, pairs_in, pairs_in_zones }

test "an assignment with no known guard is possible from every mode" {
  expect pairs_in("t.mode = B") == "AB BB CB"
  expect pairs_in("if t.on \{ (t.mode) = B }") == "AB BB CB"
}

test "a value that isn't known may be every mode" {
  body =
    each("t.mode = m", "t.mode++", "t.mode += B", "t.mode = M(t.n)", "for t.mode = range m \{}")
  expect pairs_in(body) == every_pair
}

test "a constant with no name is a mode too" { expect pairs_in("t.mode = 7") == "A7 B7 C7 77" }

test "a field of the same name in another struct is left out" {
  expect pairs(`type U struct{ mode M }; func (u *U) F() { u.mode = B }`) == ""
}

test "each transition cites its own line" {
  machine = machine_of(`
    func (t *T) F() { t.mode = A }
    //line other.go:100
    func (t *T) G() { t.n,
      t.mode = 1, B }
    `)
  expect machine.transitions.size == 6
  for row in machine.transitions {
    expect row.site.place.file == "t.go"
      and row.site.place.line == if row.change.to == 0 { 1 } else { 4 }
  }
}

test "two assignments in a row are two transitions" {
  expect pairs_in(`if t.mode == A { t.mode = B; t.mode = C }`) == "AB BC"
}

test "a condition narrows the modes on both of its sides" {
  expect pairs_in(`if t.mode == A { t.mode = B } else { t.mode = A }`) == "AB BA CA"
  expect pairs_in(`if A != t.mode { return }; t.mode = C`) == "AC"
  expect pairs_in(`if t.mode > A && !(t.mode >= C) { t.mode = A }`) == "BA"
  expect pairs_in(`if t.mode < B || t.mode == C && t.on { t.mode = B }`) == "AB CB"
  expect pairs_in(`if t.mode == A || t.on { t.mode = B }`) == "AB BB CB"
  expect pairs_in(`if t.mode <= B { if t.on { t.mode = A } }; if false { t.mode = C }`) == "AA BA"
}

test "a switch narrows the modes in each clause" {
  expect pairs_in(`switch t.mode { case A: t.mode = B; case B, C: t.mode = A }`) == "AB BA CA"
  expect pairs_in(`switch t.mode { default: t.mode = A; case A, B: }`) == "CA"
  expect pairs_in(`switch { case t.mode == A: case t.on, t.mode == B: t.mode = A }`) == "BA CA"
  expect pairs_in(`switch t.mode { case A: t.mode = B; fallthrough; case C: t.mode = A }`)
    == "AB BA CA"
  expect pairs_in(`switch t.mode { case A: if t.on { break }; return; case B: return }; t.mode = B`)
    == "AB CB"
}

test "a loop carries its modes round to the next turn" {
  expect pairs_in(`if t.mode == A { for t.on { t.mode = B } }`) == "AB BB"
  expect pairs_in(`if t.mode == A { for range 3 { t.mode = B; t.mode = C } }`) == "AB BC CB"
  expect pairs_in(`if t.mode == A { for ; t.on; t.mode = C { t.mode = B; continue } }`)
    == "AB BC CB"
  expect pairs_in(`for t.mode != A { }; t.mode = B`) == "AB"
  expect pairs_in_zones(
    `for i = range s.all { if j > 0 { s.all[i].mode = B } else if s.all[i].mode != A { return } }`
  ) == "AB BB CB"
}

test "labels and goto are followed" {
  expect pairs_in(`out: for { switch t.mode { case A: break out; default: break } }; t.mode = B`)
    == "AB"
  expect pairs_in(`if t.mode != A { return }; again: t.mode = B; if t.on { goto again }`) == "AB BB"
  expect pairs_in(`if t.mode == A { goto set }; return; set: t.mode = C`) == "AC"
  expect pairs_in(`next: for { for t.mode != A { continue next }; t.mode = B }`) == "AB"
}

test "each clause of a select or a type switch starts from the same modes" {
  expect pairs_in(
    `if t.mode == A { switch any(m).(type) { case int: t.mode = B; case M: t.mode = C } }`
  ) == "AB AC"
  expect pairs_in(`var c chan M; select { case <-c: t.mode = B; case t.mode = <-c: }`) == every_pair
}

// Returns the distinct conditions of the transitions to B.
fn conditions_in(body: Str) -> List<Text> {
  found = machine_of("func (t *T) F(x any, c chan M) \{ {body} }")
  conditions_of(found.transitions.filter(row => row.change.to == 1))
}

test "a transition has the conditions that every run passes on the way to it" {
  expect conditions_in(`t.mode = B`) == [""]
  expect conditions_in(`if t.on { t.n++ }; t.mode = B`) == [""]
  expect conditions_in(`if t.mode == A || t.on { if t.n < 3 { t.mode = B } }`)
    == ["(t.mode == A || t.on) && t.n < 3"]
  expect conditions_in(
    `if !t.on { return }; if t.n < 3 {} else if t.mode != A {} else { t.mode = B }`
  ) == ["t.on && !(t.n < 3) && t.mode == A"]
  expect conditions_in(`for i := 0; i < 3; i++ {}; for t.on {}; for t.n > 0 { t.mode = B }`)
    == ["!t.on && t.n > 0"]
}

test "the clauses of a switch or a select are conditions too" {
  expect conditions_in(`switch t.mode { case B: case A, C: t.mode = B }`)
    == ["(t.mode == A || t.mode == C)"]
  expect conditions_in(`switch t.n { default: t.mode = B; case 1, 2: }`) == ["t.n != 1 && t.n != 2"]
  expect conditions_in(`switch { case t.on: case t.n > 1: t.mode = B }`) == ["!t.on && t.n > 1"]
  expect conditions_in(`switch t.n { case 1: fallthrough; case 2: t.mode = B }`) == [""]
  expect conditions_in(`switch x.(type) { case int, M: t.mode = B }`) == ["x is int or M"]
  expect conditions_in(`select { case <-c: t.mode = B; default: }`) == ["<-c"]
}

test "a switch on a bool keeps each side of its comparison together" {
  expect conditions_in(`switch t.on { case t.n > 1 && t.n < 5: t.mode = B }`)
    == ["t.on == (t.n > 1 && t.n < 5)"]
  expect conditions_in(`switch t.on || t.n > 1 { case t.n < 5: default: t.mode = B }`)
    == ["(t.on || t.n > 1) != (t.n < 5)"]
  expect conditions_in(`switch t.n + 1 { case 2: t.mode = B }`) == ["t.n + 1 == 2"]
}

test "a local variable carries a mode to the assignment" {
  expect pairs_in(`next := B; if t.on { next = C }; if t.mode == A { t.mode = next }`) == "AB AC"
  expect pairs_in(`var next M; switch t.mode { case A: next = B; case B: next = C }; t.mode = next`)
    == "AB BC CA"
  expect pairs_in(`if now := t.mode; now == A { t.mode = B; t.mode = now }`) == "AB BA"
  expect pairs_in(`if t.mode == A { m = C; m, t.mode = t.mode, m; t.mode = m }`) == "AC CA"
  expect pairs_in(`if m != t.mode && m != A && t.mode != A { t.mode = m }`) == "BC CB"
}

test "an old copy of the mode is no guard" {
  expect pairs_in(
    `if t.mode == C { return }; was := t.mode; t.mode = B; if was == A { t.mode = C }`
  ) == "AB BB BC"
}

test "a variable that can change unseen isn't trusted" {
  change = each(`p := &m; *p = C`, `func() { m = C }()`, `m.bump()`, `m++`, `for m = range C {}`)
  expect pairs(
    "func (m *M) bump() \{}; func (t *T) F() \{ m := B; {change}; if t.mode == A \{ t.mode = m } }"
  ) == "AA AB AC"
}

test "an argument may be none of the modes" {
  expect pairs_in(`switch m { case A, B, C: default: t.mode = A }`) == "AA BA CA"
}

test "a value's conditions include those under which it was chosen" {
  expect conditions_in(`next := A; if t.n < 18 { next = B }; if t.on { t.mode = next }`)
    == ["t.n < 18 && t.on"]
}
