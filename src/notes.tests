// These tests take Go code to the notes at the end of the report.
import server/scenarios
import ./reports { expect_report }
import ./samples { machine_from, machine_of, package }
import ./flow { Place }

test "an import of reflect is noted, and so is an assignment that never runs" with scenarios {
  code = `
    package stat

    import "reflect"

    type Mode int

    const (
      Idle Mode = iota
      Heating
    )

    type T struct{ mode Mode }

    func (t *T) Kind() string { return reflect.TypeOf(t.mode).Name() }

    func (t *T) Pulse() {
      if t.mode != Idle {
        return
      }
      t.mode = Heating
      if t.mode == Idle {
        t.mode = Heating
      }
      t.mode = Idle
    }
    `
  report = `
    Modes: 2
      Idle
      Heating

    Transitions: 2
      Idle     -> Heating  stat.go:20  when t.mode == Idle
      Heating  -> Idle     stat.go:24  when t.mode == Idle

    Modes with no way out: none

    Notes: 2
      stat.go:3: writes that use this import aren't seen
      stat.go:22: this assignment makes no transition, as it never runs in any of the modes
    `
  expect_report("stat.go", code, "T.mode", 0, report)
}

test "a setter that moves its caller's pointer cancels the guard, with a note" with scenarios {
  code = `
    package stat

    type Mode int

    const (
      Idle Mode = iota
      Heating
      Cooling
    )

    type T struct{ mode Mode }

    type Plant struct{ lead, spare *T }

    func (t *T) retire(p *Plant) {
      t.mode = Idle
      p.lead = p.spare
    }

    func (p *Plant) Changeover() {
      if p.lead.mode == Heating {
        p.lead.retire(p)
        p.lead.mode = Heating
      }
    }
    `
  report = `
    Modes: 3
      Idle
      Heating
      Cooling

    Transitions: 4
      Idle     -> Heating  stat.go:23                 when p.lead.mode == Heating
      Heating  -> Idle     stat.go:16 via stat.go:22  when p.lead.mode == Heating
      Heating  -> Heating  stat.go:23                 when p.lead.mode == Heating
      Cooling  -> Heating  stat.go:23                 when p.lead.mode == Heating

    Modes with no way out: none

    Notes: 1
      stat.go:17: other code may change the mode here, so earlier guards don't hold after it
    `
  expect_report("stat.go", code, "T.mode", 0, report)
}

test "notes explain the surprises" {
  machine = machine_of(`
    import "reflect"
    func (t *T) F(m M) { t.mode = m }
    func (t *T) G(m M) { if m == A { t.mode = m } }
    func (t *T) H(c chan int) { if t.mode == A { <-c; t.mode = B } }
    func (t *T) I(c chan int) { <-c; t.mode = B
      <-c }
    func (t *T) J() { if t.mode == A && t.mode == B { t.mode = C } }
    func (t *T) K() any { return reflect.ValueOf(&t.mode) }
    `)
  expect machine.notes.map(note => "{note.place.line} {note.reason.name}")
    == ["1 unchecked", "2 unknown_value", "4 forgotten", "7 never_runs", "8 escape"]
}

test "a lost guard is noted though only tracking finds the modes" {
  sources = package(`
    type T struct{ mode string }; func (t *T) set(m string) { t.mode = m }
    func (t *T) F(c chan int) { t.set("heat"); <-c; t.set("idle") }
    `)
  machine = machine_from(sources, "mode")
  expect machine.notes == [Note { place: Place { file: "t.go", line: 2 }, reason: :forgotten }]
}
