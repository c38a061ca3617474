// These tests run the real main on packages that are guarded by lookup tables, returned errors and
// stored tests, and check whole reports.
import server/scenarios { CommandResult, run_command }
import ./main

fn expect_report(file: Str, field: Str, code: Str, design: Str, exit_code: u8, report: Str) {
  path = "p/{file}"
  files: [(Str, [u8])] = [(path, code), ("design.txt", design)]
  scenarios.run(main.main, autostart: false, files: files, () => {
    expect run_command("p {field} --design design.txt")
      == CommandResult { exit_code, stdout: "{report}\n" }
  })
}

test "a stored test tells of the mode when it was made" with scenarios {
  code = `
    package stat

    import (
      "sync"
    )

    type Mode int

    const (
      Off Mode = iota
      Idle
      Heating
      Fault
    )

    type Stat struct {
      mu   sync.Mutex
      mode Mode
    }

    func (t *Stat) Step(hot bool) {
      idle := t.mode == Idle
      running := idle || t.mode == Heating
      if running && hot {
        t.mode = Fault
      }
      if idle {
        t.mode = Heating
      }
    }

    func (t *Stat) Start() {
      off := t.mode == Off
      t.mu.Lock()
      defer t.mu.Unlock()
      if off {
        t.mode = Idle
      }
    }
    `
  design = `
    Off -> Idle
    Idle -> Heating, Fault
    Heating -> Idle, Fault
    final Fault
    `
  report = `
    Modes: 4
      Off
      Idle
      Heating
      Fault

    Transitions: 8
      Off      -> Idle     stat.go:37  when off
      Idle     -> Idle     stat.go:37  when off
      Idle     -> Heating  stat.go:28  when idle
      Idle     -> Fault    stat.go:25  when running && hot
      Heating  -> Idle     stat.go:37  when off
      Heating  -> Fault    stat.go:25  when running && hot
      Fault    -> Idle     stat.go:37  when off
      Fault    -> Heating  stat.go:28  when idle

    Forbidden transitions: 2
      Fault  -> Idle     stat.go:37  when off
      Fault  -> Heating  stat.go:28  when idle

    Missing transitions: none

    Modes with no way out: none
    `
  expect_report("stat.go", "Stat.mode", code, design, 1, report)
}

test "an error narrows each branch to the modes that can give it" with scenarios {
  code = `
    package stat

    import (
      "errors"
      "fmt"
      "os"
    )

    type Mode int

    const (
      Off Mode = iota
      Idle
      Heating
      Fault
    )

    var ErrMode = errors.New("wrong mode")

    type Stat struct{ mode Mode }

    func (t *Stat) need(m Mode) error {
      if t.mode != m {
        return ErrMode
      }
      return nil
    }

    func (t *Stat) plan() (Mode, error) {
      if err := t.need(Idle); err != nil {
        return Off, fmt.Errorf("can't heat: %w", err)
      }
      return Heating, nil
    }

    func (t *Stat) Heat() error {
      next, err := t.plan()
      if err != nil {
        return err
      }
      t.mode = next
      return nil
    }

    func (t *Stat) Trip() {
      if t.need(Off) != nil {
        t.mode = Fault
      }
    }

    func (t *Stat) healthy() error {
      if t.mode == Fault {
        return os.Setenv("ALARM", "1")
      }
      return nil
    }

    func (t *Stat) Rest() {
      if t.healthy() == nil {
        t.mode = Idle
      }
    }
    `
  design = `
    Off -> Idle
    Idle -> Heating, Fault
    Heating -> Idle, Fault
    final Fault
    `
  report = `
    Modes: 4
      Off
      Idle
      Heating
      Fault

    Transitions: 8
      Off      -> Idle     stat.go:60  when t.healthy() == nil
      Idle     -> Idle     stat.go:60  when t.healthy() == nil
      Idle     -> Heating  stat.go:41  when err == nil
      Idle     -> Fault    stat.go:47  when t.need(Off) != nil
      Heating  -> Idle     stat.go:60  when t.healthy() == nil
      Heating  -> Fault    stat.go:47  when t.need(Off) != nil
      Fault    -> Idle     stat.go:60  when t.healthy() == nil
      Fault    -> Fault    stat.go:47  when t.need(Off) != nil

    Forbidden transitions: 1
      Fault  -> Idle  stat.go:60  when t.healthy() == nil

    Missing transitions: none

    Modes with no way out: none
    `
  expect_report("stat.go", "Stat.mode", code, design, 1, report)
}
