// These tests run the real main with each way to choose the files, the field and the modes.
import server/scenarios { CommandResult }
import ./reports { expect_report, expect_run, through_idle }

const stat: Str = `
  package stat

  type Mode int

  const (
    Idle Mode = iota
    Heating
    Cooling
  )

  type T struct{ mode Mode }

  func (t *T) Start(hot bool) {
    if t.mode != Idle {
      return
    }
    if hot {
      t.mode = Cooling
    } else {
      t.mode = Heating
    }
  }

  func (t *T) Stop() {
    if t.mode != Idle {
      t.mode = Idle
    }
  }
  `

const boost: Str = `
  //go:build boost

  package stat

  func (t *T) Boost() {
    if t.mode == Heating {
      t.mode = Cooling
    }
  }
  `

fn expect_with_boost(options: Str, expected: CommandResult) {
  files: [(Str, [u8])] = [("stat.go", stat), ("boost.go", boost), ("design.txt", through_idle)]
  expect_run(". T.mode --design design.txt{options}", files, expected)
}

test "a file that its build constraints leave out is only noted" with scenarios {
  stdout = """
    Modes: 3
      Idle
      Heating
      Cooling

    Transitions: 4
      Idle     -> Heating  stat.go:20  when t.mode == Idle && !hot
      Idle     -> Cooling  stat.go:18  when t.mode == Idle && hot
      Heating  -> Idle     stat.go:26  when t.mode != Idle
      Cooling  -> Idle     stat.go:26  when t.mode != Idle

    Forbidden transitions: none

    Missing transitions: none

    Modes with no way out: none

    Notes: 1
      boost.go: not read, because of its build constraints

    """
  expect_with_boost("", CommandResult { stdout })
}

test "a build tag brings that file in" with scenarios {
  stdout = """
    Modes: 3
      Idle
      Heating
      Cooling

    Transitions: 5
      Idle     -> Heating  stat.go:20  when t.mode == Idle && !hot
      Idle     -> Cooling  stat.go:18  when t.mode == Idle && hot
      Heating  -> Idle     stat.go:26  when t.mode != Idle
      Heating  -> Cooling  boost.go:7  when t.mode == Heating
      Cooling  -> Idle     stat.go:26  when t.mode != Idle

    Forbidden transitions: 1
      Heating  -> Cooling  boost.go:7  when t.mode == Heating

    Missing transitions: none

    Modes with no way out: none

    """
  expect_with_boost(" --tag boost", CommandResult { exit_code: 1, stdout })
}

test "a bare field, an excluded constant, a second name and a final mode go together"
    with scenarios {
  code = `
    package stat

    type Mode int

    const (
      Idle Mode = iota
      Heating
      Fault
      numModes
    )

    const Standby = Idle

    type T struct{ mode Mode }

    func (t *T) Tick(temp int) {
      switch t.mode {
      case Standby:
        t.mode = Heating
      case Heating:
        if temp > 60 {
          t.mode = Fault
          return
        }
        t.mode = Standby
      }
    }
    `
  design = `
    Standby -> Heating
    Heating -> Idle, Fault
    final Fault  # needs an engineer
    `
  report = `
    Modes: 3
      Idle
      Heating
      Fault

    Transitions: 3
      Idle     -> Heating  stat.go:19  when t.mode == Standby
      Heating  -> Idle     stat.go:25  when t.mode == Heating && !(temp > 60)
      Heating  -> Fault    stat.go:22  when t.mode == Heating && temp > 60

    Forbidden transitions: none

    Missing transitions: none

    Modes with no way out: 1
      Fault (final in the design)
    `
  expect_report("stat.go", code, "mode --exclude numModes", 0, report, design)
}

test "a design may quote a mode, and may have one that the code lacks" with scenarios {
  code = `
    package stat

    type T struct{ mode string }

    func (t *T) Toggle() {
      if t.mode == "idle" {
        t.mode = "fan only"
      } else {
        t.mode = "idle"
      }
    }
    `
  design = `
    idle -> "fan only", defrost
    "fan only" -> idle
    `
  report = `
    Modes: 2
      "fan only"
      "idle"

    Transitions: 2
      "fan only"  -> "idle"      stat.go:9  when t.mode != "idle"
      "idle"      -> "fan only"  stat.go:7  when t.mode == "idle"

    Forbidden transitions: none

    Missing transitions: 1
      "idle" -> defrost

    Modes that only the design has: 1
      defrost

    Modes with no way out: none
    `
  expect_report("stat.go", code, "T.mode", 1, report, design)
}

test "a package that uses an undeclared mode is refused" with scenarios {
  code = `
    package stat

    type Mode int

    const (
      Idle Mode = iota
      Heating
      Cooling
    )

    type T struct{ mode Mode }

    func (t *T) Defrost() { t.mode = Defrosting }
    `
  files: [(Str, [u8])] = [("stat.go", code), ("design.txt", through_idle)]
  stderr = "statemap: stat.go:13:34: undefined: Defrosting\n"
  expect_run(". T.mode --design design.txt", files, CommandResult { exit_code: 2, stderr })
}

test "a bare field that two structs have is refused" with scenarios {
  code = "{stat}\n\ntype Fan struct\{ mode Mode }\n"
  stderr = "statemap: 2 structs have a field mode, so name one, as in Type.mode\n"
  expect_run(". mode", [("stat.go", code)], CommandResult { exit_code: 2, stderr })
}
