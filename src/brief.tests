// These tests run the real main with --brief, and check whole reports.
import server/scenarios { CommandResult, run_command }
import ./design
import ./main

fn expect_run(arguments: Str, files: [(Str, [u8])], expected: CommandResult) {
  scenarios.run(main.main, autostart: false, files: files, () => {
    expect run_command(arguments) == expected
  })
}

const stat: Str = `
  package stat

  type Mode int

  const (
    Idle Mode = iota
    Heating
    Cooling
  )

  type Stat struct{ mode Mode }

  func (s *Stat) set(m Mode) { s.mode = m }

  func (s *Stat) Tick(temp int, away bool) {
    if s.mode == Idle && temp < 18 {
      s.set(Heating)
    } else if s.mode == Heating && temp > 26 {
      s.set(Cooling)
    }
  }

  func (s *Stat) Boost() {
    if s.mode == Idle {
      s.set(Heating)
    }
  }

  func (s *Stat) Chill() {
    if s.mode != Cooling {
      s.set(Cooling)
    }
  }

  func (s *Stat) Stop() { s.set(Idle) }
  `

const stat_design = "Idle -> Heating, Cooling\n* -> Idle\n"

test "forbidden rows stay in full" with scenarios {
  stdout = """
    Modes: 3
      Idle
      Heating
      Cooling

    Transitions: 6
      Idle     -> Idle     stat.go:13 via stat.go:35
      Idle     -> Heating  stat.go:13 (2 ways)        when s.mode == Idle
      Idle     -> Cooling  stat.go:13 via stat.go:31  when s.mode != Cooling
      Heating  -> Idle     stat.go:13 via stat.go:35
      Heating  -> Cooling  stat.go:13 (2 ways)
      Cooling  -> Idle     stat.go:13 via stat.go:35

    Forbidden transitions: 2
      Heating  -> Cooling  stat.go:13 via stat.go:19  when !(s.mode == Idle && temp < 18) && s.mode == Heating && temp > 26
      Heating  -> Cooling  stat.go:13 via stat.go:31  when s.mode != Cooling

    Missing transitions: none

    Modes with no way out: none

    """
  files: [(Str, [u8])] = [("stat.go", stat), ("design.txt", stat_design)]
  expect_run(". Stat.mode --design design.txt --brief", files, CommandResult {
    exit_code: 1,
    stdout,
  })
}

test "without the option, no row is folded" with scenarios {
  stdout = """
    Modes: 3
      Idle
      Heating
      Cooling

    Transitions: 8
      Idle     -> Idle     stat.go:13 via stat.go:35
      Idle     -> Heating  stat.go:13 via stat.go:17  when s.mode == Idle && temp < 18
      Idle     -> Heating  stat.go:13 via stat.go:25  when s.mode == Idle
      Idle     -> Cooling  stat.go:13 via stat.go:31  when s.mode != Cooling
      Heating  -> Idle     stat.go:13 via stat.go:35
      Heating  -> Cooling  stat.go:13 via stat.go:19  when !(s.mode == Idle && temp < 18) && s.mode == Heating && temp > 26
      Heating  -> Cooling  stat.go:13 via stat.go:31  when s.mode != Cooling
      Cooling  -> Idle     stat.go:13 via stat.go:35

    Forbidden transitions: 2
      Heating  -> Cooling  stat.go:13 via stat.go:19  when !(s.mode == Idle && temp < 18) && s.mode == Heating && temp > 26
      Heating  -> Cooling  stat.go:13 via stat.go:31  when s.mode != Cooling

    Missing transitions: none

    Modes with no way out: none

    """
  files: [(Str, [u8])] = [("stat.go", stat), ("design.txt", stat_design)]
  expect_run(". Stat.mode --design design.txt", files, CommandResult { exit_code: 1, stdout })
}

test "a bad design is still refused" with scenarios {
  stderr = "statemap: design.txt:1: {design.Problem.malformed.message}\n"
  files: [(Str, [u8])] = [("stat.go", stat), ("design.txt", "Idle Heating\n")]
  expect_run(". Stat.mode --design design.txt --brief", files, CommandResult {
    exit_code: 2,
    stderr,
  })
}

test "a condition in parentheses counts as a whole, and rows that keep the mode fold"
    with scenarios {
  code = `
    package stat

    type Mode int

    const (
      Idle Mode = iota
      Heating
      Cooling
    )

    type Stat struct{ mode Mode }

    func (s *Stat) heat() { s.mode = Heating }

    func (s *Stat) Morning(cold, home, boost bool) {
      if home && s.mode == Idle && (cold || boost) {
        s.heat()
      }
    }

    func (s *Stat) Evening(cold, home, late bool) {
      if s.mode == Idle && (cold || late) && home {
        s.heat()
      }
    }

    func (s *Stat) rest() { s.mode = Idle }

    func (s *Stat) Window(open bool) {
      if open {
        s.rest()
      }
    }

    func (s *Stat) Stop() { s.rest() }
    `
  stdout = """
    Modes: 3
      Idle
      Heating
      Cooling

    Transitions: 4
      Idle     -> Idle     stat.go:27 (2 ways)
      Idle     -> Heating  stat.go:13 (2 ways)  when home && s.mode == Idle
      Heating  -> Idle     stat.go:27 (2 ways)
      Cooling  -> Idle     stat.go:27 (2 ways)

    Modes with no way out: none

    """
  expect_run("--brief . Stat.mode", [("stat.go", code)], CommandResult { stdout })
}

test "rows that differ only in their conditions fold" with scenarios {
  code = `
    package stat

    type Mode int

    const (
      Idle Mode = iota
      Heating
      Cooling
    )

    type Stat struct{ mode Mode }

    func (s *Stat) Tick(temp int, frost bool) {
      if s.mode != Idle {
        return
      }
      var next Mode
      if frost {
        next = Heating
      } else if temp < 18 {
        next = Heating
      } else {
        next = Cooling
      }
      s.mode = next
    }
    `
  stdout = """
    Modes: 3
      Idle
      Heating
      Cooling

    Transitions: 2
      Idle  -> Heating  stat.go:25 (2 ways)  when s.mode == Idle
      Idle  -> Cooling  stat.go:25           when s.mode == Idle && !frost && !(temp < 18)

    Modes with no way out: 2
      Heating
      Cooling

    """
  expect_run(". Stat.mode --brief", [("stat.go", code)], CommandResult { exit_code: 1, stdout })
}

test "the notes stay" with scenarios {
  code = `
    package stat

    type Mode int

    const (
      Off Mode = iota
      On
    )

    type Stat struct{ mode Mode }

    func (s *Stat) set(m Mode) { s.mode = m }

    func (s *Stat) Restore(saved byte) { s.set(Mode(saved)) }

    func (s *Stat) Start() {
      if s.mode == Off {
        s.set(On)
      }
    }
    `
  stdout = """
    Modes: 2
      Off
      On

    Transitions: 4
      Off  -> Off  stat.go:12 via stat.go:14
      Off  -> On   stat.go:12 (2 ways)
      On   -> Off  stat.go:12 via stat.go:14
      On   -> On   stat.go:12 via stat.go:14

    Modes with no way out: none

    Notes: 1
      stat.go:12: the value isn't known, so it counts as every mode that the tests before it allow

    """
  expect_run(". Stat.mode --brief", [("stat.go", code)], CommandResult { stdout })
}
