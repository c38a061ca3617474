// These tests run the real main with --brief, and check whole reports.
import server/scenarios { CommandResult }
import ./design
import ./reports { expect_report, expect_run, through_idle }

const stat: Str = `
  package stat

  type Mode int

  const (
    Idle Mode = iota
    Heating
    Cooling
  )

  type Stat struct{ mode Mode }

  func (s *Stat) set(m Mode) { s.mode = m }

  func (s *Stat) Tick(temp int, away bool) {
    if s.mode == Idle && temp < 18 {
      s.set(Heating)
    } else if s.mode == Heating && temp > 26 {
      s.set(Cooling)
    }
  }

  func (s *Stat) Boost() {
    if s.mode == Idle {
      s.set(Heating)
    }
  }

  func (s *Stat) Chill() {
    if s.mode != Cooling {
      s.set(Cooling)
    }
  }

  func (s *Stat) Stop() { s.set(Idle) }
  `

test "forbidden rows stay in full" with scenarios {
  report = """
    Modes: 3
      Idle
      Heating
      Cooling

    Transitions: 6
      Idle     -> Idle     stat.go:13 via stat.go:35
      Idle     -> Heating  stat.go:13 (2 ways)        when s.mode == Idle
      Idle     -> Cooling  stat.go:13 via stat.go:31  when s.mode != Cooling
      Heating  -> Idle     stat.go:13 via stat.go:35
      Heating  -> Cooling  stat.go:13 (2 ways)
      Cooling  -> Idle     stat.go:13 via stat.go:35

    Forbidden transitions: 2
      Heating  -> Cooling  stat.go:13 via stat.go:19  when !(s.mode == Idle && temp < 18) && s.mode == Heating && temp > 26
      Heating  -> Cooling  stat.go:13 via stat.go:31  when s.mode != Cooling

    Missing transitions: none

    Modes with no way out: none
    """
  expect_report("stat.go", stat, "Stat.mode --brief", 1, report, through_idle)
}

test "without the option, no row is folded" with scenarios {
  report = """
    Modes: 3
      Idle
      Heating
      Cooling

    Transitions: 8
      Idle     -> Idle     stat.go:13 via stat.go:35
      Idle     -> Heating  stat.go:13 via stat.go:17  when s.mode == Idle && temp < 18
      Idle     -> Heating  stat.go:13 via stat.go:25  when s.mode == Idle
      Idle     -> Cooling  stat.go:13 via stat.go:31  when s.mode != Cooling
      Heating  -> Idle     stat.go:13 via stat.go:35
      Heating  -> Cooling  stat.go:13 via stat.go:19  when !(s.mode == Idle && temp < 18) && s.mode == Heating && temp > 26
      Heating  -> Cooling  stat.go:13 via stat.go:31  when s.mode != Cooling
      Cooling  -> Idle     stat.go:13 via stat.go:35

    Forbidden transitions: 2
      Heating  -> Cooling  stat.go:13 via stat.go:19  when !(s.mode == Idle && temp < 18) && s.mode == Heating && temp > 26
      Heating  -> Cooling  stat.go:13 via stat.go:31  when s.mode != Cooling

    Missing transitions: none

    Modes with no way out: none
    """
  expect_report("stat.go", stat, "Stat.mode", 1, report, through_idle)
}

test "a bad design is still refused" with scenarios {
  stderr = "statemap: design.txt:1: {design.Problem.malformed.message}\n"
  files: [(Str, [u8])] = [("stat.go", stat), ("design.txt", "Idle Heating\n")]
  expect_run(". Stat.mode --design design.txt --brief", files, CommandResult {
    exit_code: 2,
    stderr,
  })
}

test "a condition in parentheses counts as a whole, and rows that keep the mode fold"
    with scenarios {
  code = `
    package stat

    type Mode int

    const (
      Idle Mode = iota
      Heating
      Cooling
    )

    type Stat struct{ mode Mode }

    func (s *Stat) heat() { s.mode = Heating }

    func (s *Stat) Morning(cold, home, boost bool) {
      if home && s.mode == Idle && (cold || boost) {
        s.heat()
      }
    }

    func (s *Stat) Evening(cold, home, late bool) {
      if s.mode == Idle && (cold || late) && home {
        s.heat()
      }
    }

    func (s *Stat) rest() { s.mode = Idle }

    func (s *Stat) Window(open bool) {
      if open {
        s.rest()
      }
    }

    func (s *Stat) Stop() { s.rest() }
    `
  stdout = """
    Modes: 3
      Idle
      Heating
      Cooling

    Transitions: 4
      Idle     -> Idle     stat.go:27 (2 ways)
      Idle     -> Heating  stat.go:13 (2 ways)  when home && s.mode == Idle
      Heating  -> Idle     stat.go:27 (2 ways)
      Cooling  -> Idle     stat.go:27 (2 ways)

    Modes with no way out: none

    """
  expect_run("--brief . Stat.mode", [("stat.go", code)], CommandResult { stdout })
}

test "rows that differ only in their conditions fold" with scenarios {
  code = `
    package stat

    type Mode int

    const (
      Idle Mode = iota
      Heating
      Cooling
    )

    type Stat struct{ mode Mode }

    func (s *Stat) Tick(temp int, frost bool) {
      if s.mode != Idle {
        return
      }
      var next Mode
      if frost {
        next = Heating
      } else if temp < 18 {
        next = Heating
      } else {
        next = Cooling
      }
      s.mode = next
    }
    `
  report = """
    Modes: 3
      Idle
      Heating
      Cooling

    Transitions: 2
      Idle  -> Heating  stat.go:25 (2 ways)  when s.mode == Idle
      Idle  -> Cooling  stat.go:25           when s.mode == Idle && !frost && !(temp < 18)

    Modes with no way out: 2
      Heating
      Cooling
    """
  expect_report("stat.go", code, "Stat.mode --brief", 1, report)
}

test "the notes stay" with scenarios {
  code = `
    package stat

    type Mode int

    const (
      Off Mode = iota
      On
    )

    type Stat struct{ mode Mode }

    func (s *Stat) set(m Mode) { s.mode = m }

    func (s *Stat) Restore(saved byte) { s.set(Mode(saved)) }

    func (s *Stat) Start() {
      if s.mode == Off {
        s.set(On)
      }
    }
    `
  report = """
    Modes: 2
      Off
      On

    Transitions: 4
      Off  -> Off  stat.go:12 via stat.go:14
      Off  -> On   stat.go:12 (2 ways)
      On   -> Off  stat.go:12 via stat.go:14
      On   -> On   stat.go:12 via stat.go:14

    Modes with no way out: none

    Notes: 1
      stat.go:12: the value isn't known, so it counts as every mode that the tests before it allow
    """
  expect_report("stat.go", code, "Stat.mode --brief", 0, report)
}

test "a furnace's 38 rows fold into its 13 changes of mode" with scenarios {
  code = `
    package furnace

    import (
      "context"
      "errors"
      "fmt"
      "log"
      "sync"
      "time"
    )

    type State uint8

    const (
      StateOff State = iota
      StateIdle
      StatePurge
      StateIgnite
      StateBurn
      StateLockout
    )

    var names = [...]string{"off", "idle", "purge", "ignite", "burn", "lockout"}

    func (s State) String() string { return names[s] }

    var legal = map[State][]State{
      StateOff:     {StateIdle},
      StateIdle:    {StateOff, StatePurge, StateLockout},
      StatePurge:   {StateIgnite, StateIdle, StateLockout},
      StateIgnite:  {StateBurn, StatePurge, StateLockout},
      StateBurn:    {StatePurge, StateLockout},
      StateLockout: {StateOff},
    }

    var ErrIllegal = errors.New("illegal transition")

    type Sensors struct {
      Call, Flame, Limit, Draft bool
      CO                        int
    }

    type Furnace struct {
      mu    sync.Mutex
      state State
      since time.Time
      tries int
    }

    func (f *Furnace) check(to State) error {
      for _, s := range legal[f.state] {
        if s == to {
          return nil
        }
      }
      return fmt.Errorf("%v to %v: %w", f.state, to, ErrIllegal)
    }

    func (f *Furnace) enter(to State) error {
      if err := f.check(to); err != nil {
        return err
      }
      log.Printf("%v -> %v", f.state, to)
      f.state = to
      f.since = time.Now()
      return nil
    }

    func (f *Furnace) trip(why string) {
      log.Print(why)
      _ = f.enter(StateLockout)
    }

    func (f *Furnace) safety(s Sensors) bool {
      firing := f.state == StateIgnite || f.state == StateBurn
      switch {
      case s.Limit:
        f.trip("limit")
      case s.CO > 50:
        f.trip("co")
      case firing && !s.Draft:
        f.trip("draft")
      default:
        return true
      }
      return false
    }

    func (f *Furnace) step(s Sensors) {
      f.mu.Lock()
      defer f.mu.Unlock()
      if !f.safety(s) {
        return
      }
      switch f.state {
      case StateIdle:
        if s.Call {
          f.enter(StatePurge)
        }
      case StatePurge:
        if time.Since(f.since) < 30*time.Second {
          return
        }
        if s.Call {
          f.enter(StateIgnite)
        } else {
          f.enter(StateIdle)
        }
      case StateIgnite:
        if s.Flame {
          f.enter(StateBurn)
        } else if f.tries++; f.tries > 3 {
          f.trip("no flame")
        } else {
          f.enter(StatePurge)
        }
      case StateBurn:
        if !s.Call || !s.Flame {
          f.enter(StatePurge)
        }
      }
    }

    func (f *Furnace) Poll(s Sensors) { f.step(s) }

    func (f *Furnace) Run(ctx context.Context, in <-chan Sensors) {
      for {
        select {
        case <-ctx.Done():
          return
        case s := <-in:
          f.step(s)
        }
      }
    }

    func (f *Furnace) Power(on bool) error {
      f.mu.Lock()
      defer f.mu.Unlock()
      if on {
        return f.enter(StateIdle)
      }
      return f.enter(StateOff)
    }
    `
  allowed = `
    StateOff -> StateIdle
    StateIdle -> StateOff, StatePurge
    StatePurge -> StateIgnite, StateIdle
    StateIgnite -> StateBurn, StatePurge
    StateBurn -> StatePurge
    StateIdle, StatePurge, StateIgnite, StateBurn -> StateLockout
    StateLockout -> StateOff
    `
  report = """
    Modes: 6
      StateOff
      StateIdle
      StatePurge
      StateIgnite
      StateBurn
      StateLockout

    Transitions: 13
      StateOff      -> StateIdle     f.go:64 via f.go:141  when on && err == nil
      StateIdle     -> StateOff      f.go:64 via f.go:143  when !on && err == nil
      StateIdle     -> StatePurge    f.go:64 (2 ways)      when !s.Limit && !(s.CO > 50) && !(firing && !s.Draft) && f.safety(s) && f.state == StateIdle && s.Call && err == nil
      StateIdle     -> StateLockout  f.go:64 (4 ways)      when err == nil
      StatePurge    -> StateIdle     f.go:64 (3 ways)      when err == nil
      StatePurge    -> StateIgnite   f.go:64 (2 ways)      when !s.Limit && !(s.CO > 50) && !(firing && !s.Draft) && f.safety(s) && f.state == StatePurge && !(time.Since(f.since) < 30 * time.Second) && s.Call && err == nil
      StatePurge    -> StateLockout  f.go:64 (4 ways)      when err == nil
      StateIgnite   -> StatePurge    f.go:64 (2 ways)      when !s.Limit && !(s.CO > 50) && !(firing && !s.Draft) && f.safety(s) && f.state == StateIgnite && !s.Flame && !(f.tries > 3) && err == nil
      StateIgnite   -> StateBurn     f.go:64 (2 ways)      when !s.Limit && !(s.CO > 50) && !(firing && !s.Draft) && f.safety(s) && f.state == StateIgnite && s.Flame && err == nil
      StateIgnite   -> StateLockout  f.go:64 (8 ways)      when err == nil
      StateBurn     -> StatePurge    f.go:64 (2 ways)      when !s.Limit && !(s.CO > 50) && !(firing && !s.Draft) && f.safety(s) && f.state == StateBurn && (!s.Call || !s.Flame) && err == nil
      StateBurn     -> StateLockout  f.go:64 (6 ways)      when err == nil
      StateLockout  -> StateOff      f.go:64 via f.go:143  when !on && err == nil

    Forbidden transitions: none

    Missing transitions: none

    Modes with no way out: none
    """
  expect_report("f.go", code, "Furnace.state --brief", 0, report, allowed)
}

test "each line that makes a change is still cited" with scenarios {
  code = `
    package p; type M int; const (A M = iota; B); type T struct{ mode M }
    func (t *T) on() { if t.mode == A { t.mode = B } }
    func (t *T) F() { t.on() }
    func (t *T) G() { t.on() }
    func (t *T) H() {
      t.mode = A
      t.mode = A
      t.mode = B
    }
    `
  report = """
    Modes: 2
      A
      B

    Transitions: 5
      A  -> A  t.go:6
      A  -> A  t.go:7
      A  -> B  t.go:2 (2 ways)  when t.mode == A
      A  -> B  t.go:8
      B  -> A  t.go:6

    Modes with no way out: none
    """
  expect_report("t.go", code, "T.mode --brief", 0, report)
}
