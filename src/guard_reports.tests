// These tests run the real main on packages that are guarded by lookup tables, returned errors and
// stored tests, and check whole reports.
import server/scenarios
import ./reports { expect_report }

test "a stored test tells of the mode when it was made" with scenarios {
  code = `
    package stat

    import (
      "sync"
    )

    type Mode int

    const (
      Off Mode = iota
      Idle
      Heating
      Fault
    )

    type Stat struct {
      mu   sync.Mutex
      mode Mode
    }

    func (t *Stat) Step(hot bool) {
      idle := t.mode == Idle
      running := idle || t.mode == Heating
      if running && hot {
        t.mode = Fault
      }
      if idle {
        t.mode = Heating
      }
    }

    func (t *Stat) Start() {
      off := t.mode == Off
      t.mu.Lock()
      defer t.mu.Unlock()
      if off {
        t.mode = Idle
      }
    }
    `
  design = `
    Off -> Idle
    Idle -> Heating, Fault
    Heating -> Idle, Fault
    final Fault
    `
  report = `
    Modes: 4
      Off
      Idle
      Heating
      Fault

    Transitions: 8
      Off      -> Idle     stat.go:37  when off
      Idle     -> Idle     stat.go:37  when off
      Idle     -> Heating  stat.go:28  when idle
      Idle     -> Fault    stat.go:25  when running && hot
      Heating  -> Idle     stat.go:37  when off
      Heating  -> Fault    stat.go:25  when running && hot
      Fault    -> Idle     stat.go:37  when off
      Fault    -> Heating  stat.go:28  when idle

    Forbidden transitions: 2
      Fault  -> Idle     stat.go:37  when off
      Fault  -> Heating  stat.go:28  when idle

    Missing transitions: none

    Modes with no way out: none
    `
  expect_report("stat.go", code, "Stat.mode", 1, report, design)
}

test "an error narrows each branch to the modes that can give it" with scenarios {
  code = `
    package stat

    import (
      "errors"
      "fmt"
      "os"
    )

    type Mode int

    const (
      Off Mode = iota
      Idle
      Heating
      Fault
    )

    var ErrMode = errors.New("wrong mode")

    type Stat struct{ mode Mode }

    func (t *Stat) need(m Mode) error {
      if t.mode != m {
        return ErrMode
      }
      return nil
    }

    func (t *Stat) plan() (Mode, error) {
      if err := t.need(Idle); err != nil {
        return Off, fmt.Errorf("can't heat: %w", err)
      }
      return Heating, nil
    }

    func (t *Stat) Heat() error {
      next, err := t.plan()
      if err != nil {
        return err
      }
      t.mode = next
      return nil
    }

    func (t *Stat) Trip() {
      if t.need(Off) != nil {
        t.mode = Fault
      }
    }

    func (t *Stat) healthy() error {
      if t.mode == Fault {
        return os.Setenv("ALARM", "1")
      }
      return nil
    }

    func (t *Stat) Rest() {
      if t.healthy() == nil {
        t.mode = Idle
      }
    }
    `
  design = `
    Off -> Idle
    Idle -> Heating, Fault
    Heating -> Idle, Fault
    final Fault
    `
  report = `
    Modes: 4
      Off
      Idle
      Heating
      Fault

    Transitions: 8
      Off      -> Idle     stat.go:60  when t.healthy() == nil
      Idle     -> Idle     stat.go:60  when t.healthy() == nil
      Idle     -> Heating  stat.go:41  when err == nil
      Idle     -> Fault    stat.go:47  when t.need(Off) != nil
      Heating  -> Idle     stat.go:60  when t.healthy() == nil
      Heating  -> Fault    stat.go:47  when t.need(Off) != nil
      Fault    -> Idle     stat.go:60  when t.healthy() == nil
      Fault    -> Fault    stat.go:47  when t.need(Off) != nil

    Forbidden transitions: 1
      Fault  -> Idle  stat.go:60  when t.healthy() == nil

    Missing transitions: none

    Modes with no way out: none
    `
  expect_report("stat.go", code, "Stat.mode", 1, report, design)
}

test "a heat pump's three kinds of guard leave no false row" with scenarios {
  code = `
    package hp

    import (
      "context"
      "errors"
      "fmt"
      "log"
      "sync"
      "time"
    )

    type Mode int

    const (
      Off Mode = iota
      Idle
      Heating
      Cooling
      Defrost
      Lockout
    )

    func (m Mode) String() string { return [...]string{"off", "idle", "heat", "cool", "defrost", "lockout"}[m] }

    var allowed = map[Mode]map[Mode]bool{
      Off:     {Idle: true},
      Idle:    {Off: true, Heating: true, Cooling: true},
      Heating: {Idle: true},
      Cooling: {Idle: true},
    }

    type Relay interface{ Set(on bool) error }

    type Pump struct {
      mu    sync.Mutex
      mode  Mode
      relay Relay
      set   float64
    }

    func New(r Relay) *Pump { return &Pump{mode: Off, relay: r} }

    func (p *Pump) enter(m Mode) {
      log.Printf("%v -> %v", p.mode, m)
      p.mode = m
    }

    func (p *Pump) Request(m Mode) error {
      p.mu.Lock()
      defer p.mu.Unlock()
      if !allowed[p.mode][m] {
        return fmt.Errorf("can't go from %v to %v", p.mode, m)
      }
      p.enter(m)
      return nil
    }

    func (p *Pump) need(m Mode) error {
      if p.mode != m {
        return errors.New("wrong mode")
      }
      return nil
    }

    func (p *Pump) StartDefrost() error {
      p.mu.Lock()
      defer p.mu.Unlock()
      if err := p.need(Heating); err != nil {
        return err
      }
      p.enter(Defrost)
      time.AfterFunc(time.Minute, func() {
        p.mu.Lock()
        defer p.mu.Unlock()
        if p.mode == Defrost {
          p.enter(Heating)
        }
      })
      return nil
    }

    func (p *Pump) step(temp float64) {
      p.mu.Lock()
      defer p.mu.Unlock()
      running := p.mode == Heating || p.mode == Cooling
      if running && temp > 70 {
        p.enter(Lockout)
        return
      }
      switch p.mode {
      case Idle:
        if temp < p.set-1 {
          if err := p.relay.Set(true); err != nil {
            return
          }
          p.enter(Heating)
        }
      case Heating:
        if temp > p.set {
          p.enter(Idle)
        }
      }
    }

    func (p *Pump) Run(ctx context.Context, temps <-chan float64) {
      for {
        select {
        case <-ctx.Done():
          return
        case t := <-temps:
          p.step(t)
        }
      }
    }
    `
  design = `
    Off -> Idle
    Idle -> Off, Heating, Cooling
    Heating, Cooling -> Idle, Lockout
    Heating -> Defrost
    Defrost -> Heating
    Lockout -> Off
    `
  report = `
    Modes: 6
      Off
      Idle
      Heating
      Cooling
      Defrost
      Lockout

    Transitions: 12
      Off      -> Idle     hp.go:45 via hp.go:54                 when allowed[p.mode][m]
      Idle     -> Off      hp.go:45 via hp.go:54                 when allowed[p.mode][m]
      Idle     -> Heating  hp.go:45 via hp.go:54                 when allowed[p.mode][m]
      Idle     -> Heating  hp.go:45 via hp.go:96 via hp.go:111   when <-temps && !(running && temp > 70) && p.mode == Idle && temp < p.set - 1 && err == nil
      Idle     -> Cooling  hp.go:45 via hp.go:54                 when allowed[p.mode][m]
      Heating  -> Idle     hp.go:45 via hp.go:54                 when allowed[p.mode][m]
      Heating  -> Idle     hp.go:45 via hp.go:100 via hp.go:111  when <-temps && !(running && temp > 70) && p.mode == Heating && temp > p.set
      Heating  -> Defrost  hp.go:45 via hp.go:71                 when err == nil
      Heating  -> Lockout  hp.go:45 via hp.go:87 via hp.go:111   when <-temps && running && temp > 70
      Cooling  -> Idle     hp.go:45 via hp.go:54                 when allowed[p.mode][m]
      Cooling  -> Lockout  hp.go:45 via hp.go:87 via hp.go:111   when <-temps && running && temp > 70
      Defrost  -> Heating  hp.go:45 via hp.go:76                 when p.mode == Defrost

    Forbidden transitions: none

    Missing transitions: 1
      Lockout -> Off

    Modes with no way out: 1
      Lockout
    `
  expect_report("hp.go", code, "Pump.mode", 1, report, design)
}

test "a table gives the value, or zero for a key that it lacks" with scenarios {
  code = `
    package stat

    type Mode int

    const (
      Off Mode = iota
      Idle
      Heating
      Fault
    )

    type Event int

    const (
      Power Event = iota
      Cold
      Trip
    )

    var on = map[Mode]map[Event]Mode{
      Off:     {Power: Idle},
      Idle:    {Power: Off, Cold: Heating},
      Heating: {Trip: Fault},
    }

    var rest = map[Mode]Mode{Idle: Idle, Heating: Idle}

    type Stat struct{ mode Mode }

    func (t *Stat) Handle(e Event) {
      if next, ok := on[t.mode][e]; ok {
        t.mode = next
      }
    }

    func (t *Stat) Rest() {
      t.mode = rest[t.mode]
    }
    `
  design = `
    Off -> Idle
    Idle -> Off, Heating
    Heating -> Idle, Fault
    final Fault
    `
  report = `
    Modes: 4
      Off
      Idle
      Heating
      Fault

    Transitions: 8
      Off      -> Off      stat.go:37
      Off      -> Idle     stat.go:32  when ok
      Idle     -> Off      stat.go:32  when ok
      Idle     -> Idle     stat.go:37
      Idle     -> Heating  stat.go:32  when ok
      Heating  -> Idle     stat.go:37
      Heating  -> Fault    stat.go:32  when ok
      Fault    -> Off      stat.go:37

    Forbidden transitions: 1
      Fault  -> Off  stat.go:37

    Missing transitions: none

    Modes with no way out: none
    `
  expect_report("stat.go", code, "Stat.mode", 1, report, design)
}

test "a constant that a fixed table can store is a mode" with scenarios {
  code = `
    package stat

    var next = map[string]string{"off": "idle", "idle": "heat", "heat": "lockout"}

    type Stat struct{ mode string }

    func (t *Stat) Advance() {
      if to, ok := next[t.mode]; ok {
        t.mode = to
      }
    }

    func (t *Stat) Stop() {
      if t.mode == "idle" {
        t.mode = "off"
      }
    }
    `
  design = `
    off -> idle
    idle -> off, heat
    heat -> lockout
    `
  report = `
    Modes: 4
      "heat"
      "idle"
      "lockout"
      "off"

    Transitions: 4
      "heat"  -> "lockout"  stat.go:9   when ok
      "idle"  -> "heat"     stat.go:9   when ok
      "idle"  -> "off"      stat.go:15  when t.mode == "idle"
      "off"   -> "idle"     stat.go:9   when ok

    Forbidden transitions: none

    Missing transitions: none

    Modes with no way out: 1
      "lockout"
    `
  expect_report("stat.go", code, "Stat.mode", 1, report, design)
}

test "a table that may be changed narrows nothing, and is noted" with scenarios {
  code = `
    package stat

    type Mode int

    const (
      Off Mode = iota
      Idle
      Heating
      Fault
    )

    type edge struct{ from, to Mode }

    var edges = map[edge]struct{}{
      {Off, Idle}:     {},
      {Idle, Heating}: {},
    }

    var live = [4]bool{Idle: true, Heating: true}

    var Stoppable = map[Mode]bool{Idle: true}

    var allowed = map[Mode]map[Mode]bool{Heating: {Idle: true}, Fault: {}}

    type Stat struct{ mode Mode }

    func (t *Stat) Request(m Mode) {
      if _, ok := edges[edge{t.mode, m}]; ok {
        t.mode = m
      }
    }

    func (t *Stat) Trip() {
      if live[t.mode] {
        t.mode = Fault
      }
    }

    func (t *Stat) Stop() {
      if Stoppable[t.mode] {
        t.mode = Off
      }
    }

    func (t *Stat) Rest() {
      if allowed[t.mode][Idle] {
        t.mode = Idle
      }
    }

    func Service() {
      row := allowed[Fault]
      row[Idle] = true
    }
    `
  design = `
    Off -> Idle
    Idle -> Off, Heating, Fault
    Heating -> Idle, Fault
    final Fault
    `
  report = `
    Modes: 4
      Off
      Idle
      Heating
      Fault

    Transitions: 12
      Off      -> Off      stat.go:41  when Stoppable[t.mode]
      Off      -> Idle     stat.go:29  when ok
      Off      -> Idle     stat.go:47  when allowed[t.mode][Idle]
      Idle     -> Off      stat.go:41  when Stoppable[t.mode]
      Idle     -> Idle     stat.go:47  when allowed[t.mode][Idle]
      Idle     -> Heating  stat.go:29  when ok
      Idle     -> Fault    stat.go:35  when live[t.mode]
      Heating  -> Off      stat.go:41  when Stoppable[t.mode]
      Heating  -> Idle     stat.go:47  when allowed[t.mode][Idle]
      Heating  -> Fault    stat.go:35  when live[t.mode]
      Fault    -> Off      stat.go:41  when Stoppable[t.mode]
      Fault    -> Idle     stat.go:47  when allowed[t.mode][Idle]

    Forbidden transitions: 3
      Heating  -> Off   stat.go:41  when Stoppable[t.mode]
      Fault    -> Off   stat.go:41  when Stoppable[t.mode]
      Fault    -> Idle  stat.go:47  when allowed[t.mode][Idle]

    Missing transitions: none

    Modes with no way out: none

    Notes: 2
      stat.go:21: this table may be changed, so it doesn't narrow the modes
      stat.go:23: this table may be changed, so it doesn't narrow the modes
    `
  expect_report("stat.go", code, "Stat.mode", 1, report, design)
}

test "a list is searched, and a loop keeps each rule together" with scenarios {
  code = `
    package stat

    import (
      "slices"
    )

    type Mode int

    const (
      Off Mode = iota
      Idle
      Heating
      Fault
    )

    var next = map[Mode][]Mode{
      Off:  {Idle},
      Idle: {Off, Heating},
    }

    var rules = []struct {
      from  Mode
      event string
      to    Mode
    }{
      {Heating, "warm", Idle},
      {Heating, "trip", Fault},
    }

    type Stat struct{ mode Mode }

    func (t *Stat) Request(m Mode) {
      if slices.Contains(next[t.mode], m) {
        t.mode = m
      }
    }

    func (t *Stat) Handle(event string) {
      for _, r := range rules {
        if r.from == t.mode && r.event == event {
          t.mode = r.to
          return
        }
      }
    }
    `
  design = `
    Off -> Idle
    Idle -> Off, Heating
    Heating -> Idle, Fault
    final Fault
    `
  report = `
    Modes: 4
      Off
      Idle
      Heating
      Fault

    Transitions: 5
      Off      -> Idle     stat.go:34  when slices.Contains(next[t.mode], m)
      Idle     -> Off      stat.go:34  when slices.Contains(next[t.mode], m)
      Idle     -> Heating  stat.go:34  when slices.Contains(next[t.mode], m)
      Heating  -> Idle     stat.go:41  when r.from == t.mode && r.event == event
      Heating  -> Fault    stat.go:41  when r.from == t.mode && r.event == event

    Forbidden transitions: none

    Missing transitions: none

    Modes with no way out: 1
      Fault (final in the design)
    `
  expect_report("stat.go", code, "Stat.mode", 0, report, design)
}
