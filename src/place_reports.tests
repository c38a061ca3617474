// These tests run the real main on packages whose guards go through a pointer or an index that may
// change, and check whole reports.
import server/scenarios
import ./reports { expect_report, through_idle }

test "a setter that announces its change keeps its caller's guard" with scenarios {
  code = `
    package stat

    type Mode int

    const (
      Idle Mode = iota
      Heating
      Cooling
    )

    type T struct{ mode Mode }

    func (t *T) Start(hot bool) {
      if t.mode != Idle {
        return
      }
      if hot {
        t.mode = Cooling
      } else {
        t.mode = Heating
      }
    }

    var events = make(chan Mode, 8)

    func (t *T) set(m Mode) {
      t.mode = m
      events <- m
    }

    type Plant struct{ heater *T }

    func (p *Plant) Stop() {
      if p.heater.mode == Heating {
        p.heater.set(Idle)
      }
    }

    var stat = &T{}
    var OnChange func(*T)

    func (t *T) enter(m Mode) {
      t.mode = m
      OnChange(t)
    }

    func Cool() {
      if stat.mode == Idle {
        stat.enter(Cooling)
      }
    }
    `
  report = """
    Modes: 3
      Idle
      Heating
      Cooling

    Transitions: 4
      Idle     -> Heating  stat.go:20                 when t.mode == Idle && !hot
      Idle     -> Cooling  stat.go:18                 when t.mode == Idle && hot
      Idle     -> Cooling  stat.go:43 via stat.go:49  when stat.mode == Idle
      Heating  -> Idle     stat.go:27 via stat.go:35  when p.heater.mode == Heating

    Forbidden transitions: none

    Missing transitions: 1
      Cooling -> Idle

    Modes with no way out: 1
      Cooling
    """
  expect_report("stat.go", code, "T.mode", 1, report, through_idle)
}

test "a send or a change of index before the assignment cancels the guard" with scenarios {
  code = `
    package stat

    type Mode int

    const (
      Idle Mode = iota
      Heating
      Cooling
    )

    type T struct{ mode Mode }

    func (t *T) Start(hot bool) {
      if t.mode != Idle {
        return
      }
      if hot {
        t.mode = Cooling
      } else {
        t.mode = Heating
      }
    }

    func (t *T) Stop() { t.mode = Idle }

    var events = make(chan Mode)

    func (t *T) set(m Mode) {
      t.mode = m
      events <- m
    }

    type Plant struct {
      heater *T
      zones  []T
      cur    int
    }

    func (p *Plant) Swap() {
      if p.heater.mode == Heating {
        p.heater.mode = Idle
        events <- Idle
        p.heater.set(Cooling)
      }
    }

    func (p *Plant) advance() { p.cur++ }

    func (p *Plant) Next() {
      if p.zones[p.cur].mode == Idle {
        p.advance()
        p.zones[p.cur].mode = Heating
      }
    }
    `
  report = """
    Modes: 3
      Idle
      Heating
      Cooling

    Transitions: 12
      Idle     -> Idle     stat.go:24
      Idle     -> Heating  stat.go:20                 when t.mode == Idle && !hot
      Idle     -> Heating  stat.go:52                 when p.zones[p.cur].mode == Idle
      Idle     -> Cooling  stat.go:18                 when t.mode == Idle && hot
      Idle     -> Cooling  stat.go:29 via stat.go:43  when p.heater.mode == Heating
      Heating  -> Idle     stat.go:24
      Heating  -> Idle     stat.go:41                 when p.heater.mode == Heating
      Heating  -> Heating  stat.go:52                 when p.zones[p.cur].mode == Idle
      Heating  -> Cooling  stat.go:29 via stat.go:43  when p.heater.mode == Heating
      Cooling  -> Idle     stat.go:24
      Cooling  -> Heating  stat.go:52                 when p.zones[p.cur].mode == Idle
      Cooling  -> Cooling  stat.go:29 via stat.go:43  when p.heater.mode == Heating

    Forbidden transitions: 2
      Heating  -> Cooling  stat.go:29 via stat.go:43  when p.heater.mode == Heating
      Cooling  -> Heating  stat.go:52                 when p.zones[p.cur].mode == Idle

    Missing transitions: none

    Modes with no way out: none
    """
  expect_report("stat.go", code, "T.mode", 1, report, through_idle)
}

test "a comparison narrows through an index that's a field, or an import's result" with scenarios {
  code = `
    package stat

    import (
      "context"
      "slices"
    )

    type Mode int

    const (
      Idle Mode = iota
      Heating
      Cooling
    )

    type T struct{ mode Mode }

    func (t *T) Start(hot bool) {
      if t.mode != Idle {
        return
      }
      if hot {
        t.mode = Cooling
      } else {
        t.mode = Heating
      }
    }

    type Plant struct {
      zones []T
      cur   int
    }

    type Event struct{ Zone int }

    func (p *Plant) Stop() {
      if p.zones[p.cur].mode == Heating {
        p.zones[p.cur].mode = Idle
      }
    }

    func (p *Plant) Warm(e Event) {
      if p.zones[e.Zone].mode == Heating {
        p.zones[e.Zone].mode = Idle
      }
    }

    func Halt(ctx context.Context) {
      t := ctx.Value("stat").(*T)
      if t.mode == Heating {
        t.mode = Idle
      }
    }

    func HaltAll(all []*T) {
      for _, t := range slices.Backward(all) {
        if t.mode == Heating {
          t.mode = Idle
        }
      }
    }
    `
  report = """
    Modes: 3
      Idle
      Heating
      Cooling

    Transitions: 6
      Idle     -> Heating  stat.go:25  when t.mode == Idle && !hot
      Idle     -> Cooling  stat.go:23  when t.mode == Idle && hot
      Heating  -> Idle     stat.go:38  when p.zones[p.cur].mode == Heating
      Heating  -> Idle     stat.go:44  when p.zones[e.Zone].mode == Heating
      Heating  -> Idle     stat.go:51  when t.mode == Heating
      Heating  -> Idle     stat.go:58  when t.mode == Heating

    Forbidden transitions: none

    Missing transitions: 1
      Cooling -> Idle

    Modes with no way out: 1
      Cooling
    """
  expect_report("stat.go", code, "T.mode", 1, report, through_idle)
}
