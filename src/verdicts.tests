// These tests run the real main on faulty packages that could pass for clean, and check whole
// reports.
import server/scenarios
import ./reports { expect_report, through_idle }

test "a string that an imported call's result is tested for is a mode" with scenarios {
  code = `
    package stat

    import (
      "strings"
    )

    type T struct{ mode string }

    func (t *T) Tick() {
      if t.mode == "idle" {
        t.mode = "heating"
      } else {
        t.mode = "idle"
      }
    }

    func (t *T) Command(s string) {
      cmd := strings.ToLower(s)
      if cmd == "cooling" {
        t.mode = cmd
      }
    }
    `
  report = """
    Modes: 3
      "cooling"
      "heating"
      "idle"

    Transitions: 6
      "cooling"  -> "cooling"  stat.go:20  when cmd == "cooling"
      "cooling"  -> "idle"     stat.go:13  when t.mode != "idle"
      "heating"  -> "cooling"  stat.go:20  when cmd == "cooling"
      "heating"  -> "idle"     stat.go:13  when t.mode != "idle"
      "idle"     -> "cooling"  stat.go:20  when cmd == "cooling"
      "idle"     -> "heating"  stat.go:11  when t.mode == "idle"

    Forbidden transitions: 3
      "cooling"  -> "idle"     stat.go:13  when t.mode != "idle"
      "heating"  -> "cooling"  stat.go:20  when cmd == "cooling"
      "idle"     -> "cooling"  stat.go:20  when cmd == "cooling"

    Missing transitions: none

    Modes with no way out: none
    """
  expect_report("stat.go", code, "T.mode", 1, report, "idle -> heating\nheating -> idle\n")
}

test "the decoder that UnmarshalYAML is given counts as every transition" with scenarios {
  code = `
    package stat

    type Mode int

    const (
      Idle Mode = iota
      Heating
      Cooling
    )

    type T struct{ Mode Mode }

    func (t *T) Stop() { t.Mode = Idle }

    func (t *T) UnmarshalYAML(unmarshal func(any) error) error {
      type plain T
      return unmarshal((*plain)(t))
    }
    `
  report = """
    Modes: 3
      Idle
      Heating
      Cooling

    Transitions: 12
      Idle     -> Idle     stat.go:13
      Idle     -> Idle     stat.go:17
      Idle     -> Heating  stat.go:17
      Idle     -> Cooling  stat.go:17
      Heating  -> Idle     stat.go:13
      Heating  -> Idle     stat.go:17
      Heating  -> Heating  stat.go:17
      Heating  -> Cooling  stat.go:17
      Cooling  -> Idle     stat.go:13
      Cooling  -> Idle     stat.go:17
      Cooling  -> Heating  stat.go:17
      Cooling  -> Cooling  stat.go:17

    Forbidden transitions: 2
      Heating  -> Cooling  stat.go:17
      Cooling  -> Heating  stat.go:17

    Missing transitions: none

    Modes with no way out: none

    Notes: 1
      stat.go:17: the field can be written unseen through this, so it counts as every transition
    """
  expect_report("stat.go", code, "T.Mode", 1, report, through_idle)
}

test "so does a decoder in a variable, or decoding into what an import hands back" with scenarios {
  code = `
    package stat

    import (
      "context"
      "encoding/json"
      "sync/atomic"
    )

    type Mode int

    const (
      Idle Mode = iota
      Heating
      Cooling
    )

    type T struct{ Mode Mode }

    func (t *T) Stop() { t.Mode = Idle }

    func (t *T) Load(b []byte) error {
      parse := json.Unmarshal
      return parse(b, t)
    }

    func Put(ctx context.Context, b []byte) error {
      t := ctx.Value("stat").(*T)
      return json.Unmarshal(b, t)
    }

    var live atomic.Pointer[T]

    func Reload(b []byte) error { return json.Unmarshal(b, live.Load()) }

    func Save() ([]byte, error) { return json.Marshal(live.Load()) }

    func Limit(b []byte) (n int, err error) {
      parse := json.Unmarshal
      err = parse(b, &n)
      return
    }
    `
  report = """
    Modes: 3
      Idle
      Heating
      Cooling

    Transitions: 30
      Idle     -> Idle     stat.go:19
      Idle     -> Idle     stat.go:23
      Idle     -> Idle     stat.go:28
      Idle     -> Idle     stat.go:33
      Idle     -> Heating  stat.go:23
      Idle     -> Heating  stat.go:28
      Idle     -> Heating  stat.go:33
      Idle     -> Cooling  stat.go:23
      Idle     -> Cooling  stat.go:28
      Idle     -> Cooling  stat.go:33
      Heating  -> Idle     stat.go:19
      Heating  -> Idle     stat.go:23
      Heating  -> Idle     stat.go:28
      Heating  -> Idle     stat.go:33
      Heating  -> Heating  stat.go:23
      Heating  -> Heating  stat.go:28
      Heating  -> Heating  stat.go:33
      Heating  -> Cooling  stat.go:23
      Heating  -> Cooling  stat.go:28
      Heating  -> Cooling  stat.go:33
      Cooling  -> Idle     stat.go:19
      Cooling  -> Idle     stat.go:23
      Cooling  -> Idle     stat.go:28
      Cooling  -> Idle     stat.go:33
      Cooling  -> Heating  stat.go:23
      Cooling  -> Heating  stat.go:28
      Cooling  -> Heating  stat.go:33
      Cooling  -> Cooling  stat.go:23
      Cooling  -> Cooling  stat.go:28
      Cooling  -> Cooling  stat.go:33

    Forbidden transitions: 6
      Heating  -> Cooling  stat.go:23
      Heating  -> Cooling  stat.go:28
      Heating  -> Cooling  stat.go:33
      Cooling  -> Heating  stat.go:23
      Cooling  -> Heating  stat.go:28
      Cooling  -> Heating  stat.go:33

    Missing transitions: none

    Modes with no way out: none

    Notes: 3
      stat.go:23: the field can be written unseen through this, so it counts as every transition
      stat.go:28: the field can be written unseen through this, so it counts as every transition
      stat.go:33: the field can be written unseen through this, so it counts as every transition
    """
  expect_report("stat.go", code, "T.Mode", 1, report, through_idle)
}

test "a setter that announces its change keeps its caller's guard" with scenarios {
  code = `
    package stat

    type Mode int

    const (
      Idle Mode = iota
      Heating
      Cooling
    )

    type T struct{ mode Mode }

    func (t *T) Start(hot bool) {
      if t.mode != Idle {
        return
      }
      if hot {
        t.mode = Cooling
      } else {
        t.mode = Heating
      }
    }

    var events = make(chan Mode, 8)

    func (t *T) set(m Mode) {
      t.mode = m
      events <- m
    }

    type Plant struct{ heater *T }

    func (p *Plant) Stop() {
      if p.heater.mode == Heating {
        p.heater.set(Idle)
      }
    }

    var stat = &T{}
    var OnChange func(*T)

    func (t *T) enter(m Mode) {
      t.mode = m
      OnChange(t)
    }

    func Cool() {
      if stat.mode == Idle {
        stat.enter(Cooling)
      }
    }
    `
  report = """
    Modes: 3
      Idle
      Heating
      Cooling

    Transitions: 4
      Idle     -> Heating  stat.go:20                 when t.mode == Idle && !hot
      Idle     -> Cooling  stat.go:18                 when t.mode == Idle && hot
      Idle     -> Cooling  stat.go:43 via stat.go:49  when stat.mode == Idle
      Heating  -> Idle     stat.go:27 via stat.go:35  when p.heater.mode == Heating

    Forbidden transitions: none

    Missing transitions: 1
      Cooling -> Idle

    Modes with no way out: 1
      Cooling
    """
  expect_report("stat.go", code, "T.mode", 1, report, through_idle)
}

test "a send or a change of index before the assignment cancels the guard" with scenarios {
  code = `
    package stat

    type Mode int

    const (
      Idle Mode = iota
      Heating
      Cooling
    )

    type T struct{ mode Mode }

    func (t *T) Start(hot bool) {
      if t.mode != Idle {
        return
      }
      if hot {
        t.mode = Cooling
      } else {
        t.mode = Heating
      }
    }

    func (t *T) Stop() { t.mode = Idle }

    var events = make(chan Mode)

    func (t *T) set(m Mode) {
      t.mode = m
      events <- m
    }

    type Plant struct {
      heater *T
      zones  []T
      cur    int
    }

    func (p *Plant) Swap() {
      if p.heater.mode == Heating {
        p.heater.mode = Idle
        events <- Idle
        p.heater.set(Cooling)
      }
    }

    func (p *Plant) advance() { p.cur++ }

    func (p *Plant) Next() {
      if p.zones[p.cur].mode == Idle {
        p.advance()
        p.zones[p.cur].mode = Heating
      }
    }
    `
  report = """
    Modes: 3
      Idle
      Heating
      Cooling

    Transitions: 12
      Idle     -> Idle     stat.go:24
      Idle     -> Heating  stat.go:20                 when t.mode == Idle && !hot
      Idle     -> Heating  stat.go:52                 when p.zones[p.cur].mode == Idle
      Idle     -> Cooling  stat.go:18                 when t.mode == Idle && hot
      Idle     -> Cooling  stat.go:29 via stat.go:43  when p.heater.mode == Heating
      Heating  -> Idle     stat.go:24
      Heating  -> Idle     stat.go:41                 when p.heater.mode == Heating
      Heating  -> Heating  stat.go:52                 when p.zones[p.cur].mode == Idle
      Heating  -> Cooling  stat.go:29 via stat.go:43  when p.heater.mode == Heating
      Cooling  -> Idle     stat.go:24
      Cooling  -> Heating  stat.go:52                 when p.zones[p.cur].mode == Idle
      Cooling  -> Cooling  stat.go:29 via stat.go:43  when p.heater.mode == Heating

    Forbidden transitions: 2
      Heating  -> Cooling  stat.go:29 via stat.go:43  when p.heater.mode == Heating
      Cooling  -> Heating  stat.go:52                 when p.zones[p.cur].mode == Idle

    Missing transitions: none

    Modes with no way out: none
    """
  expect_report("stat.go", code, "T.mode", 1, report, through_idle)
}

test "a comparison narrows through an index that's a field, or an import's result" with scenarios {
  code = `
    package stat

    import (
      "context"
      "slices"
    )

    type Mode int

    const (
      Idle Mode = iota
      Heating
      Cooling
    )

    type T struct{ mode Mode }

    func (t *T) Start(hot bool) {
      if t.mode != Idle {
        return
      }
      if hot {
        t.mode = Cooling
      } else {
        t.mode = Heating
      }
    }

    type Plant struct {
      zones []T
      cur   int
    }

    type Event struct{ Zone int }

    func (p *Plant) Stop() {
      if p.zones[p.cur].mode == Heating {
        p.zones[p.cur].mode = Idle
      }
    }

    func (p *Plant) Warm(e Event) {
      if p.zones[e.Zone].mode == Heating {
        p.zones[e.Zone].mode = Idle
      }
    }

    func Halt(ctx context.Context) {
      t := ctx.Value("stat").(*T)
      if t.mode == Heating {
        t.mode = Idle
      }
    }

    func HaltAll(all []*T) {
      for _, t := range slices.Backward(all) {
        if t.mode == Heating {
          t.mode = Idle
        }
      }
    }
    `
  report = """
    Modes: 3
      Idle
      Heating
      Cooling

    Transitions: 6
      Idle     -> Heating  stat.go:25  when t.mode == Idle && !hot
      Idle     -> Cooling  stat.go:23  when t.mode == Idle && hot
      Heating  -> Idle     stat.go:38  when p.zones[p.cur].mode == Heating
      Heating  -> Idle     stat.go:44  when p.zones[e.Zone].mode == Heating
      Heating  -> Idle     stat.go:51  when t.mode == Heating
      Heating  -> Idle     stat.go:58  when t.mode == Heating

    Forbidden transitions: none

    Missing transitions: 1
      Cooling -> Idle

    Modes with no way out: 1
      Cooling
    """
  expect_report("stat.go", code, "T.mode", 1, report, through_idle)
}
