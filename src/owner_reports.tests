// These tests run the real main on packages that have several controllers, and check whole reports.
import server/scenarios
import ./reports { expect_report }

const head: Str = `
  package plant

  type Mode int

  const (
    Off Mode = iota
    On
    Fault
  )

  type Unit struct{ mode Mode }
  `

const cycle: Str = "Off -> On\nOn -> Fault\nFault -> Off\n"

// These clear the fan's fault, but never the heater's.
const methods: Str = `
  func (p *Plant) Start() {
    if p.heater.mode == Off {
      p.heater.mode = On
    }
    if p.fan.mode == Off {
      p.fan.mode = On
    }
  }

  func (p *Plant) Trip() {
    if p.heater.mode == On {
      p.heater.mode = Fault
    }
    if p.fan.mode == On {
      p.fan.mode = Fault
    }
  }

  func (p *Plant) Clear() {
    if p.fan.mode == Fault {
      p.fan.mode = Off
    }
  }
  `

test "the fan's assignments are left out of the heater's table" with scenarios {
  code = "type Plant struct\{ heater, fan Unit }\n\n{methods}"
  report = """
    Modes: 3
      Off
      On
      Fault

    Transitions: 2
      Off  -> On     plant.go:17  when p.heater.mode == Off
      On   -> Fault  plant.go:26  when p.heater.mode == On

    Forbidden transitions: none

    Missing transitions: 1
      Fault -> Off

    Modes with no way out: 1
      Fault
    """
  expect_report("plant.go", "{head}\n\n{code}", "Plant.heater.mode", 1, report, cycle)
}

test "the unit's own field means every unit" with scenarios {
  code = "type Plant struct\{ heater, fan Unit }\n\n{methods}"
  report = """
    Modes: 3
      Off
      On
      Fault

    Transitions: 5
      Off    -> On     plant.go:17  when p.heater.mode == Off
      Off    -> On     plant.go:20  when p.fan.mode == Off
      On     -> Fault  plant.go:26  when p.heater.mode == On
      On     -> Fault  plant.go:29  when p.fan.mode == On
      Fault  -> Off    plant.go:35  when p.fan.mode == Fault

    Forbidden transitions: none

    Missing transitions: none

    Modes with no way out: none
    """
  expect_report("plant.go", "{head}\n\n{code}", each("Unit.mode", "mode"), 0, report, cycle)
}

test "a helper counts where it's called on the heater, and an exported method has a note"
    with scenarios {
  code = `
    type Plant struct{ heater, fan Unit }

    func (u *Unit) move(from, to Mode) {
      if u.mode == from {
        u.mode = to
      }
    }

    func (p *Plant) Start() { p.heater.move(Off, On) }
    func (p *Plant) Trip()  { p.heater.move(On, Fault) }
    func (p *Plant) Purge() { p.fan.move(Fault, On) }

    func (u *Unit) Clear() {
      if u.mode == Fault {
        u.mode = Off
      }
    }
    `
  report = """
    Modes: 3
      Off
      On
      Fault

    Transitions: 3
      Off    -> On     plant.go:17 via plant.go:21  when u.mode == from
      On     -> Fault  plant.go:17 via plant.go:22  when u.mode == from
      Fault  -> Off    plant.go:27                  when u.mode == Fault

    Forbidden transitions: none

    Missing transitions: none

    Modes with no way out: none

    Notes: 1
      plant.go:27: this may change another controller than the one named, but it counts
    """
  expect_report("plant.go", "{head}\n\n{code}", "Plant.heater.mode", 0, report, cycle)
}

test "two pointers may be one unit, so the fan's assignments count with a note" with scenarios {
  code = "type Plant struct\{ heater, fan *Unit }\n\n{methods}"
  report = """
    Modes: 3
      Off
      On
      Fault

    Transitions: 5
      Off    -> On     plant.go:17  when p.heater.mode == Off
      Off    -> On     plant.go:20  when p.fan.mode == Off
      On     -> Fault  plant.go:26  when p.heater.mode == On
      On     -> Fault  plant.go:29  when p.fan.mode == On
      Fault  -> Off    plant.go:35  when p.fan.mode == Fault

    Forbidden transitions: none

    Missing transitions: none

    Modes with no way out: none

    Notes: 3
      plant.go:20: this may change another controller than the one named, but it counts
      plant.go:29: this may change another controller than the one named, but it counts
      plant.go:35: this may change another controller than the one named, but it counts
    """
  expect_report("plant.go", "{head}\n\n{code}", "Plant.heater.mode", 0, report, cycle)
}

test "a struct that embeds the unit is told from another that does" with scenarios {
  code = `
    type Heater struct{ Unit }

    type Fan struct{ Unit }

    func (h *Heater) Tick(hot bool) {
      if h.mode == Off {
        h.mode = On
      } else if h.mode == On && hot {
        h.mode = Fault
      }
    }

    func (f *Fan) Stop() { f.mode = Off }
    `
  report = """
    Modes: 3
      Off
      On
      Fault

    Transitions: 2
      Off  -> On     plant.go:19  when h.mode == Off
      On   -> Fault  plant.go:21  when h.mode != Off && h.mode == On && hot

    Modes with no way out: 1
      Fault
    """
  expect_report("plant.go", "{head}\n\n{code}", "Heater.mode", 1, report)
}

test "overwriting only the fan is left out" with scenarios {
  code = `
    type Plant struct{ heater, fan Unit }

    func (p *Plant) ResetFan()    { p.fan = Unit{} }
    func (p *Plant) ResetHeater() { p.heater = Unit{mode: On} }
    func (p *Plant) ResetAll()    { *p = Plant{} }
    `
  report = """
    Modes: 3
      Off
      On
      Fault

    Transitions: 6
      Off    -> Off  plant.go:17
      Off    -> On   plant.go:16
      On     -> Off  plant.go:17
      On     -> On   plant.go:16
      Fault  -> Off  plant.go:17
      Fault  -> On   plant.go:16

    Modes with no way out: none
    """
  expect_report("plant.go", "{head}\n\n{code}", "Plant.heater.mode", 0, report)
}
