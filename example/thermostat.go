// Package thermostat is a controller that has drifted from design.txt.
package thermostat

import "sync"

type Mode int

const (
	Off Mode = iota
	Idle
	Heating
	Cooling
	Fault
)

type Thermostat struct {
	mu        sync.Mutex
	mode      Mode
	low, high float64
}

// Tick is called with each new reading.
func (t *Thermostat) Tick(temp float64) {
	t.mu.Lock()
	defer t.mu.Unlock()

	switch t.mode {
	case Idle:
		if temp < t.low {
			t.mode = Heating
		} else if temp > t.high {
			t.cool()
		}
	case Heating:
		if temp > 60 {
			t.mode = Fault // Nothing ever clears this.
		} else if temp > t.high {
			t.mode = Idle
			t.cool()
		}
	case Cooling:
		if temp <= t.high {
			t.mode = Idle
		}
	}
}

// Boost cools the room at once, but forgets that the heater may be on.
func (t *Thermostat) Boost() {
	t.mu.Lock()
	defer t.mu.Unlock()

	if t.isRunning() {
		t.cool()
	}
}

// Toggle is the power button.
func (t *Thermostat) Toggle() {
	t.mu.Lock()
	defer t.mu.Unlock()

	if t.mode == Off {
		t.mode = Idle
	} else if t.isRunning() {
		t.mode = Off
	}
}

func (t *Thermostat) isRunning() bool { return t.mode != Off && t.mode != Fault }

func (t *Thermostat) cool() { t.mode = Cooling }
