#!/usr/bin/env python3
"""Checks that a guard is cancelled by just what runs between its test and its assignment.

Each package tests a controller at some place, and assigns it there or in a setter. At some point it makes the
place name another controller. It's run for real with the two in every pair of modes, and the table has to have
just the transitions that happen. Usage: moved_controllers.py [COUNT [FIRST_SEED]]
"""
from random import Random
from string import Template

import layouts
import random_modes
import tracing

# Each place starts as p.zones[0]. It has the code that comes first, and the ways to make it p.zones[1].
PLACES = [
    ("p.heater", "", "p.heater = &p.zones[1]", "*p = Plant{zones: p.zones, heater: &p.zones[1]}",
     "hw.Set(&p.heater, &p.zones[1])"),
    ("stat", "stat = p.heater", "stat = &p.zones[1]"),
    ("p.zones[0]", "", "p.zones = p.zones[1:]"),
    ('p.named["a"]', "", 'p.named["a"] = &p.zones[1]'),
    ("p.panel.t", "p.panel.t = p.heater", "p.panel = Panel{&p.zones[1]}"),
    ("p.zones[p.cur]", "", "p.cur = 1", "q := p; q.cur = 1", "*p = Plant{zones: p.zones, cur: 1}",
     "for p.cur = range 2 {}"),
    ("p.zones[p.cur]", "at = &p.cur", "*at = 1", "hw.Set(at, 1)", 'fmt.Sscan("1", at)', "put(at, 1)"),
    ("p.zones[*at]", "at = &p.cur", "*at = 1", "p.cur = 1", "at = &p.order[1]"),
    ("p.zones[cur]", "", "cur = 1", "cur += 1", "hw.Set(&cur, 1)"),
    ("p.zones[(cur+2)%len(p.order)]", "", "cur = 1", "cur, p.order = 2, make([]int, 3)"),
    ("p.zones[p.order[cur]]", "", "p.order[0] = 1", "cur = 1", "copy(p.order, []int{1})", "p.order = []int{1}",
     "_ = append(p.order[:0], 1)", "slices.Replace(p.order, 0, 1, 1)"),
    ("p.zones[e.Zone]", "e = &p.last", "e.Zone = 1", "p.last = Event{1}", "*e = Event{1}", "e = &Event{1}",
     "p.last.next()", "hw.Set(e, Event{1})", "put(e, Event{1})", "hw.Same(e).Zone = 1"),
    ("p.zones[int(p.dial)]", "", "p.dial = 1", "p.dial.turn()"),
    ("p.zones[p.box.Value]", "", "p.box.Value = 1", "p.box = hw.Box[int]{Value: 1}", "p.box.Put(1)"),
    ("p.named[p.name]", 'p.name = "a"', 'p.name = "b"'),
    ("p.by[p.last]", "p.by = map[Event]*T{{0}: p.heater, {1}: &p.zones[1]}", "p.last.Zone = 1", "p.last.next()"),
]

# Each assigns the controller $c, whose address is $a. What follows a | is declared in the package.
SETTERS = [
    "BEFORE; SET($c); AFTER",
    "$c.set() | func (t *T) set() { BEFORE; SET(t); AFTER }",
    "set($a) | func set(t *T) { for range 1 { BEFORE }; if never { AFTER; return }; SET(t); AFTER }",
    "$c.enter() | func (t *T) enter() { BEFORE; t.set(); AFTER }; func (t *T) set() { SET(t); AFTER }",
    "$c.set() | func (t *T) set() { defer func() { AFTER }(); BEFORE; SET(t) }",
]

# Each lets only B pass.
GUARDS = [
    "if $c.mode != B { return }; BETWEEN",
    "switch $c.mode { case B: default: return }; BETWEEN",
    "ok := $c.mode == B; BETWEEN; if !ok { return }",
    "if !$c.is() { return } | func (t *T) is() bool { ok := t.mode == B; BETWEEN; return ok }",
    "if !$c.is() { return } | func (t *T) is() bool { BETWEEN; return t.mode == B }",
]

DETOURS = ["%s", "%s", "func() { %s }()", "hw.Call(func() { %s })", "move() | func move() { %s }"]
HARMLESS = ["", "p.count++", "_ = fmt.Sprint(p.count)"]
ANNOUNCEMENTS = ["", "events <- 1", "hook(p)", "hw.Set(p, *p)"]

DECLARATIONS = """
type Panel struct{ t *T }
type Plant struct { zones []T; heater *T; named map[string]*T; panel Panel; count int
  cur int; order []int; last Event; dial Dial; box hw.Box[int]; name string; by map[Event]*T }
type Event struct{ Zone int }; func (e *Event) next() { e.Zone = 1 }
type Dial uint8; func (d *Dial) turn() { *d = 1 }
func put[V any](to *V, v V) { *to = v }
var (cur int; at *int; e *Event)
var (p *Plant; stat *T; never bool; events chan int; hook = func(*Plant) {}; Flip func(int) bool)
"""

DRIVER = """func Run(func(int) int) {
  for _, a := range modes { for _, b := range modes {
    zones := []T{{mode: a}, {mode: b}}
    p = &Plant{zones: zones, heater: &zones[0], named: map[string]*T{"a": &zones[0], "b": &zones[1]}}
    cur, p.order, events = 0, []int{0, 1}, make(chan int, 9)
    Entry()
  } }
}"""


def draw_package(random):
    place, setup, *moves = random.choice(PLACES)
    moment = random.choice(["FIRST", "BETWEEN", "BEFORE", "AFTER"])
    guard, setter, move = random.choice(GUARDS), random.choice(SETTERS), random.choice(moves)
    while moment == "BEFORE" and "hw." in move:  # That's given a controller, so it may change the mode itself.
        move = random.choice(moves)
    move, _, mover = (random.choice(DETOURS) % move).partition("|")
    bodies, _, helpers = zip(guard.partition(" | "), setter.partition(" | "))
    earlier = random.choice(["", "if never { %s; %s; return }" % bodies]) if helpers[1] else ""
    code = "\n".join([*helpers, mover, f"func Entry() {{ {setup}; {earlier}; FIRST", *bodies, "}"])
    code = Template(code).substitute(c=place, a=f"&{place}" if "zones" in place else place)
    for target in ("t", place):
        code = code.replace(f"SET({target})", tracing.assign(f"{target}.mode", "C"))
    code = code.replace("AFTER", f"AFTER; {random.choice(ANNOUNCEMENTS)}").replace(moment, move)
    for other in ["FIRST", "BETWEEN", "BEFORE", "AFTER"]:
        code = code.replace(other, random.choice(HARMLESS))
    modes, layout = random_modes.FOUR_INTEGERS, layouts.Layout()
    code = "\n".join([*modes.declarations, layout.declaration(), DECLARATIONS, code])
    return tracing.Package({"p.go": tracing.go_file(code)}, DRIVER, modes, layout, run_count=1)


def check_package(name, _, stores, report):
    """Returns what's wrong, if anything."""
    real, reported = {store[:3] for store in stores}, {row[:3] for row in report.rows}
    assert real, f"{name} doesn't do what it was drawn for"
    if real != reported:
        return f"{name}: the table lacks {sorted(real - reported)}, and no run makes {sorted(reported - real)}"


def main():
    packages = {f"moved_{seed}": draw_package(Random(seed)) for seed in tracing.seeds(300)}
    tracing.expect_no_faults(check_package, packages, "have just the transitions that happen")


if __name__ == "__main__":
    main()
