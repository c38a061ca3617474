#!/usr/bin/env python3
"""Checks that the heater's table has all that happens to the heater, and nothing of the fan's.

Each package holds the two in some form, and changes them in several ways. It's run for real, and each
change of the heater's mode needs a row, whatever made it. If a pointer can make the two the same, it's
run that way too. If none can, the report has to be just what it is with the fan's code deleted.
Usage: other_controllers.py [COUNT [FIRST_SEED]]
"""
from random import Random
from string import Template
from typing import NamedTuple

import random_modes
import tracing


class Form(NamedTuple):
    """A type for the field $f. $own is a struct that embeds the unit, and that no other field has."""
    go_type: str
    new: str
    parts: dict  # what's on the way to the unit, which is last, by type
    pointer: tuple = ()  # one that's on the way, and the type that it points to


FORMS = [
    Form("holder", "holder{}", {"holder": "$f"}),
    Form("*holder", "&holder{}", {"holder": "(*$f)"}, ("$f", "holder")),
    Form("$own", "$own{}", {"holder": "$f.holder"}),
    Form("*$own", "&$own{}", {"holder": "$f.holder"}),
    Form("side", "side{}", {"side": "$f", "holder": "$f.unit"}),
    Form("*side", "&side{}", {"side": "(*$f)", "holder": "$f.unit"}, ("$f", "side")),
    Form("link", "link{&holder{}}", {"holder": "(*$f.unit)"}, ("$f.unit", "holder")),
]
COLLECTIONS = [
    Form("[2]holder", "[2]holder{}", {"holder": "$f[len($f)-1]"}),
    Form("[]holder", "[]holder{{}}", {"holder": "$f[len($f[:])-1]"}),
    Form("[]*holder", "[]*holder{{}}", {"holder": "(*$f[0])"}, ("$f[0]", "holder")),
]

# Each changes the unit $u, and what follows a | is declared in the package. ASSIGNS ends a line that
# assigns a mode, and ESCAPES one that lets it be written unseen. These let no other code run meanwhile.
QUIET = [
    "if $u.mode == $a { $u.mode = $b ASSIGNS }",
    "$u = holder{$b} ASSIGNS",
    "$u.move($a, $b)",
    "$u.outer$n() | func (u *holder) outer$n() { u.move($a, $b) }",
    "set$n(&$u) | func set$n(u *holder) { (*u).mode = $b ASSIGNS }",
    "$u = $u.with$n() ASSIGNS | func (u holder) with$n() holder { u.move($a, $b); return u }",
    "put$n(&$u, holder{$b}) | func put$n[V any](p *V, v V) { *p = v ASSIGNS }",
    "func() { $u.mode = $b ASSIGNS }()",
    "$u.retry$n(2) | func (u *holder) retry$n(n int) { if n > 0 { u.retry$n(n-1) }; u.mode = $b ASSIGNS }",
    "$u.later$n() | func (u *holder) later$n() { defer func() { u.mode = $b ASSIGNS }() }",
    "p := &$u.mode ESCAPES; _ = p",
]
KNOWN = QUIET + [
    "defer $u.move($a, $b)",
    "$u.wait$n() | func (u *holder) wait$n() { select { case <-never: default: }; u.move($a, $b) }",
    "hw.Call($u.stop$n) | func (u *holder) stop$n() { u.mode = $b ASSIGNS }",
    "hw.Set(&$u.mode, $b) ESCAPES",
    "$u.load$n() | func (u *holder) load$n() { hw.Set(&u.mode, $b) ESCAPES }",
    "write$n(&$u.mode) ESCAPES | func write$n(m *M) { *m = $b ASSIGNS }",
]

# The code doesn't show which unit these change. Each is given the fan $u, but changes the heater $h.
UNKNOWN = [
    "v := &$u; v = &$h; v.mode = $b ASSIGNS",
    "$u.Stop$n(); (*holder).Stop$n(&$h) | func (u *holder) Stop$n() { u.mode = $b ASSIGNS }",
    "$u.stop$n(); interface{ stop$n() }(&$h).stop$n() | func (u *holder) stop$n() { u.mode = $b ASSIGNS }",
    "set$n(&$u); f := set$n; f(&$h) | func set$n(u *holder) { u.mode = $b ASSIGNS }",
    "set$n(&$u, &$h) | func set$n(u, v *holder) { u = v; u.mode = $b ASSIGNS }",
    "set$n(&$u, &$h) | func set$n(u, v *holder) { func() { u = v }(); u.mode = $b ASSIGNS }",
    "set$n(&$u, &$h) | func set$n(all ...*holder) { all[1].mode = $b ASSIGNS }",
    "$u.pass$n(&$h) | func (u *holder) pass$n(v *holder) { u.mode = $b ASSIGNS; if v != nil { v.pass$n(nil) } }",
    "$u.later$n(); $h.later$n() | func (u *holder) later$n() { func() { u.mode = $b ASSIGNS }() }",
]

PRELUDE = """type holder struct{ mode M }; type side struct{ unit holder }; type link struct{ unit *holder }
type Heater struct{ holder }; type Fan struct{ holder }
var Flip func(int) bool; var never chan int; var Plant *T
func (t *T) self() *T { return t }"""

DRIVER = """
var last M
func watch(place string) {
  if now := fieldOf(*Plant); now != last { trace.Store(last, now, place, ""); last = now }
}
func Run(func(int) int) {
  for _, method := range []func(*T){$methods} {
    for start := range 32 {
      t := &T{heater: $new_heater, fan: $new_fan}
      if start >= 16 { $alias }
      $fan.mode, $heater.mode = M(start % 4), M(start / 4 % 4)
      Plant, last = t, fieldOf(*t)
      method(t)
      watch("nowhere:0")
    }
  }
}
"""


class Held(NamedTuple):
    """One of T's fields. It also serves as tracing.py's layout."""
    name: str
    form: Form

    def fill(self, code, plant="t"):
        return Template(code).substitute(f=f"{plant}.{self.name}", own=self.name.title())

    def unit(self, plant="t"):
        return self.fill(self.form.parts["holder"], plant)

    def field(self, plant):
        return f"{plant}.{self.name}{'.unit' if self.form.go_type.endswith(('side', 'link')) else ''}.mode"

    def new_controller(self, *_):
        return "T{}"

    def pointed_at(self, other):
        """Returns a statement that makes the two one unit, or None."""
        if self.form.pointer and self.form.pointer[1] in other.form.parts:
            pointer, go_type = self.form.pointer
            return f"{self.fill(pointer)} = &{other.fill(other.form.parts[go_type])}"


def draw_package(heater, fan, random):
    """A line that's only there for the fan is marked /*fan*/, and one that needs the note /*note*/."""
    alias = heater.pointed_at(fan) or fan.pointed_at(heater)
    methods, lines = [], []

    def change(way, held, marks):
        a, b = random.sample("ABCD", 2)
        plant = random.choice(["t", "t", "Plant", "t.self()"])
        code = Template(way).substitute(u=held.unit(plant), h=heater.unit(), a=a, b=b, n=len(methods))
        code = code.replace("ASSIGNS", f"«; watch(@)»{marks}").replace("ESCAPES", "«; watch(@)»")
        statement, _, declared = code.partition("|")
        own = "/*fan*/" if held == fan and way in KNOWN else ""
        lines.append(own + declared)
        return f"\n{own}{statement}\n"

    def method(body):
        methods.append(f"(*T).F{len(methods)}")
        lines.append(f"func (t *T) {methods[-1][5:]}() {{{body}}}")

    fan_marks = "/*note*/" if alias else ""
    for way in random.sample(KNOWN, 3) + [QUIET[2]]:
        method(change(way, heater, ""))
    for way in random.sample(KNOWN, 4) + [QUIET[2]]:
        method(change(way, fan, fan_marks))
    between = change(random.choice(QUIET), fan, fan_marks)
    method(f"\nif {heater.field('t')} == A {{{between}{heater.field('t')} = B«; watch(@)»\n}}")
    if random.random() < 0.5:
        method(change(random.choice(UNKNOWN), fan, "/*note*/"))

    code = "\n".join([
        *random_modes.FOUR_INTEGERS.declarations, PRELUDE,
        f"type T struct{{ heater {heater.fill(heater.form.go_type)}; fan {fan.fill(fan.form.go_type)} }}",
        f"func (u *holder) move(from, to M) {{ if u.mode == from {{ u.mode = to«; watch(@)»{fan_marks} }} }}",
        *lines])
    driver = Template(DRIVER).substitute(
        methods=", ".join(methods), alias=alias or "continue", heater=heater.unit(), fan=fan.unit(),
        new_heater=heater.fill(heater.form.new), new_fan=fan.fill(fan.form.new))
    return tracing.Package({"p.go": tracing.go_file(code)}, driver, random_modes.FOUR_INTEGERS, heater, run_count=1)


def check_package(name, package, stores, report):
    """Returns what's wrong, if anything."""
    lacking = {store[:3] for store in stores} - {row[:3] for row in report.rows}
    if lacking:
        return f"{name}: the table lacks {sorted(lacking)}"

    lines = package.files["p.go"].split("\n")
    if name.endswith("apart"):
        deleted = "\n".join("" if "/*fan*/" in line else line for line in lines)
        alone = tracing.report(f"{name}_alone", package._replace(files={"p.go": deleted}))
        if report != alone:
            differences = [item for a, b in zip(report, alone) for item in a + b if (item in a) != (item in b)]
            return f"{name}: the fan's code makes a difference, such as {differences[0]}"

    noted = {note.split(": ")[0] for note in report.notes if "another controller" in note}
    expected = {f"p.go:{number}" for number, line in enumerate(lines, 1) if "/*note*/" in line}
    if noted != expected:
        return f"{name}: the note is at {sorted(noted)}, not {sorted(expected)}"


def main():
    pairs = [(Held("heater", a), Held("fan", b)) for a in FORMS for b in FORMS + COLLECTIONS]
    packages = {}
    for seed in tracing.seeds(3 * len(pairs)):
        heater, fan = pairs[seed % len(pairs)]
        kind = "joined" if heater.pointed_at(fan) or fan.pointed_at(heater) else "apart"
        packages[f"plant_{seed}_{kind}"] = draw_package(heater, fan, Random(seed))

    tracing.expect_no_faults(check_package, packages,
                             "have the heater's transitions, and none that's known to be the fan's")


if __name__ == "__main__":
    main()
