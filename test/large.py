#!/usr/bin/env python3
"""Runs $PROGRAM on packages far larger than a thermostat, and checks each whole table."""
import os
import re
import subprocess
import time

MODES = [f"M{number}" for number in range(30)]
HEAD = [f"package p; import `errors`; type M int; const (M0 M = iota; {'; '.join(MODES[1:])}); "
        "type T struct{ mode M }"]
NEED = 'func (t *T) need(m M) error { if t.mode != m { return errors.New("") }; return nil }'


def check(name, lines, expected, field="T.mode", options=()):
    """`expected` has a (from, to, line) for each transition. Returns the report."""
    with open("p.go", "w") as file:
        file.write("\n".join(lines))
    start = time.monotonic()
    result = subprocess.run([os.environ["PROGRAM"], "p.go", field, *options], capture_output=True, text=True)
    assert result.stderr == "", f"{name}: {result.stderr}"
    rows = re.findall(r"^  (\w+) +-> (\w+) +p\.go:(\d+)", result.stdout, re.M)
    assert {(a, b, int(line)) for a, b, line in rows} == expected, f"{name}: the table is wrong"
    print(f"{name}: {len(rows)} rows in {time.monotonic() - start:.1f} s")
    return result.stdout


def guarded_assignments(name, count, first, each, last, setter_line=None):
    lines, expected = HEAD + [first], set()
    for number in range(count):
        source, target = MODES[number % 30], MODES[number // 30 % 30]
        lines.append(each.format(n=number, source=source, target=target))
        expected.add((source, target, setter_line or len(lines)))
    assert f"Transitions: {count}\n" in check(name, lines + [last], expected)


def doubling_calls(depth):
    """There are 2 ** depth ways to reach the assignment."""
    lines = HEAD + [f"func (t *T) f{depth}() {{ if t.mode == M0 {{ t.mode = M1 }} }}"]
    lines += [f"func (t *T) f{n}() {{ t.f{n + 1}()\nt.f{n + 1}() }}" for n in range(depth)]
    check("doubling calls", lines, {("M0", "M1", 2)})


def fan_calls(count):
    """The fan's calls of a helper, and a long chain of its own helpers, leave the heater's one row."""
    lines = HEAD + ["func (t *T) move(from, to M) { if t.mode == from { t.mode = to } }",
                    "type P struct{ heater, fan T }; func (p *P) Start() { p.heater.move(M0, M1); p.fan.f0() }"]
    lines += [f"func (p *P) F{n}() {{ p.fan.move(M1, {MODES[n % 30]}) }}" for n in range(count)]
    lines += [f"func (t *T) f{n}() {{ go func() {{ t.mode = M2 }}(); t.f{n + 1}() }}" for n in range(count // 10)]
    check("calls on the fan", lines + [f"func (t *T) f{count // 10}() {{}}"], {("M0", "M1", 2)}, "P.heater.mode")


def doubling_checks(depth):
    """There are 2 ** depth ways to make the error."""
    lines = HEAD + ["func (t *T) F() { if t.f0() == nil { t.mode = M1 } }", NEED]
    lines += [f"func (t *T) f{n}() error {{ if e := t.f{n + 1}(); e != nil {{ return e }}; return t.f{n + 1}() }}"
              for n in range(depth)]
    check("doubling checks", lines + [f"func (t *T) f{depth}() error {{ return t.need(M0) }}"], {("M0", "M1", 2)})


def live_tests(count):
    """There are 2 ** count ways for the bools to be set at once."""
    stores = "; ".join(f"b{n} := on[{n}] && t.mode == M0" for n in range(count))
    uses = [f"if b{n} {{ t.mode = M1; return }}" for n in range(count)]
    check("live tests", HEAD + [f"func (t *T) F(on []bool) {{ {stores}", *uses, "}"],
          {("M0", "M1", 3 + n) for n in range(count)})


def large_tables(count):
    """Looks the same rules up in a map, and loops over them. No rule leads to the last ten modes."""
    rules = [(MODES[n % 30], n, MODES[(n + n // 30) % 20]) for n in range(count)]
    rows = {mode: ", ".join(f"{e}: {b}" for a, e, b in rules if a == mode) for mode in MODES}
    check(f"tables of {count} rules", HEAD + [
        "func (t *T) F(e int) { if to, ok := on[t.mode][e]; ok { t.mode = to } }",
        "func (t *T) G(e int) { for _, r := range rules { if r.a == t.mode && r.e == e { t.mode = r.b } } }",
        "var on = map[M]map[int]M{%s}" % ", ".join(f"{mode}: {{{row}}}" for mode, row in rows.items()),
        "var rules = []struct{ a M; e int; b M }{%s}" % ", ".join("{%s, %d, %s}" % rule for rule in rules),
    ], {(a, b, line) for a, _, b in rules for line in (2, 3)})


def many_ways(count, width):
    """One assignment has `count` ways, which share `width` conditions and have one of their own."""
    shared = " && ".join(f"on[{n}]" for n in range(width))
    lines = HEAD + ["func (t *T) set() { t.mode = M1 }"]
    lines += [f"func (t *T) F{n}(on []bool, e int) {{ if t.mode == M0 && e == {n} && {shared} {{ t.set() }} }}"
              for n in range(count)]
    report = check(f"{count} ways with {width} conditions", lines, {("M0", "M1", 2)}, options=["--brief"])
    assert f"Transitions: 1\n  M0  -> M1  p.go:2 ({count} ways)  when t.mode == M0 && {shared}\n\n" in report


guarded_assignments("many methods", 30_000, "",
                    "func (t *T) F{n}() {{ if t.mode == {source} {{ t.mode = {target} }} }}", "")
guarded_assignments("one long loop", 3_000, "func (t *T) F(events []int) { for _, e := range events {",
                    "if e == {n} && t.mode == {source} {{ t.mode = {target} }}", "} }")
doubling_calls(40)
fan_calls(10_000)
guarded_assignments("many stored tests", 3_000, "func (t *T) F(e int) {",
                    "b{n} := e == {n} && t.mode == {source}; if b{n} {{ t.mode = {target} }}", "}")
guarded_assignments("many errors", 3_000, NEED + "; func (t *T) F(e int) {",
                    "if e == {n} && t.need({source}) == nil {{ t.mode = {target} }}", "}")
guarded_assignments("many announcing setters", 3_000,
                    "var (all []T; cur int; events chan M); func (t *T) set(m M) { t.mode = m; events <- m }; "
                    "func F(e int) {", "if e == {n} && all[cur].mode == {source} {{ all[cur].set({target}) }}", "}", 2)
guarded_assignments("many lost types", 3_000, "",
                    "func F{n}(e error) {{ t, m := errors.Unwrap(e).(any).(*T), M(len(errors.Join(e).Error())); "
                    "if t.mode == {source} && m == {target} {{ t.mode = m }} }}", "")
doubling_checks(40)
live_tests(40)
large_tables(128)
large_tables(3_000)
many_ways(30_000, 3)
many_ways(10, 1_000)
