#!/usr/bin/env python3
"""Checks that each kind of known guard narrows the table as far as it should.

Each package has one kind, nested at random, and is run for real on all of its inputs. The table has to
have just the transitions that happen, so one extra row fails. Usage: known_guards.py [COUNT [FIRST_SEED]]
"""
import re
from random import Random
from string import Template
from typing import NamedTuple

import layouts
import random_modes
import tracing

METHODS = 8
OPERATORS = ["==", "!=", "<", "<=", ">", ">="]


class Kind(NamedTuple):
    """$f is the field, $a, $b and $c are different modes, and $op compares. `SET x;` assigns the field,
    and BLOCK is an assignment or more of the same kind."""
    statement: str
    helper: str = ""
    stores_zero: bool = False
    needs_own_type: bool = False


def branch(condition, helper="", **more):
    return Kind(f"if {condition} {{ BLOCK }} else {{ BLOCK }}", helper, **more)


NEED = """var errMode = errors.New("wrong mode")
    func (t *T) need(m M) error { if $f $op m { return errMode }; return nil }"""
NEXT = "var next = map[M]M{$a: $b, $b: $c}"
LISTS = "var lists = map[M][]M{$a: {$b, $c}, $b: {$a}, $c: nil}"
RULES = "var rules = []struct{ from, to M }{{$b, $c}, {$a, $b}, {$b, $a}}"

KINDS = {
    **{f"field {op} constant": branch(f"$f {op} $a") for op in OPERATORS},
    **{f"constant {op} field": branch(f"$a {op} $f") for op in OPERATORS},
    "argument": branch("$f $op m"),
    "not": branch("!($f $op $a)"),
    "and": branch("$f != $a && $f $op $b"),
    "or": branch("$f == $a || $f $op $b"),
    "early return": Kind("if $f $op $a { return }; BLOCK"),
    "panic": Kind('if $f $op $a { panic("stop") }; BLOCK'),
    "loop": Kind("for $f != $a { BLOCK; SET $a; }; BLOCK"),
    "break and continue": Kind("for { if $f == $a { break }; if $f $op $b { SET $a; continue }; BLOCK; break }"),
    "switch": Kind("switch $f { case $a: BLOCK; default: BLOCK; case $b, $c: BLOCK }"),
    "fallthrough": Kind("switch $f { case $a: BLOCK; fallthrough; case $b: BLOCK }"),
    "switch with no tag": Kind("switch { case $f == $a: BLOCK; case $f $op $b: BLOCK; default: BLOCK }"),
    "local copy": branch("now := $f; now $op $a"),
    "switch on a local copy": Kind("switch now := $f; now { case $a, $b: BLOCK; default: BLOCK }"),
    "getter": branch("t.get() $op $a", "func (t *T) get() M { return $f }"),
    "switch on a getter": Kind("switch t.get() { case $a: BLOCK; default: BLOCK }", "func (t T) get() M { return $f }"),
    "predicate": branch("t.is($a)", "func (t T) is(m M) bool { return $f $op m }"),
    "predicate that switches": branch(
        "t.busy()", "func (t *T) busy() bool { switch $f { case $a, $b: return true }; return false }"),
    "function of the mode": branch("fits($f, $a)", "func fits(have, want M) bool { return have $op want }"),
    "method of the mode": branch("$f.high()", "func (m M) high() bool { return m $op $a }", needs_own_type=True),
    "check that panics": Kind("t.must($a); BLOCK", 'func (t *T) must(m M) { if $f $op m { panic("stop") } }'),
    "setter": Kind(tracing.call("t", "move", "$a, $b"),
                   "func (t *T) move(from, to M«, via string») { if $f $op from { SET to; } }"),
    "calls that change nothing": Kind("if $f $op $a { t.count(); hw.Call(t.count); hw.Set(new(bool), true); BLOCK }",
                                      "func (t *T) count() {}"),
    "two in a row": Kind("SET $a; BLOCK"),
    "chosen value": Kind("{ next := M($a); if $f $op $b { next = $c }; SET next; }"),
    "function that chooses": Kind("SET after($f, $a);",
                                  "func after(now, next M) M { if now $op $a { return next }; return $b }"),
    "restored mode": Kind("if was := $f; was $op $a { SET $b; SET was; }"),
    "new controller": Kind("{ t := &$new; SET $b; BLOCK }"),
    "overwritten controller": Kind(f"if $f $op $b {{ {tracing.assign('*t', '$new')}; BLOCK }}"),
    "cleared controller": Kind(f"if $f != $a {{ {tracing.assign('*t', '$cleared')}; BLOCK }}", stores_zero=True),
    "variable left at zero": Kind("{ var next M; if $f == $a { next = $b }; SET next; }", stores_zero=True),
    "variable that's always set": Kind("{ var next M; if $f $op $a { next = $b } else { next = $c }; SET next; }"),
    "stored test": Kind("{ is := $f $op $a; either := is || $f == $b; if either { BLOCK }; if !is { BLOCK } }"),
    "stored predicate": Kind("{ ok := t.can(m); if $f == $a { BLOCK }; if ok { SET m; } }",
                             "func (t *T) can(m M) bool { return $f == $a && m == $b || $f == $b && m == $c }"),
    "bool that's set in a branch": Kind("{ var ok bool; if $f $op $a { ok = true; BLOCK }; if ok { BLOCK } }"),
    "returned error": branch("t.need($a) == nil", NEED),
    "stored error": Kind("{ err := t.need($a); if $f == $b { BLOCK }; if err != nil { BLOCK } }", NEED),
    "wrapped error": branch("err := t.check(); err == nil", NEED + """
        func wrap(err error) error { if err == nil { return nil }; return fmt.Errorf("no: %w", err) }
        func (t *T) check() (err error) { if err = t.need($b); err != nil { return }; return wrap(t.need($c)) }"""),
    "mode beside an error": Kind("if next, err := t.plan(m); err == nil { SET next; }", """
        type refusal struct{}; func (*refusal) Error() string { return "" }
        func (t *T) plan(m M) (M, error) { if m == $a || $f == $b { return $c, &refusal{} }; return $a, nil }"""),
    "table as a test": Kind("if allowed[$f][m] { SET m; } else { BLOCK }",
                            "var allowed = map[M]map[M]bool{$a: {$b: true, $c: true}, $b: {$a: true, $c: false}}"),
    "table as a value": Kind("SET next[$f]; BLOCK", NEXT, stores_zero=True),
    "stored entry": Kind("{ to, ok := next[$f]; if $f $op $a { BLOCK }; if ok { SET to; } }", NEXT),
    "entry that's compared": Kind("if from, ok := next[m]; ok && from == $f { SET m; } else { BLOCK }", NEXT),
    "struct from a table": Kind("if r := t.rule(); r.on { BLOCK; SET r.to; }", """
        type rule struct{ on bool; to M }; var rules = map[M]rule{$a: {true, $b}, $b: {to: $a}, $c: {true, $a}}
        func (t *T) rule() rule { return rules[$f] }"""),
    "table behind an error": Kind("if t.check(m) == nil { SET m; BLOCK }", """
        var allowed = map[M]map[M]struct{}{$a: {$b: {}, $c: {}}, $c: {$a: {}}}
        func (t *T) check(m M) error {
          row := allowed[$f]; if _, ok := row[m]; ok { return nil }; return errors.New("")
        }"""),
    "struct as a key": Kind("if _, ok := edges[edge{$f, m}]; ok { SET m; } else { BLOCK }", """
        type edge struct{ from, to M }
        var edges = map[edge]struct{}{{$a, $b}: {}, {$a, $c}: {}, {to: $a, from: $b}: {}}"""),
    "list that's searched": Kind("{ ok := slices.Contains(lists[$f], m); if $f == $a { BLOCK }; if ok { SET m; } }",
                                 LISTS),
    "event that's passed on": Kind(f"{tracing.call('t', 'fire', '1')}\nBLOCK\n{tracing.call('t', 'fire', '2')}", """
        type event int; var on = map[M]map[event]M{$a: {1: $b, 2: $c}, $b: {2: $a}}
        func (t *T) fire(e event«, via string») { if _, ok := on[$f][e]; ok { SET on[$f][e]; } }"""),
    "loop over rules": Kind("for _, r := range rules { if r.from == $f { SET r.to; } }; BLOCK", RULES),
    "first rule that fits": Kind("for i := range rules { if rules[i].from $op $f { SET rules[i].to; return } }; BLOCK",
                                 RULES),
    "rule that's found": Kind("if from, to, ok := find(m); ok && from == $f { SET to; } else { BLOCK }", RULES + """
        func find(m M) (from, to M, ok bool) {
          for _, r := range rules { if r.to == m { from, to, ok = r.from, r.to, true } }
          return
        }"""),
    "loop over a row": Kind("if t.can(m) { SET m; } else { BLOCK }", LISTS + """
        func (t *T) can(m M) bool { for _, to := range lists[$f] { if to == m { return true } }; return false }"""),
}

DRIVER = """
func try(method func(*T, M), t T, m M) {
  defer func() { if r := recover(); r != nil && r != "stop" { panic(r) } }()
  method(&t, m)
}
func Run(func(int) int) {
  for _, method := range []func(*T, M){%s} {
    for _, start := range modes {
      for _, m := range modes { try(method, newController(start, nil), m) }
    }
  }
}
""" % ", ".join(f"(*T).F{number}" for number in range(METHODS))


def draw_package(kind, layout, random):
    modes, field = random_modes.draw(random), layout.field("t")
    while kind.needs_own_type and not modes.has_own_type:
        modes = random_modes.draw(random)

    def fill(template, depth=0):
        a, b, c = random.sample(modes.constants, 3)
        code = Template(template).substitute(
            f=field, a=a, b=b, c=c, op=random.choice(OPERATORS),
            new=layout.new_controller(a, "nil"), cleared=layout.new_controller(None, "nil"))
        code = re.sub("SET (.*?);", lambda found: f"\n{tracing.assign(field, found[1])}\n", code)
        blocks = ["SET $a;"] + [kind.statement] * depth
        return re.sub("BLOCK;?", lambda _: f"\n{fill(random.choice(blocks), depth - 1)}\n", code)

    # A value that isn't a mode may be anywhere in the order, so no one real value could stand for it.
    only_modes = "".join(f"switch {value} {{ case {', '.join(modes.constants)}: default: return }}\n"
                         for value in (field, "m"))
    lines = [*modes.declarations, layout.declaration(), "var Flip func(int) bool", fill(kind.helper)]
    for number in range(METHODS):
        body = "\n".join(fill(kind.statement, 2) for _ in range(random.randint(1, 2)))
        lines.append(f"func (t *T) F{number}(m M) {{\n{only_modes}{body}\n}}")
    return tracing.Package({"p.go": tracing.go_file("\n".join(lines))}, DRIVER, modes, layout, run_count=1)


def check_package(name, package, stores, report):
    """Returns the modes that were listed."""
    real = {(*store[:3], *(place for _, place in reversed(store.calls))) for store in stores}
    reported = {(*row[:3], *row.via) for row in report.rows}
    assert real <= reported, f"{name}: the table lacks {sorted(real - reported)}"
    assert reported <= real, f"{name}: no run makes {sorted(reported - real)}"
    return report.modes


def main():
    packages, expected_modes = {}, []
    for number, (title, kind) in enumerate(KINDS.items()):
        for seed in tracing.seeds(len(layouts.ALL)):
            package = draw_package(kind, layouts.ALL[seed % len(layouts.ALL)], Random(f"{title} {seed}"))
            packages["_".join(re.findall(r"\w+", f"{title} {number} {seed}"))] = package
            modes = package.modes
            expected_modes.append([mode for mode in modes.shown.values() if mode != modes.zero or kind.stores_zero])

    for name, listed, expected in zip(packages, tracing.check_each(check_package, packages), expected_modes):
        assert listed == expected, f"{name}: the modes are {listed}, not {expected}"
    print(f"{len(packages)} tables, of {len(KINDS)} kinds, have just the transitions that happen")


if __name__ == "__main__":
    main()
