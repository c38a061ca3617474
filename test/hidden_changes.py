#!/usr/bin/env python3
"""Checks that a guard is dropped when something really changes the mode after it, however indirectly.

Each package has one such change between a guard and an assignment, so that no other code can make up for
overlooking it. It's run for real, and each transition that happens needs a row. Where the change is a
callback, a twin of the package has a harmless one, and has to keep its guard.
Usage: hidden_changes.py [COUNT [FIRST_SEED]]
"""
from random import Random
from string import Template

import layouts
import random_modes
import tracing

# Each moves a value of type $X from the variable $a to $b. What follows a | is declared in the package.
ROUTES = [
    "$b = $a",
    "$b = pass$b($a) | func pass$b(v $X) $X { return v }",
    "_, $b = pass$b($a) | func pass$b(v $X) (ok bool, out $X) { out = v; return }",
    "$b = last$b(two$b($a)) | func two$b(v $X) (int, $X) { return 0, v }; func last$b(_ int, v $X) $X { return v }",
    "$b = first$b(0, $a, $a) | func first$b(_ int, all ...$X) $X { return all[0] }",
    "$b = same$b($a) | func same$b[V any](v V) V { return v }",
    "$b = func(v $X) $X { return v }($a)",
    "f$b := func(_, _ int, v $X) $X { return v }; $b = f$b(0, 0, $a)",
    "$b = interface{ pass(v $X) $X }(by$b{}).pass($a) | type by$b struct{}; func (by$b) pass(v $X) $X { return v }",
    "$b = by$b.pass(by$b{}, $a) | type by$b struct{}; func (by$b) pass(v $X) $X { return v }",
    "$b = list$b{$a}.first() | type list$b []$X; func (l list$b) first() $X { return l[0] }",
    "fill$b(&$b, $a) | func fill$b(p *$X, v $X) { *p = v }",
    "p$b := &$b; *p$b = $a",
    "c$b := make(chan $X, 1); c$b <- $a; $b = <-c$b",
    "c$b := make(chan $X, 1); send$b(c$b, $a); select { case $b, _ = <-c$b: }"
    " | func send$b(c chan $X, v $X) { c <- v }",
    "for _, $b = range [][]$X{{$a}}[0][:] {}",
    "m$b := map[int][]$X{}; m$b[0] = append(m$b[0], $a); l$b, _ := m$b[0]; $b = l$b[0]",
    "m$b := map[*$X]bool{}; m$b[&$a] = true; for k := range m$b { $b = *k }",
    "for k := range map[*$X]bool{&$a: true} { $b = *k }",
    "l$b := make([]$X, 1); copy(l$b, []$X{$a}); $b = l$b[0]",
    "$b = struct{ n int; v $X }{0, $a}.v",
    "$b = (&box$b[$X]{v: $a}).v | type box$b[V any] struct{ v V }",
    "$b = any($a).($X)",
    "switch v := any($a).(type) { case $X: $b = v }",
    "for $b = range one$b($a) {} | func one$b(v $X) func(func($X) bool) { return func(y func($X) bool) { y(v) } }",
    "kept$b = $a; $b = kept$b | var kept$b $X",
]


def travel(random, go_type, value):
    """Returns the statements that take a value along some routes, their declarations, and its last variable."""
    statements, declarations = [f"var v0 {go_type} = {value}"], []
    for number, route in enumerate(random.sample(ROUTES, random.randint(1, 3)), 1):
        filled = Template(route).safe_substitute(X=go_type, a=f"v{number - 1}", b=f"v{number}")
        code, _, declared = filled.partition("|")
        statements.append(f"var v{number} {go_type}; {code}")
        declarations.append(declared)
    return "\n".join(statements), "\n".join(declarations), f"v{number}"


def carried(random, carriers, declared=""):
    """A carrier has a type, a value, and the ways to make a variable $v that holds it change the mode."""
    go_type, value, *uses = random.choice(carriers)
    setup, declarations, variable = travel(random, go_type, value)
    change = Template(random.choice(uses)).safe_substitute(v=variable)
    return f"{setup}\nGUARD\n{change}\nASSIGN", f"{declarations}\n{declared}"


def handed_callback(random):
    return carried(random, [
        ("hw.Hooks", "hw.Hooks{Tick: t.$callback}", "hw.Run($v)", "$v.Tick()", "$v.Fire()",
         "hw.RunAll(struct{ All []hw.Hooks }{[]hw.Hooks{$v}})", "w := &struct{ hw.Hooks }{$v}; w.Fire()"),
        ("hw.Func", "t.$callback", "hw.Call($v)", "$v()"),
        ("hw.Poker", "poker(t.$callback)", "hw.Poke($v)", "$v.Poke()"),
        ("hw.Poker", "t", "hw.Poke($v)", "$v.Poke()"),
        ("any", "poker(t.$callback)", "hw.Poke($v)"),
    ], "type poker func(); func (p poker) Poke() { p() }")


def outside_callee(random):
    """Calls imported code through a type that the package declares. A lock lets hw.Other have its turn."""
    body, declarations = carried(random, [
        ("interface{ Run(func()) }", "hw.Runner{}", "$v.Run(t.$callback)", "run := $v.Run; run(t.$callback)"),
        ("interface{ Visit(any) }", "hw.Runner{}", "$v.Visit(t)"),
        ("interface{ Fire() }", "&hw.Hooks{Tick: t.$callback}", "$v.Fire()"),
        ("func(...func())", "hw.Call", "$v(t.$callback)"),
        ("func(hw.Hooks)", "hw.Run", "$v(hw.Hooks{Tick: t.$callback})"),
        ("func(any)", "hw.Poke", "$v(t)"),
        ("func(int)", "(&hw.Hooks{Tick: t.$callback}).Repeat", "$v(1)"),
        ("interface{ Lock() }", "hw.Runner{}", "$v.Lock()", "lock := $v.Lock; lock()"),
        ("func()", "hw.Runner{}.Lock", "$v()"),
    ])
    return f"hw.Other = t\n{body}", declarations


def function_value(random):
    """Calls a function of the package by way of a value. Nothing that's passed leads to the controller."""
    body, declarations = carried(random, [
        *[(f"func({receiver})", f"({receiver}).fire", f"$v({value})") for receiver, value in [
            ("proxy", "proxy{}"), ("*proxy", "&proxy{}"), ("outer", "outer{}"), ("interface{ fire() }", "proxy{}")]],
        ("func()", "outer{}.fire", "$v()"),
        ("func(hw.Number, int)", "tick", "$v(two())", "apply($v, hw.Number(0))"),
        ("hw.Ticker", "tick", "$v(0, 0)", "$v(two())", "$v(hw.Two())"),
    ], """type proxy struct{}; type outer struct{ proxy }; var current *T
        func (proxy) fire() { current.$callback() }; func tick(hw.Number, int) { current.$callback() }
        func two() (hw.Number, int) { return 0, 0 }""")
    if "apply" in body:
        declarations += "\nfunc apply[V any](f func(V, int), v V) { f(v, 0) }"
    return f"current = t\n{body}", declarations


def lost_type(random):
    """Uses controllers whose types depend on an import. Each way makes $b from the pointer $a.

    There's no twin, since u could just as well be an imported value that holds t.
    """
    ways = [
        "$b := hw.Same($a)", "$b := hw.Same(any($a)).(*T)", "$b, _ := hw.Same(any($a)).(*T)",
        "var b$b hw.Box[*T]; b$b.Value = $a; $b := b$b.Get()",
        "var s$b struct{ held boxed }; s$b.held.Value = $a; $b := s$b.held.Get()",
        "var a$b [hw.Count]*T; a$b[0] = $a; $b := a$b[0]", "l$b := make([]*T, hw.Count); l$b[0] = $a; $b := l$b[0]",
        "$b := pack($a).Value", "$b := pick($a, hw.Number(0))", "$b := hw.Same(func() *T { return $a })()",
    ]
    way = Template(random.choice(ways))
    setup = f"{way.substitute(a='t', b='u')}; {way.substitute(a='idle()', b='w')}; _ = w"
    loop = random.choice(["for {", "for _, u := range append(hw.Same([]*T{}), u) {"])
    change = random.choice(["u.Poke()", "u.Poke()", "hw.Call(u.Poke)", "f := u.Poke; f()",
                            tracing.assign("*u", "*w"), tracing.call("", "put", "u, *w")])
    declarations = ["type boxed = hw.Box[*T]; func pack(t *T) hw.Box[*T] { return hw.Box[*T]{Value: t} }",
                    "func pick[V any](v V, _ hw.Number) V { return v }", "func idle() *T { return &$idle }"]
    if "put" in change:
        declarations.append(f"func put[V any](p *V, v V«, via string») {{ {tracing.assign('*p', 'v')} }}")
    return f"{setup}\n{loop}\nGUARD\n{change}\nASSIGN\nbreak }}", "\n".join(declarations)


def loop_body(random):
    """Has the guard in an iterator, and the change in the body of the loop that ranges over it."""
    parameters, arguments = random.choice([("", ""), ("int", "1"), ("M, hw.Number", "A, 2")])
    go_type = f"func({parameters}) bool"
    setup, declarations, variable = travel(random, go_type, "yield")
    use = random.choice(["%s", "func() { %s }()", "hw.Call(func() { %s })", "for range once { %s }",
                         "for range func(turn func() bool) { %s; turn() } {}"]) % f"{variable}({arguments})"
    iterator = f"(yield {go_type}) {{\n{setup}\nGUARD\n{use}\nASSIGN\n}}"
    ranged, declared = random.choice([
        ("t.each", f"func (t *T) each{iterator}"), (f"func{iterator}", ""),
        ("hw.Same(t.all())", f"func (t *T) all() func({go_type}) {{ return func{iterator} }}")])
    change = random.choice(["t.Poke()", tracing.assign("t.$path", "A")])
    return (f"for range {ranged} {{\n{change}\n}}",
            f"{declarations}\n{declared}\nfunc once(yield func() bool) {{ yield() }}")


def recovery(random):
    """Has a helper stop halfway. What it defers recovers, and may be the package's or an import's."""
    function = random.choice(["hw.Survive", "hw.Runner{}.Rescue", "survive"])
    setup, declarations, variable = travel(random, "func()", function)
    deferred = random.choice(["defer hw.Survive()", "defer hw.Runner{}.Rescue()", f"{setup}\ndefer {variable}()",
                              "var r interface{ Rescue() } = hw.Runner{}; defer r.Rescue()"])
    stop = random.choice(['panic("stop")', "_ = hw.List[len(hw.List)]"])
    return ("GUARD\nt.risky()\nASSIGN",
            f"func (t *T) risky() {{\n{deferred}\nt.Poke()\n{stop}\n{tracing.assign('t.$path', 'B')}\n}}\n"
            f"func survive() {{ recover() }}\n{declarations}")


def moved_key(random):
    """Changes a key from all zeros to its second value, so that all[k] is another controller."""
    go_type, second, number = random.choice([
        ("int", "1", "k"), ("key", "key{n: 1}", "k.n"), ("[1]int", "[1]int{1}", "k[0]"),
        ("struct{ key }", "struct{ key }{key{1}}", "k.n"), ("[1]key", "[1]key{{1}}", "k[0].n"),
        ("hw.Box[int]", "hw.Box[int]{Value: 1}", "k.Value")])
    ways = [("", f"{number}++"), ("", f"({number}) = 1"), (f"p := &{number}", "*p = 1"), ("", f"hw.Set(&{number}, 1)"),
            (f"f := func() {{ {number}++ }}", "f()"), ("", f"for {number} = range 2 {{}}"),
            ("", f"k, all = {second}, all"), ("", f"all, k = all, {second}")]
    if number.endswith(".n"):
        ways.append(("", f"{number[:-2]}.bump()"))
    if go_type == "[1]int":
        ways += [("s := k[:]", "s[0] = 1"), ("", "copy(k[:], []int{1})")]
    setup, change = random.choice(ways)
    return (f"var k {go_type}; all := map[{go_type}]*T{{k: t, {second}: &$idle}}; {setup}\n"
            f"if all[k].$path != B {{ return }}\n{change}\n{tracing.assign('all[k].$path', 'C')}",
            "type key struct{ n int }; func (k *key) bump() { k.n++ }")


def beside_import(random):
    """Puts a call that returns 0 wherever a number can go beside an imported value."""
    places = ["len(hw.List[%s:0])", "len(hw.List[:%s])", "len(hw.List[:0:%s])", "hw.List[%s]", "hw.Same(%s)",
              "hw.Table{0: %s}[0]", "hw.Table{%s: 0}[0]", "[]hw.Table{{%s: 0}}[0][0]", "hw.List[0] * %s",
              "int(hw.Number(%s))", "min(hw.List[0], %s)", "len(make(hw.Table, %s))", "append(hw.List, %s)[0]",
              "hw.Same(any(%s)).(int)"]
    code = random.choice(["step(t)", "t.step()"])
    for place in random.sample(places, random.randint(1, 3)):
        code = place % code
    statement = random.choice(["_ = %s", "hw.List[%s]++", "for _, hw.List[%s] = range hw.List {}",
                               "clear(hw.List[%s:])", "delete(hw.Table{}, %s)", "switch hw.List[0] { case %s: }"])
    return (f"GUARD\n{statement % code}\nASSIGN",
            "func step(t *T) int { t.$callback(); return 0 }; func (t *T) step() int { return step(t) }")


# How many to draw of each kind. One returns a body, in which GUARD lets only B pass and ASSIGN stores C,
# and its declarations. t.$callback is a method that may change the mode, t.$path is the field, and
# $idle is a controller in mode A.
KINDS = {
    handed_callback: 120,
    outside_callee: 80,
    function_value: 50,
    lost_type: 80,
    loop_body: 60,
    recovery: 40,
    moved_key: 60,
    beside_import: 60,
}

DRIVER = "func Run(func(int) int) { t := newController(B, nil); t.Entry() }"


def package(body, declarations, layout, callback):
    field = layout.field("t")
    code = "\n".join([
        *random_modes.FOUR_INTEGERS.declarations, layout.declaration(), "var Flip func(int) bool",
        f"func (t *T) Poke() {{ {tracing.assign(field, 'A')} }}", "func (t *T) Rest() {}",
        declarations, f"func (t *T) Entry() {{\n{body}\n}}"])
    code = code.replace("GUARD", f"if {field} != B {{ return }}").replace("ASSIGN", tracing.assign(field, "C"))
    code = Template(code).substitute(path=field[2:], idle=layout.new_controller("A", "nil"), callback=callback)
    return tracing.Package({"p.go": tracing.go_file(code)}, DRIVER, random_modes.FOUR_INTEGERS, layout, run_count=1)


def check_package(name, _, stores, report):
    """Returns what's wrong, if anything."""
    real, reported = {store[:3] for store in stores}, {row[:3] for row in report.rows}
    is_harmless = name.endswith("Rest")
    sources = lambda rows: {source for source, target, _ in rows if target == "C"}
    assert sources(real) == {"B" if is_harmless else "A"}, f"{name} doesn't do what it was drawn for"
    if not real <= reported:
        return f"{name}: the table lacks {sorted(real - reported)}"
    if is_harmless and sources(reported) != {"B"}:
        return f"{name}: the guard was dropped"


def main():
    packages = {}
    for kind, count in KINDS.items():
        for seed in tracing.seeds(count):
            random = Random(f"{kind.__name__} {seed}")
            body, declarations = kind(random)
            layout = random.choice(layouts.ALL)
            for callback in ["Poke", "Rest"] if "$callback" in body + declarations else ["Poke"]:
                packages[f"{kind.__name__}_{seed}_{callback}"] = package(body, declarations, layout, callback)

    tracing.expect_no_faults(check_package, packages, "have the transitions that happen")


if __name__ == "__main__":
    main()
