"""Makes up tangled Go packages, in the marked form that tracing.py runs."""
import random

import layouts
import random_modes
from tracing import Package, assign, call, go_file, tag, test

HELPERS = 4

PRELUDE = """type S struct{ one T; all []T; now *T; hook func(); any interface{ poke() } }
var Flip func(int) bool
func (s *S) each(yield func() bool) { _ = yield() && yield(); s.hook() }"""

# It never gives the code an unnamed zero, so any that's stored is the code's own.
DRIVER = """
func Run(pick func(int) int) {
  defer func() { if r := recover(); r != nil && r != "stop" { panic(r) } }()
  s := &S{all: make([]T, 2), hook: func() {}}
  all := []*T{&s.one, &s.all[0], &s.all[1], {}}
  for _, t := range all { *t = newController(modes[pick(len(modes))], all[pick(4)]) }
  s.now, s.any = all[pick(4)], all[pick(4)]
  for range 2 { trace.Enter(); all[pick(4)].Entry(s, all[pick(4)], modes[pick(len(modes))], pick(2), "") }
}
"""


class Generator:
    """Makes one file with four integer modes."""

    def __init__(self, seed):
        self.random = random.Random(seed)
        self.pick = lambda *choices: self.random.choice(choices)
        self.labels = self.flips = 0
        self.modes, self.file_names = random_modes.FOUR_INTEGERS, ["p.go"]
        self.layout = layouts.Layout()

    def pointer(self):
        # Most code is about one controller, so that its guards and assignments meet.
        if self.random.random() < 0.7:
            return self.favorite
        return self.pick("t", "u", "s.now", "t.peer", "(&s.one)", "(&s.all[i])", "(&s.all[0])")

    def field(self):
        return self.layout.field(self.pointer())

    def constant(self):
        return self.pick(*self.modes.constants)

    def call(self, name):
        index = self.random.randrange(self.level + 1, HELPERS)
        return call(self.pointer(), f"{name}{index}", f"s, {self.pointer()}, {self.value(False)}, i")

    def can_call(self):
        return self.level + 1 < HELPERS

    def value(self, may_call=True):
        if may_call and self.can_call() and self.random.random() < 0.1:
            return self.call("choose")
        constants = self.modes.constants * 2 + self.modes.aliases
        return self.pick(*constants, "m", "n", self.field(), f"{self.pointer()}.get()")

    def flip(self):
        # Each has a number, so that one's answer can't stand for another's.
        self.flips += 1
        return test(f"Flip({self.flips})")

    def condition(self, depth=2):
        kind = self.random.randrange(10 if depth else 7)
        if kind < 4:
            left = self.pick(*[self.field()] * 4, "m", "n")
            return test(f"{left} {self.pick('==', '==', '==', '!=', '<', '>=', '>', '<=')} {self.value()}")
        if kind == 4:
            high = "{}.high()" if self.modes.has_own_type else "high({})"
            return test(self.pick(f"{self.pointer()}.isIn({self.value()})", high.format(self.field())))
        if kind == 5 and self.can_call():
            return test(self.call("ask"))
        if kind < 7:
            return self.flip()
        if kind == 7:
            return f"!({self.condition(depth - 1)})"
        return f"({self.joined(depth)})"

    def joined(self, depth):
        return f"{self.condition(depth - 1)} {self.pick('&&', '||')} {self.condition(depth - 1)}"

    def swap(self):
        field = self.field()
        return f"‹m, {field} = {field}, m›«m = store(&{field}, m, @, via)»"

    def block(self, depth, jumps):
        return "\n".join(self.statement(depth, jumps) for _ in range(self.random.randint(1, 3)))

    def statement(self, depth, jumps):
        kind = self.random.randrange(20 if depth else 10)
        if kind < 5:
            return assign(self.field(), self.value())
        if kind == 5:
            return self.pick(f"m = {self.value()}", f"n = {self.value()}", "m, n = n, m", self.swap())
        if kind == 6:
            return self.pick("u = t.peer", "t = u", "s.now = u", "t.peer = u", "i = 1 - i",
                             f"u = &{self.layout.new_controller(self.constant(), 't')}",
                             "s.hook()", "s.any.poke()", f'if {self.flip()} {{ panic("stop") }}')
        if kind == 7 and self.can_call():
            return self.pick("", "", "", "defer ") + self.call("act")
        if kind < 10:
            return f"if {self.condition()} {{ {self.random.choice(jumps)} }}"
        return self.compound(depth - 1, jumps)

    def compound(self, depth, jumps):
        inner = lambda *more: self.block(depth, jumps + list(more))
        closure = lambda: '«const via = "";»' + self.block(0, ["return"])
        self.labels += 1
        label = f"L{self.labels}"
        in_loop = lambda: f"if {self.flip()} {{ continue {label} }}\n" + inner("break", "continue", f"break {label}")
        mode = lambda: self.pick(self.field(), f"{self.pointer()}.get()", "m")
        truth = lambda: self.pick("true", "false", self.condition(0), self.joined(1), self.joined(1))
        first, second, third = self.random.sample(self.modes.constants, 3)
        return self.pick(
            *[lambda: f"if {self.condition()} {{\n{inner()}\n}}"] * 4,
            *[lambda: f"if {self.condition()} {{\n{inner()}\n}} else {{\n{inner()}\n}}"] * 2,
            *[lambda: f"switch {tag(mode(), [first, second, third])} {{\n"
                      f"case {first}:\n{inner('break')}\n{self.pick('', '', 'fallthrough')}\n"
                      f"default:\n{inner()}\ncase {second}, {third}:\n{inner()}\n}}"] * 3,
            lambda: f"switch {{\ncase {self.condition()}:\n{inner()}\ncase {self.condition()}:\n{inner()}\n}}",
            lambda: f"switch {truth()} {{\ncase {truth()}:\n{inner()}\ndefault:\n{inner()}\n}}",
            lambda: f"{label}: for {self.condition()} && {self.flip()} {{\n{in_loop()}\n}}",
            lambda: f"{label}: for i = range s.all {{\n{in_loop()}\n}}",
            lambda: f"{label}: for range s.each {{\n{in_loop()}\n}}",
            lambda: f"{label}: {{\n{inner()}\n}}\nif {self.flip()} {{ goto {label} }}",
            lambda: f"if n := {self.modes.typed(self.value())}; {test(f'n != {first}')} {{\n{inner()}\n}}",
            lambda: self.pick(
                lambda: f"func() {{\n{closure()}\n}}()",
                lambda: f"defer func() {{\n{self.pick('', 'recover()')}\n{closure()}\n}}()",
                lambda: f"s.hook = func() {{\nif {self.flip()} {{\n{closure()}\n}}\n}}",
                lambda: f"if {self.flip()} {{ {call('t', 'act0', 's, u, m, i')} }}",
            )(),
        )()

    def locals(self):
        return "var n M; _ = n"

    def function(self, name, level, result="", answer=lambda: ""):
        self.level, self.favorite = level, self.pick("t", "t", "t", "u", "s.now", "(&s.all[i])")
        body = self.block(2, [f"return {answer()}"])
        return (f"func (t *T) {name}(s *S, u *T, m M, i int«, via string») {result} {{\n"
                f"{self.locals()}\n{body}\nreturn {answer()}\n}}")

    def helpers(self, level):
        return {f"act{level}": self.function(f"act{level}", level),
                f"ask{level}": self.function(f"ask{level}", level, "bool", self.condition),
                f"choose{level}": self.function(f"choose{level}", level, "M", self.value)}

    def declarations(self):
        functions = {"Entry": self.function("Entry", -1)}
        for level in range(HELPERS):
            functions |= self.helpers(level)
        high = "(m M) high()" if self.modes.has_own_type else "high(m M)"
        own = self.layout.field("t")
        return [*self.modes.declarations, self.layout.declaration(), *PRELUDE.split("\n"),
                f"func (t T) isIn(m M) bool {{ return {own} == m }}",
                f"func (t *T) get() M {{ return {own} }}",
                f"func {high} bool {{ return m >= {self.modes.constants[2]} }}",
                f"func (t *T) poke() {{\n{assign(own, self.constant())}\n}}",
                *without_unused_helpers(functions).values()]

    def package(self):
        files = dict.fromkeys(self.file_names, "")
        for declaration in self.declarations():
            files[self.pick(*files)] += declaration + "\n"
        return Package({name: go_file(code) for name, code in files.items()}, DRIVER, self.modes, self.layout)


class VariedGenerator(Generator):
    """Also draws the modes and the layout, uses several files, and overwrites whole controllers."""

    def __init__(self, seed):
        super().__init__(seed)
        self.modes, self.file_names = random_modes.draw(self.random), ["a.go", "b.go", "c.go"]
        self.layout = self.pick(*layouts.ALL)

    def condition(self, depth=2):
        if self.modes.limits and self.random.random() < 0.1:
            return test(f"{self.field()} {self.pick('==', '!=', '<', '>=')} {self.pick(*self.modes.limits)}")
        return super().condition(depth)

    def statement(self, depth, jumps):
        if self.random.random() >= 0.15:
            return super().statement(depth, jumps)

        # A change that's overlooked only shows if it comes between a guard and an assignment.
        change, field = self.indirect_change(), self.field()
        guard = test(f"{field} == {self.constant()}")
        return self.pick(change, f"if {guard} {{\n{change}\n{assign(field, self.constant())}\n}}")

    def indirect_change(self):
        target, other, part = self.pointer(), self.pointer(), self.layout.part
        mode = self.pick(None, self.value(), self.value(), self.value())
        return self.pick(
            *[assign(f"*{target}", self.layout.new_controller(mode, other))] * 2,
            assign(self.pick(f"*{target}", "s.one", "s.all[i]"), f"*{other}"),
            "‹*t, *u = *u, *t›«store(u, store(t, *u, @, via), @, via)»",
            *[assign(f"{target}.{part}", new) for new in (self.layout.new_part(mode), f"{other}.{part}") if part])


class PointerGenerator(VariedGenerator):
    """Writes the mode through pointers to the field."""

    def locals(self):
        return f"{super().locals()}\np := &{self.field()}; _ = p"

    def indirect_change(self):
        pointer, value = self.pick("p", "p", f"&{self.field()}"), self.value(False)
        return self.pick(assign("*p", value), f"p = &{self.field()}", f"hw.Set({pointer}, {value})",
                         *[call("", name, f"{pointer}, {value}") for name in ("set", "put")])

    def declarations(self):
        return [*super().declarations(),
                f"func set(p *M, m M«, via string») {{ {assign('*p', 'm')} }}",
                f"func put[V any](p *V, v V«, via string») {{ {assign('*p', 'v')} }}"]


class CallbackGenerator(VariedGenerator):
    """Has imported code call back into the package."""

    def locals(self):
        return (f"{super().locals()}\n"
                "var named hw.Func = t.Poke; var boxed any = t; list := []func(){t.Poke}; own := job{t.Poke}\n"
                "hooks := hw.Hooks{Tick: t.Poke}; var later hw.Hooks; later.Tick = t.Poke\n"
                "_ = []any{named, boxed, list, own, hooks, later}")

    def indirect_change(self):
        closure = f'func() {{ «const via = "";»{assign(self.field(), self.constant())} }}'
        callback = self.pick(f"{self.pointer()}.Poke", f"{self.pointer()}.poke", "s.hook", closure)
        return self.pick(f"hw.Call({callback})", f"hw.Run(hw.Hooks{{Tick: {callback}}})", f"hw.Poke({self.pointer()})",
                         "hw.Call(named)", "hw.Poke(boxed)", "hw.Call(list...)", "hw.Run(own)",
                         "hw.Run(hooks)", "hw.Run(later)", "hooks.Tick()", "hooks.Fire()")

    def declarations(self):
        return [*super().declarations(), "type job struct{ Tick func() }",
                f"func (t *T) Poke() {{ {assign(self.layout.field('t'), self.constant())} }}"]


class FanGenerator(VariedGenerator):
    """Has a second field that holds the mode's struct. What's stored there isn't traced."""

    def __init__(self, seed):
        super().__init__(seed)
        self.layout = self.pick(*layouts.ALL[1:])._replace(has_fan=True)

    def fan(self):
        return f"{self.pointer()}.fan"

    def value(self, may_call=True):
        return f"{self.fan()}.mode" if self.random.random() < 0.1 else super().value(may_call)

    def indirect_change(self):
        fan, part = self.fan(), f"{self.pointer()}.{self.layout.part}"
        either = f"{'' if self.layout.is_pointer else '&'}{part}"
        return self.pick(
            f"{fan}.mode = {self.value()}", f"{fan} = holder{{{self.constant()}}}",
            f"{fan}.put({self.value()})", f"func() {{ {fan}.mode = {self.constant()} }}()",
            assign(f"*({either})", fan), call(part, "set", self.value(False)), super().indirect_change())

    def declarations(self):
        return [*super().declarations(), "func (h *holder) put(m M) { h.mode = m }",
                f"func (h *holder) set(m M«, via string») {{ {assign('h.mode', 'm')} }}"]


def without_unused_helpers(functions):
    """A helper that nothing calls would be taken to start in any mode, and could hide a miss."""
    code = "".join(functions.values())
    used = {name: text for name, text in functions.items() if name == "Entry" or f".{name}(" in code}
    return functions if used == functions else without_unused_helpers(used)
