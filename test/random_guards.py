"""Makes up tangled Go packages whose guards go through lookup tables, errors and stored tests."""
from random_packages import VariedGenerator
from tracing import test

HELPING = """type edge struct{ from, to M }; type rule struct{ edge; event int }
type refusal struct{}; func (*refusal) Error() string { return "" }
var errFixed, errQuiet = errors.New(""), errors.New("")
func wrap(err error) error { if err != nil { return fmt.Errorf("%w", err) }; return err }
func both(a, b bool) bool { return a && b }
func find(m M) (rule, bool) { for _, r := range rules { if r.from == m { return r, true } }; return rule{}, false }"""


class GuardGenerator(VariedGenerator):
    """Some of its packages change a table, or clear an error, as they run."""

    def __init__(self, seed):
        super().__init__(seed)
        a, b = self.constant(), self.constant()
        self.change = self.pick(
            "", "", "", f"next[{a}] = {b}", f"delete(next, {a})", "errQuiet = nil", "clear(edges)",
            f"for _, row := range allowed {{ row[{b}] = true }}", f"rules[0].to = {b}", f"loose = {b}",
            f"hw.Set(&rules[1].from, {a})", "slices.Reverse(rules)", f"if len(row) > 0 {{ row[0] = {b} }}")

    def some(self):
        return self.random.sample(self.modes.constants, self.random.randint(0, 3))

    def entry(self):
        return "loose" if self.random.random() < 0.05 else self.constant()

    def tables(self):
        literal = lambda items: "{" + ", ".join(items) + "}"
        keyed = lambda value: literal(f"{key}: {value()}" for key in self.some() + self.pick(*[[]] * 9, ["loose"]))
        truth = lambda: self.pick("true", "true", "false")
        edge = lambda: literal([self.entry(), self.entry()])
        row = lambda: literal(self.entry() for _ in self.some())
        rules = [literal([f"edge{edge()}", self.pick("0", "1")]) for _ in range(4)]
        return [f"var loose M = {self.constant()}",
                f"var allowed = map[M]map[M]bool{keyed(lambda: keyed(truth))}",
                f"var next = map[M]M{keyed(self.entry)}",
                f"var on = map[M]map[int]M{keyed(lambda: literal([f'{self.pick(0, 1)}: {self.entry()}']))}",
                f"var lists = map[M][]M{keyed(row)}",
                f"var edges = map[edge]bool{literal(f'{edge()}: {truth()}' for _ in range(5))}",
                f"var rules = []rule{literal(rules)}"]

    def key(self):
        return self.pick(*[self.field()] * 4, "m", self.value())

    def error(self):
        call = self.call("check") if self.can_call() else "err"
        return self.pick(call, call, *[f"{self.pointer()}.need({self.key()})"] * 3, "wrap(err)", "err",
                         "errFixed", "errQuiet", f"error({self.pointer()}.exact())", "hw.Same(err)")

    def stored_error(self):
        return self.pick(self.error(), self.error(), "nil", "nil", "&refusal{}", f"{self.pointer()}.exact()")

    def value(self, may_call=True):
        if self.random.random() < 0.7:
            return super().value(may_call)
        return self.pick(f"next[{self.field()}]", f"on[{self.field()}][i]", "next[m]", "r.to", "rules[i].to")

    def condition(self, depth=2):
        if self.random.random() < 0.4:
            return super().condition(depth)
        return test(self.pick(
            *[lambda: "ok"] * 2, *[lambda: f"{self.pick('err', self.error())} {self.pick('==', '!=')} nil"] * 2,
            lambda: f"allowed[{self.key()}][{self.pick('m', self.value())}]",
            lambda: f"slices.Contains({self.pick('row', f'lists[{self.key()}]')}, {self.key()})",
            lambda: self.pick("r.event == i", "r.event == 1", "len(row) > 1", "ok != was", "both(ok, was)"))())

    def statement(self, depth, jumps):
        if self.random.random() < 0.6:
            return super().statement(depth, jumps)
        return self.pick(
            lambda: f"ok = {self.condition(1)}",
            lambda: f"{self.pick('ok', '_, ok', 'ok, was')} = edges[edge{{{self.key()}, m}}]",
            lambda: f"{self.pick('m', 'n')}, ok = {self.pick(f'next[{self.key()}]', f'on[{self.key()}][i]')}",
            lambda: f"err = {self.stored_error()}",
            lambda: f"n, err = {self.call('plan')}" if self.can_call() else "was, ok = ok, was",
            lambda: self.pick(f"r, ok = find({self.key()})", "r = rules[i]", f"row = lists[{self.key()}]"),
            lambda: self.pick(*[self.change] * 3, "was = ok", "func() { was = !was }()", "hw.Set(&err, nil)"))()

    def compound(self, depth, jumps):
        if self.random.random() < 0.5:
            return super().compound(depth, jumps)
        inner = lambda *more: self.block(depth, jumps + list(more))
        turn = lambda mode: f"if {test(f'{mode} == {self.field()}')} {{\n{inner('break', 'continue')}\n}}"
        return self.pick(
            lambda: f"for _, r {self.pick(':=', '=')} range rules {{ source := r.from\n{turn('source')}\n}}",
            lambda: f"for n, m := range next {{ _ = m\n{turn('n')}\n}}",
            lambda: f"for _, n = range {self.pick('row', f'lists[{self.key()}]')} {{\n{turn('n')}\n}}",
            lambda: f"if ok := ({self.condition(1)}); {test('ok')} {{\n{inner()}\n}} else {{\n{inner()}\n}}",
            lambda: f"if err := {self.error()}; {test('err == nil')} {{\n{inner()}\n}}",
            lambda: f"if m, ok := next[{self.key()}]; {self.condition(0)} {{ _, _ = m, ok\n{inner()}\n}}")()

    def locals(self):
        return (f"{super().locals()}; var ok, was bool; var err error; var r rule; var row []M\n"
                "_, _, _, _, _ = ok, was, err, r, row")

    def helpers(self, level):
        plan = lambda: f"{self.value()}, {self.stored_error()}"
        return super().helpers(level) | {
            f"check{level}": self.function(f"check{level}", level, "error", self.stored_error),
            f"plan{level}": self.function(f"plan{level}", level, "(M, error)", plan)}

    def declarations(self):
        own = self.layout.field("t")
        return [*super().declarations(), *self.tables(), HELPING,
                f"func (t *T) need(m M) error {{ if {own} != m {{ return errQuiet }}; return nil }}",
                f"func (t *T) exact() *refusal {{\n"
                f"if {own} == {self.constant()} {{ return nil }}; return &refusal{{}} }}"]
