"""Runs Go packages for real, and through $PROGRAM, so that the two can be compared.

A package's code is marked. «Text like this» is only in the copy that's run, where @ is its own file and
line. ‹Text like this› is only in the copy that $PROGRAM reads. Both copies have the same lines.
"""
import os
import re
import subprocess
import sys
from collections import namedtuple
from concurrent.futures import ProcessPoolExecutor
from functools import partial

# `driver` is only in the copy that's run, and has a func Run(pick func(int) int). It may use
# `modes` and `newController`.
Package = namedtuple("Package", "files driver modes layout run_count", defaults=[2000])

# An assignment that happened. `calls` has a (callee, place) for each call on the way, outermost first.
# `answers` has a (text, answer) for each test since the driver last called trace.Enter.
Store = namedtuple("Store", "source target place calls answers")

Row = namedtuple("Row", "source target place via when way_count")
Report = namedtuple("Report", "modes rows notes")

TRACE = r"""package trace
import ("fmt"; "math/big"; "math/rand"; "slices"; "strings")
type test struct{ text string; answer bool }
var random, fuel = rand.New(rand.NewSource(1)), 0

// A set of tests has a bit for each.
var bits, made, seen = map[test]int{}, new(big.Int), map[string][]*big.Int{}
var scratch big.Int
func within(some, all *big.Int) bool { return scratch.AndNot(some, all).Sign() == 0 }

func Enter() { made.SetInt64(0) }
func Flip(int) bool { fuel--; return fuel > 0 && random.Intn(2) == 0 }
func Test(text string, answer bool) bool {
  if _, ok := bits[test{text, answer}]; !ok { bits[test{text, answer}] = len(bits) }
  made.SetBit(made, bits[test{text, answer}], 1)
  return answer
}

// A condition that follows from some tests follows from more, so only the least sets are kept.
func Store(from, to any, place, via string) {
  store := fmt.Sprintf("%v\t%v\t%s\t%s", from, to, place, via)
  if slices.ContainsFunc(seen[store], func(way *big.Int) bool { return within(way, made) }) { return }
  seen[store] = slices.DeleteFunc(seen[store], func(way *big.Int) bool { return within(made, way) })
  seen[store] = append(seen[store], new(big.Int).Set(made))
}

func Run(count int, start func(func(int) int)) {
  for range count { fuel = 30; start(random.Intn) }
  for store, ways := range seen {
    for _, way := range ways {
      cells := []string{store}
      for one, bit := range bits {
        if way.Bit(bit) == 1 { cells = append(cells, one.text, fmt.Sprint(one.answer)) }
      }
      fmt.Println(strings.Join(cells, "\t"))
    }
  }
}
"""

HOOKS = """package p
import "traced/trace"
const via = ""
var test = trace.Test
func init() { Flip = trace.Flip }
func store[V any](p *V, value V, place, via string) V {
  old := *p
  trace.Store(modeOf(old), modeOf(value), place, via)
  *p = value
  return old
}
func modeOf(value any) M {
  if t, ok := value.(T); ok { return fieldOf(t) }
  if part, ok := value.(holder); ok { return part.mode }
  if part, ok := value.(*holder); ok { return part.mode }
  return value.(M)
}
func match(m M, cases map[string]M) M { for text, value := range cases { test(text, m == value) }; return m }
"""

# A package for the code to import, which $PROGRAM doesn't get to read.
HARDWARE = """package hw
func Set[V any](p *V, v V) { *p = v }
type Func func()
type Hooks struct{ Tick func() }
func (h *Hooks) Fire() { h.Tick() }
func Run[H ~struct{ Tick func() }](h H) { Hooks(h).Tick() }
func Call(callbacks ...func()) { for _, callback := range callbacks { callback() } }
func RunAll(h struct{ All []Hooks }) { h.All[0].Tick() }
type Poker interface{ Poke() }
func Poke(x any) { x.(Poker).Poke() }
func (h *Hooks) Repeat(count int) { for range count { h.Tick() } }
type Runner struct{}
func (Runner) Run(callback func()) { callback() }
func (Runner) Visit(x any) { Poke(x) }
func (Runner) Lock() { Other.Poke() }
var Other Poker
func Survive() { recover() }
func (Runner) Rescue() { recover() }
func Same[V any](v V) V { return v }
type Number int
type Box[V any] struct{ Value V }
func (b Box[V]) Get() V { return b.Value }
func (b *Box[V]) Put(v V) { b.Value = v }
const Count = 1
type Ticker func(Number, int)
func Two() (Number, int) { return 0, 0 }
type Table map[int]int
var List = []int{0}
"""


def go_file(code):
    used = [path for path in ("errors", "fmt", "slices", "traced/hw") if f"{path.split('/')[-1]}." in code]
    return "package p\n" + "".join(f'import "{path}"\n' for path in used) + code


def assign(target, value):
    return f"«store(&»{target}‹ =›«,» {value}«, @, via)»"


def call(receiver, name, arguments):
    """Calls a function, or a receiver's method, whose parameters end in «, via string»."""
    return f'{receiver}{"." if receiver else ""}{name}({arguments}«, via + "{name} " + @ + ","»)'


def test(code):
    """Goes round each part of a condition that has no !, && or || at its top."""
    return f"«test(`{plain(code)}`, »{code}«)»"


def tag(code, values):
    """Goes round a mode that a switch compares with these values."""
    cases = ", ".join(f"`{plain(code)} == {value}`: {value}" for value in values)
    return f"«match(»{code}«, map[string]M{{{cases}}})»"


def plain(code):
    return re.sub("«.*?»|[‹›]", "", code)


def traced(file, code):
    lines = re.sub("‹.*?›|[«»]", "", code).split("\n")
    return "\n".join(line.replace("@", f'"{file}:{number}"') for number, line in enumerate(lines, 1))


def write(path, text):
    os.makedirs(os.path.dirname(path), exist_ok=True)
    with open(path, "w", encoding="utf-8") as file:
        file.write(text)


def build(packages):
    for name, package in packages.items():
        for file, code in package.files.items():
            write(f"traced/{name}/{file}", traced(file, code))
        write(f"traced/{name}/driver.go", HOOKS + package.driver + f"""
            var modes = []M{{{", ".join(package.modes.constants)}}}
            func fieldOf(t T) M {{ return {package.layout.field("t")} }}
            func newController(m M, peer *T) T {{ return {package.layout.new_controller("m", "peer")} }}
            """)
    imports = "".join(f'import {name} "traced/{name}"\n' for name in ["trace", *packages])
    cases = "".join(f'case "{name}": trace.Run({packages[name].run_count}, {name}.Run)\n' for name in packages)
    write("traced/go.mod", "module traced\ngo 1.23\n")
    write("traced/trace/trace.go", TRACE)
    write("traced/hw/hw.go", HARDWARE)
    write("traced/main.go", f'package main\nimport "os"\n{imports}func main() {{ switch os.Args[1] {{\n{cases}}} }}\n')

    # Inlining is off because it makes these packages slow to compile.
    subprocess.run(["go", "build", "-buildvcs=false", "-gcflags=traced/...=-l -N", "-o", "run"],
                   cwd="traced", check=True)


def real_stores(name, package):
    output = subprocess.run(["traced/run", name], check=True, stdout=subprocess.PIPE, encoding="utf-8").stdout
    stores, shown = [], package.modes.shown
    for line in output.splitlines():
        source, target, place, via, *tests = line.split("\t")
        calls = [tuple(call.split()) for call in via.split(",")[:-1]]
        answers = [(text, answer == "true") for text, answer in zip(tests[::2], tests[1::2])]
        stores.append(Store(shown[source], shown[target], place, calls, answers))
    return stores


def read_row(line):
    cells = re.fullmatch(r"(\S+) +-> (\S+) +(\S+)((?: via \S+)*)(?: \((\d+) ways\))?(?: +when (.*))?", line)
    source, target, place, via, way_count, when = cells.groups()
    return Row(source, target, place, via.split()[1::2], when, int(way_count or 1))


def run(name, package, *options):
    """Returns the exit code, and each section's lines by its title."""
    for file, code in package.files.items():
        write(f"plain/{name}/{file}", plain(code))
    options += tuple(f"--exclude={limit}" for limit in package.modes.limits)
    result = subprocess.run([os.environ["PROGRAM"], f"plain/{name}", package.layout.field("T"), *options],
                            capture_output=True, encoding="utf-8")
    assert result.returncode in (0, 1), f"{name}: {result.stderr}"
    sections = {text.split(":")[0]: text.strip().split("\n  ")[1:] for text in result.stdout.split("\n\n")}
    return result.returncode, sections


def report(name, package):
    _, sections = run(name, package)
    return Report(sections["Modes"], [read_row(line) for line in sections["Transitions"]], sections.get("Notes", []))


def check_one(check, name, package):
    return check(name, package, real_stores(name, package), report(name, package))


def check_each(check, packages):
    """Takes the packages by name, and returns check(name, package, stores, report) for each."""
    build(packages)
    with ProcessPoolExecutor(4) as pool:
        return list(pool.map(partial(check_one, check), packages.keys(), packages.values()))


def expect_no_faults(check, packages, success):
    """Takes a check that returns what's wrong with a package, if anything. `success` follows the number of tables."""
    faults = list(filter(None, check_each(check, packages)))
    assert not faults, f"{len(faults)} of {len(packages)} tables are wrong:\n" + "\n".join(faults[:10])
    print(f"{len(packages)} tables {success}")


def seeds(usual_count):
    """A script may be given [COUNT [FIRST_SEED]], to search further than the gate does."""
    count = int(sys.argv[1]) if len(sys.argv) > 1 else usual_count
    first = int(sys.argv[2]) if len(sys.argv) > 2 else 0
    return range(first, first + count)
