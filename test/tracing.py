"""Runs Go packages for real, and through $PROGRAM, so that the two can be compared.

A package's code is marked. «Text like this» is only in the copy that's run, where @ is its own file and
line. ‹Text like this› is only in the copy that $PROGRAM reads. Both copies have the same lines.
"""
import os
import re
import subprocess
import sys
from collections import namedtuple

# `driver` is only in the copy that's run, and has a func Run(pick func(int) int). It may use `modes`.
Package = namedtuple("Package", "files driver modes")

# An assignment that happened. `calls` has a (callee, place) for each call on the way, outermost first.
# `answers` has a (text, answer) for each test since the driver last called trace.Enter.
Store = namedtuple("Store", "source target place calls answers")

Row = namedtuple("Row", "source target place via when")
Report = namedtuple("Report", "modes rows notes")

TRACE = r"""package trace
import ("fmt"; "maps"; "math/rand"; "slices")
type test struct{ text string; answer bool }
type tests map[test]bool
var random *rand.Rand
var fuel int
var made tests
var seen map[string][]tests
func Enter() { made = tests{} }
func Flip(int) bool { fuel--; return fuel > 0 && random.Intn(2) == 0 }
func Test(text string, answer bool) bool { made[test{text, answer}] = true; return answer }
func (some tests) within(all tests) bool {
  for one := range some { if !all[one] { return false } }
  return true
}
// A condition that follows from some tests follows from more, so only the least are kept.
func Store(from, to any, place, via string) {
  store := fmt.Sprintf("%v\t%v\t%s\t%s", from, to, place, via)
  if !slices.ContainsFunc(seen[store], func(earlier tests) bool { return earlier.within(made) }) {
    seen[store] = append(slices.DeleteFunc(seen[store], made.within), maps.Clone(made))
  }
}
func Run(name string, start func(func(int) int)) {
  random, seen = rand.New(rand.NewSource(1)), map[string][]tests{}
  for range 2000 { fuel = 30; start(random.Intn) }
  for store, ways := range seen {
    for _, way := range ways {
      line := name + "\t" + store
      for one := range way { line += fmt.Sprintf("\t%s\t%v", one.text, one.answer) }
      fmt.Println(line)
    }
  }
}
"""

HOOKS = """package p
import "traced/trace"
const via = ""
var test = trace.Test
func init() { Flip = trace.Flip }
func store(p *M, m M, place, via string) M { old := *p; trace.Store(old, m, place, via); *p = m; return old }
func match(m M, cases map[string]M) M { for text, value := range cases { test(text, m == value) }; return m }
"""


def assign(target, value):
    return f"«store(&»{target}‹ =›«,» {value}«, @, via)»"


def call(receiver, name, arguments):
    """Calls a method whose parameters end in «, via string»."""
    return f'{receiver}.{name}({arguments}«, via + "{name} " + @ + ","»)'


def test(code):
    """Goes round each part of a condition that has no !, && or || at its top."""
    return f"«test(`{plain(code)}`, »{code}«)»"


def tag(code, values):
    """Goes round a mode that a switch compares with these values."""
    cases = ", ".join(f"`{plain(code)} == {value}`: {value}" for value in values)
    return f"«match(»{code}«, map[string]M{{{cases}}})»"


def plain(code):
    return re.sub("«.*?»|[‹›]", "", code)


def traced(file, code):
    lines = re.sub("‹.*?›|[«»]", "", code).split("\n")
    return "\n".join(line.replace("@", f'"{file}:{number}"') for number, line in enumerate(lines, 1))


def write(path, text):
    os.makedirs(os.path.dirname(path), exist_ok=True)
    with open(path, "w", encoding="utf-8") as file:
        file.write(text)


def real_stores(packages):
    """Takes the packages by name, and returns a list of Stores for each."""
    for name, package in packages.items():
        for file, code in package.files.items():
            write(f"traced/{name}/{file}", traced(file, code))
        constants = ", ".join(package.modes.constants)
        write(f"traced/{name}/driver.go", f"{HOOKS}var modes = []M{{{constants}}}\n{package.driver}")
    imports = "".join(f'import {name} "traced/{name}"\n' for name in ["trace", *packages])
    runs = "".join(f'trace.Run("{name}", {name}.Run)\n' for name in packages)
    write("traced/go.mod", "module traced\ngo 1.23\n")
    write("traced/trace/trace.go", TRACE)
    write("traced/main.go", f"package main\n{imports}func main() {{\n{runs}}}\n")

    # Inlining is off because it makes these packages slow to compile.
    output = subprocess.run(["go", "run", "-gcflags=traced/...=-l -N", "."], cwd="traced", check=True,
                            stdout=subprocess.PIPE, encoding="utf-8").stdout
    found = {name: [] for name in packages}
    for line in output.splitlines():
        name, source, target, place, via, *tests = line.split("\t")
        shown = packages[name].modes.shown
        calls = [tuple(call.split()) for call in via.split(",")[:-1]]
        answers = [(text, answer == "true") for text, answer in zip(tests[::2], tests[1::2])]
        found[name].append(Store(shown[source], shown[target], place, calls, answers))
    return found


def read_row(line):
    source, target, place, via, when = re.fullmatch(r"(\S+) +-> (\S+) +(\S+)((?: via \S+)*)(?: +when (.*))?", line).groups()
    return Row(source, target, place, via.split()[1::2], when)


def report(name, package):
    for file, code in package.files.items():
        write(f"plain/{name}/{file}", plain(code))
    options = [f"--exclude={limit}" for limit in package.modes.limits]
    result = subprocess.run([os.environ["PROGRAM"], f"plain/{name}", "T.mode", *options],
                            capture_output=True, encoding="utf-8")
    assert result.returncode in (0, 1), f"{name}: {result.stderr}"
    sections = {text.split(":")[0]: text.strip().split("\n  ")[1:] for text in result.stdout.split("\n\n")}
    return Report(sections["Modes"], [read_row(line) for line in sections["Transitions"]], sections.get("Notes", []))


def seeds(usual_count):
    """A script may be given [COUNT [FIRST_SEED]], to search further than the gate does."""
    count = int(sys.argv[1]) if len(sys.argv) > 1 else usual_count
    first = int(sys.argv[2]) if len(sys.argv) > 2 else 0
    return range(first, first + count)
