#!/usr/bin/env python3
"""Checks $PROGRAM against Go itself.

Makes up random packages, and runs a traced copy of each that logs every assignment to the mode. Each
one that really happens has to have a row, with its line, the calls that led to it, and only conditions
that held on the way. With --brief it needs its line and such conditions too.
Usage: real_runs.py [COUNT [FIRST_SEED]]
"""
from collections import defaultdict

import conditions
import tracing
from random_guards import GuardGenerator
from random_packages import CallbackGenerator, FanGenerator, Generator, PointerGenerator, VariedGenerator


def expected_via(calls):
    """The calls, innermost first, back to the entry point. A recursive call is an entry point too."""
    running, via = [], []
    for callee, place in calls:
        running, via = ([callee], []) if callee in running else (running + [callee], [place] + via)
    return via


def check_modes(name, modes, stores, report):
    """An unnamed zero may be left out, but only if each line that stores it has a note."""
    expected = [mode for mode in modes.shown.values() if mode != modes.zero or mode in report.modes]
    assert report.modes == expected, f"{name}: the modes are {report.modes}, not {expected}"
    for store in stores:
        if store.source in report.modes and store.target not in report.modes:
            is_noted = any(note.startswith(f"{store.place}: the value isn't known") for note in report.notes)
            assert is_noted, f"{name}: nothing shows {store[:3]}"


def check_rows(name, stores, rows):
    table = defaultdict(list)
    for row in rows:
        table[row[:3]].append(row)
    for store in stores:
        assert table[store[:3]], f"{name}: the table lacks {store[:3]}"
        via = expected_via(store.calls)
        printed = [row.when for row in table[store[:3]] if row.via == via]
        assert printed, f"{name}: the table lacks {store[:3]} via {via}"
        assert any(conditions.held(when, store.answers) for when in printed), f"{name}: {store} breaks {printed}"


def check_brief(name, package, stores):
    (full_code, full), (brief_code, brief) = tracing.run(name, package), tracing.run(name, package, "--brief")
    ways = defaultdict(list)
    for row in map(tracing.read_row, full.pop("Transitions")):
        ways[row[:3]].append(row)
    rows = [tracing.read_row(line) for line in brief.pop("Transitions")]
    assert (brief_code, brief) == (full_code, full), f"{name}: --brief changes more than the table"
    assert [(row[:3], row.way_count) for row in rows] == [(key, len(ways[key])) for key in ways], f"{name}: {rows}"
    for row in rows:
        assert ways[row[:3]] == [row] or row.way_count > 1 and row.via == [], f"{name}: {row} has the wrong calls"
        for way in ways[row[:3]]:
            assert conditions.parts(row.when) <= conditions.parts(way.when), f"{name}: {row} says more than {way}"
    printed = {row[:3]: row.when for row in rows}
    for store in stores:
        assert conditions.held(printed[store[:3]], store.answers), f"{name}: {store} breaks {printed[store[:3]]}"


def check_package(name, package, stores, report):
    """Returns how many transitions were seen to happen, and how many were reported."""
    check_modes(name, package.modes, stores, report)
    transitions = [store for store in stores if store.source in report.modes and store.target in report.modes]
    check_rows(name, transitions, report.rows)
    check_brief(name, package, transitions)
    return len({store[:3] for store in transitions}), len({row[:3] for row in report.rows})


def check(generator, usual_count):
    """Returns the share of the reported transitions that were seen to happen."""
    packages = {f"{generator.__name__}{seed}": generator(seed).package() for seed in tracing.seeds(usual_count)}
    real_count, reported_count = map(sum, zip(*tracing.check_each(check_package, packages)))
    print(f"{generator.__name__}: {real_count} of the {reported_count} reported transitions were seen to happen")
    return real_count / reported_count


if __name__ == "__main__":
    # A table that listed everything would pass the checks above. Of one that ignored all guards, about
    # a sixth would be seen. It can't be all, since these packages are full of aliases and defers.
    assert check(Generator, 100) >= 1 / 3
    assert check(VariedGenerator, 150) >= 1 / 3
    assert check(CallbackGenerator, 100) >= 1 / 3
    assert check(GuardGenerator, 60) >= 1 / 4

    # These often store the fan's mode, which isn't known, and a pointer may make the fan's stores count.
    assert check(FanGenerator, 40) >= 1 / 5

    # Taking the field's address is meant to count as every transition.
    assert check(PointerGenerator, 60) > 0
