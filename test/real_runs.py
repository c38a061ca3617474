#!/usr/bin/env python3
"""Checks $PROGRAM against Go itself.

Makes up random packages, and runs a traced copy of each that logs every assignment to the mode. Each
one that really happens has to have a row, with its line, the calls that led to it, and only conditions
that held on the way. Usage: real_runs.py [COUNT [FIRST_SEED]]
"""
from collections import defaultdict

import conditions
import tracing
from random_packages import Generator


def expected_via(calls):
    """The calls, innermost first, back to the entry point. A recursive call is an entry point too."""
    running, via = [], []
    for callee, place in calls:
        running, via = ([callee], []) if callee in running else (running + [callee], [place] + via)
    return via


def check(name, stores, rows):
    table = defaultdict(list)
    for row in rows:
        table[row[:3]].append(row)
    for store in stores:
        assert table[store[:3]], f"{name}: the table lacks {store[:3]}"
        via = expected_via(store.calls)
        printed = [row.when for row in table[store[:3]] if row.via == via]
        assert printed, f"{name}: the table lacks {store[:3]} via {via}"
        assert any(conditions.held(when, store.answers) for when in printed), f"{name}: {store} breaks {printed}"


def main():
    packages = {f"p{seed}": Generator(seed).package() for seed in tracing.seeds(100)}
    real_count = reported_count = 0
    for name, stores in tracing.real_stores(packages).items():
        rows = tracing.reported_rows(name, packages[name])
        check(name, stores, rows)
        real_count += len({store[:3] for store in stores})
        reported_count += len({row[:3] for row in rows})

    # A table that listed everything would pass the check above. Of one that ignored all guards, about
    # a sixth would be seen. It can't be all, since these packages are full of aliases and defers.
    print(f"{real_count} of the {reported_count} reported transitions were seen to happen")
    assert real_count >= reported_count / 3


main()
