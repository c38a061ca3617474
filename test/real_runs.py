#!/usr/bin/env python3
"""Checks $PROGRAM against Go itself.

Makes up random packages, and runs a traced copy of each that logs every assignment to the mode. Each
(from, to, line) that really happens has to be in the table. Usage: real_runs.py [COUNT [FIRST_SEED]]
"""
import tracing
from random_packages import Generator


def main():
    packages = {f"p{seed}": Generator(seed).package() for seed in tracing.seeds(100)}
    real_count = reported_count = 0
    for name, stores in tracing.real_stores(packages).items():
        real, reported = set(stores), set(tracing.reported_rows(name, packages[name]))
        assert real <= reported, f"{name}: the table lacks {sorted(real - reported)}"
        real_count += len(real)
        reported_count += len(reported)

    # A table that listed everything would pass the check above. Of one that ignored all guards, about
    # a sixth would be seen. It can't be all, since these packages are full of aliases and defers.
    print(f"{real_count} of the {reported_count} reported transitions were seen to happen")
    assert real_count >= reported_count / 3


main()
