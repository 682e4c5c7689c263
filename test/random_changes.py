#!/usr/bin/env python3
# Changes random trees on the real disk during their surveys, and asks the kernel which runs
# protection needed at each end.
import os
import re
import shutil

from pausing import in_time, make_slow_run
from worlds import as_printed, entries, expected_warnings, random_world

SLOW_RUNS = ["first", "ultimate"]  # These are read before and after the others.


def change_world(rng, runs):
    """Replaces some runs with copies, and makes or repoints some links."""
    for _ in range(rng.randint(0, 4)):
        folders = [f"world/runs/{run}{below}" for run in runs for below in ("", "/in")]
        links = sorted(filter(os.path.islink, (path for top in ["world/case", "world/charts", *folders[::2]]
                                               for path in entries(top))))
        kind, name = rng.choice(["replace", "link", "repoint"]), f"new{rng.getrandbits(64)}"
        if kind == "replace":
            # The old one is put aside, so that no other folder takes over its inodes.
            run = f"world/runs/{rng.choice(runs)}"
            os.rename(run, f"world/{name}")
            shutil.copytree(f"world/{name}", run, symlinks=True)
            continue

        link = f"{rng.choice(['world/case', rng.choice(folders)])}/{name}"
        if kind == "repoint" and links:
            link = rng.choice(links)
            os.remove(link)
        os.symlink(os.path.abspath(rng.choice(folders + ["world/charts", "world"])), link)


def check(seed):
    """Changes a tree just before its runs are read, and again just after. Returns whether
    protection needed other runs at the end than at the start."""
    with random_world(seed, has_broad_links=True) as world:
        for slow in SLOW_RUNS:
            os.rename(slow, f"world/runs/{slow}")
        try:
            first, first_links = world.needed_runs(), world.broad_links()
            changes = [(f"world/runs/{slow}", lambda: change_world(world.rng, world.runs))
                       for slow in SLOW_RUNS]
            result = world.survey(1, changes=changes)
            last, last_links = world.needed_runs(), world.broad_links()
        finally:
            for slow in SLOW_RUNS:
                os.rename(f"world/runs/{slow}", slow)

    context = f"seed {seed}:\n{result.stdout}{result.stderr}"
    staying = re.findall(r"^  (r\d) +(?:\S+ is protected|the symbolic link .* needs it)$", result.stdout, re.M)
    assert staying == sorted(first | last), context
    assert result.returncode == (1 if staying == world.runs else 0), context
    assert result.stderr == as_printed(expected_warnings(first_links | last_links)), context
    return first != last


for slow in SLOW_RUNS:
    make_slow_run(slow)
changed = sum(in_time(lambda: check(seed)) for seed in range(900, 1020))
assert changed >= 30, f"only {changed} of the trees needed other runs at the end"
