#!/usr/bin/env python3
# Surveys 1,000 runs with 100,000 links, where the cheapest plan is hidden among the rest.
import os
import random

from program import removals, survey

rng = random.Random(1)
runs = [f"run-{number:04}" for number in range(1000)]
for run in runs:
    os.makedirs(f"runs/{run}")


def share(name, size, holders):
    first = f"runs/{holders[0]}/{name}"
    with open(first, "wb") as file:
        file.write(rng.randbytes(size))
    for run in holders[1:]:
        os.link(first, f"runs/{run}/{name}")


for number in range(10_000):
    share(f"input-{number}", 100, rng.sample(runs, 10))

# No run frees much alone, and any other way to free 8 MiB takes hundreds of them.
hidden = sorted(rng.sample(runs, 30))
share("winds", 8 << 20, hidden)

report = survey("runs", "--target", "8M", code=0).stdout
plans = removals(report, "Plan")
assert len(plans) == 3 and plans[0].runs == hidden, report

# Half of that plan is topped up with the other half.
with open("list", "w") as file:
    file.write("\n".join(hidden[::2]))
mended = survey("runs", "-t", "8M", "--check", "list", "--list", "1", code=0).stdout
assert mended.splitlines() == hidden, mended
