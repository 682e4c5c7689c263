#!/usr/bin/env python3
# Checks random lists against random trees on the real disk, and mends them if it can. Then it
# removes the paths that are printed, and lets the kernel judge the result.
import collections
import os
import pathlib
import re
import shutil

from program import Removal, removals, sections
from worlds import Baseline, freed_by_each_set, possible_plans, random_world


def check(seed, has_strikes=False):
    """Returns what the list needed."""
    with random_world(seed) as world:
        rng = world.rng
        struck = sorted(rng.sample(world.runs, rng.randint(1, 2))) if has_strikes else []
        spare = sorted(set(world.runs) - world.needed_runs() - set(struck))
        before = Baseline(world)
        target, freed = rng.randint(1, before.used // 4), freed_by_each_set(spare)

        choices = rng.choice([spare, world.runs + ["gone"]])
        lines = rng.sample(choices, rng.randint(0, len(choices)))
        listed = frozenset(lines) & frozenset(spare)
        bad_lines = [line for line in lines if line not in listed]
        for run in struck:
            lines.insert(rng.randint(0, len(lines)), rng.choice(["-", "- ", "-\t"]) + run)
        pathlib.Path("list").write_text("\n".join(lines))
        strikes = [f"-{run}" for run in struck]
        is_short = freed[listed] < target

        result = world.survey(target, "--check", "list", "--paths")
        report = result.stderr
        context = f"seed {seed}, list {lines}:\n{report}"
        assert result.returncode == (1 if bad_lines or is_short else 0), context
        assert bool(result.stdout) == (result.returncode == 0), context
        assert re.findall(r"^  (\w+) ", "".join(sections(report, "These can't")), re.M) == bad_lines, context
        yours = Removal(sorted(listed), world.cost(listed), freed[listed])
        assert removals(report, "Your list") == ([yours] if listed else []), context

        possible = possible_plans(freed, target, listed) if is_short else {}
        top_ups = removals(report, "Top-up")
        assert len({frozenset(plan.runs) for plan in top_ups}) == len(top_ups) == min(3, len(possible)), context
        assert all(plan.freed == possible.get(frozenset(plan.runs)) for plan in top_ups), context
        if is_short and not top_ups:
            return "too much"

        if top_ups:
            assert top_ups[0].cost == min(map(world.cost, possible)), context
            number = rng.randint(1, len(top_ups))
            mended = world.survey(target, "--check", "list", "--list", str(number)).stdout
            listed = listed.union(top_ups[number - 1].runs)
            assert mended.splitlines() == sorted(listed) + strikes, context

        pathlib.Path("list").write_text("\n".join(sorted(listed) + strikes))
        doomed = world.survey(target, "--check", "list", "--paths").stdout.split("\0")[:-1]
        assert doomed == [os.path.realpath(f"world/runs/{run}") for run in sorted(listed)], context
        assert before.is_unchanged(), context
        for path in doomed:
            shutil.rmtree(path)
        assert before.space_freed() == freed[listed] >= target, context
        assert before.protected_paths_work(), context
        return "a top-up" if top_ups else "fewer lines" if bad_lines else "nothing"


needs = collections.Counter(map(check, range(450, 700)))
assert len(needs) == 4 and min(needs.values()) >= 15, needs

needs = collections.Counter(check(seed, has_strikes=True) for seed in range(700, 900))
assert len(needs) == 4 and min(needs.values()) >= 10, needs
