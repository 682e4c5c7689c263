#!/usr/bin/env python3
# Surveys random trees on the real disk, and compares the plans with every one that there could be.
# Then it carries one out, and lets the kernel judge it.
import shutil

from program import removals, sections
from worlds import (Baseline, as_printed, expected_warnings, freed_by_each_set, possible_plans,
                    random_world)

CAUTION = "A plan may break something that a protected folder uses:"


def check(seed, has_broad_links=False):
    """Returns whether there was a plan to carry out, and whether there was a warning."""
    with random_world(seed, has_broad_links) as world:
        spare = sorted(set(world.runs) - world.needed_runs())
        before = Baseline(world)
        target = world.rng.randint(1, before.used // 3)
        result = world.survey(target)
        context = f"seed {seed}:\n{result.stdout}{result.stderr}"
        assert before.is_unchanged(), context

        staying = "".join(sections(result.stdout, "Runs that stay"))
        assert [run for run in world.runs if f"\n  {run} " not in staying] == spare, context

        plans = removals(result.stdout, "Plan")
        possible = possible_plans(freed_by_each_set(spare), target)
        assert result.returncode == (0 if possible else 1), context
        assert len({frozenset(plan.runs) for plan in plans}) == len(plans) == min(3, len(possible)), context
        for plan in plans:
            assert plan.freed == possible.get(frozenset(plan.runs)), context
            assert plan.cost == world.cost(plan.runs), context
        if plans:
            assert [plan.cost for plan in plans] == sorted(plan.cost for plan in plans), context
            assert plans[0].cost == min(map(world.cost, possible)), context
            assert "No plan costs less than plan 1." in result.stdout, context

        warnings = expected_warnings(world.broad_links())
        assert result.stderr == as_printed(warnings), context
        if plans and warnings:
            more = [f"and {len(warnings) - 5} more (--all lists them)"] if len(warnings) > 5 else []
            assert sections(result.stdout)[-2].split("\n  ") == [CAUTION] + warnings[:5] + more, context
        else:
            assert CAUTION not in result.stdout, context

        chosen = world.rng.choice(plans) if plans else None
        for run in chosen.runs if chosen else spare:
            shutil.rmtree(f"world/runs/{run}")
        assert before.protected_paths_work(), context
        assert (before.space_freed() >= target) == bool(plans), context
        assert not chosen or before.space_freed() == chosen.freed, context
        return bool(plans), bool(warnings)


carried_out = sum(check(seed)[0] for seed in range(300))
assert carried_out >= 150, f"only {carried_out} of the trees had a plan"

warned = sum(all(check(seed, has_broad_links=True)) for seed in range(300, 450))
assert warned >= 30, f"only {warned} of the trees had both a plan and a warning"
