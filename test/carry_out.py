#!/usr/bin/env python3
# Surveys random trees on the real disk, carries out one of the plans, and lets the kernel judge it.
# It also works out for itself which runs have to stay, and every plan that there could be.
# Then it does the same for random lists and their top-ups, and for trees that change meanwhile.
import collections
import itertools
import os
import pathlib
import random
import re
import shlex
import shutil

import program
from pausing import in_time, make_slow_run
from program import Removal, sections

CAUTION = "A plan may break something that a protected folder uses:"
SLOW_RUNS = ["first", "ultimate"]  # These are read before and after the others.


def entries(top):
    for folder, folders, files in os.walk(top):
        for name in folders + files:
            yield os.path.join(folder, name)


def space_used():
    blocks = {stat.st_ino: stat.st_blocks for stat in map(os.lstat, entries("world"))}
    return 512 * sum(blocks.values())


def snapshot():
    stats = {path: os.lstat(path) for path in entries("world")}
    return {path: (stat.st_ino, stat.st_ctime_ns) for path, stat in stats.items()}


def holds_all_runs(path):
    runs = pathlib.Path("world/runs").resolve()
    return os.path.isdir(path) and any(map(pathlib.Path(path).samefile, [runs, *runs.parents]))


def protected_paths(protected):
    """Every name in the protected folders, and in the folders that their links lead to, unless
    those hold all the runs."""
    folders, paths = [os.path.realpath(folder) for folder in protected], list(protected)
    for folder in folders:
        for path in entries(folder):
            paths.append(path)
            if os.path.isdir(path) and os.path.realpath(path) not in folders:
                if not holds_all_runs(path):
                    folders.append(os.path.realpath(path))
    return paths


def broad_links(paths):
    return set(filter(holds_all_runs, paths))


def expected_warnings(links):
    return [f"{shlex.quote(link)} leads to a folder that holds all the runs,"
            " so protect what you use through it"
            for link in sorted(links)]


def destinations(paths):
    return {path: os.stat(path).st_ino for path in paths if os.path.exists(path)}


def is_needed(run, paths):
    """Moves the run away for a moment, to see whether any of these paths breaks."""
    before = destinations(paths)
    os.rename(f"world/runs/{run}", "away")
    after = destinations(paths)
    os.rename("away", f"world/runs/{run}")
    return after != before


def freed_by_each_set(runs):
    holders, sizes = {}, {}
    for path in entries("world"):
        stat, in_run = os.lstat(path), re.match(r"world/runs/(r\d)", path)
        holders.setdefault(stat.st_ino, set()).add(in_run and in_run[1])
        sizes[stat.st_ino] = 512 * stat.st_blocks

    freed = {}
    for count in range(len(runs) + 1):
        for removed in map(frozenset, itertools.combinations(runs, count)):
            freed[removed] = sum(size for inode, size in sizes.items() if holders[inode] <= removed)
    return freed


def possible_plans(runs, target):
    """Returns what each set of these runs frees, if that's enough and it has none to spare."""
    freed = freed_by_each_set(runs)
    return {removed: size for removed, size in freed.items()
            if size >= target and all(freed[removed - {run}] < target for run in removed)}


def make_world(rng, has_broad_links):
    """Returns the runs and the protected folders."""
    runs = [f"r{number}" for number in range(rng.randint(3, 9))]
    folders = [f"world/runs/{run}{below}" for run in runs for below in ("", "/in")]
    folders += ["world/case", "world/charts"]
    for folder in folders:
        os.makedirs(folder)

    files = []
    for number in range(rng.randint(5, 25)):
        paths = [f"{rng.choice(folders)}/f{number}-{link}" for link in range(rng.randint(1, 4))]
        with open(paths[0], "wb") as file:
            file.write(rng.randbytes(rng.choice([0, 100, 20_000, 90_000])))
            if rng.random() < 0.2:
                file.truncate(1 << 24)
        for path in paths[1:]:
            os.link(paths[0], path)
        files += paths

    links = []
    for number in range(rng.randint(0, 10)):
        folder = rng.choice(folders + ["world/runs"] + 4 * ["world/case"])
        to = rng.choice(rng.choice([files, folders, links or files]))
        if has_broad_links and rng.random() < 0.4:
            to = rng.choice(["world/runs", "world", ".", "/"])
        detour = rng.choice(folders)
        target = rng.choice([
            os.path.abspath(to),
            rng.choice([f"/proc/self/root{os.path.abspath(to)}", f"/proc/self/cwd/{os.path.relpath(to)}"]),
            os.path.relpath(to, folder),
            f"{os.path.relpath(detour, folder)}/{os.path.relpath(to, detour)}",
        ])
        links.append(f"{folder}/link{number}")
        os.symlink(target, links[-1])

    return runs, ["world/case"] + rng.sample(folders, rng.randint(0, 1))


def read_plans(report, title):
    return [plan._replace(runs=frozenset(plan.runs)) for plan in program.removals(report, title)]


def make_costs(rng, runs):
    costs = {run: rng.randint(0, 9) for run in runs}
    with open("costs.csv", "w") as file:
        file.write("run,cost\n" + "".join(f"{run},{cost}\n" for run, cost in costs.items()))
    return costs


def survey(target, protected, *options, changes=()):
    return program.survey("world/runs", "-t", str(target), "--costs", "costs.csv",
                          *(f"--protect={path}" for path in protected), *options, changes=changes)


def check(seed, has_broad_links=False):
    """Returns whether there was a plan to carry out, and whether there was a warning."""
    rng = random.Random(seed)
    runs, protected = make_world(rng, has_broad_links)
    costs = make_costs(rng, runs)

    paths = protected_paths(protected)
    spare = [run for run in runs if not is_needed(run, paths)]
    used, reachable, before = space_used(), destinations(paths), snapshot()
    target = rng.randint(1, used // 3)
    result = survey(target, protected)
    context = f"seed {seed}:\n{result.stdout}{result.stderr}"
    assert snapshot() == before, context

    held = "".join(sections(result.stdout, "Runs that stay"))
    assert [run for run in runs if f"\n  {run} " not in held] == spare, context

    plans = read_plans(result.stdout, "Plan")
    possible = possible_plans(spare, target)
    warnings = expected_warnings(broad_links(paths))
    assert result.returncode == (0 if possible else 1), context
    assert result.stderr == "".join(f"make-room: warning: {text}\n" for text in warnings), context
    if plans and warnings:
        more = [f"and {len(warnings) - 5} more (--all lists them)"] if len(warnings) > 5 else []
        assert sections(result.stdout)[-2].split("\n  ") == [CAUTION] + warnings[:5] + more, context
    else:
        assert CAUTION not in result.stdout, context
    assert len({plan.runs for plan in plans}) == len(plans) == min(3, len(possible)), context
    for plan in plans:
        assert plan.freed == possible.get(plan.runs), context
        assert plan.cost == sum(costs[run] for run in plan.runs), context
    if plans:
        assert [plan.cost for plan in plans] == sorted(plan.cost for plan in plans), context
        assert plans[0].cost == min(sum(map(costs.get, other)) for other in possible), context
        assert "No plan costs less than plan 1." in result.stdout, context

    chosen = rng.choice(plans) if plans else None
    for run in chosen.runs if chosen else spare:
        shutil.rmtree(f"world/runs/{run}")
    freed = used - space_used()
    assert destinations(paths) == reachable, context
    assert (freed >= target) == bool(plans), context
    assert not chosen or freed == chosen.freed, context

    shutil.rmtree("world")
    return bool(plans), bool(warnings)


def check_list(seed, has_strikes=False):
    """Checks a random list, mends it if it can, and removes the paths that are printed for it.
    Returns what the list needed."""
    rng = random.Random(seed)
    runs, protected = make_world(rng, has_broad_links=False)
    costs = make_costs(rng, runs)
    paths = protected_paths(protected)
    struck = sorted(rng.sample(runs, rng.randint(1, 2))) if has_strikes else []
    spare = [run for run in runs if not is_needed(run, paths) and run not in struck]
    used, reachable, before = space_used(), destinations(paths), snapshot()
    target, freed = rng.randint(1, used // 4), freed_by_each_set(spare)

    choices = rng.choice([spare, runs + ["gone"]])
    lines = rng.sample(choices, rng.randint(0, len(choices)))
    listed = frozenset(lines) & frozenset(spare)
    refused = [line for line in lines if line not in listed]
    for run in struck:
        lines.insert(rng.randint(0, len(lines)), rng.choice(["-", "- ", "-\t"]) + run)
    pathlib.Path("list").write_text("\n".join(lines))
    strikes = [f"-{run}" for run in struck]
    is_short = freed[listed] < target

    result = survey(target, protected, "--check", "list", "--paths")
    context = f"seed {seed}, list {lines}:\n{result.stderr}"
    assert result.returncode == (1 if refused or is_short else 0), context
    assert bool(result.stdout) == (result.returncode == 0), context

    assert re.findall(r"^  (\w+) ", "".join(sections(result.stderr, "These can't")), re.M) == refused, context
    yours = Removal(listed, sum(map(costs.get, listed)), freed[listed])
    assert read_plans(result.stderr, "Your list") == ([yours] if listed else []), context

    # The top-ups are the plans that there would be if the listed runs were gone.
    possible = {added: freed[listed | added] - freed[listed] for added in freed
                if is_short and freed[listed | added] >= target
                and all(freed[listed | (added - {run})] < target for run in added)}
    top_ups = read_plans(result.stderr, "Top-up")
    assert len({plan.runs for plan in top_ups}) == len(top_ups) == min(3, len(possible)), context
    assert all(plan.freed == possible.get(plan.runs) for plan in top_ups), context
    if is_short and not top_ups:
        shutil.rmtree("world")
        return "too much"

    if top_ups:
        assert top_ups[0].cost == min(sum(map(costs.get, other)) for other in possible), context
        number = rng.randint(1, len(top_ups))
        mended = survey(target, protected, "--check", "list", "--list", str(number)).stdout
        listed |= top_ups[number - 1].runs
        assert mended.splitlines() == sorted(listed) + strikes, context

    pathlib.Path("list").write_text("\n".join(sorted(listed) + strikes))
    doomed = survey(target, protected, "--check", "list", "--paths").stdout.split("\0")[:-1]
    assert doomed == [os.path.realpath(f"world/runs/{run}") for run in sorted(listed)], context
    assert snapshot() == before, context
    for path in doomed:
        shutil.rmtree(path)
    assert used - space_used() == freed[listed] >= target, context
    assert destinations(paths) == reachable, context

    shutil.rmtree("world")
    return "a top-up" if top_ups else "fewer lines" if refused else "nothing"


def change_world(rng, runs):
    """Replaces some runs with copies, and makes or repoints some links."""
    for _ in range(rng.randint(0, 4)):
        folders = [f"world/runs/{run}{below}" for run in runs for below in ("", "/in")]
        links = sorted(filter(os.path.islink, (path for top in ["world/case", "world/charts", *folders[::2]]
                                               for path in entries(top))))
        kind, name = rng.choice(["replace", "link", "repoint"]), f"new{rng.getrandbits(64)}"
        if kind == "replace":
            # The old one is put aside, so that no other folder takes over its inodes.
            run = f"world/runs/{rng.choice(runs)}"
            os.rename(run, f"world/{name}")
            shutil.copytree(f"world/{name}", run, symlinks=True)
            continue

        link = f"{rng.choice(['world/case', rng.choice(folders)])}/{name}"
        if kind == "repoint" and links:
            link = rng.choice(links)
            os.remove(link)
        os.symlink(os.path.abspath(rng.choice(folders + ["world/charts", "world"])), link)


def check_changes(seed):
    """Changes a tree just before its runs are read, and again just after. Returns whether
    protection needed other runs at the end than at the start."""
    rng = random.Random(seed)
    runs, protected = make_world(rng, has_broad_links=True)
    make_costs(rng, runs)

    def needs():
        paths = protected_paths(protected)
        return {run for run in runs if is_needed(run, paths)}, broad_links(paths)

    for slow in SLOW_RUNS:
        os.rename(slow, f"world/runs/{slow}")
    try:
        first, first_links = needs()
        changes = [(f"world/runs/{slow}", lambda: change_world(rng, runs)) for slow in SLOW_RUNS]
        result = survey(1, protected, changes=changes)
        last, last_links = needs()
        warnings = expected_warnings(first_links | last_links)
    finally:
        for slow in SLOW_RUNS:
            os.rename(f"world/runs/{slow}", slow)
        shutil.rmtree("world")

    context = f"seed {seed}:\n{result.stdout}{result.stderr}"
    held = re.findall(r"^  (r\d) +(?:\S+ is protected|the symbolic link .* needs it)$", result.stdout, re.M)
    assert held == sorted(first | last), context
    assert result.returncode == (1 if held == runs else 0), context
    assert result.stderr == "".join(f"make-room: warning: {text}\n" for text in warnings), context
    return first != last


carried_out = sum(check(seed)[0] for seed in range(300))
assert carried_out >= 150, f"only {carried_out} of the trees had a plan"

warned = sum(all(check(seed, has_broad_links=True)) for seed in range(300, 450))
assert warned >= 30, f"only {warned} of the trees had both a plan and a warning"

needs = collections.Counter(map(check_list, range(450, 700)))
assert len(needs) == 4 and min(needs.values()) >= 15, needs

needs = collections.Counter(check_list(seed, has_strikes=True) for seed in range(700, 900))
assert len(needs) == 4 and min(needs.values()) >= 10, needs

for slow in SLOW_RUNS:
    make_slow_run(slow)
changed = sum(in_time(lambda: check_changes(seed)) for seed in range(900, 1020))
assert changed >= 30, f"only {changed} of the trees needed other runs at the end"
