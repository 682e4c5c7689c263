#!/usr/bin/env python3
# Surveys random trees on the real disk, carries out one of the plans, and lets the kernel judge it.
import os
import random
import re
import shutil
import subprocess


def entries(top):
    for folder, folders, files in os.walk(top):
        for name in folders + files:
            yield os.path.join(folder, name)


def space_used():
    blocks = {stat.st_ino: stat.st_blocks for stat in map(os.lstat, entries("world"))}
    return 512 * sum(blocks.values())


def snapshot():
    stats = {path: os.lstat(path) for path in entries("world")}
    return {path: (stat.st_ino, stat.st_ctime_ns) for path, stat in stats.items()}


def reachable_from(protected):
    """What each name in the protected folders leads to, unless it's a broken link."""
    paths = protected + [path for folder in protected for path in entries(folder)]
    return {path: os.stat(path).st_ino for path in paths if os.path.exists(path)}


def make_world(rng):
    """Returns the runs and the protected folders."""
    runs = [f"r{number}" for number in range(rng.randint(3, 9))]
    folders = [f"world/runs/{run}{below}" for run in runs for below in ("", "/in")]
    folders += ["world/case", "world/charts"]
    for folder in folders:
        os.makedirs(folder)

    files = []
    for number in range(rng.randint(5, 25)):
        paths = [f"{rng.choice(folders)}/f{number}-{link}" for link in range(rng.randint(1, 4))]
        with open(paths[0], "wb") as file:
            file.write(rng.randbytes(rng.choice([0, 100, 20_000, 90_000])))
            if rng.random() < 0.2:
                file.truncate(1 << 24)
        for path in paths[1:]:
            os.link(paths[0], path)
        files += paths

    links = []
    for number in range(rng.randint(0, 10)):
        folder = rng.choice(folders + ["world/runs"] + 4 * ["world/case"])
        to = rng.choice(rng.choice([files, folders, links or files]))
        detour = rng.choice(folders)
        target = rng.choice([
            os.path.abspath(to),
            rng.choice([f"/proc/self/root{os.path.abspath(to)}", f"/proc/self/cwd/{to}"]),
            os.path.relpath(to, folder),
            f"{os.path.relpath(detour, folder)}/{os.path.relpath(to, detour)}",
        ])
        links.append(f"{folder}/link{number}")
        os.symlink(target, links[-1])

    return runs, ["world/case"] + rng.sample(folders, rng.randint(0, 1))


def check(seed):
    """Returns whether there was a plan to carry out."""
    rng = random.Random(seed)
    runs, protected = make_world(rng)
    with open("costs.csv", "w") as file:
        file.write("run,cost\n" + "".join(f"{run},{rng.randint(0, 9)}\n" for run in runs))

    used, reachable, before = space_used(), reachable_from(protected), snapshot()
    target = rng.randint(1, used // 3)
    command = [os.environ["PROGRAM"], "world/runs", "-t", str(target), "--costs", "costs.csv"]
    result = subprocess.run(command + [f"--protect={folder}" for folder in protected],
                            capture_output=True, text=True)
    context = f"seed {seed}:\n{result.stdout}{result.stderr}"
    assert snapshot() == before, context

    sections = result.stdout.split("\n\n")
    plans = [section for section in sections if section.startswith("Plan ")]
    assert (result.returncode, result.stderr) == (0 if plans else 1, ""), context
    if plans:
        plan = rng.choice(plans)
        removed = re.findall(r"^  (r\d) ", plan, re.M)
        promised = re.search(r"\(([\d,]+) bytes\)", plan)[1]
    else:
        held = "".join(section for section in sections if section.startswith("Runs that stay"))
        removed = [run for run in runs if f"\n  {run} " not in held]

    for run in removed:
        shutil.rmtree(f"world/runs/{run}")
    freed = used - space_used()
    assert reachable_from(protected) == reachable, context
    assert (freed >= target) == bool(plans), context
    assert not plans or f"{freed:,}" == promised, context

    shutil.rmtree("world")
    return bool(plans)


carried_out = sum(check(seed) for seed in range(300))
assert carried_out >= 150, f"only {carried_out} of the trees had a plan"
