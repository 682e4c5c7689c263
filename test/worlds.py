# A helper that makes random trees on the real disk, in the folder world, and works out from what the
# kernel says which runs have to stay and what each set of the others would free.
import contextlib
import itertools
import os
import pathlib
import random
import re
import shlex
import shutil

import program


@contextlib.contextmanager
def random_world(seed, has_broad_links=False):
    try:
        yield World(seed, has_broad_links)
    finally:
        shutil.rmtree("world")


class World:
    """A tree whose runs are r0, r1 and so on, with their costs and the folders to protect."""

    def __init__(self, seed, has_broad_links):
        self.rng = random.Random(seed)
        self.runs, self.protected = make_tree(self.rng, has_broad_links)
        self.costs = make_costs(self.rng, self.runs)

    def survey(self, target, *options, changes=()):
        protection = [f"--protect={path}" for path in self.protected]
        return program.survey("world/runs", "-t", str(target), "--costs", "costs.csv",
                              *protection, *options, changes=changes)

    def cost(self, runs):
        return sum(self.costs[run] for run in runs)

    def needed_runs(self):
        paths = protected_paths(self.protected)
        return {run for run in self.runs if is_needed(run, paths)}

    def broad_links(self):
        return set(filter(holds_all_runs, protected_paths(self.protected)))


class Baseline:
    """How a world is now, to compare with later. Take it after `needed_runs`, which moves runs."""

    def __init__(self, world):
        self.paths = protected_paths(world.protected)
        self.used, self.reachable, self.files = space_used(), destinations(self.paths), snapshot()

    def is_unchanged(self):
        return snapshot() == self.files

    def protected_paths_work(self):
        return destinations(self.paths) == self.reachable

    def space_freed(self):
        return self.used - space_used()


def make_tree(rng, has_broad_links):
    """Returns the runs and the protected folders."""
    runs = [f"r{number}" for number in range(rng.randint(3, 9))]
    folders = [f"world/runs/{run}{below}" for run in runs for below in ("", "/in")]
    folders += ["world/case", "world/charts"]
    for folder in folders:
        os.makedirs(folder)

    files = []
    for number in range(rng.randint(5, 25)):
        paths = [f"{rng.choice(folders)}/f{number}-{link}" for link in range(rng.randint(1, 4))]
        with open(paths[0], "wb") as file:
            file.write(rng.randbytes(rng.choice([0, 100, 20_000, 90_000])))
            if rng.random() < 0.2:
                file.truncate(1 << 24)
        for path in paths[1:]:
            os.link(paths[0], path)
        files += paths

    links = []
    for number in range(rng.randint(0, 10)):
        folder = rng.choice(folders + ["world/runs"] + 4 * ["world/case"])
        to = rng.choice(rng.choice([files, folders, links or files]))
        if has_broad_links and rng.random() < 0.4:
            to = rng.choice(["world/runs", "world", ".", "/"])
        detour = rng.choice(folders)
        target = rng.choice([
            os.path.abspath(to),
            rng.choice([f"/proc/self/root{os.path.abspath(to)}", f"/proc/self/cwd/{os.path.relpath(to)}"]),
            os.path.relpath(to, folder),
            f"{os.path.relpath(detour, folder)}/{os.path.relpath(to, detour)}",
        ])
        links.append(f"{folder}/link{number}")
        os.symlink(target, links[-1])

    return runs, ["world/case"] + rng.sample(folders, rng.randint(0, 1))


def make_costs(rng, runs):
    costs = {run: rng.randint(0, 9) for run in runs}
    with open("costs.csv", "w") as file:
        file.write("run,cost\n" + "".join(f"{run},{cost}\n" for run, cost in costs.items()))
    return costs


def entries(top):
    for folder, folders, files in os.walk(top):
        for name in folders + files:
            yield os.path.join(folder, name)


def space_used():
    blocks = {stat.st_ino: stat.st_blocks for stat in map(os.lstat, entries("world"))}
    return 512 * sum(blocks.values())


def snapshot():
    stats = {path: os.lstat(path) for path in entries("world")}
    return {path: (stat.st_ino, stat.st_ctime_ns) for path, stat in stats.items()}


def holds_all_runs(path):
    runs = pathlib.Path("world/runs").resolve()
    return os.path.isdir(path) and any(map(pathlib.Path(path).samefile, [runs, *runs.parents]))


def protected_paths(protected):
    """Every name in the protected folders, and in the folders that their links lead to, unless
    those hold all the runs."""
    folders, paths = [os.path.realpath(folder) for folder in protected], list(protected)
    for folder in folders:
        for path in entries(folder):
            paths.append(path)
            if os.path.isdir(path) and os.path.realpath(path) not in folders:
                if not holds_all_runs(path):
                    folders.append(os.path.realpath(path))
    return paths


def destinations(paths):
    return {path: os.stat(path).st_ino for path in paths if os.path.exists(path)}


def is_needed(run, paths):
    """Moves the run away for a moment, to see whether any of these paths breaks."""
    before = destinations(paths)
    os.rename(f"world/runs/{run}", "away")
    after = destinations(paths)
    os.rename("away", f"world/runs/{run}")
    return after != before


def freed_by_each_set(runs):
    holders, sizes = {}, {}
    for path in entries("world"):
        stat, in_run = os.lstat(path), re.match(r"world/runs/(r\d)", path)
        holders.setdefault(stat.st_ino, set()).add(in_run and in_run[1])
        sizes[stat.st_ino] = 512 * stat.st_blocks

    freed = {}
    for count in range(len(runs) + 1):
        for removed in map(frozenset, itertools.combinations(runs, count)):
            freed[removed] = sum(size for inode, size in sizes.items() if holders[inode] <= removed)
    return freed


def possible_plans(freed, target, listed=frozenset()):
    """Each set of runs that reaches the target along with those listed, and has none to spare, with
    what it adds to them. `freed` is from `freed_by_each_set`."""
    return {added: freed[listed | added] - freed[listed] for added in freed
            if freed[listed | added] >= target
            and all(freed[listed | (added - {run})] < target for run in added)}


def expected_warnings(links):
    return [f"{shlex.quote(link)} leads to a folder that holds all the runs,"
            " so protect what you use through it"
            for link in sorted(links)]


def as_printed(warnings):
    return "".join(f"make-room: warning: {text}\n" for text in warnings)
