#!/usr/bin/env python3
# Checks lists on the real disk, with links and odd names. The sizes are for blocks of 4 KiB.
import os
import pathlib
import re
import subprocess

from program import removals, survey


def check(code, lines, *options):
    pathlib.Path("list").write_text("".join(f"{line}\n" for line in lines))
    return survey(*options, "--check", "list", code=code).stdout


def list_and_top_ups(report):
    return removals(report, ("Your list", "Top-up"))


def paths(folder, names):
    return "".join(f"{os.path.realpath(folder)}/{name}\0" for name in names)


def store(path, mebibytes):
    """Returns the space that the file takes beyond that, which is none unless it's fragmented."""
    with open(path, "wb") as file:
        file.write(os.urandom(mebibytes << 20))
        os.fsync(file)
    return 512 * os.stat(path).st_blocks - (mebibytes << 20)


# The made-up runs in README.md.
for run in ["case-41", "gale-a", "gale-b", "spill", "tides"]:
    os.makedirs(f"runs/{run}")
winds_extra, tracks_extra = store("runs/gale-a/winds.nc", 40), store("runs/spill/tracks.nc", 50)
store("runs/tides/tides.nc", 60)
os.link("runs/gale-a/winds.nc", "runs/gale-b/winds.nc")
os.symlink("../tides/tides.nc", "runs/case-41/tides.nc")
pathlib.Path("costs.csv").write_text("run,cost\ngale-a,2\ngale-b,3\nspill,9\ntides,1\n")
demo = ["runs", "--target", "40M", "--protect", "runs/case-41", "--costs", "costs.csv"]
gales, spill = ["gale-a", "gale-b"], (["spill"], 9, 52_432_896 + tracks_extra)

report = check(1, ["gale-a"], *demo)
gale_b = (["gale-b"], 3, 41_947_136 + winds_extra)
assert list_and_top_ups(report) == [(["gale-a"], 2, 4096), gale_b, spill], report
assert "(41,938,944 bytes) short." in report, report
assert "  gale-b     3  40.0 MiB     40.0 MiB\n\nTop-up 2" in report, report

report = check(0, gales, *demo)
assert list_and_top_ups(report) == [(["gale-a", "gale-b"], 5, 41_951_232 + winds_extra)], report
assert check(0, gales, *demo, "--paths") == paths("runs", gales)

edited = ["gale-a", "-gale-b"]
report = check(1, edited, *demo)
assert list_and_top_ups(report) == [(["gale-a"], 2, 4096), spill], report
assert "At most 50.0 MiB" in report and "also held by gale-b (stays): " in report, report
agreed = check(0, edited, *demo, "--list", "1").splitlines()
assert agreed == ["gale-a", "spill", "-gale-b"], agreed
assert check(0, agreed, *demo, "--paths") == paths("runs", ["gale-a", "spill"])

os.link("runs/gale-a/winds.nc", "winds.nc")
report = check(1, gales, *demo)
assert list_and_top_ups(report) == [(["gale-a", "gale-b"], 5, 8192), spill], report
assert check(1, gales, *demo, "--paths") == ""
os.remove("winds.nc")

os.symlink("../gale-b/winds.nc", "runs/case-41/w")
report = check(1, gales, *demo)
assert re.search(r"removed:\n  gale-b  the symbolic link .*/case-41/w'? needs it\n\n", report), report
assert list_and_top_ups(report) == [(["gale-a"], 2, 4096), spill], report
assert check(1, gales, *demo, "--paths") == ""

# Odd names, in a folder that has one too and is named by a link. Python writes a byte that isn't
# UTF-8, such as 0xff, as \udcff.
names = sorted(["-rf", "#1", "a", "'a'", " a", "a\nb", "\udcff"])
for name in names:
    os.makedirs("odd\udce9\n/" + name)
os.symlink("odd\udce9\n", "odd")
odd = ["odd", "-t", "28K"]

lines = survey(*odd, "--list", "1", code=0).stdout.splitlines()
assert len(lines) == 7, lines
assert list_and_top_ups(check(0, lines, *odd)) == [(lines, 7, 28_672)]
assert check(0, lines, *odd, "--paths") == paths("odd", names)

# Whichever run is struck out, the top-up is all the others, though one is named rf and one -rf.
os.mkdir("odd/rf")
for line, name in zip(lines + ["rf"], names + ["rf"]):
    topped_up = check(0, ["- " + line], *odd, "--list", "1").splitlines()
    assert topped_up[-1] == ("- rf" if name == "rf" else "-" + line), topped_up
    others = sorted(set(names + ["rf"]) - {name})
    assert check(0, topped_up, *odd, "--paths") == paths("odd", others), topped_up
    assert "No top-up reaches" in check(1, topped_up, "odd", "-t", "32K"), topped_up
os.rmdir("odd/rf")

fewer = [line for line in lines if line != "a"]
report = check(1, fewer, *odd)
assert "(4,096 bytes) short." in report and list_and_top_ups(report)[1:] == [(["a"], 1, 4096)], report
assert check(0, fewer, *odd, "--list", "1").splitlines() == lines

# A list may come from a pipe, and README.md's way to remove its runs takes just those.
subprocess.run(["bash", "-c", """
    "$PROGRAM" odd -t 24K --check <(grep -vx a list) --paths > paths 2> report &&
      xargs -0 rm -rf -- < paths
"""], check=True)
assert os.listdir("odd") == ["a"]
