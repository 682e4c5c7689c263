#!/usr/bin/env python3
# Checks lists on the real disk, with links and odd names. The sizes are for blocks of 4 KiB.
import os
import pathlib
import re
import subprocess


def survey(code, *options):
    result = subprocess.run([os.environ["PROGRAM"], *options], capture_output=True)
    assert result.returncode == code, result
    return result.stdout


def check(code, lines, *options):
    pathlib.Path("list").write_bytes(b"".join(line + b"\n" for line in lines))
    return survey(code, *options, "--check", "list")


def removals(report):
    """The runs, the cost and the bytes of "Your list", and then of each top-up."""
    found = []
    for section in report.decode().split("\n\n"):
        title = re.match(r"(?:Your list|Top-up \d+): .* cost of (\d+), .*\(([\d,]+) bytes", section)
        if title:
            runs = re.findall(r"^  (\S.*?) +\d+ +[\d.]+ \w+ +[\d.]+ \w+$", section, re.M)
            found.append((runs, int(title[1]), int(title[2].replace(",", ""))))
    return found


def paths(folder, names):
    return b"".join(os.path.realpath(folder) + b"/" + name + b"\0" for name in names)


def store(path, mebibytes):
    """Returns the space that the file takes beyond that, which is none unless it's fragmented."""
    with open(path, "wb") as file:
        file.write(os.urandom(mebibytes << 20))
        os.fsync(file)
    return 512 * os.stat(path).st_blocks - (mebibytes << 20)


# The made-up runs in README.md.
for run in ["case-41", "gale-a", "gale-b", "spill", "tides"]:
    os.makedirs(f"runs/{run}")
winds_extra, tracks_extra = store("runs/gale-a/winds.nc", 40), store("runs/spill/tracks.nc", 50)
store("runs/tides/tides.nc", 60)
os.link("runs/gale-a/winds.nc", "runs/gale-b/winds.nc")
os.symlink("../tides/tides.nc", "runs/case-41/tides.nc")
pathlib.Path("costs.csv").write_text("run,cost\ngale-a,2\ngale-b,3\nspill,9\ntides,1\n")
demo = ["runs", "--target", "40M", "--protect", "runs/case-41", "--costs", "costs.csv"]
gales, spill = [b"gale-a", b"gale-b"], (["spill"], 9, 52_432_896 + tracks_extra)

report = check(1, [b"gale-a"], *demo)
gale_b = (["gale-b"], 3, 41_947_136 + winds_extra)
assert removals(report) == [(["gale-a"], 2, 4096), gale_b, spill], report
assert b"(41,938,944 bytes) short." in report, report
assert b"  gale-b     3  40.0 MiB     40.0 MiB\n\nTop-up 2" in report, report

report = check(0, gales, *demo)
assert removals(report) == [(["gale-a", "gale-b"], 5, 41_951_232 + winds_extra)], report
assert check(0, gales, *demo, "--paths") == paths(b"runs", gales)

edited = [b"gale-a", b"-gale-b"]
report = check(1, edited, *demo)
assert removals(report) == [(["gale-a"], 2, 4096), spill], report
assert b"At most 50.0 MiB" in report and b"also held by gale-b (stays): " in report, report
agreed = check(0, edited, *demo, "--list", "1").splitlines()
assert agreed == [b"gale-a", b"spill", b"-gale-b"], agreed
assert check(0, agreed, *demo, "--paths") == paths(b"runs", [b"gale-a", b"spill"])

os.link("runs/gale-a/winds.nc", "winds.nc")
report = check(1, gales, *demo)
assert removals(report) == [(["gale-a", "gale-b"], 5, 8192), spill], report
assert check(1, gales, *demo, "--paths") == b""
os.remove("winds.nc")

os.symlink("../gale-b/winds.nc", "runs/case-41/w")
report = check(1, gales, *demo)
assert re.search(rb"removed:\n  gale-b  the symbolic link .*/case-41/w'? needs it\n\n", report), report
assert removals(report) == [(["gale-a"], 2, 4096), spill], report
assert check(1, gales, *demo, "--paths") == b""

# Odd names, in a folder that has one too and is named by a link.
names = sorted([b"-rf", b"#1", b"a", b"'a'", b" a", b"a\nb", b"\xff"])
for name in names:
    os.makedirs(b"odd\xe9\n/" + name)
os.symlink(b"odd\xe9\n", "odd")
odd = ["odd", "-t", "28K"]

lines = survey(0, *odd, "--list", "1").splitlines()
assert len(lines) == 7, lines
assert removals(check(0, lines, *odd)) == [([line.decode() for line in lines], 7, 28_672)]
assert check(0, lines, *odd, "--paths") == paths(b"odd", names)

# Whichever run is struck out, the top-up is all the others, though one is named rf and one -rf.
os.mkdir("odd/rf")
for line, name in zip(lines + [b"rf"], names + [b"rf"]):
    topped_up = check(0, [b"- " + line], *odd, "--list", "1").splitlines()
    assert topped_up[-1] == (b"- rf" if name == b"rf" else b"-" + line), topped_up
    others = sorted(set(names + [b"rf"]) - {name})
    assert check(0, topped_up, *odd, "--paths") == paths(b"odd", others), topped_up
    assert b"No top-up reaches" in check(1, topped_up, "odd", "-t", "32K"), topped_up
os.rmdir("odd/rf")

fewer = [line for line in lines if line != b"a"]
report = check(1, fewer, *odd)
assert b"(4,096 bytes) short." in report and removals(report)[1:] == [(["a"], 1, 4096)], report
assert check(0, fewer, *odd, "--list", "1").splitlines() == lines

# A list may come from a pipe, and README.md's way to remove its runs takes just those.
subprocess.run(["bash", "-c", """
    "$PROGRAM" odd -t 24K --check <(grep -vx a list) --paths > paths 2> report &&
      xargs -0 rm -rf -- < paths
"""], check=True)
assert os.listdir("odd") == ["a"]
