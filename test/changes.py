#!/usr/bin/env python3
# Changes the real disk during a survey: early, before the runs case and tides have been read, or
# late, after they have.
import os
import pathlib
import re
import subprocess

from pausing import in_time, make_slow_run
from program import survey

HERE = os.getcwd()
SET_UP = """
    rm -rf runs/case runs/other runs/tides current
    for run in case other tides; do mkdir runs/$run; head -c 1M /dev/urandom > runs/$run/f; done
"""
LINK, UNLINK = "ln -s ../tides/f runs/case/in", "rm runs/case/in"


def replace(run):
    return f"cp -a runs/{run} copy; rm -r runs/{run}; mv copy runs/{run}"


def shell(script):
    subprocess.run(["bash", "-ec", script], check=True)


def check(run, before="", early="", late="", cwd=None):
    """Asks for the paths of a list with just this run."""
    def attempt():
        shell(SET_UP + before)
        pathlib.Path("list").write_text(run)
        changes = [("runs/big", lambda: shell(early)), ("runs/vast", lambda: shell(late))]
        return survey(f"{HERE}/runs", "-t", "1M", "-p", f"{HERE}/runs/case",
                      "--check", f"{HERE}/list", "--paths", changes=changes, cwd=cwd)
    return in_time(attempt)


def expect_to_stay(run, reason, **changes):
    result = check(run, **changes)
    assert (result.returncode, result.stdout) == (1, ""), (changes, result)
    assert re.search(rf"removed:\n  {run}  {reason}\n\n", result.stderr), (changes, result)


make_slow_run("runs/big")
make_slow_run("runs/vast")
protected, linked = ".*/runs/case'? is protected", "the symbolic link .*/runs/case/in'? needs it"

# A run is replaced once, twice, or along with another whose inode it may then take over.
for run, reason in [("case", protected), ("tides", linked)]:
    expect_to_stay(run, reason, before=LINK, early=replace(run))
    expect_to_stay(run, reason, before=LINK, late=replace(run))
    expect_to_stay(run, reason, before=LINK, early=replace(run), late=replace(run))
    both = f"{replace('case')}; {replace('tides')}"
    expect_to_stay(run, reason, before=LINK, early=both, late=both)

# A link is only there at one end of the survey.
expect_to_stay("tides", linked, early=LINK)
expect_to_stay("tides", linked, late=LINK)
expect_to_stay("tides", linked, late=f"{replace('tides')}; {LINK}")
expect_to_stay("tides", linked, before=LINK, early=f"{replace('tides')}; {UNLINK}")

# A link on its way is repointed.
for run in ["other", "tides"]:
    expect_to_stay(run, linked, before="ln -s runs/other current; ln -s ../../current/f runs/case/in",
                   late="ln -sfn runs/tides current")

# The survey was started in the run that's replaced.
expect_to_stay("case", protected, early=replace("case"), cwd="runs/case")

# An error at the end stops the survey, as one at the start does.
for change in ["rm -r runs/case", f"ln -s /proc/{os.getpid()}/cwd/runs/other/f runs/case/in"]:
    result = check("other", late=change)
    assert (result.returncode, result.stdout) == (2, ""), result
    assert re.fullmatch("make-room: can't tell what the protected folders need: .*\n", result.stderr), result

# A new link is warned of, though it takes over the inode of one that has gone.
result = check("other", before="ln -s / runs/case/old", late="rm runs/case/old; ln -s / runs/case/new")
assert re.findall(r"warning: .*/(\w+)'? leads to", result.stderr) == ["new", "old"], result

# A harmless change makes no difference.
quiet = check("other", before=LINK)
assert (quiet.returncode, quiet.stdout) == (0, f"{HERE}/runs/other\0"), quiet
busy = check("other", before=LINK, early="touch runs/case/log")
assert (busy.returncode, busy.stdout, busy.stderr) == (0, quiet.stdout, quiet.stderr), busy
