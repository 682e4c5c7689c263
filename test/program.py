# A helper that runs the built program, $PROGRAM, and reads its reports.
import collections
import os
import re

from pausing import run_with_changes

# A plan, a top-up or the analyst's own list. Its runs are in the report's order and spelling.
Removal = collections.namedtuple("Removal", "runs cost freed")


def survey(*options, code=None, changes=(), cwd=None):
    """Runs the program, and checks its exit code if one is given. `changes` are for pausing.py.
    Standard output is decoded as file names are, since it may have some."""
    result = run_with_changes([os.environ["PROGRAM"], *options], changes, cwd)
    result.stdout, result.stderr = os.fsdecode(result.stdout), result.stderr.decode()
    assert code in (None, result.returncode), result
    return result


def sections(report, title=""):
    """Those that begin with this title. It fails unless the report is UTF-8."""
    return [section for section in report.encode().decode().split("\n\n") if section.startswith(title)]


def removals(report, title):
    """`title` is "Plan", "Top-up" or "Your list", or a tuple of those."""
    return [read_removal(section) for section in sections(report, title)]


def read_removal(section):
    cost, freed = re.match(r".* at a cost of (\d+), .*\(([\d,]+) bytes\)", section).groups()
    runs = re.findall(r"^  (\S.*?) +\d+ +[\d.]+ \w+ +[\d.]+ \w+$", section, re.M)
    return Removal(runs, int(cost), int(freed.replace(",", "")))
