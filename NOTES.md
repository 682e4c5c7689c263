# Notes

## Open questions
- **Should a protected link to a folder above the runs protect the links in that folder?** Here it doesn't, and there's no warning. With `case/data -> /data` and `/data/current/winds -> ../runs/a/winds`, a plan may remove run a, and `case/data/current/winds` then breaks. The alternative is to read all of /data, or the whole machine for a link to `/`. For now, protect /data/current too.
- **Should a link that can't be checked, in a folder that a protected link leads to, stop the survey?** Here it gets a warning, and a plan may break it. So may a link in a protected folder that never stops changing. The alternative is an error and no plans.
- **Should a file that a program has open count as freed?** Here it does, though its space only comes back when that program closes it. The alternative is to look through /proc for open files, which shows only the user's own programs, on this machine.
- **What is a run?** SPEC.md doesn't say. Here it's each folder directly inside the one that's surveyed, even a hidden one or lost+found, and a plan removes whole runs.
- **May a run with no cost be removed?** Here it stays, unless the analyst gives a default cost. With no costs at all, every run costs 1.
- **Does a link that already dangles still count?** Here it keeps each run that it passes through, since its target may only be away for now.
- **Whose /proc/self does a protected link mean?** It leads somewhere else for each process. Here it's the survey's, so /proc/self/cwd is the folder that you run it in.
- **How different are "different plans"?** Here each new plan spares a quarter of the runs of every plan found before it, or at least one run if the search finds no such plan.

## Rules that must always hold
1. Space is only promised if the plan removes every hard link to it.
2. No plan touches a folder that I protected.
3. No plan breaks a symbolic link in a folder that I protected.
4. Every plan that I'm offered frees at least my target.
5. The survey deletes nothing and changes nothing.
6. If some set of runs would reach my target, I'm offered a plan.
7. No plan asks me to give up a run that it doesn't need.
8. If I'm told that no plan costs less than plan 1, none does.

## Other rules
- Space is measured in the blocks that are allocated, so a sparse file counts for little, and folders count too.
- Files and links that lie beside the runs are never removed, so data with a hard link there isn't freed.
- A file that changes between the visits to two of its links is reported as linked from outside the runs. But one that had a single link when it was first visited counts for that run, even if it's linked or moved later in the survey.
- Nothing counts twice. If a folder, or a file that had one link, turns up again during the survey, the run where it turns up stays. So does a run where a new file has taken over the inode of one that was counted.
- A run stays if it's in a protected folder, has one in it, or is on the path that `--protect` was given.
- A run stays if a protected link passes through it, even on the way to somewhere else.
- Links in a folder that a protected link leads to are kept working too, unless all the runs are in that folder. What can't be read there gets a warning, and a link that can't be examined to its end keeps the runs that it passes through up to that point.
- A link through /proc/self/root or /proc/self/cwd is followed. One that reaches a folder by any other link in /proc can't be examined, and one that reaches an open file, as /dev/stdout does, keeps no run.
- There are no plans, only an error, if a protected folder is missing, can't be read in full, or has a link that can't be examined to its end.
- If names are added, removed or moved in a protected folder, or one that it leads to, while those are being read, they're read again. If they change three times running, there's a warning that a link may have been missed.
- A plan may break a symbolic link that isn't protected.
- A run stays if part of it can't be read, or if it is or contains a mount point.
- A cost for a name that isn't a run gets a warning. Two costs for one run are an error.
- Plans are listed cheapest first, and the same survey always gets the same plans.
- A run frees "next to nothing" alone if that's under a tenth of what it holds.
- The report has a caution on btrfs, ZFS, XFS and bcachefs, where blocks can be shared without hard links.
- Names are quoted as bash would read them.
