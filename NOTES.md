# Notes

## Open questions
None.

## Rules that must always hold
1. Space is only promised if the plan removes every hard link to it, and no read-only folder in a run holds it back.
2. No plan, top-up or printed path has a run that protection needs at the survey's start or at its end. So none touches a folder that I protected, or breaks a symbolic link in one.
3. Every plan that I'm offered frees at least my target, and has no run that it doesn't need.
4. The survey deletes nothing and changes nothing, though the kernel may update the access times of what it reads.
5. If some set of runs would reach my target, I'm offered a plan.
6. If I'm told that no plan costs less than plan 1, none does.
7. I'm warned of every link from my protected folders to a folder that holds all the runs. Whenever I'm warned about protection, a report with a plan or on a list says so too.
8. A list only passes, and paths are only printed, if removing just those runs frees my target and keeps rule 2.
9. A list that I was given reads back as the very same runs, whatever their names.
10. If some further runs that I haven't struck out would make up a list's shortfall, I'm offered a top-up. Every other rule for plans holds for top-ups too.
11. A run that I struck out is in no top-up and no printed path, and it's still struck out in the topped-up list. A mistyped name after a minus sign is never silently dropped.

## Other rules

### Space
- Space is measured in the blocks that are allocated, so a sparse file counts for little, and folders count too.
- Files and links that lie beside the runs are never removed, so data with a hard link there isn't freed.
- A file that changes between the visits to two of its links is reported as linked from outside the runs.
- Nothing counts twice. If a folder, or a file that had one link, turns up again during the survey, the run where it turns up stays. So does a run where a new file has taken over the inode of one that was counted.

### Runs that stay
- A run stays if it's in a protected folder or has one in it. It also stays if a protected link, or the path that `--protect` was given, passes through it, even on the way to somewhere else and even if the link dangles.
- Protection keeps a run by its name, even if nothing had that name just then. It also keeps any run in which the scan finds a needed folder's inode, so one may stay because an inode was reused during the survey.
- A run stays if part of it can't be read, or if it is or contains a mount point.
- A run is given one reason to stay, which is the first of these that applies: it's itself a mount point, the first reason that protection found, the first reason that the scan found in it, it has no cost, or it's struck out. The scan goes through each folder in the byte order of its names.

### Protection
- There are no plans, only an error, if a protected folder is missing, can't be read in full, or has a link that can't be examined to its end. In a folder that a protected link only leads to, what can't be read or examined gets a warning instead, and such a link keeps the runs that it passes through up to that point.
- A link through /proc/self/root or /proc/self/cwd is followed, and /proc/self is the survey's own process. One that reaches a folder by any other link in /proc, such as /proc/PID/root, can't be examined. One that reaches an open file, as /dev/stdout does, keeps no run.
- If names are added, removed or moved in a protected folder, or one that it leads to, while those are being read, they're read again. The warning that a folder kept changing is given if they change three times running.
- Each link to a folder that holds all the runs gets one warning, whether it's in a protected folder or in one that a protected link leads to. It's named as it was last found, even if it has gone by the survey's end. If the folders never stopped changing, it may be named by each path that it was found at.
- A folder that holds all the runs is known by its real path. So a bind mount of one is read like any other folder that a link leads to, and every run stays, with no warning.
- The warnings are printed once protection has been read for the second time, and one that's found both times is given once. Those on links to a folder that holds all the runs come last, in the byte order of the links' real paths. The report repeats them in the same words and order.

### Plans and the report
- Two costs for one run are an error.
- The same survey always gets the same plans.
- Each new plan spares a quarter of the runs of every plan found before it, or at least one run if the search finds no such plan.
- A run frees "next to nothing" alone if that's under a tenth of what it holds.
- The report has a caution on btrfs, ZFS, XFS and bcachefs, where blocks can be shared without hard links.
- Names are quoted as bash would read them.

### Lists
- A byte order mark at the start of a list is ignored, and a `#` after a name doesn't begin a comment.
- Any line under "These can't be removed" is a bad line. So `-a` stops `--list` if it names a run `-a` that stays. That's said whenever there's such a line, even if there's no such top-up.
- "These can't be removed" is never cut short. A line there that isn't a run gets no quotes added, and each byte of it that's unsafe to print is written as `\xhh`. The reasons aren't lined up if one line is too long to be any run's name.
- A topped-up list has a line for each struck-out run, even one that stays anyway, in table order. It's written as `-a`, or as `- a` if `-a` is a run.
- The runs that a list could spare go costliest first, then in table order. They're shown even if a bad line fails the list.
- A list with no runs falls short by the whole target, so its top-ups are the usual plans.
- A top-up may name a shared file by its path in one of the listed runs.
- `--list N` with any number that the report doesn't have, even 0, prints nothing and exits with 1. With `--check`, that's so for a list that passes, since it has no top-ups.
