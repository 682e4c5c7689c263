# Notes

## Open questions
None.

## Rules that must always hold
1. Space is only promised if the plan removes every hard link to it.
2. No plan touches a folder that I protected.
3. No plan breaks a symbolic link in a folder that I protected.
4. Every plan that I'm offered frees at least my target.
5. The survey deletes nothing and changes nothing.
6. If some set of runs would reach my target, I'm offered a plan.
7. No plan asks me to give up a run that it doesn't need.
8. If I'm told that no plan costs less than plan 1, none does.
9. No link from my protected folders to a folder that holds all the runs goes unmentioned.
10. If I'm warned about protection, a report with a plan says so too, and so does any report on a list.
11. A list only passes, and paths are only printed, if removing just those runs frees my target, touches no protected folder and breaks no link in one.
12. A list that I was given reads back as the very same runs, whatever their names.
13. If some further runs that I haven't struck out would make up a list's shortfall, I'm offered a top-up, and it has no run that it doesn't need. Every other rule for plans holds for top-ups too.
14. No top-up has a run that I struck out, and `--paths` never prints one.
15. A run that I struck out is still struck out in the topped-up list.
16. No plan, top-up or path has a run that protection needs at the survey's start or at its end.
17. A mistyped name after a minus sign is never silently dropped.
18. I'm never promised space that a run's read-only folder holds back.

## Other rules
- A run is a folder directly inside the surveyed one, even a hidden one or lost+found, and a plan removes whole runs.
- A file that a program has open counts as freed.
- Space is measured in the blocks that are allocated, so a sparse file counts for little, and folders count too.
- Files and links that lie beside the runs are never removed, so data with a hard link there isn't freed.
- A file that changes between the visits to two of its links is reported as linked from outside the runs. But one that had a single link when it was first visited counts for that run, even if it's linked or moved later in the survey.
- Nothing counts twice. If a folder, or a file that had one link, turns up again during the survey, the run where it turns up stays. So does a run where a new file has taken over the inode of one that was counted.
- A run stays if it's in a protected folder, has one in it, or is on the path that `--protect` was given.
- A run stays if a protected link passes through it, even on the way to somewhere else, and even if the link dangles.
- Protection keeps a run by its name, even if nothing had that name just then. It also keeps any run in which the scan finds a needed folder's inode, so one may stay because an inode was reused during the survey.
- A run that protection needs is given the first reason that protection found, and no other, unless the run is itself a mount point.
- Protection is read before the runs and again after them, and an error at either time stops the survey. The warnings are printed after the second reading, and one that both readings have is given once.
- Links in a folder that a protected link leads to are kept working too. What can't be read or checked there gets a warning and doesn't stop the survey, so a plan may break it. A link there that can't be examined to its end keeps the runs that it passes through up to that point.
- But the surveyed folder, or one above it, isn't read for a link's sake. Each link that leads to one gets one warning, whether it's in a protected folder or in one that a protected link leads to. These come after the other warnings about protection, in the byte order of the links' real paths.
- Such a folder is known by its real path. So a bind mount of one is read like any other folder that a link leads to, and every run stays, with no warning.
- A report that has a plan, or is on a list, repeats the warnings about protection, in the same words and order, in a section just before its last line. That stops at five unless `--all` is given, while standard error has them all. A warning about costs isn't repeated.
- A warning about protection doesn't fail a list, since a busy folder would then block every removal.
- A link through /proc/self/root or /proc/self/cwd is followed, and /proc/self is the survey's own process. One that reaches a folder by any other link in /proc, such as /proc/PID/root, can't be examined, which is an error in a protected folder. One that reaches an open file, as /dev/stdout does, keeps no run.
- There are no plans, only an error, if a protected folder is missing, can't be read in full, or has a link that can't be examined to its end.
- If names are added, removed or moved in a protected folder, or one that it leads to, while those are being read, they're read again. If they change three times running, there's a warning that a link may have been missed, and the survey goes on.
- A link to a folder that holds all the runs is named as it was last found, even if it has gone by the survey's end. If the folders never stopped changing, it may be named by each path that it was found at.
- A plan may break a symbolic link that isn't protected.
- A run stays if part of it can't be read, or if it is or contains a mount point.
- Of a run's read-only folders, and the other reasons that the scan finds in it, the first is given. The scan goes through each folder in the byte order of its names. Having no cost or being struck out comes after those.
- A run with no cost stays, unless there's a default cost. With no costs at all, every run costs 1.
- A cost for a name that isn't a run gets a warning. Two costs for one run are an error.
- Plans are listed cheapest first, and the same survey always gets the same plans.
- Each new plan spares a quarter of the runs of every plan found before it, or at least one run if the search finds no such plan.
- A run frees "next to nothing" alone if that's under a tenth of what it holds.
- The report has a caution on btrfs, ZFS, XFS and bcachefs, where blocks can be shared without hard links.
- Names are quoted as bash would read them.
- A line of a list names a run only if it's spelled just as the report spells it. So `old run`, `'a'` and `a/` aren't the runs `'old run'` and `a`. A `#` begins a comment only at the start of a line, after any spaces. A byte order mark at the start of the file is ignored.
- A minus sign before a run's name, with any spaces or tabs between them, strikes that run out, unless the whole line is a run's name. Before anything else it makes a bad line.
- Any line under "These can't be removed" is a bad line. So `-a` stops `--list` if it names a run `-a` that stays. That's said whenever there's such a line, even if there's no such top-up. Only the ASCII `-` is a minus sign.
- For that check, a struck-out run stays, as one with no cost does, but it isn't protected. Striking it out, even twice, doesn't fail the list or add a section to the report.
- A line that lists a struck-out run, before or after it's struck out, can't be removed because "it's struck out". A run that stays anyway keeps its usual reason.
- With `--check`, `--list N` ends with a line for each struck-out run, even one that stays anyway, in table order. It's written as `-a`, or as `- a` if `-a` is a run.
- "These can't be removed" is never cut short. A line there that isn't a run gets no quotes added, and each byte of it that's unsafe to print is written as `\xhh`. The reasons aren't lined up if one line is too long to be any run's name.
- The runs that a list could spare go costliest first, then in table order. They're shown even if a bad line fails the list.
- A list with no runs falls short by the whole target, so its top-ups are the usual plans.
- A top-up is explained as if the listed runs were gone, but it may name a shared file by its path in one of them.
- The notes on a search that gave up and on protection say "plan" in a report on a list too. Only the last line says "top-up".
- `--list N` doesn't raise `--plans`. Any number that the report doesn't have, even 0, prints nothing and exits with 1. With `--check`, that's so for a list that passes, since it has no top-ups.
