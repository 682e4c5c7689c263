# Reviews

## 2027-01-09, after the ticket on striking runs out

**No bug was found.**

### What I tried
- **Lists:** 5,000 random surveys with struck-out runs, against a model of my own. The 3,000 small ones were also compared with every set of runs, then topped up and given to `--paths`. Also README.md's walk-through, and the program piped into itself.
- **Names:** 1,774 odd ones, with control characters, invisible marks, bad UTF-8 and minus signs, through the report, bash, `--list`, striking out and `--paths`.
- **Protection:** 1,500 random trees of symbolic links with odd names, against what the kernel could still reach. Also 200 surveys while folders were being moved: nothing counted twice, and no link was missed without a warning.
- **Space:** the promise against what ext4 gave back, for runs of up to 20,000 files with ACLs or extended attributes. It was right to the byte.
- **Size:** 100,000 runs took under 5 s, even with some 11,000 struck out. A chain of 1,000 snapshots took 4 s. On a hard survey, each further plan takes about a second.
- **Odd input:** targets, costs, CSV files and paths, an empty folder, an empty list, and a full disk for the output.
- **Not tried:** real mounts, reflinks, network disks and permission errors, since I may not mount or change user here.

### Gaps for the owner to decide
I saw each of these, and each could hurt a user. They go worst first.

1. **A mistyped strike-out is lost when the list is topped up.** With runs `a`, `b` and `old run` of 1 MiB each, take a list with the lines `a`, `-b` and `-old run` (no quotes). `-t 2M --check list --list 1 > agreed` exits with 0, and writes `a`, `'old run'` and `-b`. That list passes, and `--paths` prints the run that was meant to be kept. The only sign is "it isn't a run" in the first report, on standard error. `-b # Ann needs it` is a bad line too. Should `--list` keep such a line, or refuse?
2. **With runs named both `a` and `-a`, the line `-a` lists the run `-a`.** A list of just that line passes, and `--paths` prints `-a`. With a larger target, the top-up has `a`. This is NOTES.md's open question.
3. **Strike-outs can be lost by the way the command is typed.** `--check list --list 1 > list` empties the list, as README.md warns. It then exits with 0 and writes plan 1, which had the struck-out run. And `--check keep --check list` ignores `keep` without a word, so `a` is listed and passes though `keep` has `-a`.
4. **Some space that's promised won't come back.** A file that a program has open counts as freed, as NOTES.md says. So does one that can't be removed, after `chattr +i`, which no page mentions. The survey offered that run with no warning, and `rm` failed on the file.
5. **A hidden folder or lost+found is a run like any other.** With no costs file, `--list 1` gave `.snapshot`, `a` and `lost+found`.
6. **A cost under the wrong name falls back to the default.** With the row `runs/a,900` and `--default-cost 1`, plan 1 removes `a` at a cost of 1. The warning is on standard error alone, so a saved report doesn't have it.
7. **A topped-up list may remove a run for nothing.** README.md's walk-through removes gale-a to gain 4 KiB, though spill is enough alone. Its last step says "You could spare" gale-a, but the same command goes on to `rm`.

Two more are as the ticket asks. A list that breaks a struck-out run's symbolic link passes with no warning. And a list passes, and prints its paths, despite a warning about protection. That warning can be real: while a protected subfolder was renamed every 15 ms or so, 122 of 200 surveys missed its link.
