# Reviews

## 2027-01-09, after the ticket on striking runs out

**No bug was found.**

### What I tried
- **Lists:** 5,000 random surveys with struck-out runs, against a model of my own. The 3,000 small ones were also compared with every set of runs, then topped up and given to `--paths`. Also README.md's walk-through, and the program piped into itself.
- **Names:** 1,774 odd ones, with control characters, invisible marks, bad UTF-8 and minus signs, through the report, bash, `--list`, striking out and `--paths`.
- **Protection:** 1,500 random trees of symbolic links with odd names, against what the kernel could still reach. Also 200 surveys while folders were being moved: nothing counted twice, and no link was missed without a warning.
- **Space:** the promise against what ext4 gave back, for runs of up to 20,000 files with ACLs or extended attributes. It was right to the byte.
- **Size:** 100,000 runs took under 5 s, even with some 11,000 struck out. A chain of 1,000 snapshots took 4 s. On a hard survey, each further plan takes about a second.
- **Odd input:** targets, costs, CSV files and paths, an empty folder, an empty list, and a full disk for the output.
- **Not tried:** real mounts, reflinks, network disks and permission errors, since I may not mount or change user here.

### Gaps for the owner to decide
I saw each of these, and each could hurt a user. They go worst first.

1. **A mistyped strike-out is lost when the list is topped up.** With runs `a`, `b` and `old run` of 1 MiB each, take a list with the lines `a`, `-b` and `-old run` (no quotes). `-t 2M --check list --list 1 > agreed` exits with 0, and writes `a`, `'old run'` and `-b`. That list passes, and `--paths` prints the run that was meant to be kept. The only sign is "it isn't a run" in the first report, on standard error. `-b # Ann needs it` is a bad line too. Should `--list` keep such a line, or refuse?
2. **With runs named both `a` and `-a`, the line `-a` lists the run `-a`.** A list of just that line passes, and `--paths` prints `-a`. With a larger target, the top-up has `a`. This is NOTES.md's open question.
3. **Strike-outs can be lost by the way the command is typed.** `--check list --list 1 > list` empties the list, as README.md warns. It then exits with 0 and writes plan 1, which had the struck-out run. And `--check keep --check list` ignores `keep` without a word, so `a` is listed and passes though `keep` has `-a`.
4. **Some space that's promised won't come back.** A file that a program has open counts as freed, as NOTES.md says. So does one that can't be removed, after `chattr +i`, which no page mentions. The survey offered that run with no warning, and `rm` failed on the file.
5. **A hidden folder or lost+found is a run like any other.** With no costs file, `--list 1` gave `.snapshot`, `a` and `lost+found`.
6. **A cost under the wrong name falls back to the default.** With the row `runs/a,900` and `--default-cost 1`, plan 1 removes `a` at a cost of 1. The warning is on standard error alone, so a saved report doesn't have it.
7. **A topped-up list may remove a run for nothing.** README.md's walk-through removes gale-a to gain 4 KiB, though spill is enough alone. Its last step says "You could spare" gale-a, but the same command goes on to `rm`.

Two more are as the ticket asks. A list that breaks a struck-out run's symbolic link passes with no warning. And a list passes, and prints its paths, despite a warning about protection. That warning can be real: while a protected subfolder was renamed every 15 ms or so, 122 of 200 surveys missed its link.

## 2027-01-09, a second look, where the review above didn't go

**One bug was found.**

### Bug: a protected run that's replaced during the survey is offered for removal
So is a run that a protected link needs. There's no warning, and `--paths` hands the run to `rm -rf`.

**Input.** `big` only makes the survey last about half a second, as any large folder of runs would. Meanwhile `case` is replaced by a copy of itself, as when it's restored or a new version is moved into place.

    mkdir -p runs/big runs/case runs/tides
    (cd runs/big && seq 300000 | xargs touch)
    head -c 1M /dev/urandom | tee runs/case/f > runs/tides/f
    ln -s ../tides/f runs/case/in
    replace() { sleep 0.1; cp -a runs/$1 copy; rm -r runs/$1; mv copy runs/$1; }

    replace case & make-room runs -t 1M -p runs/case; wait

    echo case > list
    replace case & make-room runs -t 1M -p runs/case --check list --paths; wait

**The right answer.** `case` stays, so no plan has it, the list fails and no path is printed. An error would be safe too. SPEC.md says "No plan includes a protected folder or breaks a symbolic link from one", and so do rules 2, 3 and 11 in NOTES.md. README.md's "the plans are for the disk as it was during the survey" doesn't excuse it, since `runs/case` is protected both before and after the change. On a quiet disk, either side of the change, the list fails.

**What the program did.** `case` wasn't under "Runs that stay", and plan 1 was to remove it. The check said "The list passes", printed the path of `runs/case` and exited with 0, in 10 tries out of 10.
- With `replace tides`, and `tides` in the list, it did the same for `tides`, also 10 out of 10. Removing that run breaks the protected link `runs/case/in`.
- It also happens if the two folders are swapped in one step (`RENAME_EXCHANGE`), so that `runs/case` is never missing.

### What else I tried
- **Permissions,** as the same user but without root's right to ignore them: 18 layouts of runs, protected folders and linked folders that can't be read, searched or written. What couldn't be read gave a run that stays, a warning or an error, as NOTES.md says.
- **Failing disks:** 2,580 surveys on a real disk, each with one system call made to fail by strace, with 12 errors such as EIO and ESTALE. There was no panic, and no unsafe plan without a warning. Also a kernel without `openat2`, and folder listings that don't give each entry's kind.
- **The search:** 400 small surveys with ties, free runs and huge costs. With `--plans 1000`, each offered just the sets that have no run to spare, and the report didn't depend on the order in which files were made. On 30 surveys of up to 1,100 runs with a known answer, plan 1 was the cheapest in 29, and within 0.1% in the other, which said that a cheaper plan may exist.
- **Size:** a run 20,000 folders deep took 1 s, and 300,000 protected links took 4 s.
- **Input:** 17 odd CSV files, 19 targets, options that are empty or repeated, and folders named through `link/..`, /proc and /dev/fd.
- **Still not tried:** real mounts, reflinks, network disks and other users' files.

### More gaps for the owner to decide
I saw each of these. They go worst first.

1. **A protected link that's made during the survey can be missed, with no warning.** In the layout above, I made `runs/case/in` only after 0.1 s. The list `tides` passed, and its path was printed. README.md says to survey again if a protected folder has changed, but its step 5 goes straight on to `rm`, and nothing tells the analyst of the change.
2. **A read-only run counts as removable, so its partner can be lost for nothing.** Let `a` and `b` share a file of 1 MiB, and `chmod a-w runs/b`, as one might for a finished run. The list `a`, `b` passes for `-t 1M`. Step 5 then removes `a`, fails on `b`, and leaves the shared file on the disk. This is like gap 4 above, but far more common than `chattr +i`.
3. **With `--costs` given twice, the first file is ignored without a word.** With `a,900` in the first, and `--default-cost 1`, plan 1 removed `a` at a cost of 1.
4. **One warning can crowd the others out of the report.** Five protected links to one unreadable folder give the very same line five times. A sixth warning, on a link to a folder that holds all the runs, is then only "and 1 more". Standard error still has it.
5. **`--all` grows with the square of the runs that share a file.** With one input in each of 10,000 runs, it took 16 s and over 2 GB of memory, and printed 763 MiB. Without `--all` it took 1 s.
6. **The survey updates the access times of the folders that it reads,** as `du` does, though rule 5 says that it changes nothing. That matters if old runs are judged or purged by those times.
