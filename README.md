# make-room

Finds cheap sets of old runs whose removal would free the space that you need, on Linux. Runs that share inputs through hard links often free nothing one at a time, so it looks for the combinations that do. It only reports, and deletes nothing.

## Running it

Build it with `stet build -o tmp/make-room`. Then try it on a few made-up runs:

    mkdir -p tmp/demo && cd tmp/demo
    mkdir -p runs/case-41 runs/gale-a runs/gale-b runs/spill runs/tides
    head -c 40M /dev/urandom > runs/gale-a/winds.nc
    ln runs/gale-a/winds.nc runs/gale-b/
    head -c 50M /dev/urandom > runs/spill/tracks.nc
    head -c 60M /dev/urandom > runs/tides/tides.nc
    ln -s ../tides/tides.nc runs/case-41/
    printf 'run,cost\ngale-a,2\ngale-b,3\nspill,9\ntides,1\n' > costs.csv
    ../make-room runs --target 40M --protect runs/case-41 --costs costs.csv

It prints:

    Found 5 runs, holding 150.0 MiB. At most 90.0 MiB can be freed, and the target is 40.0 MiB.

    Runs that stay:
      case-41  runs/case-41 is protected
      tides    the symbolic link …/runs/case-41/tides.nc needs it

    Removing one of these alone would free next to nothing:
      gale-a  frees 4.0 KiB of 40.0 MiB  40.0 MiB is also held by gale-b: gale-a/winds.nc
      gale-b  frees 4.0 KiB of 40.0 MiB  40.0 MiB is also held by gale-a: gale-a/winds.nc

    Plan 1: remove 2 runs at a cost of 5, to free 40.0 MiB (41,951,232 bytes)
      Run     Cost     Holds  Frees alone
      gale-a     2  40.0 MiB      4.0 KiB
      gale-b     3  40.0 MiB      4.0 KiB
      40.0 MiB only comes back in combination:
        40.0 MiB  held by gale-a, gale-b: gale-a/winds.nc

    Plan 2: remove 1 run at a cost of 9, to free 50.0 MiB (52,432,896 bytes)
      Run    Cost     Holds  Frees alone
      spill     9  50.0 MiB     50.0 MiB

    No plan costs less than plan 1. Nothing was deleted.

Each folder directly inside the one that you name is a run.

| Option | Meaning |
|-|-|
| `-t`, `--target SIZE` | The space to free, such as `500G` or `1.5T`. Units are powers of 1,024. |
| `-p`, `--protect FOLDER` | A folder to keep, along with what its symbolic links need, as far as [protection goes](#where-protection-stops). It can be anywhere. Repeat the option for more. |
| `--costs FILE` | A CSV file with the columns `run` and `cost`. Costs are whole numbers from 0, in any unit. Without it, every run costs 1. |
| `--default-cost N` | The cost of a run that isn't listed. Without it, such a run stays. |
| `--plans N` | How many plans to offer, if there are that many. The default is 3. If the search gives up before it has them all, the report says so. |
| `--all` | Give every explanation in full, and not just the first five of each kind. |
| `--list N` | Print plan N as a [list](#from-survey-to-removal). With `--check`, print the list's usable runs and top-up N as one list, and then the runs that it strikes out. |
| `--check FILE` | Judge this list, in place of offering plans. |
| `--paths` | With `--check`, and without `--list`, print each run's real path, ended by a zero byte, but only if the list passes. |

Giving any option but `--protect` twice is an error.

It exits with 0 if there's a plan, 1 if the target is out of reach, and 2 for an error. With `--check`, 0 means that the list passes and 1 that it fails. With `--list`, they mean that a list was printed, or that none was. With `--list` or `--paths`, the report goes to standard error.

A million links in 2,000 runs took from 4 to 9 seconds and from 65 to 100 MB, on two made-up trees with a warm cache.

A run stays if protection needs it either when the survey begins or once all the runs have been read, however often it's replaced between. Protection's errors and warnings cover both moments. **Later changes aren't seen,** so survey again if the runs or the protected folders have changed.

A run also stays if it is, or has, a read-only folder: one that isn't empty and lacks its owner's write permission, whoever runs the survey. Read-only files and empty read-only folders keep no run, since `rm` removes those. **Nothing else about your right to remove a run is checked,** such as owners, `chattr +i` or the surveyed folder's own permissions.

Space stays in use while a program has the file open, or a snapshot or a reflink copy shares its blocks. The survey can't see those.

## From survey to removal

This goes on with the same made-up runs. Give every step the same options, since a list has only names, and doesn't remember what you protected.

    room() { ../make-room runs --target 40M --protect runs/case-41 --costs costs.csv "$@"; }

**1. Take a plan away** as a list.

    room --list 1 > list

**2. Edit it.** A list has a run on each line, named exactly as the report writes it, quotes included, as in `'old run'`. Spaces, tabs and carriage returns around a line are ignored, and so are blank lines, repeats and lines that begin with `#`.

A minus sign before a run's name strikes that run out, as in `-gale-b` or `-'old run'`, and spaces or tabs may follow the sign. Say that a colleague wants to keep gale-b:

    sed -i 's/^gale-b$/-gale-b/' list

When this list is checked, gale-b stays, just as a run with no cost does, so no top-up has it. A run that you only delete from the list, or comment out, may come back in a top-up. **A struck-out run isn't protected, so its symbolic links may still break.** Use `--protect` to keep those working.

A line that is a run's own name always lists that run. So if you have runs named both `a` and `-a`, strike out `a` with a space, as `- a`.

**3. Check what's left.** This surveys the disk afresh. The list passes if every line either strikes out a run or names one that doesn't stay, and the named runs together free the target. So it fails if a run is both listed and struck out, or if a minus sign is before anything but a run's name.

    room --check list

It prints:

    Found 5 runs, holding 150.0 MiB. At most 50.0 MiB can be freed, and the target is 40.0 MiB.

    Your list: remove 1 run at a cost of 2, to free 4.0 KiB (4,096 bytes)
      Run     Cost     Holds  Frees alone
      gale-a     2  40.0 MiB      4.0 KiB
      40.0 MiB of what these runs hold stays on the disk:
        40.0 MiB  also held by gale-b (stays): gale-a/winds.nc

    Top-up 1: remove 1 run at a cost of 9, to free 50.0 MiB (52,432,896 bytes)
      Run    Cost     Holds  Frees alone
      spill     9  50.0 MiB     50.0 MiB

    The list fails. It's 40.0 MiB (41,938,944 bytes) short. No top-up costs less than top-up 1. Nothing was deleted.

The top-ups are the plans for the missing bytes, as if the listed runs were gone already. The report also names any lines that can't be removed, and any runs that you could spare.

**4. Top it up** if it falls short. This drops the comments and the bad lines, and ends with the struck-out runs, so that the next check knows of them too. But if a bad line begins with a minus sign, it prints no list, says so and exits with 1, since the top-up could have the run that you meant to keep. Write to a new file, or the shell will empty the list before it's read.

    room --check list --list 1 > agreed

**5. Check it again and remove the runs,** in one go, so that the disk has little time to change. If the list fails, no paths are printed. Read any [warning about protection](#where-protection-stops) first, since it doesn't fail a list. Only `rm` deletes anything here, and it can't be undone.

    room --check agreed --paths > paths && xargs -0 rm -rf -- < paths

## Where protection stops

The links in a folder that a protected link leads to are protected too. But if a link leads to the surveyed folder or to one above it, that folder isn't read, since it may be the whole machine. The link itself keeps working, but what you reach through it isn't protected.

Say that `data/runs/case` has the link `data -> ../..`, and reads `data/current/winds` through it, which is a link into run a. With only `-p data/runs/case`, a plan may remove a, and you're warned:

    make-room: warning: …/data/runs/case/data leads to a folder that holds all the runs, so protect what you use through it

**Protect each folder that you use through such a link,** here by adding `-p data/current`. The warning is still given, since the survey can't tell what else you use. Or link straight to what the case needs, as in `in -> ../../current`, which keeps run a and gets no warning.

There's also a warning if a folder that a protected link leads to "wasn't fully checked", or if a folder "kept changing" while it was read. A plan may break a link there, so make it readable or wait until it's quiet, and survey again.

Standard error has all of these warnings. A report with a plan, and any report on a list, repeats them just before its last line, under "A plan may break something that a protected folder uses". It lists the first five, or all of them with `--all`.

## What's proved

The proofs cover what the survey decides from what it has read. Reading the disk and your files, and printing the answer, are [only tested](#whats-only-tested). **That includes the text that `--list` and `--paths` print.** The proofs say nothing of a survey that stops with an error or a panic.

A run "stays" if the survey has ruled out removing it, as for one that's protected or has no cost.

- **Space.** A file with several hard links counts as freed exactly when the survey found them all, the file didn't change meanwhile, and the plan removes every run that they're in. A file that had one link when it was first seen counts as freed with its run.
- **Protection.** A run stays if it is, or contains, a folder that the survey saw in a protected folder or on the way along a protected link. That holds even if the link can't be followed to its end. Protection is read both before and after the runs, and what either reading needs stays, including any run with a name that it noted. That it notes the right names, which is what keeps a replaced run, is only tested. No plan has a run that stays.
- **Warnings.** If either reading finds that a protected link leads to a folder that holds all the runs, there's a warning. One case is only tested: a reading during which the protected folders changed and then settled. If there's any warning about protection, a report with a plan or on a list has the heading "A plan may break something that a protected folder uses".
- **There's a plan** whenever the runs that don't stay could reach the target, however early the search stops.
- **Costs.** A plan's cost is the sum of its runs' costs, and the plans are in order, cheapest first.
- **"No plan costs less than plan 1"** is only said when no set of runs that don't stay reaches the target for less.
- **A list passes** exactly when each line that was read either strikes out a run or names one that doesn't stay, and the named runs free the target. Without `--list`, the exit code is 0 only for a list that passes. A run only counts as listed if a line has its name as the report spells it. The list's cost, the space that it frees, its shortfall and which runs it could spare are right.
- **Striking out.** A line that's a minus sign and a run's name strikes that run out, unless the whole line is another run's name. A struck-out run stays, so it's in no top-up and doesn't count as listed. If it stayed anyway it keeps its reason, and the other runs are unchanged. A topped-up list is only made if each line that begins with a minus sign strikes out a run or lists one, and those runs are all chosen for it. That they read back the same from its text is only tested.
- **`--paths`** prints paths only for a list that passes, and the runs chosen for printing are just the listed ones. That each printed path is the right one for its run is only tested.
- **There's a top-up** whenever further runs that don't stay could make up the shortfall. The space that it frees is just what it adds to the list. The rules above on protection, costs and "No plan costs less" hold for top-ups too.
- **The program changes no file.** It can only read them.

## What's checked in every survey

Every plan frees at least the target, has no run that it doesn't need, and has the right figure for what it frees. The same goes for a top-up and the shortfall. A proved check tests each one before it's offered. If one failed, the program would panic before it printed any plan. That none ever fails is only tested.

## What's only tested

- **Looking at the disk:** that every protected folder is read and every link in it is followed, that everything in a run is counted just once and for the right run, that a link is followed as the kernel follows it, and that no run stays without need. test/carry_out_plans.py makes hundreds of random trees on a real disk, with links that go through /proc too. It asks the kernel which runs are needed, compares the plans with every set of the rest, carries one out, and checks the space freed to the byte and that every protected link still works. test/random_changes.py replaces runs and changes links during surveys, and asks the kernel what was needed at each end, and test/changes.py tries particular changes. Mount points, unreadable folders and things that are renamed during the survey are tested only on a simulated disk.
- **That a read-only folder keeps its run.** Random trees are surveyed on a simulated disk, and each run has to stay just when its owner then fails to remove it.
- **The rest of the warnings:** telling which folders hold all the runs, that no other link gets that warning, that none is doubled, the words and their order, that they reach standard error, and the lines under the report's heading. test/carry_out_plans.py checks those for such links on a real disk.
- **Reading the options and the costs,** rejecting a repeated option, giving each run its cost, and keeping a run that has none.
- **Writing and reading lists:** that every line of your file is read, that no run is struck out by mistake, and that no two runs are spelled alike. Also that `--list` prints the right runs and strike-outs, that they read back the same whatever their names, and that `--paths` prints the right paths. test/lists.py tries odd names on a real disk. test/carry_out_lists.py checks random lists against every set of runs, tops them up, removes the paths that are printed, and checks the space and the protected links.
- **That plans and top-ups differ, and are cheap** where the report's last line doesn't promise it, that none is missing unless the report says so, and that the search ends. Small surveys are compared with trying every set of runs, and some of hundreds of runs with an exact method. On a large survey the search may stop early, and the report then says that a cheaper plan may exist.
- **The printed report** and its explanations.

## The code

In src/, `reading` and `route` find what the protected folders need, `protection` makes those runs stay, `scan` walks the runs and remembers what it has seen in an `inode_set`, and `ledger` groups their data. `search` proposes sets of runs, by way of `peel`, `improve` and `branch`, whose bound is in `shares`. `plan` checks them, and `report` words them. `run_list` writes and reads lists and makes the runs that they strike out stay, and `check` judges one and finds its top-ups.
