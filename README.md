# make-room

make-room helps you to choose which old simulation runs to remove when a Linux disk is short of space. You give it a folder of runs, the space that you need, the folders to protect and a rough cost for losing each run. It offers several plans, cheapest first, and each is a set of whole runs whose removal would free that space.

Runs that share inputs through hard links often free nothing one at a time, so it looks for the combinations that do. It only reports, and deletes nothing. Read its [limits](#limits) before you remove anything.

## Getting plans

From the top of this project, build the program and try it on a few made-up runs:

    stet build -o tmp/make-room
    mkdir -p tmp/demo && cd tmp/demo
    mkdir -p runs/case-41 runs/gale-a runs/gale-b runs/spill runs/tides
    head -c 40M /dev/urandom > runs/gale-a/winds.nc
    ln runs/gale-a/winds.nc runs/gale-b/
    head -c 50M /dev/urandom > runs/spill/tracks.nc
    head -c 60M /dev/urandom > runs/tides/tides.nc
    ln -s ../tides/tides.nc runs/case-41/
    printf 'run,cost\ngale-a,2\ngale-b,3\nspill,9\ntides,1\n' > costs.csv
    ../make-room runs --target 40M --protect runs/case-41 --costs costs.csv

It prints this, with your own path in place of `…`. The byte counts can differ a little on another disk.

    Found 5 runs, holding 150.0 MiB. At most 90.0 MiB can be freed, and the target is 40.0 MiB.

    Runs that stay:
      case-41  runs/case-41 is protected
      tides    the symbolic link …/runs/case-41/tides.nc needs it

    Removing one of these alone would free next to nothing:
      gale-a  frees 4.0 KiB of 40.0 MiB  40.0 MiB is also held by gale-b: gale-a/winds.nc
      gale-b  frees 4.0 KiB of 40.0 MiB  40.0 MiB is also held by gale-a: gale-a/winds.nc

    Plan 1: remove 2 runs at a cost of 5, to free 40.0 MiB (41,951,232 bytes)
      Run     Cost     Holds  Frees alone
      gale-a     2  40.0 MiB      4.0 KiB
      gale-b     3  40.0 MiB      4.0 KiB
      40.0 MiB only comes back in combination:
        40.0 MiB  held by gale-a, gale-b: gale-a/winds.nc

    Plan 2: remove 1 run at a cost of 9, to free 50.0 MiB (52,432,896 bytes)
      Run    Cost     Holds  Frees alone
      spill     9  50.0 MiB     50.0 MiB

    No plan costs less than plan 1. Nothing was deleted.

Each folder directly inside the one that you name is a run. A run *stays* if no plan may remove it. Here case-41 stays because it's protected, and tides stays because a symbolic link in case-41 needs it. A run also stays if it has no cost, or if it is or contains a read-only folder, which is one that isn't empty and lacks its owner's write permission.

| Option | Meaning |
|-|-|
| `-t`, `--target SIZE` | The space to free, such as `500G` or `1.5T`. Units are powers of 1,024. |
| `-p`, `--protect FOLDER` | A folder to keep, along with what its symbolic links need, as far as [protection goes](#where-protection-stops). It can be anywhere. Repeat the option for more. |
| `--costs FILE` | A CSV file with the columns `run` and `cost`. Costs are whole numbers from 0, in any unit. Without it, every run costs 1. |
| `--default-cost N` | The cost of a run that isn't listed. Without it, such a run stays. |
| `--plans N` | How many plans to offer, if there are that many. The default is 3. If the search gives up before it has them all, the report says so. |
| `--all` | Give every explanation in full, and not just the first five of each kind. |
| `--list N` | Print plan N as a [list](#from-survey-to-removal). With `--check`, print the list's usable runs and top-up N as one list, and then the runs that it strikes out. |
| `--check FILE` | Judge this list, in place of offering plans. |
| `--paths` | With `--check`, and without `--list`, print each run's real path, ended by a zero byte, but only if the list passes. |

Giving any option but `--protect` twice is an error.

The program exits with 0 if there's a plan, 1 if the target is out of reach, and 2 for an error. With `--check`, 0 means that the list passes and 1 that it fails. With `--list`, they mean that a list was printed, or that none was. With `--list` or `--paths`, the report goes to standard error.

## From survey to removal

This goes on with the same made-up runs. Give every step the same options, since a list has only names, and doesn't remember what you protected.

    room() { ../make-room runs --target 40M --protect runs/case-41 --costs costs.csv "$@"; }

**1. Take a plan away** as a list.

    room --list 1 > list

**2. Edit it.** A list has a run on each line, named exactly as the report writes it, quotes included, as in `'old run'`. Spaces, tabs and carriage returns around a line are ignored, and so are blank lines, repeats and lines that begin with `#`.

A minus sign before a run's name strikes that run out, as in `-gale-b` or `-'old run'`, and spaces or tabs may follow the sign. Say that a colleague wants to keep gale-b:

    sed -i 's/^gale-b$/-gale-b/' list

When this list is checked, gale-b stays, just as a run with no cost does, so no top-up has it. A run that you only delete from the list, or comment out, may come back in a top-up.

A line that is a run's own name always lists that run. So if you have runs named both `a` and `-a`, strike out `a` with a space, as `- a`.

**3. Check what's left.** This surveys the disk afresh. The list passes if every line either strikes out a run or names one that doesn't stay, and the named runs together free the target. So it fails if a run is both listed and struck out, or if a minus sign is before anything but a run's name.

    room --check list

It prints:

    Found 5 runs, holding 150.0 MiB. At most 50.0 MiB can be freed, and the target is 40.0 MiB.

    Your list: remove 1 run at a cost of 2, to free 4.0 KiB (4,096 bytes)
      Run     Cost     Holds  Frees alone
      gale-a     2  40.0 MiB      4.0 KiB
      40.0 MiB of what these runs hold stays on the disk:
        40.0 MiB  also held by gale-b (stays): gale-a/winds.nc

    Top-up 1: remove 1 run at a cost of 9, to free 50.0 MiB (52,432,896 bytes)
      Run    Cost     Holds  Frees alone
      spill     9  50.0 MiB     50.0 MiB

    The list fails. It's 40.0 MiB (41,938,944 bytes) short. No top-up costs less than top-up 1. Nothing was deleted.

The top-ups are the plans for the missing bytes, as if the listed runs were gone already. The report also names any runs that you could spare. It puts any *bad lines*, which are those that fail the list, under "These can't be removed".

**4. Top it up** if it falls short. This drops the comments and the bad lines, and ends with the struck-out runs, so that the next check knows of them too. But if a bad line begins with a minus sign, it prints no list, says so and exits with 1, since the top-up could have the run that you meant to keep. Write to a new file, or the shell will empty the list before it's read.

    room --check list --list 1 > agreed

**5. Check it again and remove the runs,** in one go, so that the disk has little time to change. If the list fails, no paths are printed. Read any [warning about protection](#where-protection-stops) first. Only `rm` deletes anything here, and it can't be undone.

    room --check agreed --paths > paths && xargs -0 rm -rf -- < paths

## Limits

### What the survey can't see

- **It doesn't see later changes,** so survey again if the runs or the protected folders have changed. It looks at the protected folders twice, when it begins and once it has been through all the runs. A run stays if they need it at either time, however often it's replaced in between, and errors and warnings cover both times.
- **Some space may not come back.** It stays in use while a program has the file open, or while a snapshot or a reflink copy shares its blocks. A file that had one hard link when the survey saw it counts as freed with its run, even if it's linked or moved afterwards.
- **It checks nothing about your right to remove a run but read-only folders,** and it judges those alike whoever runs it. So it doesn't check owners, `chattr +i` or the permissions of the folder of runs itself. Read-only files and empty read-only folders don't make a run stay, since `rm` removes those.
- Reading a folder may update its access time.

### Runs, costs and plans

- Hidden folders and lost+found are runs like any others.
- A cost under a wrong name is only warned of on standard error. The real run then gets the default cost, or stays if there's none.
- A plan may break a symbolic link that isn't protected.
- On a large survey the search may stop early. The report then says that a cheaper plan may exist, or that there may be other plans.
- The output of `--all` can be huge when thousands of runs share a file.
- A million links in 2,000 runs took from 4 to 9 seconds and from 65 to 100 MB, on two made-up trees with a warm cache.

### Lists

- A list has only names, so it protects nothing unless you give the same options each time.
- **A struck-out run isn't protected, so its symbolic links may still break.** Use `--protect` to keep those working.
- **The line `'-old run'` strikes nothing out,** and nor does a name after any dash but the plain `-`. A top-up drops such a line, and may then have that very run.
- A topped-up list may have a run to spare, as gale-a is in the example.
- A warning about protection doesn't fail a list, since a busy folder would then block every removal.

### Where protection stops

The links in a folder that a protected link leads to are protected too. But if a link leads to the surveyed folder or to one above it, that folder isn't read, since it may be the whole machine. The link itself keeps working, but what you reach through it isn't protected.

Say that `data/runs/case` has the link `data -> ../..`, and reads `data/current/winds` through it, which is a link into run a. With only `-p data/runs/case`, a plan may remove a, and you're warned:

    make-room: warning: …/data/runs/case/data leads to a folder that holds all the runs, so protect what you use through it

**Protect each folder that you use through such a link,** here by adding `-p data/current`. The warning is still given, since the survey can't tell what else you use. Or link straight to what the case needs, as in `in -> ../../current`, which keeps run a and gets no warning.

There's also a warning if a folder that a protected link leads to "wasn't fully checked", or if a folder "kept changing" while it was read. A plan may break a link there, so make it readable or wait until it's quiet, and survey again.

Standard error has all of these warnings. A report with a plan, and any report on a list, repeats them just before its last line, under "A plan may break something that a protected folder uses". It lists the first five, or all of them with `--all`. One repeated warning can fill those five lines.

## What's proved

The compiler has proved the statements below for every input. They're about what the survey decides from what it has seen. Looking at the disk, reading your files and printing the answer are [only tested](#whats-only-tested), **and that includes the text that `--list` and `--paths` print.** The proofs say nothing of a survey that stops with an error or a crash.

**The program changes no file.** It can only read them.

### Plans

- A file with several hard links counts as freed exactly when the survey found all of its links, the file didn't change meanwhile, and the plan removes every run that they're in. A file that had one link when it was first seen counts as freed with its run.
- No plan has a run that stays.
- If the runs that don't stay could reach the target, there's a plan, however early the search stops.
- A plan's cost is the sum of its runs' costs, and the cheapest plan comes first.
- The report only says "No plan costs less than plan 1" if no set of runs that don't stay reaches the target for less.

### Protection

- The survey looks at the protected folders both before and after it goes through the runs. A run stays if it is or contains a folder that was seen, at either time, in a protected folder or on the way along a protected link. That holds even for a link that can't be followed to its end.
- A run also stays if the survey found that protection needs its name. This is what saves a run that's replaced during the survey, but finding the right names is only tested.
- You're warned if the survey finds a protected link that leads to a folder holding all the runs. This is only tested if the protected folders changed while it was looking at them, and then settled.
- If there's any warning about protection, a report with a plan or on a list has the heading "A plan may break something that a protected folder uses".

### Lists

- A list passes exactly when each line that was read either strikes out a run or names one that doesn't stay, and the named runs free the target. Without `--list`, the exit code is 0 only for a list that passes.
- A run only counts as listed if a line has its name as the report spells it.
- The list's cost, the space that it frees, its shortfall and the runs that it could spare are worked out correctly.
- A line with a minus sign and a run's name strikes that run out, unless the whole line is another run's name. That run stays, so it's in no top-up and doesn't count as listed. If it stayed anyway it keeps its reason, and the other runs are unchanged.
- If further runs that don't stay could make up a shortfall, there's a top-up. The space that it frees is just what it adds to the list. What's said above of protection, costs and "No plan costs less" holds for top-ups too.
- A topped-up list is only made if each line that begins with a minus sign strikes out a run or lists one. All of those runs are chosen for the new list.
- `--paths` only prints paths for a list that passes, and the runs that it chooses to print are just the listed ones.

## What's checked in every survey

Every plan frees at least the target, has no run that it doesn't need, and has the right figure for what it frees. The same goes for a top-up and the shortfall. A proved check tests each one before it's offered, and if one failed, the program would crash before it printed any plan. Only tests show that none does fail.

## What's only tested

- **Finding what's on the disk.** Tests check that every protected folder is read, that each link in it is followed as the kernel follows it, that everything in a run is counted once and for the right run, and that no run stays without need. They carry out plans on hundreds of random trees on a real disk, and check the space freed to the byte and that every protected link still works. They also replace runs and change links there during surveys. Mount points, unreadable folders and things that are renamed during a survey are tested only on a simulated disk.
- **Read-only folders.** Tests survey random trees on a simulated disk, and each run has to stay just when its owner then fails to remove it.
- **The details of warnings.** Tests check which folders count as holding all the runs, that no other link gets that warning, and that no link gets it twice. They also check the words and their order, both on standard error and in the report.
- **Options and costs.** Tests check that these are read correctly, that a repeated option is rejected, that each run gets its cost, and that a run with none stays.
- **The text of lists and paths.** Tests check that every line of your file is read, that no run is struck out by mistake, and that no two runs are spelled alike. They check that `--list` prints the right runs and strike-outs, that those read back the same whatever their names, and that `--paths` prints the right path for each run. On a real disk, they top up random lists, remove the printed paths, and check the space and the protected links.
- **How good the plans are.** Tests check that plans and top-ups differ from each other, that they're cheap even where the report doesn't promise it, that none is missing unless the report says so, and that the search ends. They compare small surveys with trying every set of runs, and some of hundreds of runs with an exact method.
- **The report.** Tests check its wording, its layout and its explanations.

## For programmers

Run `stet prove` for the proofs, and `stet test --scripts` for the tests. NOTES.md has the finer rules.

| In src/ | What it does |
|-|-|
| `main` | It reads the options and runs each step. The claims about the whole program are at its end. |
| `reading`, `route` | They find what the protected folders need, by following each link. |
| `scan`, `inode_set`, `mounts` | They walk the runs, and see that nothing is counted twice. |
| `ledger` | It groups the data by the runs that hold it. |
| `protection`, `costs`, `survey` | They decide which runs stay, and what each one costs. |
| `search` | It proposes sets of runs for a `problem`, by way of `peel`, `improve` and `branch`, whose bound is in `shares`. |
| `plan` | It checks each set before that's offered. |
| `run_list`, `check` | They read and write lists, judge one and find its top-ups. |
| `report`, `words` | They word the answer. |

The .tests files in src/ use a simulated disk, and those whose names begin with `main` run the whole program on it. The scripts in test/ run the built program on a real disk. Each begins by saying what it tries, and program.py, pausing.py and worlds.py are their helpers.
