# make-room

Finds cheap sets of old runs whose removal would free the space that you need, on Linux. Runs that share inputs through hard links often free nothing one at a time, so it looks for the combinations that do. It only reports, and deletes nothing.

## Running it

Build it with `stet build -o tmp/make-room`. Then try it on a few made-up runs:

    mkdir -p tmp/demo && cd tmp/demo
    mkdir -p runs/case-41 runs/gale-a runs/gale-b runs/spill runs/tides
    head -c 40M /dev/urandom > runs/gale-a/winds.nc
    ln runs/gale-a/winds.nc runs/gale-b/
    head -c 50M /dev/urandom > runs/spill/tracks.nc
    head -c 60M /dev/urandom > runs/tides/tides.nc
    ln -s ../tides/tides.nc runs/case-41/
    printf 'run,cost\ngale-a,2\ngale-b,3\nspill,9\ntides,1\n' > costs.csv
    ../make-room runs --target 40M --protect runs/case-41 --costs costs.csv

It prints:

    Found 5 runs, holding 150.0 MiB. At most 90.0 MiB can be freed, and the target is 40.0 MiB.

    Runs that stay:
      case-41  runs/case-41 is protected
      tides    the symbolic link …/runs/case-41/tides.nc needs it

    Removing one of these alone would free next to nothing:
      gale-a  frees 4.0 KiB of 40.0 MiB  40.0 MiB is also held by gale-b: gale-a/winds.nc
      gale-b  frees 4.0 KiB of 40.0 MiB  40.0 MiB is also held by gale-a: gale-a/winds.nc

    Plan 1: remove 2 runs at a cost of 5, to free 40.0 MiB (41,951,232 bytes)
      Run     Cost     Holds  Frees alone
      gale-a     2  40.0 MiB      4.0 KiB
      gale-b     3  40.0 MiB      4.0 KiB
      40.0 MiB only comes back in combination:
        40.0 MiB  held by gale-a, gale-b: gale-a/winds.nc

    Plan 2: remove 1 run at a cost of 9, to free 50.0 MiB (52,432,896 bytes)
      Run    Cost     Holds  Frees alone
      spill     9  50.0 MiB     50.0 MiB

    No plan costs less than plan 1. Nothing was deleted.

Each folder directly inside the one that you name is a run.

| Option | Meaning |
|-|-|
| `-t`, `--target SIZE` | The space to free, such as `500G` or `1.5T`. Units are powers of 1,024. |
| `-p`, `--protect FOLDER` | A folder to keep, along with all that its symbolic links need. It can be anywhere. Repeat the option for more. |
| `--costs FILE` | A CSV file with the columns `run` and `cost`. Costs are whole numbers from 0, in any unit. Without it, every run costs 1. |
| `--default-cost N` | The cost of a run that isn't listed. Without it, such a run stays. |
| `--plans N` | How many plans to offer, if there are that many. The default is 3. |
| `--all` | Give every explanation in full, and not just the first five of each kind. |

It exits with 0 if there's a plan, 1 if the target is out of reach, and 2 for an error. A million links in 2,000 runs took about 4 seconds and 65 MB, with a warm cache.

The plans are for the disk as it was during the survey, so survey again if the runs have changed. Space also stays in use while a program has the file open, or a snapshot or a reflink copy shares its blocks. The survey can't see those.

## What's proved

- Given the links that the scan recorded, a file counts as freed exactly when all of its hard links were found, it didn't change between them, and the plan removes every run that they're in.
- A set of runs is accepted as a plan exactly when none is marked to stay and it frees at least the target. The amount that the plan carries is that count. Every plan from the search is checked in this way on every run of the program.
- The program can only read files.

## What's only tested

- Finding and recording the links and their sizes, and marking the runs that have to stay for a protected folder or its symbolic links. test/carry_out.py carries out plans on hundreds of random trees on a real disk, and checks the space freed to the byte, and that every protected link still works. Mount points and unreadable folders are tested only on a simulated disk.
- That a target within reach gets a plan, that no plan has a run to spare, and that plans are cheap and different. Small surveys are compared with trying every set of runs, and some of hundreds of runs with an exact method. On a large survey the search may stop early, and the report then says that a cheaper plan may exist.
- The printed report and its explanations.

## The code

In src/, `protection` and `route` find the folders that have to stay, `scan` walks the runs, and `ledger` groups their data. `search` proposes sets of runs, by way of `peel`, `improve` and `branch`. `plan` checks them, and `report` words them.
