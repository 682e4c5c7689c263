#!/bin/sh
# Runs the built program, $PROGRAM, on real files. It starts in an empty folder.
set -eu

mkdir -p runs/a runs/b runs/c
head -c 4M /dev/urandom > runs/a/winds
ln runs/a/winds runs/b/winds
truncate -s 1G runs/c/sparse

# The shared file counts once, and the sparse one takes no room.
"$PROGRAM" runs --target 4M > out
grep -F 'Found 3 runs, holding 4.0 MiB.' out
grep -F 'Plan 1: remove 2 runs at a cost of 2, to free 4.0 MiB' out
