#!/bin/sh
# Runs the built program, $PROGRAM, on real files. It starts in an empty folder.
set -eu

mkdir -p runs/a runs/b
head -c 4M /dev/urandom > runs/a/winds
ln runs/a/winds runs/b/winds
truncate -s 1G runs/b/sparse

# The shared file counts once, and the sparse one takes no room.
"$PROGRAM" runs > out
grep -F 'Found 2 runs, holding 4.0 MiB.' out
