#!/bin/bash
# Runs the built program, $PROGRAM, on real files. It starts in an empty folder.
set -eu

# Runs the program, saves what it prints in the file out, and checks its exit code.
survey() {
  local expected=$1 code=0
  shift
  "$PROGRAM" "$@" > out 2>&1 || code=$?
  [ "$code" = "$expected" ] || { echo "$*: expected exit code $expected, got $code"; cat out; exit 1; }
}

says() {
  grep -qF -- "$1" out || { echo "expected '$1' in:"; cat out; exit 1; }
}

mkdir -p runs/a runs/b runs/c case
head -c 4M /dev/urandom > runs/a/winds
ln runs/a/winds runs/b/winds
truncate -s 1G runs/c/sparse
mkfifo runs/c/pipe

# The shared file counts once, the sparse one takes no room, and the pipe isn't opened.
survey 0 runs --target 4M
says 'Found 3 runs, holding 4.0 MiB.'
says 'Plan 1: remove 2 runs at a cost of 2, to free 4.0 MiB'

# A read-only folder keeps its run, even for root, unless it's empty. A read-only file keeps none.
mkdir -p runs/b/empty runs/b/out
touch runs/b/out/log
chmod a-w runs/b/empty runs/b/out runs/b/winds
survey 1 runs --target 4M
says '  b  b/out is read-only'
chmod u+w runs/b/out
survey 0 runs --target 4M

# The folder may be named by a link, and the costs may come from a pipe.
ln -s runs shortcut
survey 0 shortcut --target 4M --costs <(printf 'run,cost\na,5\nb,6\n')
says 'at a cost of 11,'

# Links that lead to no stored data don't get in the way.
ln -s /dev/stdout case/log
ln -s loop case/loop
ln -s / case/root
ln -s /dev/fd case/descriptors
ln -s /proc/self/root case/root-again
survey 0 runs --target 4M --protect case

# A link that goes through /proc keeps its run, or else stops the survey.
for start in "/proc/self/root$PWD" /proc/self/cwd; do
  ln -sfn "$start/runs/a/winds" case/x
  survey 1 runs --target 4M --protect case
  says '/case/x needs it'
done
ln -sfn "/proc/$$/cwd/runs/a/winds" case/x
survey 2 runs --target 4M --protect case
says "can't tell what the protected folders need"
rm case/x

# In a folder that a protected link only leads to, such a link gets a warning.
mkdir current
ln -s "/proc/$$/cwd/runs/a/winds" current/x
ln -s ../current case/current
survey 0 runs --target 4M --protect case
says "warning: a folder that a protected link leads to wasn't fully checked"

# A saved report has the warnings too, on one line each however their links are named.
mkdir -p $'data\xe9/runs/a' $'data\xe9/case'
(
  cd $'data\xe9'
  ln -s ../../current case/in
  ln -s / ../current/root
  ln -s .. case/$'up\n'
  "$PROGRAM" runs --target 1 --protect case > report 2> warnings
  [ "$(wc -l < warnings)" = 3 ]
  diff <(sed 's/^make-room: warning: /  /' warnings) <(tail -n 5 report | head -n 3)
  cp report ../out
)
says "/current/root leads to a folder that holds all the runs"
says "/data\\xe9/case/up\\x0a' leads to a folder that holds all the runs"

# Names are bytes, and needn't be UTF-8 or safe to print.
odd=$'caf\xe9\n\e[2J'
mv runs/b "runs/$odd"
mkdir "case-$odd"
ln -s "../runs/$odd/winds" "case-$odd/$odd"
survey 1 runs --target 4M --protect "case-$odd"
says "\$'caf\\xe9\\x0a\\x1b[2J'  the symbolic link"
(cd "runs/$odd" && "$PROGRAM" .. --target 1 --protect . || true) > out
says "[2J'  . is protected"

# A hard link is found even where its path is too long for the kernel to take whole.
(
  cd runs/c
  ln ../a/winds winds
  name=$(printf 'd%.0s' {1..100})
  for _ in {1..80}; do
    mkdir "$name"
    mv winds "$name"
    cd "$name"
  done
)
survey 0 runs --target 4M
says 'Plan 1: remove 3 runs'

# So is a read-only folder.
chmod_deepest() { (cd runs/c; for _ in {1..80}; do cd d*; done; chmod "$1" .); }
chmod_deepest a-w
survey 1 runs --target 4M
says 'ddd is read-only'
chmod_deepest u+w

# A protected folder may be that deep too, and gets no warning.
deep=$(for _ in {1..80}; do printf 'd%.0s' {1..100}; printf /; done)
mkdir -p "deep-case/$deep"
survey 0 runs --target 4M --protect deep-case
if grep warning out; then exit 1; fi

# But a protected link whose path is too long to be examined stops the survey.
(
  winds=$PWD/runs/a/winds
  cd deep-case
  for _ in {1..80}; do cd d*; done
  ln -s "$winds" winds
)
survey 2 runs --target 4M --protect deep-case
says "can't tell what the protected folders need"
