#!/bin/bash
# Runs the built program, $PROGRAM, on real files. Each function named test_* is run in a folder of
# its own, which starts with just what set_up makes.
set -eu

# Runs a and b share 4 MiB. Run c and the folder case are empty.
set_up() {
  mkdir -p runs/a runs/b runs/c case
  head -c 4M /dev/urandom > runs/a/winds
  ln runs/a/winds runs/b/winds
}

# Runs the program, saves what it prints in the file out, and checks its exit code.
survey() {
  local expected=$1 code=0
  shift
  "$PROGRAM" "$@" > out 2>&1 || code=$?
  [ "$code" = "$expected" ] || { echo "$*: expected exit code $expected, got $code"; cat out; exit 1; }
}

says() {
  grep -qF -- "$1" out || { echo "expected '$1' in:"; cat out; exit 1; }
}

# Runs a command at the bottom of a chain of folders in $1, whose path is too long for the kernel to
# take whole. It makes them if they aren't there.
at_great_depth() (
  cd "$1"
  shift
  name=$(printf 'd%.0s' {1..100})
  for _ in {1..80}; do
    mkdir -p "$name"
    cd "$name"
  done
  "$@"
)

# Puts links in case that lead to no stored data.
add_idle_links() {
  ln -s /dev/stdout case/log
  ln -s loop case/loop
  ln -s / case/root
  ln -s /dev/fd case/descriptors
  ln -s /proc/self/root case/root-again
}

# Makes a link that goes through another process's entry in /proc, and so can't be examined.
add_unexaminable_link() {
  ln -s "/proc/$$/cwd/${PWD##*/}/runs/a/winds" "$1"
}

test_a_shared_file_counts_once_and_a_sparse_file_or_a_pipe_takes_no_room() {
  truncate -s 1G runs/c/sparse
  mkfifo runs/c/pipe  # Opening it would hang.
  survey 0 runs --target 4M
  says 'Found 3 runs, holding 4.0 MiB.'
  says 'Plan 1: remove 2 runs at a cost of 2, to free 4.0 MiB'
}

# That's so even for root. A read-only file keeps no run.
test_a_read_only_folder_keeps_its_run_unless_it_is_empty() {
  mkdir -p runs/b/empty runs/b/out
  touch runs/b/out/log
  chmod a-w runs/b/empty runs/b/out runs/b/winds
  survey 1 runs --target 4M
  says '  b  b/out is read-only'
  chmod u+w runs/b/out
  survey 0 runs --target 4M
}

test_the_folder_may_be_named_by_a_link_and_the_costs_may_come_from_a_pipe() {
  ln -s runs shortcut
  survey 0 shortcut --target 4M --costs <(printf 'run,cost\na,5\nb,6\n')
  says 'at a cost of 11,'
}

test_links_that_lead_to_no_stored_data_keep_no_run() {
  add_idle_links
  survey 0 runs --target 4M --protect case
}

test_a_link_through_our_own_entry_in_proc_keeps_its_run() {
  add_idle_links
  for start in "/proc/self/root$PWD" /proc/self/cwd; do
    ln -sfn "$start/runs/a/winds" case/x
    survey 1 runs --target 4M --protect case
    says '/case/x needs it'
  done
}

test_an_unexaminable_link_in_a_protected_folder_stops_the_survey() {
  add_idle_links
  add_unexaminable_link case/x
  survey 2 runs --target 4M --protect case
  says "can't tell what the protected folders need"
}

test_an_unexaminable_link_in_a_linked_folder_gets_a_warning() {
  add_idle_links
  mkdir current
  add_unexaminable_link current/x
  ln -s ../current case/current
  survey 0 runs --target 4M --protect case
  says "warning: a folder that a protected link leads to wasn't fully checked"
}

test_a_saved_report_has_each_warning_on_one_line_however_its_link_is_named() {
  mkdir -p current $'data\xe9/runs/a' $'data\xe9/case'
  add_unexaminable_link current/x
  ln -s / current/root
  cd $'data\xe9'
  ln -s ../../current case/in
  ln -s .. case/$'up\n'
  "$PROGRAM" runs --target 1 --protect case > out 2> warnings
  [ "$(wc -l < warnings)" = 3 ]
  diff <(sed 's/^make-room: warning: /  /' warnings) <(tail -n 5 out | head -n 3)
  says "/current/root leads to a folder that holds all the runs"
  says "/data\\xe9/case/up\\x0a' leads to a folder that holds all the runs"
}

test_names_need_not_be_utf8_or_safe_to_print() {
  odd=$'caf\xe9\n\e[2J'
  mv runs/b "runs/$odd"
  mkdir "case-$odd"
  ln -s "../runs/$odd/winds" "case-$odd/$odd"
  survey 1 runs --target 4M --protect "case-$odd"
  says "\$'caf\\xe9\\x0a\\x1b[2J'  the symbolic link"
  (cd "runs/$odd" && "$PROGRAM" .. --target 1 --protect . || true) > out
  says "[2J'  . is protected"
}

test_a_hard_link_is_found_at_great_depth() {
  at_great_depth runs/c ln "$PWD/runs/a/winds" winds
  survey 0 runs --target 4M
  says 'Plan 1: remove 3 runs'
}

test_a_read_only_folder_is_found_at_great_depth() {
  at_great_depth runs/c ln "$PWD/runs/a/winds" winds
  at_great_depth runs/c chmod a-w .
  survey 1 runs --target 4M
  says 'ddd is read-only'
  at_great_depth runs/c chmod u+w .  # So that it can be removed.
}

test_a_protected_folder_of_great_depth_gets_no_warning() {
  at_great_depth case true
  survey 0 runs --target 4M --protect case
  if grep warning out; then exit 1; fi
}

test_a_protected_link_at_great_depth_stops_the_survey() {
  at_great_depth case ln -s "$PWD/runs/a/winds" winds
  survey 2 runs --target 4M --protect case
  says "can't tell what the protected folders need"
}

for test in $(compgen -A function test_); do
  echo "$test"
  mkdir "$test"
  (
    cd "$test"
    set_up
    "$test"
  )
done
