#!/bin/sh
# Runs the built program on the files in examples/, and checks that README.md shows what it does.
set -eu
examples=$(dirname "$0")/../examples

# Runs the program, saves what it prints in the files out and err, and checks its exit code.
run() {
  expected=$1
  shift
  code=0
  "$PROGRAM" "$@" > out 2> err || code=$?
  [ "$code" = "$expected" ] || { echo "$*: exit code $code, not $expected: $(cat err)"; exit 1; }
}

has_line() { grep -qxF -- "$1" out || { echo "expected '$1' in:"; cat out; exit 1; }; }

# README.md has to have the whole of this file, as an indented block.
is_in_readme() {
  block=$(sed 's/^./    &/' "$1")
  case $(cat "$examples/../README.md") in
    *"$block"*) ;;
    *) echo "README.md doesn't show this:"; cat "$1"; exit 1 ;;
  esac
}

is_in_readme "$examples/rules.txt"
is_in_readme "$examples/schedule.txt"

run 1 "$examples/rules.txt" "$examples/schedule.txt"
is_in_readme out
has_line '1 Mara    SW      W       W       W       T       /       /'
has_line '2 Tomas   T       PWF     T!'
has_line 'Shoot days: 6. Scenes: 6. Pages: 15 7/8.'
has_line '  2 Tomas: travel on Wed 2027-03-10, but unavailable (wedding)'

run 0 "$examples/rules.txt" "$examples/schedule.txt" "$examples/revised.txt"
is_in_readme out
has_line 'Must be told: 1 Mara, 2 Tomas, 3 Ines'
has_line 'Clashes now: none.'

run 1 --cost "$examples/rules.txt" "$examples/schedule.txt"
is_in_readme out
has_line 'Total       18  9575.00       6    393.00      4  880.00  10848.00'

run 0 --cost "$examples/rules.txt" "$examples/schedule.txt" "$examples/revised.txt"
has_line 'Total     10848.00  11413.50  +500.00    +65.50   0.00  +565.50'

run 2 "$examples/schedule.txt" "$examples/rules.txt"
[ ! -s out ]

if [ -w /dev/full ]; then
  code=0
  "$PROGRAM" "$examples/rules.txt" "$examples/schedule.txt" > /dev/full 2> err || code=$?
  [ "$code" = 3 ] || { echo "lost output gave exit code $code, not 3"; exit 1; }
fi
