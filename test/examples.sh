#!/bin/sh
# Takes the built program through the three calls in examples/, and checks its exit codes.
# README.md has to show those sheets, and Saturday's report, just as they are.
set -eu
examples=$(dirname "$0")/../examples

expect_exit() {
  expected=$1
  shift
  code=0
  "$PROGRAM" "$@" > out 2> err || code=$?
  [ "$code" = "$expected" ] || { echo "$*: exit code $code, not $expected: $(cat err)"; exit 1; }
}

for file in friday.txt saturday.txt saturday.out noon.txt; do
  case $(cat "$examples/../README.md") in
    *"$(sed 's/^./    &/' "$examples/$file")"*) ;;
    *) echo "README.md doesn't show examples/$file"; exit 1 ;;
  esac
done

expect_exit 2 line
expect_exit 0 start
expect_exit 0 morning "$examples/friday.txt"
expect_exit 0 morning "$examples/saturday.txt"
diff "$examples/saturday.out" out
expect_exit 1 morning "$examples/saturday.txt"
expect_exit 0 report
diff "$examples/saturday.out" out
expect_exit 1 morning "$examples/noon.txt"
expect_exit 0 later "$examples/noon.txt"
diff "$examples/noon.out" out
expect_exit 1 later "$examples/noon.txt"
expect_exit 0 report --call 1
diff "$examples/saturday.out" out
expect_exit 1 undo 2027-01-09
expect_exit 0 undo 2027-01-09 --call 2
expect_exit 0 undo 2027-01-09
expect_exit 0 morning "$examples/saturday.txt"
diff "$examples/saturday.out" out
