#!/bin/sh
# A very large union: 10,000 trucks and 1,000 loads a morning. One truck in four is a tanker that
# no load suits, so the tankers gather at the head of the line and every load passes them over.
set -eu

expect_equal() {
  [ "$2" = "$3" ] || { echo "$1: got '$2', not '$3'"; exit 1; }
}

loads() {
  awk -v town="$1" 'BEGIN {
    for (i = 1; i <= 1000; i++) print "load L" i " open 12t 310km national to " town
  }'
}

{
  echo "date 2027-01-08"
  awk 'BEGIN {
    for (i = 1; i <= 10000; i++) print "join PB" i, (i % 4 ? "open" : "tanker"), "16t national"
  }'
  loads Delhi
} > friday

"$PROGRAM" start > /dev/null
"$PROGRAM" morning friday > friday.out
{
  echo "date 2027-01-09"
  awk '/uses its turn/ { print "departed " $1; print "back " $1 }' friday.out
  loads Jaipur
} > saturday

"$PROGRAM" morning saturday > saturday.out

# The 2,000th open truck is the 2,666th to have joined, so 666 tankers stand ahead of it.
expect_equal "the truck that takes L1000" "$(awk '$1 == "L1000" { print $NF }' saturday.out)" PB2666
expect_equal "tankers passed over for L1000" \
  "$(sed -n '/^Passed over for L1000$/,/^$/p' saturday.out | grep -c 'body is tanker')" 666

"$PROGRAM" line > line.out
expect_equal "trucks listed" "$(grep -o 'PB[0-9]*' line.out | grep -c .)" 10000
expect_equal "different trucks listed" "$(grep -o 'PB[0-9]*' line.out | sort -u | grep -c .)" 10000

# Every truck refuses Saturday's load, and each load is offered again.
{
  echo "date 2027-01-10"
  awk '/uses its turn/ { print "refused " $1 }' saturday.out
  loads Jaipur
} > sunday

"$PROGRAM" morning sunday > sunday.out
allotted() { awk '/uses its turn/ { print $1, $2 }' "$@"; }
expect_equal "trucks with a load" "$(allotted sunday.out | grep -c .)" 1000
expect_equal "trucks with the load that they refused" \
  "$(allotted saturday.out sunday.out | sort | uniq -d | wc -l)" 0

# At noon they all refuse again, which isn't counted twice, and the loads are called again. The
# last 100 are each declined by 100 trucks.
{
  echo "date 2027-01-10 call 2"
  awk '/uses its turn/ { print "refused " $1 }' sunday.out
  awk 'BEGIN { for (i = 1; i <= 1000; i++) print "again L" i }'
  awk 'BEGIN {
    for (t = 5001; t <= 5100; t++) for (i = 901; i <= 1000; i++) print "declines PB" t, "L" i
  }'
} > noon

"$PROGRAM" later noon > noon.out
expect_equal "refusals that aren't counted" "$(grep -c 'already counted today' noon.out)" 1000

# In the evening the shippers cancel, and both of each load's refusals still stand.
{
  echo "date 2027-01-10 call 3"
  awk '/uses its turn/ { print "canceled " $1 }' noon.out
  grep again noon
} > evening

"$PROGRAM" later evening > evening.out
expect_equal "trucks with a load" "$(allotted evening.out | grep -c .)" 1000
expect_equal "trucks with a load that they refused" \
  "$(allotted saturday.out sunday.out evening.out | sort | uniq -d | wc -l)" 0

"$PROGRAM" report --call 1 | cmp - sunday.out
"$PROGRAM" undo 2027-01-10 --call 3 > /dev/null
"$PROGRAM" report | cmp - noon.out

# This time every truck that refused at noon takes that back, so the loads go as in the morning.
{
  cat evening
  allotted sunday.out | sed 's/^/accepts /'
} > second_thoughts

"$PROGRAM" later second_thoughts > second_thoughts.out
expect_equal "allotments once the refusals are withdrawn" \
  "$(allotted second_thoughts.out)" "$(allotted sunday.out)"

# At noon on Monday they all refuse Sunday's loads, and 50 of those are offered under new names.
echo "date 2027-01-11" > monday
"$PROGRAM" morning monday > /dev/null
{
  echo "date 2027-01-11 call 2"
  loads Jaipur | head -50 | sed 's/^load L/load R/'
  allotted sunday.out | awk '{ print "refused " $1 }'
  allotted sunday.out | awk '{ for (i = 1; i <= 50; i++) print "declines " $1, "R" i }'
} > renamed

sed '$d' renamed > one_answer_short
code=0
"$PROGRAM" later one_answer_short 2> error || code=$?
expect_equal "exit code with an answer missing" "$code" 1
expect_equal "the answer that's asked for" "$(cut -d '"' -f 2 error)" "$(tail -1 renamed)"

"$PROGRAM" later renamed > renamed.out
expect_equal "trucks with a renamed load" "$(allotted renamed.out | grep -c .)" 50
expect_equal "those that had refused one like it" \
  "$(allotted sunday.out renamed.out | cut -d ' ' -f 1 | sort | uniq -d | wc -l)" 0
