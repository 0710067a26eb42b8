#!/bin/sh
# A very large union: 10,000 trucks and 1,000 loads a morning. One truck in four is a tanker that
# no load suits, so the tankers gather at the head of the line and every load passes them over.
set -eu

loads() {
  awk 'BEGIN { for (i = 1; i <= 1000; i++) print "load L" i " open 12t 310km national to Delhi" }'
}

{
  echo "date 2027-01-08"
  awk 'BEGIN {
    for (i = 1; i <= 10000; i++) print "join PB" i, (i % 4 ? "open" : "tanker"), "16t national"
  }'
  loads
} > friday

"$PROGRAM" start > /dev/null
"$PROGRAM" morning friday > friday.out
{
  echo "date 2027-01-09"
  awk '/uses its turn/ { print "departed " $1; print "back " $1 }' friday.out
  loads
} > saturday

"$PROGRAM" morning saturday > saturday.out

# The 2,000th open truck is the 2,666th to have joined, so 666 tankers stand ahead of it.
grep -q '^  L1000 .* PB2666$' saturday.out
[ "$(sed -n '/^Passed over for L1000$/,/^$/p' saturday.out | grep -c 'body is tanker')" = 666 ]

"$PROGRAM" line | grep -o 'PB[0-9]*' > listed
[ "$(wc -l < listed)" -eq 10000 ]
[ "$(sort -u listed | wc -l)" -eq 10000 ]
