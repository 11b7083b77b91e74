#!/bin/sh
# Books, moves and cancels a stay with the built program, $PROGRAM. It runs in an empty folder.
set -eu

cp "$(dirname "$0")/../examples/rates.json" .
"$PROGRAM" book 2027-03-10/2027-03-14 --rates rates.json --deposit 200 --at 2027-03-01T09:00 \
  --save booked.json > out
"$PROGRAM" change 2027-06-01/2027-06-03 --booking booked.json --rates rates.json \
  --at 2027-03-04T10:00 --save moved.json > out
"$PROGRAM" cancel --booking moved.json --at 2027-03-05T10:00 > out
grep -q '^  forfeited  *150.00$' out
grep -q '^Refund due now  *50.00$' out
