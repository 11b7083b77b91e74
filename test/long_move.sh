#!/bin/sh
# A stay of a hundred years is moved at the highest price, and carries its whole fee.
set -eu

cat > rates.json <<'END'
{"rates": [{"name": "Lease", "first": "2000-01-01", "last": "2999-12-31", "price": 10000000000,
            "cancellation": [{"percent": 50}]}],
 "offers": [{"name": "Weekly", "first": "2000-01-01", "last": "2999-12-31", "nth": 7}]}
END
"$PROGRAM" book 2000-01-01/2100-01-01 --rates rates.json --at 2000-01-01T09:00 \
  --save booked.json > out
sed 's/"percent": 50/"percent": 0/' rates.json > lenient.json
"$PROGRAM" change 2400-01-01/2500-01-01 --booking booked.json --rates lenient.json \
  --at 2000-01-01T10:00 --save moved.json > out
grep -q '^Fee charged now  *0.00$' out
"$PROGRAM" cancel --booking moved.json --at 2000-01-02T10:00 > out

# Of 36,525 nights 5,217 are free, and the fee is half the price of the other 31,308.
grep -q '^Total  *156540000000000.00$' out
