#!/bin/sh
# A stay of a hundred years is doubled. Every free night that this earns goes to a new night, since the
# booked ones have fees.
set -eu

cat > rates.json <<'END'
{"rates": [{"name": "Lease", "first": "2000-01-01", "last": "2999-12-31", "price": 10000000000,
            "cancellation": [{"percent": 50}]}],
 "offers": [{"name": "Weekly", "first": "2000-01-01", "last": "2999-12-31", "nth": 7}]}
END
"$PROGRAM" book 2100-01-01/2200-01-01 --rates rates.json --at 2000-01-01T09:00 \
  --save owed.json > out
"$PROGRAM" change 2000-01-01/2200-01-01 --booking owed.json --rates rates.json \
  --at 2000-01-01T10:00 > out
test "$(grep -c ' kept .* free by ' out)" -eq 5217
test "$(grep -c ' added .* free by ' out)" -eq 5218
