#!/bin/sh
# Each of a hundred years of nights that misses a misspelled name is listed.
set -eu

cat > rates.json <<'END'
{"rates": [{"name": "Lease", "first": "2000-01-01", "last": "2999-12-31", "price": 1, "min_stay": 36525},
           {"name": "Flex", "first": "2000-01-01", "last": "2999-12-31", "price": 3},
           {"name": "Basic", "first": "2000-01-01", "last": "2999-12-31", "price": 2}]}
END
cat > earlier.json <<'END'
{"rates": [{"name": "Lease", "first": "2000-01-01", "last": "2999-12-31", "price": 1, "min_stay": 36525},
           {"name": "Flex", "first": "2000-01-01", "last": "2999-12-31", "price": 2}]}
END
"$PROGRAM" book 2000-01-01/2100-01-01 --rates earlier.json --at 2000-01-01T09:00 \
  --save leased.json > out
"$PROGRAM" change 2000-01-01/2099-12-31 --booking leased.json --rates rates.json --rate flex \
  --at 2000-01-01T10:00 > out
test "$(grep '^Not at the rate named "flex": ' out | tr ',' '\n' | wc -l)" -eq 36524
