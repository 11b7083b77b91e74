#!/bin/sh
# A guest who names Flex gets it for a hundred years of nights, whether they're added or repriced,
# though Basic is cheaper.
set -eu

cat > rates.json <<'END'
{"rates": [{"name": "Lease", "first": "2000-01-01", "last": "2999-12-31", "price": 1, "min_stay": 36525},
           {"name": "Flex", "first": "2000-01-01", "last": "2999-12-31", "price": 3},
           {"name": "Basic", "first": "2000-01-01", "last": "2999-12-31", "price": 2}]}
END
"$PROGRAM" book 2000-01-01/2100-01-01 --rates rates.json --rate Flex --at 2000-01-01T09:00 > out
grep -q '^Total  *109575.00$' out

cat > earlier.json <<'END'
{"rates": [{"name": "Lease", "first": "2000-01-01", "last": "2999-12-31", "price": 1, "min_stay": 36525},
           {"name": "Flex", "first": "2000-01-01", "last": "2999-12-31", "price": 2}]}
END
"$PROGRAM" book 2000-01-01/2100-01-01 --rates earlier.json --at 2000-01-01T09:00 \
  --save leased.json > out
"$PROGRAM" change 2000-01-01/2099-12-31 --booking leased.json --rates rates.json --rate Flex \
  --at 2000-01-01T10:00 > out
grep -q '^Total  *109572.00$' out
