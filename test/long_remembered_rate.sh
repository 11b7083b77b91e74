#!/bin/sh
# With nothing on sale, a stay that's a night too short for its hundred-year lease takes the rate that
# it remembers.
set -eu

cat > rates.json <<'END'
{"rates": [{"name": "Lease", "first": "2000-01-01", "last": "2999-12-31", "price": 1, "min_stay": 36525},
           {"name": "Flex", "first": "2000-01-01", "last": "2999-12-31", "price": 2}]}
END
"$PROGRAM" book 2000-01-01/2100-01-01 --rates rates.json --at 2000-01-01T09:00 \
  --save leased.json > out
echo '{"rates": []}' > empty.json
"$PROGRAM" change 2000-01-01/2099-12-31 --booking leased.json --rates empty.json \
  --at 2099-12-31T09:00 > out
grep -q '^Total  *73048.00$' out
