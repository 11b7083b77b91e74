#!/bin/sh
# A late move of a hundred years carries the first nights' fee onto the new first nights, and a
# no-show then pays it once.
set -eu

cat > rates.json <<'END'
{"rates": [{"name": "Flex", "first": "2000-01-01", "last": "2999-12-31", "price": 10000000000,
            "cancellation": [{"percent": 100, "nights": 20000, "days_before": 1}]}]}
END
"$PROGRAM" book 2000-01-01/2100-01-01 --rates rates.json --at 2000-01-01T09:00 \
  --save flex.json > out
"$PROGRAM" change 2400-01-01/2500-01-01 --booking flex.json --rates rates.json \
  --at 2000-01-01T10:00 --save later.json > out
grep -q '^Fee charged now  *0.00$' out
"$PROGRAM" no-show --booking later.json --at 2400-01-02T02:00 > out
grep -q '^Total  *200000000000000.00$' out
