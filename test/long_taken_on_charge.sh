#!/bin/sh
# A hundred years of kept nights, whose steps have started, take on the first night's charge.
set -eu

cat > rates.json <<'END'
{"rates": [{"name": "Flex", "first": "2000-01-01", "last": "2000-01-01", "price": 1,
            "cancellation": [{"percent": 100, "nights": 1, "days_before": 1}]},
           {"name": "Event", "first": "2000-01-02", "last": "2999-12-31", "price": 2,
            "cancellation": [{"percent": 100, "nights": 1, "days_before": 7}]}]}
END
"$PROGRAM" book 2000-01-01/2100-01-01 --rates rates.json --at 1999-12-01T09:00 \
  --save fair.json > out
"$PROGRAM" change 2000-01-02/2100-01-01 --booking fair.json --rates rates.json \
  --at 1999-12-28T09:00 --save rest.json > out
"$PROGRAM" no-show --booking rest.json --at 2000-01-03T02:00 > out
grep -q '^Total  *2.00$' out
