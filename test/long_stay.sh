#!/bin/sh
# Changes stays of a hundred years. The first is moved at the highest price, and carries its whole fee.
set -eu

cat > rates.json <<'END'
{"rates": [{"name": "Lease", "first": "2000-01-01", "last": "2999-12-31", "price": 10000000000,
            "cancellation": [{"percent": 50}]}],
 "offers": [{"name": "Weekly", "first": "2000-01-01", "last": "2999-12-31", "nth": 7}]}
END
"$PROGRAM" book 2000-01-01/2100-01-01 --rates rates.json --at 2000-01-01T09:00 \
  --save booked.json > out
sed 's/"percent": 50/"percent": 0/' rates.json > lenient.json
"$PROGRAM" change 2400-01-01/2500-01-01 --booking booked.json --rates lenient.json \
  --at 2000-01-01T10:00 --save moved.json > out
grep -q '^Fee charged now  *0.00$' out
"$PROGRAM" cancel --booking moved.json --at 2000-01-02T10:00 > out

# Of 36,525 nights 5,217 are free, and the fee is half the price of the other 31,308.
grep -q '^Total  *156540000000000.00$' out

# With nothing on sale, a stay that's a night too short for its lease takes the rate it remembers.
cat > both.json <<'END'
{"rates": [{"name": "Lease", "first": "2000-01-01", "last": "2999-12-31", "price": 1, "min_stay": 36525},
           {"name": "Flex", "first": "2000-01-01", "last": "2999-12-31", "price": 2}]}
END
"$PROGRAM" book 2000-01-01/2100-01-01 --rates both.json --at 2000-01-01T09:00 \
  --save leased.json > out
echo '{"rates": []}' > empty.json
"$PROGRAM" change 2000-01-01/2099-12-31 --booking leased.json --rates empty.json \
  --at 2099-12-31T09:00 > out
grep -q '^Total  *73048.00$' out

# A guest who names Flex gets it for every night, whether that's added or repriced, though Basic is
# cheaper.
sed 's/"price": 2}/"price": 3}, {"name": "Basic", "first": "2000-01-01", "last": "2999-12-31", "price": 2}/' \
  both.json > three.json
"$PROGRAM" book 2000-01-01/2100-01-01 --rates three.json --rate Flex --at 2000-01-01T09:00 > out
grep -q '^Total  *109575.00$' out
"$PROGRAM" change 2000-01-01/2099-12-31 --booking leased.json --rates three.json --rate Flex \
  --at 2000-01-01T10:00 > out
grep -q '^Total  *109572.00$' out

# A late move of a hundred years carries the first nights' fee onto the new first nights, and a
# no-show then pays it once.
cat > first.json <<'END'
{"rates": [{"name": "Flex", "first": "2000-01-01", "last": "2999-12-31", "price": 10000000000,
            "cancellation": [{"percent": 100, "nights": 20000, "days_before": 1}]}]}
END
"$PROGRAM" book 2000-01-01/2100-01-01 --rates first.json --at 2000-01-01T09:00 \
  --save flex.json > out
"$PROGRAM" change 2400-01-01/2500-01-01 --booking flex.json --rates first.json \
  --at 2000-01-01T10:00 --save later.json > out
grep -q '^Fee charged now  *0.00$' out
"$PROGRAM" no-show --booking later.json --at 2400-01-02T02:00 > out
grep -q '^Total  *200000000000000.00$' out

# A hundred years of kept nights, whose steps have started, take on the first night's charge.
cat > event.json <<'END'
{"rates": [{"name": "Flex", "first": "2000-01-01", "last": "2000-01-01", "price": 1,
            "cancellation": [{"percent": 100, "nights": 1, "days_before": 1}]},
           {"name": "Event", "first": "2000-01-02", "last": "2999-12-31", "price": 2,
            "cancellation": [{"percent": 100, "nights": 1, "days_before": 7}]}]}
END
"$PROGRAM" book 2000-01-01/2100-01-01 --rates event.json --at 1999-12-01T09:00 \
  --save fair.json > out
"$PROGRAM" change 2000-01-02/2100-01-01 --booking fair.json --rates event.json \
  --at 1999-12-28T09:00 --save rest.json > out
"$PROGRAM" no-show --booking rest.json --at 2000-01-03T02:00 > out
grep -q '^Total  *2.00$' out

# Every free night that a longer stay earns goes to a new night, since the booked ones have fees.
"$PROGRAM" book 2100-01-01/2200-01-01 --rates rates.json --at 2000-01-01T09:00 \
  --save owed.json > out
"$PROGRAM" change 2000-01-01/2200-01-01 --booking owed.json --rates rates.json \
  --at 2000-01-01T10:00 > out
test "$(grep -c ' kept .* free by ' out)" -eq 5217
test "$(grep -c ' added .* free by ' out)" -eq 5218

# Each night that misses a misspelled name is listed.
"$PROGRAM" change 2000-01-01/2099-12-31 --booking leased.json --rates three.json --rate flex \
  --at 2000-01-01T10:00 > out
test "$(grep '^Not at the rate named "flex": ' out | tr ',' '\n' | wc -l)" -eq 36524
