import ./helpers { at, march, rate, stay }

fn best_name(rates: List<Rate>, night: Int, within: Stay) -> Text? {
  RateSheet { rates }.best_rate(march(night), within).map(locked => locked.name)
}

test "a night takes the cheapest rate whose minimum stay is met" {
  rates: List<Rate> = [rate("Flex", 150), Rate { ..rate("Saver", 100), min_stay: 3 }]
  expect best_name(rates, 1, stay(1, 3)) == "Flex"
  expect best_name(rates, 1, stay(1, 4)) == "Saver"
}

test "of two rates at one price, the first listed is taken" {
  expect best_name([rate("A", 100), rate("B", 100)], 1, stay(1, 2)) == "A"
}

test "a rate covers its first and last nights, and no others" {
  rates: List<Rate> = [Rate { ..rate("Fair", 100), first: march(3), last: march(4) }]
  expect [2, 3, 4, 5].map(night => best_name(rates, night, stay(1, 9)) is not none)
    == [false, true, true, false]
}

test "every night's deadlines count from the stay's arrival" {
  flex = Rate { ..rate("Flex", 100), cancellation: [Penalty { percent: 50, days_before: 2 }] }
  locked = RateSheet { rates: [flex] }.best_rate(march(12), stay(10, 14))
  expect locked?.deadlines == [Deadline { percent: 50, from: at(8, "00:00") }]
}

test "a rate with a bad value is refused as it's read" {
  good =
    `{"rates":[{"name":"A","first":"2027-03-01","last":"2027-03-09","price":9.5,"min_stay":1}]}`
  expect json.decode_strict<RateSheet>(good).rates[0].price == 9.50
  (from, to) =
    each(("9.5", "-1"), ("9.5", "9.505"), ("03-09", "02-09"), (":1}", ":0}"), ("min_", "min"))
  expect json.decode_strict<RateSheet>(good.replace(from, to)) fails json.Error { .. }
}

test "a step with no day is read only if its time is midnight" {
  sheet = `
    {"rates": [{"name": "A", "first": "2027-03-01", "last": "2027-03-09", "price": 9,
                "cancellation": [{"percent": 5}, {"percent": 100, "at": "00:00"}]}]}
    `.replace("100", each("100", `100, "nights": 1`))
  expect json.decode_strict<RateSheet>(sheet).rates[0].cancellation.size == 2
  timed = sheet.replace("00:00", each("00:00:00.001", "18:00"))
  expect json.decode_strict<RateSheet>(timed) fails json.Error { .. }
}

test "a night takes the first offer that covers it" {
  early = Offer { name: "Early", first: march(1), last: march(2), nth: 4 }
  sheet = RateSheet { rates: [], offers: [early, Offer { ..early, name: "Long", last: march(3) }] }
  expect [0, 1, 2, 3, 4].map(day => sheet.offer(march(day))?.name else "none")
    == ["none", "Early", "Early", "Long", "none"]
}
