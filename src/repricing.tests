import ./helpers { at, four_for_three, march, prices, rate, stay }
import ./money { Price }
import ./rates { Offer, Rate }

fn sheet(flex: Price, saver: Price) -> RateSheet {
  RateSheet { rates: [rate("Flex", flex), Rate { ..rate("Saver", saver), min_stay: 3 }] }
}

fn priced(booked: Nights, stays: [Stay], today: RateSheet) -> Nights {
  reprice(stays, Request { booked, to_come: Map(), sheet: today, now: at(-9), choice: none })
}

// Books March 1 to 6 at the Saver rate of 100, and then changes that at higher prices.
fn changed_to(stays: [Stay], today: RateSheet = sheet(180, 130)) -> Nights {
  priced(priced(Nights(), [stay(1, 6)], sheet(150, 100)), stays, today)
}

test "extending keeps the booked nights' rate, and new nights take today's" {
  expect prices(changed_to([stay(0, 7)])) == [130, 100, 100, 100, 100, 100, 130]
}

test "a booked rate also holds when prices have fallen" {
  expect prices(changed_to([stay(3, 7)], sheet(90, 80))) == [100, 100, 100, 80]
}

test "shortening keeps the rate down to its minimum stay, and no further" {
  expect prices(changed_to([stay(1, 4)])) == [100, 100, 100]
  expect prices(changed_to([stay(1, 3)])) == [180, 180]
}

test "new nights count toward a booked rate's minimum stay" {
  expect prices(changed_to([stay(5, 8)])) == [100, 130, 130]
}

test "each part of a split stay has to meet the minimum by itself" {
  expect prices(changed_to([stay(1, 4), stay(5, 6)])) == [100, 100, 100, 180]
}

test "only a new night needs a rate on sale" {
  sold_out = RateSheet { rates: [] }
  expect prices(changed_to([stay(2, 5)], sold_out)) == [100, 100, 100]
  expect changed_to([stay(2, 7)], sold_out) fails NoRate { night: march(6), stay_length: 5 }
  expect prices(changed_to([stay(2, 4)], sold_out)) == [150, 150]
}

fn with_offer() -> RateSheet {
  RateSheet { ..sheet(150, 100), offers: [Offer { ..four_for_three(), last: march(8) }] }
}

test "a free night outlives its offer's withdrawal, but not a stay that's too short" {
  booked = priced(Nights(), [stay(1, 5)], with_offer())
  withdrawn = sheet(180, 130)
  expect prices(booked) == [100, 100, 100, 0]
  expect prices(priced(booked, [stay(2, 6)], withdrawn)) == [100, 100, 0, 130]
  expect prices(priced(booked, [stay(2, 5)], withdrawn)) == [100, 100, 100]
  expect prices(priced(booked, [stay(1, 2), stay(3, 6)], withdrawn)) == [180, 100, 100, 130]
}

test "only nights that were sold with an offer earn a free one" {
  booked = priced(Nights(), [stay(1, 4)], sheet(150, 100))
  expect prices(priced(booked, [stay(1, 5)], with_offer())) == [100, 100, 100, 100]
  expect prices(priced(Nights(), [stay(6, 10)], with_offer())) == [100, 100, 100, 100]
}
