import ./cancellation { Penalty }
import ./helpers {
  Supplied, SuppliedDeposit, at, four_for_three, march, night, rate, saved, stay, usual_sheet,
}
import ./rates { LockedRate, Rate }
import ./reservation { Event }

fn sheet() -> RateSheet { RateSheet { ..usual_sheet(), offers: [four_for_three()] } }

// Four nights from March 10, for 300 with the free one.
fn booking() -> Reservation { book([stay(10, 14)], 200, sheet(), at(1)).reservation }

test "a quote says what became of each night" {
  split = change(booking(), [stay(10, 11), stay(12, 15)], sheet(), at(2))
  expect split.lines.map(line => line.date) == [10, 11, 12, 13, 14].map(march)
  expect split.lines.map(line => line.outcome) == [:repriced, :dropped, :kept, :kept, :added]
  expect split.lines.map(line => line.rate) == ["Flex", "Saver", "Saver", "Saver", "Saver"]
  expect split.lines.map(line => line.old_price) == [100, 100, 100, 0, none]
  expect split.lines.map(line => line.price) == [150, none, 100, 100, 100]
  expect (split.total, split.difference) == (450, 150)
}

test "an offer is lost if its free night isn't given again" {
  (wanted, free_nights) =
    each((stay(11, 14), 0), (stay(20, 24), 1), (stay(40, 44), 0), (stay(10, 18), 2))
  expect change(booking(), [wanted], sheet(), at(2)).offers
    == [OfferResult { name: "4 for 3", old_free_nights: 1, free_nights, is_lost: free_nights == 0 }]
}

test "a moved night's terms begin with the fee that it carries" {
  moved = change(booking(), [stay(40, 43)], sheet(), at(4))
  expect moved.lines[4].terms
    == [Term { from: at(4), fee: 50 }, Term { from: at(39, "00:00"), fee: 100 }]
  expect (moved.fee, moved.difference) == (0, 0)
}

test "giving back a night that can't be refunded costs no more for losing the offer" {
  shortened = change(booking(), [stay(11, 14)], sheet(), at(9))
  expect (shortened.price, shortened.fee, shortened.difference) == (300, 0, 0)
}

test "a night that gets cheaper gives up only the fall in its price" {
  pair = Rate { ..rate("Pair", 100), min_stay: 2, cancellation: [Penalty { percent: 100 }] }
  booked = book([stay(10, 12)], 0, RateSheet { rates: [pair] }, at(1, "09:00")).reservation
  today = RateSheet { rates: [rate("Sale", 70)] }
  changed = change(booked, [stay(10, 11), stay(20, 22)], today, at(2, "09:00"))
  expect (changed.fee, changed.total) == (0, 210)
  expect changed.lines.filter_map(line => line.terms.first()?.fee) == [70, 65, 65]
}

test "the fee that a cheaper night carries is rounded up" {
  dear = Rate { ..rate("March", 100), last: march(31), cancellation: [Penalty { percent: 33 }] }
  rates = RateSheet { rates: [dear, Rate { ..rate("April", 33.33), first: march(32) }] }
  booked = saved(book([stay(10, 11)], 0, rates, at(1, "09:00")))
  moved = change(booked, [stay(41, 42)], rates, at(1, "09:00"))
  expect (moved.fee, moved.total, moved.lines[1].terms[0].fee) == (22, 55.33, 11)
}

test "a cancellation's quote keeps earlier fees apart from its own" {
  shortened =
    change(book([stay(40, 44)], 300, sheet(), at(1)).reservation, [stay(40, 43)], sheet(), at(34))
  canceled = cancel(shortened.reservation, at(35))
  expect (canceled.earlier_fees, canceled.fee, canceled.refund, canceled.balance_due)
    == (50, 150, 100, 0)
}

test "nights outside an offer's dates keep its free night, though they wouldn't earn it" {
  booked = book([stay(28, 32)], 0, sheet(), at(1)).reservation
  expect change(booked, [stay(31, 35)], sheet(), at(2)).total == 300
  expect book([stay(31, 35)], 0, sheet(), at(2)).total == 400
}

test "a night that has passed and then becomes free is charged as a fee" {
  extended = change(booking(), [stay(9, 14)], sheet(), at(1)).reservation
  left = change(extended, [stay(9, 13)], sheet(), at(13))
  expect (left.price, left.fee, left.offers[0].is_lost) == (300, 100, false)
}

fn try_requests(supplied: Reservation, stays: [Stay], today: RateSheet, now: HotelTime) {
  _ = change(supplied, stays, today, now) catch Refusal(_) {}
  _ = change(supplied, stays, sheet(), at(0)) catch Refusal(_) {}
  _ = cancel(supplied, now) catch Refusal(_) {}
  _ = no_show(supplied, now) catch Refusal(_) {}
}

// A hotel may write the reservation itself, so this one needn't have come from the library.
test "any reservation is rejected as it's read, or gets a quote or a refusal" (
  supplied: Supplied,
  today: RateSheet,
  first: u8,
  extra: u8,
  now: HotelTime,
) {
  accepted = supplied.read() catch json.Error(_) { return }
  try_requests(accepted, [stay(first, first + 1 + Int(extra))], today, now)
}

// Lowers what a night asks of its stay to what that stay has.
fn fitted(booked: Night, length: Int, edit spare: Int) -> Night {
  var standing = booked.standing
  if edit standing is some(held) and held.is_free {
    if held.offer.nth <= spare { spare -= held.offer.nth } else { held.is_free = false }
  }

  rate = LockedRate { ..booked.rate, min_stay: min(booked.rate.min_stay, length) }
  Night { ..booked, rate, standing }
}

// Few of those agree with themselves, so this one works out the rest from any nights and amounts.
test "any sound reservation is accepted, and gets a quote or a refusal" (
  runs: List<List<Night>>,
  fees: Amount,
  paid: Amount,
  today: RateSheet,
  first: u8,
  extra: u8,
  now: HotelTime,
) {
  var nights = Nights(), stays = List<Stay>(), day = -2
  for run in runs + [[night(1)]] {
    var spare = run.size
    for booked in run {
      nights[march(day)] = fitted(booked, run.size, edit spare)
      stays.push(stay(day, day + 1))
      day += 1
    }

    day += 1
  }

  settled = Deposit(paid).settle(fees, total_price(nights))
  event = Event {
    at: at(-3),
    action: :booked,
    stays,
    difference: total_price(nights) + fees,
    fee: fees,
    refund: settled.refunded,
  }

  deposit = json.decode<SuppliedDeposit>(json.encode(settled))
  accepted = Supplied { nights, fees, deposit, history: [event] }.read()
  try_requests(accepted, [stay(first, first + 1 + Int(extra))], today, now)
  try_requests(accepted, [stay(-2, Int(first % 8) - 1)], today, at(Int(extra % 8) - 2))
}

test "the calendar's first and last nights can be booked and canceled" {
  text = each("0000-01-01/0000-01-03", "9999-12-29/9999-12-31")
  edge = Stay.read(text) else panic("that's a stay")
  always = Rate { ..sheet().rates[0], first: edge.arrival, last: edge.departure }
  now = HotelTime { date: edge.arrival, time: at(1).time }
  booked = book([edge], 0, RateSheet { rates: [always] }, now)
  expect cancel(booked.reservation, now).total == 300
  expect no_show(booked.reservation, now) fails Refusal.no_arrival_yesterday
  next_day = HotelTime { ..now, date: edge.nights()[1] }
  expect no_show(booked.reservation, next_day).total == 300
}
