// Booking, changing and canceling. supplied.tests has the reservations that a hotel writes.
import ./helpers { Supplied, at, four_for_three, march, prices, rate, stay, usual_sheet }
import ./rates { Offer, Rate }

// Four nights from March 10 at 100, with a deposit of 150. Half is due from March 3, and all from
// March 9.
fn booking() -> Reservation { book([stay(10, 14)], 150, usual_sheet(), at(1)) }

test "a booking applies its deposit" {
  booked = booking()
  expect (booked.total(), booked.deposit.applied, booked.balance_due()) == (400, 150, 250)
}

test "a deposit above the price is refunded at once" {
  expect book([stay(10, 11)], 200, usual_sheet(), at(1)).latest().refund == 50
}

test "a change is added to the history, with its difference and its fee" {
  changed = booking().change([stay(10, 13)], usual_sheet(), at(4))
  expect changed.history.size == 2
  expect changed.latest() == Event {
    at: at(4),
    action: :changed,
    stays: [stay(10, 13)],
    difference: -50,
    fee: 50,
    refund: 0,
  }

  expect (changed.deposit.applied, changed.deposit.forfeited, changed.balance_due())
    == (100, 50, 200)
}

test "stays that touch count as one toward a minimum stay" {
  expect booking().change([stay(12, 14), stay(10, 12)], usual_sheet(), at(2)).total() == 400
}

test "leaving early reprices the nights that were had" {
  changed = booking().change([stay(10, 11)], usual_sheet(), at(11))
  expect prices(changed.nights) == [150]
  expect changed.total() == 400
}

test "a night that has passed can't be booked or dropped" {
  sheet = usual_sheet()
  expect book([stay(1, 5)], 0, sheet, at(2, "00:00")) fails Refusal.night_has_passed(march(1))
  expect booking().change([stay(11, 14)], sheet, at(12)) fails Refusal.night_has_passed(march(10))
  expect booking().change([stay(9, 14)], sheet, at(12)) fails Refusal.night_has_passed(march(9))
  expect booking().change([stay(11, 15)], sheet, at(10, "23:59")).total() == 400
}

test "a request that makes no sense is refused" {
  sheet = usual_sheet()
  expect booking().change([], sheet, at(2)) fails :no_nights
  expect booking().change([stay(10, 14), stay(13, 15)], sheet, at(2)) fails Refusal.overlap(
    march(13)
  )
  expect booking().change([stay(200, 202)], sheet, at(2)) fails Refusal.no_rate(march(200), 2)
  expect booking().change([stay(10, 15)], sheet, at(1, "11:59")) fails Refusal.before_last_change(
    at(1)
  )
}

test "fees that can't be added up are refused" {
  most: Amount = 40_000_000_000_000_000
  var heavy = Supplied.from(booking())
  (heavy.fees, heavy.history[0].fee, heavy.history[0].difference) = (most, most, most + 400)
  (heavy.deposit.applied, heavy.deposit.forfeited) = (0, 150)
  expect heavy.read().change([stay(10, 13)], usual_sheet(), at(4)) fails :too_large
}

test "a reservation reads back from its JSON" {
  changed = booking().change([stay(10, 12), stay(20, 23)], usual_sheet(), at(4))
  expect json.decode_strict<Reservation>(json.encode(changed)) == changed
}

test "canceling costs what the deadlines say, and settles the deposit" {
  (day, forfeited, refunded, due) = each((2, 0, 150, 0), (3, 150, 0, 50), (9, 150, 0, 250))
  canceled = booking().cancel(at(day))
  expect canceled.nights.is_empty() and canceled.deposit.applied == 0
  expect canceled.deposit.forfeited == Amount(forfeited)
  expect canceled.deposit.refunded == Amount(refunded)
  expect canceled.balance_due() == Amount(due)
}

test "moving far ahead and then canceling still costs the fee" {
  moved = booking().change([stay(80, 84)], usual_sheet(), at(4))
  expect (moved.total(), moved.fees) == (400, 0)
  expect moved.cancel(at(5)).total() == 200
}

test "moving, shortening and then canceling still costs the fee" {
  moved = booking().change([stay(80, 84)], usual_sheet(), at(4))
  shortened = moved.change([stay(80, 83)], usual_sheet(), at(5))
  expect shortened.fees == 50
  expect shortened.cancel(at(6)).total() == 200
}

test "a move stays free when a stay that's free to cancel is given up with it" {
  booked = book([stay(10, 11), stay(80, 90)], 0, usual_sheet(), at(1))
  moved = booked.change([stay(11, 12)], usual_sheet(), at(10))
  expect (moved.fees, moved.total()) == (0, 150)
  expect moved.cancel(at(10)).total() == 150
}

test "a move before the deadline takes the new dates' deadlines" {
  moved = booking().change([stay(80, 84)], usual_sheet(), at(2))
  expect [at(72), at(73), at(79)].map(now => moved.cost_to_cancel(now)) == [0, 200, 400]
}

test "the second part of a split stay can be canceled once the first is over" {
  split = booking().change([stay(10, 13), stay(20, 21)], usual_sheet(), at(2))
  expect split.cancel(at(each(11, 12))) fails :stay_under_way
  canceled = split.cancel(at(13))
  expect (prices(canceled.nights), canceled.fees) == ([100, 100, 100], 75)
  expect canceled.latest().stays == [stay(10, 13)]
}

test "a stay can be canceled until its first night has passed, and only once" {
  canceled = booking().cancel(at(10, "23:59"))
  expect canceled.cancel(at(11)) fails :already_canceled
  expect canceled.change([stay(20, 21)], usual_sheet(), at(11)) fails :already_canceled
  expect booking().cancel(at(14)) fails :nothing_to_cancel
  expect booking().cancel(at(0)) fails Refusal.before_last_change(at(1))
}

test "a stay is under way by its nights, however a hotel's own history divides them" {
  event = Event { ..booking().latest(), stays: [stay(10, 12), stay(12, 14)] }
  expect Reservation { ..booking(), history: [event] }.cancel(at(12)) fails :stay_under_way
}

// Extending the stay earns the 3 for 2 night, and leaving then keeps that in place of the cheaper
// 4 for 3 night. No fee is escaped, but the nights cost less.
test "with two offers, a change before leaving early can alter which night is free" {
  sunday = Rate { ..rate("Sunday", 150), first: march(13), last: march(13) }
  rates: List<Rate> = [rate("Flex", 200), sunday, Rate { ..rate("Long", 100), min_stay: 6 }]
  offer = Offer { ..four_for_three(), first: march(10), last: march(13) }
  earlier = RateSheet { rates, offers: [offer] }
  today = RateSheet { rates, offers: [Offer { ..offer, name: "3 for 2", nth: 3 }] }
  moved = book([stay(10, 16)], 0, earlier, at(1)).change([stay(13, 19)], earlier, at(2))
  booked = moved.change([stay(10, 16)], today, at(3))
  extended = booked.change([stay(10, 17)], today, at(14))
  expect booked.cost_to_cancel(at(14)) == 300

  at_once = booked.change([stay(10, 14)], today, at(14))
  expect (prices(at_once.nights), at_once.total()) == ([200, 200, 200, 0], 600)
  in_two_steps = extended.change([stay(10, 14)], today, at(14))
  expect (prices(in_two_steps.nights), in_two_steps.total()) == ([200, 200, 0, 150], 550)
}

test "a canceled reservation reads back, with or without nights that were had" {
  split = booking().change([stay(10, 13), stay(20, 21)], usual_sheet(), at(2))
  canceled = split.cancel(at(each(3, 13)))
  expect Supplied.from(canceled).read() == canceled
}
