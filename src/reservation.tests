import ./helpers { at, march, prices, stay, usual_sheet }

// Four nights from March 10 at 100, with a deposit of 150. Half is due from March 3, and all from
// March 9.
fn booking() -> Reservation { book([stay(10, 14)], 150, usual_sheet(), at(1)) }

test "a booking applies its deposit" {
  booked = booking()
  expect (booked.total(), booked.deposit.applied, booked.balance_due()) == (400, 150, 250)
}

test "a deposit above the price is refunded at once" {
  expect book([stay(10, 11)], 200, usual_sheet(), at(1)).latest().refund == 50
}

test "a change is added to the history, with its difference and its fee" {
  changed = booking().change([stay(10, 13)], usual_sheet(), at(4))
  expect changed.history.size == 2
  expect changed.latest() == Event {
    at: at(4),
    action: :changed,
    stays: [stay(10, 13)],
    difference: -50,
    fee: 50,
    refund: 0,
  }

  expect (changed.deposit.applied, changed.deposit.forfeited, changed.balance_due())
    == (100, 50, 200)
}

test "stays that touch count as one toward a minimum stay" {
  expect booking().change([stay(12, 14), stay(10, 12)], usual_sheet(), at(2)).total() == 400
}

test "leaving early reprices the nights that were had" {
  changed = booking().change([stay(10, 11)], usual_sheet(), at(11))
  expect prices(changed.nights) == [150]
  expect changed.total() == 400
}

test "a night that has passed can't be booked or dropped" {
  sheet = usual_sheet()
  expect book([stay(1, 5)], 0, sheet, at(2, "00:00")) fails Refusal.night_has_passed(march(1))
  expect booking().change([stay(11, 14)], sheet, at(12)) fails Refusal.night_has_passed(march(10))
  expect booking().change([stay(9, 14)], sheet, at(12)) fails Refusal.night_has_passed(march(9))
  expect booking().change([stay(11, 15)], sheet, at(10, "23:59")).total() == 400
}

test "a request that makes no sense is refused" {
  sheet = usual_sheet()
  expect booking().change([], sheet, at(2)) fails :no_nights
  expect booking().change([stay(10, 14), stay(13, 15)], sheet, at(2)) fails Refusal.overlap(
    march(13)
  )
  expect booking().change([stay(200, 202)], sheet, at(2)) fails Refusal.no_rate(march(200), 2)
  expect booking().change([stay(10, 15)], sheet, at(1, "11:59")) fails Refusal.before_last_change(
    at(1)
  )
}

test "fees that can't be added up are refused" {
  heavy = Reservation { ..booking(), fees: 40_000_000_000_000_000 }
  expect heavy.change([stay(10, 13)], usual_sheet(), at(4)) fails :too_large
}

test "a reservation reads back from its JSON" {
  changed = booking().change([stay(10, 12), stay(20, 23)], usual_sheet(), at(4))
  expect json.decode_strict<Reservation>(json.encode(changed)) == changed
}
