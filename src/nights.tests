import ./cancellation { Deadline }
import ./helpers { at, march, night }

test "a night's fee follows its deadlines, and is its whole price once it has passed" {
  booked = night(120, [Deadline { percent: 25, from: at(8) }])
  expect booked.fee(march(10), at(7)) == 0
  expect booked.fee(march(10), at(8)) == 30
  expect booked.fee(march(10), at(10, "23:59")) == 30
  expect booked.fee(march(10), at(11, "00:00")) == 120
}

test "totals add up each night's own price and fee" {
  nights = Map.of_pairs([(march(1), night(100)), (march(2), night(50, [Deadline { percent: 10 }]))])
  expect total_price(nights) == 150
  expect total_fee(nights, at(1)) == 5
  expect total_fee(nights, at(2)) == 105
}

test "a night's terms leave out deadlines that a carried fee has overtaken" {
  deadlines: List<Deadline> = [
    Deadline { percent: 80, from: at(8) },
    Deadline { percent: 25, from: at(3) },
  ]
  carrying = Night { ..night(100, deadlines), min_fee: 40 }
  expect carrying.terms(march(10), at(1)) == [
    Term { from: at(1), fee: 40 },
    Term { from: at(8), fee: 80 },
    Term { from: at(11, "00:00"), fee: 100 },
  ]
}

test "a night's terms state its fee at every later time" (
  booked: Night,
  date: Date,
  a: HotelTime,
  b: HotelTime,
) {
  (now, later) = if a <= b { (a, b) } else { (b, a) }
  stated = booked.terms(date, now).last_where(term => term.from <= later)?.fee
  expect stated == booked.fee(date, later)
}

test "a night's terms show only the steps that apply to it" {
  deadlines: List<Deadline> = [
    Deadline { percent: 50, from: at(3), nights: 2, applies: true },
    Deadline { percent: 80, from: at(8), nights: 1, applies: false },
  ]
  expect night(100, deadlines).terms(march(10), at(1)) == [
    Term { from: at(1), fee: 0 },
    Term { from: at(3), fee: 50 },
    Term { from: at(11, "00:00"), fee: 100 },
  ]
}
