// Imports the library by name, and so sees only what another project would.
import hotel_stay { HotelTime, Penalty, Rate, RateSheet, Refusal, Reservation, Stay }
import json

test "another project can book, store, move and cancel a stay" {
  march = Stay.read("2027-03-10/2027-03-12") else panic("that's a stay")
  june = Stay.read("2027-06-01/2027-06-03") else panic("that's a stay")
  now = HotelTime.read("2027-03-04T10:00") else panic("that's a time")
  flex = Rate {
    name: "Flex",
    first: march.arrival,
    last: june.departure,
    price: 100,
    cancellation: [Penalty { percent: 50, days_before: 7 }],
  }

  sheet = RateSheet { rates: [flex] }
  stored = json.encode(hotel_stay.book([march], 150, sheet, now).reservation)
  moved = hotel_stay.change(json.decode_strict<Reservation>(stored), [june], sheet, now)
  expect moved.lines.map(line => line.outcome) == [:dropped, :dropped, :added, :added]

  canceled = hotel_stay.cancel(moved.reservation, now)
  expect (canceled.deposit.forfeited, canceled.refund) == (100, 50)
  expect hotel_stay.cancel(canceled.reservation, now) fails Refusal.already_canceled
}
