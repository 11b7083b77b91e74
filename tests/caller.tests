// Imports the library by name, and so sees only what another project would.
import hotel_stay { HotelTime, Penalty, Rate, RateSheet, Refusal, Reservation, Stay }
import json

const readme_json: [u8] = embed "../examples/rates.json"

fn stay(text: Str) -> Stay { Stay.read(text) else panic("{text} isn't a stay") }
fn at(text: Str) -> HotelTime { HotelTime.read(text) else panic("{text} isn't a time") }

test "another project can book, store, move and cancel a stay" {
  march = stay("2027-03-10/2027-03-12")
  june = stay("2027-06-01/2027-06-03")
  now = at("2027-03-04T10:00")
  flex = Rate {
    name: "Flex",
    first: march.arrival,
    last: june.departure,
    price: 100,
    cancellation: [Penalty { percent: 50, days_before: 7 }],
  }

  sheet = RateSheet { rates: [flex] }
  stored = json.encode(hotel_stay.book([march], 150, sheet, now).reservation)
  moved = hotel_stay.change(json.decode_strict<Reservation>(stored), [june], sheet, now)
  expect moved.lines.map(line => line.outcome) == [:dropped, :dropped, :added, :added]

  canceled = hotel_stay.cancel(moved.reservation, now)
  expect (canceled.deposit.forfeited, canceled.refund) == (100, 50)
  expect hotel_stay.cancel(canceled.reservation, now) fails Refusal.already_canceled
}

test "each call charges by the time that it's given" {
  sheet = json.decode_strict<RateSheet>(readme_json)
  booked = hotel_stay.book([stay("2027-03-10/2027-03-14")], 200, sheet, at("2027-03-01T09:00"))
  stored = json.decode_strict<Reservation>(json.encode(booked.reservation))
  moved = hotel_stay.change(stored, [stay("2027-06-01/2027-06-03")], sheet, at("2027-03-04T10:00"))
  expect moved.lines[4..].map(line => line.terms[0].fee) == [75, 75]

  canceled = hotel_stay.cancel(moved.reservation, at("2027-05-31T18:00"))
  expect (canceled.fee, canceled.deposit.forfeited, canceled.balance_due) == (300, 200, 100)
}

test "another project can record a no-show" {
  sheet = json.decode_strict<RateSheet>(readme_json)
  booked = hotel_stay.book([stay("2027-03-10/2027-03-14")], 200, sheet, at("2027-03-01T09:00"))
  missed = hotel_stay.no_show(booked.reservation, at("2027-03-11T02:00"))
  expect (missed.fee, missed.reservation.latest().action) == (300, :no_show)
}

test "another project can choose the rate, and is told if it can't be had" {
  sheet = json.decode_strict<RateSheet>(readme_json)
  (three, now) = (stay("2027-03-10/2027-03-13"), at("2027-03-01T09:00"))
  booked = hotel_stay.book([three], 0, sheet, now, choice: "Flex")
  longer = [stay("2027-03-09/2027-03-13")]
  extended = hotel_stay.change(booked.reservation, longer, sheet, now, choice: "Flex")
  expect extended.lines.map(line => line.rate) == List.filled(4, "Flex")
  expect hotel_stay.book([three], 0, sheet, now, "Crew") fails Refusal.no_named_rate("Crew", _, 3)
}
