// Reservations that a hotel supplies: which can be read, and what leaving out a field can do.
import json
import ./cancellation { Penalty }
import ./helpers {
  Supplied, at, first_night_sheet, first_night_step, four_for_three, march, night, rate, stay,
  usual_sheet,
}
import ./money { Money }
import ./nights { Night, Nights }
import ./offers { Standing }
import ./rates { LockedOffer, Rate, RateSheet }
import ./reservation { Event, Reservation, book }

const out_of_order = `breaks a rule on "history"`
const bad_nights = `breaks a rule on "nights" and "history"`

// Shortened to three nights for a fee of 50, which leaves 300 applied and 50 refunded.
fn shortened() -> Supplied {
  booked = book([stay(10, 14)], 400, usual_sheet(), at(1))
  Supplied.from(booked.change([stay(10, 13)], usual_sheet(), at(4)))
}

// Alters a sound reservation, and returns why it can't then be read.
fn complaint(alter: fn(edit Supplied), take supplied: Supplied = shortened()) -> Text {
  alter(edit supplied)
  _ = supplied.read() catch e { return "{e}" }
  "accepted"
}

// Adds a free night, so the money still adds up.
fn add_free_night(edit supplied: Supplied, nth: Int) {
  supplied.nights[march(13)] = Night {
    ..night(100),
    standing: Standing { offer: LockedOffer { name: "Free", nth }, is_free: true },
  }

  supplied.history[1].stays = [stay(10, 14)]
}

// Has a no-show leave this night, at no price.
fn leave_night(edit supplied: Supplied, day: Int) {
  supplied.nights[march(day)] = night(0)
  supplied.history[1].stays = [stay(day, day + 1)]
}

// The JSON with each field in turn left out, by giving it a name that `json.decode` skips.
fn with_a_field_left_out(saved: Str) -> List<Text> {
  var copies = List<Text>()
  for i in 0..saved.size {
    if saved.bytes[i..].starts_with(`":`) { copies.push("{saved[..i]}_{saved[i..]}") }
  }

  copies
}

// The first change brings in the remembered rate, and the second is the day before its deadline.
fn drop_two_nights(booked: Reservation) -> Reservation {
  no_rates = RateSheet { rates: [] }
  booked.change([stay(11, 13)], no_rates, at(5)).change([stay(12, 13)], no_rates, at(9))
}

test "a deposit can't have been forfeited for fees that weren't charged" {
  var supplied = Supplied.from(book([stay(10, 13)], 300, usual_sheet(), at(1)))
  (supplied.deposit.applied, supplied.deposit.forfeited) = (100, 200)
  expect supplied.read() fails json.Error { .. }
}

test "a reservation whose money contradicts itself is refused" {
  expect complaint(_ => {}) == "accepted"
  expect complaint(s => s.history[1].fee = 0) == `breaks a rule on "fees" and "history"`
  expect complaint(s => s.history[1].refund = 0) == `breaks a rule on "deposit" and "history"`
  expect complaint(s => s.history[0].difference = each(399.99, Money.units(Int.min_value())))
    == `breaks a rule on "nights", "fees" and "history"`
  expect complaint(s => (s.deposit.applied, s.deposit.forfeited) = each((350, 0), (250, 100)))
    == `breaks a rule on "fees" and "deposit"`
  expect complaint(s => (s.deposit.paid, s.deposit.applied) = (400.01, 300.01))
    == `breaks a rule on "nights" and "deposit"`
}

test "a history that's out of order is refused" {
  expect complaint(s => s.history[0].at = at(4)) == "accepted"
  expect complaint(s => s.history[0].at = at(4, "12:01")) == out_of_order
  expect complaint(s => s.history[0].action = :changed) == out_of_order
  expect complaint(s => s.history[1].action = :booked) == out_of_order
  expect complaint(s => {
    s.history[1].action = :canceled
    s.history.push(Event { ..s.history[1], action: :changed, difference: 0, fee: 0, refund: 0 })
  }) == out_of_order
}

test "a reservation's nights have to be those of its latest stays" {
  expect complaint(s => s.history[1].stays = [stay(12, 13), stay(10, 12)]) == "accepted"
  expect complaint(s => s.history[1].stays = [stay(10, 14)]) == bad_nights
  expect complaint(s => s.history[1].stays = [stay(10, 13), stay(20, 21)]) == bad_nights
  expect complaint(s => s.history[1].stays = [stay(10, 13), stay(12, 13)]) == bad_nights
  expect complaint(s => s.nights[march(each(9, 13))] = night(0)) == bad_nights
  expect complaint(s => (s.nights, s.history[1].stays) = (Nights(), [])) == bad_nights
  expect complaint(s => s.history[1].action = :canceled) == bad_nights
}

test "a supplied stay has to be long enough for its rates and its free nights" {
  expect complaint(s => s.nights[march(11)].rate.min_stay = 4) == bad_nights
  expect complaint(s => add_free_night(edit s, 4)) == "accepted"
  expect complaint(s => add_free_night(edit s, each(5, Int.max_value()))) == bad_nights
}

test "a supplied no-show has to be one that could have been recorded" {
  missed =
    Supplied.from(book([stay(10, 14)], 200, first_night_sheet(), at(1, "09:00")).no_show(at(11)))
  expect complaint(s => leave_night(edit s, 8), missed) == "accepted"
  expect complaint(s => leave_night(edit s, each(9, 10, 11)), missed) == bad_nights
  expect complaint(s => s.history[0].at = at(10, "23:59"), missed) == "accepted"
  expect complaint(s => s.history[0].at = at(11, "00:00"), missed) == out_of_order
  canceled = Event { ..missed.history[1], action: :canceled, difference: 0, fee: 0, refund: 0 }
  expect complaint(s => s.history.push(canceled), missed) == out_of_order
}

test "no field can be left out of a reservation to make it cheaper to cancel" {
  var sheet = RateSheet { ..usual_sheet(), offers: [four_for_three()] }
  nights: Int? = each(none, 1)
  for edit listed in sheet.rates { listed.cancellation[1].nights = nights }
  (now, arrival) = (at(each(2, 4, 9)), each(10, 12, 40))
  booked = book([stay(10, 14)], 150, sheet, at(1))
  whole = booked.change([stay(arrival, arrival + each(2, 3, 4))], sheet, now)

  // Shortening this on an empty sheet brings in the rates that it remembers.
  (shorter, no_rates) = ([stay(arrival, arrival + 2)], RateSheet { rates: [] })
  whole_shortened = whole.change(shorter, no_rates, now)
  for text in with_a_field_left_out(json.encode(whole)) {
    partial = json.try_decode<Reservation>(text) else continue
    for day in 1..=45 {
      expect partial.cost_to_cancel(at(day)) >= whole.cost_to_cancel(at(day))
    }

    cut = partial.change(shorter, no_rates, now) catch :no_rate(_, _) { continue }
    for day in 1..=45 {
      expect cut.cost_to_cancel(at(day)) >= whole_shortened.cost_to_cancel(at(day))
    }
  }
}

test "no field of a first-night step can be left out to shed its charge in the next count" {
  sheet = first_night_sheet(each(first_night_step(), Penalty { percent: 100, nights: 1 }))
  booked = book([stay(10, 13)], 0, sheet, at(1))
  (now, wanted) = (at(each(5, 9), "19:00"), [stay(each(9, 11), 13)])
  today = first_night_sheet(price: each(100, 200))
  whole = booked.change(wanted, today, now)
  for text in with_a_field_left_out(json.encode(booked)) {
    partial = json.try_decode<Reservation>(text) else continue
    changed = partial.change(wanted, today, now)
    for day in 5..=13 {
      expect changed.cost_to_cancel(at(day)) >= whole.cost_to_cancel(at(day))
    }
  }
}

test "a remembered first-night step can't be made to start days early by leaving out a field" {
  var sheet = first_night_sheet(each(first_night_step(), Penalty { percent: 100, nights: 1 }))
  sheet.rates.push(Rate { ..rate("Saver", 100), min_stay: 3 })
  booked = book([stay(10, 13)], 0, sheet, at(1))
  whole = drop_two_nights(booked)
  for text in with_a_field_left_out(json.encode(booked)) {
    partial = json.try_decode<Reservation>(text) else continue
    cut = drop_two_nights(partial) catch :no_rate(_, _) { continue }
    expect cut.cost_to_cancel(at(11)) >= whole.cost_to_cancel(at(11))
  }
}

test "a remembered step without its time starts at midnight" {
  var sheet = first_night_sheet()
  sheet.rates.push(Rate { ..rate("Saver", 100), min_stay: 3 })
  var supplied = json.decode<json.Tree>(json.encode(book([stay(10, 13)], 0, sheet, at(1))))
  step = ["nights", "2027-03-11", "shorter_rates", "0", "cancellation", "0"]
  expect supplied.remove_at(step + ["at"]) is not none
  shortened = json.decode_strict<Reservation>(supplied.json())
    .change([stay(11, 13)], RateSheet { rates: [] }, at(5))
  expect shortened.nights[march(11)].rate.deadlines[0].from == at(10, "00:00")
}
