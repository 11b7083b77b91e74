// What's promised about remembered and named rates, with the lemmas that prove it.
part of reservation

// If the hotel had a rate for a shorter stay when it sold a night, that night is never the reason
// to refuse such a stay, whatever is on sale by then.
pub proof fn a_booked_night_has_a_rate_for_a_shorter_stay(
  stays: [Stay],
  deposit: Amount,
  sheet: RateSheet,
  now: HotelTime,
  choice: Name?,
  shorter: [Stay],
  today: RateSheet,
  later: HotelTime,
  later_choice: Name?,
) {
  claim if book(stays, deposit, sheet, now, choice) returns booked {
    if booked.change(shorter, today, later, later_choice) fails Refusal(reason)
        and reason is :no_rate(date, length) | :no_named_rate(_, date, length) {
      not (booked.nights.has(date) and sheet.has_rate(date, length))
    }
  }

  if book(stays, deposit, sheet, now, choice) returns booked {
    if booked.change(shorter, today, later, later_choice) fails Refusal(reason)
        and reason is :no_rate(date, length)
        and sheet.has_rate(date, length) {
      a_new_night_has_the_sheets_rates(booked, Nights(), sheet, date, length)
    }
  }
}

// A night is added with a rate for every length of stay that the sheet had one for.
pub proof fn a_new_night_has_the_sheets_rates(
  booking: Reservation,
  booked: Nights,
  sheet: RateSheet,
  date: Date,
  length: Int,
) {
  // `book` and `change` claim this of what they return.
  require booking.remembers_rates(booked, sheet)
  require not booked.has(date) and sheet.has_rate(date, length)

  claim if booking.nights.get(date) is some(night) { night.has_rate(length) }
}

// A night that has a rate for a length of stay goes on having one, through any series of changes.
pub proof fn no_change_forgets_a_rate(
  booking: Reservation,
  stays: [Stay],
  sheet: RateSheet,
  now: HotelTime,
  choice: Name?,
  date: Date,
  length: Int,
) {
  require booking.nights.get(date) is some(was) and was.has_rate(length)

  claim if booking.change(stays, sheet, now, choice) returns changed {
    if changed.nights.get(date) is some(night) { night.has_rate(length) }
  }
}

// A night that has a rate for a length of stay is never the reason to refuse such a stay.
pub proof fn a_night_with_a_rate_is_not_refused(
  booking: Reservation,
  stays: [Stay],
  sheet: RateSheet,
  now: HotelTime,
  choice: Name?,
  date: Date,
  length: Int,
) {
  require booking.nights.get(date) is some(was) and was.has_rate(length)

  claim if booking.change(stays, sheet, now, choice) fails Refusal(reason) {
    reason != :no_rate(date, length)
      and not (reason is :no_named_rate(_, night, _) and night == date)
  }
}

// If I name a rate, every night that I book is at a rate of that name that's on sale for it.
pub proof fn a_booking_is_at_the_named_rate(
  stays: [Stay],
  deposit: Amount,
  sheet: RateSheet,
  now: HotelTime,
  name: Name,
  date: Date,
) {
  claim if book(stays, deposit, sheet, now, name) returns booked and has_night(stays, date) {
    booked.nights.get(date) is some(night) and is_sold_as(night, date, sheet, name)
  }

  if book(stays, deposit, sheet, now, name) returns booked {
    new_night_is_sold_as(booked, Nights(), sheet, name, date)
  }
}

// If I name a rate, every night that a change adds is at a rate of that name that's on sale for it.
pub proof fn an_added_night_is_at_the_named_rate(
  booking: Reservation,
  stays: [Stay],
  sheet: RateSheet,
  now: HotelTime,
  name: Name,
  date: Date,
) {
  require has_night(stays, date) and not booking.nights.has(date)

  claim if booking.change(stays, sheet, now, name) returns changed {
    changed.nights.get(date) is some(night) and is_sold_as(night, date, sheet, name)
  }

  if booking.change(stays, sheet, now, name) returns changed {
    new_night_is_sold_as(changed, booking.nights, sheet, name, date)
  }
}

spec fn is_sold_as(night: Night, date: Date, sheet: RateSheet, name: Name) -> Bool {
  night.rate.name == name and any rate in sheet.rates {
    rate.name == name
      and rate.first <= date <= rate.last
      and rate.price == night.rate.price
      and rate.min_stay == night.rate.min_stay
  }
}

proof fn new_night_is_sold_as(
  booking: Reservation,
  booked: Nights,
  sheet: RateSheet,
  name: Name,
  date: Date,
) {
  require booking.is_rated(booked, sheet, name) and not booked.has(date)

  claim if booking.nights.get(date) is some(night) { is_sold_as(night, date, sheet, name) }
}

// Whatever rate I name, a night that's added or repriced isn't given a price below what the hotel
// asks today, for its stay or for any shorter one in which it would keep that rate.
pub proof fn no_night_gets_a_withdrawn_price(
  booking: Reservation,
  stays: [Stay],
  sheet: RateSheet,
  now: HotelTime,
  choice: Name?,
  stay: Stay,
  date: Date,
  length: Int,
) {
  require stay.has(date) and length <= stay.length()
  require not (booking.nights.get(date) is some(was) and was.rate.min_stay <= stay.length())

  claim if booking.change(stays, sheet, now, choice) returns changed
      and changed.latest().stays.has(stay)
      and changed.nights.get(date) is some(night) {
    if night.rate.min_stay <= length { not sheet.asks_more(night.rate.price, date, length) }
  }

  if booking.change(stays, sheet, now, choice) returns changed
      and changed.latest().stays.has(stay)
      and changed.nights.get(date) is some(night)
      and night.rate.min_stay <= length {
    right_rate_is_not_withdrawn(night.rate, date, stay, booking.nights, sheet, choice, length)
  }
}
