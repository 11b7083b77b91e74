// What's promised about free nights, with the lemmas that prove it.
part of reservation

// A retained night keeps its price, free or paid, in a stay that's long enough for its rate and for
// the free nights that are retained. The one exception is a night that its offer now makes free.
pub proof fn a_retained_night_keeps_its_price(
  booking: Reservation,
  stays: [Stay],
  sheet: RateSheet,
  now: HotelTime,
  choice: Name?,
  stay: Stay,
  date: Date,
  was: Night,
) {
  require stay.has(date) and booking.nights.get(date) == was
  require was.rate.min_stay <= stay.length()
  require not was.is_free() or nights_needed(standings_in(booking.nights, stay)) <= stay.length()

  claim if booking.change(stays, sheet, now, choice) returns changed
      and changed.latest().stays.has(stay) {
    changed.nights.get(date) is some(night)
      and (night.price() == was.price()
        or night.price() == 0 and is_earned(was, standings_in(changed.nights, stay)))
  }

  if booking.change(stays, sheet, now, choice) returns changed
      and changed.latest().stays.has(stay) {
    price_is_kept(booking.nights, changed, sheet, choice, stay, date, was)
  }
}

// The night has an offer, and that gives no more than one in every `nth` of its nights in this
// stay.
spec fn is_earned(night: Night, stay: [Standing?]) -> Bool {
  night.standing is some(standing)
    and given_by(stay, standing.offer) <= sold_with(stay, standing.offer) / standing.offer.nth
}

proof fn price_is_kept(
  booked: Nights,
  changed: Reservation,
  sheet: RateSheet,
  choice: Name?,
  stay: Stay,
  date: Date,
  was: Night,
) {
  require stay.has(date) and booked.get(date) == was and was.rate.min_stay <= stay.length()
  require not was.is_free() or nights_needed(standings_in(booked, stay)) <= stay.length()
  require are_apart(changed.latest().stays) and changed.latest().stays.has(stay)
  require changed.nights.has(date) and changed.is_rated(booked, sheet, choice)
  require is_fair_award(standings_before(stay, booked, sheet), standings_in(changed.nights, stay))

  claim changed.nights.get(date) is some(night)
    and (night.price() == was.price()
      or night.price() == 0 and is_earned(was, standings_in(changed.nights, stay)))

  before = standings_before(stay, booked, sheet)
  prove nights_needed(before) == nights_needed(standings_in(booked, stay))
  i = time.days_between(stay.arrival, date)
  prove stay.nights()[i] == date
}

// A night that I already owe on is never made free while another night of that stay and offer could
// be. That's any `other` that's being added, or that cost nothing to cancel.
pub proof fn an_owed_night_is_the_last_to_be_made_free(
  booking: Reservation,
  stays: [Stay],
  sheet: RateSheet,
  now: HotelTime,
  choice: Name?,
  stay: Stay,
  owed: Date,
  other: Date,
) {
  require stay.has(owed) and booking.nights.get(owed) is some(was) and was.fee(owed, now) > 0
  require stay.has(other)
    and not (booking.nights.get(other) is some(was) and was.fee(other, now) > 0)

  claim if booking.change(stays, sheet, now, choice) returns changed
      and changed.latest().stays.has(stay)
      and changed.nights.get(owed)?.standing is some(freed)
      and changed.nights.get(other)?.standing is some(spare) {
    if freed.is_free and spare.offer == freed.offer { spare.is_free }
  }

  if booking.change(stays, sheet, now, choice) returns changed
      and changed.latest().stays.has(stay) {
    owed_night_is_last(changed.nights, stay, booking.nights, sheet, now, owed, other)
  }
}

proof fn owed_night_is_last(
  nights: Nights,
  stay: Stay,
  booked: Nights,
  sheet: RateSheet,
  now: HotelTime,
  owed: Date,
  other: Date,
) {
  require has_right_standings(nights, stay, booked, sheet, now)
  require stay.has(owed) and booked.get(owed) is some(was) and was.fee(owed, now) > 0
  require stay.has(other) and not (booked.get(other) is some(was) and was.fee(other, now) > 0)

  claim if nights.get(owed)?.standing is some(freed)
      and nights.get(other)?.standing is some(spare) {
    if freed.is_free and spare.offer == freed.offer { spare.is_free }
  }

  (i, k) = (time.days_between(stay.arrival, owed), time.days_between(stay.arrival, other))
  prove stay.nights()[i] == owed and stay.nights()[k] == other
  prove which_have_fees(stay, booked, now)[i] and not which_have_fees(stay, booked, now)[k]
  prove standings_in(nights, stay)[k] == nights.get(other)?.standing
}
