// The rules that span several calls, proved of the same functions that callers use.
part of reservation

// If every rate charges the first night, changing my dates before that charge starts never leaves
// me without one. `stay` is any of my new stays, and only the old ones that it overlaps matter.
pub proof fn changing_in_time_keeps_a_first_night_charge(
  booking: Reservation,
  stays: [Stay],
  sheet: RateSheet,
  now: HotelTime,
  choice: Name?,
  stay: Stay,
) {
  require join_stays(booking.latest().stays) returns had and every was in had {
    if was.arrival < stay.departure and stay.arrival < was.departure {
      awaits_its_charge(was, booking.nights, now)
    }
  }

  claim if booking.change(stays, sheet, now, choice) returns changed
      and changed.latest().stays.has(stay)
      and should_be_charged(stay, changed.nights) {
    stay_charges_a_paid_night(stay, changed.nights)
  }

  if booking.change(stays, sheet, now, choice) returns changed
      and changed.latest().stays.has(stay)
      and should_be_charged(stay, changed.nights)
      and join_stays(booking.latest().stays) returns had
      and booking.charges_to_come(now) returns to_come {
    first_counted_has_the_charge(changed.nights, stay, booking.nights, had, to_come, now)
  }
}

// If the hotel had a rate for a shorter stay when it sold a night, that night is never the reason
// to refuse such a stay, whatever is on sale by then.
pub proof fn a_booked_night_has_a_rate_for_a_shorter_stay(
  stays: [Stay],
  deposit: Amount,
  sheet: RateSheet,
  now: HotelTime,
  choice: Name?,
  shorter: [Stay],
  today: RateSheet,
  later: HotelTime,
  later_choice: Name?,
) {
  claim if book(stays, deposit, sheet, now, choice) returns booked {
    if booked.change(shorter, today, later, later_choice) fails Refusal(reason)
        and reason is :no_rate(date, length) | :no_named_rate(_, date, length) {
      not (booked.nights.has(date) and sheet.has_rate(date, length))
    }
  }

  if book(stays, deposit, sheet, now, choice) returns booked {
    if booked.change(shorter, today, later, later_choice) fails Refusal(reason)
        and reason is :no_rate(date, length)
        and sheet.has_rate(date, length) {
      a_new_night_has_the_sheets_rates(booked, Nights(), sheet, date, length)
    }
  }
}

// The next three extend that to any series of changes. A night is added with a rate for every stay
// that the sheet had one for, no change takes one away, and a night that has one isn't refused.
pub proof fn a_new_night_has_the_sheets_rates(
  booking: Reservation,
  booked: Nights,
  sheet: RateSheet,
  date: Date,
  length: Int,
) {
  // `book` and `change` claim this of what they return.
  require booking.remembers_rates(booked, sheet)
  require not booked.has(date) and sheet.has_rate(date, length)

  claim if booking.nights.get(date) is some(night) { night.has_rate(length) }
}

pub proof fn no_change_forgets_a_rate(
  booking: Reservation,
  stays: [Stay],
  sheet: RateSheet,
  now: HotelTime,
  choice: Name?,
  date: Date,
  length: Int,
) {
  require booking.nights.get(date) is some(was) and was.has_rate(length)

  claim if booking.change(stays, sheet, now, choice) returns changed {
    if changed.nights.get(date) is some(night) { night.has_rate(length) }
  }
}

pub proof fn a_night_with_a_rate_is_not_refused(
  booking: Reservation,
  stays: [Stay],
  sheet: RateSheet,
  now: HotelTime,
  choice: Name?,
  date: Date,
  length: Int,
) {
  require booking.nights.get(date) is some(was) and was.has_rate(length)

  claim if booking.change(stays, sheet, now, choice) fails Refusal(reason) {
    reason != :no_rate(date, length)
      and not (reason is :no_named_rate(_, night, _) and night == date)
  }
}

// If I name a rate, every night that I add is at a rate of that name that's on sale for it.
pub proof fn a_booking_is_at_the_named_rate(
  stays: [Stay],
  deposit: Amount,
  sheet: RateSheet,
  now: HotelTime,
  name: Name,
  date: Date,
) {
  claim if book(stays, deposit, sheet, now, name) returns booked and has_night(stays, date) {
    booked.nights.get(date) is some(night) and is_sold_as(night, date, sheet, name)
  }

  if book(stays, deposit, sheet, now, name) returns booked {
    new_night_is_sold_as(booked, Nights(), sheet, name, date)
  }
}

pub proof fn an_added_night_is_at_the_named_rate(
  booking: Reservation,
  stays: [Stay],
  sheet: RateSheet,
  now: HotelTime,
  name: Name,
  date: Date,
) {
  require has_night(stays, date) and not booking.nights.has(date)

  claim if booking.change(stays, sheet, now, name) returns changed {
    changed.nights.get(date) is some(night) and is_sold_as(night, date, sheet, name)
  }

  if booking.change(stays, sheet, now, name) returns changed {
    new_night_is_sold_as(changed, booking.nights, sheet, name, date)
  }
}

spec fn is_sold_as(night: Night, date: Date, sheet: RateSheet, name: Name) -> Bool {
  night.rate.name == name and any rate in sheet.rates {
    rate.name == name
      and rate.first <= date <= rate.last
      and rate.price == night.rate.price
      and rate.min_stay == night.rate.min_stay
  }
}

// Whatever rate I name, a night that's added or repriced isn't given a price below what the hotel
// asks today, for its stay or for any shorter one in which it would keep that rate.
pub proof fn no_night_gets_a_withdrawn_price(
  booking: Reservation,
  stays: [Stay],
  sheet: RateSheet,
  now: HotelTime,
  choice: Name?,
  stay: Stay,
  date: Date,
  length: Int,
) {
  require stay.has(date) and length <= stay.length()
  require not (booking.nights.get(date) is some(was) and was.rate.min_stay <= stay.length())

  claim if booking.change(stays, sheet, now, choice) returns changed
      and changed.latest().stays.has(stay)
      and changed.nights.get(date) is some(night) {
    if night.rate.min_stay <= length { not sheet.asks_more(night.rate.price, date, length) }
  }

  if booking.change(stays, sheet, now, choice) returns changed
      and changed.latest().stays.has(stay)
      and changed.nights.get(date) is some(night)
      and night.rate.min_stay <= length {
    right_rate_is_not_withdrawn(night.rate, date, stay, booking.nights, sheet, choice, length)
  }
}

// A retained night keeps its price, free or paid, in a stay that's long enough for its rate and for
// the free nights that are retained. The one exception is a night that its offer now makes free.
pub proof fn a_retained_night_keeps_its_price(
  booking: Reservation,
  stays: [Stay],
  sheet: RateSheet,
  now: HotelTime,
  choice: Name?,
  stay: Stay,
  date: Date,
  was: Night,
) {
  require stay.has(date) and booking.nights.get(date) == was
  require was.rate.min_stay <= stay.length()
  require not was.is_free() or nights_needed(standings_in(booking.nights, stay)) <= stay.length()

  claim if booking.change(stays, sheet, now, choice) returns changed
      and changed.latest().stays.has(stay) {
    changed.nights.get(date) is some(night)
      and (night.price() == was.price()
        or night.price() == 0 and is_earned(was, standings_in(changed.nights, stay)))
  }

  if booking.change(stays, sheet, now, choice) returns changed
      and changed.latest().stays.has(stay) {
    price_is_kept(booking.nights, changed, sheet, choice, stay, date, was)
  }
}

// The night has an offer, and that gives no more than one in every `nth` of its nights in this
// stay.
spec fn is_earned(night: Night, stay: [Standing?]) -> Bool {
  night.standing is some(standing)
    and given_by(stay, standing.offer) <= sold_with(stay, standing.offer) / standing.offer.nth
}

// A night that I already owe on is never made free while another night of that stay and offer could
// be. That's any `other` that's being added, or that cost nothing to cancel.
pub proof fn an_owed_night_is_the_last_to_be_made_free(
  booking: Reservation,
  stays: [Stay],
  sheet: RateSheet,
  now: HotelTime,
  choice: Name?,
  stay: Stay,
  owed: Date,
  other: Date,
) {
  require stay.has(owed) and booking.nights.get(owed) is some(was) and was.fee(owed, now) > 0
  require stay.has(other)
    and not (booking.nights.get(other) is some(was) and was.fee(other, now) > 0)

  claim if booking.change(stays, sheet, now, choice) returns changed
      and changed.latest().stays.has(stay)
      and changed.nights.get(owed)?.standing is some(freed)
      and changed.nights.get(other)?.standing is some(spare) {
    if freed.is_free and spare.offer == freed.offer { spare.is_free }
  }

  if booking.change(stays, sheet, now, choice) returns changed
      and changed.latest().stays.has(stay) {
    owed_night_is_last(changed.nights, stay, booking.nights, sheet, now, owed, other)
  }
}

// Every night that was asked for is booked, and no other. The stays that are recorded, by which
// minimum stays and offers are judged, are the unbroken runs of those nights.
spec fn Reservation.has_just(self, asked: [Stay]) -> Bool {
  is_joining(@latest().stays, asked)
    and every date: Date { @nights.has(date) == has_night(asked, date) }
}

// The deposit has paid for everything.
spec fn Reservation.is_paid(self) -> Bool {
  @deposit.forfeited == @fees and @deposit.applied == price_sum(@nights)
}

// The nights before this day are left just as they were, and no others are left.
spec fn Reservation.has_nights_before(self, day: Date, booked: Nights) -> Bool {
  every date: Date {
    @nights.get(date) == if date < day { booked.get(date) } else { none }
  }
}

// A night keeps its rate, deadlines included, exactly when its stay is long enough for that rate.
spec fn Reservation.is_rated(self, booked: Nights, sheet: RateSheet, choice: Name?) -> Bool {
  every date, night in @nights {
    any stay in @latest().stays {
      stay.has(date)
        and night.rate.min_stay <= stay.length()
        and is_right_rate(night.rate, date, stay, booked, sheet, choice)
    }
  }
}

// A night remembers the rates for shorter stays that were on sale when it was added.
spec fn Reservation.remembers_rates(self, booked: Nights, sheet: RateSheet) -> Bool {
  every date, night in @nights { has_right_memory(night, date, booked, sheet) }
}

// No stay is too short for its free nights, and each keeps and earns those that it should.
spec fn Reservation.has_fair_free_nights(
  self,
  booked: Nights,
  sheet: RateSheet,
  now: HotelTime,
) -> Bool {
  every stay in @latest().stays { has_right_standings(@nights, stay, booked, sheet, now) }
}

// Each first-night step applies to just the nights that it should.
spec fn Reservation.has_right_first_nights(
  self,
  booked: Nights,
  to_come: ChargesToCome,
  now: HotelTime,
) -> Bool {
  have_right_steps(@nights, @latest().stays, booked, to_come, now)
}

spec fn have_right_steps(
  nights: Nights,
  stays: [Stay],
  booked: Nights,
  to_come: ChargesToCome,
  now: HotelTime,
) -> Bool {
  (every stay in stays { has_right_steps(nights, stay, booked, to_come, now) })
    and every date, night in nights { keeps_started_steps(night, booked.get(date), now) }
}

// One event is added to the history, and the books balance across it. The deposit
// is the same money, its refund is reported once, and what was forfeited stays so.
spec fn Reservation.follows(self, before: Reservation, action: Action, now: HotelTime) -> Bool {
  event = @latest()
  @history == before.history + [event]
    and event.action == action
    and event.at == now
    and @deposit.paid == before.deposit.paid
    and @deposit.refunded == before.deposit.refunded + event.refund
    and @deposit.forfeited >= before.deposit.forfeited
    and @fees == before.fees + event.fee
    and event.difference == price_sum(@nights) - price_sum(before.nights) + event.fee
}
