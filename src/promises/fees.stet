// What's promised about fees across several calls, with the lemmas that prove it.
part of reservation

// Moving dates and then canceling never costs less than canceling at the moment of the move.
pub proof fn moving_escapes_no_fee(
  booking: Reservation,
  stays: [Stay],
  sheet: RateSheet,
  now: HotelTime,
  choice: Name?,
  later: HotelTime,
) {
  claim if booking.change(stays, sheet, now, choice) returns moved {
    if moved.cancel(later) returns canceled and booking.cancel(now) returns at_once {
      canceled.total() >= at_once.total()
    }
  }

  no_change_lowers_the_cost_to_cancel(booking, stays, sheet, now, choice, later)
}

// Moving dates and then not showing up never costs less than canceling at the moment of the move.
pub proof fn moving_and_not_showing_up_escapes_no_fee(
  booking: Reservation,
  stays: [Stay],
  sheet: RateSheet,
  now: HotelTime,
  choice: Name?,
  later: HotelTime,
) {
  claim if booking.change(stays, sheet, now, choice) returns moved {
    if moved.no_show(later) returns missed and booking.cancel(now) returns at_once {
      missed.total() >= at_once.total()
    }
  }

  if later.date.plus_days(-1) is some(arrival) {
    no_change_lowers_the_cost_to_cancel(booking, stays, sheet, now, choice, end_of(arrival))
  }
}

// With `waiting_never_lowers_the_cost_to_cancel`, this shows that no series of changes escapes a
// fee.
pub proof fn no_change_lowers_the_cost_to_cancel(
  booking: Reservation,
  stays: [Stay],
  sheet: RateSheet,
  now: HotelTime,
  choice: Name?,
  later: HotelTime,
) {
  claim if booking.change(stays, sheet, now, choice) returns changed {
    if booking.cost_to_cancel(now) returns before and changed.cost_to_cancel(later) returns after {
      before <= after
    }
  }
}

pub proof fn waiting_never_lowers_the_cost_to_cancel(
  booking: Reservation,
  now: HotelTime,
  later: HotelTime,
) {
  require now <= later

  claim if booking.cost_to_cancel(now) returns before
      and booking.cost_to_cancel(later) returns after {
    before <= after
  }

  waiting_never_lowers_fees(booking.nights, now, later)
}

// A guest who stays in the end escapes no fee either.
pub proof fn canceling_never_costs_more_than_staying(booking: Reservation, now: HotelTime) {
  claim if booking.cost_to_cancel(now) returns cost and booking.total() returns total {
    cost <= total
  }
}

// If I give up some nights and the rest keep their rates and prices, canceling the rest at that
// moment costs me in all just what canceling everything would have.
pub proof fn giving_up_nights_in_two_steps_costs_the_same(
  booking: Reservation,
  stays: [Stay],
  sheet: RateSheet,
  now: HotelTime,
  choice: Name?,
) {
  claim if booking.change(stays, sheet, now, choice) returns rest
      and are_all_kept(rest.nights, booking.nights) {
    if rest.cost_to_cancel(now) returns after and booking.cost_to_cancel(now) returns before {
      after == before
    }
  }

  if booking.change(stays, sheet, now, choice) returns rest
      and are_all_kept(rest.nights, booking.nights) {
    prove every date, night in rest.nights { night.fee(date, now) == night.min_fee } by {
      kept_night_costs_what_it_carries(booking.nights, date, night, now)
    }

    prove fee_sum(rest.nights, now) == min_fee_sum(rest.nights)
  }
}

// Each of these nights was booked, at the same rate and price.
spec fn are_all_kept(nights: Nights, booked: Nights) -> Bool {
  every date, night in nights {
    booked.get(date) is some(was)
      and is_same_but_for_count_and_start(was.rate, night.rate)
      and was.price() == night.price()
  }
}

proof fn kept_night_costs_what_it_carries(
  booked: Nights,
  date: Date,
  night: Night,
  now: HotelTime,
) {
  require booked.get(date) is some(was)
    and is_same_but_for_count_and_start(was.rate, night.rate)
    and was.price() == night.price()
  require carries_own_fee(booked, date, night, now)
    and keeps_started_steps(night, booked.get(date), now)

  claim night.fee(date, now) == night.min_fee
}

// A no-show costs just what canceling at the end of the arrival day would have, and leaves the same
// nights.
pub proof fn a_no_show_costs_what_canceling_would_have(
  booking: Reservation,
  arrival: Date,
  now: HotelTime,
) {
  require time.days_between(arrival, now.date) == 1

  claim if booking.no_show(now) returns missed
      and booking.cancel(end_of(arrival)) returns canceled {
    missed.total() == canceled.total()
      and every date: Date { missed.nights.get(date) == canceled.nights.get(date) }
  }
}
