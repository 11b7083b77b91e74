// The rules that span several calls, proved of the same functions that callers use.
part of reservation

// Moving dates and then canceling never costs less than canceling at the moment of the move.
pub proof fn moving_escapes_no_fee(
  booking: Reservation,
  stays: [Stay],
  sheet: RateSheet,
  now: HotelTime,
  later: HotelTime,
) {
  claim if booking.change(stays, sheet, now) returns moved {
    if moved.cancel(later) returns canceled and booking.cancel(now) returns at_once {
      canceled.total() >= at_once.total()
    }
  }

  no_change_lowers_the_cost_to_cancel(booking, stays, sheet, now, later)
}

// The next three extend that to any series of changes, and to a guest who stays in the end.
pub proof fn no_change_lowers_the_cost_to_cancel(
  booking: Reservation,
  stays: [Stay],
  sheet: RateSheet,
  now: HotelTime,
  later: HotelTime,
) {
  claim if booking.change(stays, sheet, now) returns changed {
    if booking.cost_to_cancel(now) returns before and changed.cost_to_cancel(later) returns after {
      before <= after
    }
  }
}

pub proof fn waiting_never_lowers_the_cost_to_cancel(
  booking: Reservation,
  now: HotelTime,
  later: HotelTime,
) {
  require now <= later

  claim if booking.cost_to_cancel(now) returns before
      and booking.cost_to_cancel(later) returns after {
    before <= after
  }

  sum_le(
    booking.nights.entry_list(),
    entry => entry.value.fee(entry.key, now).units,
    entry => entry.value.fee(entry.key, later).units,
  )
}

pub proof fn canceling_never_costs_more_than_staying(booking: Reservation, now: HotelTime) {
  claim if booking.cost_to_cancel(now) returns cost and booking.total() returns total {
    cost <= total
  }
}

// Every night that was asked for is booked, and no other. The stays that are recorded, by which
// minimum stays and offers are judged, are the unbroken runs of those nights.
spec fn Reservation.has_just(self, asked: [Stay]) -> Bool {
  is_joining(@latest().stays, asked)
    and every date: Date { @nights.has(date) == has_night(asked, date) }
}

// A night keeps its rate, deadlines included, exactly when its stay is long enough for that rate.
spec fn Reservation.is_rated(self, booked: Nights, sheet: RateSheet) -> Bool {
  every date, night in @nights {
    any stay in @latest().stays {
      stay.has(date)
        and night.rate.min_stay <= stay.length()
        and is_right_rate(night.rate, date, stay, booked, sheet)
    }
  }
}

// The books balance across one change or cancellation. The deposit is the same money, its refund is
// reported once, and the hotel keeps no more of it than it's owed.
spec fn Reservation.follows(self, before: Reservation) -> Bool {
  event = @latest()
  @deposit.paid == before.deposit.paid
    and @deposit.refunded == before.deposit.refunded + event.refund
    and @fees == before.fees + event.fee
    and @keeps_only_what_is_owed()
}

spec fn Reservation.keeps_only_what_is_owed(self) -> Bool {
  @deposit.forfeited <= @fees
    and @deposit.applied <= @nights.entry_list().sum(entry => entry.value.price())
}
