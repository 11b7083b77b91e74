// The terms in which `book`, `change`, `cancel` and `no_show` claim what they return.
part of reservation

// Every night that was asked for is booked, and no other. The stays that are recorded, by which
// minimum stays and offers are judged, are the unbroken runs of those nights.
spec fn Reservation.has_just(self, asked: [Stay]) -> Bool {
  is_joining(@latest().stays, asked)
    and every date: Date { @nights.has(date) == has_night(asked, date) }
}

// The deposit has paid for everything.
spec fn Reservation.is_paid(self) -> Bool {
  @deposit.forfeited == @fees and @deposit.applied == price_sum(@nights)
}

// The nights before this day are left just as they were, and no others are left.
spec fn Reservation.has_nights_before(self, day: Date, booked: Nights) -> Bool {
  every date: Date {
    @nights.get(date) == if date < day { booked.get(date) } else { none }
  }
}

// A night keeps its rate, deadlines included, exactly when its stay is long enough for that rate.
spec fn Reservation.is_rated(self, booked: Nights, sheet: RateSheet, choice: Name?) -> Bool {
  every date, night in @nights {
    is_rated_in(night, date, @latest().stays, booked, sheet, choice)
  }
}

// A night remembers the rates for shorter stays that were on sale when it was added.
spec fn Reservation.remembers_rates(self, booked: Nights, sheet: RateSheet) -> Bool {
  every date, night in @nights { has_right_memory(night, date, booked, sheet) }
}

// No stay is too short for its free nights, and each keeps and earns those that it should.
spec fn Reservation.has_fair_free_nights(
  self,
  booked: Nights,
  sheet: RateSheet,
  now: HotelTime,
) -> Bool {
  every stay in @latest().stays { has_right_standings(@nights, stay, booked, sheet, now) }
}

// Each first-night step applies to just the nights that it should.
spec fn Reservation.has_right_first_nights(
  self,
  booked: Nights,
  to_come: ChargesToCome,
  now: HotelTime,
) -> Bool {
  all_steps_are_right(@nights, @latest().stays, booked, to_come, now)
}

spec fn all_steps_are_right(
  nights: Nights,
  stays: [Stay],
  booked: Nights,
  to_come: ChargesToCome,
  now: HotelTime,
) -> Bool {
  (every stay in stays { has_right_steps(nights, stay, booked, to_come, now) })
    and every date, night in nights { keeps_started_steps(night, booked.get(date), now) }
}

// One event is added to the history, and the books balance across it. The deposit
// is the same money, its refund is reported once, and what was forfeited stays so.
spec fn Reservation.follows(self, before: Reservation, action: Action, now: HotelTime) -> Bool {
  event = @latest()
  @history == before.history + [event]
    and event.action == action
    and event.at == now
    and @deposit.paid == before.deposit.paid
    and @deposit.refunded == before.deposit.refunded + event.refund
    and @deposit.forfeited >= before.deposit.forfeited
    and @fees == before.fees + event.fee
    and event.difference == price_sum(@nights) - price_sum(before.nights) + event.fee
}
