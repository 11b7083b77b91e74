// When a request may be refused. Each refusal is claimed to be true, so a sound request gets none.
part of reservation

spec fn is_sound_request(stays: [Stay], booked: Nights, now: HotelTime) -> Bool {
  stays.size > 0 and every date: Date {
    stays.count(stay => stay.has(date)) <= 1 and not alters_past(date, stays, booked, now.date)
  }
}

spec fn is_true_of_request(
  reason: Refusal,
  stays: [Stay],
  booked: Nights,
  sheet: RateSheet,
  now: HotelTime,
  choice: Name?,
) -> Bool {
  match reason {
    :no_nights => stays.size == 0
    :overlap(night) => stays.count(stay => stay.has(night)) >= 2
    :night_has_passed(night) => alters_past(night, stays, booked, now.date)
    :no_rate(night, length) => (choice is none or booked.has(night))
      and lacks_rate(night, length, stays, booked, sheet, choice)
    :no_named_rate(name, night, length) => choice == name
      and not booked.has(night)
      and lacks_rate(night, length, stays, booked, sheet, choice)
    else => false
  }
}

// The night is in a stay of this length, and has no rate for it.
spec fn lacks_rate(
  night: Date,
  length: Int,
  stays: [Stay],
  booked: Nights,
  sheet: RateSheet,
  choice: Name?,
) -> Bool {
  join_stays(stays) returns joined and any stay in joined {
    stay.length() == length and has_no_rate(night, stay, booked, sheet, choice)
  }
}

// The request adds or drops this night, which has passed.
spec fn alters_past(night: Date, stays: [Stay], booked: Nights, today: Date) -> Bool {
  night < today and booked.has(night) != has_night(stays, night)
}

spec fn Reservation.is_open(self, now: HotelTime) -> Bool {
  not closes(@latest().action) and @latest().at <= now
}

spec fn Reservation.is_closed_by(self, reason: Refusal, now: HotelTime) -> Bool {
  match reason {
    :already_canceled => @latest().action == :canceled
    :already_no_show => @latest().action == :no_show
    :before_last_change(at) => at == @latest().at and now < at
    :too_large => @fees + fee_sum(@nights, now) > 40_000_000_000_000_000
    else => false
  }
}

spec fn Reservation.has_nights_left(self, now: HotelTime) -> Bool {
  any date, _ in @nights { date >= now.date }
}

// Tonight is booked, and so was last night.
spec fn Reservation.is_mid_stay(self, today: Date) -> Bool {
  @nights.has(today) and any date, _ in @nights { time.days_between(date, today) == 1 }
}

// A stay begins on this date.
spec fn Reservation.is_arrival(self, date: Date) -> Bool {
  @nights.has(date) and not @is_mid_stay(date)
}
