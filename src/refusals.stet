// The reasons to refuse a request, how each is worded, and when each is true. `book`, `change`,
// `cancel` and `no_show` claim that they give only a true one, so a sound request gets none.
part of reservation

pub type Refusal =
  | no_nights
  | overlap(night: Date)
  | no_rate(night: Date, stay_length: Int)
  | no_named_rate(name: Name, night: Date, stay_length: Int)
  | night_has_passed(night: Date)
  | before_last_change(at: HotelTime)
  | already_canceled
  | stay_under_way
  | nothing_to_cancel
  | already_no_show
  | no_arrival_yesterday
  | changed_after_arrival(at: HotelTime)
  | too_large

pub Refusal is Shown {
  fn text(self) -> Text {
    match self {
      :no_nights => "no nights were asked for: to give them all up, cancel"
      :overlap(night) => "two of the stays share the night of {night}"
      :no_rate(night, length) =>
        "there's no rate for {night} in a stay of {length.with_noun("night", "nights")}"
      :no_named_rate(name, night, length) => {
        nights = length.with_noun("night", "nights")
        "there's no rate named \"{name}\" for {night} in a stay of {nights}"
      }
      :night_has_passed(night) => "the night of {night} has passed, so it can't be added or dropped"
      :before_last_change(at) => "that time is before the last change, at {at}"
      :already_canceled => "the reservation has been canceled"
      :stay_under_way => "a stay that's under way can't be canceled: to leave early, change it"
      :nothing_to_cancel => "every night has passed, so there's nothing to cancel"
      :already_no_show => "the reservation has been closed by a no-show"
      :no_arrival_yesterday =>
        "no stay began yesterday: a no-show is recorded the day after arrival"
      :changed_after_arrival(at) => "the reservation was changed after the arrival day, at {at}"
      :too_large => "the fees are too large to add up"
    }
  }
}

spec fn is_sound_request(stays: [Stay], booked: Nights, now: HotelTime) -> Bool {
  stays.size > 0 and every date: Date {
    stays.count(stay => stay.has(date)) <= 1 and not alters_past(date, stays, booked, now.date)
  }
}

spec fn is_true_of_request(
  reason: Refusal,
  stays: [Stay],
  booked: Nights,
  sheet: RateSheet,
  now: HotelTime,
  choice: Name?,
) -> Bool {
  match reason {
    :no_nights => stays.size == 0
    :overlap(night) => stays.count(stay => stay.has(night)) >= 2
    :night_has_passed(night) => alters_past(night, stays, booked, now.date)
    :no_rate(night, length) => (choice is none or booked.has(night))
      and lacks_rate(night, length, stays, booked, sheet, choice)
    :no_named_rate(name, night, length) => choice == name
      and not booked.has(night)
      and lacks_rate(night, length, stays, booked, sheet, choice)
    else => false
  }
}

// The night is in a stay of this length, and has no rate for it.
spec fn lacks_rate(
  night: Date,
  length: Int,
  stays: [Stay],
  booked: Nights,
  sheet: RateSheet,
  choice: Name?,
) -> Bool {
  join_stays(stays) returns joined and any stay in joined {
    stay.length() == length and has_no_rate(night, stay, booked, sheet, choice)
  }
}

// The request adds or drops this night, which has passed.
spec fn alters_past(night: Date, stays: [Stay], booked: Nights, today: Date) -> Bool {
  night < today and booked.has(night) != has_night(stays, night)
}

spec fn Reservation.is_open(self, now: HotelTime) -> Bool {
  not closes(@latest().action) and @latest().at <= now
}

spec fn Reservation.is_closed_by(self, reason: Refusal, now: HotelTime) -> Bool {
  match reason {
    :already_canceled => @latest().action == :canceled
    :already_no_show => @latest().action == :no_show
    :before_last_change(at) => at == @latest().at and now < at
    :too_large => @fees + fee_sum(@nights, now) > 40_000_000_000_000_000
    else => false
  }
}

spec fn Reservation.has_nights_left(self, now: HotelTime) -> Bool {
  any date, _ in @nights { date >= now.date }
}

// Tonight is booked, and so was last night.
spec fn Reservation.is_mid_stay(self, today: Date) -> Bool {
  @nights.has(today) and any date, _ in @nights { time.days_between(date, today) == 1 }
}

// A stay begins on this date.
spec fn Reservation.is_arrival(self, date: Date) -> Bool {
  @nights.has(date) and not @is_mid_stay(date)
}
