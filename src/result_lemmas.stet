// Lemmas for the claims of `book`, `change`, `cancel` and `no_show`.
part of reservation

proof fn waiting_never_lowers_fees(nights: Nights, now: HotelTime, later: HotelTime) {
  require now <= later

  claim fee_sum(nights, now) <= fee_sum(nights, later)

  sum_le(
    nights.entry_list(),
    entry => entry.value.fee(entry.key, now).units,
    entry => entry.value.fee(entry.key, later).units,
  )
}

// All that `reprice` claims of the nights' rates and offers.
spec fn is_priced(
  nights: Nights,
  stays: [Stay],
  booked: Nights,
  sheet: RateSheet,
  now: HotelTime,
  choice: Name?,
) -> Bool {
  (every date: Date { nights.has(date) == has_night(stays, date) })
    and (every date, night in nights { is_rated_in(night, date, stays, booked, sheet, choice) })
    and (every date, night in nights { has_right_memory(night, date, booked, sheet) })
    and every stay in stays { has_right_standings(nights, stay, booked, sheet, now) }
}

// Neither updating first-night steps nor carrying fees alters a night's rate, offer or memory.
proof fn still_priced(
  nights: Nights,
  priced: Nights,
  stays: [Stay],
  booked: Nights,
  sheet: RateSheet,
  now: HotelTime,
  choice: Name?,
) {
  require differ_only_in_first_night_steps(nights, priced, booked)
    or differ_only_in_fees(nights, priced)
  require is_priced(priced, stays, booked, sheet, now, choice)

  claim is_priced(nights, stays, booked, sheet, now, choice)

  prove every stay in stays { standings_in(nights, stay) == standings_in(priced, stay) }
  prove every date, night in nights { is_rated_in(night, date, stays, booked, sheet, choice) } by {
    if priced.get(date) is some(was) { rated_alike(night, was, date, stays, booked, sheet, choice) }
  }
}

proof fn rated_alike(
  a: Night,
  b: Night,
  date: Date,
  stays: [Stay],
  booked: Nights,
  sheet: RateSheet,
  choice: Name?,
) {
  require is_same_but_for_count_and_start(a.rate, b.rate)
    and is_rated_in(b, date, stays, booked, sheet, choice)
  require is_same_but_for_count(a.rate, b.rate)
    or booked.get(date) is some(was) and is_same_but_for_count_and_start(was.rate, a.rate)

  claim is_rated_in(a, date, stays, booked, sheet, choice)
}

proof fn fees_change_no_step(
  nights: Nights,
  counted: Nights,
  stays: [Stay],
  booked: Nights,
  to_come: ChargesToCome,
  now: HotelTime,
) {
  require differ_only_in_fees(nights, counted)
    and all_steps_are_right(counted, stays, booked, to_come, now)

  claim all_steps_are_right(nights, stays, booked, to_come, now)

  prove every stay in stays { has_right_steps(nights, stay, booked, to_come, now) } by {
    steps_are_still_right(nights, counted, stay, booked, to_come, now)
  }
}

// The nights that a booking or a change has priced agree with its stays.
proof fn priced_is_sound(
  nights: Nights,
  stays: [Stay],
  booked: Nights,
  sheet: RateSheet,
  now: HotelTime,
) {
  require are_apart(stays) and every date: Date { nights.has(date) == has_night(stays, date) }
  require every date, night in nights {
    any stay in stays { stay.has(date) and night.rate.min_stay <= stay.length() }
  }

  require every stay in stays { has_right_standings(nights, stay, booked, sheet, now) }

  claim is_just(nights, stays) and every stay in stays { is_long_enough(stay, nights) }
}

// The nights that a cancellation leaves agree with its stays, since it doesn't cut a stay in two.
proof fn past_is_sound(nights: Nights, stays: [Stay], past: Nights, ended: [Stay], today: Date) {
  require are_apart(stays) and is_just(nights, stays)
  require every stay in stays { is_long_enough(stay, nights) }
  require not (nights.has(today)
    and today.plus_days(-1) is some(yesterday)
    and nights.has(yesterday))
  require ended == stays.filter(stay => stay.departure <= today)
  require every date: Date {
    past.get(date) == if date < today { nights.get(date) } else { none }
  }

  claim are_apart(ended) and is_just(past, ended)
  claim every stay in ended { is_long_enough(stay, past) }

  prove every stay in stays { not (stay.arrival < today < stay.departure) } by {
    prove if stay.arrival < today < stay.departure {
      stay.has(today) and today.plus_days(-1) is some(yesterday) and stay.has(yesterday)
    }
  }

  prove are_apart(ended)
  prove every date: Date { past.has(date) == has_night(ended, date) }
  prove every stay in ended { standings_in(past, stay) == standings_in(nights, stay) }
}
