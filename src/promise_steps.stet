// Lemmas that only this module's proofs use.
part of reservation

// A guest who leaves today pays no more for the nights that have passed than one who books others.
proof fn past_costs_no_more(
  booked: Nights,
  left: Reservation,
  had: [Stay],
  leaving_choice: Name?,
  moved: Reservation,
  stays: [Stay],
  sheet: RateSheet,
  choice: Name?,
  now: HotelTime,
  later: HotelTime,
) {
  require every stay in had { stay.departure <= now.date }
  require not has_night(stays, now.date) and now <= later
  require left.has_just(had) and is_sound_request(had, booked, now)
  require moved.has_just(stays) and is_sound_request(stays, booked, now)
  require leaving_choice is none or leaving_choice == choice
  require left.is_rated(booked, sheet, leaving_choice)
    and left.has_fair_free_nights(booked, sheet, now)
  require moved.is_rated(booked, sheet, choice) and moved.has_fair_free_nights(booked, sheet, now)

  claim price_sum(left.nights) <= fee_sum(moved.nights, later)

  (ended, all) = (left.latest().stays, moved.latest().stays)
  prove every date: Date {
    if has_night(ended, date) { date < now.date }
  }

  prove every date: Date {
    if date <= now.date { has_night(ended, date) == has_night(all, date) }
  }

  prove every stay in ended { all.has(stay) } by {
    prove if stay.arrival <= now.date < stay.departure { has_night(ended, now.date) }
    ended_stay_is_in_both(stay, ended, all, now.date)
  }

  prove every stay in ended {
    standings_in(left.nights, stay) == standings_in(moved.nights, stay)
  }

  prove every date, night in left.nights {
    date < later.date and moved.nights.get(date) is some(other) and other.price() >= night.price()
  } by {
    priced_no_higher(left, moved, booked, sheet, leaving_choice, choice, date)
  }

  past_is_owed_in_full(left.nights.entry_list(), moved.nights.entry_list(), later)
}

proof fn priced_no_higher(
  a: Reservation,
  b: Reservation,
  booked: Nights,
  sheet: RateSheet,
  a_choice: Name?,
  b_choice: Name?,
  date: Date,
) {
  require a_choice is none or a_choice == b_choice
  require a.is_rated(booked, sheet, a_choice) and b.is_rated(booked, sheet, b_choice)
  require are_apart(a.latest().stays) and are_apart(b.latest().stays)
  require every stay in a.latest().stays {
    b.latest().stays.has(stay) and standings_in(a.nights, stay) == standings_in(b.nights, stay)
  }

  claim if a.nights.get(date) is some(night) and b.nights.get(date) is some(other) {
    night.price() <= other.price()
  }

  if a.latest().stays.first_where(stay => stay.has(date)) is some(stay) {
    i = time.days_between(stay.arrival, date)
    prove stay.nights()[i] == date
    prove standings_in(a.nights, stay)[i] == standings_in(b.nights, stay)[i]
    prove every other in a.latest().stays {
      if other.has(date) { other == stay }
    }

    prove every other in b.latest().stays {
      if other.has(date) { other == stay }
    }

    if a.nights.get(date) is some(night) and b.nights.get(date) is some(other) {
      prove is_right_rate(night.rate, date, stay, booked, sheet, a_choice)
      prove is_right_rate(other.rate, date, stay, booked, sheet, b_choice)
      if a_choice is none {
        naming_a_rate_is_never_cheaper(night.rate, other.rate, date, stay, booked, sheet, b_choice)
      }

      prove night.rate.price <= other.rate.price
    }
  }
}

proof fn new_night_is_sold_as(
  booking: Reservation,
  booked: Nights,
  sheet: RateSheet,
  name: Name,
  date: Date,
) {
  require booking.is_rated(booked, sheet, name) and not booked.has(date)

  claim if booking.nights.get(date) is some(night) { is_sold_as(night, date, sheet, name) }
}

proof fn past_is_owed_in_full(
  past: [MapEntry<Date, Night>],
  all: [MapEntry<Date, Night>],
  now: HotelTime,
) {
  require every j in 0..past.size {
    every i in 0..j { past[i].key != past[j].key }
  }

  require every entry in past {
    entry.key < now.date and any other in all {
      other.key == entry.key and other.value.price() >= entry.value.price()
    }
  }

  claim past.sum(entry => entry.value.price()) <= all.sum(entry => entry.value.fee(entry.key, now))

  last = past.last() else return
  at = all.find_where(other => other.key == last.key and other.value.price() >= last.value.price())
    else return
  past_is_owed_in_full(past[..past.size - 1], all.without(at), now)
}

proof fn price_is_kept(
  booked: Nights,
  changed: Reservation,
  sheet: RateSheet,
  choice: Name?,
  stay: Stay,
  date: Date,
  was: Night,
) {
  require stay.has(date) and booked.get(date) == was and was.rate.min_stay <= stay.length()
  require not was.is_free() or nights_needed(standings_in(booked, stay)) <= stay.length()
  require are_apart(changed.latest().stays) and changed.latest().stays.has(stay)
  require changed.nights.has(date) and changed.is_rated(booked, sheet, choice)
  require is_fair_award(standings_before(stay, booked, sheet), standings_in(changed.nights, stay))

  claim changed.nights.get(date) is some(night)
    and (night.price() == was.price()
      or night.price() == 0 and is_earned(was, standings_in(changed.nights, stay)))

  before = standings_before(stay, booked, sheet)
  prove nights_needed(before) == nights_needed(standings_in(booked, stay))
  i = time.days_between(stay.arrival, date)
  prove stay.nights()[i] == date
}

proof fn owed_night_is_last(
  nights: Nights,
  stay: Stay,
  booked: Nights,
  sheet: RateSheet,
  now: HotelTime,
  owed: Date,
  other: Date,
) {
  require has_right_standings(nights, stay, booked, sheet, now)
  require stay.has(owed) and booked.get(owed) is some(was) and was.fee(owed, now) > 0
  require stay.has(other) and not (booked.get(other) is some(was) and was.fee(other, now) > 0)

  claim if nights.get(owed)?.standing is some(freed)
      and nights.get(other)?.standing is some(spare) {
    if freed.is_free and spare.offer == freed.offer { spare.is_free }
  }

  (i, k) = (time.days_between(stay.arrival, owed), time.days_between(stay.arrival, other))
  prove stay.nights()[i] == owed and stay.nights()[k] == other
  prove which_have_fees(stay, booked, now)[i] and not which_have_fees(stay, booked, now)[k]
  prove standings_in(nights, stay)[k] == nights.get(other)?.standing
}

proof fn waiting_never_lowers_fees(nights: Nights, now: HotelTime, later: HotelTime) {
  require now <= later

  claim fee_sum(nights, now) <= fee_sum(nights, later)

  sum_le(
    nights.entry_list(),
    entry => entry.value.fee(entry.key, now).units,
    entry => entry.value.fee(entry.key, later).units,
  )
}

// All that `reprice` claims of the nights' rates and offers.
spec fn is_priced(
  nights: Nights,
  stays: [Stay],
  booked: Nights,
  sheet: RateSheet,
  now: HotelTime,
  choice: Name?,
) -> Bool {
  (every date: Date { nights.has(date) == has_night(stays, date) })
    and (every date, night in nights { is_rated_in(night, date, stays, booked, sheet, choice) })
    and (every date, night in nights { has_right_memory(night, date, booked, sheet) })
    and every stay in stays { has_right_standings(nights, stay, booked, sheet, now) }
}

// Neither updating first-night steps nor carrying fees alters a night's rate, offer or memory.
proof fn still_priced(
  nights: Nights,
  priced: Nights,
  stays: [Stay],
  booked: Nights,
  sheet: RateSheet,
  now: HotelTime,
  choice: Name?,
) {
  require differ_only_in_first_night_steps(nights, priced, booked)
    or differ_only_in_fees(nights, priced)
  require is_priced(priced, stays, booked, sheet, now, choice)

  claim is_priced(nights, stays, booked, sheet, now, choice)

  prove every stay in stays { standings_in(nights, stay) == standings_in(priced, stay) }
  prove every date, night in nights { is_rated_in(night, date, stays, booked, sheet, choice) } by {
    if priced.get(date) is some(was) { rated_alike(night, was, date, stays, booked, sheet, choice) }
  }
}

spec fn is_rated_in(
  night: Night,
  date: Date,
  stays: [Stay],
  booked: Nights,
  sheet: RateSheet,
  choice: Name?,
) -> Bool {
  any stay in stays {
    stay.has(date)
      and night.rate.min_stay <= stay.length()
      and is_right_rate(night.rate, date, stay, booked, sheet, choice)
  }
}

proof fn rated_alike(
  a: Night,
  b: Night,
  date: Date,
  stays: [Stay],
  booked: Nights,
  sheet: RateSheet,
  choice: Name?,
) {
  require is_same_but_for_count_and_start(a.rate, b.rate)
    and is_rated_in(b, date, stays, booked, sheet, choice)
  require is_same_but_for_count(a.rate, b.rate)
    or booked.get(date) is some(was) and is_same_but_for_count_and_start(was.rate, a.rate)

  claim is_rated_in(a, date, stays, booked, sheet, choice)
}

proof fn fees_change_no_step(
  nights: Nights,
  counted: Nights,
  stays: [Stay],
  booked: Nights,
  to_come: ChargesToCome,
  now: HotelTime,
) {
  require differ_only_in_fees(nights, counted)
    and have_right_steps(counted, stays, booked, to_come, now)

  claim have_right_steps(nights, stays, booked, to_come, now)

  prove every stay in stays { has_right_steps(nights, stay, booked, to_come, now) } by {
    steps_are_still_right(nights, counted, stay, booked, to_come, now)
  }
}

proof fn kept_night_costs_what_it_carries(
  booked: Nights,
  date: Date,
  night: Night,
  now: HotelTime,
) {
  require booked.get(date) is some(was)
    and is_same_but_for_count_and_start(was.rate, night.rate)
    and was.price() == night.price()
  require carries_own_fee(booked, date, night, now)
    and keeps_started_steps(night, booked.get(date), now)

  claim night.fee(date, now) == night.min_fee
}

// The nights that a booking or a change has priced agree with its stays.
proof fn priced_is_sound(
  nights: Nights,
  stays: [Stay],
  booked: Nights,
  sheet: RateSheet,
  now: HotelTime,
) {
  require are_apart(stays) and every date: Date { nights.has(date) == has_night(stays, date) }
  require every date, night in nights {
    any stay in stays { stay.has(date) and night.rate.min_stay <= stay.length() }
  }

  require every stay in stays { has_right_standings(nights, stay, booked, sheet, now) }

  claim is_just(nights, stays) and every stay in stays { is_long_enough(stay, nights) }
}

// So do those that a cancellation leaves, since it doesn't cut a stay in two.
proof fn past_is_sound(nights: Nights, stays: [Stay], past: Nights, ended: [Stay], today: Date) {
  require are_apart(stays) and is_just(nights, stays)
  require every stay in stays { is_long_enough(stay, nights) }
  require not (nights.has(today)
    and today.plus_days(-1) is some(yesterday)
    and nights.has(yesterday))
  require ended == stays.filter(stay => stay.departure <= today)
  require every date: Date {
    past.get(date) == if date < today { nights.get(date) } else { none }
  }

  claim are_apart(ended) and is_just(past, ended)
  claim every stay in ended { is_long_enough(stay, past) }

  prove every stay in stays { not (stay.arrival < today < stay.departure) } by {
    prove if stay.arrival < today < stay.departure {
      stay.has(today) and today.plus_days(-1) is some(yesterday) and stay.has(yesterday)
    }
  }

  prove are_apart(ended)
  prove every date: Date { past.has(date) == has_night(ended, date) }
  prove every stay in ended { standings_in(past, stay) == standings_in(nights, stay) }
}
