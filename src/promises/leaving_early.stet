// What's promised to a guest whose stay is under way, with the lemmas that prove it.
part of reservation

// Once a stay is under way, the way to cancel is to leave early, by asking for just the nights that
// were had. Leaving today and moving the rest of the stay instead, to cancel it then or later,
// never costs less, whatever rate is named for the move.
// The guest who leaves names none, or the same one.
pub proof fn moving_the_rest_escapes_no_fee(
  booking: Reservation,
  had: [Stay],
  leaving_choice: Name?,
  stays: [Stay],
  sheet: RateSheet,
  now: HotelTime,
  choice: Name?,
  later: HotelTime,
) {
  require every stay in had { stay.departure <= now.date }
  require not has_night(stays, now.date) and now <= later
  require leaving_choice is none or leaving_choice == choice

  claim if booking.change(had, sheet, now, leaving_choice) returns left
      and booking.change(stays, sheet, now, choice) returns moved {
    if left.total() returns at_once and moved.cost_to_cancel(later) returns cost { at_once <= cost }
  }

  if booking.change(had, sheet, now, leaving_choice) returns left
      and booking.change(stays, sheet, now, choice) returns moved {
    past_costs_no_more(
      booking.nights, left, had, leaving_choice, moved, stays, sheet, choice, now, later,
    )
    prove min_fee_sum(moved.nights) <= fee_sum(moved.nights, later)
    prove left.fees + price_sum(left.nights) <= moved.fees + fee_sum(moved.nights, later)
    prove if left.total() returns at_once { at_once == left.fees + price_sum(left.nights) }
    prove if moved.cost_to_cancel(later) returns cost {
      cost == moved.fees + fee_sum(moved.nights, later)
    }
  }
}

// A guest who leaves today pays no more for the nights that have passed than one who books others.
proof fn past_costs_no_more(
  booked: Nights,
  left: Reservation,
  had: [Stay],
  leaving_choice: Name?,
  moved: Reservation,
  stays: [Stay],
  sheet: RateSheet,
  choice: Name?,
  now: HotelTime,
  later: HotelTime,
) {
  require every stay in had { stay.departure <= now.date }
  require not has_night(stays, now.date) and now <= later
  require left.has_just(had) and is_sound_request(had, booked, now)
  require moved.has_just(stays) and is_sound_request(stays, booked, now)
  require leaving_choice is none or leaving_choice == choice
  require left.is_rated(booked, sheet, leaving_choice)
    and left.has_fair_free_nights(booked, sheet, now)
  require moved.is_rated(booked, sheet, choice) and moved.has_fair_free_nights(booked, sheet, now)

  claim price_sum(left.nights) <= fee_sum(moved.nights, later)

  (ended, all) = (left.latest().stays, moved.latest().stays)
  prove every date: Date {
    if has_night(ended, date) { date < now.date }
  }

  prove every date: Date {
    if date <= now.date { has_night(ended, date) == has_night(all, date) }
  }

  prove every stay in ended { all.has(stay) } by {
    prove if stay.arrival <= now.date < stay.departure { has_night(ended, now.date) }
    ended_stay_is_in_both(stay, ended, all, now.date)
  }

  prove every stay in ended {
    standings_in(left.nights, stay) == standings_in(moved.nights, stay)
  }

  prove every date, night in left.nights {
    date < later.date and moved.nights.get(date) is some(other) and other.price() >= night.price()
  } by {
    priced_no_higher(left, moved, booked, sheet, leaving_choice, choice, date)
  }

  past_is_owed_in_full(left.nights.entry_list(), moved.nights.entry_list(), later)
}

proof fn priced_no_higher(
  a: Reservation,
  b: Reservation,
  booked: Nights,
  sheet: RateSheet,
  a_choice: Name?,
  b_choice: Name?,
  date: Date,
) {
  require a_choice is none or a_choice == b_choice
  require a.is_rated(booked, sheet, a_choice) and b.is_rated(booked, sheet, b_choice)
  require are_apart(a.latest().stays) and are_apart(b.latest().stays)
  require every stay in a.latest().stays {
    b.latest().stays.has(stay) and standings_in(a.nights, stay) == standings_in(b.nights, stay)
  }

  claim if a.nights.get(date) is some(night) and b.nights.get(date) is some(other) {
    night.price() <= other.price()
  }

  if a.latest().stays.first_where(stay => stay.has(date)) is some(stay) {
    i = time.days_between(stay.arrival, date)
    prove stay.nights()[i] == date
    prove standings_in(a.nights, stay)[i] == standings_in(b.nights, stay)[i]
    prove every other in a.latest().stays {
      if other.has(date) { other == stay }
    }

    prove every other in b.latest().stays {
      if other.has(date) { other == stay }
    }

    if a.nights.get(date) is some(night) and b.nights.get(date) is some(other) {
      prove is_right_rate(night.rate, date, stay, booked, sheet, a_choice)
      prove is_right_rate(other.rate, date, stay, booked, sheet, b_choice)
      if a_choice is none {
        naming_a_rate_is_never_cheaper(night.rate, other.rate, date, stay, booked, sheet, b_choice)
      }

      prove night.rate.price <= other.rate.price
    }
  }
}

proof fn past_is_owed_in_full(
  past: [MapEntry<Date, Night>],
  all: [MapEntry<Date, Night>],
  now: HotelTime,
) {
  require every j in 0..past.size {
    every i in 0..j { past[i].key != past[j].key }
  }

  require every entry in past {
    entry.key < now.date and any other in all {
      other.key == entry.key and other.value.price() >= entry.value.price()
    }
  }

  claim past.sum(entry => entry.value.price()) <= all.sum(entry => entry.value.fee(entry.key, now))

  last = past.last() else return
  at = all.find_where(other => other.key == last.key and other.value.price() >= last.value.price())
    else return
  past_is_owed_in_full(past[..past.size - 1], all.without(at), now)
}
