// Lemmas that only the proofs in promises.stet use.
part of reservation

// A guest who leaves today pays the same for the nights that have passed, whatever else is booked.
proof fn past_costs_the_same(
  booked: Nights,
  left: Reservation,
  had: [Stay],
  moved: Reservation,
  stays: [Stay],
  sheet: RateSheet,
  now: HotelTime,
  later: HotelTime,
) {
  require every stay in had { stay.departure <= now.date }
  require not has_night(stays, now.date) and now <= later
  require left.has_just(had) and is_sound_request(had, booked, now)
  require moved.has_just(stays) and is_sound_request(stays, booked, now)
  require left.is_rated(booked, sheet) and left.has_fair_free_nights(booked, sheet)
  require moved.is_rated(booked, sheet) and moved.has_fair_free_nights(booked, sheet)

  claim price_sum(left.nights) <= fee_sum(moved.nights, later)

  (ended, all) = (left.latest().stays, moved.latest().stays)
  prove every date: Date {
    if has_night(ended, date) { date < now.date }
  }

  prove every date: Date {
    if date <= now.date { has_night(ended, date) == has_night(all, date) }
  }

  prove every stay in ended { all.has(stay) } by {
    prove if stay.arrival <= now.date < stay.departure { has_night(ended, now.date) }
    prove has_night(ended, stay.arrival)
    ended_stay_is_in_both(stay, ended, all, now.date)
  }

  prove every stay in ended {
    standings_in(left.nights, stay) == standings_in(moved.nights, stay)
  }

  prove every date, night in left.nights {
    date < later.date and moved.nights.get(date) is some(other) and other.price() == night.price()
  } by {
    priced_alike(left, moved, booked, sheet, date)
  }

  past_is_owed_in_full(left.nights.entry_list(), moved.nights.entry_list(), later)
}

proof fn priced_alike(
  a: Reservation,
  b: Reservation,
  booked: Nights,
  sheet: RateSheet,
  date: Date,
) {
  require a.is_rated(booked, sheet) and b.is_rated(booked, sheet)
  require are_apart(a.latest().stays) and are_apart(b.latest().stays)
  require every stay in a.latest().stays {
    b.latest().stays.has(stay) and standings_in(a.nights, stay) == standings_in(b.nights, stay)
  }

  claim if a.nights.get(date) is some(night) and b.nights.get(date) is some(other) {
    night.price() == other.price()
  }

  if a.latest().stays.first_where(stay => stay.has(date)) is some(stay) {
    i = time.days_between(stay.arrival, date)
    prove stay.nights()[i] == date
    prove standings_in(a.nights, stay)[i] == standings_in(b.nights, stay)[i]
    prove every other in a.latest().stays {
      if other.has(date) { other == stay }
    }

    prove every other in b.latest().stays {
      if other.has(date) { other == stay }
    }
  }
}

proof fn past_is_owed_in_full(
  past: [MapEntry<Date, Night>],
  all: [MapEntry<Date, Night>],
  now: HotelTime,
) {
  require every j in 0..past.size {
    every i in 0..j { past[i].key != past[j].key }
  }

  require every entry in past {
    entry.key < now.date and any other in all {
      other.key == entry.key and other.value.price() == entry.value.price()
    }
  }

  claim past.sum(entry => entry.value.price()) <= all.sum(entry => entry.value.fee(entry.key, now))

  last = past.last() else return
  at = all.find_where(other => other.key == last.key and other.value.price() == last.value.price())
    else return
  past_is_owed_in_full(past[..past.size - 1], all.without(at), now)
}
