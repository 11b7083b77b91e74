// What it takes for a reservation to agree with itself. These run whenever one is read, so none may
// take more than a few steps for each night.
part of reservation

// The booking comes first, and each other event may follow the one before it.
spec fn is_in_order(history: [Event]) -> Bool {
  every i, event in history {
    (event.action == :booked) == (i == 0) and (i == 0 or may_follow(history[i - 1], event))
  }
}

// Nothing follows a cancellation or a no-show, and no event is dated before the last. A no-show is
// on a later day, since nothing was changed after the arrival day.
spec fn may_follow(last: Event, next: Event) -> Bool {
  not closes(last.action)
    and last.at <= next.at
    and (next.action != :no_show or last.at.date < next.at.date)
}

spec fn closes(action: Action) -> Bool { action == :canceled or action == :no_show }

// The nights are those of the latest stays, which may touch but not overlap.
spec fn has_nights_of(nights: Nights, latest: Event) -> Bool {
  joined = join_stays(latest.stays) catch _ { return false }
  is_just(nights, joined) and may_leave(latest.action, latest.at.date, nights, joined)
}

// A cancellation leaves only nights that have passed. A no-show leaves neither last night, which
// was the arrival, nor the one before. Anything else leaves at least one night.
spec fn may_leave(action: Action, today: Date, nights: Nights, joined: [Stay]) -> Bool {
  match action {
    :canceled => every date, _ in nights { date < today }
    :no_show => every date, _ in nights { time.days_between(date, today) > 2 }
    :booked | :changed => joined.size > 0
  }
}

spec fn is_just(nights: Nights, joined: [Stay]) -> Bool {
  (every date, _ in nights { is_night_of(joined, date) }) and every stay in joined {
    every date in stay.nights() { nights.has(date) }
  }
}

// Nobody keeps a long-stay rate or a free night on a stay that's too short for it.
spec fn has_long_enough_stays(nights: Nights, latest: Event) -> Bool {
  joined = join_stays(latest.stays) catch _ { return false }
  every stay in joined { check_length(stay, nights) }
}

spec fn is_long_enough(stay: Stay, nights: Nights) -> Bool {
  nights_needed(standings_in(nights, stay)) <= stay.length() and every date in stay.nights() {
    if nights.get(date) is some(night) { night.rate.min_stay <= stay.length() }
  }
}

// It counts down, since a sum of the offers' `nth` could overflow.
fn check_length(stay: Stay, nights: Nights) -> Bool {
  claim result == is_long_enough(stay, nights)

  length = stay.length()
  dates = stay.nights()
  spec standings = standings_in(nights, stay)
  var spare = length
  for i, date in dates {
    invariant spare >= 0 and nights_needed(standings[..i]) + spare == length
    invariant every earlier in dates[..i] {
      if nights.get(earlier) is some(night) { night.rate.min_stay <= length }
    }

    prove nights_needed(standings[..i + 1]) <= nights_needed(standings)
    night = nights.get(date) else continue
    needed = if night.standing is some(standing) and standing.is_free {
      standing.offer.nth
    } else {
      0
    }

    if night.rate.min_stay > length or needed > spare { return false }
    spare -= needed
  }

  true
}
