// Decides which nights keep their booked rate, and which take today's.
import time { Date }
import ./calendar { Stay, are_apart, has_night }
import ./nights { Night, Nights, standings_in }
import ./offers { Standing, award_free_nights, is_fair_award }
import ./rates { LockedRate, RateSheet }

// The rate sheet has no rate for this night in a stay of this length.
pub data NoRate { night: Date, stay_length: Int }

// Whether `rate` is the right one for a night of `stay`: the booked rate if the stay is long enough
// for it, and otherwise today's best.
pub spec fn is_right_rate(
  rate: LockedRate,
  date: Date,
  stay: Stay,
  booked: Nights,
  sheet: RateSheet,
) -> Bool {
  if booked.get(date) is some(was) and stay.length() >= was.rate.min_stay {
    rate == was.rate
  } else {
    sheet.best_rate(date, stay) == rate
  }
}

// This night of the stay needs today's price, and there's none.
pub spec fn has_no_rate(date: Date, stay: Stay, booked: Nights, sheet: RateSheet) -> Bool {
  is_locked = booked.get(date) is some(was) and stay.length() >= was.rate.min_stay
  stay.has(date) and not is_locked and sheet.best_rate(date, stay) is none
}

// The part that each night of `stay` has in an offer, before its free nights are decided. A booked
// night has what it had, and a new one has today's offer and isn't yet free.
pub spec fn standings_before(stay: Stay, booked: Nights, sheet: RateSheet) -> [Standing?] {
  stay.nights().map(date => match (booked.get(date), sheet.offer(date)) {
    (some(was), _) => was.standing
    (none, some(offer)) => Standing { offer, is_free: false }
    (none, none) => none
  })
}

// The stay's free nights are fair, and don't depend on the guest's other stays.
pub spec fn has_right_standings(
  nights: Nights,
  stay: Stay,
  booked: Nights,
  sheet: RateSheet,
) -> Bool {
  is_fair_award(standings_before(stay, booked, sheet), standings_in(nights, stay))
    and standings_for(stay, booked, sheet) returns _
    and standings_for(stay, booked, sheet) == standings_in(nights, stay)
}

// Prices each night of `stays`, which `join_stays` has put in order.
pub fn reprice(booked: Nights, stays: [Stay], sheet: RateSheet) -> Nights {
  proved require are_apart(stays)
  claim if succeeds {
    every date: Date { result.has(date) == has_night(stays, date) }
  }

  claim if succeeds {
    every date, night in result {
      any stay in stays {
        stay.has(date)
          and night.rate.min_stay <= stay.length()
          and is_right_rate(night.rate, date, stay, booked, sheet)
      }
    }
  }

  claim if succeeds {
    every _, night in result { night.min_fee == 0 }
  }

  claim if succeeds {
    every stay in stays { has_right_standings(result, stay, booked, sheet) }
  }

  claim if fails NoRate { night, stay_length } {
    any stay in stays {
      stay.length() == stay_length and has_no_rate(night, stay, booked, sheet)
    }
  }

  var nights = Nights()
  for done, stay in stays {
    invariant every date: Date { nights.has(date) == has_night(stays[..done], date) }
    invariant every earlier in stays[..done] { has_right_standings(nights, earlier, booked, sheet) }

    spec before = nights
    add_stay(edit nights, stay, booked, sheet)
    prove every earlier in stays[..done] {
      standings_in(nights, earlier) == standings_in(before, earlier)
    }
  }

  nights
}

fn add_stay(edit nights: Nights, stay: Stay, booked: Nights, sheet: RateSheet) {
  claim if succeeds {
    every date: Date {
      if stay.has(date) {
        nights.get(date) is some(night)
          and night.min_fee == 0
          and night.rate.min_stay <= stay.length()
          and is_right_rate(night.rate, date, stay, booked, sheet)
      } else {
        nights.get(date) == (old nights).get(date)
      }
    }
  }

  claim if succeeds { has_right_standings(nights, stay, booked, sheet) }

  claim if fails NoRate { night, stay_length } {
    stay.length() == stay_length and has_no_rate(night, stay, booked, sheet)
  }

  dates = stay.nights()
  standings = standings_for(stay, booked, sheet)
  for i, date in dates {
    invariant every other: Date {
      if not stay.has(other) { nights.get(other) == (old nights).get(other) }
    }

    invariant every k in 0..i {
      nights.get(dates[k]) is some(night)
        and night.min_fee == 0
        and night.standing == standings[k]
        and night.rate.min_stay <= stay.length()
        and is_right_rate(night.rate, dates[k], stay, booked, sheet)
    }

    nights[date] = Night { rate: rate_for(date, stay, booked, sheet), standing: standings[i] }
  }

  prove standings_in(nights, stay) == standings
}

fn rate_for(date: Date, stay: Stay, booked: Nights, sheet: RateSheet) -> LockedRate {
  if booked.get(date) is some(was) and was.rate.min_stay <= stay.length() { return was.rate }
  sheet.best_rate(date, stay) else fail NoRate { night: date, stay_length: stay.length() }
}

fn standings_for(stay: Stay, booked: Nights, sheet: RateSheet) -> List<Standing?> {
  claim is_fair_award(standings_before(stay, booked, sheet), result)

  var standings = stay.nights().map(date => standing_for(date, booked, sheet))
  prove standings == standings_before(stay, booked, sheet)
  award_free_nights(edit standings)
  standings
}

// A booked night keeps the offer that it was sold with, or the lack of one, even if it's repriced.
fn standing_for(date: Date, booked: Nights, sheet: RateSheet) -> Standing? {
  if booked.get(date) is some(was) { return was.standing }
  Standing { offer: try sheet.offer(date) }
}
