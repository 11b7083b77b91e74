// Decides which nights keep their booked rate, and which take today's.
import time { Date }
import ./calendar { Stay, has_night }
import ./nights { Night, Nights }
import ./offers { Standing, award_free_nights }
import ./rates { LockedRate, RateSheet }

// The rate sheet has no rate for this night in a stay of this length.
pub data NoRate { night: Date, stay_length: Int }

// Whether `rate` is the right one for a night of `stay`: the booked rate if the stay is long enough
// for it, and otherwise today's best.
pub spec fn is_right_rate(
  rate: LockedRate,
  date: Date,
  stay: Stay,
  booked: Nights,
  sheet: RateSheet,
) -> Bool {
  if booked.get(date) is some(was) and stay.length() >= was.rate.min_stay {
    rate == was.rate
  } else {
    sheet.best_rate(date, stay) == rate
  }
}

// Prices each night of `stays`, which `join_stays` has put in order.
pub fn reprice(booked: Nights, stays: [Stay], sheet: RateSheet) -> Nights {
  claim if succeeds {
    every date: Date { result.has(date) == has_night(stays, date) }
  }

  claim if succeeds {
    every date, night in result {
      any stay in stays {
        stay.has(date)
          and night.rate.min_stay <= stay.length()
          and is_right_rate(night.rate, date, stay, booked, sheet)
      }
    }
  }

  var nights = Nights()
  for done, stay in stays {
    invariant every date: Date { nights.has(date) == has_night(stays[..done], date) }

    dates = stay.nights()
    var standings = dates.map(date => standing_for(date, booked, sheet))
    award_free_nights(edit standings)
    for i, date in dates {
      invariant every other: Date {
        nights.has(other) == (has_night(stays[..done], other) or dates[..i].has(other))
      }

      nights[date] = Night { rate: rate_for(date, stay, booked, sheet), standing: standings[i] }
    }
  }

  nights
}

fn rate_for(date: Date, stay: Stay, booked: Nights, sheet: RateSheet) -> LockedRate {
  if booked.get(date) is some(was) and was.rate.min_stay <= stay.length() { return was.rate }
  sheet.best_rate(date, stay) else fail NoRate { night: date, stay_length: stay.length() }
}

// A booked night keeps the offer that it was sold with, or the lack of one, even if it's repriced.
fn standing_for(date: Date, booked: Nights, sheet: RateSheet) -> Standing? {
  if booked.get(date) is some(was) { return was.standing }
  Standing { offer: try sheet.offer(date) }
}
