// Decides which nights keep their booked rate, and which take today's or one that they remember.
import time { Date }
import ./calendar { HotelTime, Stay, are_apart, has_night }
import ./nights { Night, Nights, standings_in }
import ./offers { Standing, award_free_nights, is_fair_award, spares_fees }
import ./rates {
  LockedRate, Name, NightRate, RateSheet, cheapest, is_same_but_for_count,
  is_same_but_for_count_and_start,
}
import ./request { Request }

// There's no rate for this night in a stay of this length.
pub data NoRate { night: Date, stay_length: Int }

// Whether `rate` is the right one for a night of `stay`: the booked rate if the stay is long enough
// for it, or else today's best, or else the best that a booked night remembers. If a name is
// chosen, a new night takes only a rate of that name. A repriced one tries those first, but takes
// none that it remembers if that's cheaper than today's best, for this stay or for a shorter one
// that it allows.
pub spec fn is_right_rate(
  rate: LockedRate,
  date: Date,
  stay: Stay,
  booked: Nights,
  sheet: RateSheet,
  choice: Name?,
) -> Bool {
  was = booked.get(date)
    else return sheet.best_rate(date, stay, choice) is some(today)
      and is_same_but_for_count(rate, today)

  if stay.length() >= was.rate.min_stay {
    is_same_but_for_count_and_start(rate, was.rate)
  } else if sheet.best_rate(date, stay, choice) is some(named) {
    is_same_but_for_count(rate, named)
  } else if cheapest(was.shorter_rates, stay, choice) is some(named) and every length: Int {
    if named.min_stay <= length <= stay.length() { not sheet.asks_more(named.price, date, length) }
  } {
    is_same_but_for_count(rate, named)
  } else if sheet.best_rate(date, stay) is some(today) {
    is_same_but_for_count(rate, today)
  } else {
    cheapest(was.shorter_rates, stay) is some(remembered)
      and is_same_but_for_count(rate, remembered)
  }
}

// The night is in one of the stays, which is long enough for its rate, and that rate is the right
// one.
pub spec fn is_rated_in(
  night: Night,
  date: Date,
  stays: [Stay],
  booked: Nights,
  sheet: RateSheet,
  choice: Name?,
) -> Bool {
  any stay in stays {
    stay.has(date)
      and night.rate.min_stay <= stay.length()
      and is_right_rate(night.rate, date, stay, booked, sheet, choice)
  }
}

// A booked night remembers what it did. A new one remembers each of today's rates that has a lower
// minimum than its own, in the order listed.
pub spec fn has_right_memory(night: Night, date: Date, booked: Nights, sheet: RateSheet) -> Bool {
  if booked.get(date) is some(was) {
    night.shorter_rates == was.shorter_rates
  } else {
    night.shorter_rates == sheet.rates_on(date).filter(rate => rate.min_stay < night.rate.min_stay)
  }
}

// This night of the stay has no rate of its own for a stay so short, and there's none on sale. For
// a new night, only those of the chosen name count.
pub spec fn has_no_rate(
  date: Date,
  stay: Stay,
  booked: Nights,
  sheet: RateSheet,
  choice: Name?,
) -> Bool {
  has_its_own = booked.get(date) is some(was) and was.has_rate(stay.length())
  is_on_sale = if choice is some(name) and not booked.has(date) {
    sheet.has_named_rate(name, date, stay.length())
  } else {
    sheet.has_rate(date, stay.length())
  }

  stay.has(date) and not has_its_own and not is_on_sale
}

// Naming a rate never gets a night for less than naming none would.
pub proof fn naming_a_rate_is_never_cheaper(
  usual: LockedRate,
  named: LockedRate,
  date: Date,
  stay: Stay,
  booked: Nights,
  sheet: RateSheet,
  choice: Name?,
) {
  require is_right_rate(usual, date, stay, booked, sheet, none)
  require is_right_rate(named, date, stay, booked, sheet, choice)

  claim usual.price <= named.price
}

// A rate that isn't the booked one is no cheaper than today's, in any shorter stay that it allows.
pub proof fn right_rate_is_not_withdrawn(
  rate: LockedRate,
  date: Date,
  stay: Stay,
  booked: Nights,
  sheet: RateSheet,
  choice: Name?,
  length: Int,
) {
  require is_right_rate(rate, date, stay, booked, sheet, choice)
    and rate.min_stay <= length <= stay.length()
  require not (booked.get(date) is some(was) and was.rate.min_stay <= stay.length())

  claim not sheet.asks_more(rate.price, date, length)
}

// The part that each night of `stay` has in an offer, before its free nights are decided. A booked
// night has what it had, and a new one has today's offer and isn't yet free.
pub spec fn standings_before(stay: Stay, booked: Nights, sheet: RateSheet) -> [Standing?] {
  stay.nights().map(date => match (booked.get(date), sheet.offer(date)) {
    (some(was), _) => was.standing
    (none, some(offer)) => Standing { offer, is_free: false }
    (none, none) => none
  })
}

// Whether each night of `stay` is booked, and costs something to cancel.
pub spec fn which_have_fees(stay: Stay, booked: Nights, now: HotelTime) -> [Bool] {
  stay.nights().map(date => booked.get(date) is some(was) and was.fee(date, now) != 0)
}

// The stay's free nights are fair, and don't depend on the guest's other stays.
pub spec fn has_right_standings(
  nights: Nights,
  stay: Stay,
  booked: Nights,
  sheet: RateSheet,
  now: HotelTime,
) -> Bool {
  is_fair_award(standings_before(stay, booked, sheet), standings_in(nights, stay))
    and spares_fees(
      standings_before(stay, booked, sheet),
      standings_in(nights, stay),
      which_have_fees(stay, booked, now),
    )
    and standings_for(stay, booked, sheet, now) returns _
    and standings_for(stay, booked, sheet, now) == standings_in(nights, stay)
}

// Prices each night of `stays`, which `join_stays` has put in order.
pub fn reprice(stays: [Stay], request: Request) -> Nights {
  spec booked = request.booked
  spec sheet = request.sheet
  spec now = request.now
  spec choice = request.choice

  proved require are_apart(stays)
  claim if succeeds {
    every date: Date { result.has(date) == has_night(stays, date) }
  }

  claim if succeeds {
    every date, night in result { is_rated_in(night, date, stays, booked, sheet, choice) }
  }

  claim if succeeds {
    every date, night in result {
      night.min_fee == 0 and has_right_memory(night, date, booked, sheet)
    }
  }

  claim if succeeds {
    every stay in stays { has_right_standings(result, stay, booked, sheet, now) }
  }

  claim if fails NoRate { night, stay_length } {
    any stay in stays {
      stay.length() == stay_length and has_no_rate(night, stay, booked, sheet, choice)
    }
  }

  var nights = Nights()
  for done, stay in stays {
    // Only the stays that are done have nights so far.
    invariant every date: Date { nights.has(date) == has_night(stays[..done], date) }

    // Stays are apart, so adding one leaves the others' free nights as they were.
    invariant every earlier in stays[..done] {
      has_right_standings(nights, earlier, booked, sheet, now)
    }

    spec before = nights
    add_stay(edit nights, stay, request)
    prove every earlier in stays[..done] {
      standings_in(nights, earlier) == standings_in(before, earlier)
    }
  }

  nights
}

fn add_stay(edit nights: Nights, stay: Stay, request: Request) {
  spec booked = request.booked
  spec sheet = request.sheet
  spec now = request.now
  spec choice = request.choice

  claim if succeeds {
    every date: Date {
      if stay.has(date) {
        nights.get(date) is some(night)
          and night.min_fee == 0
          and night.rate.min_stay <= stay.length()
          and is_right_rate(night.rate, date, stay, booked, sheet, choice)
          and has_right_memory(night, date, booked, sheet)
      } else {
        nights.get(date) == (old nights).get(date)
      }
    }
  }

  claim if succeeds { has_right_standings(nights, stay, booked, sheet, now) }

  claim if fails NoRate { night, stay_length } {
    stay.length() == stay_length and has_no_rate(night, stay, booked, sheet, choice)
  }

  dates = stay.nights()
  standings = standings_for(stay, request.booked, request.sheet, request.now)
  for i, date in dates {
    invariant every other: Date {
      if not stay.has(other) { nights.get(other) == (old nights).get(other) }
    }

    invariant every k in 0..i {
      nights.get(dates[k]) is some(night)
        and night.min_fee == 0
        and night.standing == standings[k]
        and night.rate.min_stay <= stay.length()
        and is_right_rate(night.rate, dates[k], stay, booked, sheet, choice)
        and has_right_memory(night, dates[k], booked, sheet)
    }

    (rate, shorter_rates) = rates_for(date, stay, request)
      else fail NoRate { night: date, stay_length: stay.length() }
    nights[date] = Night { rate, standing: standings[i], min_fee: 0, shorter_rates }
  }

  prove standings_in(nights, stay) == standings
}

// Returns the night's rate, and those that it's to remember.
fn rates_for(date: Date, stay: Stay, request: Request) -> (LockedRate, List<NightRate>)? {
  Request { booked, sheet, choice, .. } = request
  if booked.get(date) is some(was) {
    if was.rate.min_stay <= stay.length() { return (was.rate, was.shorter_rates) }
    return (try replacement_rate(was, date, stay, request), was.shorter_rates)
  }

  // A night only ever loses its rate to one with a lower minimum, so it needs no others.
  on_sale = sheet.rates_on(date)
  rate = try cheapest(on_sale, stay, choice)
  (rate, on_sale.filter(other => other.min_stay < rate.min_stay))
}

// The rate for a night whose stay is too short for its own. It gives up the choice sooner than have
// the change refused, and can't use a name to get back a price that the hotel has since raised.
fn replacement_rate(was: Night, date: Date, stay: Stay, request: Request) -> LockedRate? {
  Request { sheet, choice, .. } = request
  usual = try (sheet.best_rate(date, stay) else cheapest(was.shorter_rates, stay))
  if choice is none { return usual }
  if sheet.best_rate(date, stay, choice) is some(named) { return named }
  remembered = cheapest(was.shorter_rates, stay, choice) else return usual
  if sheet.is_undercut_by(remembered, date, stay.length()) { usual } else { remembered }
}

// It takes no Request, so that a proof can see that the free nights don't depend on the chosen
// rate.
fn standings_for(stay: Stay, booked: Nights, sheet: RateSheet, now: HotelTime) -> List<Standing?> {
  claim is_fair_award(standings_before(stay, booked, sheet), result)
  claim spares_fees(
    standings_before(stay, booked, sheet),
    result,
    which_have_fees(stay, booked, now),
  )

  dates = stay.nights()
  var standings = dates.map(date => standing_for(date, booked, sheet))
  has_fee = dates.map(date => booked.get(date) is some(was) and was.fee(date, now) > 0)
  prove standings == standings_before(stay, booked, sheet)
  prove has_fee == which_have_fees(stay, booked, now)
  award_free_nights(edit standings, has_fee)
  standings
}

// A booked night keeps the offer that it was sold with, or the lack of one, even if it's repriced.
fn standing_for(date: Date, booked: Nights, sheet: RateSheet) -> Standing? {
  if booked.get(date) is some(was) { return was.standing }
  Standing { offer: try sheet.offer(date) }
}
