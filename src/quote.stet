// Makes a request of a reservation, and describes the result as a Quote. The command calls this,
// and other projects reach it through hotel_stay.stet.
part quote_promises

import json { Json }
import time { Date }
import ./calendar { HotelTime, Stay }
import ./deposit { Deposit }
import ./money { Amount, Money, Price }
import ./nights { Night, Nights, Term, fee_sum, price_sum, stated_fee, total_price }
import ./rates { LockedOffer, Name, RateSheet, is_same_but_for_count_and_start }
import ./reservation { Refusal, Reservation }

pub data Quote {
  lines: List<Line>,  // each night that was or is booked, in order
  offers: List<OfferResult>,
  price: Amount,  // of the nights that are now booked
  earlier_fees: Amount,
  fee: Amount,
  total: Money,
  difference: Money,  // from the previous total
  deposit: Deposit,   // over the reservation's whole life
  refund: Amount,     // to be paid back now
  balance_due: Money,
  reservation: Reservation,
}

pub type Outcome = kept | repriced | added | dropped

pub data Line {
  date: Date,
  outcome: Outcome,
  rate: Name,
  old_price: Price?,
  price: Price?,
  free_by: Name?,  // the offer that makes this night free
  terms: List<Term>,
  missed_rate: Name? = none,  // the rate that was named, if this night was repriced at another
}

pub data OfferResult { name: Name, old_free_nights: Int, free_nights: Int, is_lost: Bool }

pub Quote is Json

pub fn book(
  stays: [Stay],
  deposit: Amount,
  sheet: RateSheet,
  now: HotelTime,
  choice: Name? = none,
) -> Quote fails Refusal {
  claim if succeeds {
    reservation.book(stays, deposit, sheet, now, choice) returns booked
      and result.reservation == booked
  }

  claim if succeeds { result.is_true(Nights(), 0, now) }
  claim if succeeds { result.tells_of_misses(choice) }
  claim if fails Refusal(reason) {
    reservation.book(stays, deposit, sheet, now, choice) fails other and other == reason
  }

  describe(Nights(), reservation.book(stays, deposit, sheet, now, choice), choice)
}

// `stays` is all that the guest now wants, including any nights that have passed.
pub fn change(
  booking: Reservation,
  stays: [Stay],
  sheet: RateSheet,
  now: HotelTime,
  choice: Name? = none,
) -> Quote fails Refusal {
  claim if succeeds {
    booking.change(stays, sheet, now, choice) returns changed and result.reservation == changed
  }

  claim if succeeds { result.is_true(booking.nights, booking.fees, now) }
  claim if succeeds { result.tells_of_misses(choice) }
  claim if fails Refusal(reason) {
    booking.change(stays, sheet, now, choice) fails other and other == reason
  }

  describe(booking.nights, booking.change(stays, sheet, now, choice), choice)
}

pub fn cancel(booking: Reservation, now: HotelTime) -> Quote fails Refusal {
  claim if succeeds {
    booking.cancel(now) returns canceled and result.reservation == canceled
  }

  claim if succeeds { result.is_true(booking.nights, booking.fees, now) }
  claim if succeeds { result.tells_of_misses(none) }
  claim if fails Refusal(reason) { booking.cancel(now) fails other and other == reason }

  describe(booking.nights, booking.cancel(now))
}

pub fn no_show(booking: Reservation, now: HotelTime) -> Quote fails Refusal {
  claim if succeeds {
    booking.no_show(now) returns closed and result.reservation == closed
  }

  claim if succeeds { result.is_true(booking.nights, booking.fees, now) }
  claim if succeeds { result.tells_of_misses(none) }
  claim if fails Refusal(reason) { booking.no_show(now) fails other and other == reason }

  describe(booking.nights, booking.no_show(now))
}

fn describe(old_nights: Nights, take booking: Reservation, choice: Name? = none) -> Quote {
  event = booking.latest()
  Quote {
    lines: lines_for(old_nights, booking.nights, event.at, choice),
    offers: offer_results(old_nights, booking.nights),
    price: total_price(booking.nights),
    earlier_fees: booking.fees - event.fee,
    fee: event.fee,
    total: booking.total(),
    difference: event.difference,
    deposit: booking.deposit,
    refund: event.refund,
    balance_due: booking.balance_due(),
    reservation: booking,
  }
}

fn lines_for(before: Nights, after: Nights, now: HotelTime, choice: Name?) -> List<Line> {
  claim are_true(result, before, after, now)
  claim every line in result { line.tells_of_miss(choice) }
  claim result.sum(line => line.old_price else 0) == price_sum(before)
  claim result.sum(line => line.price else 0) == price_sum(after)

  dates = Set.of(before.keys() + after.keys()).keys().sorted()
  prove every date: Date { dates.has(date) == (before.has(date) or after.has(date)) }
  prove every j in 0..dates.size {
    every i in 0..j { dates[i] < dates[j] }
  }

  lines = dates.map(date => line_for(date, before.get(date), after.get(date), now, choice))
  prove every i, date in dates { lines[i].date == date }
  prove are_true(lines, before, after, now)
  proof sum_by_lines(
    lines,
    SpecMap.of(before),
    line => (line.old_price else 0).units,
    (_, night) => night.price().units,
  )
  proof sum_by_lines(
    lines,
    SpecMap.of(after),
    line => (line.price else 0).units,
    (_, night) => night.price().units,
  )
  lines
}

fn line_for(
  date: Date,
  before: read Night?,
  after: read Night?,
  now: HotelTime,
  choice: Name?,
) -> Line {
  claim result.date == date and result.is_true(before, after, now) and result.tells_of_miss(choice)

  (outcome, rate) = match (before, after) {
    (some(was), some(night)) => (
      if was.rate.is_same_as(night.rate) { Outcome.kept } else { Outcome.repriced },
      night.rate.name,
    )
    (none, some(night)) => (Outcome.added, night.rate.name)
    (some(was), none) => (Outcome.dropped, was.rate.name)
    (none, none) => panic("a line's date is in one of the bookings")
  }

  is_missed = choice is some(named) and named != rate and outcome is :added | :repriced
  Line {
    date,
    outcome,
    rate,
    old_price: before?.price(),
    price: after?.price(),
    free_by: after?.free_by()?.name,
    terms: after?.terms(date, now) else [],
    missed_rate: if is_missed { choice } else { none },
  }
}

// An offer is lost if it gives fewer free nights than it did, even if it still gives some.
fn offer_results(before: Nights, after: Nights) -> List<OfferResult> {
  old_counts = count_free_nights(before)
  counts = count_free_nights(after)
  Set.of(old_counts.keys() + counts.keys()).map(offer => {
    old_free_nights = old_counts.get(offer) else 0
    free_nights = counts.get(offer) else 0
    OfferResult {
      name: offer.name,
      old_free_nights,
      free_nights,
      is_lost: free_nights < old_free_nights,
    }
  })
}

fn count_free_nights(booked: Nights) -> Map<LockedOffer, Int> {
  var counts = Map<LockedOffer, Int>()
  for _, night in booked {
    if night.free_by() is some(offer) { counts.increment(offer) }
  }

  counts
}
