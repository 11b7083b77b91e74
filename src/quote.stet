// The library's front door. Each call returns a Quote and changes nothing. To accept a quote, keep
// its `reservation` in place of the old one.
import json { Json }
import time { Date }
import ./calendar { HotelTime, Stay }
import ./deposit { Deposit }
import ./money { Amount, Money, Price }
import ./nights { Night, Nights, Term, total_price }
import ./rates { LockedOffer, Name, RateSheet }
import ./reservation { Refusal, Reservation }

pub data Quote {
  lines: List<Line>,  // each night that was or is booked, in order
  offers: List<OfferResult>,
  price: Amount,  // of the nights that are now booked
  earlier_fees: Amount,
  fee: Amount,
  total: Money,
  difference: Money,  // from the previous total
  deposit: Deposit,   // over the reservation's whole life
  refund: Amount,     // to be paid back now
  balance_due: Money,
  reservation: Reservation,
}

pub type Outcome = kept | repriced | added | dropped

pub data Line {
  date: Date,
  outcome: Outcome,
  rate: Name,
  old_price: Price?,
  price: Price?,
  free_by: Name?,  // the offer that makes this night free
  terms: List<Term>,
}

pub data OfferResult { name: Name, old_free_nights: Int, free_nights: Int, is_lost: Bool }

pub Quote is Json

pub fn book(stays: [Stay], deposit: Amount, sheet: RateSheet, now: HotelTime) -> Quote
    fails Refusal {
  claim if succeeds {
    reservation.book(stays, deposit, sheet, now) returns booked and result.reservation == booked
  }

  describe(Nights(), reservation.book(stays, deposit, sheet, now))
}

// `stays` is all that the guest now wants, including any nights that have passed.
pub fn change(booking: Reservation, stays: [Stay], sheet: RateSheet, now: HotelTime) -> Quote
    fails Refusal {
  claim if succeeds {
    booking.change(stays, sheet, now) returns changed and result.reservation == changed
  }

  describe(booking.nights, booking.change(stays, sheet, now))
}

pub fn cancel(booking: Reservation, now: HotelTime) -> Quote fails Refusal {
  claim if succeeds {
    booking.cancel(now) returns canceled and result.reservation == canceled
  }

  describe(booking.nights, booking.cancel(now))
}

fn describe(old_nights: Nights, take booking: Reservation) -> Quote {
  event = booking.latest()
  dates = Set.of(old_nights.keys() + booking.nights.keys()).keys().sorted()
  Quote {
    lines: dates.map(
      date => line_for(date, old_nights.get(date), booking.nights.get(date), event.at)
    ),
    offers: offer_results(old_nights, booking.nights),
    price: total_price(booking.nights),
    earlier_fees: booking.fees - event.fee,
    fee: event.fee,
    total: booking.total(),
    difference: event.difference,
    deposit: booking.deposit,
    refund: event.refund,
    balance_due: booking.balance_due(),
    reservation: booking,
  }
}

fn line_for(date: Date, before: read Night?, after: read Night?, now: HotelTime) -> Line {
  (outcome, rate) = match (before, after) {
    (some(was), some(night)) =>
      (if was.rate == night.rate { Outcome.kept } else { Outcome.repriced }, night.rate.name)
    (none, some(night)) => (Outcome.added, night.rate.name)
    (some(was), none) => (Outcome.dropped, was.rate.name)
    (none, none) => panic("a line's date is in one of the bookings")
  }

  Line {
    date,
    outcome,
    rate,
    old_price: before?.price(),
    price: after?.price(),
    free_by: after?.free_by()?.name,
    terms: after?.terms(date, now) else [],
  }
}

// An offer is lost if it gives fewer free nights than it did, even if it still gives some.
fn offer_results(before: Nights, after: Nights) -> List<OfferResult> {
  old_counts = count_free_nights(before)
  counts = count_free_nights(after)
  Set.of(old_counts.keys() + counts.keys()).map(offer => {
    old_free_nights = old_counts.get(offer) else 0
    free_nights = counts.get(offer) else 0
    OfferResult {
      name: offer.name,
      old_free_nights,
      free_nights,
      is_lost: free_nights < old_free_nights,
    }
  })
}

fn count_free_nights(booked: Nights) -> Map<LockedOffer, Int> {
  var counts = Map<LockedOffer, Int>()
  for _, night in booked {
    if night.free_by() is some(offer) { counts.increment(offer) }
  }

  counts
}
