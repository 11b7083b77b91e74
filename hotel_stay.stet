// Reprices a shortened, extended, moved or split hotel booking, night by night.
//
// Each call returns a Quote and changes nothing. To accept a quote, keep its `reservation` in place
// of the old one. Its claims say that it answers just as src/quote.stet does, where the rules are
// proved.
pub module

import ./src/calendar
import ./src/cancellation
import ./src/deposit as deposits
import ./src/money
import ./src/nights
import ./src/offers
import ./src/quote
import ./src/rates
import ./src/reservation

// With a `choice`, every night takes the rate of that name and not the cheapest, or the booking is
// refused.
pub fn book(
  stays: [Stay],
  deposit: Amount,
  sheet: RateSheet,
  now: HotelTime,
  choice: Name? = none,
) -> Quote fails Refusal {
  claim if succeeds {
    quote.book(stays, deposit, sheet, now, choice) returns answer and identical(result, answer)
  }

  claim if fails Refusal(reason) {
    quote.book(stays, deposit, sheet, now, choice) fails other and other == reason
  }

  quote.book(stays, deposit, sheet, now, choice)
}

// `stays` is all that the guest now wants, including any nights that have passed. A `choice` is
// as in `book` for the nights that are added. Those that are repriced take it if they can, and
// those that are kept don't. It lasts for this request alone.
pub fn change(
  booking: Reservation,
  stays: [Stay],
  sheet: RateSheet,
  now: HotelTime,
  choice: Name? = none,
) -> Quote fails Refusal {
  claim if succeeds {
    quote.change(booking, stays, sheet, now, choice) returns answer and identical(result, answer)
  }

  claim if fails Refusal(reason) {
    quote.change(booking, stays, sheet, now, choice) fails other and other == reason
  }

  quote.change(booking, stays, sheet, now, choice)
}

// Gives up every night that hasn't passed. To leave in the middle of a stay, use `change`.
pub fn cancel(booking: Reservation, now: HotelTime) -> Quote fails Refusal {
  claim if succeeds {
    quote.cancel(booking, now) returns answer and identical(result, answer)
  }

  claim if fails Refusal(reason) { quote.cancel(booking, now) fails other and other == reason }

  quote.cancel(booking, now)
}

// The hotel's word that the guest didn't come for the stay that began yesterday. Gives up that stay
// and any later ones, for what canceling at the last moment of its arrival day would have cost.
pub fn no_show(booking: Reservation, now: HotelTime) -> Quote fails Refusal {
  claim if succeeds {
    quote.no_show(booking, now) returns answer and identical(result, answer)
  }

  claim if fails Refusal(reason) { quote.no_show(booking, now) fails other and other == reason }

  quote.no_show(booking, now)
}

// Dates and money.
pub type Stay = calendar.Stay
pub type HotelTime = calendar.HotelTime
pub type Money = money.Money
pub type Price = money.Price
pub type Amount = money.Amount

// What the hotel has on sale.
pub type RateSheet = rates.RateSheet
pub type Rate = rates.Rate
pub type Offer = rates.Offer
pub type Name = rates.Name
pub type NightCount = calendar.NightCount
pub type Nth = rates.Nth
pub type Penalty = cancellation.Penalty
pub type Percent = cancellation.Percent
pub type Days = cancellation.Days

// What the guest holds.
pub type Reservation = reservation.Reservation
pub type Event = reservation.Event
pub type Action = reservation.Action
pub type Deposit = deposits.Deposit
pub type Nights = nights.Nights
pub type Night = nights.Night
pub type LockedRate = rates.LockedRate
pub type NightRate = rates.NightRate
pub type Deadline = cancellation.Deadline
pub type Standing = offers.Standing
pub type LockedOffer = rates.LockedOffer

// The answer to a request.
pub type Quote = quote.Quote
pub type Line = quote.Line
pub type Outcome = quote.Outcome
pub type Term = nights.Term
pub type OfferResult = quote.OfferResult
pub type Refusal = reservation.Refusal
