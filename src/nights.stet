// A booked night, with its price and what it costs to cancel.
part terms

import json { Json }
import time { Date }
import ./calendar { HotelTime, Stay, midnight }
import ./cancellation { Deadline, Percent, percent_due, percent_of }
import ./money { Amount, Money, Price }
import ./offers { Standing }
import ./rates { LockedOffer, LockedRate, NightRate }

pub data Night {
  rate: LockedRate,
  standing: Standing? = none,
  // Canceling costs at least this, whatever the deadlines say. It's the fee that the night had
  // already run up at the last change, plus its share of the fees of nights that were given up.
  // Nothing else records that, so it has no default.
  min_fee: Price,
  // The rates with a lower minimum stay that were on sale for this night when it was added. One of
  // them prices it if it loses its rate when today's sheet has none to give.
  shorter_rates: List<NightRate> = [],
} where min_fee <= price_of(rate, standing), "`min_fee` can't be more than the night's price"

pub Night is Json

pub type Nights = Map<Date, Night>

// The part that each night of `stay` has in an offer, in order.
pub spec fn standings_in(nights: Nights, stay: Stay) -> [Standing?] {
  stay.nights().map(date => if nights.get(date) is some(night) { night.standing } else { none })
}

pub spec fn Night.is_free(self) -> Bool { @standing is some(standing) and standing.is_free }

// Whatever is on sale, this night has a rate for a stay of this length: its own, or one that it
// remembers.
pub spec fn Night.has_rate(self, stay_length: Int) -> Bool {
  @rate.min_stay <= stay_length or any rate in @shorter_rates { rate.min_stay <= stay_length }
}

pub fn Night.price(self) -> Price {
  claim result == if @is_free() { 0 } else { @rate.price }

  price_of(@rate, @standing)
}

fn price_of(rate: LockedRate, standing: Standing?) -> Price {
  if standing?.is_free == true { 0 } else { rate.price }
}

// The offer that makes this night free, if it is.
pub fn Night.free_by(self) -> LockedOffer? {
  standing = try @standing
  if standing.is_free { standing.offer } else { none }
}

// What it costs to cancel this night, which is on `date`. One that has passed is owed in full.
pub fn Night.fee(self, date: Date, now: HotelTime) -> Price {
  claim @min_fee <= result <= @price()
  claim if date < now.date { result == @price() }

  // Until then it's the highest fee of a deadline that applies and has been reached, or `min_fee`
  // if that's more.
  claim every deadline in @rate.deadlines {
    if is_due(deadline, now) { percent_of(@price(), deadline.percent) <= result }
  }

  claim date < now.date or result == @min_fee or any deadline in @rate.deadlines {
    is_due(deadline, now) and percent_of(@price(), deadline.percent) == result
  }

  if date < now.date { return @price() }
  max(@min_fee, percent_of(@price(), percent_due(@rate.deadlines, now)))
}

// The most that the first-night steps that apply to this night can cost it, started or not.
pub fn Night.first_night_fee(self) -> Price {
  var percent: Percent = 0
  for step in @rate.deadlines {
    if step.is_applied_first_night_step() { percent = max(percent, step.percent) }
  }

  percent_of(@price(), percent)
}

spec fn is_due(deadline: Deadline, now: HotelTime) -> Bool {
  not (deadline.applies == false or deadline.from is some(from) and now < from)
}

// Waiting never makes a night cheaper to cancel.
pub proof fn fee_never_falls(night: Night, date: Date, now: HotelTime, later: HotelTime) {
  require now <= later

  claim night.fee(date, now) <= night.fee(date, later)
}

// The `_sum` functions are the `total_` ones as claims use them, where a sum can't overflow.
pub spec fn price_sum(nights: Nights) -> Money {
  nights.entry_list().sum(entry => entry.value.price())
}

pub spec fn min_fee_sum(nights: Nights) -> Money {
  nights.entry_list().sum(entry => entry.value.min_fee)
}

pub spec fn fee_sum(nights: Nights, now: HotelTime) -> Money {
  nights.entry_list().sum(entry => entry.value.fee(entry.key, now))
}

pub fn total_price(nights: Nights) -> Amount {
  nights.entry_list().sum(entry => entry.value.price())
}

pub fn total_min_fee(nights: Nights) -> Amount {
  nights.entry_list().sum(entry => entry.value.min_fee)
}

pub fn total_fee(nights: Nights, now: HotelTime) -> Amount {
  claim result >= nights.entry_list().sum(entry => entry.value.min_fee)

  nights.entry_list().sum(entry => entry.value.fee(entry.key, now))
}
