// What the hotel has on sale today, for one kind of room.
import json { Json }
import time { Date }
import ./calendar { NightCount, Stay, midnight }
import ./cancellation { Deadline, Penalty }
import ./money { Price }

pub type Name = Text where not it.is_blank(), "can't be blank"
pub type Nth = Int where it >= 2

// A price for each night from `first` to `last`, including both, in a stay of `min_stay` or more.
pub data Rate {
  name: Name,
  first: Date,
  last: Date,
  price: Price,
  min_stay: NightCount = 1,
  cancellation: List<Penalty> = [],
}
  where first <= last, "`last` can't be before `first`",
    // The rule isn't on Penalty, since a saved night may remember such a step.
    cancellation.all(step => step.at == midnight or step.days_before is not none),
    "a step with `at` needs `days_before`"

// A time of day that a hotel gives is never ignored. The step starts at that time, unless its day
// is before the calendar begins.
pub proof fn a_step_starts_at_its_time(rate: Rate, step: Penalty, arrival: Date) {
  require rate.cancellation.has(step) and step.at != midnight

  claim step.deadline(arrival).from is some(from) and from.time == step.at
    or step.days_before is some(days) and arrival.plus_days(-days) is none
}

// Of a stay's nights from `first` to `last`, including both, every `nth` is free.
pub data Offer { name: Name, first: Date, last: Date, nth: Nth }
  where first <= last, "`last` can't be before `first`"

pub data RateSheet { rates: List<Rate>, offers: List<Offer> = [] }

// A rate as it's listed for one night, before a stay fixes its deadlines. A reservation saves
// these, and no field has a default, since leaving one out would shed a minimum stay or a fee.
pub data NightRate { name: Name, price: Price, min_stay: NightCount, cancellation: List<Penalty> }
  where cancellation.all(step => step.is_spelled_out()), "a step with `nights` needs `days_before`"

// A rate as it was sold for one night. Later rate sheets have no effect on it.
pub data LockedRate { name: Name, price: Price, min_stay: NightCount, deadlines: List<Deadline> }

// An offer as it was sold with one night. That night keeps it even if the hotel withdraws it.
pub data LockedOffer { name: Name, nth: Nth }

pub RateSheet is Json
pub NightRate is Json
pub LockedRate is Json
pub LockedOffer is Json

// The guest chose the rate of this name, or left the choice open.
spec fn is_wanted(name: Name, choice: Name?) -> Bool {
  not (choice is some(chosen) and chosen != name)
}

spec fn Rate.is_open(self, night: Date, stay_length: Int) -> Bool {
  not (night < @first or night > @last or stay_length < @min_stay)
}

// Some rate is on sale for this night in a stay of this length.
pub spec fn RateSheet.has_rate(self, night: Date, stay_length: Int) -> Bool {
  any rate in @rates { rate.is_open(night, stay_length) }
}

// Some rate of this name is.
pub spec fn RateSheet.has_named_rate(self, name: Name, night: Date, stay_length: Int) -> Bool {
  any rate in @rates { rate.name == name and rate.is_open(night, stay_length) }
}

// There's a rate on sale for this night in a stay of this length, and every one is above this
// price.
pub spec fn RateSheet.asks_more(self, price: Price, night: Date, stay_length: Int) -> Bool {
  @has_rate(night, stay_length) and every rate in @rates {
    if rate.is_open(night, stay_length) { price < rate.price }
  }
}

// The rates that are on sale for this night, for stays of any length, in the order listed.
pub fn RateSheet.rates_on(self, night: Date) -> List<NightRate> {
  claim every length: Int {
    @has_rate(night, length) == any listed in result { listed.min_stay <= length }
  }

  claim every listed: NightRate {
    result.has(listed) == any rate in @rates {
      rate.is_open(night, listed.min_stay)
        and listed.name == rate.name
        and listed.price == rate.price
        and listed.min_stay == rate.min_stay
        and listed.cancellation == rate.cancellation.map(step => step.spelled_out())
    }
  }

  @rates.filter_map(rate => if rate.first <= night <= rate.last { rate.undated() } else { none })
}

fn Rate.undated(self) -> NightRate {
  cancellation = @cancellation.map(step => step.spelled_out())
  NightRate { name: @name, price: @price, min_stay: @min_stay, cancellation }
}

// The price comes with that same rate's conditions, and its deadlines count from the stay's
// arrival.
spec fn LockedRate.is_copy_of(self, rate: NightRate, stay: Stay) -> Bool {
  @name == rate.name
    and @price == rate.price
    and @min_stay == rate.min_stay
    and @deadlines == rate.cancellation.map(penalty => penalty.deadline(stay.arrival))
}

// They differ at most in which of their first-night steps apply, and when those start. That's all
// that can happen to a kept night's rate.
pub spec fn is_same_but_for_count_and_start(a: LockedRate, b: LockedRate) -> Bool {
  a.name == b.name
    and a.price == b.price
    and a.min_stay == b.min_stay
    and a.deadlines.size == b.deadlines.size
    and every i, step in a.deadlines {
      other = b.deadlines[i]
      step.percent == other.percent
        and step.nights == other.nights
        and (step.nights is not none or step.from == other.from)
    }
}

// They differ at most in which of their first-night steps apply. That's all that can happen to a
// rate in the request that sells it.
pub spec fn is_same_but_for_count(a: LockedRate, b: LockedRate) -> Bool {
  is_same_but_for_count_and_start(a, b)
    and every i, step in a.deadlines { step.from == b.deadlines[i].from }
}

// Whether a night that had this rate, and now has `other`, has kept its rate.
pub fn LockedRate.is_same_as(self, other: LockedRate) -> Bool {
  claim result == is_same_but_for_count_and_start(self, other)

  if @name != other.name or @price != other.price or @min_stay != other.min_stay { return false }
  if @deadlines.size != other.deadlines.size { return false }
  for i, step in @deadlines {
    twin = other.deadlines[i]
    if (step.percent, step.nights) != (twin.percent, twin.nights) { return false }
    if step.nights is none and step.from != twin.from { return false }
  }

  true
}

fn NightRate.is_ruled_out(self, stay_length: Int, choice: Name?) -> Bool {
  stay_length < @min_stay or choice is some(name) and @name != name
}

// The cheapest of a night's rates whose minimum the stay meets, and that has the chosen name if
// there is one. Of those that tie, it's the first listed.
pub fn cheapest(rates: [NightRate], stay: Stay, choice: Name? = none) -> LockedRate? {
  claim (result is none)
    == rates.all(rate => stay.length() < rate.min_stay or not is_wanted(rate.name, choice))
  claim if result is some(locked) {
    locked.min_stay <= stay.length()
      and is_wanted(locked.name, choice)
      and any rate in rates { locked.is_copy_of(rate, stay) }
      and every rate in rates {
        if rate.min_stay <= stay.length() and is_wanted(rate.name, choice) {
          locked.price <= rate.price
        }
      }
  }

  length = stay.length()

  // Those that are ruled out rank last. A filter would copy all the others.
  rate = try rates.min_by(rate => (rate.is_ruled_out(length, choice), rate.price))
  if rate.is_ruled_out(length, choice) { return none }
  deadlines = rate.cancellation.map(penalty => penalty.deadline(stay.arrival))
  LockedRate { name: rate.name, price: rate.price, min_stay: rate.min_stay, deadlines }
}

// The cheapest rate that's open to this night of the stay, and has the chosen name if there is one.
pub fn RateSheet.best_rate(self, night: Date, stay: Stay, choice: Name? = none) -> LockedRate? {
  claim (result is none)
    == @rates.all(rate => not (rate.is_open(night, stay.length()) and is_wanted(rate.name, choice)))
  claim if result is some(locked) {
    locked.min_stay <= stay.length()
      and is_wanted(locked.name, choice)
      and any rate in @rates {
        rate.is_open(night, stay.length()) and locked.is_copy_of(rate.undated(), stay)
      }
      and every rate in @rates {
        if rate.is_open(night, stay.length()) and is_wanted(rate.name, choice) {
          locked.price <= rate.price
        }
      }
  }

  cheapest(@rates_on(night), stay, choice)
}

// Whether the rate is cheaper than today's cheapest, for a stay of this length or for any shorter
// one that it allows.
pub fn RateSheet.is_undercut_by(self, rate: LockedRate, night: Date, stay_length: Int) -> Bool {
  claim result == any length: Int {
    rate.min_stay <= length <= stay_length and @asks_more(rate.price, night, length)
  }

  // A longer stay has all the rates of a shorter, so the shortest that has any is the dearest.
  on_sale = @rates_on(night)
  lowest_minimum = on_sale.map(listed => listed.min_stay).min() else return false
  shortest = max(rate.min_stay, lowest_minimum)
  is_cheaper = on_sale.all(listed => shortest < listed.min_stay or rate.price < listed.price)
  prove is_cheaper == @asks_more(rate.price, night, shortest)
  shortest <= stay_length and is_cheaper
}

// Offers don't combine, so a night takes the first listed that covers it.
pub fn RateSheet.offer(self, night: Date) -> LockedOffer? {
  claim match @offers.find_where(offer => not (night < offer.first or offer.last < night)) {
    some(i) => result == LockedOffer { name: @offers[i].name, nth: @offers[i].nth }
    none => result is none
  }

  offer = try @offers.first_where(offer => offer.first <= night <= offer.last)
  LockedOffer { name: offer.name, nth: offer.nth }
}
