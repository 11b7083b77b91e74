// Keeps a change from shedding cancellation fees.
//
// A change removes value, by dropping nights or making them cheaper, and that releases their fees.
// Each released cent goes to the first of these that has room:
// 1. Rises in the price of booked nights, cent for cent, so that a guest who loses a rate or an
//    offer pays the greater of the fee and the rise, and not both.
// 2. New nights. They replace as much removed value as they're worth, and carry that value's fee.
//    Those that a first-night step applies to take it first, so that the guest doesn't pay both the
//    old first night and the new.
// 3. A charge, made at once.
import time { Date }
import ./calendar { HotelTime }
import ./money { Amount, Money, Price }
import ./nights { Night, Nights, fee_sum, min_fee_sum, price_sum, total_fee, total_min_fee }

// Sets the `min_fee` of each of `nights`, which are in order of date and are to replace `booked`.
// Returns the fee to charge.
pub fn carry_fees(booked: Nights, edit nights: Nights, now: HotelTime) -> Amount {
  // Every cent that canceling would have cost is either charged or carried.
  claim result + min_fee_sum(nights) == fee_sum(booked, now)
  claim differ_only_in_fees(nights, old nights)
  claim every date, night in nights { carries_own_fee(booked, date, night, now) }

  // If only nights that have passed are left, their price takes the place of as much of the fee.
  claim if have_all_passed(old nights, booked, now) {
    result == max(fee_sum(booked, now) - price_sum(nights), 0)
  }

  spec is_leaving = have_all_passed(nights, booked, now)
  keep_own_fees(booked, edit nights, now)
  owed = total_fee(booked, now)
  released: Amount = owed - total_min_fee(nights)
  var rises: Amount = 0, added: Amount = 0
  for date, night in nights {
    if booked.has(date) { rises += gain(booked, date, night) } else { added += night.price() }
  }

  prove if is_leaving {
    every date, _ in nights { booked.has(date) }
  }

  prove if is_leaving { rises == total_gain(booked, nights) }
  prove if is_leaving {
    every date, night in nights { night.min_fee + gain(booked, date, night) == night.price() }
  }

  prove if is_leaving { min_fee_sum(nights) + rises == price_sum(nights) } by {
    gains_fill_prices(booked, nights.entry_list())
  }

  offset = min(released, rises)
  moved = min(released - offset, replaced_fee(losses(booked, nights, now), added))
  prove if is_leaving { added == 0 }
  prove if is_leaving { moved == 0 }
  placed = fill_first_nights(booked, edit nights, moved)
  spread_fees(
    booked,
    edit nights,
    Spread { fee: offset, over: rises },
    Spread { fee: moved - placed, over: added - placed },
  )
  owed - total_min_fee(nights)
}

pub spec fn differ_only_in_fees(a: Nights, b: Nights) -> Bool {
  every date: Date {
    a.get(date).map(night => Night { ..night, min_fee: 0 })
      == b.get(date).map(night => Night { ..night, min_fee: 0 })
  }
}

// A retained night goes on carrying its fee, as far as its price allows, so that fee isn't charged.
// It takes on other nights' fees only as far as its price rises, so shortening can't hide them
// there.
pub spec fn carries_own_fee(booked: Nights, date: Date, night: Night, now: HotelTime) -> Bool {
  was = booked.get(date) else return true
  own = min(was.fee(date, now), night.price())
  own <= night.min_fee <= own + max(night.price() - was.price(), 0)
}

spec fn have_all_passed(nights: Nights, booked: Nights, now: HotelTime) -> Bool {
  every date, _ in nights { booked.has(date) and date < now.date }
}

// A night that was booked goes on owing the fee that it has run up, as far as its price allows.
fn keep_own_fees(booked: Nights, edit nights: Nights, now: HotelTime) {
  claim differ_only_in_fees(nights, old nights)
  claim every date, night in nights {
    if booked.get(date) is some(was) { night.min_fee == min(was.fee(date, now), night.price()) }
  }

  for date, edit night in nights {
    invariant every done, other in nights {
      if not _rest.has(done) and booked.get(done) is some(was) {
        other.min_fee == min(was.fee(done, now), other.price())
      }
    }

    night.min_fee = if booked.get(date) is some(was) {
      min(was.fee(date, now), night.price())
    } else {
      0
    }
  }
}

// The value that a change removes from one night, and the fee that this releases.
data Loss { value: Price, fee: Price } where 0 < fee <= value

// Lists only the losses that release a fee.
fn losses(booked: Nights, nights: Nights, now: HotelTime) -> List<Loss> {
  booked.filter_map((date, was) => {
    left = nights.get(date)?.price() else 0
    fee = was.fee(date, now)
    if fee > left { Loss { value: was.price() - left, fee: fee - left } } else { none }
  })
}

// The fee that goes with the value that new nights replace. They replace what's dearest to cancel
// first, so that giving up another night as well can't cost more than that night's own fee.
fn replaced_fee(take removed: List<Loss>, added: Amount) -> Amount {
  claim result <= added

  removed.sort_with(has_higher_percent)
  var room = added, fee: Amount = 0
  for loss in removed {
    replaced = min(room, loss.value)
    fee += share(loss.fee, replaced, loss.value, :up)
    room -= replaced
  }

  fee
}

fn has_higher_percent(a: Loss, b: Loss) -> Bool {
  i128(a.fee.units) * b.value.units > i128(b.fee.units) * a.value.units
}

// Carries `fee` onto new nights, earliest first, each up to what its first-night steps can cost it.
// Returns how much they took.
fn fill_first_nights(booked: Nights, edit nights: Nights, fee: Amount) -> Amount {
  claim differ_only_in_fees(nights, old nights)
  claim every date: Date {
    if booked.has(date) { nights.get(date) == (old nights).get(date) }
  }

  claim if fee == 0 { identical(nights, old nights) }

  var left = fee
  for date, edit night in nights {
    if left == 0 { break }
    if booked.has(date) { continue }
    night.min_fee = min(left, night.first_night_fee())
    left -= night.min_fee
  }

  fee - left
}

fn spread_fees(booked: Nights, edit nights: Nights, on_rises: Spread, on_new: Spread) {
  proved require on_rises.fee <= on_rises.over
  spec is_all_on_rises = on_rises.over == total_gain(booked, old nights)
    and every date, _ in old nights { booked.has(date) }
  claim differ_only_in_fees(nights, old nights) and price_sum(nights) == price_sum(old nights)
  claim if is_all_on_rises {
    min_fee_sum(nights) == min_fee_sum(old nights) + on_rises.fee
  }

  claim every date, night in nights {
    (old nights).get(date) is some(was)
      and was.min_fee <= night.min_fee <= was.min_fee + gain(booked, date, night)
  }

  var onto_booked = on_rises, onto_new = on_new
  spec before = nights.entry_list()
  spec var done = 0
  for date, edit night in nights {
    invariant 0 <= done <= before.size and _rest.entry_list() == before[done..]
    invariant price_sum(nights) == price_sum(old nights)
    invariant if is_all_on_rises {
      min_fee_sum(nights) + onto_booked.fee == min_fee_sum(old nights) + on_rises.fee
    }

    invariant onto_booked.fee <= onto_booked.over
    invariant every other, carrier in nights {
      (old nights).get(other) is some(was)
        and was.min_fee <= carrier.min_fee <= was.min_fee + gain(booked, other, carrier)
    }

    invariant if is_all_on_rises {
      onto_booked.over == before[done..].sum(entry => gain(booked, entry.key, entry.value))
    }

    prove before[done].key == date and before[done].value == night
    night.min_fee += if booked.has(date) {
      onto_booked.next(gain(booked, date, night))
    } else {
      onto_new.next(night.price() - night.min_fee)
    }

    spec done += 1
  }
}

proof fn gains_fill_prices(booked: Nights, entries: [MapEntry<Date, Night>]) {
  require every entry in entries {
    entry.value.min_fee + gain(booked, entry.key, entry.value) == entry.value.price()
  }

  claim entries.sum(entry => entry.value.min_fee)
      + entries.sum(entry => gain(booked, entry.key, entry.value))
    == entries.sum(entry => entry.value.price())
}

spec fn total_gain(booked: Nights, nights: Nights) -> Money {
  nights.entry_list().sum(entry => gain(booked, entry.key, entry.value))
}

// What the change adds to this night's price.
fn gain(booked: Nights, date: Date, night: Night) -> Price {
  was = booked.get(date) else return night.price()
  max(night.price() - was.price(), 0)
}

// A fee that's being shared out in proportion to value.
data Spread { fee: Amount, over: Amount }

// Each part takes its share of what's left, so that the last one leaves no cent over.
fn Spread.next(edit self, value: Price) -> Amount {
  claim @fee == old @fee - result and @over == old @over - value
  claim if old @fee <= old @over { @fee <= @over and result <= value }

  taken = share(@fee, value, @over, :down)
  @fee -= taken
  @over -= value
  taken
}

fn share(amount: Amount, part: Amount, whole: Amount, rounding: Round) -> Amount {
  require part <= whole

  if part == 0 { return 0 }
  amount.mul_div(part.units, whole.units, rounding) else never
}
