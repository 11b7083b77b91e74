// Keeps a change from shedding cancellation fees.
//
// A change removes value, by dropping nights or making them cheaper, and that releases their fees.
// Each released cent goes to the first of these that has room:
// 1. Rises in the price of booked nights, cent for cent, so that a guest who loses a rate or an
//    offer pays the greater of the fee and the rise, and not both.
// 2. New nights. If they're worth a third of the removed value, they carry a third of the fee.
// 3. A charge, made at once.
import time { Date }
import ./calendar { HotelTime }
import ./money { Amount, Price }
import ./nights { Night, Nights, total_fee, total_min_fee, total_price }

// Sets the `min_fee` of each of `nights`, which are to replace `booked`. Returns the fee to charge.
pub fn carry_fees(booked: Nights, edit nights: Nights, now: HotelTime) -> Amount {
  // Every cent that canceling would have cost is either charged or carried.
  claim result + total_min_fee(nights) == total_fee(booked, now)
  claim every date: Date {
    nights.get(date).map(night => Night { ..night, min_fee: 0 })
      == (old nights).get(date).map(night => Night { ..night, min_fee: 0 })
  }

  for date, edit night in nights {
    night.min_fee = if booked.get(date) is some(was) {
      min(was.fee(date, now), night.price())
    } else {
      0
    }
  }

  owed = total_fee(booked, now)
  released: Amount = owed - total_min_fee(nights)
  var rises: Amount = 0, added: Amount = 0
  for date, night in nights {
    if booked.has(date) { rises += gain(booked, date, night) } else { added += night.price() }
  }

  removed: Amount = total_price(booked) - total_price(nights) + rises + added
  offset = min(released, rises)
  moved = share(released - offset, min(added, removed - offset), removed - offset, :up)
  var onto_booked = Spread { fee: offset, over: rises }
  var onto_new = Spread { fee: moved, over: added }
  for date, edit night in nights {
    edit spread = if booked.has(date) { onto_booked } else { onto_new }
    night.min_fee += spread.next(gain(booked, date, night))
  }

  owed - total_min_fee(nights)
}

// What the change adds to this night's price.
fn gain(booked: Nights, date: Date, night: Night) -> Price {
  was = booked.get(date) else return night.price()
  max(night.price() - was.price(), 0)
}

// A fee that's being shared out in proportion to value.
data Spread { fee: Amount, over: Amount }

// Each part takes its share of what's left, so that the last one leaves no cent over.
fn Spread.next(edit self, value: Price) -> Amount {
  taken = share(@fee, value, @over, :down)
  @fee -= taken
  @over -= value
  taken
}

fn share(amount: Amount, part: Amount, whole: Amount, rounding: Round) -> Amount {
  require part <= whole

  if part == 0 { return 0 }
  amount.mul_div(part.units, whole.units, rounding) else never
}
