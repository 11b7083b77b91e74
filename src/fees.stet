// Keeps a change from shedding cancellation fees.
//
// A change removes value, by dropping nights or making them cheaper, and that releases their fees.
// It may also add value, by new nights or higher prices. The fees follow the value: if the change
// adds back a third of what it removes, a third of them is carried onto what it adds, and the rest
// is charged at once.
import time { Date }
import ./calendar { HotelTime }
import ./money { Amount, Price }
import ./nights { Night, Nights, total_fee, total_min_fee, total_price }

// Sets the `min_fee` of each of `nights`, which are to replace `booked`. Returns the fee to charge.
pub fn carry_fees(booked: Nights, edit nights: Nights, now: HotelTime) -> Amount {
  // Every cent that canceling would have cost is either charged or carried.
  claim result + total_min_fee(nights) == total_fee(booked, now)
  claim every date: Date {
    nights.get(date).map(night => Night { ..night, min_fee: 0 })
      == (old nights).get(date).map(night => Night { ..night, min_fee: 0 })
  }

  for date, edit night in nights {
    night.min_fee = if booked.get(date) is some(was) {
      min(was.fee(date, now), night.price())
    } else {
      0
    }
  }

  owed = total_fee(booked, now)
  unchanged = nights.entry_list().sum(entry => unchanged_value(booked, entry.key, entry.value))
  removed: Amount = total_price(booked) - unchanged
  added: Amount = total_price(nights) - unchanged
  released: Amount = owed - total_min_fee(nights)

  // Each night takes its share of what's left, so that the last one leaves no cent over.
  var fee_left = share(released, min(added, removed), removed, :up), value_left = added
  for date, edit night in nights {
    rise: Amount = night.price() - unchanged_value(booked, date, night)
    carried = share(fee_left, rise, value_left, :down)
    night.min_fee += carried
    fee_left -= carried
    value_left -= rise
  }

  owed - total_min_fee(nights)
}

// The part of this night's price that was already in the booking.
fn unchanged_value(booked: Nights, date: Date, night: Night) -> Price {
  if booked.get(date) is some(was) { min(was.price(), night.price()) } else { 0 }
}

fn share(amount: Amount, part: Amount, whole: Amount, rounding: Round) -> Amount {
  require part <= whole

  if part == 0 { return 0 }
  amount.mul_div(part.units, whole.units, rounding) else never
}
