// A booked night, with its price and what it costs to cancel.
import json { Json }
import time { Date }
import ./calendar { HotelTime }
import ./cancellation { percent_due, percent_of }
import ./money { Amount, Price }
import ./rates { LockedRate }

pub data Night { rate: LockedRate }

pub Night is Json

pub type Nights = Map<Date, Night>

pub fn Night.price(self) -> Price { @rate.price }

// What it costs to cancel this night, which is on `date`. One that has passed is owed in full.
pub fn Night.fee(self, date: Date, now: HotelTime) -> Price {
  claim result <= @price()

  if date < now.date { return @price() }
  percent_of(@price(), percent_due(@rate.deadlines, now))
}

// Waiting never makes a night cheaper to cancel.
pub proof fn fee_never_falls(night: Night, date: Date, now: HotelTime, later: HotelTime) {
  require now <= later

  claim night.fee(date, now) <= night.fee(date, later)
}

pub fn total_price(nights: Nights) -> Amount {
  nights.entry_list().sum(entry => entry.value.price())
}

pub fn total_fee(nights: Nights, now: HotelTime) -> Amount {
  nights.entry_list().sum(entry => entry.value.fee(entry.key, now))
}
