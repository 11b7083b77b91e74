// Short ways for tests to write dates, times, rates and nights.
import time { Date }
import ./calendar { HotelTime, Stay }
import ./cancellation { Deadline }
import ./money { Price }
import ./nights { Night, Nights }
import ./rates { LockedRate, Name, Rate }

// Counts from March 1, 2027, so 0 is the last day of February.
pub fn march(day: Int) -> Date {
  first = Date { year: 2027, month: 3, day: 1 }
  first.plus_days(day - 1) else panic("a test's dates are near 2027")
}

pub fn stay(arrival: Int, departure: Int) -> Stay {
  Stay { arrival: march(arrival), departure: march(departure) }
}

pub fn at(day: Int, clock: Str = "12:00") -> HotelTime {
  HotelTime.read("{march(day)}T{clock}") else panic("{clock} isn't a time of day")
}

// A rate with no conditions and no fees, for March and the months around it.
pub fn rate(name: Name, price: Price) -> Rate {
  Rate { name, first: march(-100), last: march(100), price }
}

pub fn night(price: Price, deadlines: List<Deadline> = []) -> Night {
  Night { rate: LockedRate { name: "Flex", price, min_stay: 1, deadlines } }
}

pub fn prices(nights: Nights) -> List<Price> { nights.map((_, each_night) => each_night.price()) }
