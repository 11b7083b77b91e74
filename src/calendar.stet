// Dates and times, all as the hotel's own calendar and clock show them.
import time { Date, TimeOfDay }

pub const midnight: TimeOfDay = TimeOfDay { hour: 0, minute: 0, second: 0, ms: 0 }

// A time on the hotel's clock, written as 2027-03-01T18:00.
pub data HotelTime { date: Date, time: TimeOfDay }

pub HotelTime is Ordered

pub HotelTime is Shown {
  fn text(self) -> Text {
    is_whole_minute = @time.second == 0 and @time.ms == 0
    clock = "{@time}"
    "{@date}T{if is_whole_minute { clock.first_bytes(5) } else { clock }}"
  }
}

pub HotelTime is FromText {
  misfit = "must be a time at the hotel, such as 2027-03-01T18:00"

  fn read(text: Str) -> HotelTime? {
    (date, clock) = text.cut('T')
    HotelTime { date: try Date.parse(date), time: try TimeOfDay.parse(try clock) }
  }
}

// An unbroken run of nights, written as 2027-03-01/2027-03-04. A night has the date on which it
// begins, so that stay has the nights of March 1, 2 and 3.
pub data Stay { arrival: Date, departure: Date } where arrival < departure

pub Stay is Shown {
  fn text(self) -> Text { "{@arrival}/{@departure}" }
}

pub Stay is FromText {
  misfit = "must be an arrival and a later departure, such as 2027-03-01/2027-03-04"

  fn read(text: Str) -> Stay? {
    (first, second) = text.cut('/')
    Stay.between(try Date.parse(first), try Date.parse(try second))
  }
}

// Returns none unless there's at least one night between the dates.
pub fn Stay.between(arrival: Date, departure: Date) -> Stay? {
  if arrival < departure { Stay { arrival, departure } } else { none }
}

// The number of nights.
pub fn Stay.length(self) -> Int { time.days_between(@arrival, @departure) }

pub fn Stay.has(self, night: Date) -> Bool { @arrival <= night < @departure }

// The date of each night, in order.
pub fn Stay.nights(self) -> List<Date> { @arrival.through(@departure).filter(date => @has(date)) }

// Two stays share this night. A reservation is for one room, so it can't have a night twice.
pub data Overlap { night: Date }

// Puts stays in order, and joins any that touch, since the guest doesn't leave between those.
pub fn join_stays(stays: [Stay]) -> List<Stay> {
  var joined = List<Stay>()
  for stay in stays.sorted_by(stay => stay.arrival) {
    if edit joined.last() is some(previous) and stay.arrival <= previous.departure {
      if stay.arrival < previous.departure { fail Overlap { night: stay.arrival } }
      previous = Stay { arrival: previous.arrival, departure: stay.departure }
    } else {
      joined.push(stay)
    }
  }

  joined
}
