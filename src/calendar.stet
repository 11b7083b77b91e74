// Dates and times, all as the hotel's own calendar and clock show them.
import time { Date, TimeOfDay }

pub const midnight: TimeOfDay = TimeOfDay { hour: 0, minute: 0, second: 0, ms: 0 }

pub type NightCount = Int where it >= 1

// A time on the hotel's clock, written as 2027-03-01T18:00.
pub data HotelTime { date: Date, time: TimeOfDay }

pub HotelTime is Ordered

// The last moment of a day.
pub fn end_of(date: Date) -> HotelTime {
  claim result.date == date
  claim every other: HotelTime { (other <= result) == (other.date <= date) }

  HotelTime { date, time: TimeOfDay { hour: 23, minute: 59, second: 59, ms: 999 } }
}

pub HotelTime is Shown {
  fn text(self) -> Text {
    is_whole_minute = @time.second == 0 and @time.ms == 0
    clock = "{@time}"
    "{@date}T{if is_whole_minute { clock.first_bytes(5) } else { clock }}"
  }
}

pub HotelTime is FromText {
  misfit = "must be a time at the hotel, such as 2027-03-01T18:00"

  fn read(text: Str) -> HotelTime? {
    (date, clock) = text.cut('T')
    HotelTime { date: try Date.parse(date), time: try TimeOfDay.parse(try clock) }
  }
}

// An unbroken run of nights, written as 2027-03-01/2027-03-04. A night has the date on which it
// begins, so that stay has the nights of March 1, 2 and 3.
pub data Stay { arrival: Date, departure: Date } where arrival < departure

pub Stay is Shown {
  fn text(self) -> Text { "{@arrival}/{@departure}" }
}

pub Stay is FromText {
  misfit = "must be an arrival and a later departure, such as 2027-03-01/2027-03-04"

  fn read(text: Str) -> Stay? {
    (first, second) = text.cut('/')
    Stay.between(try Date.parse(first), try Date.parse(try second))
  }
}

// Returns none unless there's at least one night between the dates.
pub fn Stay.between(arrival: Date, departure: Date) -> Stay? {
  if arrival < departure { Stay { arrival, departure } } else { none }
}

// The number of nights.
pub fn Stay.length(self) -> Int {
  claim result >= 1 and @arrival.plus_days(result) == @departure

  time.days_between(@arrival, @departure)
}

pub fn Stay.has(self, night: Date) -> Bool {
  claim result == (0 <= time.days_between(@arrival, night) < @length())

  @arrival <= night < @departure
}

// The date of each night, in order.
pub fn Stay.nights(self) -> List<Date> {
  claim result.size == @length()
  claim every i, date in result { time.days_between(@arrival, date) == i }
  claim every date: Date { result.has(date) == @has(date) }

  var dates = @arrival.through(@departure)
  dates.truncate(@length())
  dates
}

pub spec fn has_night(stays: [Stay], night: Date) -> Bool {
  any stay in stays { stay.has(night) }
}

pub fn nights_of(stays: [Stay]) -> List<Date> {
  claim every date: Date { result.has(date) == has_night(stays, date) }

  stays.flat_map(stay => stay.nights())
}

// The stays are in order, with a night away between each and the next.
pub spec fn are_apart(stays: [Stay]) -> Bool {
  every j in 0..stays.size {
    every i in 0..j { stays[i].departure < stays[j].arrival }
  }
}

// `joined` has the nights of `stays` and no others, with one stay for each unbroken run of them.
pub spec fn is_joining(joined: [Stay], stays: [Stay]) -> Bool {
  are_apart(joined) and every night: Date { has_night(joined, night) == has_night(stays, night) }
}

// Whether one of the stays has this night. They've been joined, so it needn't look at them all.
pub fn is_night_of(joined: [Stay], night: Date) -> Bool {
  claim if are_apart(joined) { result == has_night(joined, night) }

  joined.get(joined.partition_point(stay => stay.departure <= night))?.has(night) == true
}

// Two stays share this night. A reservation is for one room, so it can't have a night twice.
pub data Overlap { night: Date }

// Puts stays in order, and joins any that touch, since the guest doesn't leave between those.
pub fn join_stays(stays: [Stay]) -> List<Stay> {
  claim if succeeds { is_joining(result, stays) }
  claim if are_apart(stays) { succeeds and result == stays }
  claim never panics

  // It fails just when a night is asked for twice, and names such a night.
  claim if fails Overlap { night } { stays.count(stay => stay.has(night)) >= 2 }
  claim if succeeds {
    every night: Date { stays.count(stay => stay.has(night)) <= 1 }
  }

  var joined = List<Stay>()
  sorted = stays.sorted_by(stay => stay.arrival)
  prove if are_apart(stays) { sorted == stays } by {
    // No two of them arrive together, so there's only one sorted order.
    permutation_sorted(sorted, stays, (a, b) => a.arrival < b.arrival)
  }

  for i, stay in sorted {
    // Stays that are already apart are only copied.
    invariant if are_apart(stays) { joined == stays[..i] }
    invariant is_joining(joined, sorted[..i])
    invariant every night: Date { sorted[..i].count(each => each.has(night)) <= 1 }

    // So an overlap with the last joined stay is one with the previous sorted stay.
    invariant if joined.last() is some(last) { i > 0 and last.departure == sorted[i - 1].departure }

    if edit joined.last() is some(previous) and stay.arrival <= previous.departure {
      if stay.arrival < previous.departure {
        proof neighbors_overlap(stays, sorted, i)
        fail Overlap { night: stay.arrival }
      }

      previous = Stay { arrival: previous.arrival, departure: stay.departure }
    } else {
      joined.push(stay)
    }
  }

  // Sorting changes no count.
  prove every night: Date {
    stays.count(stay => stay.has(night)) == sorted.count(stay => stay.has(night))
  }

  joined
}

proof fn neighbors_overlap(stays: [Stay], sorted: [Stay], i: Int) {
  require is_permutation(sorted, stays) and 0 < i < sorted.size
  require sorted[i - 1].arrival <= sorted[i].arrival < sorted[i - 1].departure

  claim stays.count(stay => stay.has(sorted[i].arrival)) >= 2

  night = sorted[i].arrival
  prove sorted.count(stay => stay.has(night)) >= 2
}

// If two lists of joined stays have the same nights up to tonight, they have the same stays that
// have ended.
pub proof fn ended_stay_is_in_both(stay: Stay, a: [Stay], b: [Stay], today: Date) {
  require are_apart(a) and are_apart(b) and a.has(stay) and stay.departure <= today
  require every night: Date {
    if night <= today { has_night(a, night) == has_night(b, night) }
  }

  claim b.has(stay)

  prove has_night(a, stay.arrival) and not has_night(a, stay.departure)

  if b.first_where(each => each.has(stay.arrival)) is some(other) {
    prove not has_night(b, other.departure)
    prove if other.departure < stay.departure { has_night(a, other.departure) }
    prove other.departure == stay.departure
    if stay.arrival.plus_days(-1) is some(eve) { prove not other.has(eve) }

    prove other.arrival == stay.arrival
  }
}
