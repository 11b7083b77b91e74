// A rate's cancellation policy, and the deadlines that it sets for a stay.
import json { Json }
import time { Date, TimeOfDay }
import ./calendar { HotelTime, NightCount, midnight }
import ./money { Price }

pub type Percent = Int where 0 <= it <= 100
pub type Days = Int where it >= 0

// One step of a policy. Canceling costs `percent` of a night's price, from the time `at` on the day
// that's `days_before` the arrival. With no `days_before`, it does so from the moment of booking.
// With `nights`, it's a first-night step, which applies only to so many of a stay's paid nights.
pub data Penalty {
  percent: Percent,
  days_before: Days? = none,
  at: TimeOfDay = midnight,
  nights: NightCount? = none,
}

// A Penalty that has been fixed to a stay. With no `from`, it has always applied.
pub data Deadline {
  percent: Percent,
  from: HotelTime? = none,
  // A first-night step is only for so many of a stay's paid nights, and says whether this is one.
  // It needs both of these and `from`, since losing any of the three could shed a fee.
  nights: NightCount? = none,
  applies: Bool? = none,
}
  where if nights is none { applies is none } else { applies is not none and from is not none },
    "a step with `nights` or `applies` needs both of them, and `from`"

pub Penalty is Json
pub Deadline is Json

const calendar_start: HotelTime = HotelTime {
  date: Date { year: 0, month: 1, day: 1 },
  time: midnight,
}

// A first-night step applies until the stay's nights have been counted.
pub fn Penalty.deadline(self, arrival: Date) -> Deadline {
  claim result.percent == @percent and result.nights == @nights
  claim if @start(arrival) is some(from) {
    result.from == from
  } else {
    every now: HotelTime { result.has_passed(now) }
  }

  from = @start(arrival)
  if @nights is none { return Deadline { percent: @percent, from } }
  Deadline { percent: @percent, from: from else calendar_start, nights: @nights, applies: true }
}

// Returns none if the step has always applied.
fn Penalty.start(self, arrival: Date) -> HotelTime? {
  claim if result is some(from) {
    @days_before == time.days_between(from.date, arrival) and from.time == @at
  } else {
    @days_before is none
      or every day: Date { time.days_between(day, arrival) < (@days_before else 0) }
  }

  days = try @days_before

  // A day before the calendar begins has passed for everyone.
  HotelTime { date: try arrival.plus_days(-days), time: @at }
}

const more_days_than_the_calendar = 4_000_000

// The same step, as a night remembers it.
pub fn Penalty.spelled_out(self) -> Penalty {
  claim result.is_spelled_out()
  claim every arrival: Date { result.deadline(arrival) == @deadline(arrival) }

  if @is_spelled_out() { return self }
  Penalty { ..self, days_before: more_days_than_the_calendar }
}

// A first-night step that lost its `days_before` would start at once, so it wouldn't be counted
// again when the night in front is dropped. It could still take on that night's charge, but there
// may be none.
pub fn Penalty.is_spelled_out(self) -> Bool { @nights is none or @days_before is not none }

pub fn Deadline.has_passed(self, now: HotelTime) -> Bool {
  if @from is some(from) { from <= now } else { true }
}

// An ordinary step applies to every night.
pub fn Deadline.is_applied(self) -> Bool { @applies != false }

// Only a first-night step has `applies`.
internal fn Deadline.is_applied_first_night_step(self) -> Bool { @applies == true }

// The highest percentage of the deadlines that apply and have passed, in whatever order they're
// listed.
pub fn percent_due(deadlines: [Deadline], now: HotelTime) -> Percent {
  claim every deadline in deadlines {
    if deadline.is_applied() and deadline.has_passed(now) { deadline.percent <= result }
  }

  claim result == 0 or any deadline in deadlines {
    deadline.is_applied() and deadline.has_passed(now) and deadline.percent == result
  }

  var percent: Percent = 0
  for deadline in deadlines {
    if deadline.is_applied() and deadline.has_passed(now) {
      percent = max(percent, deadline.percent)
    }
  }

  percent
}

// Rounds down to a cent, in the guest's favor.
pub fn percent_of(price: Price, percent: Percent) -> Price {
  claim 0 <= price.units * percent - result.units * 100 < 100

  Price.units(price.units * percent / 100)
}
