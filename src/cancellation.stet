// A rate's cancellation policy, and the deadlines that it sets for a stay.
import json { Json }
import time { Date, TimeOfDay }
import ./calendar { HotelTime, NightCount, midnight }
import ./money { Price }

pub type Percent = Int where 0 <= it <= 100
pub type Days = Int where it >= 0

// One step of a policy. Canceling costs `percent` of a night's price, from the time `at` on the day
// that's `days_before` the arrival. With no `days_before`, it does so from the moment of booking.
pub data Penalty { percent: Percent, days_before: Days? = none, at: TimeOfDay = midnight }

// A Penalty that has been fixed to a stay. With no `from`, it has always applied.
pub data Deadline {
  percent: Percent,
  from: HotelTime? = none,
  // A first-night step is only for so many of a stay's paid nights, and says whether this is one.
  // It needs both of these and `from`, since losing any of the three could shed a fee.
  nights: NightCount? = none,
  applies: Bool? = none,
}
  where if nights is none { applies is none } else { applies is not none and from is not none },
    "a step with `nights` or `applies` needs both of them, and `from`"

pub Penalty is Json
pub Deadline is Json

pub fn Penalty.deadline(self, arrival: Date) -> Deadline {
  claim result.percent == @percent
  claim if result.from is some(from) {
    @days_before == time.days_between(from.date, arrival) and from.time == @at
  } else {
    @days_before is none
      or every day: Date { time.days_between(day, arrival) < (@days_before else 0) }
  }

  always = Deadline { percent: @percent }
  days = @days_before else return always

  // A day before the calendar begins has passed for everyone.
  date = arrival.plus_days(-days) else return always
  Deadline { percent: @percent, from: HotelTime { date, time: @at } }
}

pub fn Deadline.has_passed(self, now: HotelTime) -> Bool {
  if @from is some(from) { from <= now } else { true }
}

// An ordinary step applies to every night.
pub fn Deadline.is_applied(self) -> Bool { @applies != false }

// The highest percentage of the deadlines that apply and have passed, in whatever order they're
// listed.
pub fn percent_due(deadlines: [Deadline], now: HotelTime) -> Percent {
  claim every deadline in deadlines {
    if deadline.is_applied() and deadline.has_passed(now) { deadline.percent <= result }
  }

  claim result == 0 or any deadline in deadlines {
    deadline.is_applied() and deadline.has_passed(now) and deadline.percent == result
  }

  var percent: Percent = 0
  for deadline in deadlines {
    if deadline.is_applied() and deadline.has_passed(now) {
      percent = max(percent, deadline.percent)
    }
  }

  percent
}

// Rounds down to a cent, in the guest's favor.
pub fn percent_of(price: Price, percent: Percent) -> Price {
  claim 0 <= price.units * percent - result.units * 100 < 100

  Price.units(price.units * percent / 100)
}
