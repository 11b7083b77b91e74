// The terms in which claims say which nights a first-night step applies to, and when it starts.
part of first_nights

pub spec fn differ_only_in_first_night_steps(a: Nights, b: Nights, booked: Nights) -> Bool {
  every date: Date {
    if a.get(date) is some(night) {
      b.get(date) is some(other)
        and is_same_but_for_first_night_steps(night, other, booked.get(date))
    } else {
      not b.has(date)
    }
  }
}

// Only a kept night's step can be given a new start.
spec fn is_same_but_for_first_night_steps(a: Night, b: Night, before: Night?) -> Bool {
  is_same_but_for_count_and_start(a.rate, b.rate)
    and (is_same_but_for_count(a.rate, b.rate)
      or before is some(was) and is_same_but_for_count_and_start(was.rate, a.rate))
    and a.standing == b.standing
    and a.min_fee == b.min_fee
    and a.shorter_rates == b.shorter_rates
}

// Each first-night step of each night of the stay applies just if the night is paid for, and fewer
// than its `nights` are counted before it. The exception is a kept night's step that has started.
pub spec fn has_right_steps(
  nights: Nights,
  stay: Stay,
  booked: Nights,
  to_come: ChargesToCome,
  now: HotelTime,
) -> Bool {
  turns = turns_in(nights, stay, booked, now)
  every i, date in stay.nights() {
    nights.get(date) is some(night)
      and has_steps_for_place(night, booked.get(date), place_in(turns, i), to_come.get(date), now)
  }
}

spec fn has_steps_for_place(
  night: Night,
  before: Night?,
  place: Int?,
  to_come: HotelTime?,
  now: HotelTime,
) -> Bool {
  every i, step in night.rate.deadlines {
    if step.nights is some(limit) {
      is_first = place is some(nth) and nth <= limit
      if before is some(was) and is_same_but_for_count_and_start(was.rate, night.rate) {
        is_kept_step(step, was.rate.deadlines[i], is_first, to_come, now)
      } else {
        step.applies == is_first
      }
    }
  }
}

// A kept night's step is counted until it starts. After that it only ever changes to take on a
// charge that its stay still had to come, and it then starts when that would have.
spec fn is_kept_step(
  step: Deadline,
  was: Deadline,
  is_first: Bool,
  to_come: HotelTime?,
  now: HotelTime,
) -> Bool {
  if not has_started(was, now) {
    step.applies == is_first and step.from == was.from
  } else if is_first and was.applies == false and to_come is not none {
    step.applies == true and step.from == to_come
  } else {
    step.applies == was.applies and step.from == was.from
  }
}

// The steps that are already charging a kept night are just those that were.
pub spec fn keeps_started_steps(night: Night, before: Night?, now: HotelTime) -> Bool {
  was = before else return true
  not is_same_but_for_count_and_start(was.rate, night.rate) or every i, step in was.rate.deadlines {
    other = night.rate.deadlines[i]
    (has_started(other, now) and other.applies != false)
      == (has_started(step, now) and step.applies != false)
  }
}

// Each night of these stays has its own stay's charge to come, and no other night has any.
pub spec fn are_to_come(
  to_come: ChargesToCome,
  stays: [Stay],
  booked: Nights,
  now: HotelTime,
) -> Bool {
  (every date, from in to_come { now < from and has_night(stays, date) }) and every stay in stays {
    every date: Date {
      if stay.has(date) { is_to_come(to_come.get(date), stay, booked, now) }
    }
  }
}

spec fn is_to_come(start: HotelTime?, stay: Stay, booked: Nights, now: HotelTime) -> Bool {
  from = start else return not awaits_its_charge(stay, booked, now)
  now < from and is_earliest_charge(from, stay, booked)
}

// One of the stay's first-night charges starts at this time, and none starts before it.
spec fn is_earliest_charge(from: HotelTime, stay: Stay, nights: Nights) -> Bool {
  (any date in stay.nights() {
    nights.get(date) is some(night)
      and any step in night.rate.deadlines { is_applied_charge(step) and step.from == from }
  })
    and every date in stay.nights() {
      if nights.get(date) is some(night) { starts_first(from, night) }
    }
}

spec fn starts_first(from: HotelTime, night: Night) -> Bool {
  every step in night.rate.deadlines {
    if is_applied_charge(step) { step.from is some(other) and from <= other }
  }
}

spec fn has_started(step: Deadline, now: HotelTime) -> Bool {
  not (step.from is some(from) and now < from)
}

// Those that go ahead are counted first, and then the other paid nights, each in order of date.
spec fn place_in(turns: [Turn], i: Int) -> Int? {
  require 0 <= i < turns.size

  match turns[i] {
    :ahead => turns[..i].count(turn => turn == :ahead) + 1
    :by_date => turns.count(turn => turn == :ahead) + turns[..i].count(turn => turn == :by_date) + 1
    :not_counted => none
  }
}

spec fn turns_in(nights: Nights, stay: Stay, booked: Nights, now: HotelTime) -> [Turn] {
  stay.nights().map(date => right_turn(nights.get(date), booked.get(date), now))
}

// A paid night goes ahead if it's kept, and a first-night step that has started applies to it.
spec fn right_turn(after: Night?, before: Night?, now: HotelTime) -> Turn {
  night = after else return :not_counted
  if night.is_free() or night.rate.price == 0 { return :not_counted }
  is_ahead = before is some(was)
    and is_same_but_for_count_and_start(was.rate, night.rate)
    and any step in was.rate.deadlines {
      step.nights is not none and step.applies != false and has_started(step, now)
    }

  if is_ahead { :ahead } else { :by_date }
}

// Whether a stay's steps are right depends only on its own nights' rates and offers.
pub proof fn steps_are_still_right(
  a: Nights,
  b: Nights,
  stay: Stay,
  booked: Nights,
  to_come: ChargesToCome,
  now: HotelTime,
) {
  require has_right_steps(b, stay, booked, to_come, now)
  require every date in stay.nights() {
    a.get(date)?.rate == b.get(date)?.rate and a.get(date)?.standing == b.get(date)?.standing
  }

  claim has_right_steps(a, stay, booked, to_come, now)

  prove turns_in(a, stay, booked, now) == turns_in(b, stay, booked, now)
}

// A step that charges for being one of a stay's first nights, whether or not it applies.
spec fn would_charge_if_first(step: Deadline) -> Bool {
  step.nights is not none and step.percent > 0
}

// What NOTES.md calls a first-night charge.
spec fn is_applied_charge(step: Deadline) -> Bool {
  would_charge_if_first(step) and step.applies != false
}

spec fn night_has_applied_charge(night: Night) -> Bool {
  any step in night.rate.deadlines { is_applied_charge(step) }
}

// The stay has a first-night charge still to come, and none that has started.
pub spec fn awaits_its_charge(stay: Stay, nights: Nights, now: HotelTime) -> Bool {
  (any date in stay.nights() {
    nights.get(date) is some(night) and night_has_applied_charge(night)
  })
    and every date in stay.nights() {
      if nights.get(date) is some(night) {
        every step in night.rate.deadlines {
          if is_applied_charge(step) { not has_started(step, now) }
        }
      }
    }
}

// The stay has a paid night, and every one of its rates charges the first night.
pub spec fn should_be_charged(stay: Stay, nights: Nights) -> Bool {
  (any date in stay.nights() { nights.get(date) is some(night) and night.price() > 0 })
    and every date in stay.nights() {
      nights.get(date) is some(night)
        and any step in night.rate.deadlines { would_charge_if_first(step) }
    }
}

// A first-night charge applies to one of the stay's paid nights.
pub spec fn stay_charges_a_paid_night(stay: Stay, nights: Nights) -> Bool {
  any date in stay.nights() {
    nights.get(date) is some(night) and night.price() > 0 and night_has_applied_charge(night)
  }
}

// The night that's counted first has the charge, since it's new, or its step is still counted, or
// it takes on the charge of the stay that it was in.
pub proof fn first_counted_has_the_charge(
  nights: Nights,
  stay: Stay,
  booked: Nights,
  had: [Stay],
  to_come: ChargesToCome,
  now: HotelTime,
) {
  require has_right_steps(nights, stay, booked, to_come, now) and should_be_charged(stay, nights)
  require are_to_come(to_come, had, booked, now)
  require every date in stay.nights() {
    if booked.has(date) {
      any was in had { was.has(date) and awaits_its_charge(was, booked, now) }
    }
  }

  claim stay_charges_a_paid_night(stay, nights)

  turns = turns_in(nights, stay, booked, now)
  if (turns.find(:ahead) else turns.find(:by_date)) is some(i) {
    prove place_in(turns, i) == 1
    date = stay.nights()[i]
    prove nights.get(date) is some(night)
      and has_steps_for_place(night, booked.get(date), 1, to_come.get(date), now)
    prove nights.get(date) is some(night) and night.price() > 0 and night_has_applied_charge(night)
  }
}
