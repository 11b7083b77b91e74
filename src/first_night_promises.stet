// Which nights a first-night step is promised to apply to.
part of first_nights

// Each first-night step of each night of the stay applies just if the night is paid for, and fewer
// than its `nights` are counted before it. The exception is a kept night's step that has started.
pub spec fn is_counted(nights: Nights, stay: Stay, booked: Nights, now: HotelTime) -> Bool {
  turns = turns_in(nights, stay, booked, now)
  every i, date in stay.nights() {
    nights.get(date) is some(night) and has_place(night, booked.get(date), place_in(turns, i), now)
  }
}

spec fn has_place(night: Night, before: Night?, place: Int?, now: HotelTime) -> Bool {
  is_kept = before is some(was) and is_same_rate(was.rate, night.rate)
  every step in night.rate.deadlines {
    if step.nights is some(limit) and not (is_kept and has_started(step, now)) {
      step.applies == (place is some(nth) and nth <= limit)
    }
  }
}

// Once a kept night's step has started, it goes on applying, or not applying, as it did.
pub spec fn keeps_started_steps(night: Night, before: Night?, now: HotelTime) -> Bool {
  was = before else return true
  not is_same_rate(was.rate, night.rate) or every i, step in was.rate.deadlines {
    if has_started(step, now) { night.rate.deadlines[i].applies == step.applies }
  }
}

spec fn has_started(step: Deadline, now: HotelTime) -> Bool {
  not (step.from is some(from) and now < from)
}

// Those that go ahead are counted first, and then the other paid nights, each in order of date.
spec fn place_in(turns: [Turn], i: Int) -> Int? {
  require 0 <= i < turns.size

  match turns[i] {
    :ahead => turns[..i].count(turn => turn == :ahead) + 1
    :by_date => turns.count(turn => turn == :ahead) + turns[..i].count(turn => turn == :by_date) + 1
    :not_counted => none
  }
}

spec fn turns_in(nights: Nights, stay: Stay, booked: Nights, now: HotelTime) -> [Turn] {
  stay.nights().map(date => right_turn(nights.get(date), booked.get(date), now))
}

// A paid night goes ahead if it's kept, and a first-night step that has started applies to it.
spec fn right_turn(after: Night?, before: Night?, now: HotelTime) -> Turn {
  night = after else return :not_counted
  if night.is_free() or night.rate.price == 0 { return :not_counted }
  is_ahead = before is some(was)
    and is_same_rate(was.rate, night.rate)
    and any step in was.rate.deadlines {
      step.nights is not none and step.applies != false and has_started(step, now)
    }

  if is_ahead { :ahead } else { :by_date }
}

// A stay's count depends only on its own nights' rates and offers.
pub proof fn still_counted(a: Nights, b: Nights, stay: Stay, booked: Nights, now: HotelTime) {
  require is_counted(b, stay, booked, now)
  require every date in stay.nights() {
    a.get(date)?.rate == b.get(date)?.rate and a.get(date)?.standing == b.get(date)?.standing
  }

  claim is_counted(a, stay, booked, now)

  prove turns_in(a, stay, booked, now) == turns_in(b, stay, booked, now)
}

// A step that charges for being one of a stay's first nights, whether or not it applies.
spec fn charges_first_night(step: Deadline) -> Bool { step.nights is not none and step.percent > 0 }

spec fn has_charge(night: Night) -> Bool {
  any step in night.rate.deadlines { charges_first_night(step) and step.applies != false }
}

// The stay has a first-night charge still to come, and none that has started.
pub spec fn awaits_its_charge(stay: Stay, nights: Nights, now: HotelTime) -> Bool {
  (any date in stay.nights() { nights.get(date) is some(night) and has_charge(night) })
    and every date in stay.nights() {
      if nights.get(date) is some(night) {
        every step in night.rate.deadlines {
          if charges_first_night(step) and step.applies != false { not has_started(step, now) }
        }
      }
    }
}

// The stay has a paid night, and every one of its rates charges the first night.
pub spec fn should_be_charged(stay: Stay, nights: Nights) -> Bool {
  (any date in stay.nights() { nights.get(date) is some(night) and night.price() > 0 })
    and every date in stay.nights() {
      nights.get(date) is some(night)
        and any step in night.rate.deadlines { charges_first_night(step) }
    }
}

// A first-night charge applies to one of the stay's paid nights.
pub spec fn has_its_charge(stay: Stay, nights: Nights) -> Bool {
  any date in stay.nights() {
    nights.get(date) is some(night) and night.price() > 0 and has_charge(night)
  }
}
