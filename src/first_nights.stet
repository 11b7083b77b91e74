// Updates the first-night steps, which are the cancellation steps with `nights`, after a request.
//
// That has two parts. Each stay's paid nights are counted, to decide which of them a step applies
// to. And a kept night that's now among the first may take on the charge that its old stay still
// had to come, which gives its step a new start.
part first_night_rules

import time { Date }
import ./calendar { HotelTime, Stay, are_apart, has_night }
import ./cancellation { Deadline }
import ./nights { Night, Nights }
import ./rates { is_same_but_for_count, is_same_but_for_count_and_start }
import ./request { Request }

// When a night is counted, among those of its stay.
type Turn = ahead | by_date | not_counted

// For each booked night whose stay has a first-night charge still to come, and none that has
// started, the time at which the earliest starts.
pub type ChargesToCome = Map<Date, HotelTime>

// `booked` has the nights of `stays`.
pub fn charges_to_come(booked: Nights, stays: [Stay], now: HotelTime) -> ChargesToCome {
  proved require are_apart(stays)
  claim are_to_come(result, stays, booked, now)

  var to_come = ChargesToCome()
  for done, stay in stays {
    invariant are_to_come(to_come, stays[..done], booked, now)

    from = charge_to_come(booked, stay, now) else continue
    spec before = to_come
    dates = stay.nights()
    for i, date in dates {
      invariant every other: Date {
        to_come.get(other) == if dates[..i].has(other) { some(from) } else { before.get(other) }
      }

      to_come[date] = from
    }

    prove every other: Date {
      to_come.get(other) == if stay.has(other) { some(from) } else { before.get(other) }
    }
  }

  to_come
}

fn charge_to_come(booked: Nights, stay: Stay, now: HotelTime) -> HotelTime? {
  claim is_to_come(result, stay, booked, now)

  earliest = try stay.nights().filter_map(date => earliest_start(booked[date])).min()
  if now < earliest { earliest } else { none }
}

fn earliest_start(night: Night) -> HotelTime? {
  claim (result is not none) == night_has_applied_charge(night)
  claim if result is some(from) {
    starts_first(from, night)
      and any step in night.rate.deadlines { is_applied_charge(step) and step.from == from }
  }

  night.rate.deadlines.filter_map(start_of_charge).min()
}

fn start_of_charge(step: Deadline) -> HotelTime? {
  if step.is_applied_first_night_step() and step.percent > 0 { step.from } else { none }
}

// Sets whether each first-night step of `nights` applies, and the start of any that takes on a
// charge. They're the nights of `stays`, and are to replace the booked ones.
pub fn update_first_night_steps(edit nights: Nights, stays: [Stay], request: Request) {
  spec booked = request.booked
  spec to_come = request.to_come
  spec now = request.now

  proved require are_apart(stays)
    and every date: Date { nights.has(date) == has_night(stays, date) }
  proved require every _, from in to_come { now < from }
  claim differ_only_in_first_night_steps(nights, old nights, booked)
  claim every stay in stays { has_right_steps(nights, stay, booked, to_come, now) }
  claim every date, night in nights { keeps_started_steps(night, booked.get(date), now) }

  if nights.all((_, night) => night.rate.deadlines.all(step => step.nights is none)) { return }
  for done, stay in stays {
    invariant differ_only_in_first_night_steps(nights, old nights, booked)
    invariant every earlier in stays[..done] {
      has_right_steps(nights, earlier, booked, to_come, now)
    }

    invariant every date, night in nights {
      if has_night(stays[..done], date) { keeps_started_steps(night, booked.get(date), now) }
    }

    spec before = nights
    update_stay(edit nights, stay, request)
    prove every earlier in stays[..done] {
      has_right_steps(nights, earlier, booked, to_come, now)
    } by {
      steps_are_still_right(nights, before, earlier, booked, to_come, now)
    }
  }
}

fn update_stay(edit nights: Nights, stay: Stay, request: Request) {
  spec booked = request.booked
  spec to_come = request.to_come
  spec now = request.now

  proved require every _, from in to_come { now < from }
  claim differ_only_in_first_night_steps(nights, old nights, booked)
    and has_right_steps(nights, stay, booked, to_come, now)
  claim every date: Date {
    if stay.has(date) {
      nights.get(date) is some(night) and keeps_started_steps(night, booked.get(date), now)
    } else {
      nights.get(date) == (old nights).get(date)
    }
  }

  dates = stay.nights()
  turns = dates.map(date => turn_of(nights[date], request.booked.get(date), request.now))
  prove turns == turns_in(nights, stay, booked, now)
  places = places_of(turns)
  for i, date in dates {
    invariant differ_only_in_first_night_steps(nights, old nights, booked)
    invariant every other: Date {
      if not stay.has(other) { nights.get(other) == (old nights).get(other) }
    }

    invariant every k in 0..i {
      nights.get(dates[k]) is some(night)
        and has_steps_for_place(night, booked.get(dates[k]), places[k], to_come.get(dates[k]), now)
        and keeps_started_steps(night, booked.get(dates[k]), now)
    }

    before: read Night? = request.booked.get(date)
    update_night(edit nights[date], before, places[i], request.to_come.get(date), request.now)
  }

  prove turns == turns_in(nights, stay, booked, now)
}

// A kept night that's already being charged goes first, so that a night that's added in front of it
// brings no second charge.
fn turn_of(night: Night, before: read Night?, now: HotelTime) -> Turn {
  claim result == right_turn(night, before, now)

  if night.price() == 0 { return :not_counted }
  was = before else return :by_date
  is_charged =
    was.rate.deadlines.any(step => step.is_applied_first_night_step() and step.has_passed(now))
  if is_charged and was.rate.is_same_as(night.rate) { :ahead } else { :by_date }
}

// Each night's place in the count, from 1.
fn places_of(turns: [Turn]) -> List<Int?> {
  claim result.size == turns.size and every i, place in result { place == place_in(turns, i) }

  var places = List<Int?>(), ahead = 0, by_date = turns.count(turn => turn == :ahead)
  for done, turn in turns {
    invariant ahead == turns[..done].count(each => each == :ahead)
    invariant by_date
      == turns.count(each => each == :ahead) + turns[..done].count(each => each == :by_date)
    invariant places.size == done and every i, place in places { place == place_in(turns, i) }

    match turn {
      :ahead => {
        ahead += 1
        places.push(ahead)
      }
      :by_date => {
        by_date += 1
        places.push(by_date)
      }
      :not_counted => places.push(none)
    }
  }

  places
}

// `place` is the night's place in its stay's count, and `to_come` is its old stay's charge to come.
fn update_night(
  edit night: Night,
  before: read Night?,
  place: Int?,
  to_come: HotelTime?,
  now: HotelTime,
) {
  proved require if to_come is some(from) { now < from }
  claim is_same_but_for_first_night_steps(night, old night, before)
  claim has_steps_for_place(night, before, place, to_come, now)
    and keeps_started_steps(night, before, now)

  is_kept = before is some(was) and was.rate.is_same_as(night.rate)
  for i, edit step in night.rate.deadlines {
    limit = step.nights else continue
    is_first = place is some(nth) and nth <= limit
    if is_kept and before is some(was) {
      // The booked step is the record of what has started. The night's own is a copy of it, but
      // `reprice` doesn't claim that of `applies` and `from`, so the proof needs the original.
      step = kept_step(was.rate.deadlines[i], is_first, to_come, now)
    } else {
      step.applies = is_first
    }
  }
}

// A kept night's step stays as it was once it has started, so that a guest who drops the first
// night late isn't charged again for the second. But if the night is now among the first, and its
// old stay's charge was still `to_come`, the step takes that charge on, so that it isn't lost.
fn kept_step(was: Deadline, is_first: Bool, to_come: HotelTime?, now: HotelTime) -> Deadline {
  if not was.has_passed(now) {
    Deadline { ..was, applies: is_first }
  } else if is_first and not was.is_applied() and to_come is some(from) {
    Deadline { ..was, from, applies: true }
  } else {
    was
  }
}
