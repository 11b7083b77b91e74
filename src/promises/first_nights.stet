// What's promised about first-night charges. Its terms are in first_night_rules.stet.
part of reservation

// If every rate charges the first night, changing my dates before that charge starts never leaves
// me without one. `stay` is any of my new stays, and only the old ones that it overlaps matter.
pub proof fn changing_in_time_keeps_a_first_night_charge(
  booking: Reservation,
  stays: [Stay],
  sheet: RateSheet,
  now: HotelTime,
  choice: Name?,
  stay: Stay,
) {
  require join_stays(booking.latest().stays) returns had and every was in had {
    if was.arrival < stay.departure and stay.arrival < was.departure {
      awaits_its_charge(was, booking.nights, now)
    }
  }

  claim if booking.change(stays, sheet, now, choice) returns changed
      and changed.latest().stays.has(stay)
      and should_be_charged(stay, changed.nights) {
    stay_charges_a_paid_night(stay, changed.nights)
  }

  if booking.change(stays, sheet, now, choice) returns changed
      and changed.latest().stays.has(stay)
      and should_be_charged(stay, changed.nights)
      and join_stays(booking.latest().stays) returns had
      and booking.charges_to_come(now) returns to_come {
    first_counted_has_the_charge(changed.nights, stay, booking.nights, had, to_come, now)
  }
}
