// A guest doesn't come. Each reservation is saved and read back between one request and the next.
import ./cancellation { Penalty }
import ./helpers { at, book, cancel, change, first_night_sheet, no_show, saved, stay }
import ./quote { Quote }
import ./reservation { Event, Refusal }

fn four_nights() -> Quote { book([stay(10, 14)], first_night_sheet()) }

test "a no-show drops every night, and forfeits the deposit for the first" {
  now = at(11, each("00:00", "02:00", "23:59:59.999"))
  missed = no_show(four_nights(), now)
  expect missed.lines.map(line => line.outcome) == [:dropped, :dropped, :dropped, :dropped]
  expect (missed.fee, missed.total) == (150, 150)
  expect (missed.deposit.applied, missed.deposit.forfeited, missed.refund) == (0, 150, 50)
  expect saved(missed).latest()
    == Event { at: now, action: :no_show, stays: [], difference: -450, fee: 150, refund: 50 }
}

test "a no-show closes the reservation" {
  (closed, now) = (no_show(four_nights(), at(11, "02:00")), at(11, "03:00"))
  expect change(closed, [stay(20, 21)], first_night_sheet(), now) fails Refusal.already_no_show
  expect cancel(closed, now) fails Refusal.already_no_show
  expect no_show(closed, now) fails Refusal.already_no_show
}

test "a no-show is refused unless a stay began yesterday" {
  now = each(at(10, "23:00"), at(12, "00:00"), at(14), at(15))
  expect no_show(four_nights(), now) fails Refusal.no_arrival_yesterday
}

test "a no-show is refused after a cancellation" {
  expect no_show(cancel(four_nights(), at(10)), at(11)) fails Refusal.already_canceled
}

test "a no-show is refused if the reservation was changed after the arrival day" {
  (shorter, sheet) = ([stay(10, 13)], first_night_sheet())
  late = at(11, each("00:00", "01:00"))
  too_late = change(four_nights(), shorter, sheet, late)
  expect no_show(too_late, at(11, "02:00")) fails Refusal.changed_after_arrival(late)
  in_time = change(four_nights(), shorter, sheet, at(10, "23:59:59.999"))
  expect no_show(in_time, at(11, "02:00")).total == 150
}

test "a no-show leaves earlier stays owed, and gives up later ones as of the arrival day" {
  booked = book([stay(10, 12), stay(20, 21), stay(22, 24)], first_night_sheet(), deposit: 0)
  missed = no_show(booked, at(21, "19:00"))
  expect missed.lines.map(line => line.outcome) == [:kept, :kept, :dropped, :dropped, :dropped]
  expect (missed.fee, missed.total, missed.balance_due) == (150, 450, 450)
  expect saved(missed).latest().stays == [stay(10, 12)]
}

test "a no-show pays a step that starts in the arrival day's last moment, and not one at midnight" {
  // The second of these starts at the midnight after the arrival day, for the later stay.
  (days_before, clock) = each((0, "23:59:59.999"), (1, "00:00"))
  sheet = first_night_sheet(Penalty { percent: 100, days_before, at: at(1, clock).time, nights: 1 })
  booked = book([stay(10, 11), stay(12, 13)], sheet, deposit: 0)
  expect no_show(booked, at(11)).fee == 150
}

test "a missed night with no penalty costs nothing" {
  booked = book([stay(10, 12)], first_night_sheet(Penalty { percent: 0 }))
  expect no_show(booked, at(11)).refund == 200
}

test "a late move and then a no-show still costs the fee" {
  moved = change(four_nights(), [stay(93, 96)], first_night_sheet(Penalty { percent: 0 }), at(10))
  expect no_show(moved, at(94)).total == 150
}
