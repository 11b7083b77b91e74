// What README.md warns of. Day 93 is June 1.
import ./helpers {
  at, book, cancel, change, first_night_sheet, march, no_show, offer, rate, readme_sheet, stay,
}
import ./money { Amount }
import ./rates { Name, Offer, Rate, RateSheet }

test "an offer that gives nothing still blocks the next" {
  offers: List<Offer> = [offer("7 for 6", 7), offer("3 for 2", 3)]
  sheet = RateSheet { rates: [rate("Flex", 150)], offers }
  blocked = book([stay(10, 16)], sheet)
  expect blocked.lines.all(line => line.free_by is none) and blocked.total == 900
  expect book([stay(10, 16)], RateSheet { ..sheet, offers: offers.reversed() }).total == 600
}

test "offers with the same name and nth count as one" {
  (name, total) = each(("3 for 2", 1050), ("Another", 1200))
  early = Offer { name: "3 for 2", first: march(5), last: march(6), nth: 3 }
  late = Offer { name: Name(name), first: march(12), last: march(13), nth: 3 }
  sheet = RateSheet { rates: [rate("Flex", 150)], offers: [early, late] }
  expect book([stay(5, 13)], sheet).total == Amount(total)
}

test "the order of booking sets the deadlines, and a no-show can come before them" {
  (sheet, missed) = (readme_sheet(), at(103, "02:00"))
  expect no_show(book([stay(102, 112)], sheet), missed).fee == 1500
  extended = change(book([stay(104, 112)], sheet), [stay(102, 112)], sheet)
  expect no_show(extended, missed).fee == 300
}

test "leaving early can cost more than staying" {
  sheet = RateSheet { rates: [Rate { ..rate("Weekly", 70), min_stay: 7 }, rate("Flex", 150)] }
  week = book([stay(10, 17)], sheet)
  left = change(week, [stay(10, 16)], sheet, at(16, "09:00"))
  expect (week.total, left.fee, left.total) == (490, 0, 900)
}

test "nights that are added to a stay that's under way can owe a fee at once" {
  sheet = readme_sheet()
  extended = change(book([stay(102, 104)], sheet), [stay(102, 106)], sheet, at(103, "09:00"))
  corrected = change(extended, [stay(102, 105)], sheet, at(103, "09:01"))
  expect (extended.total, corrected.fee, corrected.total) == (600, 150, 600)
}

test "a guest can pay two first nights" {
  sheet = first_night_sheet()
  extended = change(book([stay(10, 14)], sheet), [stay(8, 14)], sheet, at(2, "09:00"))
  back = change(extended, [stay(10, 14)], sheet, at(7, "19:00"))
  canceled = cancel(back, at(9, "19:00"))
  expect (back.fee, canceled.fee, canceled.total) == (150, 150, 300)
}

test "two changes can turn a late drop into a free move" {
  (sheet, late) = (first_night_sheet(), at(9, "19:00"))
  booked = book([stay(10, 14)], sheet)
  dropped = change(booked, [stay(11, 14)], sheet, late)
  expect (dropped.fee, dropped.total) == (150, 600)
  moved = change(change(booked, [stay(10, 13)], sheet, late), [stay(11, 14)], sheet, late)
  expect (moved.earlier_fees, moved.fee, moved.total) == (0, 0, 450)
}

test "an offer isn't called lost if another stay has earned its free night" {
  sheet = readme_sheet()
  changed = change(book([stay(10, 14), stay(20, 23)], sheet), [stay(11, 14), stay(20, 24)], sheet)
  expect (changed.lines[3].old_price, changed.lines[3].price) == (0, 100)
  expect changed.offers.map(result => result.is_lost) == [false]
}
