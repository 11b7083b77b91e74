// Which nights a first-night step charges. Each reservation is saved and read back between
// requests.
import json
import ./cancellation { Penalty }
import ./helpers {
  at, book, cancel, change, first_night_sheet, first_night_step, four_for_three, march, no_show,
  offer, rate, saved, stay,
}
import ./money { Price }
import ./quote { Quote }
import ./rates { Rate, RateSheet }
import ./reservation { Reservation }

fn four_nights(sheet: RateSheet = first_night_sheet()) -> Quote { book([stay(10, 14)], sheet) }

// What each night that's held costs to cancel, as the quote states it, until it has passed.
fn costs(answer: Quote) -> List<Text> {
  answer.lines.filter(line => line.outcome != :dropped).map(line => {
    rises = line.terms[1..].filter(term => term.from.date <= line.date)
    "{line.terms[0].fee}{rises.map(term => ", {term.fee} from {term.from}").join("")}"
  })
}

const free = "0.00"
const from_the_ninth = "0.00, 150.00 from 2027-03-09T18:00"

test "a late cancellation pays the first night" {
  booked = four_nights()
  expect booked.total == 600 and costs(booked) == [from_the_ninth, free, free, free]
  expect cancel(booked, at(9, "17:59")).total == 0
  late = cancel(booked, at(9, "18:00"))
  expect (late.fee, late.refund) == (150, 50)
}

test "if the first night is dropped in time, each part of a split has its own" {
  split = change(four_nights(), [stay(11, 12), stay(13, 15)], first_night_sheet(), at(5, "09:00"))
  expect (split.fee, split.total) == (0, 450)
  expect split.lines.map(line => line.outcome) == [:dropped, :kept, :dropped, :kept, :added]
  expect costs(split) == [from_the_ninth, from_the_ninth, free]
  expect cancel(split, at(9, "18:00")).fee == 300
}

test "a guest who drops the first night late isn't charged again for the second" {
  shortened =
    change(four_nights(), [stay(11, 14)], first_night_sheet(), at(9, each("18:00", "19:00")))
  expect (shortened.fee, shortened.total) == (150, 600) and costs(shortened) == [free, free, free]
  canceled = cancel(shortened, at(9, "20:00"))
  expect (canceled.fee, canceled.total) == (0, 150)
}

test "a night that's added in front, late, brings no second charge" {
  extended = change(four_nights(), [stay(9, 14)], first_night_sheet(), at(9, "19:00"))
  expect (extended.fee, extended.total) == (0, 750)
  expect costs(extended) == [free, "150.00", free, free, free]
  expect cancel(extended, at(9, "20:00")).fee == 150
}

test "a night that's added in front, in time, takes the charge over" {
  extended = change(four_nights(), [stay(9, 12)], first_night_sheet(), at(5))
  expect costs(extended) == ["0.00, 150.00 from 2027-03-08T18:00", free, free]
}

test "a free night isn't counted" {
  step = Penalty { ..first_night_step(), percent: 50, nights: 2 }
  sheet = RateSheet { ..first_night_sheet(step), offers: [four_for_three()] }
  booked = book([stay(10, 18)], sheet)
  shortened = change(booked, [stay(13, 18)], sheet, at(5, "09:00"))
  expect (booked.total, shortened.total, shortened.lines[3].price) == (900, 600, 0)
  half = "0.00, 75.00 from 2027-03-09T18:00"
  expect costs(shortened) == [free, half, half, free, free]
}

test "a night is counted whatever its rate, unless that's 0.00" {
  (cents, second) = each((0, from_the_ninth), (1, free))
  var sheet = first_night_sheet()
  sheet.rates.push(Rate { ..rate("Promo", Price.units(cents)), first: march(10), last: march(10) })
  expect costs(book([stay(10, 12)], sheet)) == [free, second]
}

test "a night with no penalty that's added in front, in time, makes the stay free to cancel" {
  var sheet = first_night_sheet()
  sheet.rates.push(Rate { ..rate("Basic", 120), first: march(9), last: march(9) })
  extended = change(four_nights(), [stay(9, 14)], sheet, at(5))
  expect cancel(extended, at(9, "19:00")).total == 0
}

test "a repriced night is counted afresh, and a remembered rate keeps its nights" {
  var sheet = first_night_sheet()
  sheet.rates.push(Rate { ..rate("Saver", 100), first: march(1), last: march(31), min_stay: 3 })
  shortened =
    change(book([stay(10, 13)], sheet), [stay(11, 13)], RateSheet { rates: [] }, at(5, "09:00"))
  expect shortened.lines[1..].all(line => line.outcome == :repriced and line.rate == "Flex")
  expect costs(shortened) == ["0.00, 150.00 from 2027-03-10T18:00", free]
}

test "a repriced night isn't counted ahead, though it carries the fee that it had" {
  var sheet = first_night_sheet()
  sheet.rates.push(Rate { ..sheet.rates[0], name: "Saver", price: 100, min_stay: 3 })
  shifted = change(book([stay(10, 13)], sheet), [stay(9, 11)], sheet, at(9, "19:00"))
  expect shifted.lines[1].outcome == :repriced and costs(shifted) == ["150.00", "100.00"]
}

test "a night that's added in front, late, is the free one, and the charge stays where it was" {
  sheet = RateSheet { ..first_night_sheet(), offers: [offer("2 for 1", 2)] }
  extended = change(book([stay(10, 11)], sheet), [stay(9, 11)], sheet, at(9, "19:00"))
  expect saved(extended).nights[march(9)].rate.deadlines[0].applies == false
  expect (extended.fee, extended.total) == (0, 150) and costs(extended) == [free, "150.00"]
}

// README.md gives this as a limit.
test "a free night in front leaves the charge's start as it was, even if that's after the new arrival" {
  var sheet = first_night_sheet(Penalty { ..first_night_step(), days_before: 0 })
  sheet.rates[0].cancellation.push(Penalty { percent: 10 })
  sheet.offers.push(four_for_three())
  extended = change(book([stay(11, 14)], sheet), [stay(10, 14)], sheet, at(2))
  expect costs(extended) == [free, "15.00, 150.00 from 2027-03-11T18:00", "15.00", "15.00"]
  expect no_show(extended, at(11, "02:00")).total == 45
}

// The night that joins the two stays has no offer, so it can't be the free one.
test "a kept night that becomes free isn't counted, and its fee goes to the new first night" {
  sheet = first_night_sheet(Penalty { percent: 100, nights: 2, days_before: 7 })
  with_offer = RateSheet { ..sheet, offers: [offer("2 for 1", 2)] }
  booked = book([stay(10, 11), stay(12, 13)], with_offer, deposit: 0)
  joined = change(booked, [stay(10, 13)], sheet, at(6))
  added = saved(joined).nights[march(11)]
  expect (added.rate.deadlines[0].applies, added.min_fee) == (true, 150)
  expect (joined.fee, joined.total) == (0, 300) and costs(joined) == ["150.00", "150.00", free]
}

test "a step with no days stays with the night that it was sold for" {
  sheet = first_night_sheet(Penalty { percent: 100, nights: 1 })
  shortened = change(four_nights(sheet), [stay(11, 13)], sheet, at(2))
  expect shortened.fee == 150 and costs(shortened) == [free, free]
}

// Day 93 is June 1.
test "a late move carries its fee onto the new first night, so that it's paid once" {
  moved = change(four_nights(), [stay(93, 96)], first_night_sheet(), at(9, "19:00"))
  expect moved.fee == 0 and costs(moved) == ["150.00", free, free]
  expect cancel(moved, at(92, "18:00")).fee == 150
}

test "what a cheaper first night can't carry is shared by the others" {
  moved = change(four_nights(), [stay(93, 96)], first_night_sheet(price: 100), at(9, "19:00"))
  expect moved.fee == 0 and costs(moved) == ["100.00", "25.00", "25.00"]
}

test "moving the arrival to and fro keeps the first-night charge" {
  booked = book([stay(10, 20)], first_night_sheet(), deposit: 150)
  later = change(booked, [stay(15, 20)], first_night_sheet(), at(2, "09:00"))
  earlier = change(later, [stay(14, 20)], first_night_sheet(), at(3, "09:00"))
  back = change(earlier, [stay(15, 20)], first_night_sheet(), at(10, "09:00"))
  expect (later.fee, earlier.fee, back.fee) == (0, 0, 0)
  expect (back.lines[1].date, back.lines[1].outcome) == (march(15), :kept)
  expect costs(back) == ["0.00, 150.00 from 2027-03-13T18:00", free, free, free, free]
  expect cancel(back, at(13, "17:59")).total == 0
  missed = no_show(back, at(16, "02:00"))
  expect (missed.fee, missed.refund) == (150, 0)
}

// Flex ends on March 10. Event follows, and charges its first night from a week before arrival.
fn event_sheet() -> RateSheet {
  var sheet = first_night_sheet()
  sheet.rates[0].last = march(10)
  cancellation: List<Penalty> = [Penalty { percent: 100, nights: 1, days_before: 7 }]
  sheet.rates.push(Rate {
    name: "Event",
    first: march(11),
    last: march(31),
    price: 200,
    cancellation,
  })

  sheet
}

test "a part that's split off takes on the charge, though its own step has started" {
  sheet = event_sheet()
  split = change(four_nights(sheet), [stay(10, 11), stay(12, 14)], sheet, at(5, "09:00"))
  expect split.fee == 0
  expect costs(split) == [from_the_ninth, "0.00, 200.00 from 2027-03-09T18:00", free]
  rest = change(split, [stay(12, 14)], sheet, at(5, "09:00"))
  expect (rest.fee, no_show(rest, at(13, "02:00")).fee) == (0, 200)
}

test "a first night that has been paid for isn't charged again by a later change" {
  shortened = change(four_nights(), [stay(11, 14)], first_night_sheet(), at(9, "19:00"))
  same = change(shortened, [stay(11, 14)], first_night_sheet(), at(9, "19:00"))
  missed = no_show(same, at(12, "02:00"))
  expect (shortened.fee, same.fee, missed.fee, missed.total) == (150, 0, 0, 150)
}

test "the charge that's taken on is the earliest, and comes only from the night's own stay" {
  var sheet = event_sheet()
  sheet.rates[1].cancellation.push(Penalty { percent: 50, nights: 2, days_before: 3 })
  split = change(four_nights(sheet), [stay(13, 14)], sheet, at(5))
  expect costs(split) == ["0.00, 200.00 from 2027-03-07T00:00"]

  // The first stay's charge is paid, and the second's is no reason to bring it back.
  both = book([stay(10, 14), stay(20, 21)], first_night_sheet(), deposit: 0)
  paid = change(both, [stay(11, 14), stay(20, 21)], first_night_sheet(), at(9, "19:00"))
  expect costs(paid) == [free, free, free, "0.00, 150.00 from 2027-03-19T18:00"]
}

test "a started step of 0% is no charge, so it doesn't stop one from being taken on" {
  var sheet = event_sheet()
  sheet.rates[0].cancellation.push(Penalty { percent: 0, nights: 1 })
  rest = change(four_nights(sheet), [stay(12, 14)], sheet, at(5))
  expect costs(rest) == ["0.00, 200.00 from 2027-03-09T18:00", free]
}

// Books three nights at Saver, and has the last forget the time of Flex's step. Then drops the
// first night on March 5, and the second on March 10, between that step's midnight and its 18:00.
fn drop_two_without_at(take sheet: RateSheet) -> Quote {
  sheet.rates.push(Rate { ..rate("Saver", 100), min_stay: 3 })
  var file = json.decode<json.Tree>(json.encode(book([stay(10, 13)], sheet).reservation))
  step = ["nights", "2027-03-12", "shorter_rates", "0", "cancellation", "0"]
  expect file.remove_at(step + ["at"]) is not none
  (booked, no_rates) = (json.decode_strict<Reservation>(file.json()), RateSheet { rates: [] })
  two = quote.change(booked, [stay(11, 13)], no_rates, at(5, "09:00"))
  one = change(two, [stay(12, 13)], no_rates, at(10))
  expect (two.fee, one.fee) == (0, 0)
  one
}

test "a remembered step without its time takes on the charge of the night before" {
  one = drop_two_without_at(first_night_sheet())
  expect costs(one) == ["0.00, 150.00 from 2027-03-10T18:00"]
  expect no_show(one, at(13, "02:00")).fee == 150
}

// README.md gives this as a limit. With its `at`, the step would be counted again, and apply.
test "if the night before has no charge, a remembered step without its time never applies" {
  var sheet = first_night_sheet()
  sheet.rates.push(Rate { ..rate("Basic", 120), first: march(11), last: march(11) })
  expect no_show(drop_two_without_at(sheet), at(13, "02:00")).fee == 0
}
