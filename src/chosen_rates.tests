// A guest names a rate. Each reservation is saved and read back between one request and the next.
import ./calendar { HotelTime }
import ./helpers { at, book, cancel, change, march, no_show, rate, readme_sheet, stay, terms }
import ./money { Price }
import ./quote { Quote }
import ./rates { Name, Rate, RateSheet }
import ./reservation { Refusal }

const next_day: HotelTime = at(2, "09:00")

// The outcome, rate and price of each night that's held.
fn held(answer: Quote) -> List<Text> {
  answer.lines.filter_map(line => "{line.outcome.name} {line.rate} {try line.price}")
}

test "a guest who names Flex gets its price and its steps, though Saver is cheaper" {
  flex = book([stay(10, 14)], readme_sheet(), "Flex")
  expect held(flex) == List<Text>.filled(3, "added Flex 150.00") + ["added Flex 0.00"]
  expect (flex.lines[3].free_by, flex.total, flex.balance_due) == ("4 for 3", 450, 250)
  expect terms(flex.lines[each(0..3)])
    == ["0.00 from 2027-03-01T09:00", "150.00 from 2027-03-09T18:00"]
  expect cancel(flex, at(9, "17:59")).refund == 200

  saver = book([stay(10, 14)], readme_sheet())
  expect saver.lines.all(line => line.rate == "Saver") and saver.total == 300
}

test "a night with no open rate of that name is refused" {
  sheet = readme_sheet()
  expect book([stay(10, 12)], sheet, "Saver") fails Refusal.no_named_rate("Saver", march(10), 2)
  expect book([stay(30, 34)], sheet, "Saver") fails Refusal.no_named_rate("Saver", march(32), 4)
  expect book([stay(200, 201)], sheet, "Flex") fails Refusal.no_named_rate("Flex", march(200), 1)
}

test "the name has to match exactly" {
  name: Name = each("flex", "Flex ", "Fle")
  expect book([stay(10, 14)], readme_sheet(), name) fails Refusal.no_named_rate(name, march(10), 4)
}

test "the refusal is for the earliest added night, and the length of its own stay" {
  stays = [stay(40, 44), stay(21, 22), stay(10, 14), stay(20, 21)]
  sheet = readme_sheet()
  booked = book([stay(10, 13)], sheet)
  refusal = Refusal.no_named_rate("Saver", march(20), 2)
  expect change(booked, stays, sheet, next_day, "Saver") fails Refusal(given) and given == refusal
}

test "a change adds nights at the named rate, and the others keep theirs" {
  booked = book([stay(10, 13)], readme_sheet())
  extended = change(booked, [stay(10, 15)], readme_sheet(), next_day, "Flex")
  expect held(extended)
    == List<Text>.filled(3, "kept Saver 100.00") + ["added Flex 0.00", "added Flex 150.00"]
  expect (booked.total, extended.fee, extended.total) == (300, 0, 450)
}

test "the choice is for one request alone" {
  booked = book([stay(10, 14)], readme_sheet(), "Flex")
  extended = change(booked, [stay(10, 15)], readme_sheet(), next_day)
  expect held(extended)
    == List<Text>.filled(3, "kept Flex 150.00") + ["kept Flex 0.00", "added Saver 100.00"]
  expect extended.total == 550
}

test "of several rates of that name, a night takes the cheapest" {
  second = Rate { name: "Flex", first: march(11), last: march(11), price: 130 }
  booked = book([stay(10, 13)], readme_sheet([second]), "Flex")
  expect held(booked) == ["added Flex 150.00", "added Flex 130.00", "added Flex 150.00"]
  expect terms(booked.lines[1]) == ["0.00 from 2027-03-01T09:00", "130.00 from 2027-03-12T00:00"]
}

test "of two of that name at one price, it takes the first listed" {
  booked = book([stay(10, 13)], readme_sheet([rate("Flex", 150)]), "Flex")
  expect terms(booked.lines[0]) == ["0.00 from 2027-03-01T09:00", "150.00 from 2027-03-09T18:00"]
}

test "a named rate's first-night step sets the fee for a no-show" {
  var sheet = readme_sheet()
  sheet.rates[0].cancellation[0].nights = 1
  booked = book([stay(10, 13)], sheet, "Flex")
  expect (booked.total, no_show(booked, at(11, "02:00")).fee) == (450, 150)
}

test "a night at a named rate remembers the rates of other names" {
  booked = book([stay(10, 13)], readme_sheet(), "Saver")
  shortened = change(booked, [stay(10, 12)], RateSheet { rates: [] }, next_day)
  expect held(shortened) == List.filled(2, "repriced Flex 150.00")
}

test "a change that only drops nights doesn't look the name up" {
  booked = book([stay(10, 14)], readme_sheet())
  shortened = change(booked, [stay(10, 13)], readme_sheet(), next_day, "Nowhere")
  expect held(shortened) == List.filled(3, "kept Saver 100.00")
}

fn basic(price: Price = 120) -> Rate {
  Rate { name: "Basic", first: march(1), last: march(31), price }
}

// Books three nights at Saver, beside Flex and Basic, and then gives up the last.
fn shorten(choice: Name?, today: RateSheet = readme_sheet([basic()])) -> Quote {
  change(book([stay(10, 13)], readme_sheet([basic()])), [stay(10, 12)], today, next_day, choice)
}

test "a repriced night takes the named rate, though another is cheaper" {
  (flex, usual) = (shorten("Flex"), shorten(none))
  expect held(flex) == List.filled(2, "repriced Flex 150.00") and flex.total == 300
  expect held(usual) == List.filled(2, "repriced Basic 120.00") and usual.total == 240
}

test "it takes today's rate of that name before one that it remembers" {
  price: Price = each(140, 160)
  today = RateSheet { rates: [basic(), rate("Flex", price)] }
  expect held(shorten("Flex", today)) == List.filled(2, "repriced Flex {price}")
}

test "if the name isn't on sale, it takes a rate of that name that it remembers" {
  rates: List<Rate> = each([], [basic()], [basic(150)])
  shortened = shorten("Flex", RateSheet { rates })
  expect held(shortened) == List.filled(2, "repriced Flex 150.00")
  expect terms(shortened.lines[0]) == ["0.00 from 2027-03-02T09:00", "150.00 from 2027-03-09T18:00"]
}

test "but naming a remembered rate doesn't get a price below today's" {
  today = RateSheet { rates: [basic(150.01)] }
  expect held(shorten("Flex", today)) == List.filled(2, "repriced Basic 150.01")
}

test "shortening isn't refused for want of the named rate" {
  today = each(readme_sheet([basic()]), RateSheet { rates: [] })
  name: Name = each("Saver", "Nowhere")
  var told = shorten(none, today)
  for i in 0..2 { told.lines[i].missed_rate = name }
  expect shorten(name, today) == told
}

test "only a repriced night that misses the named rate says so" {
  today = RateSheet { rates: [basic(), Rate { ..rate("Crew", 130), first: march(11) }] }
  stays = [stay(10, 12), stay(13, 16), stay(20, 21)]
  changed = change(book([stay(10, 16)], readme_sheet()), stays, today, next_day, "Crew")
  expect changed.lines.map(line => line.outcome)
    == [:repriced, :repriced, :dropped, :kept, :kept, :kept, :added]
  expect changed.lines[0].missed_rate == "Crew"
  expect changed.lines[1..].all(line => line.missed_rate is none)
}

test "a repriced night with no rate of any name is refused as it was" {
  saver_only = RateSheet { rates: [readme_sheet().rates[1]] }
  booked = book([stay(10, 13)], saver_only)
  expect change(booked, [stay(10, 12)], saver_only, next_day, "Saver") fails Refusal.no_rate(
    march(10),
    2,
  )
}

test "a guest who leaves early can name the rate for the nights that were had" {
  sheet = readme_sheet([basic()])
  booked = book([stay(10, 13)], sheet)
  expect change(booked, [stay(10, 12)], sheet, at(12), "Basic").price == 240
  expect change(booked, [stay(10, 12)], sheet, at(12), "Flex").price == 300
}

// Books three nights at Saver, beside Flex, and on the second day asks for two at Flex.
fn name_withdrawn_flex(today: RateSheet) -> Quote {
  sold_from = RateSheet { rates: [rate("Flex", 150), Rate { ..rate("Saver", 100), min_stay: 3 }] }
  booked = book([stay(10, 13)], sold_from)
  change(booked, [stay(10, 12)], today, at(11, "09:00"), "Flex")
}

fn duo_and_walk_in(walk_in: Price) -> RateSheet {
  RateSheet { rates: [Rate { ..rate("Duo", 140), min_stay: 2 }, rate("Walk-in", walk_in)] }
}

test "naming a rate and then shortening again doesn't get back a withdrawn price" {
  today = duo_and_walk_in(300)
  two = name_withdrawn_flex(today)
  expect held(two) == List.filled(2, "repriced Duo 140.00") and two.total == 280
  expect two.lines.map(line => line.missed_rate) == ["Flex", "Flex", none]
  one = change(two, [stay(10, 11)], today, at(11, "09:00"))
  expect held(one) == ["repriced Walk-in 300.00"] and one.total == 300
}

test "a remembered rate is taken by name if no stay that it allows costs more today" {
  two = name_withdrawn_flex(duo_and_walk_in(each(145, 150)))
  expect held(two) == List.filled(2, "repriced Flex 150.00") and two.total == 300
}

// Books five nights at Weekly, beside these rates, and asks for four at Flex.
fn name_remembered_flex(remembered: [Rate], today: [Rate]) -> List<Text> {
  sold_from = RateSheet { rates: [Rate { ..rate("Weekly", 50), min_stay: 5 }] + remembered }
  booked = book([stay(10, 15)], sold_from)
  held(change(booked, [stay(10, 14)], RateSheet { rates: today }, next_day, "Flex"))
}

test "a remembered rate is compared at each length that it allows, and at no other" {
  (min_stay, taken) = each((1, "Trio 140.00"), (2, "Trio 140.00"), (3, "Flex 150.00"))
  today = [Rate { ..rate("Trio", 140), min_stay: 3 }, Rate { ..rate("Duo", 300), min_stay: 2 }]
  expect name_remembered_flex([Rate { ..rate("Flex", 150), min_stay }], today)
    == List.filled(4, "repriced {taken}")
}

test "only the cheapest remembered rate of the name is tried" {
  expect name_remembered_flex([rate("Flex", 150), rate("Flex", 300)], duo_and_walk_in(300).rates)
    == List.filled(4, "repriced Duo 140.00")
}
