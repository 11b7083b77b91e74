import ./cancellation { Deadline, Percent }
import ./helpers { at, march, night }

// Nights in a row from this day of March, which already cost `percent` to cancel.
fn row(first: Int, prices: [Price], percent: Percent = 0) -> Nights {
  var nights = Nights()
  for offset, price in prices {
    nights[march(first + offset)] = night(price, [Deadline { percent }])
  }

  nights
}

// Returns the fee that's charged, and the least that each night then costs to cancel.
fn carry(booked: Nights, take nights: Nights) -> (Amount, List<Price>) {
  charged = carry_fees(booked, edit nights, at(0))
  (charged, nights.map((_, each_night) => each_night.min_fee))
}

test "a move before any deadline carries nothing" {
  expect carry(row(1, [100, 100]), row(20, [80])) == (0, [0])
}

test "a move carries the whole fee, in proportion to the new prices" {
  expect carry(row(1, [100, 100], 50), row(20, [100, 300])) == (0, [25, 75])
}

test "shortening charges the dropped nights' fees" {
  expect carry(row(1, [100, 100, 200], 50), row(1, [100], 50)) == (150, [50])
}

test "shortening costs the same fee if the dates are moved too" {
  expect carry(row(1, [100, 100, 200], 50), row(20, [100])) == (150, [50])
}

test "a shift by a day carries the dropped night's fee onto the new one" {
  expect carry(row(1, [100, 100], 50), row(2, [100, 120])) == (0, [50, 50])
}

test "a night that's repriced upward takes some of a dropped night's fee" {
  expect carry(row(1, [100, 100, 100], 100), row(1, [130, 130])) == (40, [130, 130])
}

test "a rise in price offsets a fee cent for cent, whatever else is dropped" {
  var booked = row(1, [100, 100], 50)
  if each(false, true) { booked[march(20)] = night(1000) }
  expect carry(booked, row(1, [130])) == (20, [80])
}

test "new nights replace the nights with the highest percentage due, and the rest are charged" {
  var booked = row(2, [100], 100)
  booked[march(each(1, 3))] = night(2000, [Deadline { percent: 10 }])
  expect carry(booked, row(20, [100])) == (200, [100])
  expect carry(booked, row(20, [600])) == (150, [150])
}

test "a rise in price offsets the part of a fee that new nights don't carry" {
  var nights = row(1, [120])
  nights[march(20)] = night(60)
  expect carry(row(1, [100, 100], 50), nights) == (0, [70, 30])
}

test "a night that's repriced below its fee has the rest charged" {
  expect carry(row(1, [100], 100), row(1, [70])) == (30, [70])
}

test "new nights replace only the fall in a cheaper night's price" {
  var nights = row(1, [60])
  nights[march(20)] = night(20)

  // The fall of 40 releases 20 of the fee, and the new night replaces half of it.
  expect carry(row(1, [100], 80), nights) == (10, [60, 10])
}

test "a move to nights that cost nothing charges the whole fee" {
  expect carry(row(1, [100], 50), row(20, [0, 0])) == (50, [0, 0])
}

test "no cent is lost when a fee doesn't divide evenly" {
  expect carry(row(1, [100], 100), row(20, [50, 50, 50])) == (0, [33.33, 33.33, 33.34])
}

// A night with a first-night step that hasn't started.
fn first_night(price: Price, percent: Percent, applies: Bool = true) -> Night {
  night(price, [Deadline { percent, from: at(19), nights: 2, applies }])
}

test "a fee goes first to the earliest first nights, and then by what's left of each price" {
  nights = Map.of_pairs([
    (march(20), first_night(100, 50)),
    (march(21), first_night(100, 50)),
    (march(22), first_night(100, 50, false)),
  ])
  expect carry(row(1, [70], 100), nights) == (0, [50, 20, 0])
  expect carry(row(1, [140], 100), nights) == (0, [60, 60, 20])
  expect carry(row(1, [400], 100), nights) == (100, [100, 100, 100])
}

test "a first night takes what its highest first-night step can cost, and not an ordinary step's" {
  var nights = Map.of_pairs([(march(20), first_night(100, 60)), (march(21), night(40))])
  nights[march(20)].rate.deadlines.extend([
    Deadline { percent: 20, from: at(18), nights: 2, applies: true },
    Deadline { percent: 100, from: at(20) },
  ])
  expect carry(row(1, [80], 100), nights) == (0, [70, 10])
}

test "a kept first night takes no other night's fee" {
  var booked = row(1, [100], 100)
  booked[march(20)] = first_night(100, 100)
  nights = Map.of_pairs([(march(20), first_night(100, 100)), (march(21), night(100))])
  expect carry(booked, nights) == (0, [0, 100])
}

type Cheap = Money where 0 <= it <= 9

// With everything due, a cent of fee goes with each cent of price, so the charge is exact.
test "a change charges no more than the fall in the price of all the nights" (
  before: [Cheap; 3],
  after: [Cheap; 4],
  percent: Percent,
) {
  fall = max(before.sum() - after.sum(), 0)
  for first in 1..=4 {
    nights = row(first, after.map(price => Price(price)))
    old_prices = before.map(price => Price(price))
    expect carry(row(1, old_prices, percent), nights).0 <= fall
    expect carry(row(1, old_prices, 100), nights).0 == fall
  }
}

test "any prices can replace any others" (
  before: List<Price>,
  after: List<Price>,
  percent: Percent,
  is_moved: Bool,
) {
  booked = row(1, before, percent)
  (charged, carried) = carry(booked, row(if is_moved { 3 } else { 1 }, after))
  expect charged + carried.sum() == total_fee(booked, at(0))
  if is_moved and before.size <= 2 and after.sum() >= before.sum() { expect charged == 0 }
}
