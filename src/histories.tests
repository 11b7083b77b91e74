// Takes reservations through generated series of requests, while the rates change under them, and
// checks every quote against the rules in NOTES.md. It works in plain day numbers, and makes its
// requests only through quote.stet.
import time
import ./calendar { HotelTime, Stay }
import ./cancellation { Penalty, Percent }
import ./helpers { at, march, rate, stay }
import ./money { Amount, Money, Price }
import ./quote { Line, Quote }
import ./rates { Name, Offer, Rate, RateSheet }
import ./reservation { Refusal }

// The world is twelve nights long, so that requests often overlap.
const days = 12

type Day = Int where 0 <= it < days
type Few = Int where 0 <= it <= 3
type Cheap = Money where 0 <= it <= 9

// Saver needs 2 + `longer` nights, and every 2 + `rarer` nights of the offer earn a free one.
// With `more_nights`, the cancellation step is only for a stay's first 1 + `more_nights`.
data Market {
  flex: [Cheap; 3],
  saver: Cheap,
  longer: Few,
  percent: Percent,
  days_before: Day?,
  more_nights: Few?,
  rarer: Few?,
  offer_from: Day,
}

// A night that's `sold_out` is left off the sheet, if the guest already holds it.
data Request {
  wait: Few,
  wanted: [Bool; days],
  market: Market,
  sold_out: [Bool; days],
  names_flex: Bool,
}

fn Request.choice(self) -> Name? {
  if @names_flex { "Flex" } else { none }
}

fn Market.sheet(self, unlisted: [Int] = []) -> RateSheet {
  nights = @more_nights.map(more => 1 + more)
  cancellation: List<Penalty> = [Penalty { percent: @percent, days_before: @days_before, nights }]
  var sheet = RateSheet { rates: [] }
  for day in 0..days {
    if unlisted.has(day) { continue }
    flex = Rate {
      name: "Flex",
      first: march(day),
      last: march(day),
      price: @flex[day % 3],
      cancellation,
    }

    sheet.rates.extend([Rate { ..flex, name: "Saver", price: @saver, min_stay: 2 + @longer }, flex])
  }

  if @rarer is some(rarer) {
    sheet.offers.push(Offer {
      name: "Free",
      first: march(@offer_from / 2),
      last: march(days),
      nth: 2 + rarer,
    })
  }

  sheet
}

// What the guest was sold for one night. The offers all have one name, so `nth` tells them apart.
data Sold { price: Price, min_stay: Int, nth: Int?, is_free: Bool = false, added_in: Market }

fn Market.sell(self, day: Int, length: Int, names_flex: Bool) -> Sold {
  nth = if day >= @offer_from / 2 { @rarer.map(rarer => 2 + rarer) } else { none }
  if not names_flex and length >= 2 + @longer and @saver <= @flex[day % 3] {
    Sold { price: @saver, min_stay: 2 + @longer, nth, added_in: self }
  } else {
    Sold { price: @flex[day % 3], min_stay: 1, nth, added_in: self }
  }
}

// The first night of the unbroken run around this day, and the day after its last.
fn run_around(wanted: [Bool], day: Int) -> (Int, Int) {
  var first = day, end = day
  while first > 0 and wanted[first - 1] { first -= 1 }
  while end < days and wanted[end] { end += 1 }
  (first, end)
}

fn day_of(line: Line) -> Int { time.days_between(march(0), line.date) }

// Decides which nights of one stay are free, counting everything afresh for each night.
fn award(edit holds: Map<Int, Sold>, first: Int, end: Int, with_fees: [Int]) {
  for day in first..end {
    if holds[day].is_free and relied_on(holds, first, day + 1) > end - first {
      holds[day].is_free = false
    }
  }

  // First come the nth nights with no fee, then the others with none, and then the nth with one.
  for (wants_nth, wants_fee) in [(true, false), (false, false), (true, true)] {
    for day in reverse first..end {
      nth = holds[day].nth else continue
      sharing = holds.filter((other, sold) => first <= other < end and sold.nth == nth)
      is_nth = sharing.count((other, _) => other <= day) % nth == 0
      if is_nth != wants_nth or with_fees.has(day) != wants_fee { continue }
      is_earned = (sharing.count((_, sold) => sold.is_free) + 1) * nth <= sharing.size
      if is_earned and relied_on(holds, first, end) + nth <= end - first {
        holds[day].is_free = true
      }
    }
  }
}

// How many nights it takes to support the free ones among these.
fn relied_on(holds: Map<Int, Sold>, first: Int, end: Int) -> Int {
  holds
    .filter_map((day, sold) => if first <= day < end and sold.is_free { sold.nth } else { none })
    .sum()
}

// Checks each night's outcome and price, and returns what the guest now holds.
fn check_nights(
  answer: Quote,
  held: Map<Int, Sold>,
  wanted: [Bool],
  request: Request,
  unlisted: [Int] = [],
  with_fees: [Int] = [],
) -> Map<Int, Sold> {
  var holds = Map<Int, Sold>()
  for day in 0..days {
    found = answer.lines.first_where(line => day_of(line) == day)
    if not wanted[day] {
      expect found?.outcome == if held.has(day) { some(quote.Outcome.dropped) } else { none }
      continue
    }

    (first, end) = run_around(wanted, day)
    (outcome, sold) = match held.get(day) {
      none => (quote.Outcome.added, request.market.sell(day, end - first, request.names_flex))
      some(was) if was.min_stay <= end - first => (quote.Outcome.kept, was)
      some(was) => {
        seller = if unlisted.has(day) { was.added_in } else { request.market }
        Sold { price, min_stay, .. } = seller.sell(day, end - first, request.names_flex)
        (quote.Outcome.repriced, Sold { ..was, price, min_stay })
      }
    }

    expect found?.outcome == outcome
    holds[day] = sold
    if day == end - 1 { award(edit holds, first, end, with_fees) }
  }

  for line in answer.lines {
    sold = holds.get(day_of(line)) else continue
    expect (line.free_by is not none) == sold.is_free
    expect line.price == if sold.is_free { 0 } else { sold.price }
    if sold.is_free {
      (first, end) = run_around(wanted, day_of(line))
      expect sold.nth is not none and relied_on(holds, first, end) <= end - first
    }
  }

  check_offers(answer, held, holds)
  holds
}

// The quote has one result for each offer that gave or gives a free night.
fn check_offers(answer: Quote, held: Map<Int, Sold>, holds: Map<Int, Sold>) {
  var expected = List<(Int, Int, Bool)>()
  for nth in 2..=5 {
    before = held.count((_, sold) => sold.is_free and sold.nth == nth)
    after = holds.count((_, sold) => sold.is_free and sold.nth == nth)
    if before + after > 0 { expected.push((before, after, after < before)) }
  }

  stated = answer.offers.map(offer => (offer.old_free_nights, offer.free_nights, offer.is_lost))
  expect stated.sorted() == expected.sorted()
}

fn check_money(answer: Quote, old_total: Money, paid: Amount, refunds: Money) {
  rises = answer.lines.sum(line => Money(line.price else 0) - Money(line.old_price else 0))
  expect answer.difference == rises + answer.fee
  expect answer.total == old_total + answer.difference
  expect answer.total == answer.price + answer.earlier_fees + answer.fee
  expect answer.deposit.applied + answer.deposit.forfeited + refunds == paid
  expect answer.balance_due >= 0 and paid - refunds + answer.balance_due == answer.total
  expect answer.refund == 0 or answer.balance_due == 0
}

// What the guest would pay in all by canceling, going by the terms that a quote stated.
fn stated_cost(answer: Quote, now: HotelTime) -> Money {
  answer.earlier_fees + answer.fee + answer.lines.sum(line => stated_fee(line, now))
}

fn stated_fee(line: Line, now: HotelTime) -> Price {
  line.terms.last_where(term => term.from <= now)?.fee else 0
}

// Asks for each night as a stay of its own, which the library has to join.
fn stays_for(wanted: [Bool]) -> List<Stay> {
  var stays = List<Stay>()
  for day in reverse 0..days {
    if wanted[day] { stays.push(stay(day, day + 1)) }
  }

  stays
}

test "every quote in a reservation's life keeps the rules" (
  first: Request,
  deposit: [Cheap; 4],
  requests: List<Request>,
) {
  var wanted = first.wanted, today = -4
  if not wanted.has(true) { wanted[0] = true }
  paid: Amount = deposit.sum()
  var answer = quote.book(stays_for(wanted), paid, first.market.sheet(), at(today), first.choice())
  var held = check_nights(answer, Map(), wanted, first), refunds: Money = answer.refund
  check_money(answer, 0, paid, refunds)

  var highest_cost: Money = 0
  for request in requests {
    today += request.wait
    now = at(today)
    highest_cost = max(highest_cost, stated_cost(answer, now))
    check_cancellation(answer, wanted, today, highest_cost, paid, refunds)

    // Asking for the same nights costs nothing, whatever today's rates are.
    unlisted = held.keys().filter(day => request.sold_out[day])
    sheet = request.market.sheet(unlisted)
    same = quote.change(answer.reservation, stays_for(wanted), sheet, now, request.choice())
    expect same.fee == 0
      and same.lines.all(line => line.outcome == :kept and line.price == line.old_price)

    var next = wanted
    for day in max(today, 0)..days { next[day] = request.wanted[day] }
    if not next.has(true) { continue }

    changed = quote.change(answer.reservation, stays_for(next), sheet, now, request.choice())
    with_fees = answer.lines.filter(line => stated_fee(line, now) > 0).map(day_of)
    held = check_nights(changed, held, next, request, unlisted, with_fees)
    refunds += changed.refund
    check_money(changed, answer.total, paid, refunds)
    expect highest_cost <= stated_cost(changed, now) <= changed.total
    expect changed.deposit.forfeited >= answer.deposit.forfeited

    // A change never charges a higher fee than canceling would have.
    expect changed.earlier_fees + changed.fee <= highest_cost

    // Nor does it charge more than it takes off the price of the nights.
    expect changed.fee <= max(answer.price - changed.price, 0)

    // Halfway through a stay, the way to cancel is to leave early. Changing first can't beat that.
    if 0 < today < days and wanted[today - 1] and wanted[today] {
      past = stays_for(wanted).filter(night => night.arrival < now.date)
      left = quote.change(answer.reservation, past, sheet, now)
      expect left.total == max(stated_cost(answer, now), left.earlier_fees + left.price)
      expect left.total >= highest_cost
      if not next[today] { expect stated_cost(changed, now) >= left.total }

      // Two offers can swap which night is free, as NOTES.md allows.
      in_two_steps = quote.change(changed.reservation, past, sheet, now)
      offers = Set.of(held.filter_map((day, sold) => if day < today { sold.nth } else { none }))
      expect in_two_steps.total >= stated_cost(changed, now)
      if offers.size <= 1 { expect in_two_steps.total >= left.total }
    }

    answer = changed
    wanted = next
  }
}

fn check_cancellation(
  answer: Quote,
  wanted: [Bool],
  today: Int,
  highest_cost: Money,
  paid: Amount,
  refunds: Money,
) {
  now = at(today)
  if today >= days or not wanted[max(today, 0)..].has(true) {
    expect quote.cancel(answer.reservation, now) fails Refusal.nothing_to_cancel
  } else if today > 0 and wanted[today - 1] and wanted[today] {
    expect quote.cancel(answer.reservation, now) fails Refusal.stay_under_way
  } else {
    canceled = quote.cancel(answer.reservation, now)
    expect canceled.total == stated_cost(answer, now) and canceled.total >= highest_cost
    check_money(canceled, answer.total, paid, refunds + canceled.refund)
  }
}

// The later stay is sold on terms of its own, and is too far off to affect the others' prices.
test "giving up one more stay in a change costs no more than its terms state" (
  first: Request,
  request: Request,
  later_price: Cheap,
  later_percent: Percent,
) {
  (booked, wanted) = (stays_for(first.wanted), stays_for(request.wanted))
  if wanted.is_empty() { return }

  later = stay(20, 24)
  var sheet = first.market.sheet()
  sheet.rates.push(Rate {
    ..rate("Later", later_price),
    first: later.arrival,
    cancellation: [Penalty { percent: later_percent }],
  })

  answer = quote.book(booked + [later], 0, sheet, at(-4))
  stated = answer.lines.filter(line => later.has(line.date)).sum(line => line.terms[0].fee)
  (today, now) = (request.market.sheet(), at(request.wait - 4))
  keeping = quote.change(answer.reservation, wanted + [later], today, now, request.choice())
  giving_up = quote.change(answer.reservation, wanted, today, now, request.choice())
  expect giving_up.fee <= keeping.fee + stated
}
