// Takes reservations with first-night steps through generated changes, and checks what each night
// costs to cancel against a plain model. The model takes each night's outcome and price from the
// quote, since histories.tests checks those.
import time
import ./calendar { HotelTime, Stay }
import ./cancellation { Penalty }
import ./helpers { at, march, rate, saved, stay }
import ./money { Money, Price }
import ./quote { Quote }
import ./rates { Offer, Rate, RateSheet }
import ./reservation { Refusal }

const days = 8

type Few = Int where 0 <= it <= 3
type Cheap = Money where 0 <= it <= 9

// It costs 25% more than `quarters`, and is for one night more than `more_nights`.
data Step { quarters: Few, days_before: Few?, more_nights: Few? }

// Flex and Saver each have their own two steps.
data Market { flex: [Cheap; 3], saver: Cheap, steps: [[Step; 2]; 2], has_offer: Bool }

// If it `only_drops`, it asks for no night that isn't held.
data Request { wait: Few, wanted: [Bool; days], only_drops: Bool, market: Market }

fn Step.percent(self) -> Int { 25 * (@quarters + 1) }

fn Step.penalty(self) -> Penalty {
  Penalty { percent: @percent(), days_before: @days_before, nights: @more_nights.map(n => n + 1) }
}

fn Market.sheet(self) -> RateSheet {
  saver = Rate { ..rate("Saver", @saver), min_stay: 3 }
  var sheet = RateSheet { rates: [Rate { ..saver, cancellation: @steps[1].map(s => s.penalty()) }] }
  for day in 0..days {
    flex = Rate { ..rate("Flex", @flex[day % 3]), first: march(day), last: march(day) }
    sheet.rates.push(Rate { ..flex, cancellation: @steps[0].map(step => step.penalty()) })
  }

  if @has_offer {
    sheet.offers.push(Offer { name: "Free", first: march(0), last: march(days), nth: 3 })
  }

  sheet
}

// A step as one night holds it. It starts on the day `start`, and money is in cents.
data Fixed { step: Step, start: Int, applies: Bool }
data Held { price: Int, steps: List<Fixed>, is_kept: Bool, carried: Int }

fn Held.cost(self, day: Int, today: Int) -> Int {
  if day < today { return @price }
  due = @steps.filter(fixed => fixed.applies and fixed.start <= today)
  max(@carried, due.map(fixed => @price * fixed.step.percent() / 100).max() else 0)
}

fn Held.first_night_steps(self) -> List<Fixed> {
  @steps.filter(fixed => fixed.step.more_nights is not none and fixed.applies)
}

fn arrival_of(wanted: Set<Int>, day: Int) -> Int {
  var arrival = day
  while wanted.has(arrival - 1) { arrival -= 1 }
  arrival
}

// What the guest holds after this quote. How much each night carries is the library's word.
fn hold(answer: Quote, held: Map<Int, Held>, market: Market, today: Int) -> Map<Int, Held> {
  lines = answer.lines.filter(line => line.outcome != :dropped)
  wanted = Set.of(lines.map(line => time.days_between(march(0), line.date)))
  var holds = Map<Int, Held>()
  for line in lines {
    day = time.days_between(march(0), line.date)
    is_kept = line.outcome == :kept
    steps = if is_kept {
      held[day].steps
    } else {
      market.steps[if line.rate == "Flex" { 0 } else { 1 }].map(step => Fixed {
        step,
        start: arrival_of(wanted, day) - (step.days_before else 1_000),
        applies: true,
      })
    }

    carried = answer.reservation.nights[line.date].min_fee.units
    holds[day] = Held { price: (line.price else 0).units, steps, is_kept, carried }
  }

  uncounted = copy holds
  for day, edit night in holds {
    order = uncounted.keys()
      .filter(
        other => uncounted[other].price > 0 and arrival_of(wanted, other) == arrival_of(wanted, day)
      )
      .sorted_by(other => (not is_ahead(uncounted[other], today), other))
    is_kept = night.is_kept
    for edit fixed in night.steps {
      more = fixed.step.more_nights else continue
      is_first = order.first_items(1 + more).has(day)
      if not (is_kept and fixed.start <= today) {
        fixed.applies = is_first
      } else if is_first and not fixed.applies {
        starts = charge_starts(held, day)
        if starts.all(start => start > today) and starts.min() is some(start) {
          fixed = Fixed { ..fixed, start, applies: true }
        }
      }
    }
  }

  holds
}

// When each first-night charge of this day's stay starts.
fn charge_starts(held: Map<Int, Held>, day: Int) -> List<Int> {
  nights = Set.of(held.keys())
  held.keys()
    .filter(other => arrival_of(nights, other) == arrival_of(nights, day))
    .flat_map(other => held[other].first_night_steps().map(fixed => fixed.start))
}

fn is_ahead(night: Held, today: Int) -> Bool {
  night.is_kept and night.first_night_steps().any(fixed => fixed.start <= today)
}

// The new nights' fee goes first to the first nights, and then by what's left of each price.
fn check_shares(added: [Held]) {
  var left = added.sum(night => night.carried), firsts = List<Int>()
  for night in added {
    costs = night.first_night_steps().map(fixed => night.price * fixed.step.percent() / 100)
    firsts.push(min(left, costs.max() else 0))
    left -= firsts[firsts.size - 1]
  }

  var room = added.sum(night => night.price) - firsts.sum()
  for i, night in added {
    own_room = night.price - firsts[i]
    share = if own_room == 0 { 0 } else { left * own_room / room }
    expect night.carried == firsts[i] + share
    (left, room) = (left - share, room - own_room)
  }
}

// What the guest would pay in all by canceling on this day.
fn cost(answer: Quote, held: Map<Int, Held>, today: Int) -> Money {
  Money.units(held.map((day, night) => night.cost(day, today)).sum()) + answer.reservation.fees
}

// Checks each night's terms, and a no-show, on every day to come.
fn check_future(answer: Quote, held: Map<Int, Held>, today: Int) {
  booking = saved(answer)
  for later in today..=days {
    for line in answer.lines.filter(each_line => each_line.outcome != :dropped) {
      day = time.days_between(march(0), line.date)
      stated = line.terms.last_where(term => term.from <= at(later))?.fee.units
      expect stated == held[day].cost(day, later)
    }

    if held.has(later) and not held.has(later - 1) {
      missed = quote.no_show(booking, at(later + 1))
      expect saved(missed).total() == cost(answer, held, later)
      expect missed.total == quote.cancel(booking, at(later, "23:59:59.999")).total
    } else {
      expect quote.no_show(booking, at(later + 1)) fails Refusal.no_arrival_yesterday
    }
  }
}

fn stays_for(wanted: [Int]) -> List<Stay> { wanted.map(day => stay(day, day + 1)) }

test "each night costs the steps that apply to it, through any changes" (
  first: Request,
  requests: List<Request>,
) {
  all_days = List.filled_by(days, day => day)
  var today = first.wait - 4
  booked = all_days.filter(day => first.wanted[day] or day == 2)
  var answer = quote.book(stays_for(booked), 0, first.market.sheet(), at(today))
  var held = hold(answer, Map(), first.market, today)
  check_future(answer, held, today)
  for request in requests.first_items(8) {
    today += request.wait / 2
    wanted = all_days.filter(day => if day < today {
      held.has(day)
    } else {
      request.wanted[day] and (held.has(day) or not request.only_drops)
    })

    if wanted.is_empty() { continue }
    changed = quote.change(saved(answer), stays_for(wanted), request.market.sheet(), at(today))
    holds = hold(changed, held, request.market, today)
    check_shares(wanted.filter(day => not held.has(day)).map(day => holds[day]))
    check_future(changed, holds, today)

    // First-night steps alter where a fee is carried, and not how much of it is charged.
    var plain = request.market.sheet()
    for edit listed in plain.rates { listed.cancellation.clear() }
    expect quote.change(answer.reservation, stays_for(wanted), plain, at(today)).fee == changed.fee

    // No change sheds a fee, and only giving up nights adds none.
    (before, after) = (cost(answer, held, today), cost(changed, holds, today))
    expect after >= before
    if holds.all((day, night) => night.is_kept and night.price == held[day].price) {
      expect after == before
    }

    (answer, held) = (changed, holds)
  }
}

// The same market, in which every step is a first-night step that starts some days before arrival.
fn Market.charging_first_nights(self) -> RateSheet {
  var sheet = @sheet()
  for edit listed in sheet.rates {
    for edit step in listed.cancellation {
      step = Penalty {
        ..step,
        nights: step.nights else 1,
        days_before: 1 + (step.days_before else 0),
      }
    }

    listed.price += 1
  }

  sheet
}

// This goes only by the terms that the quotes state, and knows nothing of how nights are counted.
// The guest waits only while canceling is free, and accepts only the changes that leave it so.
test "if every rate charges the first night, no changes in time leave a stay without one" (
  first: Request,
  requests: [Request; 8],
) {
  all_days = List.filled_by(days, day => day)
  var today = -5
  booked = all_days.filter(day => first.wanted[day] or day == 2)
  var answer = quote.book(stays_for(booked), 0, first.market.charging_first_nights(), at(today))
  for request in requests {
    for _ in 0..request.wait {
      if answer.reservation.cost_to_cancel(at(today + 1)) == 0 { today += 1 }
    }

    wanted = all_days.filter(day => today <= day and request.wanted[day])
    if wanted.is_empty() { continue }
    sheet = request.market.charging_first_nights()
    changed = quote.change(saved(answer), stays_for(wanted), sheet, at(today))
    for held in changed.reservation.latest().stays {
      fees = changed.lines
        .filter(line => held.has(line.date))
        .map(line => line.terms.last_where(term => term.from.date <= line.date)?.fee else 0)
      expect fees.sum() > 0
    }

    if changed.reservation.cost_to_cancel(at(today)) == 0 { answer = changed }
  }
}
