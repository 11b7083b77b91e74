// Shortens, splits and extends a stay while rates come and go, and checks each night's rate against
// a plain model, which keeps the whole sheet that each night was sold from.
import ./calendar { Stay }
import ./cancellation { Deadline, Penalty, Percent }
import ./helpers { Supplied, at, march, rate, stay }
import ./money { Price }
import ./quote
import ./rates { LockedRate, Name, Rate, RateSheet }
import ./reservation { Refusal }

const days = 6

type Day = Int where 0 <= it < days
type Few = Int where 0 <= it <= 2

// There are few prices, so that rates often tie. One with a `brand` shares its name with others.
data Listing {
  brand: Brand?,
  late: Few,
  early: Few,
  price: Few,
  longer: Day,
  percent: Percent,
  days_before: Day,
}

type Brand = gold | silver

fn name_of(brand: Brand?) -> Name? { brand.map(known => Name(known.name)) }

// The guest drops each of these nights that's booked, and adds each that isn't.
data Request { toggled: [Day; 2], choice: Brand?, listings: List<Listing> }

// No two rates without a brand have the same name, even on different sheets.
fn sheet_of(listings: [Listing], label: Str) -> RateSheet {
  var sheet = RateSheet { rates: [] }
  for i, listing in listings {
    sheet.rates.push(Rate {
      name: name_of(listing.brand) else "{label} {i}",
      first: march(listing.late),
      last: march(days - 1 - listing.early),
      price: Price(1 + listing.price),
      min_stay: 1 + listing.longer,
      cancellation: [Penalty { percent: listing.percent, days_before: listing.days_before }],
    })
  }

  sheet
}

fn cheapest(
  sheet: RateSheet,
  day: Int,
  arrival: Int,
  length: Int,
  choice: Name? = none,
) -> LockedRate? {
  var best: LockedRate? = none
  for listed in sheet.rates {
    if march(day) < listed.first or march(day) > listed.last or length < listed.min_stay {
      continue
    }

    if choice is not none and choice != listed.name { continue }
    if best is some(earlier) and earlier.price <= listed.price { continue }
    deadlines = listed.cancellation.map(penalty => Deadline {
      percent: penalty.percent,
      from: penalty.days_before.map(before => at(arrival - before, "00:00")),
    })

    best = LockedRate {
      name: listed.name,
      price: listed.price,
      min_stay: listed.min_stay,
      deadlines,
    }
  }

  best
}

data Held { rate: LockedRate, sold_from: RateSheet }
data Unpriced { day: Int, length: Int }

fn price_all(
  held: Map<Int, Held>,
  wanted: Set<Int>,
  today: RateSheet,
  choice: Name? = none,
) -> Map<Int, Held> {
  var holds = Map<Int, Held>()
  for day in wanted.keys().sorted() {
    var arrival = day, end = day
    while wanted.has(arrival - 1) { arrival -= 1 }
    while wanted.has(end) { end += 1 }
    length = end - arrival
    was = held.get(day)
    kept = if was is some(night) and night.rate.min_stay <= length {
      some(night.rate)
    } else {
      none
    }

    sold_from = was?.sold_from else today
    named = cheapest(today, day, arrival, length, choice)
    found = if was is none {
      named
    } else {
      on_sale = cheapest(today, day, arrival, length)
      var remembered = cheapest(sold_from, day, arrival, length, choice)
      for shorter in 1..=length {
        asked = cheapest(today, day, arrival, shorter)?.price else 0
        if remembered is some(old_rate)
            and old_rate.min_stay <= shorter
            and old_rate.price < asked {
          remembered = none
        }
      }

      kept else named else remembered else on_sale else cheapest(sold_from, day, arrival, length)
    }

    holds[day] = Held { rate: found else fail Unpriced { day, length }, sold_from }
  }

  holds
}

test "a night takes its booked rate, or else today's, or else one that it was sold beside" (
  listings: List<Listing>,
  requests: List<Request>,
) {
  var first = sheet_of(listings, "First")
  first.rates.push(Rate { ..rate("Weekly", 1), min_stay: days })
  var booking = quote.book([stay(0, days)], 0, first, at(-9)).reservation
  var held = price_all(Map(), Set.of(List.filled_by(days, day => day)), first)
  for i, request in requests {
    var wanted = Set.of(held.keys())
    for day in Set.of(request.toggled) {
      if wanted.has(day) { _ = wanted.swap_remove(day) } else { wanted.add(day) }
    }

    if wanted.is_empty() { continue }
    stays: List<Stay> = wanted.map(day => stay(day, day + 1))
    today = sheet_of(request.listings, "Sheet {i}")
    choice = name_of(request.choice)
    held = price_all(held, wanted, today, choice) catch Unpriced { day, length } {
      reason: Refusal = match (choice, held.get(day)) {
        (some(name), none) => :no_named_rate(name, march(day), length)
        else => :no_rate(march(day), length)
      }

      expect quote.change(booking, stays, today, at(-9), choice) fails Refusal(given)
        and given == reason
      continue
    }

    booking = Supplied.from(quote.change(booking, stays, today, at(-9), choice).reservation).read()
    for day, night in held { expect booking.nights[march(day)].rate == night.rate }
  }
}
