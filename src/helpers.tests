// Short ways for tests to write dates, times, rates, sheets and nights, and to make requests.
import json { Json }
import time { Date }
import ./calendar { HotelTime, Stay }
import ./cancellation { Deadline, Penalty }
import ./money { Amount, Price }
import ./nights { Night, Nights }
import ./quote { Line, Quote }
import ./rates { LockedRate, Name, Nth, Offer, Rate, RateSheet }
import ./reservation { Event, Reservation }

// Counts from March 1, 2027, so 0 is the last day of February.
pub fn march(day: Int) -> Date {
  first = Date { year: 2027, month: 3, day: 1 }
  first.plus_days(day - 1) else panic("a test's dates are near 2027")
}

pub fn stay(arrival: Int, departure: Int) -> Stay {
  Stay { arrival: march(arrival), departure: march(departure) }
}

pub fn at(day: Int, clock: Str = "12:00") -> HotelTime {
  HotelTime.read("{march(day)}T{clock}") else panic("{clock} isn't a time of day")
}

// A rate with no conditions and no fees, for March and the months around it.
pub fn rate(name: Name, price: Price) -> Rate {
  Rate { name, first: march(-100), last: march(100), price }
}

// An offer for all of March.
pub fn offer(name: Name, nth: Nth) -> Offer {
  Offer { name, first: march(1), last: march(31), nth }
}

pub fn four_for_three() -> Offer { offer("4 for 3", 4) }

pub fn night(price: Price, deadlines: List<Deadline> = []) -> Night {
  Night { rate: LockedRate { name: "Flex", price, min_stay: 1, deadlines }, min_fee: 0 }
}

pub fn prices(nights: Nights) -> List<Price> { nights.map((_, each_night) => each_night.price()) }

// Flex is 150, and Saver is 100 for three nights or more. Canceling either costs half from seven
// days before arrival, and everything from the day before.
pub fn usual_sheet() -> RateSheet {
  cancellation: List<Penalty> = [
    Penalty { percent: 50, days_before: 7 },
    Penalty { percent: 100, days_before: 1 },
  ]
  flex = Rate { ..rate("Flex", 150), cancellation }
  RateSheet { rates: [flex, Rate { ..flex, name: "Saver", price: 100, min_stay: 3 }] }
}

pub const readme_json: [u8] = embed "../examples/rates.json"

// README.md's sheet, which lists Flex and then Saver, with these rates after them.
pub fn readme_sheet(others: [Rate] = []) -> RateSheet {
  var sheet = json.decode_strict<RateSheet>(readme_json)
  sheet.rates.extend(others)
  sheet
}

// Cancel by 18:00 the day before, or pay the first night.
pub fn first_night_step() -> Penalty {
  Penalty { percent: 100, nights: 1, days_before: 1, at: at(1, "18:00").time }
}

// Only Flex, from March to June.
pub fn first_night_sheet(step: Penalty = first_night_step(), price: Price = 150) -> RateSheet {
  flex = Rate { name: "Flex", first: march(1), last: march(122), price, cancellation: [step] }
  RateSheet { rates: [flex] }
}

// Each fee that a line states, and when it starts.
pub fn terms(line: Line) -> List<Text> { line.terms.map(term => "{term.fee} from {term.from}") }

// The reservation that accepting a quote leaves, once it has been saved and read back.
pub fn saved(answer: Quote) -> Reservation {
  json.decode_strict<Reservation>(json.encode(answer.reservation))
}

// Books at 09:00 on March 1. Each later request takes the last one's quote, and saves its
// reservation and reads it back first.
pub fn book(stays: [Stay], sheet: RateSheet, choice: Name? = none, deposit: Amount = 200) -> Quote {
  quote.book(stays, deposit, sheet, at(1, "09:00"), choice)
}

pub fn change(
  answer: Quote,
  stays: [Stay],
  sheet: RateSheet,
  now: HotelTime = at(1, "09:00"),
  choice: Name? = none,
) -> Quote {
  quote.change(saved(answer), stays, sheet, now, choice)
}

pub fn cancel(answer: Quote, now: HotelTime) -> Quote { quote.cancel(saved(answer), now) }
pub fn no_show(answer: Quote, now: HotelTime) -> Quote { quote.no_show(saved(answer), now) }

// A reservation as a hotel might write it, with nothing to keep its parts in agreement.
pub data Supplied { nights: Nights, fees: Amount, deposit: SuppliedDeposit, history: List<Event> }
pub data SuppliedDeposit { paid: Amount, applied: Amount, forfeited: Amount, refunded: Amount }

pub Supplied is Json
pub SuppliedDeposit is Json

pub fn Supplied.from(booking: Reservation) -> Supplied {
  json.decode_strict<Supplied>(json.encode(booking))
}

pub fn Supplied.read(self) -> Reservation { json.decode_strict<Reservation>(json.encode(self)) }
