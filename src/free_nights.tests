// Which night an offer makes free. Each reservation is saved and read back between requests.
import ./cancellation { Penalty }
import ./helpers { at, book, change, four_for_three, march, rate, stay }
import ./money { Price }
import ./quote { Quote }
import ./rates { Rate, RateSheet }

// A night is 100 up to March 11, and 300 on the 12th and 13th.
fn low_and_high(cancellation: List<Penalty>) -> RateSheet {
  low = Rate { name: "Low", first: march(1), last: march(11), price: 100, cancellation }
  high = Rate { name: "High", first: march(12), last: march(13), price: 300, cancellation }
  RateSheet { rates: [low, high], offers: [four_for_three()] }
}

fn non_refundable() -> RateSheet { low_and_high([Penalty { percent: 100 }]) }

fn quoted_prices(answer: Quote) -> List<Price> { answer.lines.filter_map(line => line.price) }

test "adding a night and dropping it again doesn't charge twice for another" {
  sheet = non_refundable()
  var answer = book([stay(10, 13)], sheet)
  expect answer.total == 500
  for _ in 0..2 {
    answer = change(answer, [stay(9, 13)], sheet)
    expect quoted_prices(answer) == [0, 100, 100, 300] and (answer.fee, answer.total) == (0, 500)
    answer = change(answer, [stay(10, 13)], sheet)
    expect answer.total == 500
  }
}

test "if the nth night has a fee, the latest night without one is free" {
  sheet = non_refundable()
  extended = change(book([stay(10, 13)], sheet), [stay(8, 13)], sheet)
  expect quoted_prices(extended) == [100, 0, 100, 100, 300] and extended.total == 600
}

test "a booked nth night that costs nothing to cancel becomes free" {
  sheet = low_and_high([])
  extended = change(book([stay(10, 13)], sheet), [stay(9, 13)], sheet)
  expect quoted_prices(extended) == [100, 100, 100, 0] and extended.total == 300
}

test "if every night has a fee, the nth is free and still owes it" {
  sheet = RateSheet { rates: [rate("Flex", 150)], offers: [four_for_three()] }
  extended = change(book([stay(11, 15)], sheet), [stay(10, 15)], sheet)
  left = change(extended, [stay(10, 14)], sheet, at(14, "09:00"))
  expect quoted_prices(left) == [150, 150, 150, 0] and (left.fee, left.total) == (150, 600)
}
