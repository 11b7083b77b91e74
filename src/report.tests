// These draw each figure by itself, so that no row can pass by printing another's.
import json
import ./deposit { Deposit }
import ./helpers { SuppliedDeposit, at, stay, usual_sheet }
import ./money { Amount }
import ./rates { Name }

fn any_quote() -> Quote { quote.book([stay(10, 11)], 0, usual_sheet(), at(1)) }

// The rows of each part of the report, with one space between words.
fn sections(answer: Quote) -> List<List<Text>> {
  report(answer)
    .split_text("\n\n")
    .map(section => section.lines().map(line => line.words().list().join(" ")))
}

data Totals {
  price: Amount,
  earlier_fees: Amount,
  fee: Amount,
  total: Money,
  difference: Money,
  refund: Amount,
  balance_due: Money,
}

test "each row of the totals has the quote's own figure" (
  totals: Totals,
  applied: Price,
  forfeited: Price,
  refunded: Price,
) {
  Totals { price, earlier_fees, fee, total, difference, refund, balance_due } = totals
  paid = applied + forfeited + refunded
  deposit =
    json.decode<Deposit>(json.encode(SuppliedDeposit { paid, applied, forfeited, refunded }))
  answer = Quote {
    ..any_quote(),
    price,
    earlier_fees,
    fee,
    total,
    difference,
    deposit,
    refund,
    balance_due,
  }

  expect sections(answer)[1..] == [
    [
      "Nights {price}",
      "Earlier fees {earlier_fees}",
      "Fee charged now {fee}",
      "Total {total}",
      if difference > 0 { "Difference +{difference}" } else { "Difference {difference}" },
    ],
    [
      "Deposit paid {paid}",
      "applied {applied}",
      "forfeited {forfeited}",
      "refunded {refunded}",
      "Refund due now {refund}",
      "Balance due {balance_due}",
    ],
  ]
}

test "each night's row has its own line's figures" (drawn: List<Line>) {
  var lines = List<Line>(), expected: List<Text> = ["Night Outcome Rate Was Now Cost to cancel"]
  for i, line in drawn {
    free_by: Name? = line.free_by.map(_ => "Offer{i}")
    missed_rate: Name? = line.missed_rate.map(_ => "Flex")
    lines.push(Line { ..line, rate: "Rate{i}", free_by, missed_rate })
    rate = if line.free_by is none { "Rate{i}" } else { "Rate{i}, free by Offer{i}" }
    was = if line.old_price is some(price) { "{price}" } else { "-" }
    now = if line.price is some(price) { "{price}" } else { "-" }
    var terms = line.terms.map(term => "{term.fee} from {term.from}")
    if line.terms.first() is some(first) { terms[0] = "{first.fee} now" } else { terms.push("-") }
    expected.push("{line.date} {line.outcome.name} {rate} {was} {now} {terms.join(", ")}")
  }

  missed = drawn.filter(line => line.missed_rate is not none).map(line => "{line.date}")
  if not missed.is_empty() {
    expected.push("Not at the rate named \"Flex\": {missed.join(", ")}")
  }

  expect sections(Quote { ..any_quote(), lines })[0] == expected
}

test "a missed name with a line break in it is still printed on one line" {
  var answer = any_quote()
  answer.lines[0].missed_rate = "Fl\nex"
  expect sections(answer)[0].size == 3 and sections(answer)[0][2].ends_with(`ex": 2027-03-10`)
}

test "each offer's row has its own counts, and says what became of it" {
  offers: List<OfferResult> = [
    OfferResult { name: "A", old_free_nights: 2, free_nights: 0, is_lost: true },
    OfferResult { name: "B", old_free_nights: 3, free_nights: 1, is_lost: true },
    OfferResult { name: "C", old_free_nights: 4, free_nights: 4, is_lost: false },
    OfferResult { name: "D", old_free_nights: 0, free_nights: 5, is_lost: false },
  ]
  expect sections(Quote { ..any_quote(), offers })[1] == [
    "Offer A: lost (0 free nights, was 2)",
    "Offer B: partly lost (1 free night, was 3)",
    "Offer C: kept (4 free nights, was 4)",
    "Offer D: earned (5 free nights, was 0)",
  ]
}
