// Lays out a quote for a person to read.
import printf
import unicode
import ./money { Money, Price }
import ./nights { Term }
import ./quote { Line, OfferResult, Quote }

pub fn report(quote: Quote) -> Text {
  var sections: List<Text> = [nights_table(quote.lines) + missed_rate_line(quote.lines)]
  if not quote.offers.is_empty() { sections.push(quote.offers.map(offer_line).join("")) }
  sections.push(totals_table(quote))
  sections.join("\n")
}

fn nights_table(lines: [Line]) -> Text {
  var rows: List<List<Text>> = [["Night", "Outcome", "Rate", "Was", "Now", "Cost to cancel"]]
  for line in lines {
    rate = if line.free_by is some(offer) { "{line.rate}, free by {offer}" } else { line.rate }
    rows.push([
      "{line.date}",
      line.outcome.name,
      rate,
      price_cell(line.old_price),
      price_cell(line.price),
      terms_cell(line.terms),
    ])
  }

  unicode.format_table(rows, [:left, :left, :left, :right, :right])
}

// A request names at most one rate, so all the nights that missed it share a line.
fn missed_rate_line(lines: [Line]) -> Text {
  name = lines.first_where(line => line.missed_rate is not none)?.missed_rate else return ""
  dates = lines.filter_map(line => line.missed_rate.map(_ => "{line.date}"))
  "Not at the rate named \"{printf.replace_control_chars(name)}\": {dates.join(", ")}\n"
}

fn price_cell(price: Price?) -> Text { price.map(known => "{known}") else "-" }

fn terms_cell(terms: [Term]) -> Text {
  first = terms.first() else return "-"
  var cell = "{first.fee} now"
  for term in terms[1..] { cell.add(", {term.fee} from {term.from}") }
  cell
}

fn offer_line(offer: OfferResult) -> Text {
  verdict = if offer.is_lost {
    if offer.free_nights == 0 { "lost" } else { "partly lost" }
  } else if offer.free_nights > offer.old_free_nights {
    "earned"
  } else {
    "kept"
  }

  count = offer.free_nights.with_noun("free night", "free nights")
  "Offer {printf.replace_control_chars(offer.name)}: {verdict} ({count}, was {offer.old_free_nights})\n"
}

fn totals_table(quote: Quote) -> Text {
  rows: List<List<Text>> = [
    row("Nights", quote.price),
    row("Earlier fees", quote.earlier_fees),
    row("Fee charged now", quote.fee),
    row("Total", quote.total),
    ["Difference", "{if quote.difference > 0 { "+" } else { "" }}{quote.difference}"],
    [],
    row("Deposit paid", quote.deposit.paid),
    row("  applied", quote.deposit.applied),
    row("  forfeited", quote.deposit.forfeited),
    row("  refunded", quote.deposit.refunded),
    row("Refund due now", quote.refund),
    row("Balance due", quote.balance_due),
  ]
  unicode.format_table(rows, [:left, :right])
}

fn row(label: Str, amount: Money) -> List<Text> { [label, "{amount}"] }
