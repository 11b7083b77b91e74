// What a quote tells the guest is true of the reservation that comes with it.
part of quote

// `old_nights` and `old_fees` are those of the reservation before the request.
spec fn Quote.is_true(self, old_nights: Nights, old_fees: Amount, now: HotelTime) -> Bool {
  are_true(@lines, old_nights, @reservation.nights, now)
    and @adds_up()
    and @price == price_sum(@reservation.nights)
    and @earlier_fees == old_fees
    and @earlier_fees + @fee == @reservation.fees
    and @total == price_sum(old_nights) + old_fees + @difference
    and @deposit == @reservation.deposit
    and @refund == @reservation.latest().refund
}

// If I name a rate, each night that's added or repriced gets it, or I'm told. No other line says
// so.
spec fn Quote.tells_of_misses(self, choice: Name?) -> Bool {
  every line in @lines { line.tells_of_miss(choice) }
}

spec fn Line.tells_of_miss(self, choice: Name?) -> Bool {
  if @outcome == :kept or @outcome == :dropped or choice == @rate {
    @missed_rate is none
  } else {
    @missed_rate == choice
  }
}

// The sums that a guest can do from the quote alone.
spec fn Quote.adds_up(self) -> Bool {
  @price == @lines.sum(line => line.price else 0)
    and @difference == @price - @lines.sum(line => line.old_price else 0) + @fee
    and @total == @price + @earlier_fees + @fee
    and @balance_due == @total - (@deposit.paid - @deposit.refunded)
    and @balance_due >= 0
    // Nothing is refunded while anything is owed.
    and (@refund == 0 or @balance_due == 0)
}

// There's one line for each night that was or is booked, in order, and each is true.
spec fn are_true(lines: [Line], before: Nights, after: Nights, now: HotelTime) -> Bool {
  are_in_order(lines)
    and (every date: Date {
      has_line(lines, date) == (before.has(date) or after.has(date))
    })
    and every line in lines {
      line.is_true(before.get(line.date), after.get(line.date), now)
    }
}

spec fn are_in_order(lines: [Line]) -> Bool {
  every j in 0..lines.size {
    every i in 0..j { lines[i].date < lines[j].date }
  }
}

spec fn has_line(lines: [Line], date: Date) -> Bool {
  any line in lines { line.date == date }
}

spec fn Line.is_true(self, before: Night?, after: Night?, now: HotelTime) -> Bool {
  if @old_price != before?.price() or @price != after?.price() { return false }
  night = after
    else return @outcome == :dropped
      and @rate == before?.rate.name
      and @free_by is none
      and @terms.size == 0

  @rate == night.rate.name
    and (@outcome == :added) == (before is none)
    and (@outcome == :kept)
      == (before is some(was) and is_same_but_for_count_and_start(was.rate, night.rate))
    and @outcome != :dropped
    and @free_by == (if night.is_free() { night.standing?.offer.name } else { none })
    and night.is_stated_by(@terms, @date, now)
}

// At any time after a quote, the fees that its terms state add up to what canceling then costs.
pub proof fn stated_terms_add_up(
  answer: Quote,
  old_nights: Nights,
  old_fees: Amount,
  now: HotelTime,
  later: HotelTime,
) {
  require answer.is_true(old_nights, old_fees, now) and now <= later

  claim if answer.reservation.cost_to_cancel(later) returns cost {
    cost
      == answer.earlier_fees
        + answer.fee
        + answer.lines.sum(line => stated_fee(line.terms, later) else 0)
  }

  sum_by_lines(
    answer.lines,
    SpecMap.of(answer.reservation.nights),
    line => (stated_fee(line.terms, later) else 0).units,
    (date, night) => night.fee(date, later).units,
  )
}

// Adding up a figure of each line gives the same as adding it up over the nights.
proof fn sum_by_lines(
  lines: [Line],
  nights: SpecMap<Date, Night>,
  of_line: fn(Line) -> Int,
  of_night: fn(Date, Night) -> Int,
) {
  require are_in_order(lines)
  require every date: Date {
    if nights.has(date) { has_line(lines, date) }
  }

  require every line in lines {
    of_line(line)
      == if nights.get(line.date) is some(night) { of_night(line.date, night) } else { 0 }
  }

  claim lines.sum(of_line) == nights.entry_list().sum(entry => of_night(entry.key, entry.value))

  if lines.last() is some(last) {
    sum_by_lines(lines[..lines.size - 1], nights.without(last.date), of_line, of_night)
  }
}
