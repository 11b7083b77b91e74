// The cancellation terms that a quote states for a night.
part of nights

// Canceling costs `fee` from this time until the next Term's.
pub data Term { from: HotelTime, fee: Price }

pub Term is Json

// The fee that a guest reads from these terms for this time.
pub spec fn stated_fee(terms: [Term], time: HotelTime) -> Price? {
  terms.last_where(term => term.from <= time)?.fee
}

// The terms begin now, each is a later and higher fee than the last, and for every time from now on
// they state just what canceling then costs.
pub spec fn Night.is_stated_by(self, terms: [Term], date: Date, now: HotelTime) -> Bool {
  are_rising(terms, now) and every later: HotelTime {
    if now <= later { stated_fee(terms, later) == @fee(date, later) }
  }
}

spec fn are_rising(terms: [Term], now: HotelTime) -> Bool {
  terms.size > 0 and terms[0].from == now and every j in 0..terms.size {
    every i in 0..j {
      terms[i].from < terms[j].from and terms[i].fee < terms[j].fee
    }
  }
}

// The fee now, and then each rise in it.
pub fn Night.terms(self, date: Date, now: HotelTime) -> List<Term> {
  claim @is_stated_by(result, date, now)

  times = @turning_points(date).sorted()
  var terms: List<Term> = [Term { from: now, fee: @fee(date, now) }]
  for done, from in times {
    invariant are_rising(terms, now)
    invariant every term in terms { term.fee == @fee(date, term.from) }
    invariant terms.size == 1 or done > 0 and terms[terms.size - 1].from <= times[done - 1]
    invariant every point in times[..done] {
      any term in terms {
        (term.from <= point or term.from == now) and term.fee >= @fee(date, point)
      }
    }

    fee = @fee(date, from)

    // Fees never fall, so a time that isn't after the last term's adds no term.
    prove if from <= terms[terms.size - 1].from { fee <= terms[terms.size - 1].fee }

    if fee > terms[terms.size - 1].fee { terms.push(Term { from, fee }) }
  }

  prove every later: HotelTime {
    if now <= later { stated_fee(terms, later) == @fee(date, later) }
  } by {
    states_fee(self, date, terms, times, now, later)
  }

  terms
}

// The times at which the fee may rise: its deadlines, and the midnight that ends the night's date.
fn Night.turning_points(self, date: Date) -> List<HotelTime> {
  claim @rises_only_at(result, date)

  var times = @rate.deadlines.filter_map(deadline => deadline.from)
  if date.plus_days(1) is some(next_day) {
    times.push(HotelTime { date: next_day, time: midnight })
  }

  times
}

spec fn Night.rises_only_at(self, times: [HotelTime], date: Date) -> Bool {
  (every deadline in @rate.deadlines {
    if deadline.from is some(from) { times.has(from) }
  })
    and (if date.plus_days(1) is some(next_day) {
      times.has(HotelTime { date: next_day, time: midnight })
    })
}

proof fn states_fee(
  night: Night,
  date: Date,
  terms: [Term],
  times: [HotelTime],
  now: HotelTime,
  later: HotelTime,
) {
  require now <= later and are_rising(terms, now) and night.rises_only_at(times, date)
  require every term in terms { term.fee == night.fee(date, term.from) }
  require every point in times {
    any term in terms {
      (term.from <= point or term.from == now) and term.fee >= night.fee(date, point)
    }
  }

  claim stated_fee(terms, later) == night.fee(date, later)

  fee_rose_at_a_turning_point(night, date, times, now, later)
}

proof fn fee_rose_at_a_turning_point(
  night: Night,
  date: Date,
  times: [HotelTime],
  now: HotelTime,
  later: HotelTime,
) {
  require night.rises_only_at(times, date)

  claim night.fee(date, later) <= night.fee(date, now) or any point in times {
    point <= later and night.fee(date, later) <= night.fee(date, point)
  }

  if date < later.date {
    prove date.plus_days(1) is some(next_day) and date < next_day <= later.date
  } else if night.rate.deadlines.first_where(
    deadline => is_due(deadline, later)
      and percent_of(night.price(), deadline.percent) == night.fee(date, later)
  ) is some(deadline) {
    // The deadline that sets the later fee is the turning point.
    prove night.fee(date, later) <= night.fee(date, deadline.from else now)
  }
}
