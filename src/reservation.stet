// A reservation, and what can be done: booking, changing, canceling and recording a no-show.
//
// Each returns a new Reservation and leaves the old one alone, so a caller gets a quote by looking
// at the result, and accepts it by keeping the result.
//
// Each claims what one call returns. The rules that follow from those claims, such as those that
// span several calls, are proved in promises/.
part consistency, refusals, result_lemmas, results
part promises/fees, promises/first_nights, promises/leaving_early, promises/offers, promises/rates

import json { Json }
import time { Date }
import ./calendar {
  HotelTime, Overlap, Stay, are_apart, end_of, ended_stay_is_in_both, has_night, is_joining,
  is_night_of, join_stays, nights_of,
}
import ./deposit { Deposit }
import ./fees { carries_own_fee, carry_fees, differ_only_in_fees }
import ./first_nights {
  ChargesToCome, are_to_come, awaits_its_charge, charges_to_come, differ_only_in_first_night_steps,
  first_counted_has_the_charge, has_right_steps, keeps_started_steps, should_be_charged,
  stay_charges_a_paid_night, steps_are_still_right, update_first_night_steps,
}
import ./money { Amount, Money }
import ./nights {
  Night, Nights, fee_sum, min_fee_sum, price_sum, standings_in, total_fee, total_price,
}
import ./offers { Standing, given_by, is_fair_award, nights_needed, sold_with }
import ./rates { Name, RateSheet, is_same_but_for_count, is_same_but_for_count_and_start }
import ./repricing {
  NoRate, has_no_rate, has_right_memory, has_right_standings, is_rated_in, is_right_rate,
  naming_a_rate_is_never_cheaper, reprice, right_rate_is_not_withdrawn, standings_before,
  which_have_fees,
}
import ./request { Request }

pub type Reservation {
  pub readonly nights: Nights,
  pub readonly fees: Amount,  // all that have been charged
  pub readonly deposit: Deposit,
  pub readonly history: List<Event>,  // oldest first, beginning with the booking
} where history.size > 0, "`history` has to begin with the booking"
  // A hotel may supply the reservation, so these are also tested as it's read. They have no
  // messages, since with one, Stet can't compare this type with the copy in saved/.
  claim is_in_order(@history)
  claim has_nights_of(@nights, @history[@history.size - 1])
  claim has_long_enough_stays(@nights, @history[@history.size - 1])
  claim @fees == @history.sum(event => event.fee)
  claim price_sum(@nights) + @fees == @history.sum(event => event.difference)
  claim @deposit.refunded == @history.sum(event => event.refund)
  // The deposit has paid the fees first, and then no more than the price of the nights.
  claim @deposit.forfeited == min(@fees, @deposit.paid - @deposit.refunded)
  claim @deposit.applied <= price_sum(@nights)

pub type Action = booked | changed | canceled | no_show

pub data Event {
  at: HotelTime,
  action: Action,
  stays: List<Stay>,  // what was left afterward
  difference: Money,  // in the total, which includes the fee
  fee: Amount,
  refund: Amount,
}

pub Reservation is Json { is_saved = true }

pub fn Reservation.latest(self) -> read Event { @history[@history.size - 1] }

// What the guest pays in all, if nothing else changes.
pub fn Reservation.total(self) -> Money { total_price(@nights) + @fees }

// What the deposit leaves to pay.
pub fn Reservation.balance_due(self) -> Money { @total() - @deposit.applied - @deposit.forfeited }

// What the guest pays in all by canceling: the fees so far, the nights that have passed, and the
// fee for each other night.
pub fn Reservation.cost_to_cancel(self, now: HotelTime) -> Money { total_fee(@nights, now) + @fees }

pub fn book(
  stays: [Stay],
  deposit: Amount,
  sheet: RateSheet,
  now: HotelTime,
  choice: Name? = none,
) -> Reservation fails Refusal {
  claim if succeeds {
    result.deposit.paid == deposit and result.latest().refund == result.deposit.refunded
  }

  claim if succeeds { result.history.size == 1 and result.latest().at == now }
  claim if succeeds {
    result.fees == 0 and every _, night in result.nights { night.min_fee == 0 }
  }

  claim if succeeds {
    result.has_just(stays) and result.is_rated(Nights(), sheet, choice)
  }

  claim if succeeds { result.remembers_rates(Nights(), sheet) }
  claim if succeeds { result.has_fair_free_nights(Nights(), sheet, now) }
  claim if succeeds {
    result.has_right_first_nights(Nights(), ChargesToCome(), now)
  }

  claim if succeeds { is_sound_request(stays, Nights(), now) }
  claim if fails Refusal(reason) {
    is_true_of_request(reason, stays, Nights(), sheet, now, choice)
  }

  wanted = check_stays(stays)
  request = Request { booked: Nights(), to_come: ChargesToCome(), sheet, now, choice }
  nights = price_nights(wanted, request)
  proof priced_is_sound(nights, wanted, Nights(), sheet, now)
  price = total_price(nights)
  settled = Deposit(deposit).settle(0, price)
  event = Event {
    at: now,
    action: :booked,
    stays: wanted,
    difference: price,
    fee: 0,
    refund: settled.refunded,
  }

  Reservation { nights, fees: 0, deposit: settled, history: [event] }
}

// `stays` is all that the guest now wants, including any nights that have passed. So this one call
// shortens, extends, moves and splits.
pub fn Reservation.change(
  self,
  stays: [Stay],
  sheet: RateSheet,
  now: HotelTime,
  choice: Name? = none,
) -> Reservation fails Refusal {
  claim if succeeds {
    result.has_just(stays) and result.is_rated(@nights, sheet, choice)
  }

  claim if succeeds { result.remembers_rates(@nights, sheet) }
  claim if succeeds { result.has_fair_free_nights(@nights, sheet, now) }
  claim if succeeds {
    result.has_right_first_nights(@nights, @charges_to_come(now), now)
  }

  claim if succeeds { @is_open(now) and is_sound_request(stays, @nights, now) }
  claim if fails Refusal(reason) {
    @is_closed_by(reason, now) or is_true_of_request(reason, stays, @nights, sheet, now, choice)
  }

  claim if succeeds { result.follows(self, :changed, now) }

  // Every cent that canceling would have cost is either charged or carried.
  claim if succeeds {
    result.fees + min_fee_sum(result.nights) == @fees + fee_sum(@nights, now)
  }

  claim if succeeds { result.fees >= @fees }
  claim if succeeds {
    every date, night in result.nights { carries_own_fee(@nights, date, night, now) }
  }

  // Leaving early costs what canceling would, or the new price of the nights that were had if
  // that's more.
  claim if succeeds and every stay in stays { stay.departure <= now.date } {
    result.fees + price_sum(result.nights)
      == @fees + max(fee_sum(@nights, now), price_sum(result.nights))
  }

  @check_open(now)
  wanted = check_stays(stays)
  request = Request { booked: @nights, to_come: @charges_to_come(now), sheet, now, choice }
  var nights = price_nights(wanted, request)
  spec priced = nights
  prove if (every stay in stays { stay.departure <= now.date }) {
    every date, _ in priced { @nights.has(date) and date < now.date }
  }

  fee = carry_fees(@nights, edit nights, now)
  proof still_priced(nights, priced, wanted, @nights, sheet, now, choice)
  proof fees_change_no_step(nights, priced, wanted, @nights, request.to_come, now)
  proof priced_is_sound(nights, wanted, @nights, sheet, now)
  @after(:changed, now, wanted, nights, fee)
}

// Gives up every night that hasn't passed. In the middle of a stay that would leave a shorter one,
// which may need other rates, so it has to be done by `change`.
pub fn Reservation.cancel(self, now: HotelTime) -> Reservation fails Refusal {
  claim if succeeds {
    result.total() == @cost_to_cancel(now) and result.follows(self, :canceled, now)
  }

  claim if succeeds { result.has_nights_before(now.date, @nights) }
  claim if succeeds {
    @is_open(now) and @has_nights_left(now) and not @is_mid_stay(now.date)
  }

  claim if fails Refusal(reason) {
    @is_closed_by(reason, now)
      or reason == :nothing_to_cancel and not @has_nights_left(now)
      or reason == :stay_under_way and @is_mid_stay(now.date)
  }

  @check_open(now)
  if @nights.all((date, _) => date < now.date) { fail :nothing_to_cancel }
  if @is_under_way(now.date) { fail :stay_under_way }
  @close(:canceled, now, now)
}

// The guest didn't come for the stay that began yesterday. Gives up that stay and any later ones,
// as canceling at the last moment of its arrival day would have.
pub fn Reservation.no_show(self, now: HotelTime) -> Reservation fails Refusal {
  claim if succeeds { result.follows(self, :no_show, now) }
  claim if succeeds { result.latest().refund == 0 or result.is_paid() }
  claim if succeeds {
    now.date.plus_days(-1) is some(arrival)
      and @is_open(end_of(arrival))
      and @is_arrival(arrival)
      and result.total() == @cost_to_cancel(end_of(arrival))
      and result.has_nights_before(arrival, @nights)
  }

  claim if fails Refusal(reason) {
    @is_closed_by(reason, now)
      or reason == :no_arrival_yesterday
        and not (now.date.plus_days(-1) is some(yesterday) and @is_arrival(yesterday))
      or reason == :changed_after_arrival(@latest().at) and @latest().at.date >= now.date
  }

  @check_open(now)
  arrival = now.date.plus_days(-1) else fail :no_arrival_yesterday
  if not @nights.has(arrival) or @is_under_way(arrival) { fail :no_arrival_yesterday }
  if @latest().at.date > arrival { fail :changed_after_arrival(@latest().at) }
  @close(:no_show, now, end_of(arrival))
}

// Gives up the nights that hadn't passed at `as_of`, for their fees at that time.
fn Reservation.close(self, action: Action, now: HotelTime, as_of: HotelTime) -> Reservation
    fails Refusal {
  proved require @is_open(now) and as_of <= now and not @is_mid_stay(as_of.date)
  proved require action == :canceled and as_of == now
    or action == :no_show
      and time.days_between(as_of.date, now.date) == 1
      and @nights.has(as_of.date)
      and @latest().at.date < now.date

  claim if succeeds { result.total() == @cost_to_cancel(as_of) }
  claim if succeeds { result.follows(self, action, now) }
  claim if succeeds { result.has_nights_before(as_of.date, @nights) }
  claim if succeeds { result.latest().refund == 0 or result.is_paid() }
  claim if fails Refusal(reason) { reason == :too_large and @is_closed_by(reason, now) }

  // A reservation that has nights has stays, and they don't overlap, so this refuses nothing.
  prove join_stays(@latest().stays) succeeds and @latest().stays.size > 0
  joined = check_stays(@latest().stays)
  stays = joined.filter(stay => stay.departure <= as_of.date)
  nights = @nights.filter((date, _) => date < as_of.date)
  proof past_is_sound(@nights, joined, nights, stays, as_of.date)
  proof waiting_never_lowers_fees(@nights, as_of, now)
  @after(action, now, stays, nights, total_fee(@nights, as_of) - total_price(nights))
}

fn Reservation.is_under_way(self, today: Date) -> Bool {
  claim result == @is_mid_stay(today)

  @nights.has(today) and today.plus_days(-1) is some(yesterday) and @nights.has(yesterday)
}

fn Reservation.charges_to_come(self, now: HotelTime) -> ChargesToCome {
  claim join_stays(@latest().stays) returns had and are_to_come(result, had, @nights, now)

  stays = join_stays(@latest().stays) catch _ { panic("a reservation's stays don't overlap") }
  charges_to_come(@nights, stays, now)
}

// Fees rise with time, so a backdated request could shed them.
fn Reservation.check_open(self, now: HotelTime) fails Refusal {
  if @latest().action == :canceled { fail :already_canceled }
  if @latest().action == :no_show { fail :already_no_show }
  if now < @latest().at { fail :before_last_change(@latest().at) }
}

fn check_stays(stays: [Stay]) -> List<Stay> fails Refusal {
  claim if succeeds { result.size > 0 }

  if stays.is_empty() { fail :no_nights }
  join_stays(stays) catch Overlap { night } { fail Refusal.overlap(night) }
}

fn price_nights(stays: [Stay], request: Request) -> Nights fails Refusal {
  spec booked = request.booked
  spec to_come = request.to_come
  spec sheet = request.sheet
  spec now = request.now
  spec choice = request.choice

  proved require are_apart(stays) and every _, from in to_come { now < from }
  claim if succeeds { is_priced(result, stays, booked, sheet, now, choice) }
  claim if succeeds { all_steps_are_right(result, stays, booked, to_come, now) }
  claim if succeeds {
    every _, night in result { night.min_fee == 0 }
  }

  check_past_is_kept(request.booked, stays, request.now.date)
  var nights = reprice(stays, request) catch NoRate { night, stay_length } {
    if request.choice is some(name) and not request.booked.has(night) {
      fail Refusal.no_named_rate(name, night, stay_length)
    }

    fail Refusal.no_rate(night, stay_length)
  }

  spec priced = nights
  update_first_night_steps(edit nights, stays, request)
  proof still_priced(nights, priced, stays, booked, sheet, now, choice)
  nights
}

fn check_past_is_kept(booked: Nights, stays: [Stay], today: Date) fails Refusal {
  claim if succeeds {
    every date: Date { not alters_past(date, stays, booked, today) }
  }

  claim if fails Refusal(reason) {
    reason is :night_has_passed(night) and alters_past(night, stays, booked, today)
  }

  had = Set.of(booked.keys().filter(date => date < today))
  wanted = Set.of(nights_of(stays).filter(date => date < today))
  prove every date: Date { had.has(date) == (date < today and booked.has(date)) }
  prove every date: Date {
    wanted.has(date) == (date < today and has_night(stays, date))
  }

  altered = had.difference(wanted).union(wanted.difference(had))
  prove every date: Date { altered.has(date) == alters_past(date, stays, booked, today) }
  if altered.keys().min() is some(night) { fail :night_has_passed(night) }
}

fn Reservation.after(
  self,
  action: Action,
  now: HotelTime,
  take stays: List<Stay>,
  take nights: Nights,
  fee: Amount,
) -> Reservation fails Refusal {
  proved require @is_open(now) and action != :booked
  proved require are_apart(stays) and is_just(nights, stays)
  proved require every stay in stays { is_long_enough(stay, nights) }
  proved require may_leave(action, now.date, nights, stays)
  proved require action != :no_show or @latest().at.date < now.date

  claim if fails Refusal(reason) {
    reason == :too_large and @fees + fee > 40_000_000_000_000_000
  }

  fees = Amount.of(@fees + fee) else fail :too_large
  price = total_price(nights)
  deposit = @deposit.settle(fees, price)
  difference = price + fees - @total()
  event = Event {
    at: now,
    action,
    stays,
    difference,
    fee,
    refund: deposit.refunded - @deposit.refunded,
  }

  Reservation { nights, fees, deposit, history: @history + [event] }
}
