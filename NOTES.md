# Notes

## Open questions
- Should a free night in front bring a first-night charge forward? A night that's added in front can be
  the free one, and the charge then stays on a kept night, whose deadline doesn't move. If that's after the
  new arrival day, a no-show doesn't pay it. Take 150.00 a night, "4 for 3", 10% from booking and the first
  night from 18:00 on the arrival day. A no-show for 03-11/03-14 costs 180.00, but 45.00 if 03-10 is added.

## Rules that must always hold
1. A night that I keep keeps its booked rate and deadlines, unless my stay is now too short for that
   rate. Once one of its steps has started, that goes on applying, or not applying, as it did. The one
   exception is a step that takes on a first-night charge that my stay still had to come.
2. Moving my dates and then canceling, or not showing up, never costs less than canceling at the moment
   of the move, and nor does any other series of changes. Once my stay is under way, no series costs
   less than the nights I've had plus the fees for the rest, and moving the rest never costs less than
   leaving early, unless I choose a dearer rate to leave at.
3. Every cent of my deposit is applied, forfeited or refunded, and none is counted twice.
4. Canceling a night never costs me more than its price.
5. Nobody keeps a long-stay rate or a free night on a stay that's too short for it.
6. A quote changes nothing, and its nights and its fee add up to the difference that it states.
7. I get every night that I ask for, and no other.
8. The terms that a quote states for a night are what canceling it will cost.
9. A reservation agrees with itself, and one that doesn't is never quoted.
10. If the hotel had a rate for my shorter stay when it sold me the nights, shortening is never refused
    for want of a rate.
11. If I give up some nights and the rest keep their rates and prices, canceling the rest at that moment
    costs me in all just what canceling everything would have.
12. A no-show costs me just what canceling at the end of my arrival day would have.
13. If I name a rate, every night that I add is at that rate, or I'm refused and told why. Every night
    that's repriced gets it too, or the quote tells me that it didn't.
14. If every rate charges the first night, changing my dates before that charge starts never leaves me
    without one.
15. A night that I already owe on is never made free while another night of that stay and offer could be.

## Other rules
- Stays that touch are one stay. Each part of a split has to meet minimum stays and offers by itself.
- New nights count toward a booked rate's minimum stay.
- A kept night doesn't get a lower price when rates fall, or when a longer stay would qualify for one.
- If rates tie, the first listed is taken. Cancellation terms play no part in the choice.
- A chosen name isn't trimmed. It isn't looked up unless a night is added or repriced, so a change that
  only drops nights is accepted even if the name is on no sheet.
- A choice reaches repriced nights that have passed. So a guest who leaves early and names a dearer rate
  pays more, for nights that can no longer be canceled.
- A repriced night with no open rate of the chosen name tries only the cheapest of that name that it
  remembers and its stay allows. A length of stay that has no rate today doesn't count against that one.
- A night that's added at a chosen rate remembers the shorter stays' rates of every name.
- If several nights can't be priced, the refusal is for the earliest, whether it's added or repriced.
- A night that loses its rate takes today's even if one that it remembers is cheaper. Being repriced
  adds nothing to what it remembers, and a night that's dropped and added again starts afresh.
- A new or repriced night's deadlines count from its stay's arrival. A kept night's don't move, unless
  it takes on a first-night charge.
- A fee starts on the stroke of its deadline. It's the highest percentage of the started steps that
  apply to the night, rounded down to a cent, or the night's carried fee if that's more.
- A step with `nights`, a first-night step, applies only to a night among the first so many paid nights
  of its stay. Every night above 0.00 counts, whatever its rate, and even if it has passed.
- A remembered step without `at` starts at midnight, on the hotel's word. One with `at` and no
  `days_before`, which a sheet can't have, is still read, and applies from the moment that it's sold.
- Each stay's nights are counted at booking and at every change. Kept nights that a started first-night
  step applies to come first, and otherwise the count is by date. A repriced night is counted afresh.
- A kept night that becomes free isn't counted, even if a started first-night step still applies to it.
- A first-night step with no `days_before` starts as its night is sold, so it's never counted again,
  though it can take on a charge that's still to come.
- A stay's first-night charges are the first-night steps above 0% that apply to its nights. A carried fee
  isn't one. A step that takes on a charge keeps its own percentage, and keeps its new start even if it's
  later counted out.
- A kept night's step that hasn't started is counted again even if the guest has just paid for a night
  in front of it, whose deadline was earlier.
- A night has passed at the midnight that ends its date. It's then owed in full, and can't be added or
  dropped. The one exception is the night that a no-show missed, which is dropped for its fee.
- A no-show is accepted at any time of the day after an arrival, unless the reservation was changed
  after the arrival day, even by a change that altered nothing. It gives up that stay and any later ones.
  The arrival day ends at 23:59:59.999, so a deadline at the midnight after it isn't charged.
- Leaving early is a change and not a cancellation, so a stay can't be canceled halfway, and nights
  that have passed can be repriced on the day that the guest leaves. So leaving at once needn't be the
  cheapest way to leave, though no way escapes a fee. Rates may fall, and if those nights have two
  offers but room for only one free night, a change just before leaving can swap which is free.
- A night's price plays no part in which is made free. If more nth nights could be than have been earned,
  the latest go first. If several offers compete for a stay's spare nights, README.md's order runs across
  them all, so one offer's nth night with no fee goes before another's other nights.
- A night takes the first listed offer that covers it when it's added, and keeps that even if it's
  repriced or the offer is withdrawn. Only nights that have the offer earn a new free night.
- A free night stays free while its stay has `nth` nights for it. If there aren't enough, the latest
  is lost first, and goes back to its rate's price. If the free night is dropped and the stay still
  earns one, another becomes free.
- Once a free night is given, any nights of the stay count toward keeping it, even those outside the
  offer's dates.
- A move inside the penalty period carries its fee onto the new nights, and is free if they're worth at
  least as much as the old. If they're worth 60% as much, 60% is carried and the rest is charged at once.
- Fee that's carried onto new nights goes first to those that a first-night step applies to, started or
  not, earliest first, each up to the most that those steps can cost it. The rest is shared in proportion
  to what's left of each new night's price.
- When a lost rate or free night raises the price, the guest pays the greater of the fee and the rise,
  and not both. The fee is carried onto the rise, cent for cent.
- If a change gives up nights with different terms, its new nights replace those with the highest
  percentage due first. The others are charged as their own terms state.
- A night that gets cheaper gives up only the fall in its price. If it's then cheaper than its fee, the
  excess is treated as a dropped night's fee.
- If a night with a fee has to be the free one, what no other night can carry of that fee is charged. So
  a guest who only extends can be charged a fee, and if the night has passed, that's its whole price.
- A fee that has been charged is never given back, even if the night is added again.
- The deposit pays fees first and then nights. Any more is refunded at once, even at booking.
- A request is refused if it's dated before the last one, if its stays overlap, or if the reservation
  has been closed by a cancellation or a no-show. The caller has to pass the latest reservation.
- A supplied reservation has to agree with itself, so it can't have a waived condition or only part of
  its history. To waive a minimum stay, lower that night's `min_stay`.
- A supplied reservation's latest stays may touch, or be in any order. Its earlier stays aren't checked.
- Whether a supplied night's first-night step applies is taken on the hotel's word, until it's counted
  again.
- Amounts have two decimal places. So that totals can't overflow, a night costs at most ten billion.
