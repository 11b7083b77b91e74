# Notes

## Open questions
None.

## Rules that must always hold
1. A night that I keep keeps its booked rate and deadlines, unless my stay is now too short for that
   rate.
2. Moving my dates and then canceling never costs less than canceling at the moment of the move, and
   nor does any other series of changes. Once my stay is under way, no series costs less than the
   nights I've had plus the fees for the rest, and moving the rest never costs less than leaving early.
3. Every cent of my deposit is applied, forfeited or refunded, and none is counted twice.
4. Canceling a night never costs me more than its price.
5. Nobody keeps a long-stay rate or a free night on a stay that's too short for it.
6. A quote changes nothing, and its nights and its fee add up to the difference that it states.
7. I get every night that I ask for, and no other.
8. The terms that a quote states for a night are what canceling it will cost.
9. A reservation agrees with itself, and one that doesn't is never quoted.
10. If the hotel had a rate for my shorter stay when it sold me the nights, shortening is never refused
    for want of a rate.

## Other rules
- Stays that touch are one stay. Each part of a split has to meet minimum stays and offers by itself.
- New nights count toward a booked rate's minimum stay.
- A kept night doesn't get a lower price when rates fall, or when a longer stay would qualify for one.
- If rates tie, the first listed is taken. Cancellation terms play no part in the choice.
- A night that loses its rate takes today's even if one that it remembers is cheaper. Being repriced
  adds nothing to what it remembers, and a night that's dropped and added again starts afresh.
- A new or repriced night's deadlines count from its stay's arrival. A kept night's don't move.
- A fee starts on the stroke of its deadline. It's the highest percentage that has been reached,
  rounded down to a cent, or the night's carried fee if that's more.
- A night has passed at the midnight that ends its date. It's then owed in full, and can't be added or
  dropped. So a no-show is recorded as a cancellation on the day of arrival.
- Leaving early is a change and not a cancellation, so a stay can't be canceled halfway, and nights
  that have passed can be repriced on the day that the guest leaves. So leaving at once needn't be the
  cheapest way to leave, though no way escapes a fee. Rates may fall, and if those nights have two
  offers but room for only one free night, a change just before leaving can swap which is free.
- The nth night is the free one, and not the cheapest.
- A night takes the first listed offer that covers it when it's added, and keeps that even if it's
  repriced or the offer is withdrawn. Only nights that have the offer earn a new free night.
- A free night stays free while its stay has `nth` nights for it. If there aren't enough, the latest
  is lost first, and goes back to its rate's price. If the free night is dropped and the stay still
  earns one, another becomes free.
- Once a free night is given, any nights of the stay count toward keeping it, even those outside the
  offer's dates.
- A move inside the penalty period carries its fee onto the new nights, and is free if they're worth at
  least as much as the old. If they're worth 60% as much, 60% is carried and the rest is charged at once.
- When a lost rate or free night raises the price, the guest pays the greater of the fee and the rise,
  and not both. The fee is carried onto the rise, cent for cent.
- If a change gives up nights with different terms, its new nights replace those with the highest
  percentage due first. The others are charged as their own terms state.
- A night that gets cheaper gives up only the fall in its price. If it's then cheaper than its fee, the
  excess is treated as a dropped night's fee.
- A booked night that becomes free still owes its fee, and what no other night can carry is charged. So
  a guest who only extends can be charged a fee, and if the night has passed, that's its whole price.
- A fee that has been charged is never given back, even if the night is added again.
- The deposit pays fees first and then nights. Any more is refunded at once, even at booking.
- A request is refused if it's dated before the last one, if its stays overlap, or if the reservation
  has been canceled. The caller has to pass the latest reservation.
- A supplied reservation has to agree with itself, so it can't have a waived condition or only part of
  its history. To waive a minimum stay, lower that night's `min_stay`.
- A supplied reservation's latest stays may touch, or be in any order. Its earlier stays aren't checked.
- Amounts have two decimal places. So that totals can't overflow, a night costs at most ten billion.
