# Notes

## Open questions
SPEC.md is a brief. These are the choices that most need the owner's eye.

1. **Is a move inside the penalty period free?** Yes, if the new nights are worth at least as much as
   the old. The fee isn't charged, but is carried onto the new nights. If they're worth only 60% as
   much, 60% of the fee is carried and the rest is charged at once. Otherwise a guest could dodge the
   fee for shortening by shifting the dates too.
2. **Does a guest who shortens pay both the fee and the higher price?** No, just the greater. When a
   lost rate or free night raises the price, the fee is carried onto that rise, cent for cent.
   Otherwise giving back a night that can't be refunded would be penalized twice. A guest can use that
   to shorten for less: three 100.00 nights with half due cost 200.00 if cut to one, but 150.00 if
   they're moved into a "4 for 3" and then cut to its free night. Charging both would stop it.
3. **Can a stay be canceled halfway?** No. Leaving early is a change, so that a guest can't keep a
   weekly rate for two nights. It can reprice nights that have passed.
4. **Which night is free?** The fourth of "4th night free", and not the cheapest.
5. **Must leaving early at once be the cheapest way to leave?** No way escapes a fee, but the nights
   that were had can end up cheaper, since they're repriced on the day that the guest leaves. Rates may
   fall by then. And if those nights have two offers but room for only one free night, a change just
   before leaving can swap which is free: src/reservation.tests has a guest who pays 550.00 and not
   600.00 that way. Stopping it means withholding a free night that was earned, or recording the order
   in which they were given.
6. **May a hotel supply a reservation with a waived condition, or with part of its history?** No. One
   is refused if a stay is too short for a night's `min_stay` or free night, or if `history` doesn't add
   up to the total, the fees and the refunds. To waive a minimum, lower that night's `min_stay`.
7. **May a supplied night leave out `min_fee`?** No, since nothing else records a carried fee.
8. **Do an offer's dates still bind after booking?** No, only its `nth`. With "4 for 3" in March, a guest
   who shifts March 28-31 to March 31-April 3 keeps March 31 free, which a new booking wouldn't get. The
   alternative is to save the offer's dates, and count only the nights within them.
9. **Does a booked night that becomes free still owe its fee?** Yes, since the cost to cancel can't
   fall, and what no other night can carry is charged. So a guest who only extends can be charged a fee.
   And if the free night falls on one that has passed, the quote calls the offer kept but charges that
   night's whole price as a fee. The alternatives are to put that fee on the kept nights, or to waive it.

## Rules that must always hold
1. A night that I keep keeps its booked rate and deadlines, unless my stay is now too short for that
   rate.
2. Moving my dates and then canceling never costs less than canceling at the moment of the move, and
   nor does any other series of changes. Once my stay is under way, no series costs less than the
   nights I've had plus the fees for the rest, and moving the rest never costs less than leaving early.
3. Every cent of my deposit is applied, forfeited or refunded, and none is counted twice.
4. Canceling a night never costs me more than its price.
5. Nobody keeps a long-stay rate or a free night on a stay that's too short for it.
6. A quote changes nothing, and its nights and its fee add up to the difference that it states.
7. I get every night that I ask for, and no other.
8. The terms that a quote states for a night are what canceling it will cost.
9. A reservation agrees with itself, and one that doesn't is never quoted.
10. If the hotel had a rate for my shorter stay when it sold me the nights, shortening is never refused
    for want of a rate.

## Other rules
- Stays that touch are one stay. Each part of a split has to meet minimum stays and offers by itself.
- New nights count toward a booked rate's minimum stay, and toward keeping a free night.
- A kept night doesn't get a lower price when rates fall, or when a longer stay would qualify for one.
- If rates tie, the first listed is taken. Cancellation terms play no part in the choice.
- A night that loses its rate takes today's even if one that it remembers is cheaper. Being repriced
  adds nothing to what it remembers, and a night that's dropped and added again starts afresh.
- A new or repriced night's deadlines count from its stay's arrival. A kept night's don't move.
- A fee starts on the stroke of its deadline. It's the highest percentage that has been reached,
  rounded down to a cent, or the night's carried fee if that's more.
- A night has passed at the midnight that ends its date. It's then owed in full, and can't be added or
  dropped. So a no-show is recorded as a cancellation on the day of arrival.
- A night takes the first listed offer that covers it when it's added, and keeps that even if it's
  repriced or the offer is withdrawn. Only nights that have the offer earn a new free night.
- A free night stays free while its stay has `nth` nights for it. If there aren't enough, the latest
  is lost first, and goes back to its rate's price. If the free night is dropped and the stay still
  earns one, another becomes free.
- If a change gives up nights with different terms, its new nights replace those with the highest
  percentage due first. The others are charged as their own terms state.
- If a change makes a night cheaper than its fee, the excess is treated as a dropped night's fee.
- A fee that has been charged is never given back, even if the night is added again.
- The deposit pays fees first and then nights. Any more is refunded at once, even at booking.
- A request is refused if it's dated before the last one, if its stays overlap, or if the reservation
  has been canceled. The caller has to pass the latest reservation.
- A supplied reservation's latest stays may touch, or be in any order. Its earlier stays aren't checked.
- Amounts have two decimal places. So that totals can't overflow, a night costs at most ten billion.
