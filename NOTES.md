# Notes

## Rules that must always hold
1. A night that I keep keeps its booked rate and deadlines, unless my stay is now too short for that
   rate. That's so even if rates fall, or a longer stay would qualify for a lower one. Once one of its
   steps has started, that goes on applying, or not applying, as it did. The one exception is a step that
   takes on a first-night charge that my stay still had to come.
2. Moving my dates and then canceling, or not showing up, never costs less than canceling at the moment
   of the move, and nor does any other series of changes. Once my stay is under way, no series costs
   less than the nights I've had plus the fees for the rest, and moving the rest never costs less than
   leaving early, unless I choose a dearer rate to leave at.
3. Every cent of my deposit is applied, forfeited or refunded, and none is counted twice.
4. Canceling a night never costs me more than its price.
5. Nobody keeps a long-stay rate or a free night on a stay that's too short for it.
6. A quote changes nothing, and its nights and its fee add up to the difference that it states.
7. I get every night that I ask for, and no other.
8. The terms that a quote states for a night are what canceling it will cost.
9. A reservation agrees with itself, and one that doesn't is never quoted.
10. If the hotel had a rate for my shorter stay when it sold me the nights, shortening is never refused
    for want of a rate.
11. If I give up some nights and the rest keep their rates and prices, canceling the rest at that moment
    costs me in all just what canceling everything would have.
12. A no-show costs me just what canceling at the end of my arrival day would have.
13. If I name a rate, every night that I add is at that rate, or I'm refused and told why. Every night
    that's repriced gets it too, or the quote tells me that it didn't.
14. If every rate charges the first night, changing my dates before that charge starts never leaves me
    without one.
15. A night that I already owe on is never made free while another night of that stay and offer could be.

## Other rules
These are the ones that neither SPEC.md nor README.md gives.

### Stays and rates
- Stays that touch are one stay. Each stay has to meet minimum stays and offers by itself, and its new
  nights count toward a booked rate's minimum.
- A night has passed at the midnight that ends its date, and is then owed in full. The one exception is
  the night that a no-show missed, which is dropped for its fee.
- If rates tie, the first listed is taken. Cancellation terms play no part in the choice.
- If several nights can't be priced, the refusal is for the earliest, whether it's added or repriced.
- A night remembers the shorter stays' rates of every name, even if it was added at a chosen rate. Being
  repriced adds nothing to those, and a night that's dropped and added again starts afresh.
- A chosen name isn't trimmed, and is looked up only for nights that are added or repriced. So a change
  that only drops nights is accepted even if the name is on no sheet. But the choice does reach repriced
  nights that have passed, so a guest who leaves early and names a dearer rate pays more for them.
- A repriced night with no open rate of the chosen name tries only the cheapest of that name that it
  remembers and its stay allows. A length of stay that has no rate today doesn't count against that one.

### Free nights
- A night takes its offer when it's added, and keeps that even if it's repriced or the offer is withdrawn.
- Only nights that have the offer earn a new free night, but any nights of the stay count toward keeping
  it. It stays free while its stay has `nth` nights for it. If there aren't enough, the latest is lost
  first, and goes back to its rate's price. If it's dropped and the stay still earns one, another is free.
- If more nth nights could be made free than have been earned, the latest go first, whatever their price.
  If several offers compete for a stay's spare nights, README.md's order runs across them all, so one
  offer's nth night with no fee goes before another's other nights.

### First nights
- The count takes every night above 0.00, even one that has passed. Kept nights that a started first-night
  step applies to come first, and otherwise it's by date. A repriced night is counted afresh. A kept night
  that becomes free isn't counted, even if such a step still applies to it.
- A first-night step with no `days_before` starts as its night is sold, so it's never counted again,
  though it can take on a charge.
- A stay's first-night charges are the first-night steps above 0% that apply to its nights. A step of 0%
  isn't one, and nor is a carried fee. A step that takes on a charge keeps its own percentage, and keeps
  its new start even if it's later counted out.

### Fees
- A new or repriced night's deadlines count from its stay's arrival.
- A fee starts on the stroke of its deadline. It's the highest percentage of the started steps that
  apply to the night, rounded down to a cent, or the night's carried fee if that's more.
- A change releases the fees of the nights that it drops. A night that gets cheaper, or free, gives up only
  the fall in its price, and releases any of its fee that's above the new price. So a guest who only
  extends can be charged a fee, and for a night that has passed, that's its whole price.
- A released fee goes first onto any rise in a booked night's price, cent for cent. So if a rate or a free
  night is lost, the guest pays the greater of the fee and the rise, and not both.
- It goes next onto new nights, which replace as much as they're worth of what was given up, starting with
  the highest percentage due. If they're worth as much, a late move is free. If they're worth 60% as much,
  60% of the fee is carried, rounded up to a cent.
- Among the new nights, it goes first to those that a first-night step applies to, started or not, earliest
  first, each up to the most that those steps can cost it. The rest is shared in proportion to what's left
  of each new night's price.
- What no night carries is charged at once, and is never given back, even if the night is added again.
- Leaving early is a change and not a cancellation, so nights that have passed can be repriced on the day
  that the guest leaves. So leaving at once needn't be the cheapest way to leave, though no way escapes a
  fee. Rates may fall, and if those nights have two offers but room for only one free night, a change just
  before leaving can swap which is free.
- For a no-show, the arrival day ends at 23:59:59.999, so a deadline at the midnight after it isn't
  charged. Any change after that blocks the no-show, even one that altered nothing.

### Money and supplied reservations
- Amounts have two decimal places. So that totals can't overflow, a night costs at most ten billion.
- Any of the deposit that the fees and the nights don't need is refunded at once, even at booking.
- A supplied reservation can't have a waived condition or only part of its history. To waive a minimum
  stay, lower that night's `min_stay`.
- Its latest stays may touch, or be in any order, and its earlier stays aren't checked. Whether a night's
  first-night step applies is taken on the hotel's word, until it's counted again.
- A step that a night remembers may have `at` and no `days_before`, though a sheet's can't. It applies from
  the moment that it's sold.
