# Notes

## Open questions
SPEC.md is a brief. These are the choices that most need the owner's eye.

1. **Is a move inside the penalty period free?** Yes, if the new nights are worth at least as much as
   the old. The fee isn't charged, but is carried onto the new nights. If they're worth only 60% as
   much, 60% of the fee is carried and the rest is charged at once. Otherwise a guest could dodge the
   fee for shortening by shifting the dates too.
2. **Does a guest who shortens pay both the fee and the higher price?** No, just the greater. When a
   lost rate or free night raises the price, the fee is carried onto that rise, cent for cent.
   Otherwise giving back a night that can't be refunded would be penalized twice.
3. **Can a stay be canceled halfway?** No. Leaving early is a change, so that a guest can't keep a
   weekly rate for two nights. It can reprice nights that have passed, and then the rate sheet has to
   cover them.
4. **Which night is free?** The fourth of "4th night free", and not the cheapest.

## Rules that must always hold
1. A night that I keep keeps its booked rate and deadlines, unless my stay is now too short for that
   rate.
2. Moving my dates and then canceling never costs less than canceling at the moment of the move, and
   nor does any other series of changes.
3. Every cent of my deposit is applied, forfeited or refunded, and none is counted twice.
4. Canceling a night never costs me more than its price.
5. Nobody keeps a long-stay rate or a free night on a stay that's too short for it.
6. A quote changes nothing, and its nights and its fee add up to the difference that it states.
