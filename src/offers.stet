// Free-night offers, such as "every 4th night is free".
part offer_invariants

import json { Json }
import ./rates { LockedOffer }

// A night's part in an offer. One that counts toward a free night is still paid for.
pub data Standing { offer: LockedOffer, is_free: Bool = false }

pub Standing is Json

// A free night needs `nth` nights of the stay, itself included, that no other free night relies on.
pub spec fn nights_needed(stay: [Standing?]) -> Int {
  stay.sum(night => if night is some(standing) and standing.is_free {
    standing.offer.nth
  } else {
    0
  })
}

// How many nights of the stay were sold with this offer.
pub spec fn sold_with(stay: [Standing?], offer: LockedOffer) -> Int {
  stay.count(night => night?.offer == offer)
}

// How many of those are free.
pub spec fn given_by(stay: [Standing?], offer: LockedOffer) -> Int {
  stay.count(night => night == Standing { offer, is_free: true })
}

// All that's promised about one stay's free nights. Each list has an item for each of its nights.
pub spec fn is_fair_award(before: [Standing?], after: [Standing?]) -> Bool {
  after.size == before.size
    and nights_needed(after) <= after.size
    and every i in 0..after.size { is_fair_to(i, before, after) }
    // A free night that has been earned is given, if the stay has nights to spare for it.
    and every offer: LockedOffer {
      given_by(after, offer) >= sold_with(after, offer) / offer.nth or has_no_room(after, offer)
    }
}

// A night keeps its offer. It stops being free only if the stay is too short for the free nights
// that it had, and becomes free only if the nights that were sold with its offer have earned that.
spec fn is_fair_to(i: Int, before: [Standing?], after: [Standing?]) -> Bool {
  require 0 <= i < after.size and after.size == before.size

  was = before[i] else return after[i] is none
  offer = was.offer
  now = after[i] else return false
  if now.offer != offer { return false }
  if now.is_free == was.is_free { return true }
  if was.is_free {
    nights_needed(before) > before.size and has_no_room(after, offer)
  } else {
    given_by(after, offer) <= sold_with(after, offer) / offer.nth
  }
}

spec fn has_no_room(stay: [Standing?], offer: LockedOffer) -> Bool {
  nights_needed(stay) + offer.nth > stay.size
}

// A night with a fee is made free only once every night of its offer that has none is free.
pub spec fn spares_fees(before: [Standing?], after: [Standing?], has_fee: [Bool]) -> Bool {
  after.size == before.size and has_fee.size == before.size and every i in 0..after.size {
    if has_fee[i] and after[i] is some(freed) and freed.is_free and before[i] != freed {
      every other in 0..after.size {
        has_fee[other] or after[other] != Standing { offer: freed.offer }
      }
    }
  }
}

// Decides which nights of one stay are free. Each list has an item for each night, in order. They
// say whether it was free before, and whether it already cost something to cancel.
pub fn award_free_nights(edit stay: List<Standing?>, has_fee: [Bool]) {
  proved require has_fee.size == stay.size
  claim is_fair_award(old stay, stay) and spares_fees(old stay, stay, has_fee)

  spare = take_back_unsupported(edit stay)
  give_newly_earned(edit stay, has_fee, spare)
}

// Returns how many nights no free night relies on.
fn take_back_unsupported(edit stay: List<Standing?>) -> Int {
  claim stay.size == old stay.size and result >= 0 and nights_needed(stay) + result == stay.size
  claim if nights_needed(old stay) <= stay.size { stay == old stay }
  claim every i in 0..stay.size { is_same_or_lost((old stay)[i], stay[i], result) }

  var spare = stay.size
  for i in 0..stay.size {
    invariant spare >= 0 and nights_needed(stay[..i]) + spare == stay.size

    // A stay that's long enough loses nothing.
    invariant if nights_needed(old stay) <= stay.size { stay == old stay }

    // `spare` only falls, so a night that didn't fit never will.
    invariant every k in 0..i { is_same_or_lost((old stay)[k], stay[k], spare) }

    standing = stay[i] else continue
    if not standing.is_free { continue }
    if standing.offer.nth <= spare {
      spare -= standing.offer.nth
    } else {
      stay[i] = Standing { ..standing, is_free: false }
    }
  }

  spare
}

// Each offer earns one free night for every `nth` nights that were sold with it.
fn give_newly_earned(edit stay: List<Standing?>, has_fee: [Bool], room: Int) {
  proved require room >= 0 and nights_needed(stay) + room == stay.size and has_fee.size == stay.size
  claim stay.size == old stay.size and nights_needed(old stay) <= nights_needed(stay) <= stay.size
  claim every i in 0..stay.size { is_same_or_earned(old stay, i, stay[i]) }
  claim every offer: LockedOffer { is_within_earnings(old stay, stay, offer) }
  claim every offer: LockedOffer { owed_by(stay, offer) == 0 or has_no_room(stay, offer) }
  claim spares_fees(old stay, stay, has_fee)

  (earned, is_nth) = tally(stay)
  var spare = room, owed = earned
  order = order_of_award(is_nth, has_fee)
  for done, i in order {
    invariant stay.size == old stay.size
    invariant 0 <= spare <= room and nights_needed(stay) + spare == stay.size
    invariant every k in 0..stay.size { is_same_or_earned(old stay, k, stay[k]) }
    invariant every offer: LockedOffer { is_within_earnings(old stay, stay, offer) }
    invariant every offer: LockedOffer { max(owed.get(offer) else 0, 0) == owed_by(stay, offer) }

    // A night that's passed over stays so, since neither `spare` nor what's owed ever rises.
    invariant every k in order[..done] {
      if stay[k] is some(night) and not night.is_free {
        (owed.get(night.offer) else 0) <= 0 or spare < night.offer.nth
      }
    }

    invariant spares_fees(old stay, stay, has_fee)

    standing = stay[i] else continue
    offer = standing.offer
    if not standing.is_free and offer.nth <= spare and (owed.get(offer) else 0) > 0 {
      owed[offer] -= 1
      spare -= offer.nth
      stay[i] = Standing { offer, is_free: true }
    }
  }
}

// Returns how many more free nights each of the stay's offers has earned than it has given, and
// whether each night is one of its offer's nth.
fn tally(stay: [Standing?]) -> (Map<LockedOffer, Int>, List<Bool>) {
  claim result.1.size == stay.size
  claim every offer: LockedOffer {
    (result.0.get(offer) else 0) == sold_with(stay, offer) / offer.nth - given_by(stay, offer)
  }

  var sold = Map<LockedOffer, Int>(), owed = Map<LockedOffer, Int>()
  var is_nth = List.filled(stay.size, false)
  for i, night in stay {
    invariant every offer: LockedOffer { (sold.get(offer) else 0) == sold_with(stay[..i], offer) }
    invariant every offer: LockedOffer {
      (owed.get(offer) else 0)
        == sold_with(stay[..i], offer) / offer.nth - given_by(stay[..i], offer)
    }

    standing = night else continue
    offer = standing.offer
    sold.increment(offer)
    is_nth[i] = sold[offer] % offer.nth == 0
    if is_nth[i] { owed.increment(offer) }
    if standing.is_free { owed.get_or_insert(offer, 0) -= 1 }
  }

  (owed, is_nth)
}

// The positions of the stay's nights, in the order that they're made free. A night with a fee comes
// after all those without, since it would go on owing that. Then each offer's nth nights come
// first, and then the latest, as they're least likely to have passed.
fn order_of_award(is_nth: [Bool], has_fee: [Bool]) -> List<Int> {
  proved require has_fee.size == is_nth.size
  claim every i in result { 0 <= i < is_nth.size }
  claim every i in 0..is_nth.size { result.has(i) }
  claim every k in 0..result.size {
    every j in 0..k { has_fee[result[k]] or not has_fee[result[j]] }
  }

  var order = List.filled_by(is_nth.size, i => i).reversed()
  order.sort_by_int(i => (if has_fee[i] { 2 } else { 0 }) + (if is_nth[i] { 0 } else { 1 }))
  order
}
