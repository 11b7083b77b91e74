// Free-night offers, such as "every 4th night is free".
part offer_steps

import json { Json }
import ./rates { LockedOffer }

// A night's part in an offer. One that counts toward a free night is still paid for.
pub data Standing { offer: LockedOffer, is_free: Bool = false }

pub Standing is Json

// A free night needs `nth` nights of the stay, itself included, that no other free night relies on.
pub spec fn nights_needed(stay: [Standing?]) -> Int {
  stay.sum(night => if night is some(standing) and standing.is_free {
    standing.offer.nth
  } else {
    0
  })
}

// How many nights of the stay were sold with this offer.
pub spec fn sold_with(stay: [Standing?], offer: LockedOffer) -> Int {
  stay.count(night => night?.offer == offer)
}

// How many of those are free.
pub spec fn given_by(stay: [Standing?], offer: LockedOffer) -> Int {
  stay.count(night => night == Standing { offer, is_free: true })
}

// All that's promised about one stay's free nights. Each list has an item for each of its nights.
pub spec fn is_fair_award(before: [Standing?], after: [Standing?]) -> Bool {
  after.size == before.size
    and nights_needed(after) <= after.size
    and every i in 0..after.size { is_fair_to(i, before, after) }
    // A free night that has been earned is given, if the stay has nights to spare for it.
    and every offer: LockedOffer {
      given_by(after, offer) >= sold_with(after, offer) / offer.nth or has_no_room(after, offer)
    }
}

// A night keeps its offer. It stops being free only if the stay is too short for the free nights
// that it had, and becomes free only if the nights that were sold with its offer have earned that.
spec fn is_fair_to(i: Int, before: [Standing?], after: [Standing?]) -> Bool {
  require 0 <= i < after.size and after.size == before.size

  was = before[i] else return after[i] is none
  offer = was.offer
  now = after[i] else return false
  if now.offer != offer { return false }
  if now.is_free == was.is_free { return true }
  if was.is_free {
    nights_needed(before) > before.size and has_no_room(after, offer)
  } else {
    given_by(after, offer) <= sold_with(after, offer) / offer.nth
  }
}

spec fn has_no_room(stay: [Standing?], offer: LockedOffer) -> Bool {
  nights_needed(stay) + offer.nth > stay.size
}

// Decides which nights of one stay are free. `stay` has an item for each night, in order, which
// says whether it was free before.
pub fn award_free_nights(edit stay: List<Standing?>) {
  claim is_fair_award(old stay, stay)

  spare = take_back_unsupported(edit stay)
  give_newly_earned(edit stay, spare)
}

// Returns how many nights no free night relies on.
fn take_back_unsupported(edit stay: List<Standing?>) -> Int {
  claim stay.size == old stay.size and result >= 0 and nights_needed(stay) + result == stay.size
  claim if nights_needed(old stay) <= stay.size { stay == old stay }
  claim every i in 0..stay.size { is_same_or_lost((old stay)[i], stay[i], result) }

  var spare = stay.size
  for i in 0..stay.size {
    invariant spare >= 0 and nights_needed(stay[..i]) + spare == stay.size

    // A stay that's long enough loses nothing.
    invariant if nights_needed(old stay) <= stay.size { stay == old stay }

    // `spare` only falls, so a night that didn't fit never will.
    invariant every k in 0..i { is_same_or_lost((old stay)[k], stay[k], spare) }

    standing = stay[i] else continue
    if not standing.is_free { continue }
    if standing.offer.nth <= spare {
      spare -= standing.offer.nth
    } else {
      stay[i] = Standing { ..standing, is_free: false }
    }
  }

  spare
}

fn give_newly_earned(edit stay: List<Standing?>, room: Int) {
  proved require room >= 0 and nights_needed(stay) + room == stay.size
  claim stay.size == old stay.size and nights_needed(old stay) <= nights_needed(stay) <= stay.size
  claim every i in 0..stay.size { is_same_or_earned(old stay, i, stay[i]) }
  claim every offer: LockedOffer { is_given(old stay, stay, offer, owed_by(old stay, offer)) }

  var spare = room
  earned = newly_earned(stay)
  for done, i in earned {
    invariant stay.size == old stay.size
    invariant 0 <= spare <= room and nights_needed(stay) + spare == stay.size
    invariant every k in done..earned.size { stay[earned[k]] == (old stay)[earned[k]] }
    invariant every k in 0..stay.size { is_same_or_earned(old stay, k, stay[k]) }
    invariant every offer: LockedOffer {
      is_given(old stay, stay, offer, count_with(earned[..done], old stay, offer))
    }

    standing = stay[i] else panic("only a night with an offer can earn")
    if standing.offer.nth <= spare {
      spare -= standing.offer.nth
      stay[i] = Standing { ..standing, is_free: true }
    }
  }
}

// Each offer earns one free night for every `nth` nights that were sold with it. Returns where
// those that it hasn't yet given would fall. The latest come first, as they're least likely to have
// passed.
fn newly_earned(stay: [Standing?]) -> List<Size> {
  claim are_owed(result, stay)
  claim every offer: LockedOffer { count_with(result, stay, offer) == owed_by(stay, offer) }

  var sold = Map<LockedOffer, Int>(), given = Map<LockedOffer, Int>()
  var candidates = List<(Size, LockedOffer)>()
  for i, night in stay {
    invariant every offer: LockedOffer { (sold.get(offer) else 0) == sold_with(stay[..i], offer) }
    invariant every offer: LockedOffer { (given.get(offer) else 0) == given_by(stay[..i], offer) }
    invariant every offer: LockedOffer {
      candidates.count(each => each.1 == offer) >= owed_by(stay[..i], offer)
    }

    invariant every each in candidates { each.0 < i and stay[each.0] == Standing { offer: each.1 } }
    invariant every k in 0..candidates.size {
      every j in 0..k { candidates[j].0 < candidates[k].0 }
    }

    standing = night else continue
    offer = standing.offer
    sold.increment(offer)
    if standing.is_free {
      given.increment(offer)
    } else if sold[offer] % offer.nth == 0 {
      candidates.push((i, offer))
    }
  }

  var earned = List<Size>()
  for left, (i, offer) in reverse candidates {
    invariant are_owed(earned, stay)
    invariant every each in earned {
      every k in 0..left { candidates[k].0 < each }
    }

    invariant every other: LockedOffer {
      (given.get(other) else 0) == given_by(stay, other) + count_with(earned, stay, other)
        and count_with(earned, stay, other)
          == min(owed_by(stay, other), candidates[left..].count(each => each.1 == other))
    }

    edit count = given.get_or_insert(offer, 0)
    if count < sold[offer] / offer.nth {
      count += 1
      earned.push(i)
    }
  }

  earned
}
