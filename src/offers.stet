// Free-night offers, such as "every 4th night is free".
import json { Json }
import ./rates { LockedOffer }

// A night's part in an offer. One that counts toward a free night is still paid for.
pub data Standing { offer: LockedOffer, is_free: Bool = false }

pub Standing is Json

// A free night needs `nth` nights of the stay, itself included, that no other free night relies on.
pub spec fn nights_needed(stay: [Standing?]) -> Int {
  stay.sum(night => if night is some(standing) and standing.is_free {
    standing.offer.nth
  } else {
    0
  })
}

// Decides which nights of one stay are free. `stay` has an item for each night, in order, which
// says whether it was free before.
pub fn award_free_nights(edit stay: List<Standing?>) {
  claim stay.size == old stay.size and nights_needed(stay) <= stay.size

  // A stay that's still long enough for its free nights keeps them all.
  claim if nights_needed(old stay) <= stay.size {
    every i in 0..stay.size {
      if (old stay)[i]?.is_free == true { stay[i] == (old stay)[i] }
    }
  }

  var spare = stay.size
  for i in 0..stay.size {
    invariant spare >= 0 and nights_needed(stay[..i]) + spare == stay.size
    invariant stay[i..] == (old stay)[i..]
    invariant if nights_needed(old stay) <= stay.size { stay == old stay }

    standing = stay[i] else continue
    if not standing.is_free { continue }
    if standing.offer.nth <= spare {
      spare -= standing.offer.nth
    } else {
      stay[i] = Standing { ..standing, is_free: false }
    }
  }

  for i in newly_earned(stay) {
    invariant spare >= 0 and nights_needed(stay) + spare <= stay.size

    standing = stay[i] else panic("only a night with an offer can earn")
    if standing.offer.nth <= spare {
      spare -= standing.offer.nth
      stay[i] = Standing { ..standing, is_free: true }
    }
  }
}

// Each offer earns one free night for every `nth` nights that were sold with it. Returns where
// those that it hasn't yet given would fall. The latest come first, as they're least likely to have
// passed.
fn newly_earned(stay: [Standing?]) -> List<Size> {
  var sold = Map<LockedOffer, Int>(), given = Map<LockedOffer, Int>()
  var candidates = List<(Size, LockedOffer)>()
  for i, night in stay {
    standing = night else continue
    offer = standing.offer
    sold.increment(offer)
    if standing.is_free {
      given.increment(offer)
    } else if sold[offer] % offer.nth == 0 {
      candidates.push((i, offer))
    }
  }

  var earned = List<Size>()
  for (i, offer) in reverse candidates {
    edit count = given.get_or_insert(offer, 0)
    if count < sold[offer] / offer.nth {
      count += 1
      earned.push(i)
    }
  }

  earned
}
