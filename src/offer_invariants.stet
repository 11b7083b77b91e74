// Terms that only the proof of `award_free_nights` uses.
part of offers

spec fn is_same_or_lost(before: Standing?, after: Standing?, spare: Int) -> Bool {
  if after == before { return true }
  was = before else return false
  was.is_free and spare < was.offer.nth and after == Standing { ..was, is_free: false }
}

spec fn is_same_or_earned(before: [Standing?], i: Int, after: Standing?) -> Bool {
  require 0 <= i < before.size

  if after == before[i] { return true }
  is_owed(before, i) and before[i] is some(was) and after == Standing { ..was, is_free: true }
}

// Any free nights that the offer has added are ones that it has earned.
spec fn is_within_earnings(before: [Standing?], after: [Standing?], offer: LockedOffer) -> Bool {
  sold_with(after, offer) == sold_with(before, offer)
    and given_by(before, offer)
      <= given_by(after, offer)
      <= given_by(before, offer) + owed_by(before, offer)
}

// How many more free nights this offer owes the stay.
spec fn owed_by(stay: [Standing?], offer: LockedOffer) -> Int {
  max(sold_with(stay, offer) / offer.nth - given_by(stay, offer), 0)
}

// This night is paid for, and its offer owes a free one.
spec fn is_owed(stay: [Standing?], i: Int) -> Bool {
  0 <= i < stay.size and stay[i] is some(was) and not was.is_free and owed_by(stay, was.offer) > 0
}
