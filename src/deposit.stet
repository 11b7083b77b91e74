// Accounts for the deposit.
import json { Json }
import ./money { Amount }

pub type Deposit {
  pub readonly paid: Amount,
  pub readonly applied: Amount,    // toward the price of the nights
  pub readonly forfeited: Amount,  // toward fees
  pub readonly refunded: Amount,
}
  claim @applied + @forfeited + @refunded == @paid, "its parts have to add up to `paid`"

pub Deposit is Json

pub fn Deposit.new(paid: Amount) -> Deposit {
  Deposit { paid, applied: paid, forfeited: 0, refunded: 0 }
}

// Spends what the hotel still holds on the fees so far, and then on the nights, and refunds the
// rest.
pub fn Deposit.settle(self, fees: Amount, price: Amount) -> Deposit {
  claim result.paid == @paid and result.refunded >= @refunded
  claim result.forfeited == min(fees, @paid - @refunded) and result.applied <= price

  // Nothing is refunded while anything is owed.
  claim if result.refunded > @refunded { result.forfeited == fees and result.applied == price }

  held = @paid - @refunded
  forfeited = min(held, fees)
  applied = min(held - forfeited, price)
  Deposit { paid: @paid, applied, forfeited, refunded: @paid - forfeited - applied }
}
