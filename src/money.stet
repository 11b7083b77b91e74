// Amounts of the hotel's currency, exact to the cent.

// An amount that may be negative, such as a difference.
pub type Money = Decimal(2)

// The price of one night. With this limit, the sum for every night of the calendar is an Amount.
pub type Price = Money where 0 <= it <= 10_000_000_000

// A total, a fee or a deposit. With this limit, two of them can be added.
pub type Amount = Money where 0 <= it <= 40_000_000_000_000_000
