// Amounts of money, which are exact to the cent.

pub type Money = Decimal(2)

// The most that one asset may cost, with its improvements. Nine million such assets can be totaled
// without overflow.
pub const max_amount: Money = 9_999_999_999.99

pub type Amount = Money where 0 <= it <= max_amount, "must be 0 to 9999999999.99"
pub type Price = Money where 0 < it <= max_amount, "must be 0.01 to 9999999999.99"
