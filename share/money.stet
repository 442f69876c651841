// Money is kept in whole cents, so a sum is never rounded.
pub type Money = Decimal(2)

// What one charge came to. A refund is negative.
pub type Amount = Money
  where it != 0 and -9_999_999.99 <= it <= 9_999_999.99,
    "Enter an amount such as 42.50, or -42.50 for a refund."

// The currency that the page shows amounts in.
pub const currency = "USD"
