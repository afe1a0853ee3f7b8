// Money is exact to the cent everywhere. Nothing here is ever a float.

pub type Usd = Decimal(2)

// The demand curve covers these prices, so the headphones can't be sold at any other.
pub const lowest_price: Usd = 40.00
pub const highest_price: Usd = 200.00

pub type Price = Usd where lowest_price <= it <= highest_price

// An amount such as "$1,204.50" or "−$3.00".
pub fn dollars(amount: Usd) -> Text {
  (whole, cents) = ((amount.units / 100).abs(), (amount.units % 100).abs())
  sign = if amount < 0 { "−" } else { "" }
  "{sign}${whole.with_commas()}.{cents.zero_pad(2)}"
}

// A difference, which has a plus sign if it's a gain.
pub fn signed(amount: Usd) -> Text {
  if amount > 0 { "+{dollars(amount)}" } else { dollars(amount) }
}

expect dollars(1204.50) == "$1,204.50" and dollars(0) == "$0.00" and dollars(-0.05) == "−$0.05"
expect dollars(-1204.50) == "−$1,204.50"
expect signed(3) == "+$3.00" and signed(-3) == "−$3.00" and signed(0) == "$0.00"
