// The quantities that the app works in. A form shows the message that follows each `where`.

pub const currency = "USD"

pub type Money = Decimal(2)

// What's paid for a kilogram.
pub type Price = Money where 0.01 <= it <= 1_000, "Enter a price from 0.01 to 1,000."

pub type Grams = Decimal(1)

// The average weight of one shrimp.
pub type Weight = Grams where 0 <= it <= 200, "Enter a weight from 0 to 200 grams."

pub const heaviest: Weight = 200

pub type Kilos = Int where 0 <= it <= 20_000_000, "Enter a weight from 0 to 20,000,000 kg."

pub type Percent = Decimal(1)
