// Amounts of money, and the only three places where cents are rounded.

pub type Usd = Decimal(2)

// An amount that the owners enter. The upper bound keeps totals of them within 64 bits.
pub type Amount = Usd where 0 <= it <= 1_000_000_000

pub type Coin = Usd
  where it.units is 1 | 5 | 10 | 25 | 100, "must be 0.01, 0.05, 0.10, 0.25 or 1.00"

pub type FourPlaces = Decimal(4)
pub type Percent = FourPlaces where 0 <= it <= 100

// Dollars, with enough places for any percentage of an amount.
pub type Unrounded = Decimal(8)

pub fn percent_of(amount: Amount, percent: Percent) -> Unrounded {
  Unrounded.units(amount.units * percent.units)
}

// Rounds to the nearest cent, and half a cent up.
pub fn to_cents(exact: Unrounded) -> Usd {
  require exact >= 0

  claim -500_000 < result.units * 1_000_000 - exact.units <= 500_000

  Usd.units((exact.units + 500_000) / 1_000_000)
}

// Returns one of `count` shares that add up to `amount`. The first shares take the odd cents.
pub fn share(amount: Amount, count: Int, index: Int) -> Amount {
  require 0 <= index < count

  odd_cent = if index < amount.units % count { 1 } else { 0 }
  Usd.units(amount.units / count + odd_cent)
}

// Returns as much of `amount` as can be paid in whole coins. The coin above may be nearer, but a
// refund can't be more than the tax that was collected.
pub fn in_coins(amount: Usd, coin: Coin) -> Usd {
  claim result.units % coin.units == 0 and amount - coin < result <= amount

  Usd.units(amount.units - amount.units.floor_mod(coin.units))
}

expect to_cents(percent_of(50, 6.25)) == 3.13
expect to_cents(percent_of(49.99, 6.25)) == 3.12
expect to_cents(percent_of(1_000_000_000, 100)) == 1_000_000_000
expect share(300, 7, 4) == 42.86
expect share(300, 7, 5) == 42.85

test "the shares add up to the amount" (amount: Amount, others: u8) {
  count = Int(others) + 1
  var total: Usd = 0
  for index in 0..count { total += share(amount, count, index) }
  expect total == amount
}
