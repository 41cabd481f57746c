import ./calendar { ticks_per_day }

test "a day's sales and bills add up to the change in cash" {
  var accounts = Accounts.new(), rng = random.new(1)
  accounts.sell_copper(1000)
  accounts.buy(500)
  for _ in 0..ticks_per_day { accounts.meter(100) }
  accounts.close_day(900, edit rng)
  expect accounts.yesterday
    == Day { sales: 6000, purchases: 500, wages: 900, power: 360, interest: 450 }
  expect accounts.cash == 35_000 + accounts.yesterday.profit()
}

test "the bank lends up to its limit, and takes back no more than it's owed" {
  var accounts = Accounts.new()
  for _ in 0..10 { _ = accounts.borrow() }
  expect accounts.borrow() fails :no_credit
  for _ in 0..13 { _ = accounts.repay() }
  expect accounts.repay() fails :too_dear(10_000)
  accounts.sell_copper(100_000)
  for _ in 0..12 { _ = accounts.repay() }
  expect accounts.repay() fails :no_debt
}

test "only overdrawn days in a row are counted" {
  var accounts = Accounts.new(), rng = random.new(1)
  accounts.charge(40_000)
  for _ in 0..3 { accounts.close_day(0, edit rng) }
  expect accounts.days_overdrawn == 3
  _ = accounts.borrow()
  accounts.close_day(0, edit rng)
  expect accounts.days_overdrawn == 0
}

test "the price stays within half of the usual one" (seed: Int) {
  var accounts = Accounts.new(), rng = random.new(seed)
  for _ in 0..500 {
    accounts.close_day(0, edit rng)
    expect 300 <= accounts.price <= 900
  }
}

expect dollars(-1234) == "-$1,234" and dollars(0) == "$0"
