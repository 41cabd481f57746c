// The money, in dollars: the loan, the price of copper and each day's bills.
import bytes { Bytes }
import random

pub const daily_wage = 450
pub const loan_step = 10_000
pub const credit_limit = 250_000

// The bank forecloses when this many days in a row end with the account overdrawn.
pub const overdraft_days = 7

// Interest is a thousandth of the debt each day, times this.
const interest_rate = 3
const kilowatt_ticks_per_dollar = 40

// In cents a kilogram.
const usual_price = 600

pub data Day {
  sales: Int = 0,
  purchases: Int = 0,
  wages: Int = 0,
  power: Int = 0,
  interest: Int = 0,
}

pub fn Day.profit(self) -> Int { @sales - @purchases - @wages - @power - @interest }

pub type Accounts {
  pub readonly cash: Int = 35_000,
  pub readonly debt: Size = 150_000,
  pub readonly price: Size = usual_price,
  pub readonly days_overdrawn: Size = 0,
  pub readonly yesterday: Day = Day {},
  today: Day = Day {},
  kilowatt_ticks: Size = 0,
}

pub Accounts is Bytes

pub type Refusal = too_dear(price: Int) | no_credit | no_debt

pub fn Accounts.new() -> Accounts { Accounts {} }

pub fn Accounts.buy(edit self, price: Size) {
  claim fails == (old @cash < price)
  claim @cash == if fails { old @cash } else { old @cash - price }

  if @cash < price { fail Refusal.too_dear(price) }
  @charge(price)
}

// For a bill that has to be paid, even on an overdraft.
pub fn Accounts.charge(edit self, amount: Size) {
  @cash -= amount
  @today.purchases += amount
}

pub fn Accounts.refund(edit self, amount: Size) {
  @cash += amount
  @today.purchases -= amount
}

pub fn Accounts.sell_copper(edit self, kilograms: Size) {
  earned = kilograms * @price / 100
  @cash += earned
  @today.sales += earned
}

pub fn Accounts.meter(edit self, kilowatts: Size) { @kilowatt_ticks += kilowatts }

// Returns how much was lent.
pub fn Accounts.borrow(edit self) -> Int {
  claim @cash - @debt == old @cash - old @debt
  claim if succeeds { old @debt < @debt <= credit_limit }

  amount = min(loan_step, credit_limit - @debt)
  if amount <= 0 { fail Refusal.no_credit }
  @debt += amount
  @cash += amount
  amount
}

// Returns how much was repaid.
pub fn Accounts.repay(edit self) -> Int {
  claim @cash - @debt == old @cash - old @debt
  claim if succeeds { @debt < old @debt and @cash >= 0 }

  amount = min(loan_step, @debt)
  if amount == 0 { fail Refusal.no_debt }
  if @cash < amount { fail Refusal.too_dear(amount) }
  @debt -= amount
  @cash -= amount
  amount
}

// Pays the day's bills, and moves the price, which wanders but is drawn back toward the usual one.
pub fn Accounts.close_day(edit self, wages: Size, edit rng: random.Rng) {
  @today.wages = wages
  @today.power = replace(edit @kilowatt_ticks, 0) / kilowatt_ticks_per_dollar
  @today.interest = @debt * interest_rate / 1000
  @cash -= @today.wages + @today.power + @today.interest
  @yesterday = replace(edit @today, Day {})
  @days_overdrawn = if @cash < 0 { @days_overdrawn + 1 } else { 0 }
  @price += (usual_price - @price) / 12 + rng.between(-25, 25)
}

pub fn dollars(amount: Int) -> Text {
  if amount < 0 { "-${(-amount).with_commas()}" } else { "${amount.with_commas()}" }
}
