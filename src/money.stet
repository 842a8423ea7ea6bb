// Amounts, tax rates, and the two ways in which tax is rounded.

pub type Money = Decimal(2)

// What a request may give as the price of a line, which can be free, and as any other amount.
pub type Price = Money where 0 <= it <= 9_999_999_999.99
pub type Amount = Price where it > 0

// A tax rate, such as 8.875.
pub type Percent = Decimal(4)
pub type Rate = Percent where 0 <= it <= 100

const whole_rate = 1_000_000  // 100%, in a Percent's units

// Whether `tax` is this rate of `net`, to the nearest cent. Both are in cents.
pub spec fn is_at_rate(tax: Int, net: Int, rate: Percent) -> Bool {
  -1_000_000 < 2 * (tax * 1_000_000 - net * rate.units) <= 1_000_000
}

// Returns the tax on a price, to the nearest cent. Half a cent goes up.
pub fn tax_at_rate(net: Price, rate: Rate) -> Money {
  claim 0 <= result <= net
  claim is_at_rate(result.units, net.units, rate)

  net.mul_div(rate.units, whole_rate, :half_up) else never
}

// The part of `tax` that goes with `part` of `whole`, in cents. Half a cent goes up.
pub spec fn exact_tax_on_part(tax: Int, part: Int, whole: Int) -> Int {
  if whole > 0 { (2 * tax * part + whole) / (2 * whole) } else { 0 }
}

// Returns the part of a line's tax that goes with a part of the line, to the nearest cent.
pub fn tax_on_part(tax: Money, part: Money, whole: Money) -> Money {
  require 0 <= tax <= whole and 0 <= part <= whole
  claim result.units == exact_tax_on_part(tax.units, part.units, whole.units)
  claim 0 <= result <= min(tax, part)
  claim if part == whole { result == tax }

  if whole == 0 { return 0 }
  tax.mul_div(part.units, whole.units, :half_up) else never
}

expect tax_at_rate(100.00, 8.875) == 8.88
  and tax_at_rate(0.02, 20) == 0
  and tax_at_rate(0.10, 5) == 0.01

expect tax_on_part(20, 40, 120) == 6.67 and tax_on_part(0, 0, 0) == 0
