// The numbers that a lease is written in. All of them are exact decimals.

pub type Pounds = Decimal(2)
pub type Rent = Pounds where 0 < it <= 1_000_000, "Enter a rent from £0.01 to £1,000,000."
pub type Payment = Pounds where 0 <= it <= 100_000_000, "Enter from £0 to £100,000,000."

// A change in an index or a rent. 2.5 means 2.5%.
pub type Percent = Decimal(6)

// A lease's minimum or maximum rise, as a percentage.
pub type Hundredths = Decimal(2)
pub type Limit = Hundredths where 0 <= it <= 100, "Enter a percentage from 0 to 100."

// The level of a price index in one month.
pub type Points = Decimal(3)
pub type Figure = Points where 1 <= it <= 100_000, "Enter a figure from 1 to 100,000."

// This is 100%, counted in a Percent's units.
pub const whole = 100_000_000

pub fn as_percent(limit: Limit) -> Percent { Percent.units(limit.units * 10_000) }

// Divides to the nearest whole number. A half goes away from zero, as it does on paper.
pub fn divide_to_nearest(dividend: i128, divisor: i128) -> i128 {
  require divisor > 0
  claim -divisor <= 2 * (result * divisor - dividend) <= divisor

  if dividend < 0 {
    -((divisor - 2 * dividend) / (2 * divisor))
  } else {
    (divisor + 2 * dividend) / (2 * divisor)
  }
}

expect divide_to_nearest(14, 10) == 1 and divide_to_nearest(15, 10) == 2
expect divide_to_nearest(-14, 10) == -1 and divide_to_nearest(-15, 10) == -2
