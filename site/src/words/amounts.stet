// Reads an amount as the page or a bank statement writes it.
import ../rules/units { Payment, Pounds }

// A comma anywhere but between thousands may be a decimal mark, so it's refused.
pub fn read(typed: Str) -> Payment? {
  number = (typed.trim().strip_prefix("£") else typed).trim()
  (pounds, _) = number.cut('.')
  digits = pounds.replace(",", "")
  if digits != pounds and digits.parse_digits(10)?.with_commas() != pounds { return none }
  Payment.of(try Pounds.read(digits + number[pounds.size..]))
}
