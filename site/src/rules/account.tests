import ../helpers { day }
import ./examples

test "the examples tell the same story on any day" {
  today = day(each("2027-01-01", "2027-01-08", "2028-02-29", "2031-08-31"))
  [garden, wharf, attic] = all_in(examples.three_flats(today), today) else panic("there are three")
  expect garden.ledger.balance > 0 and garden.new_rent() is none
  expect wharf.ledger.balance == -450 and wharf.new_rent()?.standing is some(:missed(_, _))
  expect attic.ledger.balance == 0 and attic.is_balance_provisional()
  expect not garden.is_balance_provisional() and not wharf.is_balance_provisional()
}
