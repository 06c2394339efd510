// What a tenant actually paid.
import time { YearMonth }
import ./units { Payment, Rent }

// Most tenants pay by standing order, so only the changes and the exceptions are recorded.
pub data Payments {
  // Each amount was paid every month, from that one until the next change.
  regular: Map<YearMonth, Payment> = Map(),
  // Each amount was paid in that month alone, in place of the regular one.
  one_off: Map<YearMonth, Payment> = Map(),
}

pub fn Payments.regular_in(self, month: YearMonth, starting_rent: Rent) -> Payment {
  claim if every from, _ in @regular { from > month } { result == starting_rent }
  claim every from, amount in @regular {
    is_latest = from <= month and every other, _ in @regular { other <= from or other > month }
    if is_latest { result == amount }
  }

  changed = @regular.keys().filter(from => from <= month).max() else return starting_rent
  @regular.get(changed) else panic("that month is one of the keys")
}

pub fn Payments.paid_in(self, month: YearMonth, starting_rent: Rent) -> Payment {
  claim if @one_off.get(month) is some(paid) {
    result == paid
  } else {
    result == @regular_in(month, starting_rent)
  }

  @one_off.get(month) else @regular_in(month, starting_rent)
}

pub fn Payments.set_regular(edit self, from: YearMonth, amount: Payment?) {
  claim @regular.get(from) == amount and identical(@one_off, old @one_off)
  claim every other: YearMonth {
    other == from or @regular.get(other) == (old @regular).get(other)
  }

  if amount is some(paid) { @regular[from] = paid } else { _ = @regular.swap_remove(from) }
}

// Records one month's payment. The regular amount isn't an exception, so it isn't kept as one.
pub fn Payments.record(edit self, month: YearMonth, paid: Payment, starting_rent: Rent) {
  // No later change to the regular payments or the starting rent can rewrite it.
  claim every later: Payments {
    every rent: Rent { later.one_off != @one_off or later.paid_in(month, rent) == paid }
  }

  claim every other: YearMonth {
    other == month or @paid_in(other, starting_rent) == (old self).paid_in(other, starting_rent)
  }

  if paid == @regular_in(month, starting_rent) {
    _ = @one_off.swap_remove(month)
  } else {
    @one_off[month] = paid
  }
}
