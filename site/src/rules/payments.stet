// What a tenant actually paid.
import time { YearMonth }
import ./units { Payment, Rent }

// Most tenants pay by standing order, so only its changes have to be recorded.
pub data Payments {
  // Each amount was paid every month, from that one until the next change.
  regular: Map<YearMonth, Payment> = Map(),
  // Each amount was entered for that month alone, and counts in place of the regular one.
  one_off: Map<YearMonth, Payment> = Map(),
}

pub fn Payments.regular_in(self, month: YearMonth, starting_rent: Rent) -> Payment {
  claim if every from, _ in @regular { from > month } { result == starting_rent }
  claim every from, amount in @regular {
    is_latest = from <= month and every other, _ in @regular { other <= from or other > month }
    if is_latest { result == amount }
  }

  changed = @regular.keys().filter(from => from <= month).max() else return starting_rent
  @regular.get(changed) else panic("that month is one of the keys")
}

pub fn Payments.paid_in(self, month: YearMonth, starting_rent: Rent) -> Payment {
  claim if @one_off.get(month) is some(paid) {
    result == paid
  } else {
    result == @regular_in(month, starting_rent)
  }

  @one_off.get(month) else @regular_in(month, starting_rent)
}

pub fn Payments.set_regular(edit self, from: YearMonth, amount: Payment?) {
  claim @regular.get(from) == amount and identical(@one_off, old @one_off)
  claim every other: YearMonth {
    other == from or @regular.get(other) == (old @regular).get(other)
  }

  if amount is some(paid) { @regular[from] = paid } else { _ = @regular.swap_remove(from) }
}

// Records one month's payment, even if it's the regular amount. None hands the month back to that.
pub fn Payments.record(edit self, month: YearMonth, paid: Payment?) {
  claim @one_off.get(month) == paid and identical(@regular, old @regular)
  claim every other: YearMonth {
    other == month or @one_off.get(other) == (old @one_off).get(other)
  }

  // No later change to the regular payments or the starting rent can rewrite it.
  claim every later: Payments {
    every rent: Rent {
      paid is none or later.one_off != @one_off or later.paid_in(month, rent) == paid
    }
  }

  if paid is some(amount) { @one_off[month] = amount } else { _ = @one_off.swap_remove(month) }
}
