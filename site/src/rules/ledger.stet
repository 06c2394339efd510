// Month by month: the rent that was due, against what was paid.
import time { Date }
import ./calendar { Day }
import ./lease { Terms }
import ./payments { Payments }
import ./schedule { Schedule }
import ./units { Payment, Pounds, Rent }

// A difference or a balance is positive when the tenant has underpaid.
pub data Line {
  date: Date,
  due: Pounds,
  paid: Payment,
  difference: Pounds,
  balance: Pounds,
  // The month was entered, but the tenancy doesn't cover its rent day.
  is_outside: Bool,
}

pub type Ledger {
  // Use these for what's owed. They include any month that was entered outside the tenancy.
  pub readonly months_in_balance: List<Line>,
  // Use these for what the rent was. A month's position here is the number of its rent day.
  pub readonly months_in_tenancy: List<Line>,
  pub readonly balance: Pounds,
}
  claim @months_in_tenancy == @months_in_balance.filter(line => not line.is_outside)
  claim @balance.units == @months_in_balance.sum(line => line.difference.units)
  claim every line in @months_in_balance { line.difference == line.due - line.paid }
  claim every i in 0..@months_in_balance.size {
    @months_in_balance[i].balance.units
      == @months_in_balance[..i + 1].sum(line => line.difference.units)
  }

spec fn is_entered_outside(line: Line, terms: Terms, payments: Payments, today: Day) -> Bool {
  line.due == 0
    and payments.one_off.has(line.date.year_month())
    and line.date == line.date.with_day(terms.start.day)
    and line.date <= today
    and (line.date < terms.start or line.date > (terms.last_day else today))
}

// Has a line for each rent day up to today that's in the tenancy, or whose month was entered.
pub fn Ledger.new(schedule: Schedule, payments: Payments, today: Day) -> Ledger {
  // No month of the tenancy is left out or added. No date that can be entered is 2,000 months in.
  claim result.months_in_tenancy.size <= 2_000
  claim every number in 0..2_000 {
    date = schedule.terms.rent_day(number)
    (number < result.months_in_tenancy.size)
      == (date <= today and date <= (schedule.terms.last_day else date))
  }

  claim every number, line in result.months_in_tenancy {
    line.date == schedule.terms.rent_day(number) and line.due == schedule.rent_on(number)
  }

  claim every line in result.months_in_balance {
    line.paid == payments.paid_in(line.date.year_month(), schedule.terms.rent)
  }

  // Whatever the tenancy's dates are, a month that was entered counts from its rent day.
  claim every month, paid in payments.one_off {
    date = month.first_day().with_day(schedule.terms.start.day)
    date > today or result.months_in_balance.any(line => line.date == date and line.paid == paid)
  }

  // No other month outside the tenancy is listed, and nothing is due for one that is.
  claim every line in result.months_in_balance {
    not line.is_outside or is_entered_outside(line, schedule.terms, payments, today)
  }

  // The months are in order, so none counts twice.
  claim every at in 1..result.months_in_balance.size {
    result.months_in_balance[at - 1].date.year_month()
      < result.months_in_balance[at].date.year_month()
  }

  terms = schedule.terms
  first_month = terms.start.year_month()
  earliest = min(first_month, payments.one_off.keys().min() else first_month)
  months_let = terms.rent_days_through(min(today, terms.last_day else today))
  var ledger = Ledger { months_in_balance: [], months_in_tenancy: [], balance: 0 }
  for number in first_month.months_until(earliest)..terms.rent_days_through(today) {
    invariant ledger.months_in_tenancy.size == max(0, min(number, months_let))
    invariant every at, line in ledger.months_in_tenancy {
      line.date == terms.rent_day(at) and line.due == schedule.rent_on(at)
    }

    invariant every line in ledger.months_in_balance {
      first_month.months_until(line.date.year_month()) < number
        and (not line.is_outside or is_entered_outside(line, terms, payments, today))
    }

    invariant every month, paid in payments.one_off {
      first_month.months_until(month) >= number
        or ledger.months_in_balance.any(
          line => line.date == month.first_day().with_day(terms.start.day) and line.paid == paid
        )
    }

    date = terms.rent_day(number)
    if 0 <= number < months_let {
      ledger.add(date, schedule.rent_on(number), payments.paid_in(date.year_month(), terms.rent))
    } else if payments.one_off.get(date.year_month()) is some(paid) {
      prove date <= today
      prove date < terms.start or date > (terms.last_day else today)
      ledger.add(date, none, paid)
    }
  }

  ledger
}

// A month that's outside the tenancy has no rent.
fn Ledger.add(edit self, date: Date, rent: Rent?, paid: Payment) {
  due: Pounds = rent else 0
  difference = due - paid
  @balance += difference
  line = Line { date, due, paid, difference, balance: @balance, is_outside: rent is none }
  @months_in_balance.push(line)
  if not line.is_outside { @months_in_tenancy.push(line) }
}

pub fn Ledger.total_due(self) -> Pounds {
  claim result.units == @months_in_balance.sum(line => line.due.units)

  @months_in_balance.sum(line => line.due)
}

pub fn Ledger.total_paid(self) -> Pounds {
  claim result.units == @months_in_balance.sum(line => line.due.units) - @balance.units

  @months_in_balance.sum(line => line.paid)
}
