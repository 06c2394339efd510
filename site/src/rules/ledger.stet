// Month by month: the rent that was due, against what was paid.
import time { Date }
import ./calendar { Day }
import ./lease { Terms }
import ./payments { Payments }
import ./schedule { Schedule }
import ./units { Payment, Pounds, Rent }

// A difference or a balance is positive when the tenant has underpaid.
pub data Line { date: Date, due: Rent, paid: Payment, difference: Pounds, balance: Pounds }

pub type Ledger { pub readonly lines: List<Line>, pub readonly balance: Pounds }
  claim @balance.units == @lines.sum(line => line.difference.units)
  claim every line in @lines { line.difference == line.due - line.paid }
  claim every i in 0..@lines.size {
    @lines[i].balance.units == @lines[..i + 1].sum(line => line.difference.units)
  }

// Has a line for each rent day up to today, or to the end of the tenancy if that came first.
pub fn Ledger.new(schedule: Schedule, payments: Payments, today: Day) -> Ledger {
  // No month is left out, and none is added. No date that can be entered is 2,000 months in.
  claim result.lines.size <= 2_000
  claim every number in 0..2_000 {
    date = schedule.terms.rent_day(number)
    (number < result.lines.size) == (date <= today and date <= (schedule.terms.last_day else date))
  }

  claim every number, line in result.lines {
    line.date == schedule.terms.rent_day(number) and line.due == schedule.rent_on(number)
  }

  claim every line in result.lines {
    line.paid == payments.paid_in(line.date.year_month(), schedule.terms.rent)
  }

  // Whatever the tenancy's dates are, a month that was entered counts from its rent day.
  claim every month, paid in payments.one_off {
    date = month.first_day().with_day(schedule.terms.start.day)
    date > today or result.lines.any(line => line.date == date and line.paid == paid)
  }

  terms = schedule.terms
  var ledger = Ledger { lines: [], balance: 0 }
  for number in 0..terms.rent_days_through(min(today, terms.last_day else today)) {
    date = terms.rent_day(number)
    ledger.add(date, schedule.rent_on(number), payments.paid_in(date.year_month(), terms.rent))
  }

  ledger
}

fn Ledger.add(edit self, date: Date, due: Rent, paid: Payment) {
  difference = due - paid
  @balance += difference
  @lines.push(Line { date, due, paid, difference, balance: @balance })
}

pub fn Ledger.total_due(self) -> Pounds {
  claim result.units == @lines.sum(line => line.due.units)

  @lines.sum(line => line.due)
}

pub fn Ledger.total_paid(self) -> Pounds {
  claim result.units == @lines.sum(line => line.due.units) - @balance.units

  @lines.sum(line => line.paid)
}
