// Each amount and date that a tenant is sent, against the day-by-day model.
import time { Date }
import ../helpers { money }
import ../rules/drawn { Case, after }
import ../rules/model { Outlook, Proposal, Started }
import ../rules/units { Percent, Points, Pounds }

fn expected_news(case: Case, expected: Outlook) -> Text {
  if expected.offer is some(offer) {
    rise = offer.started.proposal
    return "Following the review of {show.date(rise.review)}, I’m giving you notice that the rent "
      + "will rise from {money(rise.due)} to {money(rise.new_rent)} a month. The new rent is "
      + "first payable on {show.date(offer.started.on)}."
  }

  has_ended = case.lease.terms.last_day is some(last) and last < case.today
  now = "The {if has_ended { "final rent was" } else { "rent is" }} {money(expected.rent)} a month."
  next = expected.scheduled else return now
  "{now} From {show.date(next.on)} it will be {money(next.proposal.new_rent)}."
}

fn expected_balance(expected: Outlook) -> Text {
  comparison = if expected.balance > 0 {
    "{money(expected.balance)} less than"
  } else if expected.balance < 0 {
    "{money(-expected.balance)} more than"
  } else {
    "exactly"
  }

  sentence = "In all, you have paid {comparison} the rent due to date."
  if not expected.is_provisional { return sentence }
  "{sentence} That may change, as a review is still to be settled."
}

test "a letter's rents, dates and balance agree with the model" (seed: u32) {
  case = drawn.of_each_kind(seed)
  (written, expected) = (Letter(case.account()), model.outlook(case))
  expect written.subject.starts_with("Notice") == (expected.offer is not none)
  expect written.paragraphs[0] == show.date(case.today)
  expect written.paragraphs[2].contains("New rents are rounded to whole pounds.")
    == (case.lease.terms.clause.rounding is :pound)
  expect written.paragraphs[3..5] == [expected_news(case, expected), expected_balance(expected)]
}

// A review that was rolled forward has no date on which it starts.
fn expect_written_out(enclosure: Enclosure, case: Case, sum: Proposal, starts: Date?) {
  answers = Map.of(enclosure.steps, it => (it.label, it.answer))
  expect enclosure.heading == "The review of {show.date(sum.review)}"
  expect answers.get("Base figure") == show.figure(Points.units(sum.base))
  expect answers.get("Review figure") == show.figure(Points.units(sum.latest))
  expect answers.get("Index change") == show.percent(Percent.units(sum.change))
  expect answers.get("Rate applied") == show.percent(Percent.units(sum.rate))
  expect (answers.get("Carried forward") else "0%") == show.percent(Percent.units(sum.carried))
  expect answers.get(if sum.penny_rent < sum.old_rent { "Fall" } else { "Rise" })
    == money((sum.penny_rent - sum.old_rent).abs())
  expect answers.get("To the penny")
    == if case.lease.terms.clause.rounding is :pound { some(money(sum.penny_rent)) } else { none }
  expect (answers.get("The lease allows") else money(sum.new_rent)) == money(sum.full_rent)
  expect answers.get("New rent") == money(sum.new_rent)
  expect answers.get("Starts from")
    == if sum.old_rent == sum.due { none } else { some(money(sum.old_rent)) }
  expect answers.get("First payable") == starts.map(show.date)
  expect answers.has("Rolled forward") == (starts is none)
  if sum.new_rent > sum.due and sum.served is some(served) {
    var ends = served
    while not model.has_run_out(case.lease.terms.notice, served, ends) { ends = after(ends, 1) }
    expect answers.get("Notice ends") == show.date(ends)
  } else {
    expect not answers.has("Notice ends")
  }
}

test "a notice writes out its own review, a statement each that takes effect, and both what rolled in" (
  seed: u32,
) {
  case = drawn.of_each_kind(seed)
  expected = model.outlook(case)
  reviews: List<Started> = if expected.offer is some(offer) {
    [offer.started]
  } else {
    expected.started
  }

  enclosures = Letter(case.account()).enclosures.filter(it => it.heading.starts_with("The review"))
  var sums = List<(Proposal, Date?)>()
  for started in reviews {
    for rolled in started.rolled_in { sums.push((rolled, none)) }
    sums.push((started.proposal, started.on))
  }

  expect enclosures.size == sums.size
  for at, (sum, starts) in sums { expect_written_out(enclosures[at], case, sum, starts) }
}

// Reads an amount such as "−£1,234.50" as a tenant would.
fn pence_in(amount: Str) -> Int {
  digits = amount.bytes.filter(it => it.is_digit()).utf8()?.to_int() else panic("that isn't money")
  if amount.starts_with("−") { -digits } else { digits }
}

test "a letter lists each month that differed or is outside the tenancy, and its lines add up to the balance" (
  seed: u32,
) {
  case = drawn.of_each_kind(seed)
  expected = model.outlook(case)
  differing = expected.listed.filter(it => it.due != it.paid or not expected.months.has(it))
  listed = Letter(case.account()).enclosures.first_where(it => it.heading.starts_with("Payments"))
  expect (listed is none) == differing.is_empty()
  steps = listed?.steps else return
  runs = steps[..steps.size - 1]
  var at = 0
  for run in runs {
    months = run.how.cut(' ').0.to_int() else panic("it starts with the number of months")
    covered = differing[at..at + months]
    expect run.label.starts_with(show.short_month(covered[0].date))
    mark = if expected.months.has(covered[0]) { "" } else { ", outside the tenancy" }
    expect run.label.ends_with("{show.short_month(covered[months - 1].date)}{mark}")
    expect covered[0].date.year_month().months_until(covered[months - 1].date.year_month())
      == months - 1
    expect covered.all(it => run.how == "{months} × ({money(it.due)} due − {money(it.paid)} paid)")
    expect pence_in(run.answer) == covered.sum(it => it.due - it.paid)
    at += months
  }

  expect at == differing.size
  expect steps[steps.size - 1].answer == show.balance(Pounds.units(expected.balance))
}
