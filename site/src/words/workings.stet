// Writes out a review's calculation, so that a tenant can check it with a pocket calculator.
import ../rules/account { Account }
import ../rules/clause { Clause, Sum, nearest_pound, share_to_nearest_penny }
import ../rules/review { Review }
import ../rules/standing
import ./show

pub data Working { key label: Text, how: Text, answer: Text, is_result: Bool }

fn step(label: Str, how: Str, answer: Str, is_result: Bool = false) -> Working {
  Working { label, how, answer, is_result }
}

pub fn for_landlord(account: Account, review: Review) -> List<Working> {
  for_tenant(account, review) + delay_steps(account, review)
}

// There are none for a review that has stopped.
pub fn for_tenant(account: Account, review: Review) -> List<Working> {
  sum = review.sum() else return []
  clause = account.lease.terms.clause
  index_steps(account, review, sum)
    + limit_steps(clause, sum)
    + uncharged_steps(account, review, sum)
    + rent_steps(clause, sum)
    + date_steps(account, review, sum)
}

fn review_before(account: Account, review: Review) -> Review? {
  account.schedule.reviews.last_where(it => it.entry.date < review.entry.date)
}

fn index_steps(account: Account, review: Review, sum: Sum) -> List<Working> {
  (base, latest) = (show.figure(sum.base), show.figure(sum.latest))
  precision = account.lease.terms.clause.precision
  why = if account.lease.terms.missed_reviews is :lapse
      and review_before(account, review)?.outcome is some(:worked(_, :needs_notice | :too_late)) {
    ", as the review before hasn’t taken effect"
  } else {
    ""
  }

  [
    step("Base figure", "{account.index.name} for {show.month(review.base_month)}{why}", base),
    step("Review figure", "{account.index.name} for {show.month(review.index_month)}", latest),
    step(
      "Index change",
      "({latest} − {base}) ÷ {base} × 100, to {precision.label}",
      show.percent(sum.change),
    ),
  ]
}

fn limit_steps(clause: Clause, sum: Sum) -> List<Working> {
  (wanted, rate) = (show.percent(sum.wanted()), show.percent(sum.rate))
  var steps = List<Working>()
  if sum.brought_forward > 0 {
    how = "{show.percent(sum.change)} + {show.percent(sum.brought_forward)} brought forward"
    steps.push(step("With earlier excess", how, wanted))
  }

  steps.push(step("Rate applied", "{wanted} {against_limits(clause, sum)}", rate))
  if sum.carried_forward > 0 {
    steps.push(step("Carried forward", "{wanted} − {rate}", show.percent(sum.carried_forward)))
  } else if sum.wanted() > sum.rate {
    steps.push(step("Lost to the cap", "{wanted} − {rate}", show.percent(sum.wanted() - sum.rate)))
  }

  steps
}

fn against_limits(clause: Clause, sum: Sum) -> Text {
  if sum.wanted() > sum.rate { return "is above the maximum" }
  if sum.wanted() < sum.rate { return "is below the minimum" }
  if clause.floor is none and clause.cap is none {
    "applies in full"
  } else {
    "is within the limits"
  }
}

fn uncharged_steps(account: Account, review: Review, sum: Sum) -> List<Working> {
  if sum.old_rent == sum.rent_due { return [] }
  previous = review_before(account, review) else panic("the first review starts from the rent due")
  fate = if account.standing(previous).needs_notice() { "hasn’t been" } else { "was never" }
  how = "The new rent from {show.date(previous.entry.date)}, which {fate} charged, leaving "
    + "the rent due at {show.money(sum.rent_due)}"
  [step("Starts from", how, show.money(sum.old_rent))]
}

fn rent_steps(clause: Clause, sum: Sum) -> List<Working> {
  change = sum.penny_rent - sum.old_rent
  (old_rent, amount) = (show.money(sum.old_rent), show.money(change.abs()))
  (label, sign) = if change < 0 { ("Fall", "−") } else { ("Rise", "+") }
  rounding = if change < share_to_nearest_penny(sum.old_rent, sum.rate) {
    "rounded down to stay within the maximum"
  } else {
    "to the nearest penny"
  }

  var steps = List<Working>(), how = "{old_rent} {sign} {amount}"
  steps.push(step(label, "{old_rent} × {show.percent(sum.rate.abs())}, {rounding}", amount))
  if clause.rounding is :pound {
    steps.push(step("To the penny", how, show.money(sum.penny_rent)))
    how = how_rounded(sum)
  }

  if sum.is_held() and sum.noticed_rent is some(noticed) {
    steps.push(step("The lease allows", how, show.money(sum.full_rent)))
    how = "Held back, as the notice was for {show.money(noticed)}"
  }

  steps + [step("New rent", how, show.money(sum.new_rent), is_result: true)]
}

// How a lease in whole pounds got from the rent to the penny to the rent that it allows.
fn how_rounded(sum: Sum) -> Text {
  if sum.penny_rent == sum.old_rent {
    return "Not rounded, as it’s the rent that the review started from"
  }

  (exact, nearest) = (show.money(sum.penny_rent), nearest_pound(sum.penny_rent))
  if sum.full_rent == nearest { return "{exact} rounded to the nearest pound" }
  kept = "Kept at {show.money(sum.old_rent)}, as rounding {exact}"
  if sum.penny_rent < sum.old_rent { return "{kept} would turn a fall into a rise" }
  if nearest < sum.old_rent { return "{kept} would turn a rise into a fall" }
  if sum.full_rent == nearest - 1 {
    "{exact} rounded down to a whole pound to stay within the maximum"
  } else {
    "{kept} up would break the maximum, and down would turn a rise into a fall"
  }
}

fn date_steps(account: Account, review: Review, sum: Sum) -> List<Working> {
  terms = account.lease.terms
  stands = account.standing(review)
  var steps = List<Working>()
  if sum.is_rise() and (review.entry.notice_served is not none or stands.needs_notice()) {
    served = review.entry.notice_served else account.today
    when = if stands.needs_notice() { "If served today," } else { "Served" }
    how = "{when} {show.date(served)} + {show.period(terms.notice)}"
    steps.push(step("Notice ends", how, show.date(terms.notice.end(served))))
  }

  if stands.first_payable() is some(date) {
    after = if sum.is_rise() { "both the review and the end of notice" } else { "the review" }
    steps.push(
      step("First payable", "First rent day on or after {after}", show.date(date), is_result: true)
    )
  }

  if stands is :rolled_forward {
    how = "Not charged, but the next review starts from it"
    steps.push(step("Rolled forward", how, show.money(sum.new_rent)))
  }

  steps
}

fn delay_steps(account: Account, review: Review) -> List<Working> {
  delay = standing.delay(review, account.lease.terms, account.today) else return []
  months = delay.months.with_noun("month", "months")
  how = "{months} × {show.money(delay.rise)}, which the tenant doesn’t owe"
  [step("Cost of the delay", how, show.money(delay.rise * delay.months))]
}
