// A letter to the tenant. It's the notice of a rise if one is due, and otherwise a statement.
import ../rules/account { Account }
import ../rules/ledger { Ledger, Line }
import ../rules/review { Review }
import ./sentences
import ./show
import ./workings { Working }

pub data Enclosure { key heading: Text, steps: List<Working> }
pub data Letter { subject: Text, paragraphs: List<Text>, enclosures: List<Enclosure> }

pub fn Letter.new(account: Account) -> Letter {
  body = notice(account) else statement(account)
  tenant = if account.lease.tenant.is_empty() { "Tenant" } else { account.lease.tenant }
  var paragraphs: List<Text> = [
    show.date(account.today),
    "Dear {tenant},",
    "Your lease sets the rent at {sentences.clause_summary(account)}",
  ]

  paragraphs += body.paragraphs
  paragraphs += [balance_paragraph(account), "Yours sincerely,"]
  Letter { ..body, paragraphs, enclosures: body.enclosures + differences(account.ledger) }
}

fn notice(account: Account) -> Letter? {
  review = try account.awaiting_notice()
  sum = try review.sum()
  first_payable = try account.standing(review).first_payable()
  news = "Following the review of {show.date(review.entry.date)}, I’m giving you notice that the "
    + "rent will rise from {show.money(sum.rent_due)} to {show.money(sum.new_rent)} a month. The "
    + "new rent is first payable on {show.date(first_payable)}."
  Letter {
    subject: "Notice of a new rent for {account.lease.name}",
    paragraphs: [news],
    enclosures: calculations(account, review),
  }
}

fn statement(account: Account) -> Letter {
  verb = if account.lease.terms.has_ended(account.today) { "final rent was" } else { "rent is" }
  var news = "The {verb} {show.money(account.rent_now())} a month."
  if account.new_rent() is some(next) {
    news += " From {show.date(next.first_payable)} it will be {show.money(next.rent)}."
  }

  applied = account.schedule.reviews.filter(it => it.takes_effect())
  Letter {
    subject: "Rent statement for {account.lease.name}",
    paragraphs: [news],
    enclosures: applied.flat_map(it => calculations(account, it)),
  }
}

fn balance_paragraph(account: Account) -> Text {
  balance = account.ledger.balance
  comparison = if balance == 0 {
    "exactly"
  } else {
    "{show.money(balance.abs())} {if balance > 0 { "less" } else { "more" }} than"
  }

  caveat = if account.is_balance_provisional() {
    " That may change, as a review is still to be settled."
  } else {
    ""
  }

  "In all, you have paid {comparison} the rent due to date.{caveat}"
}

fn calculations(account: Account, review: Review) -> List<Enclosure> {
  (account.schedule.rolled_into(review) + [review]).map(it => calculation(account, it))
}

fn calculation(account: Account, review: Review) -> Enclosure {
  Enclosure {
    heading: "The review of {show.date(review.entry.date)}",
    steps: workings.for_tenant(account, review),
  }
}

fn differences(ledger: Ledger) -> List<Enclosure> {
  var steps = runs_of(ledger.months_in_balance)
    .filter(run => run.first.difference != 0 or run.first.is_outside)
    .map(describe)
  if steps.is_empty() { return [] }
  steps.push(Working {
    label: "Balance",
    how: "The sum of the differences",
    answer: show.balance(ledger.balance),
    is_result: true,
  })

  [Enclosure { heading: "Payments that differed from the rent", steps }]
}

// Months in a row that had the same rent and the same payment. Those outside the tenancy may have
// gaps between them, so each stands alone.
data Run { first: Line, last: Line, months: Int }

fn runs_of(lines: [Line]) -> List<Run> {
  var runs = List<Run>()
  for line in lines {
    if runs.last() is some(run)
        and not line.is_outside
        and run.last.due == line.due
        and run.last.paid == line.paid {
      runs[runs.size - 1] = Run { first: run.first, last: line, months: run.months + 1 }
    } else {
      runs.push(Run { first: line, last: line, months: 1 })
    }
  }

  runs
}

fn describe(run: Run) -> Working {
  (from, to) = (show.short_month(run.first.date), show.short_month(run.last.date))
  when = if run.months == 1 { from } else { "{from} to {to}" }
  Working {
    label: if run.first.is_outside { "{when}, outside the tenancy" } else { when },
    how: "{run.months} × ({show.money(run.first.due)} due − {show.money(run.first.paid)} paid)",
    answer: show.signed_money(run.first.difference * run.months),
    is_result: false,
  }
}

pub fn Letter.as_text(self) -> Text {
  var blocks: List<Text> = [@subject]
  blocks += @paragraphs
  for enclosure in @enclosures {
    lines = enclosure.steps.map(step => "{step.label}: {step.how} = {step.answer}")
    blocks.push("{enclosure.heading}\n{lines.join("\n")}")
  }

  blocks.join("\n\n")
}
