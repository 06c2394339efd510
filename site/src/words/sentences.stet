// A lease's clause and its reviews in plain words.
import ../rules/account { Account }
import ../rules/clause { Clause }
import ../rules/review { Review }
import ./show

pub fn clause_summary(account: Account) -> Text {
  terms = account.lease.terms
  when = if terms.lag == 0 {
    "in the month of"
  } else {
    "{terms.lag.with_noun("month", "months")} before"
  }

  rounding = match terms.clause.rounding {
    :penny => ""
    :pound => "New rents are rounded to whole pounds. "
  }

  missed = match terms.missed_reviews {
    :lapse => ""
    :count => "A missed review still counts towards later rents, but no rise is backdated. "
  }

  "{show.money(terms.rent)} a month from {show.date(terms.start)}, following {account.index.name} "
    + "as it stood {when} each review. {limits(terms.clause)} {rounding}{missed}"
    + "The notice period is {show.period(terms.notice)}."
}

pub fn limits(clause: Clause) -> Text {
  lower = match clause.floor {
    none => "The rent can fall"
    some(floor) if floor == 0 => "The rent never falls"
    some(floor) => "The minimum rise is {show.limit(floor)}"
  }

  cap = clause.cap else return "{lower}, and there’s no cap."
  excess = if clause.carries_excess { "carries forward" } else { "is lost" }
  "{lower}, and the cap is {show.limit(cap)}. Any excess {excess}."
}

// What has become of a review, and what the landlord should do about it.
pub fn advice(account: Account, review: Review) -> Text {
  match account.standing(review) {
    :in_force(since) => "Payable from {show.date(since)}.{why_held(review)}"
    :starting(on) => "First payable on {show.date(on)}.{why_held(review)}"
    :notice_due(serve_by, first) =>
      "Serve notice by {show.date(serve_by)} for the rise to start on time, on {show.date(first)}."
    :missed(serve_by, first) => "No notice is recorded, so the rise isn’t payable. Serve it by {show.date(serve_by)} and the rise starts on {show.date(first)}.{last_chance(account, review)}"
    :lapsed => why_lapsed(review)
    :rolled_forward => why_rolled_forward(review)
    :stopped => why_stopped(account, review)
    :waiting => "An earlier review has stopped, so there’s no rent to start from."
    :upcoming =>
      "This will need the {account.index.name} figure for {show.month(review.index_month)}."
  }
}

pub fn rate_warnings(account: Account, review: Review) -> List<Text> {
  review.rate_like_figures().map((month, figure) => {
    "The {account.index.name} figure for {show.month(month)} is {show.figure(figure)}, which looks "
      + "like a rate of inflation. The index’s level is wanted, such as 131.5."
  })
}

fn why_held(review: Review) -> Text {
  sum = review.sum() else return ""
  if not sum.is_held() { return "" }
  " The lease allows {show.money(sum.full_rent)}, but a rise stops at the rent in its notice. Check that rent below."
}

fn last_chance(account: Account, review: Review) -> Text {
  cutoff = review.cutoff else return ""
  terms = account.lease.terms
  fate = if review.can_roll_forward { "is rolled forward" } else { "lapses" }
  " It {fate} if there’s no notice by {show.date(terms.notice.deadline(terms.rent_day(cutoff - 1)))}."
}

fn why_lapsed(review: Review) -> Text {
  if review.outcome is :worked(_, :needs_notice) {
    "No notice is recorded, and it’s too late to serve one. If you did serve it, record the date."
  } else {
    "This rent couldn’t start before the next review or the end of the tenancy."
  }
}

fn why_rolled_forward(review: Review) -> Text {
  comes_in = "It comes in with the next review that takes effect, and isn’t backdated."
  if review.outcome is :worked(_, :needs_notice) {
    return "No notice is recorded, and it’s too late for this rent to start by itself. {comes_in} "
      + "If you did serve one, record the date."
  }

  unheld = if review.entry.noticed_rent is some(named)
      and review.sum() is some(sum)
      and named < sum.new_rent {
    " Its notice named {show.money(named)}, but never took effect, so it holds nothing."
  } else {
    ""
  }

  "This rent couldn’t start before the next review. {comes_in}{unheld}"
}

fn why_stopped(account: Account, review: Review) -> Text {
  :missing(months) = review.outcome
    else return "The new rent would be outside £0.01 to £1,000,000. Check the index figures."

  names = months.map(show.month).join(" or ")
  "There’s no {account.index.name} figure for {names}. The review stops here, as a figure is never guessed."
}
