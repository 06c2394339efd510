import ../helpers { account_of, april_lease, februaries }
import ../rules/lease { MissedReviews, Terms }
import ../rules/units { Figure, Limit, Rent }

const carrying = Clause { floor: 1, cap: 5, carries_excess: true, precision: :two_places }

fn last_review(
  clause: Clause,
  notices: [Str],
  levels: [Figure?],
  today: Str,
  missed_reviews: MissedReviews = :lapse,
) -> List<Text> {
  terms = Terms { ..april_lease(clause, notices), missed_reviews }
  account = account_of(terms, februaries(levels), today)
  for_landlord(account, account.schedule.reviews[notices.size - 1])
    .map(it => "{it.label}: {it.how} = {it.answer}")
}

test "a capped review with an excess brought forward and late notice" {
  notices = ["2021-03-01", "2022-03-01", "2023-04-20"]
  expect last_review(carrying, notices, [100, 110, 121, 124], "2024-01-01") == [
    "Base figure: CPI for February 2022 = 121.0",
    "Review figure: CPI for February 2023 = 124.0",
    "Index change: (124.0 − 121.0) ÷ 121.0 × 100, to two decimal places = 2.48%",
    "With earlier excess: 2.48% + 10% brought forward = 12.48%",
    "Rate applied: 12.48% is above the maximum = 5%",
    "Carried forward: 12.48% − 5% = 7.48%",
    "Rise: £1,102.50 × 5%, rounded down to stay within the maximum = £55.12",
    "New rent: £1,102.50 + £55.12 = £1,157.62",
    "Notice ends: Served 20 April 2023 + 1 month = 20 May 2023",
    "First payable: First rent day on or after both the review and the end of notice = 1 June 2023",
    "Cost of the delay: 2 months × £55.12, which the tenant doesn’t owe = £110.24",
  ]
}

test "a fall is subtracted, and has no notice" {
  expect last_review(Clause {}, [""], [100, 97.5], "2021-06-01")[3..] == [
    "Rate applied: −2.5% applies in full = −2.5%",
    "Fall: £1,000.00 × 2.5%, to the nearest penny = £25.00",
    "New rent: £1,000.00 − £25.00 = £975.00",
    "First payable: First rent day on or after the review = 1 April 2021",
  ]
}

test "a missed review is dated as if its notice were served today" {
  steps = last_review(carrying, [""], [100, 99], "2021-06-10")
  expect steps.has("Rate applied: −1% is below the minimum = 1%")
  expect steps.has("Notice ends: If served today, 10 June 2021 + 1 month = 10 July 2021")
}

test "an excess that isn't carried is shown as lost" {
  expect last_review(Clause { cap: 5 }, [""], [100, 108], "2021-06-10")
    .has("Lost to the cap: 8% − 5% = 3%")
}

test "a stopped review has no workings" {
  expect last_review(carrying, ["2021-03-01"], [100], "2021-06-10").is_empty()
}

test "the review after a missed one says why its base is older" {
  expect last_review(carrying, ["", ""], [100, 104, 108], "2022-03-01")[0]
    == "Base figure: CPI for February 2020, as the review before hasn’t taken effect = 100.0"
}

test "where a missed review counts, the next starts from its figure and its uncharged rent" {
  (today, fate) = each(("2022-02-01", "hasn’t been"), ("2022-02-02", "was never"))
  steps = last_review(carrying, ["", ""], [100, 104, 106.08], today, missed_reviews: :count)
  expect steps[0] == "Base figure: CPI for February 2021 = 104.0"
  expect steps[4..7] == [
    "Starts from: The new rent from 1 April 2021, which {fate} charged, leaving the rent due at £1,000.00 = £1,040.00",
    "Rise: £1,040.00 × 2%, to the nearest penny = £20.80",
    "New rent: £1,040.00 + £20.80 = £1,060.80",
  ]
}

// The lines from the rise or fall to the new rent, as the index goes from 100 to `latest`.
fn in_pounds(rent: Rent, latest: Figure, cap: Limit? = none, noticed: Rent? = none) -> List<Text> {
  var terms = Terms { ..april_lease(Clause { cap, rounding: :pound }, ["2021-03-01"]), rent }
  terms.reviews[0].noticed_rent = noticed
  account = account_of(terms, februaries([100, latest]), "2021-06-01")
  steps = for_tenant(account, account.schedule.reviews[0])
  first = steps.find_where(it => it.label is "Rise" | "Fall") else panic("it's worked out")
  last = steps.find_where(it => it.label == "New rent") else panic("it's worked out")
  steps[first..last + 1].map(it => "{it.label}: {it.how} = {it.answer}")
}

test "in whole pounds, the rent to the penny is followed by its rounding" {
  expect in_pounds(865, 103.2) == [
    "Rise: £865.00 × 3.2%, to the nearest penny = £27.68",
    "To the penny: £865.00 + £27.68 = £892.68",
    "New rent: £892.68 rounded to the nearest pound = £893.00",
  ]
  expect in_pounds(850, 99.95) == [
    "Fall: £850.00 × 0.05%, to the nearest penny = £0.43",
    "To the penny: £850.00 − £0.43 = £849.57",
    "New rent: £849.57 rounded to the nearest pound = £850.00",
  ]
}

test "a notice holds the rent after it has been rounded" {
  expect in_pounds(865, 103.2, noticed: 892.68)[1..] == [
    "To the penny: £865.00 + £27.68 = £892.68",
    "The lease allows: £892.68 rounded to the nearest pound = £893.00",
    "New rent: Held back, as the notice was for £892.68 = £892.68",
  ]
}

test "a rent that the cap keeps from the nearest pound says so" {
  expect in_pounds(870.10, 110, cap: 5) == [
    "Rise: £870.10 × 5%, rounded down to stay within the maximum = £43.50",
    "To the penny: £870.10 + £43.50 = £913.60",
    "New rent: £913.60 rounded down to a whole pound to stay within the maximum = £913.00",
  ]
  expect in_pounds(865, 110, cap: 0.1)[2]
    == "New rent: £865.86 rounded down to a whole pound to stay within the maximum = £865.00"
  expect in_pounds(865, 110, cap: 5)[2]
    == "New rent: £908.25 rounded to the nearest pound = £908.00"
}

test "a rent that keeps its pence says why" {
  expect in_pounds(865.40, 100)[2]
    == "New rent: Not rounded, as it’s the rent that the review started from = £865.40"
  expect in_pounds(865.40, 100.01)[2]
    == "New rent: Kept at £865.40, as rounding £865.49 would turn a rise into a fall = £865.40"
  expect in_pounds(865.90, 99.99)[2]
    == "New rent: Kept at £865.90, as rounding £865.81 would turn a fall into a rise = £865.90"
  expect in_pounds(865.40, 110, cap: 0.05)[2]
    == "New rent: Kept at £865.40, as rounding £865.83 up would break the maximum, and down would "
      + "turn a rise into a fall = £865.40"
}
