// Flat 3, whose missed reviews count, as the page shows it on 1 March 2027.
import test_tabs { BrowserTab, css }
import ../helpers { day, missed_review_flat, timely_notices }
import ../rules/portfolio { Portfolio }
import ../rules/units { Figure }
import ./actions { copy_letter, open_card, open_saved, open_working }
import ./reading { badges, cost, headlines, saved_in }

with test_tabs

// Cards are listed latest first.
fn headings(tab: BrowserTab) -> List<Text> { tab.texts(css(".change")) }

fn advice(tab: BrowserTab, number: Int) -> Text {
  tab.texts(css("{open_card(tab, number)} .advice"))[0]
}

const all_three: List<Text> = [
  "The review of 1 October 2024",
  "The review of 1 October 2025",
  "The review of 1 October 2026",
]

fn enclosures(tab: BrowserTab) -> List<Text> { tab.texts(css(".enclosure h3")) }

fn cost_notes(tab: BrowserTab) -> List<Text> { tab.texts(css(".missed-cost dd.muted")) }

// August 2025 is 107.8, and there's no minimum.
fn with_falling_index(august_2026: Figure) -> Portfolio {
  var saved = missed_review_flat(levels: [100, 110, 107.8, august_2026])
  saved.leases[0].terms.clause.floor = none
  saved
}

// The notice for 2025 named £1,030, and that for 2026 was on time.
fn with_low_notice(served: Str) -> Portfolio {
  var saved = missed_review_flat(["", served, "2026-09-01"])
  saved.leases[0].terms.reviews[1].noticed_rent = 1030
  saved
}

test "earlier reviews are rolled into the missed one, which alone is flagged" {
  tab = open_saved(missed_review_flat())
  expect badges(tab) == ["Missed", "Rolled forward", "Rolled forward"]
  expect headings(tab)
    == ["£1,000.00 → £1,124.76", "£1,000.00 → £1,092.00", "£1,000.00 → £1,050.00"]
  expect tab.count(css(".change.lapsed")) == 0
  expect headlines(tab) == ["£1,000.00", "£1,124.76", "1 Apr 2027", "Nothing owed"]
  expect tab.is_visible("+£124.76 a month")
  expect advice(tab, 2)
    == "No notice is recorded, and it’s too late for this rent to start by itself. It comes in with "
      + "the next review that takes effect, and isn’t backdated. If you did serve one, record the date."
  expect [3, 2, 1].filter_map(number => open_working(tab, number, "Cost of the delay")) == [
    "12 months × £50.00, which the tenant doesn’t owe = £600.00",
    "12 months × £92.00, which the tenant doesn’t owe = £1,104.00",
    "6 months × £124.76, which the tenant doesn’t owe = £748.56",
  ]
  tab.click("All leases")
  expect tab.texts(css(".list a")) == ["Flat 3, review of 1 October 2026", "Flat 3, next review"]
}

test "the notice goes from the rent due, and encloses the reviews that were rolled into it" {
  tab = open_saved(missed_review_flat())
  tab.click("Write the notice")
  expect tab.texts(css(".prose"))[2..4] == [
    "Your lease sets the rent at £1,000.00 a month from 1 October 2023, following CPI as it stood 2 "
      + "months before each review. The minimum rise is 1%, and the cap is 5%. Any excess is lost. A "
      + "missed review still counts towards later rents, but no rise is backdated. The notice period "
      + "is 1 month.",
    "Following the review of 1 October 2026, I’m giving you notice that the rent will rise from "
      + "£1,000.00 to £1,124.76 a month. The new rent is first payable on 1 April 2027.",
  ]
  expect enclosures(tab) == all_three
  tab.click("Copy text")
  expect (tab.copied() else "").contains(
    "\nRolled forward: Not charged, but the next review starts from it = £1,050.00\n"
  )
}

test "a notice that's recorded today is for all three rises, and nothing is backdated" {
  tab = open_saved(missed_review_flat())
  tab.click("Record notice")
  tab.reload()
  expect saved_in(tab).leases[0].terms.reviews[2].noticed_rent == 1124.76
  expect badges(tab) == ["Scheduled", "Rolled forward", "Rolled forward"]
  expect headlines(tab) == ["£1,000.00", "£1,124.76", "1 Apr 2027", "Nothing owed"]
}

test "an excess is carried through reviews that were rolled forward" {
  var saved = missed_review_flat()
  saved.leases[0].terms.clause.carries_excess = true
  tab = open_saved(saved)
  expect tab.texts(css(".change strong")) == ["£1,157.62", "£1,102.50", "£1,050.00"]
  expect open_working(tab, 1, "Carried forward") == "7% − 5% = 2%"
}

test "a late notice brings in the review before it too" {
  tab = open_saved(missed_review_flat(["", "2025-12-15", "2026-09-01"]))
  expect headings(tab)
    == ["£1,092.00 → £1,124.76", "£1,000.00 → £1,092.00", "£1,000.00 → £1,050.00"]
  expect [2, 1].map(number => advice(tab, number))
    == ["Payable from 1 February 2026.", "Payable from 1 October 2026."]
  expect headlines(tab) == ["£1,124.76", "None", "£1,484.56 underpaid"]
  tab.click("Write a statement")
  expect enclosures(tab) == all_three + ["Payments that differed from the rent"]
}

test "a notice that named less holds the rent below one that was rolled forward" {
  tab = open_saved(with_low_notice("2025-12-15"))
  expect badges(tab) == ["Applied", "Applied", "Held to its notice", "Rolled forward"]
  expect headings(tab)[..2] == ["£1,030.00 → £1,060.90", "£1,000.00 → £1,030.00"]
  expect advice(tab, 2).starts_with("Payable from 1 February 2026. The lease allows £1,092.00,")
  expect headlines(tab) == ["£1,060.90", "None", "£605.40 underpaid"]
}

test "a notice that came too late holds nothing, and its card says so" {
  tab = open_saved(with_low_notice("2026-09-15"))
  expect badges(tab) == ["Applied", "Rolled forward", "Rolled forward"]
  expect headings(tab)[..2] == ["£1,000.00 → £1,124.76", "£1,000.00 → £1,092.00"]
  expect advice(tab, 2)
    == "This rent couldn’t start before the next review. It comes in with the next review that takes "
      + "effect, and isn’t backdated. Its notice named £1,030.00, but never took effect, so it holds nothing."
  expect headlines(tab) == ["£1,124.76", "None", "£748.56 underpaid"]
}

test "a rent above the rent due needs notice, though the index stood still or fell" {
  tab = open_saved(with_falling_index(107.8))
  expect badges(tab) == ["Missed", "Rolled forward", "Rolled forward"]
  expect headings(tab)[..2] == ["£1,000.00 → £1,029.00", "£1,000.00 → £1,029.00"]
  expect headlines(tab) == ["£1,000.00", "£1,029.00", "1 Apr 2027", "Nothing owed"]
  expect tab.value("Rent in the notice (£)") == "1029.00"
  tab.click("Write the notice")
  expect tab.texts(css(".prose"))[3].contains("rise from £1,000.00 to £1,029.00 a month")
}

test "a rent below the rent due starts at its review, with no notice" {
  tab = open_saved(with_falling_index(102.41))
  expect headings(tab)[0] == "£1,000.00 → £977.55"
  expect advice(tab, 1) == "Payable from 1 October 2026." and not tab.is_visible("Record notice")
  expect headlines(tab) == ["£977.55", "None", "£134.70 overpaid"]
}

test "a missed review's missing figure stops it, and the next one waits" {
  tab = open_saved(missed_review_flat(levels: [100, 110, none, 117.832]))
  expect badges(tab) == ["Waiting", "Stopped", "Rolled forward"]
  expect headlines(tab) == ["£1,000.00", "Not known", "Nothing owed"]
}

test "the last review lapses if the tenancy ends first" {
  var saved = missed_review_flat()
  saved.leases[0].terms.last_day = day("2027-03-20")
  tab = open_saved(saved)
  expect badges(tab) == ["Lapsed", "Rolled forward", "Rolled forward"]
  expect headlines(tab) == ["£1,000.00", "None", "Nothing owed"]
  expect tab.is_visible("Write a statement")
}

test "what missing has cost is the same for Flat 3, whether its reviews count or lapse" {
  var saved = missed_review_flat()
  saved.leases[0].terms.missed_reviews = each(:count, :lapse)
  tab = open_saved(saved)
  expect tab.texts(css(".missed-cost dt")) == ["On-time rent now", "In all"]
  expect cost(tab) == ["£1,124.76", "£2,452.56 more"]
  expect cost_notes(tab) == ["a month", "would have been due"]
  expect tab.has_text(css(".missed-cost"), "The tenant doesn’t owe this")
  expect tab.texts(css("figcaption .on-time")) == ["On-time rent"]

  // Of 46 months, the on-time rent steps after 12, 24 and 36, and today is in the 42nd.
  across = (tab.attribute(css("path.on-time"), "d") else "").split('H')
    .list()
    .map(it => Text(it.cut('V').0))
  expect across[1..] == ["26.09", "52.17", "78.26", "91.30"]

  // The overview's sketch has no legend to name it in.
  tab.click("All leases")
  expect tab.count(css("path.rent")) == 1 and tab.count(css("path.on-time")) == 0
}

test "with every notice in time, either choice gives the same rent, and no cost is shown" {
  var saved = missed_review_flat(timely_notices)
  saved.leases[0].terms.missed_reviews = each(:count, :lapse)
  tab = open_saved(saved)
  expect headlines(tab) == ["£1,124.76", "None", "£2,452.56 underpaid"]
  expect tab.count(css(".missed-cost, .on-time")) == 0
}

test "the cost of a late notice stays out of the statement and the CSV file" {
  tab = open_saved(missed_review_flat(["", "2025-12-15", "2026-09-01"]))
  expect cost(tab) == ["£1,124.76", "£968.00 more"]
  statement = copy_letter(tab)
  expect statement.contains("£1,484.56") and not statement.contains("968")
  tab.click("Payments")
  tab.click("Download CSV")
  sheet = tab.downloads()[0].text()
  expect sheet.contains("1484.56") and not sheet.contains("968") and not sheet.contains("1050")
}

test "a fall that has started doesn't undo the cost of the years before it" {
  expect cost(open_saved(with_falling_index(102.41))) == ["£977.55", "£948.00 more"]
}

test "both amounts are provisional while a review is stopped" {
  tab = open_saved(missed_review_flat(levels: [100, 110, none, 117.832]))
  expect cost(tab) == ["£1,050.00", "£1,500.00 more"]
  expect cost_notes(tab) == ["a month (provisional)", "would have been due (provisional)"]
}

test "the cost stops growing when the tenancy ends" {
  var saved = missed_review_flat()
  saved.leases[0].terms.last_day = day("2026-11-30")
  tab = open_saved(saved)
  expect tab.is_visible("Final on-time rent") and cost(tab) == ["£1,124.76", "£1,953.52 more"]
}

test "where reviews lapse, being on time can mean that less would have been due" {
  var saved = missed_review_flat(["", "2025-09-01", ""], levels: [100, 120, 105, 105])
  saved.leases[0].terms.missed_reviews = :lapse
  saved.leases[0].terms.clause.floor = none
  tab = open_saved(saved)
  expect headlines(tab) == ["£1,050.00", "None", "£900.00 underpaid"]
  expect cost(tab) == ["£918.75", "£1,762.50 less"]
}
