import test_tabs { css, open_tab }
import ../helpers { month, whole_pound_flat }
import ./actions { copy_letter, open_saved }
import ./reading { headlines }

with test_tabs

test "a missed review gets a notice, and writing it doesn't count as serving it" {
  tab = open_tab("/?lease=2")
  tab.click("Write the notice")
  expect tab.texts(css(".prose"))[3..5] == [
    "Following the review of 1 November 2026, I’m giving you notice that the rent will rise from "
      + "£1,377.63 to £1,436.87 a month. The new rent is first payable on 1 May 2027.",
    "In all, you have paid £450.00 more than the rent due to date.",
  ]
  tab.click("Copy text")
  expect (tab.copied() else "").contains("\nNew rent: £1,377.63 + £59.24 = £1,436.87\n")
  expect not (tab.copied() else "").contains("Cost of the delay")
  tab.click("Close")
  expect tab.is_visible("Record notice")
}

test "a statement shows every review, and where the balance comes from" {
  tab = open_tab("/?lease=1")
  tab.click("Write a statement")
  expect tab.is_visible("In all, you have paid £479.49 less than the rent due to date.")
  expect tab.count(css(".enclosure")) == 5
  expect tab.texts(css(".enclosure:last-child .workings > div > *")) == [
    "Oct 2024 to Dec 2024", "3 × (£1,047.37 due − £997.50 paid)", "+£149.61",
    "Oct 2026 to Mar 2027", "6 × (£1,154.71 due − £1,099.73 paid)", "+£329.88",
    "Balance", "The sum of the differences", "£479.49 underpaid",
  ]
}

test "a stopped review gets no notice, and its statement says that it isn't final" {
  tab = open_tab("/?lease=3")
  tab.click("Write a statement")
  expect tab.texts(css(".prose"))[3..5] == [
    "The rent is £769.57 a month.",
    "In all, you have paid exactly the rent due to date. That may change, as a review is still to be settled.",
  ]
}

test "once notice is recorded, the statement gives the rent that's coming" {
  tab = open_tab("/?lease=2")
  tab.click("Record notice")
  tab.click("Write a statement")
  expect tab.is_visible("The rent is £1,377.63 a month. From 1 May 2027 it will be £1,436.87.")
}

test "a statement has words for a tenant with no name, and for an index with no lag" {
  var saved = whole_pound_flat(levels: [])
  saved.leases[0].terms.lag = 0
  saved.leases[0].terms.reviews.truncate(1)
  saved.indexes[0].figures[month("2023-10")] = 100
  saved.indexes[0].figures[month("2024-10")] = 104
  tab = open_saved(saved)
  expect headlines(tab) == ["£900.00", "None", "£1,050.00 underpaid"]
  statement = copy_letter(tab)
  expect statement.contains("\nDear Tenant,\n")
  expect statement.contains("following CPI as it stood in the month of each review.")
}
