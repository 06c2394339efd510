// A page test's today is 1 March 2027.
import test_tabs { css, open_tab, wait }

with test_tabs

test "a missed review gives the new rent, its first payable date and the balance" {
  tab = open_tab("/?lease=2")
  expect tab.texts(css(".stats dt")) == ["Rent now", "New rent", "First payable", "Balance"]

  // £1,377.63 × 4.3% is £59.24, and 12 × (£1,375.00 − £1,337.50) is £450.
  expect tab.texts(css(".stats dd")) == [
    "£1,377.63", "a month",
    "£1,436.87", "+£59.24 a month",
    "1 May 2027", "if notice is served today",
    "£450.00 overpaid", "over 41 months",
  ]
  expect tab.texts(css(".review .badge")) == ["Upcoming", "Missed", "Applied", "Applied"]
  expect tab.texts(css(".advice")) == [
    "No notice is recorded, so the rise isn’t payable. Serve it by 1 March 2027 and the rise starts "
      + "on 1 May 2027. It lapses if there’s no notice by 1 August 2027.",
  ]
  expect tab.texts(css(".answer")) == [
    "377.5", "393.6", "4.3%", "4.3%", "£59.24", "£1,436.87", "1 May 2027", "1 May 2027", "£355.44",
  ]
}

test "a stopped review gives no new rent, and its balance is provisional" {
  tab = open_tab("/?lease=3")
  expect tab.texts(css(".stats dd"))[2..] == [
    "Not known", "The 1 Jan 2027 review has stopped",
    "Nothing owed", "Provisional while a review is stopped",
  ]
  expect tab.texts(css(".advice"))[0]
    .starts_with("There’s no Example CPI figure for November 2026.")
}

test "the clause is put into words" {
  expect open_tab("/?lease=1").texts(css(".clause"))[0]
    == "£950.00 a month from 1 October 2022, following Example CPI as it stood 3 months before "
      + "each review. The minimum rise is 1%, and the cap is 5%. Any excess carries forward. "
      + "The notice period is 1 month."
}

test "the first payable date moves on when a tab is left open overnight" {
  tab = open_tab("/?lease=2")
  wait(16h)
  expect tab.texts(css(".stats dd"))[4] == "1 Jun 2027"
}

test "each review's card gives its old and new rent, and opens to show its own calculation" {
  tab = open_tab("/?lease=1")
  expect tab.texts(css(".change")) == [
    "£1,099.73 → £1,154.71",
    "£1,047.37 → £1,099.73",
    "£997.50 → £1,047.37",
    "£950.00 → £997.50",
  ]
  tab.click(css(".date", text: "1 October 2023"))
  expect tab.texts(css(".review:last-child .answer"))[..7]
    == ["110.0", "120.1", "9.18%", "5%", "4.18%", "£47.50", "£997.50"]
}
