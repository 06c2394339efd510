// Numbers and dates as a British lease writes them, whatever the browser's language is.
import time { Date, YearMonth }
import ../rules/calendar { NoticePeriod }
import ../rules/units { Limit, Percent, Points, Pounds }

pub fn money(amount: Pounds) -> Text {
  pence = amount.units.abs()
  "{minus_if(amount < 0)}£{(pence / 100).with_commas()}.{(pence % 100).zero_pad(2)}"
}

pub fn signed_money(amount: Pounds) -> Text {
  if amount > 0 { "+{money(amount)}" } else { money(amount) }
}

pub fn balance(amount: Pounds) -> Text {
  if amount == 0 { return "Nothing owed" }
  "{money(amount.abs())} {if amount > 0 { "underpaid" } else { "overpaid" }}"
}

pub fn more_or_less(amount: Pounds) -> Text {
  if amount == 0 { return "The same" }
  "{money(amount.abs())} {if amount > 0 { "more" } else { "less" }}"
}

pub fn percent(rate: Percent) -> Text {
  "{minus_if(rate < 0)}{without_spare_zeros("{rate.abs()}")}%"
}

// For a label with little room, such as "+4.61%".
pub fn rough_change(rate: Percent) -> Text {
  rounded = rate.round(2, :half_up) else panic("a rate is far from overflowing")
  if rounded > 0 { "+{percent(rounded)}" } else { percent(rounded) }
}

pub fn limit(rate: Limit) -> Text { percent(units.as_percent(rate)) }

// Indexes are published with at least one decimal place.
pub fn figure(level: Points) -> Text {
  digits = without_spare_zeros("{level}")
  if digits.has('.') { digits } else { "{digits}.0" }
}

pub fn month(of: YearMonth) -> Text { "{time.month_names[of.month - 1]} {of.year}" }

pub fn date(day: Date) -> Text { "{day.day} {month(day.year_month())}" }

pub fn short_month_name(number: time.Month) -> Text { time.month_names[number - 1].first_bytes(3) }

pub fn short_month(day: Date) -> Text { "{short_month_name(day.month)} {day.year}" }

pub fn short_date(day: Date) -> Text { "{day.day} {short_month(day)}" }

pub fn period(notice: NoticePeriod) -> Text {
  notice.length.with_noun(notice.unit.singular, notice.unit.name)
}

fn minus_if(is_negative: Bool) -> Text {
  if is_negative { "−" } else { "" }
}

fn without_spare_zeros(decimal: Str) -> Text {
  var digits = decimal
  while digits.strip_suffix("0") is some(shorter) { digits = shorter }
  digits.strip_suffix(".") else digits
}

expect money(1234.5) == "£1,234.50" and money(-0.05) == "−£0.05"

expect [balance(1), balance(-1), balance(0)]
  == ["£1.00 underpaid", "£1.00 overpaid", "Nothing owed"]

expect [more_or_less(1), more_or_less(-1), more_or_less(0)]
  == ["£1.00 more", "£1.00 less", "The same"]

expect [percent(10), percent(0), percent(-0.25)] == ["10%", "0%", "−0.25%"]
expect figure(100) == "100.0" and figure(307.051) == "307.051"
