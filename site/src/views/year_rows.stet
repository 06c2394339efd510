// An index's figures as the rows of a grid, which needs a field for each of its columns.
import fields
import time { YearMonth }
import ../rules/review { Figures }
import ../rules/units { Figure }
import ../words/show

pub data YearRow {
  year: time.Year,
  jan: Figure?,
  feb: Figure?,
  mar: Figure?,
  apr: Figure?,
  may: Figure?,
  jun: Figure?,
  jul: Figure?,
  aug: Figure?,
  sep: Figure?,
  oct: Figure?,
  nov: Figure?,
  dec: Figure?,
}

pub YearRow is fields.Fields

// The years that have a row.
pub data Years { first: Int, last: Int }

// Adds this year, and any other that has a figure or needs one.
pub fn Years.widened(self, figures: Figures, needed: Set<YearMonth>, this_year: Int) -> Years {
  // No year loses its row, whatever has become of its figures.
  claim result.first <= @first and @last <= result.last
  claim every month, _ in figures { result.first <= month.year <= result.last }

  var first = @first, last = max(@last, this_year)
  for month, _ in figures {
    (first, last) = (min(first, month.year), max(last, month.year))
  }

  for month in needed {
    (first, last) = (min(first, month.year), max(last, month.year))
  }

  Years { first, last }
}

pub fn Years.rows(self, figures: Figures) -> List<YearRow> {
  List.filled_by(@last - @first + 1, offset => row_for(@first + offset, figures))
}

fn row_for(year: time.Year, figures: Figures) -> YearRow {
  levels = List.filled_by(12, at => figures.get(YearMonth { year, month: at + 1 }))
  [jan, feb, mar, apr, may, jun, jul, aug, sep, oct, nov, dec] = levels else panic("there are 12")
  YearRow { year, jan, feb, mar, apr, may, jun, jul, aug, sep, oct, nov, dec }
}

pub fn field_for(month: time.Month) -> Text { show.short_month_name(month).lower_ascii() }

// The month that a field stands for, and its figure. It's none for the year's own field.
pub fn YearRow.cell(self, field: Str) -> (YearMonth, Figure?)? {
  for at, figure in [@jan, @feb, @mar, @apr, @may, @jun, @jul, @aug, @sep, @oct, @nov, @dec] {
    if field_for(at + 1) == field { return (YearMonth { year: @year, month: at + 1 }, figure) }
  }

  none
}
