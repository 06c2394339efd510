// What a lease's chart draws. Every position runs from 0 to 100, across and down.
import time { Date, YearMonth }
import ../rules/account { Account }
import ../rules/calendar
import ../rules/ledger { Line }
import ../rules/units { Figure, Pounds, Rent }
import ./scale { Scale }

// One rent month. Its index figure is the one that a review in that month would use.
pub data Column { date: Date, rent: Rent, line: Line?, index_month: YearMonth, figure: Figure? }

pub data Plot {
  columns: List<Column>,
  // The on-time rent in each month to date. It's empty if there's no such line to draw.
  on_time: List<Rent>,
  // The index is scaled to begin level with the rent, which can't be done without its first figure.
  pounds_per_point: F64?,
  scale: Scale,
}

pub data Tick { key label: Text, at: F64 }

// The gap between what was due and what was paid in one month.
pub data Gap { left: F64, top: F64, height: F64, is_underpaid: Bool }

const months_ahead = 4

pub fn Plot.new(account: Account, on_time: List<Rent> = []) -> Plot {
  columns = List.filled_by(month_count(account), number => column(account, number))
  pounds_per_point = columns[0].figure.map(base => F64(account.lease.terms.rent) / F64(base))
  var heights = columns.map(it => F64(it.rent)) + on_time.map(it => F64(it))
  if account.new_rent() is some(next) { heights.push(F64(next.rent)) }
  if pounds_per_point is some(factor) {
    heights += columns.filter_map(it => F64(try it.figure) * factor)
  }

  // A month that went unpaid would flatten the steps, so a payment that far out runs off the edge.
  for line in account.ledger.months_in_tenancy {
    if line.difference.abs() * 10 <= line.due { heights.push(F64(line.paid)) }
  }

  Plot { columns, on_time, pounds_per_point, scale: Scale.around(heights) }
}

fn month_count(account: Account) -> Int {
  terms = account.lease.terms
  last_shown = account.new_rent()?.first_payable else account.today
  count = max(12, terms.first_rent_day_from(last_shown) + months_ahead)
  last_day = terms.last_day else return count
  terms.rent_days_through(last_day).clamp(1, count)
}

fn column(account: Account, number: Int) -> Column {
  date = account.lease.terms.rent_day(number)
  index_month = calendar.months_before(date, account.lease.terms.lag)
  Column {
    date,
    rent: account.schedule.rent_on(number),
    line: account.ledger.months_in_tenancy.get(number),
    index_month,
    figure: account.index.figures.get(index_month),
  }
}

pub fn Plot.x(self, number: Int) -> F64 { F64(number) * 100.0 / F64(@columns.size) }

pub fn Plot.y(self, amount: Pounds) -> F64 { @scale.y(F64(amount)).clamp(0.0, 100.0) }

pub fn Plot.rent_path(self, from: Int, to: Int) -> Text {
  @steps_path(from, to, number => @columns[number].rent)
}

pub fn Plot.on_time_path(self) -> Text { @steps_path(0, @on_time.size, number => @on_time[number]) }

// An SVG path that steps through a rent for each of the months in `from..to`.
fn Plot.steps_path(self, from: Int, to: Int, rent_in: fn(Int) -> Rent) -> Text {
  if from >= to { return "" }
  var rent = rent_in(max(0, from - 1))
  var path = "M{short(@x(from))} {short(@y(rent))}"
  for number in from..to {
    if rent_in(number) == rent { continue }
    rent = rent_in(number)
    path += "H{short(@x(number))}V{short(@y(rent))}"
  }

  "{path}H{short(@x(to))}"
}

// A step off the rent's line, for a rise that still needs its notice.
pub fn Plot.branch_path(self, number: Int, rent: Rent) -> Text {
  "M{short(@x(number))} {short(@y(@columns[number].rent))}V{short(@y(rent))}H100"
}

// The line breaks at a missing figure, since joining across it would be a guess.
pub fn Plot.index_path(self) -> Text {
  var path = ""
  for number in 0..@columns.size {
    point = @index_point(number) else continue
    path += if @index_point(number - 1) is none { "M{point}" } else { "L{point}" }
  }

  path
}

// There's a dot at each end of the line's pieces, so a figure with no neighbours shows too.
pub fn Plot.index_dots(self) -> Text {
  var path = ""
  for number in 0..@columns.size {
    point = @index_point(number) else continue
    if @index_point(number - 1) is none or @index_point(number + 1) is none { path += "M{point}h0" }
  }

  path
}

fn Plot.index_point(self, number: Int) -> Text? {
  pounds = F64(try @columns.get(number)?.figure) * (try @pounds_per_point)
  "{short(@x(number))} {short(@scale.y(pounds))}"
}

pub fn Plot.gaps(self) -> List<Gap> {
  var gaps = List<Gap>()
  for number, shown in @columns {
    if shown.line is some(line) and line.difference != 0 {
      (due, paid) = (@y(line.due), @y(line.paid))
      gaps.push(Gap {
        left: @x(number),
        top: min(due, paid),
        height: (due - paid).abs(),
        is_underpaid: line.difference > 0,
      })
    }
  }

  gaps
}

pub fn Plot.rent_ticks(self) -> List<Tick> {
  @scale.ticks(1.0).map(pounds => {
    whole_pounds = pounds.round().to_int() else panic("a rent is a finite number")
    Tick { label: "£{whole_pounds.with_commas()}", at: @scale.y(pounds) }
  })
}

pub fn Plot.index_ticks(self) -> List<Tick> {
  factor = @pounds_per_point else return []
  points = Scale { low: @scale.low / factor, high: @scale.high / factor }
  points.ticks(1.0).map(level => Tick { label: level.to_fixed(0), at: points.y(level) })
}

pub fn Plot.year_ticks(self) -> List<Tick> {
  years_apart = @columns.size.ceil_div(12 * 6)
  var ticks = List<Tick>()
  for number, shown in @columns {
    if shown.date.month == 1 and shown.date.year % years_apart == 0 {
      ticks.push(Tick { label: "{shown.date.year}", at: @x(number) })
    }
  }

  ticks
}

fn short(position: F64) -> Text { position.to_fixed(2) }
