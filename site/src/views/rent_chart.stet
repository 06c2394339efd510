// The drawing stretches to fill its box. Its labels are HTML laid over it, so that they don't.
import ../chart/plot { Column, Plot }
import ../rules/account { Account }
import ../rules/review { Review }
import ../rules/units { Rent }
import ../words/show
import ./parts

pub view RentChart(account: Account, on_time: List<Rent>) {
  var pointed: Int? = none
  live chart = Plot(account, on_time: on_time)
  live last = @chart.columns.size - 1
  live chosen = (@pointed else (account.ledger.months_in_tenancy.size - 1)).clamp(0, @last)

  fn point(event: PointerEvent) {
    @pointed = (event.x / event.width * F64(@chart.columns.size)).floor().to_int_clamped(0, @last)
  }

  <figure class="card chart">
    <Readout index_name={account.index.name} column={@chart.columns[@chosen]}/>
    <div
      class="plot"
      role="slider"
      tabindex="0"
      aria-label="Month on the chart"
      aria-valuemin="0"
      aria-valuemax={@last}
      aria-valuenow={@chosen}
      aria-valuetext="{show.date(@chart.columns[@chosen].date)}, {show.money(@chart.columns[@chosen].rent)}"
      on.pointerdown={point(event)}
      on.pointermove={point(event)}
      on.pointerleave={if not event.touch { @pointed = none }}
      on.keydown.left.prevent={@pointed = @chosen - 1}
      on.keydown.right.prevent={@pointed = @chosen + 1}
    >
      <Axes chart={@chart}/>
      <div class="cursor" style.left="{@chart.x(@chosen)}%" style.width="{@chart.x(1)}%"></div>
      for review in account.schedule.reviews key review.entry.date {
        <Marker account={account} chart={@chart} review={review}/>
      }
      <Drawing account={account} chart={@chart}/>
    </div>
    <figcaption>
      <span class="key under">"Underpaid"</span>
      <span class="key over">"Overpaid"</span>
      <span class="key unsettled">"To come, or not yet settled"</span>
      if not on_time.is_empty() { <span class="key on-time">"On-time rent"</span> }
      if @chart.pounds_per_point is none {
        <span>
          "The index is drawn once it has a figure for {show.month(@chart.columns[0].index_month)}."
        </span>
      }
    </figcaption>
  </figure>
}

pub view Drawing(account: Account, chart: Plot) {
  settled = account.ledger.months_in_tenancy.count(line => not account.is_provisional(line.date))

  <svg viewBox="0 0 100 100" preserveAspectRatio="none" aria-hidden="true">
    if settled > 0 {
      <path class="ground" d="{chart.rent_path(0, settled)}V100H0Z"/>
    }
    for i, gap in chart.gaps() key i {
      <rect
        class={if gap.is_underpaid { "under" } else { "over" }}
        x={gap.left}
        y={gap.top}
        width={chart.x(1) * 0.88}
        height={gap.height}
      />
    }
    if not chart.on_time.is_empty() { <path class="on-time" d={chart.on_time_path()}/> }
    <path class="index" d={chart.index_path()}/>
    <path class="index-dots" d={chart.index_dots()}/>
    <path class="rent" d={chart.rent_path(0, settled)}/>
    <path class="unsettled" d={chart.rent_path(settled, chart.columns.size)}/>
    if account.new_rent() is some(next) and next.standing.needs_notice() {
      <path
        class="unsettled proposed"
        d={chart.branch_path(
          account.lease.terms.first_rent_day_from(next.first_payable),
          next.rent,
        )}
      />
    }
  </svg>
}

view Axes(chart: Plot) {
  for tick in chart.rent_ticks() {
    <div class="rent-tick" style.top="{tick.at}%"><span>{tick.label}</span></div>
  }
  for tick in chart.index_ticks() {
    <span class="index-tick" style.top="{tick.at}%">{tick.label}</span>
  }
  for tick in chart.year_ticks() {
    <span class="year-tick" style.left="{tick.at}%">{tick.label}</span>
  }
}

// Past this many reviews, their labels would run together.
const most_labels = 12

view Marker(account: Account, chart: Plot, review: Review) {
  number = account.lease.terms.first_rent_day_from(review.entry.date)
  stands = account.standing(review)
  count = account.schedule.reviews.size

  if number >= chart.columns.size { return }
  <div class="marker" class.flagged={stands.needs_attention()} style.left="{chart.x(number)}%">
    if count <= most_labels or stands.needs_attention() {
      <span
        class.wide-only={count > most_labels / 2 and not stands.needs_attention()}
        class.rolled={stands is :rolled_forward}
      >
        if review.outcome is :worked(sum, :payable(_)) {
          if sum.is_held() { "Held" } else { {show.rough_change(sum.rate)} }
        } else {
          {parts.badge_for(stands).0}
        }
      </span>
    }
  </div>
}

view Readout(index_name: Str, column: Column) {
  <div class="readout">
    <strong>{show.short_date(column.date)}</strong>
    <span class="key rent">"Rent " <b>{show.money(column.rent)}</b></span>
    if column.line is some(line) { <span>"Paid " <b>{show.money(line.paid)}</b></span> }
    <span class="key index">
      "{index_name}, {show.month(column.index_month)} "
      <b>
        if column.figure is some(level) { {show.figure(level)} } else { "no figure" }
      </b>
    </span>
  </div>
}
