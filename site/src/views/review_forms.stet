// What can be entered on a review's card to move it along.
import time { Date, YearMonth }
import ../rules/account { Account }
import ../rules/changes { Notice }
import ../rules/portfolio { PriceIndex }
import ../rules/review { Review }
import ../rules/units { Figure }
import ../state
import ../words/show

pub view NoticeForm(account: Account, review: Review) {
  var chosen: Date? = none
  live served = @chosen else review.entry.notice_served else account.today

  // The page only knows what a notice says if it's the one that it offers to write today. The field
  // follows this until something is typed in it.
  live offered = if account.standing(review).needs_notice() and @served == account.today {
    review.sum()?.new_rent
  } else {
    none
  }

  fn record(notice: Notice) {
    state.make(:set_notice(account.lease.id, review.entry.date, notice))
  }

  fn remove() {
    state.make(:set_notice(account.lease.id, review.entry.date, none))
  }

  <form class="inline" on.submit={record(form)}>
    <label>
      "Notice served on"
      <input
        name="served"
        type="date"
        required
        min={account.lease.terms.start}
        max={account.today}
        value={@served}
        on.input={@chosen = value}
      />
    </label>
    <label>
      "Rent in the notice (£)"
      <input
        name="rent"
        inputmode="decimal"
        autocomplete="off"
        value={review.entry.noticed_rent else @offered}
      />
    </label>
    if review.entry.notice_served is none {
      <button class="primary">"Record notice"</button>
    } else {
      <button>"Change notice"</button>
      <button type="button" class="ghost" on.click={remove()}>"Remove notice"</button>
    }
  </form>
}

pub view FigureForm(index: PriceIndex, month: YearMonth) {
  fn record(figure: Figure) { state.make(:set_figures(index.id, [(month, figure)])) }

  <form class="inline" on.submit={record(form)}>
    <label>
      "{index.name} for {show.month(month)}"
      <input name="figure" inputmode="decimal" autocomplete="off"/>
    </label>
    <button class="primary">"Save figure"</button>
  </form>
}
