// What can be entered on a review's card to move it along.
import time { YearMonth }
import ../rules/account { Account }
import ../rules/calendar { Day }
import ../rules/portfolio { PriceIndex }
import ../rules/review { Review }
import ../rules/units { Figure }
import ../state
import ../words/show

pub view NoticeForm(account: Account, review: Review) {
  fn record(served: Day?) {
    state.make(:set_notice(account.lease.id, review.date, served))
  }

  <form class="inline" key={review.notice_served} on.submit={record(form)}>
    <label>
      "Notice served on"
      <input
        name="served"
        type="date"
        required
        min={account.lease.terms.start}
        max={account.today}
        value={review.notice_served else account.today}
      />
    </label>
    if review.notice_served is none {
      <button class="primary">"Record notice"</button>
    } else {
      <button>"Change date"</button>
      <button type="button" class="ghost" on.click={record(none)}>"Remove notice"</button>
    }
  </form>
}

pub view FigureForm(index: PriceIndex, month: YearMonth) {
  fn record(figure: Figure) { state.make(:set_figures(index.id, [(month, figure)])) }

  <form class="inline" on.submit={record(form)}>
    <label>
      "{index.name} for {show.month(month)}"
      <input name="figure" inputmode="decimal" autocomplete="off"/>
    </label>
    <button class="primary">"Save figure"</button>
  </form>
}
