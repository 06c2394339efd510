// What was paid: the regular payments, and every month set against its rent.
import browser
import icons { Icon }
import time { Date, YearMonth }
import ../rules/account { Account }
import ../rules/units { Payment, Pounds }
import ../state
import ../words/show
import ../words/spreadsheet
import ./entry_grid { EntryGrid }
import ./month_sheet { month_sheet }
import ./paid_cell
import ./parts { Balance }

pub view PaymentsPanel(account: Account) {
  if account.ledger.months_in_balance.is_empty() {
    <p class="empty">"No rent is due until {show.date(account.lease.terms.start)}."</p>
  } else {
    <div class="payments">
      <MonthByMonth account={account}/>
      <RegularPayments account={account}/>
    </div>
  }
}

view MonthByMonth(account: Account) {
  <div class="card stack">
    <div class="row">
      <h3>"Month by month"</h3>
      <button
        class="ghost small end"
        on.click={Files.download(File([spreadsheet.of(account)], "rent-statement.csv"))}
      >
        <Icon name={icons.download}/>"Download CSV"
      </button>
    </div>
    <p class="muted">
      "To correct a month, double-click what was paid. You can paste a column too. "
      "A month keeps what you enter, as a one-off, until you clear it."
    </p>
    <MonthGrid account={account}/>
    <p class="total">
      "{show.money(account.ledger.total_due())} due − {show.money(account.ledger.total_paid())} paid = "
      <strong><Balance amount={account.ledger.balance}/></strong>
    </p>
    if account.is_balance_provisional() {
      <p class="muted">"* A review has stopped, so these months are at the last settled rent."</p>
    }
  </div>
}

view MonthGrid(account: Account) {
  live sheet = month_sheet(account)

  <EntryGrid
    table={@sheet.table}
    cursor={@sheet.cursor}
    label="Month by month"
    first_editable="paid"
    names={line => [show.short_date(line.date), rent_day_label(account, line.date), "{line.date}"]}
    as_typed={(line, text) => line.paid.as_typed(text)}
    as_pasted={paid_cell.as_pasted}
    style.max-height="30rem"
  >
    view cell(line, field) {
      match field {
        "date" => "{rent_day_label(account, line.date)}"
        "due" if line.is_outside => {
          <div class="outside">
            "{show.money(line.due)} " <small>"outside the tenancy"</small>
          </div>
        }
        "due" => "{show.money(line.due)}"
        "paid" => {
          if account.lease.payments.one_off.has(line.date.year_month()) {
            <span class="badge">"one-off"</span> " "
          }
          if line.paid is :shown(paid) { "{show.money(paid)}" }
        }
        "difference" => <Signed amount={line.difference}/>
        else => <Signed amount={line.balance}/>
      }
    }
  </EntryGrid>
}

// A star marks a month that a stopped review may yet change.
fn rent_day_label(account: Account, date: Date) -> Text {
  "{show.short_date(date)}{if account.is_provisional(date) { " *" } else { "" }}"
}

view Signed(amount: Pounds) {
  <span class.underpaid={amount > 0} class.overpaid={amount < 0} class.muted={amount == 0}>
    {show.signed_money(amount)}
  </span>
}

view RegularPayments(account: Account) {
  live changes = account.lease.payments.regular.map((month, amount) => (month, amount)).sorted()

  <div class="card stack">
    <h3>"Regular payments"</h3>
    <p class="muted">
      "Each amount is taken as paid every month, until the next, apart from any one-offs."
    </p>
    <ul class="list" tabindex="-1">
      <li>
        <div>"At first"</div>{show.money(account.lease.terms.rent)}<span class="no-button"></span>
      </li>
      for (month, amount) in @changes key "{month}" {
        <li>
          <div>"From {show.month(month)}"</div>
          {show.money(amount)}
          <button
            class="ghost icon small"
            aria-label="Remove the payment from {show.month(month)}"
            on.click={state.make(:set_regular(account.lease.id, month, none))}
          >
            <Icon name={icons.x}/>
          </button>
        </li>
      }
    </ul>
    <RegularPaymentForm account={account}/>
  </div>
}

view RegularPaymentForm(account: Account) {
  fn record(from: YearMonth, amount: Payment) {
    state.make(:set_regular(account.lease.id, from, amount))
  }

  <form
    on.submit={
      record(form)
      form.reset()
    }
  >
    <label>
      "Payment changed in"
      <select name="from">
        <option value="">"Choose a month"</option>
        for line in account.ledger.months_in_tenancy.reversed() key line.date {
          month = line.date.year_month()
          <option value="{month}">"{show.month(month)} ({show.money(line.due)} due)"</option>
        }
      </select>
    </label>
    <label>"New amount (£)" <input name="amount" inputmode="decimal" autocomplete="off"/></label>
    <button>"Add regular payment"</button>
  </form>
}
