import icons { Icon }
import router
import widgets/dialog
import widgets/tabs
import ../rules/account { Account }
import ../rules/on_time
import ../rules/portfolio { IndexId }
import ../state
import ../words/sentences
import ../words/show
import ./lease_form { LeaseForm }
import ./letter_dialog { LetterDialog }
import ./missed_cost { MissedCost }
import ./parts { Balance, Stat }
import ./payments_panel { PaymentsPanel }
import ./rent_chart { RentChart }
import ./review_list { ReviewList }

table Part | label: Str {
  reviews  | "Reviews"
  payments | "Payments"
}

pub view LeaseScreen(account: Account) {
  var part = Part.reviews
  live if_on_time = on_time.of(account)

  <title>"{account.lease.name} · Rent Reviews"</title>
  <header>
    <hgroup>
      <h1>{account.lease.name}</h1>
      if not account.lease.tenant.is_empty() { <p>"Let to {account.lease.tenant}"</p> }
    </hgroup>
    <LeaseButtons account={account}/>
  </header>
  <p class="clause">{sentences.clause_summary(account)}</p>
  <Headlines account={account}/>
  <RentChart account={account} on_time={@if_on_time?.rents else []}/>
  if @if_on_time is some(found) { <MissedCost account={account} on_time={found}/> }
  <tabs.Tabs
    id="parts"
    aria-label="Parts of this lease"
    items={Part.all}
    selected={@part}
    on.select={@part = value}
  >
    view label(item) { {item.label} }
  </tabs.Tabs>
  <tabs.Panel id="parts">
    match @part {
      :reviews => <ReviewList account={account}/>
      :payments => <PaymentsPanel account={account}/>
    }
  </tabs.Panel>
}

view LeaseButtons(account: Account) {
  var is_editing = false
  var is_writing = false

  action delete() {
    skip if running

    id = account.lease.id
    if await dialog.confirm(
      "Delete {account.lease.name}?",
      detail: "Its reviews and payments go with it.",
      accept: "Delete",
      is_destructive: true,
    ) {
      state.make(:delete_lease(id))
      router.replace("/")
    }
  }

  <div class="row">
    <button on.click={@is_writing = true}>
      <Icon name={icons.mail}/>
      if account.awaiting_notice() is none { "Write a statement" } else { "Write the notice" }
    </button>
    <button on.click={@is_editing = true}><Icon name={icons.pencil}/>"Edit lease"</button>
    <button
      class="ghost icon"
      aria-label="Delete lease"
      data-tip="Delete lease"
      on.click={delete()}
    >
      <Icon name={icons.trash_2}/>
    </button>
  </div>
  if @is_writing {
    <LetterDialog account={account} on.close={@is_writing = false}/>
  }
  if @is_editing {
    <LeaseForm
      saved={account}
      on.save={state.make(:save_lease(account.lease.id, value, IndexId(state.new_id())))}
      on.close={@is_editing = false}
    />
  }
}

view Headlines(account: Account) {
  terms = account.lease.terms

  <dl class="stats">
    if terms.last_day is some(last) and terms.has_ended(account.today) {
      <Stat label="Final rent" note="Ended {show.short_date(last)}">
        {show.money(account.rent_now())}
      </Stat>
    } else if account.today < terms.start {
      <Stat label="Starting rent" note="from {show.short_date(terms.start)}">
        {show.money(terms.rent)}
      </Stat>
    } else {
      <Stat label="Rent now" note="a month">{show.money(account.rent_now())}</Stat>
    }
    <NextChange account={account}/>
    <Stat label="Balance" note={balance_note(account)}>
      <Balance amount={account.ledger.balance}/>
    </Stat>
  </dl>
}

view NextChange(account: Account) {
  if account.new_rent() is some(next) {
    <Stat label="New rent" note="{show.signed_money(next.rent - account.rent_now())} a month">
      {show.money(next.rent)}
    </Stat>
    <Stat
      label="First payable"
      note={if next.standing.needs_notice() { "if notice is served today" } else { "as scheduled" }}
    >
      {show.short_date(next.first_payable)}
    </Stat>
  } else if account.schedule.reviews.first_where(it => account.standing(it) is :stopped)
      is some(stopped) {
    <Stat label="New rent" note="The {show.short_date(stopped.entry.date)} review has stopped">
      "Not known"
    </Stat>
  } else if account.schedule.reviews.first_where(it => it.entry.date > account.today)
      is some(next) {
    <Stat label="Next review" note="Uses the index for {show.month(next.index_month)}">
      {show.short_date(next.entry.date)}
    </Stat>
  } else {
    <Stat label="Next review" note="No later date is entered">"None"</Stat>
  }
}

fn balance_note(account: Account) -> Text {
  if account.is_balance_provisional() { return "Provisional while a review is stopped" }
  "over {account.ledger.months_in_balance.size.with_noun("month", "months")}"
}
