// The first screen: every lease at a glance, and what needs doing.
import icons { Icon }
import router
import ../chart/plot { Plot }
import ../rules/account { Account }
import ../rules/lease_entry { CheckedLease }
import ../rules/portfolio { IndexId, LeaseId }
import ../state
import ../words/sentences
import ../words/show
import ./lease_form { LeaseForm }
import ./parts { Balance, RateWarnings, StandingBadge, Stat }
import ./rent_chart { Drawing }

pub view Overview(accounts: List<Account>) {
  <title>"Index Linked Rent Reviews"</title>
  <header>
    <hgroup>
      <h1>"Your leases"</h1>
      <p>"What each rent should be, from when, and who owes what."</p>
    </hgroup>
    <AddLease/>
  </header>
  if accounts.is_empty() {
    <div class="empty">
      <h2>"No leases yet"</h2>
      <p>
        "Have the rent clause to hand, and add your first lease. Everything stays in this browser."
      </p>
    </div>
  } else {
    <Totals accounts={accounts}/>
    <div class="leases">
      for account in accounts key account.lease.id { <LeaseCard account={account}/> }
    </div>
    <ToDo accounts={accounts}/>
  }
}

view AddLease() {
  var is_open = false

  fn add(checked: CheckedLease) {
    id = state.new_id()
    state.make(:save_lease(LeaseId(id), checked, IndexId(state.new_id())))
    router.push("/?lease={id}")
  }

  <button class="primary" on.click={@is_open = true}><Icon name={icons.plus}/>"Add lease"</button>
  if @is_open {
    <LeaseForm saved={none} on.save={add(value)} on.close={@is_open = false}/>
  }
}

view Totals(accounts: List<Account>) {
  total = account.totals(accounts)
  caveat = if accounts.any(it => it.is_balance_provisional()) { ", on settled rents" } else { "" }

  <dl class="stats">
    <Stat label="Rent now" note="a month, from every running lease">{show.money(total.rent)}</Stat>
    <Stat label="Underpaid" note="owed to you{caveat}">
      <span class.underpaid={total.underpaid > 0}>{show.money(total.underpaid)}</span>
    </Stat>
    <Stat label="Overpaid" note="owed to your tenants{caveat}">
      <span class.overpaid={total.overpaid > 0}>{show.money(total.overpaid)}</span>
    </Stat>
  </dl>
}

view LeaseCard(account: Account) {
  <article class="card lease">
    <h2><a href="/?lease={Int(account.lease.id)}">{account.lease.name}</a></h2>
    <p class="muted">"{account.index.name}. {sentences.limits(account.lease.terms.clause)}"</p>
    <div class="sketch"><Drawing account={account} chart={Plot(account)}/></div>
    <p class="figures">
      <strong>
        if account.lease.terms.has_ended(account.today) {
          "Ended"
        } else {
          {show.money(account.rent_now())}
        }
      </strong>
      <span>
        <Balance amount={account.ledger.balance}/>
        if account.is_balance_provisional() { <small class="muted">" (provisional)"</small> }
      </span>
    </p>
  </article>
}

view ToDo(accounts: List<Account>) {
  <section>
    <h2>"Needs your attention"</h2>
    if accounts.all(it => it.needing_attention().is_empty() and not it.has_run_out_of_reviews()) {
      <p class="muted">"No review is waiting for you."</p>
    }
    <ul class="list">
      for account in accounts key account.lease.id {
        for review in account.needing_attention() key review.entry.date {
          <li>
            <div>
              <a href="/?lease={Int(account.lease.id)}">
                "{account.lease.name}, review of {show.date(review.entry.date)}"
              </a>
              <small>{sentences.advice(account, review)}</small>
              <RateWarnings account={account} review={review}/>
            </div>
            <StandingBadge stands={account.standing(review)}/>
          </li>
        }
        if account.has_run_out_of_reviews() {
          <li>
            <div>
              <a href="/?lease={Int(account.lease.id)}">"{account.lease.name}, next review"</a>
              <small>
                "No later review date is entered. If there is one, edit the lease to add it."
              </small>
            </div>
          </li>
        }
      }
    </ul>
  </section>
}
