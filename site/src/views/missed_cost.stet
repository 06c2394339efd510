// What late, missing and low notices have cost. It's set apart from the balance, as it isn't owed.
import ../rules/account { Account }
import ../rules/on_time { OnTime }
import ../words/show
import ./parts { Stat }

pub view MissedCost(account: Account, on_time: OnTime) {
  has_ended = account.lease.terms.has_ended(account.today)
  caveat = if on_time.is_provisional { " (provisional)" } else { "" }

  <aside class="card missed-cost" aria-labelledby="missed-cost">
    <div>
      <h2 id="missed-cost">"What missed reviews have cost"</h2>
      <p class="muted">
        "This supposes that every notice had been in time, and for all that the lease allows. "
        "The tenant doesn’t owe this, and it isn’t in the balance."
      </p>
    </div>
    <dl>
      <Stat
        label={if has_ended { "Final on-time rent" } else { "On-time rent now" }}
        note="a month{caveat}"
      >
        {show.money(on_time.rent_now())}
      </Stat>
      <Stat label="In all" note="would have been due{caveat}">
        {show.more_or_less(on_time.extra)}
      </Stat>
    </dl>
  </aside>
}
