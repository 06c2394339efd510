// Small pieces that several screens share.
import ../rules/account { Account }
import ../rules/review { Review }
import ../rules/standing { Standing }
import ../rules/units { Pounds }
import ../words/sentences
import ../words/show

pub table badge_for(stands: Standing) -> (Str, Literal) {
  :in_force(_)      => ("Applied", "success")
  :starting(_)      => ("Scheduled", "primary")
  :notice_due(_, _) => ("Notice due", "warning")
  :missed(_, _)     => ("Missed", "danger")
  :lapsed           => ("Lapsed", "muted")
  :rolled_forward   => ("Rolled forward", "muted")
  :stopped          => ("Stopped", "warning")
  :waiting          => ("Waiting", "muted")
  :upcoming         => ("Upcoming", "muted")
}

pub view StandingBadge(stands: Standing) {
  (label, tone) = badge_for(stands)

  <span class="badge {tone}">{label}</span>
}

pub view RateWarnings(account: Account, review: Review) {
  for warning in sentences.rate_warnings(account, review) {
    <p class="alert warning">
      <span class="like-a-rate">{warning}</span> " "
      <a href="/?index={Int(account.index.id)}">"Check the figure"</a>
    </p>
  }
}

pub view Balance(amount: Pounds) {
  <span class.underpaid={amount > 0} class.overpaid={amount < 0}>{show.balance(amount)}</span>
}

pub view Stat(label: Str, note: Str, children: view()) {
  <div><dt>{label}</dt><dd>children()</dd><dd class="muted">{note}</dd></div>
}
