// A lease's reviews, latest first, each with its calculation.
import icons { Icon }
import ../rules/account { Account }
import ../rules/review { Review }
import ../words/sentences
import ../words/show
import ../words/workings { Working }
import ./parts { RateWarnings, StandingBadge }
import ./review_forms { FigureForm, NoticeForm }

pub view ReviewList(account: Account) {
  reviews = account.schedule.reviews
  latest_worked = reviews.last_where(it => it.sum() is not none)?.entry.date

  <div class="stack">
    if reviews.is_empty() {
      <p class="empty">"This lease has no review dates. Edit it to add them."</p>
    }
    for review in reviews.reversed() key review.entry.date {
      <ReviewCard
        account={account}
        review={review}
        starts_open={review.entry.date == latest_worked or account.needs_attention(review)}
      />
    }
  </div>
}

view ReviewCard(account: Account, review: Review, starts_open: Bool) {
  var is_open = starts_open

  // Settling one review can bring the next into play.
  task open_for_attention {
    run while account.needs_attention(review)

    @is_open = true
  }

  <article class="review card" tabindex="-1">
    <h3>
      <button class="plain" aria-expanded={@is_open} on.click={@is_open = not @is_open}>
        <Icon name={if @is_open { icons.chevron_down } else { icons.chevron_right }}/>
        <span class="date">{show.date(review.entry.date)}</span>
        <StandingBadge stands={account.standing(review)}/>
        if review.sum() is some(sum) {
          if sum.is_held() { <span class="badge warning">"Held to its notice"</span> }
          <span class="change" class.lapsed={account.standing(review) is :lapsed}>
            "{show.money(sum.rent_due)} → " <strong>{show.money(sum.new_rent)}</strong>
          </span>
        }
      </button>
    </h3>
    if @is_open {
      <div class="body stack">
        <RateWarnings account={account} review={review}/>
        <p class="advice">{sentences.advice(account, review)}</p>
        if review.outcome is :missing(months) and account.standing(review) is :stopped {
          for month in months key "{month}" { <FigureForm index={account.index} month={month}/> }
        }
        if review.takes_notice() {
          <NoticeForm
            key={(review.entry.notice_served, review.entry.noticed_rent)}
            account={account}
            review={review}
          />
        }
        if review.entry.notice_served is not none and review.entry.noticed_rent is none {
          <p class="no-rent muted">
            "This notice has no rent recorded, so its rise will follow any later correction."
          </p>
        }
        if review.sum() is not none { <Workings steps={workings.for_landlord(account, review)}/> }
      </div>
    }
  </article>
}

pub view Workings(steps: List<Working>) {
  <dl class="workings">
    for step in steps {
      <div class.result={step.is_result}>
        <dt>{step.label}</dt>
        <dd class="how">{step.how}</dd>
        <dd class="answer">{step.answer}</dd>
      </div>
    }
  </dl>
}
